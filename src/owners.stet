// Which order each of a shared cart's totes belongs to.
//
// The count and `first_spare` let an order be loaded without a look at every tote before it.

pub type Owners {
  pub readonly tote_count: Size,
  pub readonly spare_count: Size,
  by_tote: List<Size?> = [],  // A cart can be huge, so this only grows as totes are used.
  first_spare: Size = 0,      // No lower tote is spare.
}
  claim @first_spare <= @by_tote.size <= @tote_count
  claim @spare_count + @by_tote.count(owner => owner is not none) == @tote_count
  claim every tote in 0..@first_spare { @by_tote[tote] is not none }

pub fn Owners.new(tote_count: Size) -> Owners { Owners { tote_count, spare_count: tote_count } }

// Returns none if the tote is spare, or isn't on the cart.
pub fn Owners.get(self, tote: Int) -> Size? { try @by_tote.get(tote) }

// Gives a tote to an order, or makes it spare.
pub fn Owners.set(edit self, tote: Size, owner: Size?) {
  require tote < @tote_count
  claim @tote_count == old @tote_count
  claim every other: Int {
    @get(other) == if other == tote { owner } else { (old self).get(other) }
  }

  @by_tote.grow_to(tote + 1, none)
  @spare_count += Int(owner is none) - Int(@by_tote[tote] is none)
  @by_tote[tote] = owner
  if owner is none { @first_spare = min(@first_spare, tote) }
  while @first_spare < @by_tote.size and @by_tote[@first_spare] is not none { @first_spare += 1 }
}

// Returns the lowest spare totes in order, or all of them if there are fewer than `wanted`.
pub fn Owners.lowest_spare(self, wanted: Size) -> List<Size> {
  claim result.size == min(wanted, @spare_count)
  claim every j, tote in result {
    tote < @tote_count and @get(tote) is none and every i in 0..j { result[i] < tote }
  }

  var found = List<Size>(), tote = @first_spare
  while found.size < min(wanted, @spare_count) {
    invariant found.size + @by_tote.first_items(tote).count(owner => owner is not none) == tote
    invariant every j, each in found {
      each < min(tote, @tote_count) and @get(each) is none and every i in 0..j { found[i] < each }
    }

    if @get(tote) is none { found.push(tote) }
    tote += 1
  }

  found
}
