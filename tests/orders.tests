// Orders for the other tests to pack.

import random
import totes { Amounts, Cart, Item, Kinds }

pub const food: Kinds = 1

pub fn weighing(weight: Size) -> Item { Item { size: Amounts { weight, bulk: 0 }, kinds: food } }
pub fn bleach(weight: Size) -> Item { Item { size: Amounts { weight, bulk: 0 }, avoids: food } }
pub fn by_weight(weights: [Size]) -> List<Item> { weights.map(weight => weighing(weight)) }

// Each tote holds a weight of 10.
pub fn cart_of(count: Size) -> Cart {
  Cart { totes: count, limits: Amounts { weight: 10, bulk: 0 } }
}

// On that cart, first fit makes 5 + 4, 4 + 3 + 2 and 2, and no single move helps.
pub const awkward: List<Size> = [5, 4, 4, 3, 2, 2]

// Each tote holds 12 kg.
pub fn store_cart(count: Size) -> Cart {
  Cart { totes: count, limits: Amounts { weight: 12_000, bulk: 0 } }
}

// Each tote holds 12 kg and 30 liters, of which 6 are chilled.
pub fn grocery_cart(count: Size) -> Cart {
  Cart { totes: count, limits: Amounts { weight: 12_000, bulk: 30_000, chilled: 6_000 } }
}

// Generated items are drawn from these few values, so that they often fill a tote or clash.
pub type Little = Int where 0 <= it <= 9
pub type FewKinds = Int where 0 <= it <= 5
pub type FewTotes = Int where 0 <= it <= 6
pub type RealWeight = Int where 0 <= it <= 16
pub type Effort = Int where 0 <= it <= 1_000

pub data Drawn { size: [Little; 4], kind: FewKinds, avoided: FewKinds? }

pub fn Drawn.item(self) -> Item {
  Item {
    size: Amounts { weight: @size[0], bulk: @size[1], chilled: @size[2], fragile: @size[3] },
    kinds: u32(1) << @kind,
    avoids: if @avoided is some(kind) { u32(1) << kind } else { 0 },
  }
}

pub fn items_of(drawn: [Drawn]) -> List<Item> { drawn.map(one => one.item()) }

// A drawn item can be too big for this cart's fragile space.
pub fn small_cart(count: FewTotes) -> Cart {
  Cart { totes: count, limits: Amounts { weight: 15, bulk: 20, chilled: 18, fragile: 8 } }
}

// About three of these fill one of the small cart's totes.
pub fn draw(edit rng: random.Rng) -> Drawn {
  size: [Little; 4] = [rng.below(10), rng.below(10), rng.below(10), rng.below(5)]
  Drawn { size, kind: rng.below(6), avoided: if rng.chance(0.25) { rng.below(6) } else { none } }
}

pub fn drawn_items(edit rng: random.Rng, count: Size) -> List<Item> {
  List.filled_by(count, _ => draw(edit rng).item())
}

// Products differ widely in which limit they use up. One in five is a cleaner, and a few go one to
// a tote.
fn any_product(edit rng: random.Rng) -> Item {
  (weight, bulk) = (rng.between(50, 99) << rng.below(6), rng.between(100, 199) << rng.below(6))
  size = Amounts { weight, bulk, chilled: if rng.chance(0.3) { bulk } else { 0 } }
  match rng.below(20) {
    0 => Item { size, kinds: 2, avoids: 2 }
    1..=4 => Item { size, avoids: food }
    else => Item { size, kinds: food }
  }
}

// An order for the grocery cart. Most have just a few products.
pub fn any_order(edit rng: random.Rng, most: Size) -> List<Item> {
  products = List.filled_by(rng.between(2, 3 << rng.below(4)), _ => any_product(edit rng))
  List.filled_by(rng.between(9, most), _ => products[rng.below(products.size)])
}

// A search's luck matters most when it barely has the effort, so this draws from every scale.
pub fn any_effort(edit rng: random.Rng) -> Size { rng.below(1 << rng.between(5, 15)) }
