// Times the fit test and the planner, and counts the totes that the search saves.
//
// It doesn't use the groceries in store.stet, whose kinds overlap. The items here are only food or
// cleaners, so the totes that each of those needs add up to a close lower bound.

import random { Rng }
import totes { Amounts, Cart, Item }
import totes/fit { Parcel, Room, Scale }

// This is larger than a store's tote, so the counts here don't compare with the other benchmarks'.
const large_tote = Amounts { weight: 15_000, bulk: 45_000, chilled: 12_000, fragile: 6_000 }

// One item in 12 is a cleaner that avoids food. Of the food, some is chilled and some fragile.
fn simple_item(edit rng: Rng) -> Item {
  weight = 50 + rng.below(50) * rng.below(80)
  bulk = weight + rng.below(3_500)
  match rng.below(12) {
    0 => Item { size: Amounts { weight, bulk }, avoids: 1 }
    1..=3 => Item { size: Amounts { weight, bulk, chilled: bulk }, kinds: 1 }
    4 => Item { size: Amounts { weight, bulk, fragile: bulk * 3 / 4 }, kinds: 1 }
    else => Item { size: Amounts { weight, bulk }, kinds: 1 }
  }
}

// About four fill a tote, and all four lanes are tight.
fn bulky_item(edit rng: Rng) -> Item {
  size = Amounts {
    weight: rng.below(large_tote.weight / 2),
    bulk: rng.below(large_tote.bulk / 2),
    chilled: rng.below(large_tote.chilled / 2),
    fragile: rng.below(large_tote.fragile / 2),
  }

  Item { size, kinds: 1 }
}

fn totes_by_volume(items: [Item]) -> Int {
  weight = items.sum(item => Int(item.size.weight)).ceil_div(large_tote.weight)
  bulk = items.sum(item => Int(item.size.bulk)).ceil_div(large_tote.bulk)
  chilled = items.sum(item => Int(item.size.chilled)).ceil_div(large_tote.chilled)
  fragile = items.sum(item => Int(item.size.fragile)).ceil_div(large_tote.fragile)
  max(max(weight, bulk), max(chilled, fragile))
}

// No plan can use fewer totes than this, though the best one may need more.
fn lower_bound(items: [Item]) -> Int {
  totes_by_volume(items.filter(item => item.kinds == 1))
    + totes_by_volume(items.filter(item => item.kinds == 0))
}

fn time_packing(name: Str, make: fn(edit Rng) -> Item, size: Size, orders: Size) {
  var rng = random.new(1), bound = 0, first_fit = 0, searched = 0, spent = 0s
  cart = Cart { totes: size, limits: large_tote }
  for _ in 0..orders {
    items = List.filled_by(size, _ => make(edit rng))
    start = Clock.monotonic()
    plan = totes.pack(items, cart)
    spent += Clock.monotonic() - start
    searched += plan.totes_in_use().size
    first_fit += totes.pack(items, cart, effort: 0).totes_in_use().size
    bound += lower_bound(items)
  }

  Console.print("{orders} x {size} {name}: {spent / orders} each")
  Console.print("  {searched} totes, {first_fit} with no search, and a lower bound of {bound}")
}

fn count_fits(room: Room, parcels: [Parcel]) -> Int {
  var count = 0
  for parcel in parcels { count += Int(room.fits(parcel)) }
  count
}

// Tries every parcel in many part-filled totes, so that the answers are hard to predict.
fn time_fit_test() {
  scale = Scale(large_tote)
  var rng = random.new(1), rooms = List<Room>(), room = scale.empty_room()
  parcels =
    List.filled_by(10_000, _ => simple_item(edit rng)).filter_map(item => scale.measure(item))
  for parcel in parcels {
    room = room.after(parcel) else scale.empty_room()
    rooms.push(room)
  }

  start = Clock.monotonic()
  fitted = rooms.sum(one => count_fits(one, parcels))
  seconds = (Clock.monotonic() - start).float_seconds()
  tried = rooms.size * parcels.size
  Console.print("fit test: {(F64(tried) / seconds / 1e6).to_fixed(0)} million a second")
  Console.print("  {fitted.with_commas()} of {tried.with_commas()} fitted")
}

// Shops each order on a cart with no spare tote, and finds every tenth item out of stock.
fn time_substituting(size: Size, orders: Size) {
  var rng = random.new(1), calls = 0, refused = 0, spent = 0s
  for _ in 0..orders {
    items = List.filled_by(size, _ => simple_item(edit rng))
    var plan = totes.pack(items, Cart { totes: lower_bound(items), limits: large_tote })
    for id in 0..size {
      if id % 10 == 0 {
        start = Clock.monotonic()
        _ = plan.substitute(id, [simple_item(edit rng)]) catch :no_room { refused += 1 }
        spent += Clock.monotonic() - start
        calls += 1
      } else if plan.places[id] is :planned(_) {
        _ = plan.mark_packed(id)
      }
    }
  }

  Console.print(
    "{calls} substitutions in orders of {size}: {spent / calls} each, {refused} refused"
  )
}

fn main() {
  time_fit_test()
  time_packing("simple items", simple_item, 60, 200)
  time_packing("simple items", simple_item, 300, 100)
  time_packing("bulky items", bulky_item, 30, 100)
  time_packing("bulky items", bulky_item, 100, 100)
  time_packing("simple items", simple_item, 100_000, 1)
  time_substituting(60, 200)
}
