import totes { Amounts, Item }
import totes/fit { Scale }
import ./plain

// Whether the fit test lets all of these into one tote.
fn admits(items: [Item], limits: Amounts) -> Bool {
  scale = Scale(limits)
  var room = scale.empty_room()
  for item in items {
    parcel = scale.measure(item) else return false
    room = room.after(parcel) else return false
  }

  true
}

fn in_lane(lane: Int, amount: Size) -> Amounts {
  var all: [Size; 4] = [0; 4]
  all[lane] = amount
  Amounts { weight: all[0], bulk: all[1], chilled: all[2], fragile: all[3] }
}

test "each limit can be reached but not passed" {
  lane = each(0..4)
  limit = each(2, 32_767, 32_768, 45_000, 1_000_000)
  half = Item { size: in_lane(lane, limit / 2) }
  rest = limit - limit / 2
  expect admits([half, Item { size: in_lane(lane, rest) }], in_lane(lane, limit))
  expect not admits([half, Item { size: in_lane(lane, rest + 1) }], in_lane(lane, limit))
}

test "it's enough for either item to avoid the other" {
  kind = u32(1) << each(0, 15, 31)
  size = Amounts { weight: 0, bulk: 0 }
  bread = Item { size, kinds: kind }
  bleach = Item { size, avoids: kind }
  expect not admits([bread, bleach], size) and not admits([bleach, bread], size)
  expect admits([bread, bread], size) and admits([bleach, bleach], size)
}

test "an item that avoids its own kind goes one to a tote" {
  size = Amounts { weight: 0, bulk: 0 }
  propane = Item { size, kinds: 4, avoids: 4 }
  expect admits([propane], size) and not admits([propane, propane], size)
}

type Small = Int where 0 <= it <= 32_767
type AnyOfThreeKinds = u32 where it < 8

// Unlike an order's drawn items, these reach a lane's high bits, and may have several kinds or
// none.
data Offer { sizes: [Small; 4], kinds: AnyOfThreeKinds, avoids: AnyOfThreeKinds }

fn amounts(all: [Small; 4], divisor: Int) -> Amounts {
  Amounts {
    weight: all[0] / divisor,
    bulk: all[1] / divisor,
    chilled: all[2] / divisor,
    fragile: all[3] / divisor,
  }
}

test "limits that need no rounding give the plain answer" (offers: List<Offer>, all: [Small; 4]) {
  limits = amounts(all, 1)
  var held = List<Item>()
  for Offer { sizes, kinds, avoids } in offers {
    held.push(Item { size: amounts(sizes, 4), kinds, avoids })
    expect admits(held, limits) == plain.is_safe(held, limits)
    if not plain.is_safe(held, limits) { _ = held.pop() }
  }
}

test "an item fits an empty tote unless it's over a limit" (item: Item, limits: Amounts) {
  expect admits([item], item.size)
  expect admits([item], limits) == plain.is_within([item], limits)
}
