# Will It Fit the Tote
A Stet package that assigns a grocery order's items to the totes on a shopper's cart. It keeps each tote within its limits, keeps incompatible goods apart, moves and swaps items to save totes, and fits substitutions in mid-shop without moving anything that's packed. Several customers' orders can share one cart.

## Using it
Add this folder to your project with `stet add DIR grocery/totes`, where DIR is its path.

```stet
import grocery/totes { Amounts, Cart, Item, Kinds }

const food: Kinds = 1 << 0  // You pick a bit for each kind of goods, up to 32 of them.

fn main() {
  // Any units will do, if items and totes agree. These are grams and milliliters.
  limits = Amounts { weight: 12_000, bulk: 30_000, chilled: 6_000, fragile: 4_000 }
  milk = Item { size: Amounts { weight: 2_100, bulk: 2_300, chilled: 2_300 }, kinds: food }
  rice = Item { size: Amounts { weight: 2_000, bulk: 2_400 }, kinds: food }
  bleach = Item { size: Amounts { weight: 1_100, bulk: 1_200 }, avoids: food }

  // An item's id is its position in the order.
  var plan = totes.pack([milk, rice, bleach], Cart { totes: 4, limits })
  Console.print("The milk is in tote {plan.mark_packed(0)}")

  // The rice is out of stock, so take two small bags.
  small_rice = Item { size: Amounts { weight: 1_000, bulk: 1_300 }, kinds: food }
  _ = plan.substitute(1, [small_rice, small_rice])
  Console.print("{plan.places}")  // [packed(0), replaced, planned(1), planned(0), planned(0)]

  for id in plan.left_out() { Console.print("No tote for item {id}: {plan.places[id]}") }
}
```

| Call | What it does |
|-|-|
| `pack(items, cart)` | Makes a plan that leaves out as few items, and then uses as few totes, as it can find. |
| `plan.mark_packed(id)` | Fixes an item in its planned tote, and returns that tote. |
| `plan.mark_packed_weighing(id, weight)` | Packs an item at its real weight, and returns its tote, **which may not be the planned one**. Unpacked items may move. It fails if no room is found. |
| `plan.substitute(id, items)` | Replaces an unpacked item with any number of others, or drops it. It fails unless they all get a tote. Unpacked items may move. |
| `plan.improve()` | Adds as many as it can of the items that had no room, and then tries to empty totes. Unpacked items may move, but none comes off the cart. |
| `plan.places[id]` | Is `:planned(tote)`, `:packed(tote)`, `:too_big`, `:no_room` or `:replaced`. |
| `plan.contents(tote)`, `plan.left_out()` | List the ids in a tote, or those that have none. |
| `plan.totes_in_use()` | Lists the totes that have anything in them. |

The search isn't exhaustive, so `:no_room` means that it found none. `pack`, `mark_packed_weighing`, `substitute` and `improve` take an `effort`, which is roughly how many placements they may try. The default is a million, and with 0 they only use room that's already there.

When the cart can't take everything, items are only counted. Each counts as one, whatever its size or kind, so five bottles of bleach win over two sacks of rice. An order of up to eight items gets the best answer, if no limit is over 32,767 and the effort isn't 0. Any order of nine or more may miss it.

No plain trade is missed, though. After `pack`, no item could come off the cart so that two left-out ones fit its tote, with nothing else moving. After `improve`, that's so of the items that it brought on, since the others keep a tote. This holds for orders of up to 200 items, at the default effort, with no limit over 32,767. A larger order makes such trades until its effort is spent.

To ask how many totes an order takes, pack it for a cart that has a tote for each item. At the same effort, any cart with as many totes as that plan uses holds all of the same items. That isn't promised if the first cart had fewer totes than items.

demo/main.stet is a longer example, which `stet build demo/main.stet -o tmp/demo` builds. To write a search of your own, import `grocery/totes/fit`, which is the fit test alone (fit.stet). If it has totes of several sizes, measure each item with each size's `Scale`. Nothing checks that, and an item that another `Scale` measured can overfill a tote.

## Real weights
Meat, cheese and loose produce are listed at a typical weight. Give the real one, in the same units, as the item is packed.

```stet
import grocery/totes { Amounts, Cart, Item, TooHeavy }

fn weighing(weight: Size) -> Item { Item { size: Amounts { weight, bulk: 1_000 } } }

fn main() {
  cart = Cart { totes: 2, limits: Amounts { weight: 12_000, bulk: 30_000 } }
  (turkey, chicken, rice) = (weighing(7_000), weighing(2_000), weighing(3_000))
  var plan = totes.pack([turkey, chicken, rice], cart)
  Console.print("The chicken is in tote {plan.mark_packed_weighing(1, 1_850)}")
  Console.print("It weighs {plan.items[1].size.weight} g")

  for weight in [12_500, 10_500] {
    tote = plan.mark_packed_weighing(0, weight) catch TooHeavy(refusal) {
      Console.print("Try a smaller turkey: {refusal}")
      continue
    }

    Console.print("The turkey is in tote {tote}, and the rice is {plan.places[2]}")
  }
}
```

It prints:

```text
The chicken is in tote 0
It weighs 1850 g
Try a smaller turkey: no room was found for the item at its real weight
The turkey is in tote 1, and the rice is planned(0)
```

**The answer may not be the planned tote, so put the item in the tote that the call returns.** From then on `plan.items` shows its real weight, and substituting and improving count it. Room that it frees only goes to left-out items when the plan is improved.

The planned tote comes first. If the real weight would overfill it, unpacked items move to make room, onto a spare tote as a last resort. If that fails, the item goes where a substitute of its real weight would, with a spare tote last, and keeps its id. Either way, read the unpacked items' places again afterward.

If no room is found, the call fails with `TooHeavy` and changes nothing, and the shopper can pick a lighter one. While the cart has a spare tote, that only happens to an item that's over the limit by itself. Any other failure is the `Refusal` that `mark_packed` would give.

## Several orders on one cart
`pack_shared` takes the orders most urgent first, and numbers them from 0. Item ids run on from one order to the next, and a tote only holds one order's goods.

```stet
import grocery/totes { Amounts, Cart, Item }

fn weighing(weight: Size) -> Item { Item { size: Amounts { weight, bulk: 1_000 } } }

fn main() {
  cart = Cart { totes: 3, limits: Amounts { weight: 12_000, bulk: 30_000 } }
  (water, rice, tea) = (weighing(9_000), weighing(5_000), weighing(250))
  var plan = totes.pack_shared([[water, rice], [water, water], [tea]], cart)
  for order in 0..3 { Console.print("Order {order} has totes {plan.totes_of(order)}") }
  Console.print("Orders {plan.waiting_orders()} wait, so items {plan.left_out()} are left out")
  Console.print("The tea is in tote {plan.mark_packed(4)}")

  // There's only one pack of water, so drop the other two. That frees a tote for order 1.
  _ = plan.substitute(0, [])
  _ = plan.substitute(3, [])
  plan.improve()
  Console.print("Order 1 now has totes {plan.totes_of(1)}")

  late = plan.add_order([rice])
  if plan.waiting_orders().has(late) { Console.print("Order {late} waits for another walk") }
}
```

It prints:

```text
Order 0 has totes [0, 1]
Order 1 has totes []
Order 2 has totes [2]
Orders [1] wait, so items [2, 3] are left out
The tea is in tote 2
Order 1 now has totes [0]
Order 3 waits for another walk
```

An order needs as many totes as `pack` would use for it alone, with a tote for each item. Each order in turn takes that many spare totes, lowest first. If there are fewer, it still goes on if `pack` finds room for all of it in that many, at the same effort. Otherwise it waits whole, and later orders may still go on. An item that's too big never makes its order wait. A tote that's emptied is spare again, for any order.

| Call | What it does |
|-|-|
| `pack_shared(orders, cart)` | Makes a `SharedPlan`. |
| `plan.add_order(items)` | Adds an order at any time, and returns its number. It goes on or waits, and nothing else moves. |
| `plan.mark_packed(id)` | As above. An item of a waiting order is refused as `:left_out`. |
| `plan.mark_packed_weighing(id, weight)` | As above. Only that order's items move, and only its totes and the spare ones count. |
| `plan.substitute(id, items)` | As above, among that order's totes and then the spare ones. An item of a waiting order can be dropped, but substitutes for it are refused as `:left_out`. |
| `plan.improve()` | Tries to empty totes within each order, and then tries each waiting order in turn. Nothing else brings one on. |
| `plan.cart()`, `plan.items()`, `plan.places()` | Give what a single order's plan has as fields. Here `:no_room` means that the item is waiting. |
| `plan.contents(tote)`, `plan.left_out()`, `plan.totes_in_use()` | As above. |
| `plan.is_waiting(id)` | Says whether an item is left out just because its order is waiting. |
| `plan.order_of(id)`, `plan.owner_of(tote)` | Give the order that an item or a tote belongs to. A spare tote has none. |
| `plan.totes_of(order)`, `plan.waiting_orders()` | List an order's totes, or the orders that are waiting. |

Lists are in rising order. Asking about an item, a tote or an order that doesn't exist gives none, false or an empty list. For the place of an item that may not exist, use `plan.places().get(id)`. `pack_shared`, `add_order`, `mark_packed_weighing`, `substitute` and `improve` take an `effort`, and each order gets the whole of it.

## How it works
A tote's free weight, bulk, chilled space and fragile space are four 15-bit lanes of one word, each under a guard bit. Subtracting an item's word clears the guard of any lane that's too small. A second word has the masks, so the whole test is:

    ((~(space - sizes) & guards) | (bans & marks)) == 0

Limits of up to 32,767 are exact. A larger one is counted in 2s, 5s, 10s or the like, with sizes rounded up and capacities down. That wastes under 0.01% of a tote for each item, so a very tight fit may be refused.

The search runs that test on eight totes at once with vector instructions (src/racks.stet). It stops early when it can show that there's no room for any of the items that it has yet to try, from the totals (src/bound.stet) or by trying every way (src/exhaust.stet). Until then, a hopeless item can spend half of the effort.

If that search leaves anything out, `pack` and `improve` go on (src/loading.stet). A small order is tried in every way. A larger one is first packed as if there were plenty of totes, in case that takes few enough. If not, each tote is refilled with the smallest items that can share it, and moves and swaps gather the room that this frees. Last, one item is traded for two wherever they'd fit its tote (src/trade.stet). Each of those searches gets the effort afresh, so such a call may spend four or five times as much. With up to 200 items, the trades aren't limited by the effort.

On a shared cart, the same search is given one order at a time, and only the totes that the order may use (shared_cart.stet). So keeping customers apart takes none of the 32 kinds. An order that needs more totes than are spare is only searched again if the early stops can't rule it out. One more is used here, which counts items that go only a few to a tote (src/portions.stet).

## Speed
These are from one core of an AMD EPYC. A store's day of 2,000 orders, each packed and then shopped with substitutions, takes 0.43 s, or 0.59 s without AVX-512, in about 0.5 MB. `stet build bench/day.stet -o tmp/day` builds that, and `tmp/day 10` times ten days. The table is from bench/main.stet.

| Job | Time | Totes on average | With no search | Lower bound |
|-|-|-|-|-|
| Pack 60 groceries | 0.01 ms | 5.48 | 5.66 | 5.47 |
| Pack 300 groceries | 0.13 ms | 21.9 | 23.0 | 21.8 |
| Pack 100 bulky items | 0.45 ms | 28.6 | 30.0 | 27.0 |
| Pack 100,000 groceries | 0.2 s | 7,465 | 7,465 | 6,795 |
| Substitute in an order of 60 | under 0.01 ms | | | |

A search that spends all of the default effort takes about 1 ms, and the fit test alone runs about 5 billion times a second in a vectorized loop. The first pass takes time in proportion to items times totes, whatever the effort. Each move takes longer in a tote that has thousands of items.

bench/short.stet has carts that are too small. On 1,000 store orders that are each one tote short, `pack` leaves out 2,117 items, where holding back the heaviest or the cleaners by hand leaves out 2,297. On an Intel Xeon, those take about 1 ms each, and 100,000 groceries for five totes take 0.06 s. The first round of refills takes time in proportion to items times totes, like the first pass.

bench/sharing.stet loads 2,000 orders onto one cart. Orders of 70 items take 32 ms, against 30 ms to pack them one by one. Orders of one item take 1 ms, against 0.6 ms. A store's orders that have to wait take less time than packing them would. An order that misses narrowly, where no early stop can show that, takes about as long as `pack` does on a short cart, which is 1 to 5 ms for 70 to 200 items.

bench/weighing.stet gives every item a real weight within a fifth of its listed one. On an Intel Xeon, that takes 3 to 5 µs an item in orders of 70, and 3 to 5 ms in an order of 100,000. An item that can't have its planned tote gets the effort afresh, so it may spend twice as much.

## What's proved and what's tested
### Proved
These hold for every call that returns, with any items, cart and effort. That no call panics is only tested. When the search swaps items, the rules on limits, clashes and keeping a tote are checked on every call, which panics if they're broken (see "Checked at run time").

Of every plan that `pack`, `mark_packed`, `mark_packed_weighing`, `substitute` and `improve` give (totes.stet):
- No tote is over any of the four limits in your own units, despite the rounding. No tote has two goods that are incompatible. Every tote is one of the cart's.
- Every item has exactly one place. Unless it was replaced, it's listed once, in one tote or else as left out, and it's called too big exactly when it's over a limit by itself. `totes_in_use` lists just the totes that have items.
- No call moves or replaces a packed item, and a call that's refused changes nothing.
- An item that's given a real weight is packed in the tote that the call returns, and has that weight from then on. Nothing else about any item changes, and the call brings no left-out item on.
- A real weight that's no more than the listed one is always accepted for a planned item, and moves nothing. If the item isn't planned, a real weight is refused for the right reason.
- While the cart has a spare tote, a planned item's real weight is accepted unless it's over a tote's limit by itself.
- Accepted substitutes all get a tote. In `mark_packed_weighing`, `substitute` and `improve`, every other item that had a tote still has one, though an unpacked one may move.
- `pack` finds room for all that isn't too big if the cart has a tote for each item. `substitute` gives the right reason when it refuses, and never refuses for lack of room if there's a spare tote for each substitute. That's all that's proved about finding room.

Of every plan for a shared cart (shared_cart.stet):
- Two orders' goods never share a tote. A tote belongs to the order whose items are in it, and an empty one to nobody.
- An item belongs to the order that `add_order` added it in, and never changes orders. That `pack_shared` puts each item in the right customer's order is only tested.
- An order is on whole or waits whole, apart from items that are too big or were replaced. One that's on never goes back to waiting.
- No tote is over a limit or has goods that clash.
- Every item that isn't marked as replaced is listed once, in one tote or else as left out. It's only tested that no item gets that mark unless you substitute or drop it.
- No call moves or replaces a packed item, and a call that's refused changes nothing.
- Accepted substitutes all get a tote and belong to the original's order, and no other order's items move. Adding an order moves nothing.
- An item that's given a real weight is packed in the tote that the call returns, and has that weight from then on. Nothing else about any item changes. The call moves no other order's items and brings no waiting order on.
- A real weight that's no more than the listed one is always accepted for a planned item, and moves nothing.
- While the cart has a spare tote, a planned item's real weight is accepted unless it's over a tote's limit by itself.
- `add_order` never leaves an order waiting if there's a spare tote for each of its items. That's all that's proved about finding room.

Of the fit test (fit.stet, src/lanes.stet):
- The one subtraction gives the same answer as comparing each lane.
- Whatever it lets into a tote is within the limits and has no clash. That holds in a search of your own too, if one `Scale` measured both the tote and its items (proved.stet).
- The search has two vector loops that run the test eight at a time. The one for trying every way gives the same answers as `Room.fits`. The one for swaps rules out any tote whose packed items clash with the item or leave it no room. What it works out about unpacked items isn't proved.

Of the early stops, which end a hopeless search (src/bound.stet, src/exhaust.stet, src/portions.stet and src/search.stet):
- When they say that items can't fit, no arrangement of the unpacked items gets them into the totes being tried. That goes by rounded sizes (`can_fit` in src/packing.stet). It's only tested that the search asks them about every item that it then gives up on.

### Checked at run time
The moves and swaps themselves (src/racks.stet and `Trial.run`) aren't proved right, so their answer is checked on every call. Each item goes through the fit test before it's given a tote, and none may be missing. What's chosen for a short cart goes through the fit test in the same way. If the swaps overfilled a tote, mixed goods that clash or lost an item, the call would panic. The proofs about limits, clashes and keeping a tote rest on those checks.

### Only tested
- That every call ends, and none panics. Generated orders and shops are run, and their plans checked against a plain model in real units.
- That the search finds room on a tighter cart, and uses few totes. On small orders it's compared with trying every way. Items that aren't worth a tote are added to orders that are known to fit, which must still get on.
- That a heavier item than was listed is accepted when there's room but no spare tote, which tote it gets, and what moves to make way for it. Small orders are compared with trying every way, and generated shops with `substitute` and with the planner in tests/reference. test/weighing.sh runs a store's day and an order of 100,000.
- That a short cart leaves out few items. Orders of up to eight are compared with trying every subset, and store orders with holding items back by hand. No plan may leave out more than the first search's did.
- That `pack` and `improve` miss no trade of one item for two. That's checked in real units, on generated orders of up to 200 items.
- That a cart with as many totes as `pack` asked for holds the order, on generated orders and efforts.
- On a shared cart, which orders go on, which totes they take, where a substitute goes, and when and why a substitute or a real weight is refused. Generated orders are compared with `pack` for the same totes, and generated shops step by step with the planner in tests/reference. test/sharing.sh checks that loading 2,000 store orders takes under twice as long as packing them one by one, plus 5 ms, whether they go on or wait.
- That the examples of real weights and a shared cart print what they show (test/readme.sh).
- That the fit test lets in all that really fits, if no limit is over 32,767.
- How totes are numbered, which one a substitute tries first, and the reason that `mark_packed` gives when it refuses.
- That huge orders and crowded totes don't make a search run for minutes, and that 100,000 items for five totes take under a second (test/short.sh).
- That the vector code and the early stops never change a plan. Generated shops are compared step by step with a planner that has neither (tests/reference), and test/day.sh checks a whole day in the built program.
- That the early stops do stop a hopeless search.
- That the fit test has no branches. test/branches.sh reads the optimized machine code of `Room.fits`, and of the search's two vector loops. It skips itself on anything but x86-64.
