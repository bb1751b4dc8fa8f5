# Will It Fit the Tote
A shopper for a grocery delivery service fills several totes on a cart while walking the aisles. This Stet package tells the shopper which tote each item goes in. It keeps every tote within its limits, keeps incompatible goods apart, and uses as few totes as it can find. When an item is out of stock or heavier than listed, it finds room without moving anything that's already packed. Several customers' orders can share one cart.

## Planning and shopping an order
Add this folder to your project with `stet add DIR grocery/totes`, where DIR is its path. Then make a plan with `pack`, and tell the plan what happens as the shopper goes.

```stet
import grocery/totes { Amounts, Cart, Item, Kinds }

const food: Kinds = 1 << 0  // You pick a bit for each kind of goods, up to 32 of them.

fn main() {
  // Any units will do, if items and totes agree. These are grams and milliliters.
  limits = Amounts { weight: 12_000, bulk: 30_000, chilled: 6_000, fragile: 4_000 }
  milk = Item { size: Amounts { weight: 2_100, bulk: 2_300, chilled: 2_300 }, kinds: food }
  rice = Item { size: Amounts { weight: 2_000, bulk: 2_400 }, kinds: food }
  bleach = Item { size: Amounts { weight: 1_100, bulk: 1_200 }, avoids: food }
  cat_litter = Item { size: Amounts { weight: 15_000, bulk: 18_000 } }

  // An item's id is its position in the order.
  var plan = totes.pack([milk, rice, bleach, cat_litter], Cart { totes: 4, limits })
  for id in plan.left_out() { Console.print("No tote for item {id}: {plan.places[id]}") }
  Console.print("The milk is in tote {plan.mark_packed(0)}")

  // The rice is out of stock, so take two small bags.
  small_rice = Item { size: Amounts { weight: 1_000, bulk: 1_300 }, kinds: food }
  Console.print("The small bags are items {plan.substitute(1, [small_rice, small_rice])}")
  Console.print("{plan.places}")
}
```

It prints:

```text
No tote for item 3: too_big
The milk is in tote 0
The small bags are items [4, 5]
[packed(0), replaced, planned(1), too_big, planned(0), planned(0)]
```

A cart's totes are all alike. Each has a limit on weight, bulk, chilled space and fragile space, and the last two are zero unless you give them. The four limits are independent, so the milk gives both its bulk and its chilled space. An item never shares a tote with a kind that it avoids, which is why the bleach has its own.

| Call | What it does |
|-|-|
| `pack(items, cart)` | It makes a `Plan` that leaves out as few items, and then uses as few totes, as it can find. |
| `plan.mark_packed(id)` | It fixes an item in its planned tote, and returns that tote. |
| `plan.mark_packed_weighing(id, weight)` | It packs an item at its real weight, and returns its tote (see "Real weights"). |
| `plan.substitute(id, items)` | It replaces an unpacked item with any number of others, and returns their ids. It's refused unless they all get a tote. An empty list drops the item. |
| `plan.improve()` | It adds as many as it can of the items that had no room, and then tries to empty totes. No other call gives freed room to those items. |
| `plan.places[id]` | It's `:planned(tote)` or `:packed(tote)` for an item that has a tote, `:too_big` or `:no_room` for one that's left out, and `:replaced` for one that was substituted or dropped. |
| `plan.contents(tote)`, `plan.left_out()` | They list the ids in a tote, and those that are left out. |
| `plan.totes_in_use()` | It lists the totes that have anything in them. |

A call that can't be done fails with a `Refusal`, which says why. Substituting, improving and giving a real weight may move unpacked items, so read their places again afterward.

`pack`, `mark_packed_weighing`, `substitute` and `improve` take an `effort`, which is roughly how many placements they may try. The default is a million, and with 0 they only use room that's already there.

demo/main.stet is a longer example, which `stet build demo/main.stet -o tmp/demo` builds.

## Real weights
Meat, cheese and loose produce are listed at a typical weight. Give the real one, in the same units, as the item is packed.

```stet
import grocery/totes { Amounts, Cart, Item, TooHeavy }

fn weighing(weight: Size) -> Item { Item { size: Amounts { weight, bulk: 1_000 } } }

fn main() {
  cart = Cart { totes: 2, limits: Amounts { weight: 12_000, bulk: 30_000 } }
  (turkey, chicken, rice) = (weighing(7_000), weighing(2_000), weighing(3_000))
  var plan = totes.pack([turkey, chicken, rice], cart)
  Console.print("The chicken is in tote {plan.mark_packed_weighing(1, 1_850)}")
  Console.print("It weighs {plan.items[1].size.weight} g")

  for weight in [12_500, 10_500] {
    tote = plan.mark_packed_weighing(0, weight) catch TooHeavy(refusal) {
      Console.print("Try a smaller turkey: {refusal}")
      continue
    }

    Console.print("The turkey is in tote {tote}, and the rice is {plan.places[2]}")
  }
}
```

It prints:

```text
The chicken is in tote 0
It weighs 1850 g
Try a smaller turkey: no room was found for the item at its real weight
The turkey is in tote 1, and the rice is planned(0)
```

**The answer may not be the planned tote, so put the item in the tote that the call returns.** From then on `plan.items` shows its real weight, and substituting and improving count it.

The planned tote comes first. If the real weight would overfill it, unpacked items move to make room, onto a spare tote as a last resort. If that fails, the item goes where a substitute of its real weight would, with a spare tote last, and keeps its id.

If no room is found, the call fails with `TooHeavy`, and the shopper can pick a lighter one. Any other failure is the `Refusal` that `mark_packed` would give.

## Several orders on one cart
`pack_shared` takes the orders most urgent first, and numbers them from 0. Item ids run on from one order to the next, and a tote only holds one order's goods.

```stet
import grocery/totes { Amounts, Cart, Item }

fn weighing(weight: Size) -> Item { Item { size: Amounts { weight, bulk: 1_000 } } }

fn main() {
  cart = Cart { totes: 3, limits: Amounts { weight: 12_000, bulk: 30_000 } }
  (water, rice, tea) = (weighing(9_000), weighing(5_000), weighing(250))
  var plan = totes.pack_shared([[water, rice], [water, water], [tea]], cart)
  for order in 0..3 { Console.print("Order {order} has totes {plan.totes_of(order)}") }
  Console.print("Orders {plan.waiting_orders()} wait, so items {plan.left_out()} are left out")
  Console.print("The tea is in tote {plan.mark_packed(4)}")

  // There's only one pack of water, so drop the other two. That frees a tote for order 1.
  _ = plan.substitute(0, [])
  _ = plan.substitute(3, [])
  plan.improve()
  Console.print("Order 1 now has totes {plan.totes_of(1)}")

  late = plan.add_order([rice])
  if plan.waiting_orders().has(late) { Console.print("Order {late} waits for another walk") }
}
```

It prints:

```text
Order 0 has totes [0, 1]
Order 1 has totes []
Order 2 has totes [2]
Orders [1] wait, so items [2, 3] are left out
The tea is in tote 2
Order 1 now has totes [0]
Order 3 waits for another walk
```

An order needs as many totes as `pack` would use for it alone, with a tote for each item. Each order in turn takes that many spare totes, lowest first. If there are fewer, it still goes on if `pack` finds room for all of it in that many, at the same effort. Otherwise it waits whole, and later orders may still go on. An item that's too big never makes its order wait. A tote that's emptied is spare again, for any order.

| Call | What it does |
|-|-|
| `pack_shared(orders, cart)` | It makes a `SharedPlan`. |
| `plan.add_order(items)` | It adds an order at any time, and returns its number. The order goes on or waits. |
| `plan.improve()` | It tries to empty totes within every order, and then tries each waiting order in turn. Nothing else brings one on. |
| `plan.cart()`, `plan.items()`, `plan.places()` | They give what a single order's plan has as fields. Here `:no_room` means that the item is waiting. |
| `plan.is_waiting(id)` | It says whether an item is left out just because its order is waiting. |
| `plan.order_of(id)`, `plan.owner_of(tote)` | They give the order that an item or a tote belongs to. A spare tote has none. |
| `plan.totes_of(order)`, `plan.waiting_orders()` | They list an order's totes, and the orders that are waiting. |

The other calls work as they do for one order. A substitute or a real weight only looks for room in its own order's totes, and then in the spare ones. An item of a waiting order can be dropped, but packing it or giving it substitutes is refused as `:left_out`.

Lists are in rising order. Asking about an item, a tote or an order that doesn't exist gives none, false or an empty list. For the place of an item that may not exist, use `plan.places().get(id)`. `pack_shared`, `add_order`, `mark_packed_weighing`, `substitute` and `improve` take an `effort`, and each order gets the whole of it.

## When the cart is too small
To ask how many totes an order takes, pack it for a cart that has a tote for each item. At the same effort, any cart with as many totes as that plan uses holds all of the same items. That isn't promised if the first cart had fewer totes than items.

A cart that can't take everything is called short, and it takes as many items as it can. Each counts as one, whatever its size or kind, so five bottles of bleach win over two sacks of rice. An order of up to eight items gets the best answer, if no limit is over 32,767 and the effort isn't 0. Any order of nine or more may miss it.

No plain trade is missed, though. After `pack`, no item could come off the cart so that two left-out ones fit its tote, with nothing else moving. After `improve`, that's so of the items that it brought on, since the others keep a tote. This holds for orders of up to 200 items, at the default effort, with no limit over 32,767. A larger order makes such trades until its effort is spent.

## Limits
- A packed item's weight can't be corrected. Weighing it again and dropping it are both refused, so a weight that's mistyped too low can lead to a tote that's really too heavy.
- A plan can't be saved, except by recording its calls and making them again. That works because the same calls always give the same plan.
- Making room may move many unpacked items, and the call doesn't say which. A pick list that was printed earlier may then be wrong.
- The search doesn't try every arrangement, so `:no_room` only means that it found no room.
- A tote's limits are exact up to 32,767. A larger one is counted in 2s, 5s, 10s or the like, with sizes rounded up and capacities down. That wastes under 0.01% of a tote for each item, so a very tight fit may be refused.

## What's proved and what's tested
### Proved
These hold for every call that returns, with any items, cart and effort. Those about limits, clashes and keeping a tote rest in part on the checks under "Checked on every call".

These are proved of every plan, whether it's for one order (totes.stet) or a shared cart (shared_cart.stet):
- No tote is over any of the four limits in your own units, despite the rounding. No tote has two goods that are incompatible. Every tote is one of the cart's.
- Every item has exactly one place. Unless it's marked as replaced, it's listed once, in one tote or else as left out, and it's called too big exactly when it's over a limit by itself.
- No call moves or replaces a packed item, or leaves out an item that had a tote.
- A call that's refused changes nothing.
- Accepted substitutes all get a tote.
- An item that's given a real weight is packed in the tote that the call returns, and has that weight from then on. Nothing else about any item changes, and the call brings no left-out item on.
- A planned item's real weight is always accepted if it's no more than the listed one, and then moves nothing. While the cart has a spare tote, a heavier one is accepted unless it's over a tote's limit by itself.
- `pack` and `add_order` find room for all that isn't too big if there's a spare tote for each item.

These are proved of a plan for one order, and only tested on a shared cart:
- No item is marked as replaced unless you substitute or drop it.
- `substitute` gives the right reason when it refuses, and never refuses for lack of room if there's a spare tote for each substitute.
- A real weight for an item that isn't planned is refused for the right reason.
- `totes_in_use` lists just the totes that have items.

These are proved of the orders on a shared cart:
- Two orders' goods never share a tote. A tote belongs to the order whose items are in it, and an empty one to nobody.
- An item belongs to the order that `add_order` added it in, and a substitute to the original's. Neither ever changes orders.
- An order is on whole or waits whole, apart from items that are too big or were replaced. One that's on never goes back to waiting.
- A substitution or a real weight moves no other order's items, and adding an order moves nothing.

These are proved of the fit test (fit.stet, src/lanes.stet):
- The one subtraction gives the same answer as comparing each lane.
- Whatever it lets into a tote is within the limits and has no clash. That holds in a search of your own too, if one `Scale` measured both the tote and its items (proved.stet).
- The search has two vector loops that run the test eight at a time. The one for trying every way gives the same answers as `Room.fits`. The one for swaps rules out any tote whose packed items clash with the item or leave it no room. What it works out about unpacked items isn't proved.

This is proved of the early stops, which end a hopeless search (src/bound.stet, src/exhaust.stet, src/portions.stet and src/search.stet):
- When they say that items can't fit, no arrangement of the unpacked items gets them into the totes being tried. That goes by rounded sizes (`can_fit` in src/packing.stet). It's only tested that the search asks them about every item that it then gives up on.

### Checked on every call
The moves and swaps themselves (src/racks.stet and `Trial.run`) aren't proved right, so their answer is checked on every call. Each item goes through the fit test before it's given a tote, and none may be missing. What's chosen for a short cart goes through the fit test in the same way. If the swaps overfilled a tote, mixed goods that clash or lost an item, the call would panic. The proofs about limits, clashes and keeping a tote rest on those checks.

### Only tested
- Every call ends, and none panics. Generated orders and shops are run, and their plans are checked against a plain model in real units.
- The search finds room on a tighter cart than the proofs cover, and uses few totes. On small orders it's compared with trying every way. Items that aren't worth a tote are added to orders that are known to fit, which must still get on.
- An item that's heavier than listed is accepted when there's room but no spare tote, it gets the right tote, and the right items make way. Small orders are compared with trying every way, and generated shops with `substitute` and with the planner in tests/reference. test/weighing.sh runs a store's day and an order of 100,000.
- A short cart leaves out few items. Orders of up to eight are compared with trying every subset, and store orders with holding items back by hand. No plan may leave out more than the first search's did.
- `pack` and `improve` miss no trade of one item for two. That's checked in real units, on generated orders of up to 200 items.
- A cart with as many totes as `pack` asked for holds the order. That's checked on generated orders and efforts.
- `pack_shared` puts each item in the right customer's order.
- On a shared cart, the right orders go on and take the right totes, and substitutes and real weights are placed or refused as described. Generated orders are compared with `pack` for the same totes, and generated shops step by step with the planner in tests/reference.
- Totes are numbered and tried in the order that NOTES.md gives, and `mark_packed` gives the right reason when it refuses.
- The fit test lets in all that really fits, if no limit is over 32,767.
- The fit test has no branches. test/branches.sh reads the optimized machine code of `Room.fits`, and of the search's two vector loops. It skips itself on anything but x86-64.
- The early stops do stop a hopeless search, and neither they nor the vector code ever change a plan. Generated shops are compared step by step with a planner that has neither (tests/reference), and test/day.sh checks a whole day in the built program.
- Huge orders and crowded totes don't make a search run for minutes, and 100,000 items for five totes take under a second (test/short.sh).
- Loading 2,000 store orders takes under twice as long as packing them one by one, plus 5 ms, whether they go on or wait (test/sharing.sh).
- The three examples on this page print what they show (test/readme.sh).

## How it works
A tote's free weight, bulk, chilled space and fragile space are four 15-bit lanes of one word, each under a guard bit. Subtracting an item's word clears the guard of any lane that's too small. A second word has the masks, so the whole test is:

    ((~(space - sizes) & guards) | (bans & marks)) == 0

To write a search of your own, import `grocery/totes/fit`, which is the fit test alone (fit.stet). If your search has totes of several sizes, measure each item with each size's `Scale`. Nothing checks that, and an item that another `Scale` measured can overfill a tote.

The package's search runs the test on eight totes at once with vector instructions (src/racks.stet). It stops early when it can show that there's no room for any of the items that it has yet to try, from the totals (src/bound.stet) or by trying every way (src/exhaust.stet). Until then, a hopeless item can spend half of the effort.

If that search leaves anything out, `pack` and `improve` go on (src/loading.stet). A small order is tried in every way. A larger one is first packed as if there were plenty of totes, in case that takes few enough. If not, each tote is refilled with the smallest items that can share it, and moves and swaps gather the room that this frees. Last, one item is traded for two wherever they'd fit its tote (src/trade.stet). Each of those searches gets the effort afresh, so such a call may spend four or five times as much. With up to 200 items, the trades aren't limited by the effort.

On a shared cart, the same search is given one order at a time, and only the totes that the order may use (shared_cart.stet). So keeping customers apart takes none of the 32 kinds. An order that needs more totes than are spare is only searched again if the early stops can't rule it out (src/whole_order.stet). One more is used here, which counts items that go only a few to a tote (src/portions.stet).

## Speed
These are from one core of an AMD EPYC. A store's day of 2,000 orders, each packed and then shopped with substitutions, takes 0.43 s, or 0.59 s without AVX-512, in about 0.5 MB. `stet build bench/day.stet -o tmp/day` builds that, and `tmp/day 10` times ten days. Its groceries (bench/store.stet) are of several kinds that overlap, such as food and raw meat. The table is from bench/main.stet, which has larger totes, and simple items that are just food or cleaners.

| Job | Time | Totes on average | With no search | Lower bound |
|-|-|-|-|-|
| Pack 60 simple items | 0.01 ms | 5.48 | 5.66 | 5.47 |
| Pack 300 simple items | 0.13 ms | 21.9 | 23.0 | 21.8 |
| Pack 100 bulky items | 0.45 ms | 28.6 | 30.0 | 27.0 |
| Pack 100,000 simple items | 0.2 s | 7,465 | 7,465 | 6,795 |
| Substitute in an order of 60 | under 0.01 ms | | | |

A search that spends all of the default effort takes about 1 ms, and the fit test alone runs about 5 billion times a second in a vectorized loop. The first pass takes time in proportion to items times totes, whatever the effort. Each move takes longer in a tote that has thousands of items.

bench/short.stet has carts that are too small. On 1,000 store orders that are each one tote short, `pack` leaves out 2,117 items, where holding back the heaviest or the cleaners by hand leaves out 2,297. On an Intel Xeon, those take about 1 ms each, and 100,000 groceries for five totes take 0.06 s. The first round of refills takes time in proportion to items times totes, like the first pass.

bench/sharing.stet loads 2,000 orders onto one cart. Orders of 70 items take 32 ms, against 30 ms to pack them one by one. Orders of one item take 1 ms, against 0.6 ms. A store's orders that have to wait take less time than packing them would. An order that misses narrowly, where no early stop can show that, takes about as long as `pack` does on a short cart, which is 1 to 5 ms for 70 to 200 items. If nearly all of the waiting orders are like that, loading can take two to four times as long as working out their needs. That's the cost of bringing on every order that `pack` would fit.

bench/weighing.stet gives every item a real weight within a fifth of its listed one. On an Intel Xeon, that takes 3 to 5 µs an item in orders of 70, and 3 to 5 ms in an order of 100,000. An item that can't have its planned tote gets the effort afresh, so it may spend twice as much.
