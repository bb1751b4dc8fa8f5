# Notes

## Rules that must always hold
1. No tote holds more than its limit of weight, bulk, chilled space or fragile space.
2. Goods never share a tote if they're marked incompatible, or belong to different customers.
3. Every item is in exactly one tote, or is reported as left out. Once it has a tote, no later call leaves it out to make room for others.
4. Something that's already packed never moves, even to make room for a substitution or a real weight.
5. An item that was packed with a real weight has that weight from then on. Nothing else about any item ever changes.
6. A call that's refused changes nothing.
7. A planned item's real weight is never refused while the cart has a spare tote, unless the item alone is over a tote's limit.
8. If `pack` uses N totes when the cart has a tote for each item, then at the same effort it finds room for all of those items on any cart of N totes or more. That isn't promised if the first cart had fewer totes than items.
9. After `pack`, no item could come off the cart so that two left-out ones fit its tote. After `improve`, that's so of the items that it brought on. This is promised for up to 200 items, at the default effort, with no limit over 32,767.
10. On a shared cart, an order is on whole or waits whole, apart from items that are too big or were replaced. When it's tried, it goes on if `pack` would fit it in the spare totes, even where turning away near misses then takes longer. An order that's on never goes back to waiting.
11. A substitution or a real weight never moves another order's items, and adding an order moves nothing.
12. The fit test has no branches, so millions of placements can be tried each second.

## Other rules
- An item that avoids its own kind goes one to a tote.
- An item that's within the limits always fits an empty tote. If rounding up would put it over, it takes the whole lane.
- `pack` numbers totes from 0 with no gaps. After that a tote keeps its number, so emptying one may leave a gap, which the next spare tote fills.
- A substitute tries the original's tote, then the others in use, then moves and swaps, and last a spare tote.
- An item that was left out can be substituted, unless its order is waiting. One that's packed can't be, and can't be packed twice.

### Real weights
- A real weight is rounded as a listed one is, and moves nothing if it fits beside all that's planned for its tote. Otherwise the tote keeps those of its unpacked items that still fit, hardest to place first, and the rest are placed as substitutes are.
- If the item can't have its planned tote, the search for another starts from the plan as it was.
- `TooHeavy` names the tote that the item is still planned for.

### Short carts
- `pack` and `improve` only depart from their first search's plan if another leaves out fewer.
- Each item that needs moves and swaps may spend at least an equal share of a quarter of the effort, however many hopeless items come before it. So each search in `pack` and `improve` may overspend by about that much.
- In a trade of one item for two, the hardest item to place gives way first, and goes in another tote if one has room. With an effort of 0, no trades are made.

### Shared carts
- A substitute or an added order takes the next ids.
- A waiting order's need goes by the items that it still has, and by the effort of the call that tries to bring it on. If it goes on in fewer totes than its need, it has the plan that `pack` gives for that many.
- An item that's too big is reported as too big, even in a waiting order.
- Packing an item of a waiting order or giving it substitutes is refused as left out even if it or a substitute is too big. Once it's dropped, those are refused as already replaced.
- A waiting order that has nothing left still waits until `improve` is called.
