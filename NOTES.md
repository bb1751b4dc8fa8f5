# Notes

## Open questions
- Which matters more on a shared cart, that every order which `pack` would fit goes on, or that turning orders away takes no more than twice as long as working out their needs? Here the first does. Store orders meet both. But if nearly all of the waiting orders have 70 items or more and only just miss, so that no early stop rules them out, loading can take two to four times as long.

## Rules that must always hold
1. No tote holds more than its limit of weight, bulk, chilled space or fragile space.
2. Goods that are marked incompatible never share a tote.
3. Every item is in exactly one tote, or is reported as left out.
4. Something that's already packed never moves, even to make room for a substitution or a real weight.
5. A call that's refused changes nothing.
6. The fit test has no branches, so millions of placements can be tried each second.
7. If `pack` uses N totes when the cart has a tote for each item, then at the same effort it finds room for all of those items on any cart of N totes or more. That isn't promised if the first cart had fewer totes than items.
8. Once an item has a tote, no later call leaves it out to make room for others.
9. Two customers' goods never share a tote.
10. On a shared cart, an order is on whole or waits whole, apart from items that are too big or were replaced. An order that's on never goes back to waiting.
11. A substitution or a real weight never moves another order's items, and adding an order moves nothing.
12. An item that was packed with a real weight has that weight from then on. Nothing else about any item ever changes.
13. After `pack`, no item could come off the cart so that two left-out ones fit its tote. After `improve`, that's so of the items that it brought on. This is promised for up to 200 items, at the default effort, with no limit over 32,767.
14. A planned item's real weight is never refused while the cart has a spare tote, unless the item alone is over a tote's limit.

## Other rules
- The same calls always give the same plan.
- A cart's totes are all alike. Each has some chilled space and some fragile space, which may be zero.
- The fit test stays at two words, so it's up to a caller of fit.stet not to mix scales.
- The default effort stays at a million, about a millisecond, though more would find room for a few more substitutes.
- The four limits are independent. A chilled or fragile item that also takes up bulk has to give both.
- An item that avoids its own kind goes one to a tote.
- An item that's within the limits always fits an empty tote. If rounding up would put it over, it takes the whole lane.
- `pack` numbers totes from 0 with no gaps. After that a tote keeps its number, so emptying one may leave a gap, which the next spare tote fills.
- A substitute tries the original's tote, then the others in use, then moves and swaps, and last a spare tote.
- An item that was left out can be substituted, unless its order is waiting. One that's packed can't be, and can't be packed twice.
- A short cart for a single order takes as many items as it can. `pack` and `improve` only depart from their first search's plan if another leaves out fewer.
- Trades of one item for two come last, and the hardest item to place gives way first. It goes in another tote if one has room. With up to 200 items to choose from, any effort but 0 makes them all. With more, they stop when the effort is spent.
- In `pack` and `improve`, each item that needs moves and swaps may spend at least an equal share of a quarter of the effort, however many hopeless items come before it. So each of their searches may overspend by about that much.
- Room that a substitution or a real weight frees only goes to left-out items when `improve` is called.
- A real weight that fits beside all that's planned for its tote moves nothing. It's rounded as a listed one is.
- If it doesn't fit, the tote keeps those of its unpacked items that still do, hardest to place first. The rest are placed as substitutes are.
- If that fails, the item is packed where a substitute of its real weight would go, under its own id. That search starts from the plan as it was, with the effort afresh.
- `TooHeavy` names the tote that the item is still planned for.

### On a shared cart
- Orders are numbered from 0, most urgent first. Item ids run on from one order to the next, and a substitute or an added order takes the next ones.
- An order's need is the number of totes that `pack` uses for the items that it still has, on a cart with a tote for each. It's worked out with the whole effort of the call that tries to load it.
- Each order in turn goes on if its need is no more than the spare totes, and takes the lowest. If its need is more, it still goes on if `pack`, for that many totes and at the same effort, leaves nothing out for lack of room, and it then has that plan. Otherwise it waits, and doesn't hold back a later one.
- A tote with nothing in it is spare, and belongs to nobody.
- A substitute belongs to the original's order, and is placed among that order's totes and then the spare ones.
- Items that make way for a real weight are placed in the same way, and so is an item that's too heavy for its planned tote.
- An item that's too big is reported as too big, even in a waiting order, and never makes its order wait.
- An item of a waiting order can be dropped. Packing it or giving it substitutes is refused as left out, even if it or a substitute is too big. Once it's dropped, those are refused as already replaced.
- `improve` empties totes within every order, and only then tries the waiting orders in turn. Nothing else brings one on, even if it has nothing left to load.
