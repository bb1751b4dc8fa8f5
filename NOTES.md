# Notes

## Open questions
- Does rule 7 have to hold when the first cart had fewer totes than items? Here it doesn't. If that cart was itself tight, `pack` can use fewer totes than it has, and a cart of just that many may then leave an item out. That happened to 1 of 3,000 heavy orders. Ruling it out would take a whole search for each size of cart.

## Rules that must always hold
1. No tote holds more than its limit of weight, bulk, chilled space or fragile space.
2. Goods that are marked incompatible never share a tote.
3. Every item is in exactly one tote, or is reported as left out.
4. Something that's already packed never moves, even to make room for a substitution.
5. A substitution that's refused changes nothing.
6. The fit test has no branches, so millions of placements can be tried each second.
7. If `pack` uses N totes when the cart has a tote for each item, then at the same effort it finds room for all of those items on any cart of N totes or more.
8. Once an item has a tote, no later call leaves it out to make room for others.

## Other rules
- The same calls always give the same plan.
- A cart's totes are all alike. Each has some chilled space and some fragile space, which may be zero.
- The fit test stays at two words, so it's up to a caller of fit.stet not to mix scales.
- The default effort stays at a million, about a millisecond, though more would find room for a few more substitutes.
- The four limits are independent. A chilled or fragile item that also takes up bulk has to give both.
- An item that avoids its own kind goes one to a tote.
- An item that's within the limits always fits an empty tote. If rounding up would put it over, it takes the whole lane.
- `pack` numbers totes from 0 with no gaps. After that a tote keeps its number, so emptying one may leave a gap, which the next spare tote fills.
- A substitute tries the original's tote, then the others in use, then moves and swaps, and last a spare tote.
- An item that was left out can be substituted. One that's packed can't be, and can't be packed twice.
- A short cart takes as many items as it can. `pack` and `improve` only depart from their first search's plan if another leaves out fewer.
- In `pack` and `improve`, each item that needs moves and swaps may spend at least an equal share of a quarter of the effort, however many hopeless items come before it. So each of their searches may overspend by about that much.
- Room that a substitution frees only goes to left-out items when `improve` is called.
