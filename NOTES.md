# Notes

## Open questions
- Are the totes on one cart all alike? The spec doesn't say. Here they are, and each has some chilled space and some fragile space, which may be zero.
- When the cart can't hold a whole order, which items matter most? Here the hardest to fit go on first, so one large item may keep several small ones off. It needn't fill the tote: on a cart of one 12 kg tote, 1.1 kg of bleach keeps off twenty foods of 500 g. Whatever is left out is reported. The alternative is to get as many items on as possible, or to let the caller rank them.
- Should the fit test refuse an item that was measured for another size of tote? Here it's up to a caller of fit.stet not to mix them, and a 40 L item that was measured for a 45 L tote is let into a 30 L one. Checking would take a third word in each parcel and room. Plans aren't affected.
- How hard should a search try before it reports no room? Here a call gets about a millisecond. On the benchmark's orders, a hundred times that finds room for 6% of the substitutes that are refused, and one refusal in a thousand is a single move from fitting.

## Rules that must always hold
1. No tote holds more than its limit of weight, bulk, chilled space or fragile space.
2. Goods that are marked incompatible never share a tote.
3. Every item is in exactly one tote, or is reported as left out.
4. Something that's already packed never moves, even to make room for a substitution.
5. A substitution that's refused changes nothing.
6. The fit test has no branches, so millions of placements can be tried each second.

## Other rules
- The same calls always give the same plan.
- The four limits are independent. A chilled or fragile item that also takes up bulk has to give both.
- An item that avoids its own kind goes one to a tote.
- An item that's within the limits always fits an empty tote. If rounding up would put it over, it takes the whole lane.
- `pack` numbers totes from 0 with no gaps. After that a tote keeps its number, so emptying one may leave a gap, which the next spare tote fills.
- A substitute tries the original's tote, then the others in use, then moves and swaps, and last a spare tote.
- An item that was left out can be substituted. One that's packed can't be, and can't be packed twice.
- In `pack` and `improve`, each item that needs moves and swaps may spend at least an equal share of a quarter of the effort, however many hopeless items come before it. So those calls may overspend by about that much.
- An item that has a tote is never left out to make room for another.
- Room that a substitution frees only goes to left-out items when `improve` is called.
