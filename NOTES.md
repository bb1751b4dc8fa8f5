# Notes

## Open questions
- Are the totes on one cart all alike? The spec doesn't say. Here they are, and each has some chilled space and some fragile space, which may be zero.
- When the cart can't hold a whole order, which items matter most? Here none has priority, and whatever is left out is reported.

## Rules that must always hold
1. No tote holds more than its limit of weight, bulk, chilled space or fragile space.
2. Goods that are marked incompatible never share a tote.
3. Every item is in exactly one tote, or is reported as left out.
4. Something that's already packed never moves, even to make room for a substitution.
5. A substitution that's refused changes nothing.
6. The fit test has no branches, so millions of placements can be tried each second.
