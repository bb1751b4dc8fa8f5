# Reviews

## 2027-01-08, at df055cf
I called the package from another project, and checked its answers with a separate model in real units.
- About four million random calls on single and shared carts, with all 32 kinds, limits from 0 to 2^56, carts of 0 to 2^56 totes, and ids that don't exist. There was no panic, overfilled tote, clash, lost item, mixed order or packed item that moved. No refusal changed a plan.
- Small shops were compared with trying every way. None missed room for a substitute or a real weight, and orders of up to eight always left out the fewest.
- Orders built from a known packing, orders of a few products, and the same order with more totes or more effort. Those that fill totes to 99% all went on. Exact fills of four totes or more often left out one or two items.
- Orders of 100,000 groceries took about a second at most. The slowest call took 16 s, for 100,000 items that each need a tote, on a cart of 50,000.

### Bug: a short cart leaves out twelve items where one would do
**Input.** `pack`, for two totes of 12,000 g. Only weight counts. The order has 16 foods of 750 g, 12 foods of 50 g, and 12 cleaners of 1,000 g that avoid food.

**Right answer.** One item is left out, a 750 g food. The other foods then weigh 11,850 g and take one tote, and the cleaners take the other. NOTES.md says that a short cart "takes as many items as it can". README.md allows a large order to miss the best answer, but this one has just three products, and holding back the heaviest food by hand gets the other 39 items on.

**What it did.** It left out all twelve 50 g foods as `:no_room`. That's the same with the order shuffled, with 1,000 times the effort, and after `improve`. With 11 cleaners it leaves out one item, and with 13 it leaves out two.

These go wrong too, on the same cart:

| Foods | Cleaners | Left out | Enough to leave out |
|-|-|-|-|
| 11 × 1,000 g, 15 × 250 g | 6 × 1,500 g, 5 × 250 g | 11 of the 250 g foods | 3 of the 1,000 g foods |
| 8 × 1,500 g, 6 × 250 g | 6 × 2,000 g | all 6 of the 250 g foods | one 1,500 g food |
| 6 × 2,000 g, 2,500 g | 1,500 g, 6,000 g | two 2,000 g foods | the 2,500 g food |

It's uncommon. Of about 141,000 random short carts of food and cleaners for two totes, 168 left out more than giving each of those a tote would.

### For the owner to decide
README.md or NOTES.md allows each of these, but they could hurt a user. Totes hold 12,000 g unless it says otherwise.
1. **A real weight is refused beside an empty tote.** With two totes for [6,000, 6,000], pack item 0, and then item 1 at 6,001 g. It's `TooHeavy`. This is NOTES.md's open question, and it would come up daily. With weights within a fifth of the listed ones, only 0.9% of items were refused, but a third of 3,000 store orders had a refusal. In over a quarter of the refusals the cart had an empty tote. Substituting the item with itself gets around that, but changes its id.
2. **A real weight can be refused when one swap would make room.** Take five totes for [6,300, 4,600, 5,100, 1,300, 4,900, 5,500, 5,100, 3,600, 1,900, 1,100, 6,500, 2,200, 5,600, 4,500, 1,400]. Item 14 at 1,800 g is `TooHeavy`, though swapping items 2 and 5 would do, and twice the effort finds room. One swap would have done for 7 of 1,843 refusals in store orders.
3. **One heavy item can rearrange most of a plan.** Making room usually moves a few items, but it once moved 107 in an order of at most 120. A pick list that was printed earlier is then wrong, and the call doesn't say what moved.
4. **Nine items are already too many for the best answer.** Two totes for [4,000, 7,000, 7,500, 1,500, 2,500, 1,500, 2,000, 1,500, 4,000] leave out two items, though all but the 7,500 fit. README.md only warns about "a large order".
5. **Rounding can refuse a real weight that fits.** With one tote of 40,000 g for [20,001, 19,000], pack item 0, and then item 1 at 19,999 g. The message says that it "would overfill tote 0", which it wouldn't.
6. **A waiting order can't take the substitute that would get it on.** On a shared cart of one tote for [7,000, 7,000], substituting 5,000 g for item 0 is refused as left out, and the next order that's added takes the tote.
7. **Mixing scales in fit.stet overfills a tote without warning.** A 20,000 g item that was measured for a 40,000 g tote passes the fit test of a 12,000 g one.

### What's called proved
README.md now names three things that are only tested:
- That `pack_shared` keeps each item in the order that it came in. In a copy that put every customer's items into one order, its claims were still proved.
- That a shared cart marks only the substituted item as replaced. The claims of `pack_shared`, `add_order` and `substitute` would let them mark others too.
- That the search asks the early stops about all of the items that it then gives up on.

## 2027-01-08, at 89d1ec4
The code is the same as in the review above, so I looked elsewhere, again from another project. Totes hold 12,000 g, 30,000 ml of bulk, 6,000 ml of chilled space and 4,000 ml of fragile space in the cases below, unless it says otherwise.
- Short carts where several limits run out, against the exact best answer. That found the bug below.
- Shops of 20 to 300 items, some with dozens of tiny ones. One move or swap would have done for just 4 of 6,670 refused substitutes, and after 1 of 12,047 calls of `improve` that left something out.
- How many totes `pack` uses. Of 78,864 orders that were built from a known packing, 64 took more totes than that packing.
- Builds with AVX-512, without it and with `--dev` gave the same answers to about 70,000 calls, on single and shared carts.
- 100,000 items of no size or of 1 g, 100,000 substitutes in one call, and 100,000 groceries for 6,250 totes. The last was the slowest, at 2.6 s. Time grew in step with the effort, up to 1,000 times the default.
- A caller's attempts to edit a plan's places, forge a plan or a `Room`, or import a private module don't compile. README.md's first example and the demo run as they should.

### Bug: a short cart can take under half of the items that it could, when two limits run out
Unlike the bug above, this needs no goods that clash, and happens with a single tote too.

**Input.** `pack`, for two totes. No item has any kinds, or avoids any.
- 48 butters of 250 g, with 250 ml of bulk and of chilled space
- 30 milks of 1,000 g, with 1,000 ml of bulk and of chilled space
- 30 juices of 1,000 g, with 1,000 ml of bulk

**Right answer.** 60 items go on, with 24 butters and 6 juices in each tote. NOTES.md says that a short cart "takes as many items as it can", and README.md that each item counts as one. README.md allows a large order to miss the best answer, but this one has three products, and any milk on the cart could be traded for four butters without moving anything else.

**What it did.** It took 24 items, 12 milks and 12 juices, and left out every butter as `:no_room`.

These go wrong too, each for one tote:

| Order | It took | The most that fit |
|-|-|-|
| 30 soups (400 g, 450 ml), 16 bags of crisps (50 g, 1,500 ml) | 30: the soups, and no crisps | 39: 28 soups and 11 bags |
| 30 yogurts (125 g, 200 ml, chilled), 6 pizzas (400 g, 1,500 ml, chilled), 10 juices as above | 26: 16 yogurts and 10 juices | 38: 30 yogurts and 8 juices |
| 6 waters (2,000 g, 2,100 ml), 4 packs of paper towels (400 g, 6,000 ml) | 6: 2 waters and 4 packs | 8: 5 waters and 3 packs |

A chilled item there takes as much chilled space as bulk. All four counts are the same with the order shuffled, with 1,000 times the effort, and after `improve`. Given just the items of the right answer, `pack` takes them all. Ordering more can get fewer on: with the 30 soups, 11 bags of crisps give 39 items, 14 bags give 34, and 16 give 30.

Random short carts of two or three everyday products took fewer than they could in 8,050 of 107,776 cases for one tote, and 2,515 of 52,020 for two. Varied store orders do much better. Taking one item off would have got two or more into its tote in 4 of 3,000 that were one tote short, and 56 of 3,000 that were three short.

### For the owner to decide
Nothing rules these out, but they could hurt a user.
1. **A whole order can wait beside an empty shared cart that `pack` fits it on.** Take six totes for the weights [3,600, 3,400, 5,900, 4,700, 2,800, 6,800, 4,500, 5,700, 6,100, 3,300, 1,800, 3,500, 4,300, 2,200, 4,200, 5,500, 3,500]. `pack` places all 17. With a tote for each item it uses seven, so on a shared cart of six the order waits, even after `improve`. Ten times the effort brings it on. 110 of 239,035 random orders of 8 to 24 heavy items fit a tote fewer than their need.
2. **A mistyped real weight can't be corrected.** With one tote for [9,000, 1,000], pack item 0 at 900 g by mistake. Weighing it again and dropping it are both refused as already packed. A 9,000 g substitute for item 1 is then accepted, so the tote really holds 18,000 g.
3. **A plan has no way to be saved in mid-shop.** `Plan` isn't `Json`, and no call makes one from its items and places. To survive a restart, a caller has to record every call and make them all again, and README.md doesn't say so.
4. **A larger tote can hold less, through rounding.** Seven items of 4,681 ml fit one tote of 32,767 ml, but one of 32,768 ml leaves an item out. So does a tote of 35,000 ml for eight items of 4,375 ml.
