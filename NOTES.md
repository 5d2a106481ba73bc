# Notes

## Open questions about the spec
None.

## Rules that must always hold
1. The items that I'm told to leave in place are already in order, and include every item that I said must stay.
2. I never move more than I have to: apart from what a plan takes off, no ordered set that has my required items is longer than the kept one, or heavier if I gave weights.
3. If I put each stray where I'm told, the list is sorted, and no item is lost or doubled.
4. If my required items can't all stay, I'm told of two that contradict each other. If they can, I get an answer.
5. Every item is in exactly one pile, each pile is in order, and no split has fewer piles.
6. If one item ties with all the others, as a NaN does among plain numbers, my comparison is refused whenever any item differs from its neighbor or from the first. For a plan, that's among the remaining items followed by the arrivals.
7. If I carry out a plan's steps in order, each item is where its step says, and I end with the final order: sorted, every leaver gone, every shelf item outside the range gone unless it's required, every arrival in, and nothing else lost or doubled.
8. No step touches a kept or required item, no item has two steps, and no step does nothing.
9. A leaver is never given to my comparison, since its label may be unreadable. It isn't compared with the range's labels either.
10. If my comparison is refused, it really goes wrong at the two items that are named.
11. Nothing inside the range is taken off, unless I listed it as a leaver.
12. If I give neither label, no plan or failure is affected by ranges.
13. If my comparison would be valid with one or two items left out, it's either refused, or all the other items are in order: among the kept items, in each pile and in the final order. For a plan, the list is the one in rule 6. With three or more such items, the answer can be out of order with no warning, unless rule 6 applies.
14. A valid comparison is never refused.
15. An item that equals a label isn't shut out by it, and equal labels aren't swapped, whether I compare by "less than" or by "less than or equal". Two that each sort before the other count as equal.

## Other rules that a user would notice
- Equal items are in order, in chains and in piles. A caller who means strictly rising passes `strict: true`.
- A weight can be any Int. An item with a negative weight is a stray unless it's required, even if it already stands in its gap.
- Required items and weights don't affect the piles.
- Partial orders, such as "fits inside" on boxes, aren't supported. The comparison has to be one that you could sort by.
- A NaN isn't sorted to one end, and is only sure to be refused as rules 6 and 13 say. One that isn't refused may be kept or placed anywhere. A caller who wants it placed can say where in their comparison. README.md has the limits of this check and of the one for partial orders.
- Of chains that are equally heavy and long, `best` keeps the one whose last item stands soonest, then the one whose next-to-last does, and so on.
- `piles` puts each item on the first pile that it may follow, so piles are listed by their first items.
- If several pairs of required items conflict, the one reported is the first from the front that has no other required item between its two.
- A required index or a leaver that's given twice counts once.
- A shelf item is outside the range if it sorts before the lowest label, or the highest sorts before it, and not the other way round too. `strict` makes no difference. Arrivals go in whatever their labels.
- A required item outside the range stays and is kept, and the plan doesn't point it out.
- The range's labels aren't part of the check on the comparison, so a NaN label isn't reported. It shuts no plain number out, but a label with a NaN in just one part of its key can shut items out by its other parts.
- A plan keeps what `best` would for the items that remain on the shelf, ties included. Arrivals don't affect that, have no weights and can't be required.
- A plan's results and failures name items by their original numbers. On a shelf of n items, the arrivals are n, n + 1 and so on.
- A plan's final order has equal items in the order of their numbers, strict or not.
- A plan takes off the leavers and the items outside the range together, from left to right, then moves the strays in sorted order, then puts in the arrivals in sorted order.
- A stray goes directly after the item ahead of it in the final order, not counting arrivals, or else to the very front. If it's already there when its turn comes, it has no step.
- Of several leavers that aren't on the shelf, the first given is reported. Of several items that are both required and leaving, the lowest is.
- If several things are wrong, the failure is the first of: the number of weights, a required index, a leaver's index, required and leaving, a highest label that sorts before the lowest, the comparison, a conflict.
