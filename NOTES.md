# Notes

## Open questions about the spec
None.

## Rules that must always hold
1. The items that I'm told to leave in place are already in order, and include every item that I said must stay.
2. I never move more than I have to: apart from what a plan takes off, no ordered set that has my required items is longer than the kept one, or heavier if I gave weights.
3. If I put each stray where I'm told, the list is sorted, and no item is lost or doubled.
4. If my required items can't all stay, I'm told of two that contradict each other. If they can, I get an answer.
5. Every item is in exactly one pile, each pile is in order, and no split has fewer piles.
6. If I carry out a plan's steps in order, each item is where its step says, and I end with the final order: sorted, with every arrival in and nothing doubled. Just the leavers are gone, and the shelf items outside the range that aren't required. An item that equals a label isn't shut out by it, and equal labels aren't swapped, whether I compare by "less than" or by "less than or equal".
7. No step touches a kept or required item, no item has two steps, and no step does nothing.
8. A leaver is never given to my comparison, even against the range's labels, since its own label may be unreadable.
9. My comparison is only refused if it's invalid, and then it really goes wrong at the two items that are named. It's always refused if one item ties with all the others, and some item differs from its neighbor or from the first. If it would be valid with one or two items left out, it's either refused, or the other items are in order among the kept items, in each pile and in the final order. For a plan, all this is about the remaining items followed by the arrivals.

## Other rules that a user would notice
- An item with a negative weight is a stray unless it's required, even if it already stands in its gap.
- A required index or a leaver that's given twice counts once.
- If several pairs of required items conflict, the one reported is the first from the front that has no other required item between its two.
- Of several leavers that aren't on the shelf, the first given is reported. Of several items that are both required and leaving, the lowest is.
- A plan moves a stray to directly after the item ahead of it in the final order, not counting arrivals, or else to the very front. If it's already there when its turn comes, it has no step.
