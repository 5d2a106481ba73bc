# Notes

## Open questions about the spec
- **Are equal items in order?** The spec says both "in order" and "rising". Two copies of a book that stand together needn't move, so equal items are in order, in chains and in piles. A caller who means strictly rising passes `strict: true`.
- **Can a weight be zero or negative?** The spec gives no range, so any Int is accepted. An item with a negative weight is a stray unless it's required, even if it already stands in its gap.
- **Do required items and weights affect the piles?** No. Every item goes in some pile, so there's nothing for them to decide.
- **Should a partial order work, such as "fits inside" on boxes?** The spec wants a sorted list, so the comparison has to be one that you could sort by. Others are refused when a few checks of each item show it, but a short list of boxes can slip through to a wrong answer (up to 2 in 100 did, in one trial). Always refusing them, or finding their true best chain, would take a quadratic option.
- **Should a NaN be refused, or sorted to one end?** It's refused, even where it stands last, since the package can't tell which item is the NaN. A caller who wants it placed can say where in their comparison. README.md has the one shape of list in which it's missed.

## Rules that must always hold
1. The items that I'm told to leave are already in order, and include every item that I said must stay.
2. I never move more than I have to: no ordered set that has my required items is longer, or heavier if I gave weights.
3. If I put each stray where I'm told, the list is sorted, and no item is lost or doubled.
4. If my required items can't all stay, I'm told of two that contradict each other. If they can, I get an answer.
5. Every item is in exactly one pile, each pile is in order, and no split has fewer piles.
6. If a NaN makes my comparison useless, I'm told so, whenever any item differs from its neighbor or from the first.

## Other rules that a user would notice
- Of chains that are equally heavy and long, `best` keeps the one whose last item stands soonest, then the one whose next-to-last does, and so on.
- `piles` puts each item on the first pile that it may follow, so piles are listed by their first items.
- If several pairs of required items conflict, the one reported is the first from the front that has no other required item between its two.
- A required index that's given twice counts once.
- If several things are wrong, the failure is the first of: the number of weights, a required index, the comparison, a conflict.
