# Notes

## Open questions about the spec
- **Are equal items in order?** The spec says both "in order" and "rising". Two copies of a book that stand together needn't move, so equal items are in order, in chains and in piles. A caller who means strictly rising passes `strict: true`.
- **Can a weight be zero or negative?** The spec gives no range, so any Int is accepted. An item with a negative weight is a stray unless it's required, even if it already stands in its gap.
- **Do required items and weights affect the piles?** No. Every item goes in some pile, so there's nothing for them to decide.

## Rules that must always hold
1. The items that I'm told to leave are already in order, and include every item that I said must stay.
2. I never move more than I have to: no ordered set that has my required items is longer, or heavier if I gave weights.
3. If I put each stray where I'm told, the list is sorted, and no item is lost or doubled.
4. If my required items can't all stay, I'm told of two that contradict each other. If they can, I get an answer.
5. Every item is in exactly one pile, each pile is in order, and no split has fewer piles.
