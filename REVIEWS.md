# Reviews

## 2027-01-07, at 7aa8c18
One bug, which needs NaNs in the input. With a valid comparison, no wrong answer or panic turned up.

### What was tried
All of it ran in a separate program that added the package with `stet add`.
- 150,000 random jobs of up to 300 items, through `best`, `plan` and `piles`, against a new model written from the README and NOTES.md. They mixed ties, `strict`, zero, negative and extreme weights, required items, leavers, arrivals, labels and wrong arguments. Every answer, step and failure agreed.
- Items that are text, tuples, lists, optionals, Bools, bytes and floats, with infinities and -0.0.
- Six patterns at one and four million items, with a whole chain required, with every item leaving and arriving again, and with every weight negative. The slowest call took 0.8 s at one million, and 7 s at four. A plan for a million 200-byte labels took 2.7 s.
- NaNs and other invalid comparisons, each limit that the README names, the demo and the README's examples.

### Bugs
1. **NaNs in one part of a sort key can get a wrong answer, with no warning.**
   - Input: books as (bay, number), `[(1, 5.0), (2, NaN), (2, 3.0), (2, NaN), (2, 1.0)]`, compared by `(a, b) => a < b`. Records compared by bay and then number do the same.
   - Right answer: `BadComparison`. Rule 6 in NOTES.md says that I'm told of a NaN "whenever any item differs from its neighbor or from the first", and item 1 differs from item 0, which is both. The README's exception for NaNs doesn't cover it, since this list doesn't start with one.
   - What it did: `best` keeps all five, though `(2, 3.0)` stands ahead of `(2, 1.0)`. It does so even with `required: [2, 4]`. `plan` has no steps, and `piles` gives one pile.
   - It seems to take two NaNs in a bay. With just one, nothing came out misordered in any list of up to seven items drawn from six values, or in 200,000 longer ones.

### For the owner to decide
Each of these was seen, and follows the rules as written or uses a comparison that the README calls invalid.
1. **A required item outside the range stays, and nothing says so.** With `[99, 10, 20, 30, 40]`, the range 10 to 50 and item 0 required, all four books that belong are moved around the one that doesn't. The ticket says that every item outside is taken off. This is the open question in NOTES.md.
2. **`<=` with a range takes off books that belong.** `[10, 10, 15, 20, 20]` with the range 10 to 20 loses all but the 15, and isn't refused, though it would be without the range.
3. **A comparison that goes in a circle can be accepted.** Compare two labels as numbers if both are numbers, and otherwise as text. Then `["9", "10", "10a", "2b", "3", "4"]` is called sorted already, with 10 ahead of 3. The README's list of mistakes that can slip through left this kind out.
4. **The README's other two kinds do slip through.** `[NaN, 3, NaN, 1]` is called sorted. So are the boxes `[(1, 9), (6, 6), (9, 1), (2, 2)]` under "fits inside", though the last fits inside the second.
5. **A range can hide a NaN.** `[9.0, NaN, 3.0, 7.0]` with the range 0.0 to 5.0 keeps the NaN, since no two numbers that remain differ. `[1.0, NaN]` is accepted for the same reason. A NaN label isn't reported either, as the ticket asks.
6. **A strict plan can have many more moves than it needs.** `[3, 1, 1, 1]` with `strict: true` keeps the 3, by the rule for ties, and moves all three 1s. Moving the 3 alone gives the same final order. Negative weights can do the same: `[9, 1, 2, 3]` with every weight -1 takes three moves.
7. **A highest label of "M" takes off "Mann" and "Melville".** That follows the ticket, but isn't what a sign that says "A to M" means.
