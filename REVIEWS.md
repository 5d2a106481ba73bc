# Reviews

## 2027-01-07, at 7aa8c18
One bug, which needs NaNs in the input. With a valid comparison, no wrong answer or panic turned up.

### What was tried
All of it ran in a separate program that added the package with `stet add`.
- 150,000 random jobs of up to 300 items, through `best`, `plan` and `piles`, against a new model written from the README and NOTES.md. They mixed ties, `strict`, zero, negative and extreme weights, required items, leavers, arrivals, labels and wrong arguments. Every answer, step and failure agreed.
- Items that are text, tuples, lists, optionals, Bools, bytes and floats, with infinities and -0.0.
- Six patterns at one and four million items, with a whole chain required, with every item leaving and arriving again, and with every weight negative. The slowest call took 0.8 s at one million, and 7 s at four. A plan for a million 200-byte labels took 2.7 s.
- NaNs and other invalid comparisons, each limit that the README names, the demo and the README's examples.

### Bugs
1. **NaNs in one part of a sort key can get a wrong answer, with no warning.**
   - Input: books as (bay, number), `[(1, 5.0), (2, NaN), (2, 3.0), (2, NaN), (2, 1.0)]`, compared by `(a, b) => a < b`. Records compared by bay and then number do the same.
   - Right answer: `BadComparison`. Rule 6 in NOTES.md says that I'm told of a NaN "whenever any item differs from its neighbor or from the first", and item 1 differs from item 0, which is both. The README's exception for NaNs doesn't cover it, since this list doesn't start with one.
   - What it did: `best` keeps all five, though `(2, 3.0)` stands ahead of `(2, 1.0)`. It does so even with `required: [2, 4]`. `plan` has no steps, and `piles` gives one pile.
   - It seems to take two NaNs in a bay. With just one, nothing came out misordered in any list of up to seven items drawn from six values, or in 200,000 longer ones.

### For the owner to decide
Each of these was seen, and follows the rules as written or uses a comparison that the README calls invalid.
1. **A required item outside the range stays, and nothing says so.** With `[99, 10, 20, 30, 40]`, the range 10 to 50 and item 0 required, all four books that belong are moved around the one that doesn't. The ticket says that every item outside is taken off. This is the open question in NOTES.md.
2. **`<=` with a range takes off books that belong.** `[10, 10, 15, 20, 20]` with the range 10 to 20 loses all but the 15, and isn't refused, though it would be without the range.
3. **A comparison that goes in a circle can be accepted.** Compare two labels as numbers if both are numbers, and otherwise as text. Then `["9", "10", "10a", "2b", "3", "4"]` is called sorted already, with 10 ahead of 3. The README's list of mistakes that can slip through left this kind out.
4. **The README's other two kinds do slip through.** `[NaN, 3, NaN, 1]` is called sorted. So are the boxes `[(1, 9), (6, 6), (9, 1), (2, 2)]` under "fits inside", though the last fits inside the second.
5. **A range can hide a NaN.** `[9.0, NaN, 3.0, 7.0]` with the range 0.0 to 5.0 keeps the NaN, since no two numbers that remain differ. `[1.0, NaN]` is accepted for the same reason. A NaN label isn't reported either, as the ticket asks.
6. **A strict plan can have many more moves than it needs.** `[3, 1, 1, 1]` with `strict: true` keeps the 3, by the rule for ties, and moves all three 1s. Moving the 3 alone gives the same final order. Negative weights can do the same: `[9, 1, 2, 3]` with every weight -1 takes three moves.
7. **A highest label of "M" takes off "Mann" and "Melville".** That follows the ticket, but isn't what a sign that says "A to M" means.

## 2027-01-07, second review, at 66e7538
One bug, which is a wider case of the one above: a single NaN is enough. With a valid comparison, again no wrong answer or panic turned up. The code hasn't changed since the first review, and its bug is still there.

### What was tried
This looked where the first review didn't, from a separate program and a scratch copy of the package.
- Shipping: `stet release` of the package and of a program that imports it, `stet prove deps` there, and an importer under `must only panic explicitly`.
- Other targets: the package's tests as JavaScript and as Wasm, plus a 200,000-item plan, totals too large for an Int, and indexes of 2³².
- 5,000 jobs with each of 16 kinds of item or comparison, in optimized and development builds, against the answers for plain Ints. They included records that borrow, unique and empty records, variants, optionals as items and as labels, 2 KB records, and a comparison that itself calls `best`.
- Gaps that the README names. In 300,000 plans under a comparison that changes its answers, no leaver was compared, and the steps of every plan that came back worked. Under all 65,536 comparisons of four items, `plan` refused just what `best` did, and named the same two items.
- Changing one argument, on 100,000 shelves: a range against the same items as leavers, weights scaled up, the kept items required, and a second plan for the finished shelf, which never had a step. With no weights and not strict, the moves were always the fewest.
- Eight more patterns at a million items with `strict`, one of them made to defeat a quicksort. The slowest call took 1.0 s. Also five million repeats of one leaver and of one required index, a million tiny plans, and sizes around each power of two up to 2¹⁷.
- One NaN in the first part of a sort key, with the comparison written in four ways.

### Bugs
1. **One NaN in the first part of a sort key gets a wrong answer, with no warning, if the comparison takes one part at a time.**
   - Input: books as (class, copy), `[(900.0, 1), (NaN, 2), (100.0, 3)]`, with this comparison, which is valid for any list that has no NaN:
     ```stet
     fn before(a: (F64, Int), b: (F64, Int)) -> Bool {
       if a.0 < b.0 { return true }
       if b.0 < a.0 { return false }
       a.1 < b.1
     }
     ```
   - Right answer: `BadComparison`. Rule 6 in NOTES.md says that I'm told of a NaN "whenever any item differs from its neighbor or from the first", and here every item differs from both others. The same list is refused under `a < b`.
   - What it did: `best` keeps all three, with 900 ahead of 100, and does so even with `required: [0, 2]`. `plan` has no steps, and `piles` gives one pile.
   - It's the usual result, and not a rare one. Books were compared by class and then by a random author, on shelves that were sorted but for two books, with one class made NaN. Of 20,000 such shelves of 200 books, 146 were refused, and 7,707 came back with readable classes out of order. With 10 books, that was 46 and 3,028. Compared as tuples, every one was refused.
   - The README does say that NaNs in part of a key can slip through, but its example has two, and the first review found no case with one. Here the NaN item ties with no other item, so check any fix against both inputs.

### For the owner to decide
The seven above still stand. These were also seen, and follow the rules as written.
1. **One plan can put in a book that the next takes off.** `[10, 20]` with the range 10 to 50 and the arrival 60 ends as `[10, 20, 60]`. Planning that shelf with the same range takes the 60 off, unless it's required. The ticket asks for both, so a caller has to remember which books were chosen.
2. **A blank label is a real label.** A caller who passes on an empty field as `lowest: ""` and `highest: ""` has all of `["Adams", "Clark", "Brown"]` taken off. The ticket refuses swapped labels so as not to empty a shelf by mistake, but nothing catches this way of doing it.
