# chains

This Stet package puts a list in order while moving as few items as it can, as a librarian wants to with a shelf of books. It has three calls:
- `best` finds the longest or heaviest subsequence that's already in order, and says where the other items, the *strays*, belong.
- `plan` lists the steps that sort a shelf, and can also take items off and put new ones in.
- `piles` splits a list into the fewest subsequences that are each in order.

## Find what's out of place
Add the package to your program with `stet add PATH/TO/THIS/FOLDER local/chains`. Put this in src/main.stet, and run `stet run`:

```stet
import local/chains

fn main() {
  shelf = ["Austen", "Woolf", "Bronte", "Dickens", "Achebe", "Eliot"]
  chain = chains.best(shelf, (a, b) => a < b)
  for stray in chain.strays {
    if chain.kept.get(stray.gap) is some(next) {
      Console.print("put {shelf[stray.index]} just before {shelf[next]}")
    } else {
      Console.print("put {shelf[stray.index]} at the end")
    }
  }

  Console.print("{chains.best(shelf, (a, b) => a < b, required: [1]).kept}")
  Console.print("{chains.best(shelf, (a, b) => a < b, weights: [1, 1, 1, 1, 9, 1]).kept}")
  Console.print("{chains.piles(shelf, (a, b) => a < b)}")
}
```
```text
put Achebe just before Austen
put Woolf at the end
[0, 1]
[4, 5]
[[0, 1], [2, 3, 5], [4]]
```

Answers name items by their indexes. `kept` has those that stay, `weight` is their total as an i128, and `sorted` is the final order. Put the strays back in the order listed, each just before `kept[gap]`, or at the end if there's no such item.

- The comparison says whether one item sorts before another. Items can be of any type.
- `weights` has one Int for each item, and each is 1 by default. They may be zero or negative.
- `required` has the indexes of the items that must stay.
- Equal items are in order, unless you pass `strict: true`, which `piles` takes too.

demo/main.stet is a longer example. Run it with `stet run demo/main.stet`.

## Plan the steps
`plan` takes the same arguments, and also `leavers`, the indexes of items that must go, and `arrivals`, which are new items:

```stet
import local/chains

fn main() {
  shelf = [77, 10, 40, 20, 99, 30, 35]
  returns = [25, 5]
  plan = chains.plan(shelf, (a, b) => a < b, leavers: [4, 0], arrivals: returns)

  labels = shelf[..] + returns
  for step in plan.steps {
    match step {
      :take_off(item, from) => Console.print("take off {labels[item]} at {from}")
      :move(item, from, to) => Console.print("move {labels[item]} from {from} to {to}")
      :put_in(item, to) => Console.print("put in {labels[item]} at {to}")
    }
  }

  Console.print("{plan.sorted.map(item => labels[item])}")
}
```
```text
take off 77 at 0
take off 99 at 3
move 40 from 1 to 4
put in 5 at 0
put in 25 at 3
[5, 10, 20, 25, 30, 35, 40]
```

A plan takes items off from left to right, then moves the strays, and then puts in the arrivals, both in sorted order. Positions count from 0, on the shelf as the earlier steps left it. Items keep their original numbers, in failures too, and on a shelf of n items the arrivals are n, n + 1 and so on. `step.item()` gives any step's item.

It keeps what `best` would of the items that remain. Arrivals don't affect that, have no weights and can't be required. An item that's taken off still needs a weight.

### Give the shelf a range
Pass the `lowest` label on the shelf's sign, the `highest` or both, and the plan takes off the items outside:

```stet
import local/chains

fn main() {
  shelf = [77, 10, 40, 20, 99, 30, 35]
  plan = chains.plan(shelf, (a, b) => a < b, lowest: 10, highest: 50)
  for step in plan.steps {
    if step is :take_off(item, from) { Console.print("take off {shelf[item]} at {from}") }
  }

  Console.print("{plan.sorted.map(item => shelf[item])}")
}
```
```text
take off 77 at 0
take off 99 at 3
[10, 20, 30, 35, 40]
```

An item that equals a label is inside, strict or not. A required item stays even if it's outside, and the plan doesn't point it out. Three more things may surprise you:
- **A blank label is a real label.** If both labels are `""`, all of "Adams", "Clark" and "Brown" are taken off. Pass `none` for a label that you don't have.
- **A label isn't a prefix.** The range "A" to "M" keeps "M", but takes off "Mann".
- **An arrival outside the range is taken off by the next plan.** With the range 10 to 50, the arrival 60 is put in, as every arrival is. Planning that shelf again takes it off, unless it's required.

## Failures
If several things are wrong, the first in this table is reported. `piles` only fails with `BadComparison`.

| Failure | When |
|-|-|
| `WrongWeightCount { items, weights }` | There isn't one weight for each item. |
| `NoSuchItem { index }` | A required index isn't in the list. |
| `NoSuchLeaver { index }` | A leaver's index isn't on the shelf. |
| `RequiredLeaver { index }` | An item is both required and leaving. |
| `SwappedRange {}` | `highest` sorts before `lowest`, and they aren't equal. |
| `BadComparison { first, second }` | The comparison contradicted itself at these two items. |
| `Conflict { first, second }` | These two items are both required, but aren't in order. |

## Invalid comparisons
Your comparison has to be *valid*, meaning one that you could sort by (a strict weak order). `a < b` is valid, unless there's a NaN. To have NaNs sorted to one end, say so in your comparison. `a <= b` is refused if two items are equal, and partial orders aren't supported.

Checking every pair would take quadratic time, so each item is only checked against a few others. A plan checks the remaining items followed by the arrivals. That's enough for two guarantees:
1. If the comparison would be valid with one or two items left out, it's either refused, or the other items are in order among the kept items, in each pile and in `sorted`. Those one or two may be kept or placed anywhere, and the chain and the piles needn't be the best. For example, `[1, NaN]` and `[(1, 5), (2, NaN), (3, 1)]` are called sorted.
2. If one item ties with all the others, as a NaN does among plain numbers, the comparison is refused whenever some item differs from its neighbor or from the first.

Otherwise an invalid comparison can get an answer that means nothing, with no warning. These are known to slip through:
- A list that starts with a NaN, and has three NaNs between any two numbers that differ, such as `[NaN, 3, NaN, NaN, NaN, 1]`.
- Three NaNs in one part of a key, such as `[(900, 1), (NaN, 2), (NaN, 3), (NaN, 4), (100, 5)]` compared a part at a time.
- Ties that don't mean "equal", as in "fits inside" on boxes or `a + 5 < b`, though these are usually refused.
- A comparison that goes in a circle. One that compares two numbers by value, and any other two labels as text, calls `["10", "10a", "10b", "10c", "2"]` sorted.

The range's labels aren't checked. A label counts as equal to an item or to the other label if each sorts before the other, as under `<=`. A NaN label isn't reported, and shuts no plain number out. But a NaN in just one part of a key, whether a label's or an item's, can put an item outside the range by the key's other parts.

## Speed
Each call takes O(n log n) time and O(n) memory. Measured by hand, a million Ints take about 0.1 s if they're nearly sorted and 0.5 s if they're random, and the large tests peak at about 120 bytes an item. Memory use is neither proved nor tested.

## What's proved
The proofs assume that your comparison always gives the same answer for the same two items, has no effects, and doesn't panic or hang. They're made for Ints under every possible comparison (proved.stet), which stands for other types too, since items are only ever compared. The claims are in chains.stet and plan.stet.

With a valid comparison, which is never refused:
- The kept items are in order and include the required ones, and `weight` is their total.
- No other such subsequence is heavier, or as heavy and longer. Of those that tie, you get the one whose last item stands soonest, then its next-to-last, and so on. For a plan, that's among the items that remain, and needn't mean the fewest steps: a strict plan for `[3, 1, 1, 1]` keeps the 3, and moves every 1.
- `sorted` is in order, with equal items in the order of their numbers, strict or not.
- A `Conflict` names the first two required items that are out of order, so it's only reported if no answer exists.
- Each pile is in order, and no split has fewer. Each item is on the first pile that it may follow, so piles are listed by their first items, and none is empty.

With any comparison:
- Putting each stray in its gap gives `sorted`. That has every item exactly once, and so do the piles.
- If you carry out a plan's steps in order, each item is where its step says, and you end with `sorted`. That has every arrival and shelf item once, except for the leavers and the items outside the range that aren't required. No label shuts out its equal.
- No step touches a kept or required item, no item has two steps, and no move puts an item back where it was.
- Each of the first five failures in the table is reported just when it's the first thing wrong, and a leaver's names the item that NOTES.md says.
- The two guarantees under "Invalid comparisons" hold. Nothing is proved of a `Conflict` under an invalid comparison.
- A `BadComparison` from `best` or `piles` names two items at which the comparison really contradicts itself. One from `plan` names two different items, neither of which is to be taken off.
- All three calls end without a panic or an overflow, unless memory runs out.

Of the speed, only the work on two trees is proved: `best` uses its tree at most 2n + 1 times, and each use of that one, or of the one that gives a plan its positions, visits a logarithmic number of nodes.

## What's only tested
Run the tests with `stet test --scripts`. They compare all three calls with slow models, and check these things that aren't proved:
- A plan's steps come in the order given above, and each stray goes where NOTES.md says.
- A leaver is never given to the comparison.
- `plan` refuses just the comparisons that `best` does, and names the same two items.
- `<=`, "fits inside", a tolerance and NaN labels behave as "Invalid comparisons" says.
- `best` and `piles` lose no item under a comparison that changes its answers.
- `best` and `piles` run your comparison at most 3n(log₂ n + 1) + 4n times. For `plan`, that's only tested on large lists.
- Lists of a million items get the right answers, quickly.
- Each failure has the right message, the examples above print what they say, and `stet add` warns of no unproved guard or loop.
