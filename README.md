# chains

A Stet package that finds the longest or heaviest subsequence that's already in order, names the fewest items that are out of place, plans the steps that sort a shelf, and splits a list into the fewest ordered piles.

Add it to your program with `stet add PATH/TO/THIS/FOLDER local/chains`, and then:

```stet
import local/chains

fn main() {
  shelf = ["Austen", "Woolf", "Bronte", "Dickens", "Achebe", "Eliot"]
  chain = chains.best(shelf, (a, b) => a < b)
  for stray in chain.strays {
    if chain.kept.get(stray.gap) is some(next) {
      Console.print("put {shelf[stray.index]} just before {shelf[next]}")
    } else {
      Console.print("put {shelf[stray.index]} at the end")
    }
  }

  Console.print("{chains.best(shelf, (a, b) => a < b, required: [1]).kept}")
  Console.print("{chains.best(shelf, (a, b) => a < b, weights: [1, 1, 1, 1, 9, 1]).kept}")
  Console.print("{chains.piles(shelf, (a, b) => a < b)}")
}
```
```text
put Achebe just before Austen
put Woolf at the end
[0, 1]
[4, 5]
[[0, 1], [2, 3, 5], [4]]
```

To reorder a real list, ask for a plan. It can also take off items that belong elsewhere, and put in new ones:

```stet
import local/chains

fn main() {
  shelf = [77, 10, 40, 20, 99, 30, 35]
  returns = [25, 5]
  plan = chains.plan(shelf, (a, b) => a < b, leavers: [4, 0], arrivals: returns)

  labels = shelf[..] + returns
  for step in plan.steps {
    match step {
      :take_off(item, from) => Console.print("take off {labels[item]} at {from}")
      :move(item, from, to) => Console.print("move {labels[item]} from {from} to {to}")
      :put_in(item, to) => Console.print("put in {labels[item]} at {to}")
    }
  }

  Console.print("{plan.sorted.map(item => labels[item])}")
}
```
```text
take off 77 at 0
take off 99 at 3
move 40 from 1 to 4
put in 5 at 0
put in 25 at 3
[5, 10, 20, 25, 30, 35, 40]
```

Give it the range on the shelf's sign, and it finds the items that belong elsewhere for you:

```stet
import local/chains

fn main() {
  shelf = [77, 10, 40, 20, 99, 30, 35]
  plan = chains.plan(shelf, (a, b) => a < b, lowest: 10, highest: 50)
  for step in plan.steps {
    if step is :take_off(item, from) { Console.print("take off {shelf[item]} at {from}") }
  }

  Console.print("{plan.sorted.map(item => shelf[item])}")
}
```
```text
take off 77 at 0
take off 99 at 3
[10, 20, 30, 35, 40]
```

demo/main.stet is a longer example, which also handles a conflict. Build and run it with `stet build demo/main.stet -o tmp/demo && tmp/demo`.

## The calls
Items can be of any type, and are always named by their index in your list, which for an arrival carries on from the end of the shelf.

`best(items, before, weights: none, required: [], strict: false)` returns a `Chain`:

| Field | What it has |
|-|-|
| `kept` | The items that stay where they are, from first to last |
| `weight` | Their total weight as an i128, or their number if there are no weights |
| `strays` | Each other item's `index` and `gap`. Gap g is just before `kept[g]`, and gap `kept.size` is the end. Put them back in the order listed |
| `sorted` | Every item, as they stand once that's done. Equal items are in the order that they were given |

`plan(items, before, weights: none, required: [], strict: false, leavers: [], arrivals: [], lowest: none, highest: none)` returns a `Plan`:

| Field | What it has |
|-|-|
| `kept`, `weight` | What `best` gives for the items that remain on the shelf. Arrivals don't affect them |
| `sorted` | The final order: everything that isn't taken off, with equal items in the order of their numbers |
| `steps` | The steps below, in that order. `step.item()` is the item of any of them |

| Step | What to do |
|-|-|
| `:take_off(item, from)` | Take off each leaver and each item outside the range, from left to right |
| `:move(item, from, to)` | Move each stray, in sorted order. It stands at `from`, and stands at `to` once it's put back: directly after the item ahead of it in `sorted`, not counting arrivals, or else at the front. A stray that's already there has no step |
| `:put_in(item, to)` | Put in each arrival, in sorted order, so that it stands at `to` |

Positions count from 0, on the shelf as the earlier steps left it. Items keep their original numbers, in failures too.

`piles(items, before, strict: false)` returns the fewest subsequences that are each in order, and between them have every item.

- `before(a, b)` says whether a sorts before b. It has to be *valid*, meaning one that you could sort by (a strict weak order), as `a < b` is.
- `weights` has one Int for each item, which may be zero or negative. Of equally heavy chains, the longest is kept.
- `required` has the indexes of the items that must stay, in any order.
- `leavers` has the indexes of the items that must go, in any order. They have weights like the others, but are never given to `before`.
- `arrivals` has new items. On a shelf of n items, they're numbered n, n + 1 and so on. They have no weights, and can't be required.
- `lowest` and `highest` are the labels at the ends of the shelf's range, and have the items' type. Give either, both or neither. A shelf item is *outside* if it sorts before `lowest`, or `highest` sorts before it, unless it equals that label. Two things are equal here if neither sorts before the other, or if each does, as under `<=`. So an item that equals a label isn't shut out by it, strict or not. An item outside is taken off as a leaver is, and still needs a weight. **A required item stays, even if it's outside.** Arrivals all go in, whatever their labels.
- Equal items are in order. With `strict: true`, each item of a chain or a pile has to be above the last.

| Failure | When |
|-|-|
| `WrongWeightCount { items, weights }` | There isn't one weight for each item |
| `NoSuchItem { index }` | A required index isn't in the list |
| `NoSuchLeaver { index }` | A leaver's index isn't on the shelf. It names the first such that was given |
| `RequiredLeaver { index }` | An item is both required and leaving. It names the lowest |
| `SwappedRange {}` | `highest` sorts before `lowest`, and they aren't equal |
| `BadComparison { first, second }` | The comparison contradicted itself, as `<=` does on equal items, and `<` can on floats that include a NaN. This is the only failure of `piles` |
| `Conflict { first, second }` | These two items are both required, but aren't in order |

If several things are wrong, the first in that table is reported. `plan` checks the comparison on the remaining items followed by the arrivals.

The range's two labels aren't part of that check. So `<=` isn't refused for an item that equals a label, and a NaN label isn't reported. Among plain numbers it shuts nothing out, but one with a NaN in just one part of its key can shut items out by its other parts. An item with such a key can be shut out in the same way.

Checking a whole comparison would take quadratic time, so each item is only checked against a few others. That's enough for two rules:
- **If the comparison would be valid with one or two items left out, each call either refuses it, or has all the other items in order:** among the kept items, in each pile and in `sorted`. Those one or two might be books with a NaN in any part of their sort key. If the call isn't refused, they may be kept or placed anywhere, and the chain and the piles needn't be the best.
- A NaN among plain numbers is refused if any item differs from its neighbor or from the first.

So a NaN isn't always refused: `[1, NaN]` and `[(1, 5), (2, NaN), (3, 1)]` are called sorted. And if three or more items are at fault, an invalid comparison can still get an answer that means nothing. Partial orders aren't supported. These are known to slip through:
- A list of numbers that starts with a NaN, and has three NaNs between any two numbers that differ, such as `[NaN, 3, NaN, NaN, NaN, 1]`.
- Three NaNs in one part of a sort key, such as `[(900, 1), (NaN, 2), (NaN, 3), (NaN, 4), (100, 5)]` compared a part at a time.
- A comparison whose ties don't mean "equal", such as "fits inside" on boxes or `a + 5 < b`. It's usually refused, but not always.
- A comparison that goes in a circle. One that compares two numbers by value, and any other two labels as text, calls `["10", "10a", "10b", "10c", "2"]` sorted.

Each call takes O(n log n) time and O(n) memory, where n counts the arrivals too. On a million Ints, `best` took about 0.1 s if they were nearly sorted and 0.5 s if they were random, and `piles` took up to about 0.2 s. `plan` takes about as long as `best`, and up to 0.2 s more if nearly everything moves.

## What's proved
All of this assumes that your comparison always gives the same answer for the same two items, has no effects, and doesn't panic or hang.

For `best` and `piles`, given a valid comparison:
- The kept items are in order and include the required ones, and `weight` is their total.
- No other such subsequence is heavier, or as heavy and longer. With no weights, none leaves fewer strays.
- Of those that tie, you get the one whose last item stands soonest, then its next-to-last, and so on.
- Putting each stray in its gap gives `sorted`, which is in order, with equal items as they were given.
- A `Conflict` names two required items that are out of order, and is only reported if no answer exists. It's the first such pair from the front that has no required item between its two.
- A wrong number of weights, or else a required index that isn't in the list, is reported just when that's so. The comparison is never refused.
- Each pile is in order, and no split has fewer piles.
- Each item is on the first pile that it may follow. No pile is empty, and they're listed by their first items.

And for a plan, given a comparison that's valid on the remaining items and the arrivals:
- The kept items are in order and include the required ones, and `weight` is their total. They're all shelf items that aren't taken off.
- Of the items that remain, no other such subsequence is heavier, or as heavy and longer. Ties go as they do for `best`, and so does a `Conflict`. That doesn't always mean the fewest steps: a strict plan for `[3, 1, 1, 1]` keeps the 3, and moves every 1.
- `sorted` is in order, with equal items in the order of their numbers, and the comparison is never refused.

Even if the comparison isn't valid:
- If you carry out a plan's steps in order, each item is where its step says, and you end with `sorted`. That has every arrival and every shelf item, once each, except for the leavers and the items outside the range that aren't required.
- Nothing inside the range is taken off, unless it's a leaver. With neither label, only the leavers go, and there's no `SwappedRange`.
- An item that equals a label isn't shut out by it, and equal labels aren't called swapped, under `<=` as under `<`.
- No step touches a kept or required item, no item has two steps, and no move puts an item back where it was.
- `plan` reports a wrong number of weights, a required index, a leaver's index, a required leaver or swapped labels whenever that's the first thing wrong, and never otherwise. It names the first leaver given that isn't on the shelf, or the lowest that's required.
- `best` lists every item exactly once in `sorted`, and `piles` does in its piles.
- All three calls end without a panic or an overflow, unless memory runs out.

About refusing a comparison:
- A list is refused if one item ties with all the others, as a NaN does among numbers, and some item differs from its neighbor or from the first. For a plan, that list is the remaining items followed by the arrivals. A NaN in just one part of a sort key needn't tie with all the others, so it may only come under the next rule.
- If the comparison would be valid with one or two items left out, any answer from the three calls has all the other items in order: among the kept items, in each pile and in `sorted`, where equal ones are in the order of their numbers. Nothing is proved of a `Conflict` under such a comparison.
- A `BadComparison` from `best` or `piles` names two items at which the comparison really contradicts itself. In `[1, NaN, 3]` it names 1 and 3, since each ties with the NaN between them, and yet 1 is below 3.
- A `BadComparison` from `plan` names two different items, and neither is one to be taken off. That the comparison goes wrong at those two is proved of the function that does `plan`'s sorting, but only tested of `plan` itself.

About speed, only the work on two trees is proved. Once the list is sorted, `best` searches or updates its tree at most 2n + 1 times, and each of those visits at most log₂ n + 1 nodes. Each use of the tree that gives a plan its positions also visits a logarithmic number of nodes. The rest of the O(n log n) is only tested.

The claims are in chains.stet and plan.stet, and those on the trees are in search.stet, leaders.stet and positions.stet. They're proved for lists of Ints under every possible comparison (proved.stet). That stands for other types too, since the code does nothing with an item but compare it.

## What's only tested
- That a plan's steps come in the order given above, and that each stray goes directly after the item ahead of it. The tests compare them with a model that moves the items of a real list.
- That a leaver is never given to the comparison, even against a label, and that `plan` refuses just the comparisons that `best` does.
- That `<=` is refused on equal items, and that this is reported ahead of a conflict.
- What a NaN label does, and that `<=` gives the same plan as `<` if no two items are equal.
- That "fits inside" and a comparison with a tolerance are refused, on one list each.
- That `best` and `piles` lose no item under a comparison that changes its answers.
- The failures' messages.
- That `best` and `piles` each run your comparison at most 3n(log₂ n + 1) + 4n times: as often as std's sort does, and at most nine more times for each item. The tests count the calls on random lists, on patterns, and on lists made to defeat a quicksort. For `plan`, only the overall limit is tested, on the large lists. The prover can't count the calls that the sort makes.
- That large lists are handled quickly. test/large.stet runs a million items in five patterns, and a million with half outside the range, and carries out every step of their plans. It also has a million with one NaN refused.
- That the examples above print what they say, and that `stet add` warns of no unproved guard or loop. test/importer.sh tries them in a new program.

The tests also compare `best` and `piles` with models that try every subsequence and every split of a short list, and `piles` with one that deals a longer list by hand.

Memory use is neither proved nor tested. Measured by hand, all of test/large.stet peaked at about 120 bytes an item, for one to four million items.
