// A librarian has scanned a shelf, and wants it in order with as little lifting as possible.

import chains { Chain, Plan }

data Book { call_number: Text, grams: Int }

fn is_shelved_before(a: Book, b: Book) -> Bool { a.call_number < b.call_number }

fn print_moves(shelf: [Book], chain: Chain) {
  for stray in chain.strays {
    place = match chain.kept.get(stray.gap) {
      some(next) => "just before {shelf[next].call_number}"
      none => "at the end"
    }

    Console.print("  put {shelf[stray.index].call_number} {place}")
  }
}

// `books` has the shelf followed by the arrivals, which is how a plan numbers them.
fn print_steps(books: [Book], plan: Plan) {
  for step in plan.steps {
    book = books[step.item()].call_number
    Console.print(match step {
      :take_off(_, from) => "  take off {book} at {from}"
      :move(_, from, to) => "  move {book} from {from} to {to}"
      :put_in(_, to) => "  put in {book} at {to}"
    })
  }
}

fn main() {
  shelf = [
    Book { call_number: "510 EUC", grams: 400 },
    Book { call_number: "912 ATL", grams: 5200 },
    Book { call_number: "576 DAR", grams: 600 },
    Book { call_number: "598 AUD", grams: 900 },
    Book { call_number: "004 KNU", grams: 1300 },
    Book { call_number: "823 AUS", grams: 300 },
    Book { call_number: "940 TUC", grams: 700 },
  ]

  Console.print("To move the fewest books:")
  print_moves(shelf, chains.best(shelf, is_shelved_before))

  Console.print("To lift the least weight:")
  print_moves(shelf, chains.best(shelf, is_shelved_before, weights: shelf.map(book => book.grams)))

  Console.print("If 004 KNU is chained to the shelf:")
  print_moves(shelf, chains.best(shelf, is_shelved_before, required: [4]))

  Console.print("If 912 ATL is too:")
  {
    print_moves(shelf, chains.best(shelf, is_shelved_before, required: [4, 1]))
  } catch chains.Conflict(pair) {
    (first, second) = (shelf[pair.first], shelf[pair.second])
    Console.print("  {first.call_number} and {second.call_number} can't both stay")
  }

  Console.print("Step by step, if 598 AUD belongs elsewhere and two books have come back:")
  returns = [
    Book { call_number: "822 SHA", grams: 500 },
    Book { call_number: "150 JAM", grams: 800 },
  ]
  print_steps(
    shelf[..] + returns,
    chains.plan(shelf, is_shelved_before, leavers: [3], arrivals: returns),
  )

  Console.print("To load them, left to right, on the fewest carts that are each in order:")
  for pile in chains.piles(shelf, is_shelved_before) {
    Console.print("  {pile.map(index => shelf[index].call_number).join(", ")}")
  }
}
