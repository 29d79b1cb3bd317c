// The puzzles of one newsletter page.
import ./maker
import ./puzzle { Puzzle }
import ./request { Fault, Order }
import ./wording

pub data Entry { order: Order, puzzle: Puzzle }

pub fn Entry.caption(self) -> Text { wording.caption(@puzzle, @order.seed) }

// `entries` are to be solved. `last` is last issue's puzzle, whose answer is shown.
pub type Lineup { pub readonly entries: List<Entry>, pub readonly last: Entry? }
  // Each is the very puzzle that its size, grade and number give alone.
  claim every entry in @entries {
    maker.make(entry.order.side, entry.order.grade, entry.order.seed) == entry.puzzle
  }
  claim if @last is some(shown) {
    maker.make(shown.order.side, shown.order.grade, shown.order.seed) == shown.puzzle
  }
  // No key gives away another puzzle of the page.
  claim every later in 0..@entries.size {
    every earlier in 0..later { @entries[earlier].puzzle.dogs != @entries[later].puzzle.dogs }
  }
  // Nor does last issue's answer.
  claim if @last is some(shown) {
    every entry in @entries { entry.puzzle.dogs != shown.puzzle.dogs }
  }

pub data GaveUp { order: Order }

pub fn Lineup.make(orders: [Order], last_order: Order?) -> Lineup {
  claim if succeeds {
    result.entries.size == orders.size
      and every at in 0..orders.size { result.entries[at].order == orders[at] }
  }

  claim if succeeds { result.last?.order == last_order }

  var entries = List<Entry>()
  for order in orders {
    entry = Entry.make(order)
    if entry.twin_among(entries) is some(twin) {
      fail Fault {
        line: order.line,
        problem: "this puzzle has the same answer as an earlier one ({twin.caption()}), so try another number",
      }
    }

    entries.push(entry)
  }

  order = last_order else return Lineup { entries, last: none }
  last = Entry.make(order)
  if last.twin_among(entries) is some(twin) {
    fail Fault {
      line: order.line,
      problem: "last issue's answer would give away the puzzle on line {twin.order.line}, so try another number there",
    }
  }

  Lineup { entries, last }
}

fn Entry.make(order: Order) -> Entry {
  claim if succeeds {
    result.order == order and maker.make(order.side, order.grade, order.seed) == result.puzzle
  }

  puzzle = maker.make(order.side, order.grade, order.seed) else fail GaveUp { order }
  Entry { order, puzzle }
}

// Returns the first of `others` that has the same answer.
fn Entry.twin_among(self, others: [Entry]) -> read Entry? {
  claim if result is none {
    every other in others { other.puzzle.dogs != @puzzle.dogs }
  }

  others.first_where(other => other.puzzle.dogs == @puzzle.dogs)
}
