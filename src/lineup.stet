// The puzzles of one newsletter page.
import ./maker
import ./puzzle { Puzzle }
import ./request { Fault, Order }
import ./wording

pub data Entry { order: Order, puzzle: Puzzle }

pub fn Entry.caption(self) -> Text { wording.caption(@puzzle, @order.seed) }

// `entries` are to be solved. `last` is last issue's puzzle, whose answer is shown.
pub type Lineup { pub readonly entries: List<Entry>, pub readonly last: Entry? }
  // Each is the very puzzle that its size, grade and number give alone.
  claim every entry in @entries {
    maker.make(entry.order.side, entry.order.grade, entry.order.seed) == entry.puzzle
  }
  claim if @last is some(shown) {
    maker.make(shown.order.side, shown.order.grade, shown.order.seed) == shown.puzzle
  }
  // No key gives away another puzzle of the page.
  claim every later in 0..@entries.size {
    every earlier in 0..later { @entries[earlier].puzzle.dogs != @entries[later].puzzle.dogs }
  }
  // Nor does last issue's answer.
  claim if @last is some(shown) {
    every entry in @entries { entry.puzzle.dogs != shown.puzzle.dogs }
  }

pub data GaveUp { order: Order }

pub fn Lineup.make(orders: [Order], last_order: Order?) -> Lineup {
  claim if succeeds {
    result.entries.size == orders.size
      and every at in 0..orders.size { result.entries[at].order == orders[at] }
  }

  claim if succeeds { result.last?.order == last_order }

  var entries = List<Entry>()
  for order in orders {
    puzzle = maker.make(order.side, order.grade, order.seed) else fail GaveUp { order }
    if entries.first_where(entry => entry.puzzle.dogs == puzzle.dogs) is some(twin) {
      fail Fault {
        line: order.line,
        problem: "this puzzle has the same answer as an earlier one ({twin.caption()}), so try another number",
      }
    }

    entries.push(Entry { order, puzzle })
  }

  order = last_order else return Lineup { entries, last: none }
  puzzle = maker.make(order.side, order.grade, order.seed) else fail GaveUp { order }
  if entries.first_where(entry => entry.puzzle.dogs == puzzle.dogs) is some(twin) {
    fail Fault {
      line: order.line,
      problem: "last issue's answer would give away the puzzle on line {twin.order.line}, so try another number there",
    }
  }

  Lineup { entries, last: Entry { order, puzzle } }
}
