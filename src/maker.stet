// Makes a puzzle by growing yards, and then trading border cells until only one answer is left.
//
// This is all a search, with rules of thumb that were tuned by timing it. What makes the result
// right is that Layout keeps the intended answer, and Puzzle accepts only a board that has no
// other.
import random { Rng }
import ./board { Board, Cell, Side, is_in_reading_order }
import ./layout { Layout }
import ./lottery
import ./puzzle { Puzzle }
import ./rivals
import ./solver { Grade }

// A hard puzzle of side 5 is the rarest kind, and takes a few dozen layouts.
const max_layouts = 2000

// A trade may reopen up to this many cells, or the search would often stick just short of the end.
const max_setback = 2

// A trade near a stray is up to about this many cells away from it.
const nudge_range = 6

// The same arguments always give the same puzzle. Returns none if the search gives up.
pub fn make(side: Side, grade: Grade, seed: u64) -> Puzzle? {
  claim if result is some(puzzle) { puzzle.grade == grade and puzzle.board.side == side }

  // The yards' numbers can't hint at where the dogs were hidden.
  claim if result is some(puzzle) { is_in_reading_order(puzzle.board) }

  var rng = random.new(seed)
  for _ in 0..max_layouts {
    layout = tighten(Layout.random(side, edit rng), grade, edit rng) else continue
    puzzle = Puzzle.of(layout.board.in_reading_order()) else panic("the solver has solved this")
    if puzzle.grade == grade { return puzzle }
  }

  none
}

// Trades cells until deductions of this grade solve the board. Returns none if it stops improving.
fn tighten(take start: Layout, grade: Grade, edit rng: Rng) -> Layout? {
  // No run of trades changes the intended answer.
  claim if result is some(end) { end.dogs == (old start).dogs }

  side = start.board.side
  var layout = start, open = solver.solve(layout.board, grade).open
  var fewest_open = open.size, tries_since_progress = 0
  while open.size > side {
    if tries_since_progress == 4 * side * side { return none }
    tries_since_progress += 1

    traded = propose_trade(layout, open, edit rng) else continue
    working = solver.solve(traded.board, grade)
    is_too_easy = working.open.size == side and working.grade() != grade
    if is_too_easy or working.open.size > open.size + rng.below(max_setback + 1) { continue }

    layout = traded
    open = working.open
    if open.size < fewest_open {
      fewest_open = open.size
      tries_since_progress = 0
    }
  }

  layout
}

// Moving a rival's dog to another yard ends that rival, since the yard that it leaves has no dog.
// But that cell may be deep in its yard, or be holding the yard together. So half of the trades
// just move a border nearby, which makes way for later ones.
fn propose_trade(layout: Layout, open: [Cell], edit rng: Rng) -> Layout? {
  claim if result is some(traded) { traded.dogs == layout.dogs }

  stray = pick_stray(layout, open, edit rng)
  if rng.float() < 0.5 {
    var rival =
      rivals.find(layout.board, open, layout.dogs, stray, 2 * layout.board.side) else [stray]
    rng.shuffle(edit rival)
    if trade_first_of(layout, rival, edit rng) is some(traded) { return traded }
  }

  trade_first_of(layout, roughly_nearest_first(layout.board, stray, edit rng), edit rng)
}

// Picks an open cell that has no intended dog. Cells of a nearly settled yard are likelier, since
// settling one yard tends to lead to more deductions.
fn pick_stray(layout: Layout, open: [Cell], edit rng: Rng) -> Cell {
  var open_counts = List.filled(layout.board.side, 0)
  for cell in open { open_counts[layout.board.yard_of(cell)] += 1 }
  strays = open.filter(cell => not layout.dogs.has(cell))
  weights = strays.map(cell => 1.0 / F64(open_counts[layout.board.yard_of(cell)]))
  strays[lottery.weighted(weights, edit rng) else panic("an unsolved board has a stray")]
}

fn roughly_nearest_first(board: Board, center: Cell, edit rng: Rng) -> List<Cell> {
  var ranked = List<(Int, Cell)>()
  for cell in board.cells() {
    distance = (cell.row - center.row).abs() + (cell.column - center.column).abs()
    ranked.push((distance + rng.below(nudge_range), cell))
  }

  rng.shuffle(edit ranked)
  ranked.sort_by_int(((rank, _)) => rank)
  ranked.map(((_, cell)) => cell)
}

// Hands the first of these cells that can be traded to one of the yards beside it.
fn trade_first_of(layout: Layout, cells: [Cell], edit rng: Rng) -> Layout? {
  claim if result is some(traded) { traded.dogs == layout.dogs }

  for cell in cells {
    var neighbors = layout.board.neighbors(cell)
    rng.shuffle(edit neighbors)
    for neighbor in neighbors {
      if layout.traded(cell, layout.board.yard_of(neighbor)) is some(traded) { return traded }
    }
  }

  none
}
