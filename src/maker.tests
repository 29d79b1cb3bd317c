import ./samples { all_answers, drawn }

type SmallSide = Int where 5 <= it <= 7

fn expect_fair(side: Side, grade: Grade, seed: u64) {
  puzzle = make(side, grade, seed) else panic("the search gave up")
  expect puzzle.board.side == side
  expect all_answers(puzzle.board) == [puzzle.dogs]
  expect puzzle.board == puzzle.board.in_reading_order()
  for yard in 0..side { expect puzzle.board.cells_of(yard).size >= 2 }
  for limit in Grade.all {
    expect (solver.solve(puzzle.board, limit).open == puzzle.dogs) == (limit.rank >= grade.rank)
  }
}

test "trying every arrangement finds the puzzle's answer and no other" (
  side: SmallSide,
  grade: Grade,
  seed: u64,
) {
  set_time_limit(120s)
  expect_fair(side, grade, seed)
}

test "the smallest grid, and larger ones" {
  expect_fair(4, each(Grade.easy, Grade.medium), 1)
  expect_fair(each(8, 9), each(Grade.all), 1)
}

test "the seed decides the puzzle" {
  expect make(7, :medium, 5)?.board == make(7, :medium, 5)?.board
  expect make(7, :medium, 5)?.board != make(7, :medium, 6)?.board
}

test "trading keeps the dogs that were hidden at the start" (side: SmallSide, seed: u64) {
  var rng = random.new(seed)
  start = Layout.random(side, edit rng)
  if tighten(start, :medium, edit rng) is some(end) {
    expect all_answers(end.board) == [start.dogs]
  }
}

test "a yard's number doesn't tell which row its dog was hidden in" {
  expect drawn("BBAA BBCC BBDC BDDC").in_reading_order() == drawn("AABB AACC AADC ADDC")
}
