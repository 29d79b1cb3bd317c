import ./model
import ./samples { all_answers, drawn, puzzle_of }

type SmallSide = Int where 5 <= it <= 7

fn expect_fair(side: Side, grade: Grade, seed: u64) {
  puzzle = puzzle_of(side, grade, seed)
  expect puzzle.board.side == side
  expect all_answers(puzzle.board) == [puzzle.dogs]
  expect puzzle.board == puzzle.board.in_reading_order()
  for yard in 0..side { expect puzzle.board.cells_of(yard).size >= 2 }
  expect model.hardest_move_needed(puzzle.board)?.grade == grade
  for limit in Grade.all {
    expect (solver.solve(puzzle.board, limit).open == puzzle.dogs) == (limit.rank >= grade.rank)
  }
}

test "trying every arrangement finds the puzzle's answer and no other" (
  side: SmallSide,
  grade: Grade,
  seed: u64,
) {
  set_time_limit(120s)
  expect_fair(side, grade, seed)
}

test "the smallest grid, and larger ones" {
  expect_fair(4, each(Grade.easy, Grade.medium), 1)
  expect_fair(each(8, 9), each(Grade.all), 1)
}

test "the seed decides the puzzle" {
  expect make(7, :medium, 5)?.board == make(7, :medium, 5)?.board
  expect make(7, :medium, 5)?.board != make(7, :medium, 6)?.board
}

// Don't update these boards to suit a change. Someone has printed them, and will want their keys.
test "a number still gives the puzzle that it always has" {
  expect make(4, :easy, 0)?.board == drawn("AABB CABB CCBB CDDB")
  expect make(4, :medium, 42)?.board == drawn("AAAB AABB CCBB CDDD")
  expect make(5, :hard, 42)?.board == drawn("AAAAA BBCAD BCCED BEEED EEEDD")
  expect make(6, :easy, 42)?.board == drawn("AAAAAA ABAAAA CBBAAD CCBBBD EBBFFD EEEEFF")
  expect make(6, :medium, 999_999)?.board == drawn("ABBCCC AABCCC AAACDD AAACCE AAFFEE AAEEEE")
  expect make(6, :hard, u64.max_value())?.board
    == drawn("AAAABB CCCCBB CCCDDB EFFDDB EFDDBB FFBBBB")
  expect make(8, :easy, 1)?.board
    == drawn("AAAABBBB AAACBBBD AAACCBBD AEEBCCBB EEBBBBBB EFBBBBBB FFGGBBBB FFGGHHBB")
  expect make(8, :medium, 1)?.board
    == drawn("ABBBBBBB ACCCBCBD AACCCCBD EEECCCBB EFECBBBB EFECBBBB EFGGBBBB FFFGHHBB")
  expect make(8, :hard, 1)?.board
    == drawn("AABCCCDC ABBCECDC AAAAECCC FAEEEECC FFFEGECC FFFEGGHC FFFGGGHH FFFGGGGG")
}

test "trading keeps the dogs that were hidden at the start" (side: SmallSide, seed: u64) {
  var rng = random.new(seed)
  start = Layout.random(side, edit rng)
  if tighten(start, :medium, edit rng) is some(end) {
    expect all_answers(end.board) == [start.dogs]
  }
}

test "a yard's number doesn't tell which row its dog was hidden in" {
  expect drawn("BBAA BBCC BBDC BDDC").in_reading_order() == drawn("AABB AACC AADC ADDC")
}
