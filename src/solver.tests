import random
import ./layout { Layout }
import ./model { Move }
import ./samples { all_answers, dogs_in, drawn, small_hard_puzzle }

type SmallSide = Int where 4 <= it <= 7

test "every answer survives, however many there are" (side: SmallSide, seed: u32, limit: Grade) {
  var rng = random.new(seed)
  board = Layout.random(side, edit rng).board
  working = solve(board, limit)
  expect working.grade().rank <= limit.rank
  for dogs in all_answers(board) { expect dogs.all(dog => working.open.has(dog)) }
}

test "the solver ends on scattered yards, which may have no answer" (side: SmallSide, seed: u32) {
  var rng = random.new(seed), board = Board(side)
  for cell in board.cells() { board.set_yard(cell, rng.below(side)) }
  working = solve(board, :hard)
  expect working.open.size + working.steps.sum(step => step.crossed.size) == side * side
}

test "the solver doesn't guess between two answers" {
  board = drawn("AABB AABB CCDD CCDD")
  expect all_answers(board).size == 2
  expect solve(board, :hard).steps.is_empty()
}

fn expect_graded(rows: Str, grade: Grade, columns: [Int]) {
  board = drawn(rows)
  expect all_answers(board) == [dogs_in(columns)]
  for limit in Grade.all {
    working = solve(board, limit)
    if limit.rank >= grade.rank {
      expect working.open == dogs_in(columns) and working.grade() == grade
    } else {
      expect working.open.size > board.side
    }
  }
}

test "a board's grade is the lowest whose deductions solve it" {
  expect_graded("AAABB AABBB AACEB DDCEE EEEEE", :easy, [1, 4, 2, 0, 3])
  expect_graded("AAAAA ABBDC DDDDC DDDEC DDDEC", :medium, [0, 2, 4, 1, 3])
  expect_graded(small_hard_puzzle, :hard, [1, 4, 2, 0, 3])
}

fn move_of(deduction: Deduction) -> Move {
  match deduction {
    :last_spot(_, _) => :last_square
    :crowding(_) => :crowding
    :confinement(confinement) => Move.all.first_where(
      move => move.units == confinement.inner.indexes.size
    ) else panic("the group is too large")
  }
}

// Each step is the easiest that the slow solver can find, and after the last it can find none.
fn expect_nothing_overlooked(board: Board, limit: Grade) {
  var open = board.cells()
  for step in solve(board, limit).steps {
    move = move_of(step.deduction)
    expect grade_of(step.deduction) == move.grade

    // Placing a dog counts as a step even if there's nothing left for it to cross off.
    if move is not :last_square { expect model.easiest_move(board, open, limit) == move }
    open.retain(cell => not step.crossed.has(cell))
  }

  expect model.easiest_move(board, open, limit) is none
}

type MiddlingSide = Int where 4 <= it <= 9

test "no deduction is overlooked, or taken before an easier one" (
  side: MiddlingSide,
  seed: u32,
  limit: Grade,
) {
  set_time_limit(120s)
  var rng = random.new(seed)
  expect_nothing_overlooked(Layout.random(side, edit rng).board, limit)
}

test "no easy or medium deduction is overlooked on the largest grid" {
  var rng = random.new(each(1, 2))
  expect_nothing_overlooked(Layout.random(26, edit rng).board, :medium)
}

fn expect_needs(move: Move, rows: Str) {
  board = drawn(rows)
  expect model.hardest_move_needed(board) == move
  expect_nothing_overlooked(board, :hard)

  working = solve(board, :hard)
  expect all_answers(board) == [working.open] and working.grade() == :hard
}

// In the next three tests, the key of each board confines a different kind of unit to another.
test "boards that need a group of two" {
  expect_needs(
    :two_units,
    each(
      "AABCC ADBCC EDBCB EDBBB EEEEB",
      "ABBBB ABCDC AACDC EECCC EECCC",
      "AAABB CAAAB CCDBB CCDEE CEEEE",
      "AAABB AAACC DDDDC DCCCC DDEEC",
      "AAABB ACCBB DDCCE DDEEE DEEEE",
      "AABBBB AABCBB ADDCBB CCCCEB CFCFEB FFFFFB",
    ),
  )
}

test "boards that need a group of three" {
  expect_needs(
    :three_units,
    each(
      "AAABCC ABABBC ABBBBB AABDDE FBBDEE FFDDDE",
      "AABCCC ABBBBC AAADBB EEADDB EEEEDD FFEEED",
      "ABBBBBC ABCCBBC BBBCCCC BBBDEFC GGGDEFF GDDDEEE GGGEEEE",
      "AAAABB ACABBB ACDDDB CCEDFF CEEDDF CCCFFF",
      "AABBCCC AABDDDD EABBBBD EBBBBBD EBEBFGG EBEEFFG EEEFFFF",
    ),
  )
}

test "boards that need a group of four" {
  expect_needs(
    :four_units,
    each(
      "AAABBBBB BAAABBBC BBBABDBC BBBBBDDE BFBBDDEE FFGGEEEE FFGEEHEE GGGEEHHE",
      "AAABBCCD EABBBCDD EEEBDDDD EEEBDBDD EFEBBBBD EFGGBBBB EFFFHHBB EEEFFFBB",
      "AAAABBBBC DDADBEEEC DDDDDDECC DDFDDDECC FFFFDEECC FFDDDCCCC FFFDGCHCC FGGGGIHHH FFFFIIIHH",
    ),
  )
}

test "a board that needs a group of five is too hard, though it has one answer" {
  board = drawn("""
    AAAAABCCCC AAAADBBCCC AAAADDBEEC AFFAADDECC AFFAAAAEGG
    AFHAGAAAAG AFHHGGGIAG AFFHGGIIAG JFFHHGGGGG JFFHHHHHHG
    """)
  expect all_answers(board).size == 1
  expect solve(board, :hard).open.size > 10
  expect_nothing_overlooked(board, :hard)
}
