import random
import ./layout { Layout }
import ./samples { all_answers, at, dogs_in, drawn }

type SmallSide = Int where 4 <= it <= 6

test "with enough patience, a rival is found just where there is one" (side: SmallSide, seed: u32) {
  var rng = random.new(seed)
  layout = Layout.random(side, edit rng)
  answers = all_answers(layout.board)
  cells = layout.board.cells()
  for stray in cells {
    if find(layout.board, cells, layout.dogs, stray, 100_000) is some(rival) {
      expect rival.has(stray) and answers.has(rival)
    } else {
      expect not answers.any(answer => answer.has(stray))
    }
  }
}

test "the search stops when its patience runs out" {
  board = drawn("AABB AABB CCDD CCDD")
  intended = dogs_in([1, 3, 0, 2])
  expect find(board, board.cells(), intended, at(0, 2), 4) == dogs_in([2, 0, 3, 1])
  expect find(board, board.cells(), intended, at(0, 2), 3) is none
}
