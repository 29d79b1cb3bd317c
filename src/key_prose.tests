import ./samples { small_hard_puzzle, solved }

expect has_room_for("س".repeat(20))
expect not has_room_for("\u{fdfd}".repeat(4))

test "a name is never cut at its spaces, and keeps them all" {
  puzzle = solved(small_hard_puzzle)
  expect words_of(puzzle.board, puzzle.steps[6], ["Mac  & Cheese"])[7..]
    == ["A", "(Mac  & Cheese),", "so", "Mac  & Cheese", "sits", "at", "r1c2."]
}
