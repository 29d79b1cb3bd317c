// What the command prints and saves for a single puzzle.
import server/scenarios { CommandResult, read_file, run_command }
import ./key_picture
import ./main { grade_sentence, with_tool }
import ./puzzle_picture
import ./samples { puzzle_of }
import ./wording

test "a single puzzle's files are saved, and its grade is printed" with scenarios {
  puzzle = puzzle_of(5, :easy, 7)
  with_tool(() => {
    expect run_command("news/may --size 5 --grade easy --seed 7") == CommandResult {
      stdout: """
        5 by 5, easy, no. 7
        {grade_sentence(:easy, puzzle.steps.size)}
        Saved dogs-5x5-easy-7-key.txt
        Saved dogs-5x5-easy-7-key.svg
        Saved dogs-5x5-easy-7-puzzle.svg

        """,
    }

    expect read_file("news/may/dogs-5x5-easy-7-key.txt") == wording.key_text(puzzle, 7)
    expect read_file("news/may/dogs-5x5-easy-7-key.svg")
      == key_picture.svg(puzzle, "5 by 5, easy, no. 7")
    expect read_file("news/may/dogs-5x5-easy-7-puzzle.svg")
      == puzzle_picture.svg(puzzle.board, "5 by 5, easy, no. 7")
  })
}

test "a puzzle is 8 by 8 and medium unless the options say otherwise" with scenarios {
  with_tool(() => {
    expect run_command("out --seed 7") == CommandResult {
      stdout: """
        8 by 8, medium, no. 7
        {grade_sentence(:medium, 13)}
        Saved dogs-8x8-medium-7-key.txt
        Saved dogs-8x8-medium-7-key.svg
        Saved dogs-8x8-medium-7-puzzle.svg

        """,
    }
  })
}

test "a random puzzle can be made again from its number" with scenarios {
  with_tool(() => {
    first = run_command("a")
    (_, some(seed)) =
      first.stdout.lines()[0].cut_text("8 by 8, medium, no. ") else panic("no number")
    expect run_command("b --seed {seed}") == first
    name = "dogs-8x8-medium-{seed}-key.txt"
    expect read_file("a/{name}") is some(key) and read_file("b/{name}") == key
  })
}
