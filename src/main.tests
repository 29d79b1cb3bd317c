// These tests run the real main on a simulated machine.
import server/scenarios { CommandResult, check_concurrent, read_file, run_command, write_file }

fn with_tool(scene: fn()) {
  scenarios.run(main, autostart: false, files: [("taken", "")], scene)
}

test "it saves the puzzle's files, and prints its grade" with scenarios {
  puzzle = maker.make(5, :easy, 7) else panic("the search gave up")
  with_tool(() => {
    expect run_command("news/may --size 5 --grade easy --seed 7") == CommandResult {
      stdout: """
        5 by 5, easy, no. 7
        Grade: easy. It takes {puzzle.steps.size} steps, and each looks at just one yard, row or column.
        Saved dogs-5x5-easy-7-key.txt
        Saved dogs-5x5-easy-7-key.svg
        Saved dogs-5x5-easy-7-puzzle.svg

        """,
    }

    expect read_file("news/may/dogs-5x5-easy-7-key.txt") == wording.key_text(puzzle, 7)
    expect read_file("news/may/dogs-5x5-easy-7-key.svg")
      == pages.key_page(puzzle, "5 by 5, easy, no. 7")
    expect read_file("news/may/dogs-5x5-easy-7-puzzle.svg")
      == pages.puzzle_page(puzzle.board, "5 by 5, easy, no. 7")
  })
}

test "a random puzzle can be made again from its number" with scenarios {
  with_tool(() => {
    first = run_command("a")
    (_, some(seed)) =
      first.stdout.lines()[0].cut_text("8 by 8, medium, no. ") else panic("no number")
    expect run_command("b --seed {seed}") == first
    name = "dogs-8x8-medium-{seed}-key.txt"
    expect read_file("a/{name}") is some(key) and read_file("b/{name}") == key
  })
}

test "a request that can't be met is refused" with scenarios {
  (arguments, message) = each(
    ("", "FOLDER"),
    ("out --size 3", "4 to 26"),
    ("out --size 27", "4 to 26"),
    ("out --grade fiendish", "one of easy, medium, hard"),
    ("out --seed -1", "--seed"),
    ("out --size 4 --grade hard", "a hard puzzle needs a --size of at least 5"),
  )
  with_tool(() => {
    result = run_command(arguments)
    expect result.exit_code == 2 and result.stdout == ""
    expect result.stderr.contains(message)
  })
}

test "a folder that can't be made is reported" with scenarios {
  with_tool(() => {
    result = run_command("taken --size 4")
    expect result.exit_code == 1 and result.stdout == "" and result.stderr.contains("taken")
  })
}

test "a puzzle isn't saved if its key can't be" with scenarios {
  with_tool(() => {
    write_file("out/dogs-4x4-easy-1-key.{each("txt", "svg")}/in-the-way", "")
    expect run_command("out --size 4 --grade easy --seed 1").exit_code == 1
    expect read_file("out/dogs-4x4-easy-1-puzzle.svg") is none
  })
}

const small_request = "out --size 4 --grade easy --seed 1"

// Returns what's saved for `small_request`: the two keys, and then the puzzle.
fn saved_files() -> List<Text?> {
  ["key.txt", "key.svg", "puzzle.svg"].map(ending => read_file("out/dogs-4x4-easy-1-{ending}"))
}

fn whole_files() -> List<Text?> {
  puzzle = maker.make(4, :easy, 1) else panic("the search gave up")
  caption = "4 by 4, easy, no. 1"
  [
    wording.key_text(puzzle, 1),
    pages.key_page(puzzle, caption),
    pages.puzzle_page(puzzle.board, caption),
  ]
}

test "after a kill, a power cut or a disk fault, a puzzle is never there without its keys"
    with scenarios {
  whole = whole_files()
  with_tool(() => {
    result = simulate(() => run_command(small_request))
    saved = saved_files()
    for at, file in saved { expect file is none or file == whole[at] }
    if result.exit_code == 0 or saved[2] is not none { expect saved == whole }
  })
}

test "running the same options again replaces that puzzle's files" with scenarios {
  with_tool(() => {
    write_file("out/dogs-4x4-easy-1-{each("key.txt", "key.svg", "puzzle.svg")}", "scribbles")
    expect run_command(small_request).exit_code == 0
    expect saved_files() == whole_files()
  })
}

test "two runs can share a folder" with scenarios {
  with_tool(() => check_concurrent(small_request, "out --size 4 --grade easy --seed {each(1, 2)}"))
}
