// The options and the files that the command refuses.
import server/scenarios { run_command, write_file }
import ./main { file_count, with_tool }

test "a request that can't be met is refused" with scenarios {
  (arguments, message) = each(
    ("", "FOLDER"),
    ("out --size 3", "4 to 26"),
    ("out --size 27", "4 to 26"),
    ("out --grade fiendish", "one of easy, medium, hard"),
    ("out --seed -1", "--seed"),
    ("out --size 4 --grade hard", "a hard puzzle needs a --size of at least 5"),
    ("out --size 4 --grade hard --seed 1", "at least 5"),
  )
  with_tool(() => {
    before = file_count()
    result = run_command(arguments)
    expect result.exit_code == 2 and result.stdout == ""
    expect result.stderr.contains(message)
    expect file_count() == before
  })
}

test "--page can't be used with a puzzle's own options, even at their defaults" with scenarios {
  with_tool(() => {
    write_file("october.txt", "puzzle: 8 hard 7\n")
    result = run_command("out --page october.txt {each("--size 8", "--grade medium", "--seed 1")}")
    expect result.exit_code == 2 and result.stdout == "" and result.stderr.contains("--page")
  })
}

test "a file that can't be read is reported" with scenarios {
  name = each("missing.txt", "folder", "latin.txt")
  with_tool(() => {
    write_file("folder/inside", "")
    write_file("latin.txt", concat(["puzzle: 4 easy 1\ndog: Zo", [u8(0xeb)]]))
    before = file_count()
    result = run_command("out --page {name}")
    expect result.exit_code == 1 and result.stdout == "" and result.stderr.contains(name)
    expect file_count() == before
  })
}

test "a file that breaks the rules is refused, and nothing is saved" with scenarios {
  (text, message) = each(
    ("puzzle: 8 easy 5\n\npuzzle: 8 medium 5\n", "line 3"),
    ("puzzle: 5 easy 1\npuzzle: 5 easy 2\ndog: Bella\npuzzle: 5 easy 4\n", "line 4"),
    (
      "dog: Bella\ndog: Buddy\ndog: Rex\ndog: Pip\ndog: Tank\ndog: Moss\npuzzle: 4 easy 1\n",
      "line 5",
    ),
    ("puzzle: 10 easy 1\npuzzle: 6 easy 42\n", "line 2"),
    ("puzzle: 4 easy 1\ndog: {"\u{fdfd}".repeat(4)}", "line 2: this name is too wide"),
    ("puzzle: 4 easy 1\ndog: Rex, {"\u{fdfd}".repeat(60)}", "line 2: there's no room"),
    ("puzzle: 6 easy 42\ndog: {"멍".repeat(21)}\n", "line 2: a name can have at most 20"),
    ("", "a page needs"),
    ("last: 8 hard 7\npuzzle: 6 easy 42\n\nlast: 7 easy 1\n", "line 4"),
    ("puzzle: 6 easy 42\nlast: 17 easy 1\n", "line 2"),
    ("last: 8 hard 7\n", "a page needs"),
    (
      "puzzle: 6 easy 42\nLast: 8 hard 7\n",
      "line 2: a line has to start with `paper:`, `puzzle:`, `last:` or `dog:`\n",
    ),
    (
      "last: 8 hard 7\npuzzle: 4 easy 1\ndog: Bella\ndog: Buddy\ndog: Rex\ndog: Pip\ndog: Tank\n",
      "line 7",
    ),
    ("puzzle: 8 easy 5\nlast: 8 medium 5\n", "line 2: last issue's answer would give away"),
    (
      "paper: letter\nlast: 13 easy 1\npuzzle: 9 easy 1\npuzzle: 4 easy 1\npuzzle: 5 easy 1\n",
      "line 2: there's no room on the page for last issue's answer",
    ),
    (
      "last: 8 medium 5\npuzzle: 6 easy 42\npuzzle: 8 easy 5\n",
      "line 1: last issue's answer would give away the puzzle on line 3",
    ),
    ("puzzle: 4 easy 1\ndog: Rex, good\tboy\n", "line 2: the character U+0009"),
    (
      "paper: letter\npuzzle: 16 medium 3\n"
        + "dog: {"W".repeat(20)}, {"W".repeat(60)}\n".repeat(16),
      "line 12: there's no room on the page for this dog's words",
    ),
  )
  with_tool(() => {
    write_file("june.txt", text)
    before = file_count()
    result = run_command("out --page june.txt")
    expect result.exit_code == 2 and result.stdout == "" and result.stderr.contains(message)
    expect file_count() == before
  })
}

test "a file that's called dogs is refused, in capitals or not" with scenarios {
  path = each("issues/Dogs.txt", "dogs.txt", "DOGS.md", "dogs")
  with_tool(() => {
    write_file(path, "puzzle: 6 easy 42\ndog: Bella\n")
    before = file_count()
    result = run_command("out --page {path}")
    expect result.exit_code == 2 and result.stdout == "" and result.stderr.contains("another name")
    expect file_count() == before
  })
}

test "a name that only has dogs in it is allowed" with scenarios {
  path = each("dogs/may.txt", "dogs.2027.txt", "hotdogs.txt", "may.dogs", ".dogs")
  with_tool(() => {
    write_file(path, "puzzle: 4 easy 1")
    expect run_command("out --page {path}").exit_code == 0
  })
}
