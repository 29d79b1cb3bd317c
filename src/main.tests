// These tests run the real main on a simulated machine.
import server/scenarios { CommandResult, check_concurrent, read_file, run_command, write_file }
import ./key_picture
import ./newsletter
import ./puzzle_picture
import ./samples { puzzle_of }
import ./strip

fn with_tool(scene: fn()) {
  scenarios.run(main, autostart: false, files: [("taken", "")], scene)
}

test "it saves the puzzle's files, and prints its grade" with scenarios {
  puzzle = puzzle_of(5, :easy, 7)
  with_tool(() => {
    expect run_command("news/may --size 5 --grade easy --seed 7") == CommandResult {
      stdout: """
        5 by 5, easy, no. 7
        Grade: easy. It takes {puzzle.steps.size} steps, and each looks at just one yard, row or column.
        Saved dogs-5x5-easy-7-key.txt
        Saved dogs-5x5-easy-7-key.svg
        Saved dogs-5x5-easy-7-puzzle.svg

        """,
    }

    expect read_file("news/may/dogs-5x5-easy-7-key.txt") == wording.key_text(puzzle, 7)
    expect read_file("news/may/dogs-5x5-easy-7-key.svg")
      == key_picture.svg(puzzle, "5 by 5, easy, no. 7")
    expect read_file("news/may/dogs-5x5-easy-7-puzzle.svg")
      == puzzle_picture.svg(puzzle.board, "5 by 5, easy, no. 7")
  })
}

test "a puzzle is 8 by 8 and medium unless the options say otherwise" with scenarios {
  with_tool(() => {
    expect run_command("out --seed 7") == CommandResult {
      stdout: """
        8 by 8, medium, no. 7
        Grade: medium. It takes 13 steps, and at least one asks where a dog would crowd out another.
        Saved dogs-8x8-medium-7-key.txt
        Saved dogs-8x8-medium-7-key.svg
        Saved dogs-8x8-medium-7-puzzle.svg

        """,
    }
  })
}

test "a random puzzle can be made again from its number" with scenarios {
  with_tool(() => {
    first = run_command("a")
    (_, some(seed)) =
      first.stdout.lines()[0].cut_text("8 by 8, medium, no. ") else panic("no number")
    expect run_command("b --seed {seed}") == first
    name = "dogs-8x8-medium-{seed}-key.txt"
    expect read_file("a/{name}") is some(key) and read_file("b/{name}") == key
  })
}

test "a request that can't be met is refused" with scenarios {
  (arguments, message) = each(
    ("", "FOLDER"),
    ("out --size 3", "4 to 26"),
    ("out --size 27", "4 to 26"),
    ("out --grade fiendish", "one of easy, medium, hard"),
    ("out --seed -1", "--seed"),
    ("out --size 4 --grade hard", "a hard puzzle needs a --size of at least 5"),
    ("out --size 4 --grade hard --seed 1", "at least 5"),
  )
  with_tool(() => {
    before = file_count()
    result = run_command(arguments)
    expect result.exit_code == 2 and result.stdout == ""
    expect result.stderr.contains(message)
    expect file_count() == before
  })
}

test "a folder that can't be made is reported" with scenarios {
  with_tool(() => {
    result = run_command("taken --size 4")
    expect result.exit_code == 1 and result.stdout == "" and result.stderr.contains("taken")
  })
}

test "a puzzle isn't saved if its key can't be" with scenarios {
  with_tool(() => {
    write_file("out/dogs-4x4-easy-1-key.{each("txt", "svg")}/in-the-way", "")
    expect run_command("out --size 4 --grade easy --seed 1").exit_code == 1
    expect read_file("out/dogs-4x4-easy-1-puzzle.svg") is none
  })
}

const small_request = "out --size 4 --grade easy --seed 1"

// Returns what's saved for `small_request`: the two keys, and then the puzzle.
fn saved_files() -> List<Text?> {
  ["key.txt", "key.svg", "puzzle.svg"].map(ending => read_file("out/dogs-4x4-easy-1-{ending}"))
}

fn whole_files() -> List<Text?> {
  puzzle = puzzle_of(4, :easy, 1)
  caption = "4 by 4, easy, no. 1"
  [
    wording.key_text(puzzle, 1),
    key_picture.svg(puzzle, caption),
    puzzle_picture.svg(puzzle.board, caption),
  ]
}

test "after a kill, a power cut or a disk fault, a puzzle is never there without its keys"
    with scenarios {
  whole = whole_files()
  with_tool(() => {
    result = simulate(() => run_command(small_request))
    saved = saved_files()
    for at, file in saved { expect file is none or file == whole[at] }
    if result.exit_code == 0 or saved[2] is not none { expect saved == whole }
  })
}

test "running the same options again replaces that puzzle's files" with scenarios {
  with_tool(() => {
    write_file("out/dogs-4x4-easy-1-{each("key.txt", "key.svg", "puzzle.svg")}", "scribbles")
    expect run_command(small_request).exit_code == 0
    expect saved_files() == whole_files()
  })
}

test "two runs can share a folder" with scenarios {
  with_tool(() => check_concurrent(small_request, "out --size 4 --grade easy --seed {each(1, 2)}"))
}

test "a page of two puzzles and two dogs" with scenarios {
  with_tool(() => {
    write_file(
      "march.txt",
      [
        "paper: letter\n",
        "puzzle: 6 easy 42\n",
        "puzzle: 8 hard 7\n",
        "dog: Bella, beagle, loves laps\n",
        "dog: Buddy\n",
      ].join(""),
    )
    expect run_command("out --page march.txt") == CommandResult {
      stdout: """
        6 by 6, easy, no. 42
        Grade: easy. It takes 8 steps, and each looks at just one yard, row or column.
        8 by 8, hard, no. 7
        Grade: hard. It takes 18 steps, and at least one looks at several yards, rows or columns together.
        Yard A: Bella
        Yard B: Buddy
        Saved march-6x6-easy-42-key.txt
        Saved march-6x6-easy-42-key.svg
        Saved march-8x8-hard-7-key.txt
        Saved march-8x8-hard-7-key.svg
        Saved march-answers.svg
        Saved march-page.svg

        """,
    }
  })
}

test "a page of the largest puzzle, named after a file in a folder" with scenarios {
  with_tool(() => {
    write_file("issues/2027.04.txt", "puzzle: 16 medium 3")
    expect run_command("out --page issues/2027.04.txt") == CommandResult {
      stdout: """
        16 by 16, medium, no. 3
        Grade: medium. It takes 26 steps, and at least one asks where a dog would crowd out another.
        Saved 2027.04-16x16-medium-3-key.txt
        Saved 2027.04-16x16-medium-3-key.svg
        Saved 2027.04-answers.svg
        Saved 2027.04-page.svg

        """,
    }
  })
}

test "a file's name keeps a dot that comes first, and a number loses its leading zero"
    with scenarios {
  with_tool(() => {
    write_file(".may", "puzzle: 6 easy 042\n")
    expect run_command("out --page .may") == CommandResult {
      stdout: """
        6 by 6, easy, no. 42
        Grade: easy. It takes 8 steps, and each looks at just one yard, row or column.
        Saved .may-6x6-easy-42-key.txt
        Saved .may-6x6-easy-42-key.svg
        Saved .may-answers.svg
        Saved .may-page.svg

        """,
    }
  })
}

test "a page of four puzzles and nine dogs, from an untidy file" with scenarios {
  with_tool(() => {
    write_file(
      "may.txt",
      [
        "\u{feff}dog:  Zoë , terrier\r\n",
        "puzzle: 8 easy 7\r\n",
        "\r\n",
        "  puzzle :  8 medium 7  \r\n",
        "dog: Mac & Cheese\r\n",
        "dog: Señor Désiré Waffles, shepherd mix, 4 years, <25 kg, good with cats & kids: ask us\r\n",
        "paper: letter\r\n",
        "puzzle: 9 hard 18446744073709551615\r\n",
        "dog: Bella, the black one\r\n",
        "dog: Bella, the brown one\r\n",
        "puzzle: 4 easy 0\r\n",
        "dog: Rex,\r\n",
        "dog: O'Malley\r\n",
        "dog: Pip\r\n",
        "dog: Tank, small\r\n",
      ].join(""),
    )
    expect run_command("out --page may.txt") == CommandResult {
      stdout: """
        8 by 8, easy, no. 7
        Grade: easy. It takes 10 steps, and each looks at just one yard, row or column.
        8 by 8, medium, no. 7
        Grade: medium. It takes 13 steps, and at least one asks where a dog would crowd out another.
        9 by 9, hard, no. 18446744073709551615
        Grade: hard. It takes 22 steps, and at least one looks at several yards, rows or columns together.
        4 by 4, easy, no. 0
        Grade: easy. It takes 6 steps, and each looks at just one yard, row or column.
        Yard A: Zoë
        Yard B: Mac & Cheese
        Yard C: Señor Désiré Waffles
        Yard D: Bella
        Yard E: Bella
        Yard F: Rex
        Yard G: O'Malley
        Yard H: Pip
        Yard I: Tank
        Saved may-8x8-easy-7-key.txt
        Saved may-8x8-easy-7-key.svg
        Saved may-8x8-medium-7-key.txt
        Saved may-8x8-medium-7-key.svg
        Saved may-9x9-hard-18446744073709551615-key.txt
        Saved may-9x9-hard-18446744073709551615-key.svg
        Saved may-4x4-easy-0-key.txt
        Saved may-4x4-easy-0-key.svg
        Saved may-answers.svg
        Saved may-page.svg

        """,
    }
  })
}

test "last issue's puzzle is printed between the grades and the dogs" with scenarios {
  with_tool(() => {
    write_file(
      "april.txt",
      "puzzle: 6 easy 42\nlast: 8 hard 7\ndog: Bella, beagle, loves laps\ndog: Buddy\n",
    )
    expect run_command("out --page april.txt") == CommandResult {
      stdout: """
        6 by 6, easy, no. 42
        Grade: easy. It takes 8 steps, and each looks at just one yard, row or column.
        Last issue: 8 by 8, hard, no. 7
        Yard A: Bella
        Yard B: Buddy
        Saved april-6x6-easy-42-key.txt
        Saved april-6x6-easy-42-key.svg
        Saved april-answers.svg
        Saved april-page.svg

        """,
    }
  })
}

test "four puzzles and four dogs have room for last issue's answer, from an untidy file"
    with scenarios {
  with_tool(() => {
    write_file(
      "may.txt",
      [
        "  last :  9 hard 18446744073709551615 \r\n",
        "paper: letter\r\n",
        "puzzle: 9 easy 11\r\n",
        "puzzle: 9 medium 12\r\n",
        "puzzle: 9 hard 13\r\n",
        "puzzle: 6 easy 42\r\n",
        "dog: Mr. Wigglesworth III, Newfoundland mix, 4 years, house-trained, good with kids too\r\n",
        "dog: Zoë, Newfoundland mix, 4 years, house-trained, good with kids too\r\n",
        "dog: Mac & Cheese, Newfoundland mix, 4 years, house-trained, good with kids too\r\n",
        "dog: Pip, Newfoundland mix, 4 years, house-trained, good with kids too\r\n",
      ].join(""),
    )
    expect run_command("out --page may.txt") == CommandResult {
      stdout: """
        9 by 9, easy, no. 11
        Grade: easy. It takes 14 steps, and each looks at just one yard, row or column.
        9 by 9, medium, no. 12
        Grade: medium. It takes 17 steps, and at least one asks where a dog would crowd out another.
        9 by 9, hard, no. 13
        Grade: hard. It takes 21 steps, and at least one looks at several yards, rows or columns together.
        6 by 6, easy, no. 42
        Grade: easy. It takes 8 steps, and each looks at just one yard, row or column.
        Last issue: 9 by 9, hard, no. 18446744073709551615
        Yard A: Mr. Wigglesworth III
        Yard B: Zoë
        Yard C: Mac & Cheese
        Yard D: Pip
        Saved may-9x9-easy-11-key.txt
        Saved may-9x9-easy-11-key.svg
        Saved may-9x9-medium-12-key.txt
        Saved may-9x9-medium-12-key.svg
        Saved may-9x9-hard-13-key.txt
        Saved may-9x9-hard-13-key.svg
        Saved may-6x6-easy-42-key.txt
        Saved may-6x6-easy-42-key.svg
        Saved may-answers.svg
        Saved may-page.svg

        """,
    }
  })
}

test "last issue's puzzle may be larger than the page's own" with scenarios {
  with_tool(() => {
    write_file("june.txt", "puzzle: 6 easy 42\npuzzle: 8 hard 7\nlast: 16 medium 3\n")
    expect run_command("out --page june.txt") == CommandResult {
      stdout: """
        6 by 6, easy, no. 42
        Grade: easy. It takes 8 steps, and each looks at just one yard, row or column.
        8 by 8, hard, no. 7
        Grade: hard. It takes 18 steps, and at least one looks at several yards, rows or columns together.
        Last issue: 16 by 16, medium, no. 3
        Saved june-6x6-easy-42-key.txt
        Saved june-6x6-easy-42-key.svg
        Saved june-8x8-hard-7-key.txt
        Saved june-8x8-hard-7-key.svg
        Saved june-answers.svg
        Saved june-page.svg

        """,
    }
  })
}

test "Hebrew and Arabic words are printed, and saved in a text key, just as they were typed"
    with scenarios {
  with_tool(() => {
    write_file(
      "march.txt",
      """
        puzzle: 6 easy 42
        dog: רקס, מעורב Labrador, אוהב ילדים!
        dog: ريكس, كلب Husky، يحب الأطفال!
        dog: Bella, answers to בלה too!
        """,
    )
    expect run_command("out --page march.txt") == CommandResult {
      stdout: """
        6 by 6, easy, no. 42
        Grade: easy. It takes 8 steps, and each looks at just one yard, row or column.
        Yard A: רקס
        Yard B: ريكس
        Yard C: Bella
        Saved march-6x6-easy-42-key.txt
        Saved march-6x6-easy-42-key.svg
        Saved march-answers.svg
        Saved march-page.svg

        """,
    }

    expect read_file("out/march-6x6-easy-42-key.txt") is some(key)
      and key.ends_with("yard A (רקס), so רקס sits at r1c4.\n")
  })
}

test "Korean and Japanese words are accepted on a nearly empty page" with scenarios {
  (words, name) = each(
    ("백설공주님멍멍짱", "백설공주님멍멍짱"),
    ("ポ".repeat(20), "ポ".repeat(20)),
    (
      "ポチ, とても人なつっこい柴犬の男の子です。散歩とボール遊びが大好きで、猫とも仲良しです。",
      "ポチ",
    ),
  )
  with_tool(() => {
    write_file("may.txt", "puzzle: 6 easy 42\ndog: {words}\n")
    expect run_command("out --page may.txt") == CommandResult {
      stdout: """
        6 by 6, easy, no. 42
        Grade: easy. It takes 8 steps, and each looks at just one yard, row or column.
        Yard A: {name}
        Saved may-6x6-easy-42-key.txt
        Saved may-6x6-easy-42-key.svg
        Saved may-answers.svg
        Saved may-page.svg

        """,
    }
  })
}

test "the largest puzzle has room for the longest Korean, Japanese and Chinese words"
    with scenarios {
  names = ["ポ".repeat(20), "백설공주님멍멍짱백설공주님멍멍짱백설공주", "大".repeat(20), "ポチ"]
  with_tool(() => {
    write_file(
      "july.txt",
      """
        paper: letter
        puzzle: 16 medium 3
        dog: {names[0]}, とても人なつっこい柴犬の男の子です。散歩とボール遊びが大好きで、猫とも仲良しです。とても人なつっこい柴犬の男の子です。。
        dog: {names[1]}, {"산책을좋아하는착한강아지".repeat(5)}
        dog: {names[2]}, {"这只小狗很友好，喜欢散步和玩球。".repeat(3)}它也很喜欢小朋友和小猫。
        dog: {names[3]}, {"パピプペポ".repeat(12)}
        """,
    )
    expect run_command("out --page july.txt") == CommandResult {
      stdout: """
        16 by 16, medium, no. 3
        Grade: medium. It takes 26 steps, and at least one asks where a dog would crowd out another.
        Yard A: {names[0]}
        Yard B: {names[1]}
        Yard C: {names[2]}
        Yard D: {names[3]}
        Saved july-16x16-medium-3-key.txt
        Saved july-16x16-medium-3-key.svg
        Saved july-answers.svg
        Saved july-page.svg

        """,
    }
  })
}

test "each file has what its name says, with the puzzles that their numbers give alone"
    with scenarios {
  first = puzzle_of(6, :easy, 42)
  second = puzzle_of(8, :hard, 7)
  text = "paper: letter\npuzzle: 6 easy 42\npuzzle: 8 hard 7\ndog: Bella, beagle\ndog: Buddy"
  asked = Request.read(text)
  cast: wording.Cast = :listed(["Bella", "Buddy"])
  grids = [
    newsletter.Grid { board: first.board, caption: "6 by 6, easy, no. 42" },
    newsletter.Grid { board: second.board, caption: "8 by 8, hard, no. 7" },
  ]
  entries = [
    lineup.Entry { order: asked.orders[0], puzzle: first },
    lineup.Entry { order: asked.orders[1], puzzle: second },
  ]
  with_tool(() => {
    write_file("may", text)
    expect run_command("out --page may").exit_code == 0
    expect read_file("out/may-page.svg") == newsletter.page(:letter, grids, asked.dogs)
    expect read_file("out/may-answers.svg") == strip.answers(entries)
    for at, label in ["6x6-easy-42", "8x8-hard-7"] {
      (puzzle, seed) = (entries[at].puzzle, entries[at].order.seed)
      expect read_file("out/may-{label}-key.txt") == wording.key_text(puzzle, seed, cast)
      expect read_file("out/may-{label}-key.svg")
        == key_picture.svg(puzzle, grids[at].caption, cast)
    }
  })
}

fn file_count() -> Int {
  var count = 0
  scenarios.main_host().edit_disk(disk => { count = disk.files.size })
  count
}

test "a file that breaks the rules is refused, and nothing is saved" with scenarios {
  (text, message) = each(
    ("puzzle: 8 easy 5\n\npuzzle: 8 medium 5\n", "line 3"),
    ("puzzle: 5 easy 1\npuzzle: 5 easy 2\ndog: Bella\npuzzle: 5 easy 4\n", "line 4"),
    (
      "dog: Bella\ndog: Buddy\ndog: Rex\ndog: Pip\ndog: Tank\ndog: Moss\npuzzle: 4 easy 1\n",
      "line 5",
    ),
    ("puzzle: 10 easy 1\npuzzle: 6 easy 42\n", "line 2"),
    ("puzzle: 4 easy 1\ndog: {"\u{fdfd}".repeat(4)}", "line 2: this name is too wide"),
    ("puzzle: 4 easy 1\ndog: Rex, {"\u{fdfd}".repeat(60)}", "line 2: there's no room"),
    ("puzzle: 6 easy 42\ndog: {"멍".repeat(21)}\n", "line 2: a name can have at most 20"),
    ("", "a page needs"),
    ("last: 8 hard 7\npuzzle: 6 easy 42\n\nlast: 7 easy 1\n", "line 4"),
    ("puzzle: 6 easy 42\nlast: 17 easy 1\n", "line 2"),
    ("last: 8 hard 7\n", "a page needs"),
    (
      "puzzle: 6 easy 42\nLast: 8 hard 7\n",
      "line 2: a line has to start with `paper:`, `puzzle:`, `last:` or `dog:`\n",
    ),
    (
      "last: 8 hard 7\npuzzle: 4 easy 1\ndog: Bella\ndog: Buddy\ndog: Rex\ndog: Pip\ndog: Tank\n",
      "line 7",
    ),
    ("puzzle: 8 easy 5\nlast: 8 medium 5\n", "line 2: last issue's answer would give away"),
    (
      "paper: letter\nlast: 13 easy 1\npuzzle: 9 easy 1\npuzzle: 4 easy 1\npuzzle: 5 easy 1\n",
      "line 2: there's no room on the page for last issue's answer",
    ),
    (
      "last: 8 medium 5\npuzzle: 6 easy 42\npuzzle: 8 easy 5\n",
      "line 1: last issue's answer would give away the puzzle on line 3",
    ),
    ("puzzle: 4 easy 1\ndog: Rex, good\tboy\n", "line 2: the character U+0009"),
    (
      "paper: letter\npuzzle: 16 medium 3\n"
        + "dog: {"W".repeat(20)}, {"W".repeat(60)}\n".repeat(16),
      "line 12: there's no room on the page for this dog's words",
    ),
  )
  with_tool(() => {
    write_file("june.txt", text)
    before = file_count()
    result = run_command("out --page june.txt")
    expect result.exit_code == 2 and result.stdout == "" and result.stderr.contains(message)
    expect file_count() == before
  })
}

test "a file that's called dogs is refused, in capitals or not" with scenarios {
  path = each("issues/Dogs.txt", "dogs.txt", "DOGS.md", "dogs")
  with_tool(() => {
    write_file(path, "puzzle: 6 easy 42\ndog: Bella\n")
    before = file_count()
    result = run_command("out --page {path}")
    expect result.exit_code == 2 and result.stdout == "" and result.stderr.contains("another name")
    expect file_count() == before
  })
}

test "a name that only has dogs in it is allowed" with scenarios {
  path = each("dogs/may.txt", "dogs.2027.txt", "hotdogs.txt", "may.dogs", ".dogs")
  with_tool(() => {
    write_file(path, "puzzle: 4 easy 1")
    expect run_command("out --page {path}").exit_code == 0
  })
}

test "--page can't be used with a puzzle's own options, even at their defaults" with scenarios {
  with_tool(() => {
    write_file("october.txt", "puzzle: 8 hard 7\n")
    result = run_command("out --page october.txt {each("--size 8", "--grade medium", "--seed 1")}")
    expect result.exit_code == 2 and result.stdout == "" and result.stderr.contains("--page")
  })
}

test "a file that can't be read is reported" with scenarios {
  name = each("missing.txt", "folder", "latin.txt")
  with_tool(() => {
    write_file("folder/inside", "")
    write_file("latin.txt", concat(["puzzle: 4 easy 1\ndog: Zo", [u8(0xeb)]]))
    before = file_count()
    result = run_command("out --page {name}")
    expect result.exit_code == 1 and result.stdout == "" and result.stderr.contains(name)
    expect file_count() == before
  })
}

// Both pages are called may, and both have the 4 by 4 puzzle, with another dog in its keys.
const old_page = "out --page old/may.txt"
const new_page = "out --page new/may.txt"

fn write_both_requests() {
  write_file("old/may.txt", "puzzle: 4 easy 1\ndog: Bella")
  write_file("new/may.txt", "puzzle: 5 easy 1\npuzzle: 4 easy 1\ndog: Buddy")
}

// Runs the command, and returns each file that it says it saved, of which the page is the last.
fn saved_by(command: Str) -> List<(Text, Text)> {
  result = run_command(command)
  expect result.exit_code == 0
  result.stdout.lines().filter_map(line => {
    path = "out/{try line.strip_prefix("Saved ")}"
    (path, read_file(path) else panic("{path} wasn't saved"))
  })
}

fn are_all_there(files: [(Text, Text)]) -> Bool {
  files.all(((path, contents)) => read_file(path) == contents)
}

test "last issue's answer is on the page, and leaves the keys and the strip as they were"
    with scenarios {
  text = "puzzle: 6 easy 42\npuzzle: 5 hard 1\ndog: Bella, beagle\n"
  asked = Request.read(text)
  grids = asked.orders.map(order => newsletter.Grid {
    board: puzzle_of(order.side, order.grade, order.seed).board,
    caption: "{order.side} by {order.side}, {order.grade.name}, no. {order.seed}",
  })

  last = lineup.Entry {
    order: request.Order { line: 1, side: 8, grade: :hard, seed: 7 },
    puzzle: puzzle_of(8, :hard, 7),
  }

  with_tool(() => {
    write_file("old/may.txt", text)
    write_file("new/may.txt", "last: 8 hard 7\n{text}")
    var expected = saved_by(old_page)
    count = file_count()
    expected[expected.size - 1].1 = newsletter.page(:a4, grids, asked.dogs, last)
    expect saved_by(new_page) == expected and file_count() == count
  })
}

test "after a kill, a power cut or a disk fault, a page has its own answers and keys"
    with scenarios {
  set_time_limit(120s)
  with_tool(() => {
    write_both_requests()
    new_files = saved_by(new_page)
    for (path, _) in new_files { scenarios.remove_file(path) }
    old_files = saved_by(old_page)

    result = simulate(() => run_command(new_page))
    if result.exit_code == 0 { expect are_all_there(new_files) }
    expect read_file("out/may-page.svg") is none
      or are_all_there(old_files)
      or are_all_there(new_files)
  })
}

test "if a key or the answers can't be replaced, the old page isn't left with the wrong ones"
    with scenarios {
  blocked = "out/may-{each("5x5-easy-1-key.txt", "4x4-easy-1-key.svg", "answers.svg")}"
  with_tool(() => {
    write_both_requests()
    _ = saved_by(old_page)
    if read_file(blocked) is not none { scenarios.remove_file(blocked) }
    write_file("{blocked}/in-the-way", "")
    result = run_command(new_page)
    expect result.exit_code == 1 and result.stdout == "" and result.stderr.contains(blocked)
    expect read_file("out/may-page.svg") is none
  })
}

test "a file that's refused leaves the old page as it was" with scenarios {
  with_tool(() => {
    write_both_requests()
    old_files = saved_by(old_page)
    write_file("new/may.txt", "puzzle: 4 easy 1\npuzzle: 4 easy 1")
    expect run_command(new_page).exit_code == 2 and are_all_there(old_files)
  })
}

test "a page is saved in a folder however it's spelled, as a single puzzle is" with scenarios {
  folder = each("out/.", "out/./", "out//.", "out/./.", "./out/", "out/../out/.", "out/in/..")
  with_tool(() => {
    write_file("april.txt", "puzzle: 6 easy 42\ndog: Bella, beagle, loves laps\ndog: Buddy\n")
    if folder.contains("..") { write_file("out/in/other", "") }
    result = run_command("{folder} --page april.txt")
    expect result.exit_code == 0 and read_file("out/april-page.svg") is not none
    expect result == run_command("plain --page april.txt")
    expect run_command("{folder} --size 4 --grade easy --seed 1").exit_code == 0
    expect saved_files() == whole_files()
  })
}

test "two runs that save the same page take turns, however each spells the folder" with scenarios {
  set_time_limit(120s)
  with_tool(() => {
    write_both_requests()
    check_concurrent(old_page, "{each("out", "out/.")} --page new/may.txt")
  })
}
