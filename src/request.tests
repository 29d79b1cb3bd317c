test "a file gives the paper, the puzzles and the dogs" {
  request = Request.read("""
    paper: letter
    puzzle: 6 easy 42
    puzzle: 8 hard 7
    dog: Bella, beagle, loves laps
    dog: Buddy
    """)
  expect request.paper == :letter
  expect request.orders == [
    Order { line: 2, side: 6, grade: :easy, seed: 42 },
    Order { line: 3, side: 8, grade: :hard, seed: 7 },
  ]
  expect request.dogs == [
    Dog { line: 4, name: "Bella", note: "beagle, loves laps" },
    Dog { line: 5, name: "Buddy", note: "" },
  ]
}

test "blank lines, spaces, Windows line ends and a byte order mark are ignored" {
  request = Request.read(
    "\u{feff}dog:  Zoë , cats: yes \r\n \t\r\n  puzzle :  16\tmedium  18446744073709551615  \r\ndog:Rex,\u{a0}"
  )
  expect request.paper == :a4
  expect request.orders == [Order { line: 3, side: 16, grade: :medium, seed: u64.max_value() }]
  expect request.dogs
    == [Dog { line: 1, name: "Zoë", note: "cats: yes" }, Dog { line: 4, name: "Rex", note: "" }]
}

fn refusal(text: Str) -> Text {
  _ = Request.read(text) catch e { return e.message() }
  ""
}

test "a wrong line is refused by its number" {
  (words, problem) = each(
    ("cat: Tom", "has to start with"),
    ("Bella", "has to start with"),
    ("paper: legal", "a4 or letter"),
    ("paper:", "a4 or letter"),
    ("puzzle: 6 easy", "a size, a grade and a number"),
    ("puzzle: 6 easy 1 2", "a size, a grade and a number"),
    ("puzzle: 3 easy 1", "4 to 16"),
    ("puzzle: 17 easy 1", "4 to 16"),
    ("puzzle: six easy 1", "4 to 16"),
    ("puzzle: 6 fiendish 1", "easy, medium or hard"),
    ("puzzle: 4 hard 1", "at least 5"),
    ("puzzle: 6 easy -1", "the number"),
    ("puzzle: 6 easy 18446744073709551616", "the number"),
    ("dog:", "needs a name"),
    ("dog: , beagle", "needs a name"),
    ("dog: \u{200b}", "needs a name"),
    ("dog: {"x".repeat(21)}", "at most 20"),
    ("dog: Rex, {"x".repeat(61)}", "at most 60"),
    ("dog: Re\u{1b}x", "U+001B"),
    ("dog: Rex, \u{202e}good", "U+202E"),
    ("dog: Rex\u{ffff}", "U+FFFF"),
    ("dog: Rex, o\u{301}\u{301}\u{301}", "too many accents"),
  )
  message = refusal("dog: Pip\n\n{words}\npuzzle: 5 easy 1")
  expect message.starts_with("line 3: ") and message.contains(problem)
}

test "an unknown kind of line is told every kind that there is" {
  message = refusal(each("cat: Tom", "Last: 8 hard 7", "Bella", ": 6 easy 42"))
  for kind in LineKind.all { expect message.contains("`{kind.name}:`") }
}

test "an accent doesn't count as a character" {
  letter = each("e", "é", "e\u{301}")
  expect refusal("puzzle: 4 easy 1\ndog: {letter.repeat(20)}, {letter.repeat(60)}") == ""
}

expect not has_piled_accents("Nguyễn Désiré")
expect has_piled_accents("e\u{301}\u{301}\u{301}")
expect has_piled_accents("é\u{301}\u{200d}\u{301}")

expect refusal("paper: a4\npuzzle: 4 easy 1\npaper: a4") == "line 3: the paper was already given"
expect refusal("").starts_with("a page needs") and refusal("dog: Rex").starts_with("a page needs")

fn puzzle_lines(sides: [Int]) -> Text { sides.map(side => "puzzle: {side} easy 1\n").join("") }

test "a page has one puzzle up to 16, or two to four up to 9" {
  expect refusal(puzzle_lines([16])) == "" and refusal(puzzle_lines([9, 9, 9, 9])) == ""
  expect refusal(puzzle_lines([10, 6, 6])).starts_with("line 2: a puzzle larger than 9")
  expect refusal(puzzle_lines([6, 6, 10, 6])).starts_with("line 3: a puzzle larger than 9")
  expect refusal(puzzle_lines([4, 5, 6, 7, 8, 9])) == "line 5: a page has at most 4 puzzles"
}

test "there can be as many dogs as the largest puzzle has yards, wherever it's listed" {
  puzzles = puzzle_lines([4, 6, 5])
  expect refusal("dog: Rex\n".repeat(6) + puzzles) == ""
  expect refusal("dog: Rex\n".repeat(8) + puzzles).starts_with("line 7: this dog has no yard")
}

test "last issue's puzzle may be anywhere, and is written like any other" {
  at = each(0..=3)
  var lines: List<Text> = ["paper: letter", "puzzle: 6 easy 42", "dog: Bella"]
  expect Request.read(lines.join("\n")).last is none

  lines.insert(at, "  last :  16\thard 18446744073709551615 \r")
  request = Request.read(lines.join("\n") + "\n")
  expect request.last == Order { line: at + 1, side: 16, grade: :hard, seed: u64.max_value() }
  expect request.orders.map(order => order.seed) == [42]
}

test "a wrong last line is refused as a puzzle line would be" {
  words = each("", "6 easy", "3 easy 1", "17 easy 1", "6 fiendish 1", "4 hard 1", "6 easy -1")
  message = refusal("puzzle: 5 easy 1\nlast: {words}")
  expect message.starts_with("line 2: ") and message == refusal("puzzle: 5 easy 1\npuzzle: {words}")
}

expect refusal("last: 8 hard 7\npuzzle: 4 easy 1\nlast: 8 hard 7")
  == "line 3: last issue's puzzle was already given"

test "last issue's puzzle doesn't count as one of the page's" {
  last = "last: 16 easy 1\n"
  expect refusal(last + puzzle_lines([16])) == ""
    and refusal(last + puzzle_lines([9, 9, 9, 9])) == ""
  expect refusal(last).starts_with("a page needs")
  expect refusal(last + puzzle_lines([4]) + "dog: Rex\n".repeat(5))
    .starts_with("line 7: this dog has no yard")
}

test "any text is read or refused" (start: Text, rest: Text) {
  _ = refusal("{start}\npuzzle: 4 easy 1\n{each("dog", "puzzle", "paper", "last")}:{rest}")
}
