import ./request { Request }

fn lineup_of(text: Str) -> Lineup {
  request = Request.read(text)
  Lineup.make(request.orders, request.last)
}

test "the puzzles come in order, each as it is alone" {
  lineup = lineup_of("puzzle: 8 easy 7\npuzzle: 8 medium 7\npuzzle: 4 easy 0")
  expect lineup.entries.map(entry => entry.caption())
    == ["8 by 8, easy, no. 7", "8 by 8, medium, no. 7", "4 by 4, easy, no. 0"]
  expect maker.make(8, :medium, 7) == lineup.entries[1].puzzle
}

test "of two puzzles with one answer, the later is refused" {
  text = each(
    "puzzle: 8 easy 5\n\npuzzle: 8 medium 5",
    "puzzle: 5 easy 1\npuzzle: 5 easy 2\npuzzle: 5 easy 4",
    "puzzle: 6 easy 42\npuzzle: 5 easy 1\npuzzle: 6 easy 042",
  )
  expect lineup_of(text) fails Fault { line: some(3), .. }
}

test "three 4 by 4 puzzles never share a page, as there are only two answers" (seeds: [u64; 3]) {
  expect lineup_of(seeds.map(seed => "puzzle: 4 easy {seed}\n").join("")) fails Fault { .. }
}

test "last issue's puzzle is as it is alone, and changes no other" {
  puzzles = "puzzle: 8 easy 7\npuzzle: 4 easy 0\n"
  lineup = lineup_of(puzzles + "last: 8 medium 7")
  expect lineup.last?.puzzle == maker.make(8, :medium, 7)
  expect lineup.entries == lineup_of(puzzles).entries
}

test "last issue's answer is refused if it would give away a new puzzle" {
  (text, last_line, twin_line) = each(
    ("puzzle: 6 easy 42\nlast: 6 easy 42", 2, 1),
    ("last: 8 medium 5\npuzzle: 6 easy 42\npuzzle: 8 easy 5", 1, 3),
    ("puzzle: 5 easy 1\npuzzle: 5 easy 2\nlast: 5 easy 4", 3, 1),
  )
  _ = lineup_of(text) catch Fault(fault) {
    expect fault.line == last_line and fault.problem.contains("the puzzle on line {twin_line},")
    return
  }

  panic("it wasn't refused")
}
