import ./request { Request }

fn lineup_of(text: Str) -> Lineup { Lineup.make(Request.read(text).orders) }

test "the puzzles come in order, each as it is alone" {
  lineup = lineup_of("puzzle: 8 easy 7\npuzzle: 8 medium 7\npuzzle: 4 easy 0")
  expect lineup.entries.map(entry => entry.caption())
    == ["8 by 8, easy, no. 7", "8 by 8, medium, no. 7", "4 by 4, easy, no. 0"]
  expect maker.make(8, :medium, 7) == lineup.entries[1].puzzle
}

test "of two puzzles with one answer, the later is refused" {
  text = each(
    "puzzle: 8 easy 5\n\npuzzle: 8 medium 5",
    "puzzle: 5 easy 1\npuzzle: 5 easy 2\npuzzle: 5 easy 4",
    "puzzle: 6 easy 42\npuzzle: 5 easy 1\npuzzle: 6 easy 042",
  )
  expect lineup_of(text) fails Fault { line: some(3), .. }
}

test "three 4 by 4 puzzles never share a page, as there are only two answers" (seeds: [u64; 3]) {
  expect lineup_of(seeds.map(seed => "puzzle: 4 easy {seed}\n").join("")) fails Fault { .. }
}
