import ./fonts { Font }
import ./printed { expect_legible, grids_of }
import ./samples { entry_of }
import ./sheet { Area, Sheet }

test "the strip is 185 by 70 mm, and has each puzzle's caption, yards and dogs" {
  set_time_limit(120s)
  sides: List<Int> = each([4], [16], [4, 9], [9, 5, 6], [9, 9, 9, 9], [4, 7, 8, 5])
  seed = each(0, u64.max_value())
  entries = sides.map(side => entry_of(side, seed))
  svg = answers(entries)
  expect svg.contains("width=\"185mm\" height=\"70mm\"")

  for font in Font.all {
    sheet = Sheet.read(svg, font)
    expect_legible(sheet, 20.0)
    grids = grids_of(sheet)
    expect grids.size == entries.size and sheet.dogs.size == sides.sum()
    for at, entry in entries {
      grid = grids[at]
      grid.expect_yards_of(entry.puzzle.board)
      for spot in entry.puzzle.dogs { expect sheet.dogs.any(dog => grid.square(spot).holds(dog)) }
      expect sheet.words_in(grid.area()).is_empty()

      above = Area { ..printed.grown(grid.area(), 150.0), bottom: grid.area().top }
      near = if entries.size == 1 { sheet.paper } else { above }
      expect sheet.words_in(near).join(" ").ends_with(entry.caption())
      if at > 0 { expect grids[at - 1].area().right < grid.area().left }
    }
  }
}
