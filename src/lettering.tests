import ./fonts { Font, width_of }

test "no letter is wider than it's taken to be, in either font" {
  weight = each(Weight.all)
  font = each(Font.all)
  for letter in "ABCDEFGHIJKLMNOPQRSTUVWXYZabcdefghijklmnopqrstuvwxyz0123456789 ,.:;'\"’()&<>-!?/ëñÉ".chars {
    words = "{letter}".repeat(10)

    // The tests' own widths for DejaVu Sans are rounded up by as much as 2 in 100.
    expect F64(width(words, 100, weight) + 10) >= width_of(words, 100.0, font, weight is :bold)
  }
}

expect width("Zoë", 29) == width("Zoe\u{308}", 29)

test "a Korean or Japanese character is one square, however it's typed" {
  character = each("멍", "\u{1106}\u{1165}\u{11bc}", "ポ", "ホ\u{309a}", "葛\u{e0100}", "。")
  expect width(character.repeat(10), 100, each(Weight.all)) == 1020
}
