import ./fonts { Font, width_of }

test "no letter is wider than it's taken to be, in either font" {
  weight = each(Weight.all)
  font = each(Font.all)
  for letter in "ABCDEFGHIJKLMNOPQRSTUVWXYZabcdefghijklmnopqrstuvwxyz0123456789 ,.:;'\"’()&<>-!?/ëñÉ".chars {
    words = "{letter}".repeat(10)

    // The tests' own widths for DejaVu Sans are rounded up by as much as 2 in 100.
    expect F64(width(words, 100, weight) + 10) >= width_of(words, 100.0, font, weight is :bold)
  }
}

expect width("Zoë", 29) == width("Zoe\u{308}", 29)

test "a Korean or Japanese character is one square, however it's typed" {
  character = each("멍", "\u{1106}\u{1165}\u{11bc}", "ポ", "ホ\u{309a}", "葛\u{e0100}", "。")
  expect width(character.repeat(10), 100, each(Weight.all)) == 1020
}

expect wrapped("ab 犬は「Rex」です。。ー犬 멍멍", 100, 300)
  == ["ab", "犬は", "「Rex」", "で", "す。。ー", "犬", "멍멍"]

test "wrapping keeps every word, and only a lone word is too wide" (words: Text, room: u8) {
  lines = wrapped(words, 10, room)
  expect lines.join("").words().list().join("") == words.words().list().join("")
  if not words.char_list().any(is_east_asian) {
    expect lines.join(" ").words().list() == words.words().list()
  }

  for line in lines { expect width(line, 10) <= room or not line.contains(" ") }
}

expect not has_piled_accents("Nguyễn Désiré")
expect has_piled_accents("e\u{301}\u{301}\u{301}")
expect has_piled_accents("é\u{301}\u{200d}\u{301}")
