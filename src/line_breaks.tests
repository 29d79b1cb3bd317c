expect wrapped("ab 犬は「Rex」です。。ー犬 멍멍", 100, 300)
  == ["ab", "犬は", "「Rex」", "で", "す。。ー", "犬", "멍멍"]

test "wrapping keeps every word, and only a lone word is too wide" (words: Text, room: u8) {
  lines = wrapped(words, 10, room)
  expect lines.join("").words().list().join("") == words.words().list().join("")
  if not words.char_list().any(is_east_asian) {
    expect lines.join(" ").words().list() == words.words().list()
  }

  for line in lines { expect width(line, 10) <= room or not line.contains(" ") }
}

expect has_stray_stop(wrapped("犬犬 {each("。", "、")}犬", 100, 250))
expect not has_stray_stop(wrapped("。犬犬。犬", 100, 250))
