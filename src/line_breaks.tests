import unicode/wrapping

expect wrapped("ab 犬は「Rex」です。。ー犬 멍멍", 100, 300)
  == ["ab", "犬は", "「Rex」", "で", "す。。ー", "犬", "멍멍"]

test "wrapping keeps every word, and only a lone word is too wide" (words: Text, room: u8) {
  lines = wrapped(words, 10, room)
  expect lines.join("").words().list().join("") == words.words().list().join("")
  if not words.char_list().any(is_east_asian) {
    expect lines.join(" ").words().list() == words.words().list()
  }

  for line in lines { expect width(line, 10) <= room or not line.contains(" ") }
}

expect wrapped("", 100, 300).is_empty()
expect filled(["a", "b c", "far too wide", "d"], 100, 300) == ["a b c", "far too wide", "d"]

test "lines are filled just as the library would fill them" (words: Text, room: u8) {
  list = "a {words}".words().map(word => "{word}")
  expect filled(list, 10, room)
    == wrapping.at_spaces(list.join(" "), F64(room), word => F64(width(word, 10)))
}

expect has_stray_stop(wrapped("犬犬 {each("。", "、")}犬", 100, 250))
expect not has_stray_stop(wrapped("。犬犬。犬", 100, 250))
