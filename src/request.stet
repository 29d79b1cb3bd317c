// Reads the file in which an editor asks for a newsletter page.
import unicode
import ./board { Side, min_side }
import ./solver { Grade }

const max_puzzles = 4
const max_side_alone = 16
const max_side_shared = 9
const max_name_size = 20
const max_note_size = 60

// The sizes are in tenths of a millimeter.
pub table Paper | width: Int | height: Int {
  a4            | 2100       | 2970
  letter        | 2159       | 2794
}

// `line` is where the file asks for it, counted from 1.
pub data Order { line: Int, side: Side, grade: Grade, seed: u64 }

// `note` may be empty.
pub data Dog { line: Int, name: Text, note: Text }

// `last` is last issue's puzzle, which isn't one of the `orders`.
pub type Request {
  pub readonly paper: Paper,
  pub readonly orders: List<Order>,
  pub readonly last: Order?,
  pub readonly dogs: List<Dog>,
}

// What's wrong with the file.
pub data Fault { line: Int?, problem: Text }

pub fn Fault.message(self) -> Text {
  if @line is some(line) { "line {line}: {@problem}" } else { @problem }
}

// The word that starts a line of the file.
type LineKind = paper | puzzle | last | dog

pub fn Request.read(text: Str) -> Request {
  var paper: Paper? = none, orders = List<Order>(), last: Order? = none, dogs = List<Dog>()
  for at, words in text.lines() {
    line = at + 1
    if unicode.trim(words).is_empty() { continue }
    (word, some(value)) = words.cut(':') else fail unknown_kind(line)
    kind = LineKind.from_name(unicode.trim(word)) else fail unknown_kind(line)
    match kind {
      :paper => {
        if paper is not none { fail Fault { line, problem: "the paper was already given" } }
        paper = Paper.from_name(unicode.trim(value))
          else fail Fault { line, problem: "the paper has to be a4 or letter" }
      }
      :puzzle => {
        orders.push(read_order(line, value))
        if crowding(orders) is some(problem) { fail Fault { line, problem } }
      }
      :last => {
        if last is not none {
          fail Fault { line, problem: "last issue's puzzle was already given" }
        }

        last = read_order(line, value)
      }
      :dog => dogs.push(read_dog(line, value))
    }
  }

  yards = orders.max_by(order => order.side)?.side
    else fail Fault { line: none, problem: "a page needs a line such as `puzzle: 6 easy 42`" }
  if dogs.get(yards) is some(stray) {
    problem = "this dog has no yard, since the largest puzzle has only {yards}"
    fail Fault { line: stray.line, problem }
  }

  Request { paper: paper else :a4, orders, last, dogs }
}

fn unknown_kind(line: Int) -> Fault {
  Fault { line, problem: "a line has to start with `paper:`, `puzzle:`, `last:` or `dog:`" }
}

fn read_order(line: Int, value: Str) -> Order {
  [size_word, grade_word, seed_word] = unicode.words(value)[..] else fail Fault {
    line,
    problem: "a puzzle needs a size, a grade and a number, such as 6 easy 42",
  }

  side = read_side(size_word)
    else fail Fault { line, problem: "the size has to be {min_side} to {max_side_alone}" }
  grade = Grade.from_name(grade_word)
    else fail Fault { line, problem: "the grade has to be easy, medium or hard" }
  if side == 4 and grade == :hard {
    fail Fault { line, problem: "a hard puzzle needs a size of at least 5" }
  }

  seed = seed_word.to_u64()
    else fail Fault { line, problem: "the number has to be 0 to {u64.max_value()}" }
  Order { line, side, grade, seed }
}

fn read_side(word: Str) -> Side? {
  side = try word.parse_digits(10)
  if side <= max_side_alone { Side.of(side) } else { none }
}

// Says why these puzzles can't share a page, if they can't.
fn crowding(orders: [Order]) -> Text? {
  if orders.size > max_puzzles { return "a page has at most {max_puzzles} puzzles" }
  if orders.size > 1 and orders.any(order => order.side > max_side_shared) {
    return "a puzzle larger than {max_side_shared} by {max_side_shared} needs the page to itself"
  }

  none
}

fn read_dog(line: Int, value: Str) -> Dog {
  (before, after) = value.cut(',')
  dog = Dog { line, name: unicode.trim(before), note: unicode.trim(after else "") }
  if dog_problem(dog) is some(problem) { fail Fault { line, problem } }
  dog
}

fn dog_problem(dog: Dog) -> Text? {
  if dog.name.char_list().all(is_blank) { return "a dog needs a name" }
  if unicode.grapheme_count(dog.name) > max_name_size {
    return "a name can have at most {max_name_size} characters"
  }

  if unicode.grapheme_count(dog.note) > max_note_size {
    return "a note can have at most {max_note_size} characters"
  }

  words = "{dog.name} {dog.note}"
  if words.char_list().first_where(is_unprintable) is some(letter) {
    return "the character U+{Int(letter).hex(4).upper_ascii()} can't be printed"
  }

  if has_piled_accents(words) { return "a letter has too many accents to fit its line" }
  none
}

fn is_blank(letter: Char) -> Bool { letter.is_space() or unicode.is_default_ignorable(letter) }

// An SVG file can't hold U+FFFE or U+FFFF.
fn is_unprintable(letter: Char) -> Bool {
  letter.is_unsafe_to_print() or letter is '\u{fffe}' | '\u{ffff}'
}

// Whether a letter has so many accents that they could reach the line above or below.
fn has_piled_accents(words: Str) -> Bool {
  var pile = 0
  for letter in unicode.nfd(words).chars {
    is_accent = unicode.category(letter) is :nonspacing_mark | :enclosing_mark
    if is_accent { pile += 1 } else if not unicode.is_default_ignorable(letter) { pile = 0 }
    if pile > 2 { return true }
  }

  false
}
