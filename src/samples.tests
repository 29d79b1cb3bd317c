// Boards, cells, puzzles and words for the other tests.
import random
import unicode
import ./board { Board, Cell, Side }
import ./lineup { Entry }
import ./maker
import ./puzzle { Puzzle }
import ./request { Order }
import ./solver { Grade }

// Reads rows such as "AABB ACCB …", in which each letter is a yard.
pub fn drawn(rows: Str) -> Board {
  lines = rows.words().list()
  var board = Board(lines.size)
  for cell in board.cells() {
    board.set_yard(cell, Int(lines[cell.row][cell.column] - 'A'))
  }

  board
}

// Returns the puzzle whose yards are these rows.
pub fn solved(rows: Str) -> Puzzle { Puzzle.of(drawn(rows)) else panic("it has one answer") }

pub fn puzzle_of(side: Side, grade: Grade, seed: u64) -> Puzzle {
  maker.make(side, grade, seed) else panic("the search gave up")
}

// The line that asks for each sample entry. No test has a dog on it.
pub const entry_line = 99

// Its number is only for the caption, and is the longest unless it's given.
pub fn entry_of(side: Side, seed: u64 = u64.max_value()) -> Entry {
  order = Order { line: entry_line, side, grade: :medium, seed }
  Entry { order, puzzle: puzzle_of(side, :medium, 3) }
}

pub fn at(row: Int, column: Int) -> Cell { Cell { row, column } }

// Returns a dog for each row, in these columns.
pub fn dogs_in(columns: [Int]) -> List<Cell> {
  List.filled_by(columns.size, row => at(row, columns[row]))
}

// Returns every answer, by trying each column for each row. It's written from the spec's words, and
// shares no rule with the program.
pub fn all_answers(board: Board) -> List<List<Cell>> {
  var partial: List<List<Cell>> = [[]]
  for row in 0..board.side {
    var longer = List<List<Cell>>()
    for dogs in partial {
      for column in 0..board.side {
        yard = board.yard_of(at(row, column))
        is_taken = dogs.any(dog => dog.column == column or board.yard_of(dog) == yard)
        is_beside = dogs.last() is some(above) and (above.column - column).abs() == 1
        if not is_taken and not is_beside { longer.push(dogs + [at(row, column)]) }
      }
    }

    partial = longer
  }

  partial
}

const mixed_words: List<Text> = [
  "רקס", "ילדים!", "(מעורב)", "ريكس", "كلب،", "ﻻ", "ރެކްސް", "𞤀𞤣", "Rex", "Husky,", "Zoë?", "Рекс",
  "3", "2.5", "٣", "؟", "!", "-", "(", ")", "🐶",
]

// Returns up to `max_size` characters of words that run either way, numbers and marks.
pub fn mixed_phrase(edit rng: random.Rng, max_size: Int) -> Text {
  words = List.filled_by(1 + rng.below(max_size / 3), _ => mixed_words[rng.below(mixed_words.size)])
  unicode.first_graphemes(words.join(" "), max_size).trim()
}

// This knows only the alphabets of `mixed_phrase`.
pub fn is_of_right_to_left_alphabet(letter: Char) -> Bool {
  unicode.script(letter) is :hebrew | :arabic | :thaana | :adlam
}

pub fn starts_right_to_left(words: Str) -> Bool {
  words.char_list().first_where(unicode.is_letter) is some(first)
    and is_of_right_to_left_alphabet(first)
}

// The letters come composed and in parts, half as wide and with a variant's selector.
const east_asian_bits: List<Text> = [
  "犬",
  "𠮷",
  "葛\u{e0100}",
  "の",
  "ポ",
  "ホ\u{309a}",
  "か\u{309a}",
  "ﾎﾟ",
  "ー",
  "ㄅ",
  "멍",
  "\u{1106}\u{1165}\u{11bc}",
  "\u{1112}\u{119e}\u{11ab}",
  "ㅋ",
  "。",
  "、",
  "！",
  "「",
  "」",
  "犬\u{3000}",
  "犬 ",
  "犬 。",
  "ン♪ン",
  "あ…あ",
  "3歳",
  "Labrador",
]

// Returns `size` characters of Korean, Japanese or Chinese, or one fewer. They're of just a few
// kinds, so that some phrases are all wide letters, or all marks that can't start a line.
pub fn east_asian_phrase(edit rng: random.Rng, size: Int) -> Text {
  bits = rng.sample(east_asian_bits, 1 + rng.below(5))
  words = List.filled_by(size, _ => bits[rng.below(bits.size)]).join("")
  unicode.trim(unicode.first_graphemes(words, size))
}

// Its key has every kind of step.
pub const small_hard_puzzle = "AABBB AABBB ACCBB DDEEB DDEEE"

// A hard puzzle of the largest size, which would take too long to search for in a test.
pub const largest_puzzle = """
  AAAAAABBBBCCCCCDDDDDDDDDDD AAEABBBFBBCCCDDDCDCCDDDGGH EEEAABBFFFCDCCDCCCCDDDGGHH
  IIEEBBBFBFFDCCCCDDCDDDDGGJ IIEEEBBBBFDDCDCDDDCDDDGGGJ IIEEBBBKBFFDDDDDDCCDDDDGGG
  IIIEEBKKBKFFDDDDDCCCDDGGGG IEEEKKKBBKKFFFDDDDDCDDDDGG IIIEKKKKBKKKKKDLDLDDDDDDGG
  IEEEIIKKKKKKKKDLLLDDMNNGGG IIEEEIKIKKKKLLLLLLMDMNNNNG IIOOIIIIPKPKKKKKKLMMMMMNMG
  IIOIIPPPPPPPQQQQKLLLMMNNMM IIRIPPPPQQPPQQKKKKLLLMMNMM IIRIPPPPPQQPPQKQKKLQLLMMMM
  IIIIPPPPPQQPPQKQKKKQMMMMMM SIIIISPPPPQPPQQQQQQQMMMMMM SIISSSPQQPQQPQQQTQTMMUMMMM
  SISSSSSQQPPQPQQTTTTTUUMMMM SIISQQQQPPPQPQQQQQQTQUMMVV SIISSSSQQQQQPQQQQQQQQUMMVV
  SSSSQQQQQQQQQQQQQQQUUUUVVV WSSSSSQSXQYYZZZQQZZZZVVVVV WSSSSSSSXQSSZZZQQZZZZZVVVV
  WWWWSSSSSQQSSSZZZZZVVVVVVV SSSSSSSSSSSSSSZVVVVVVVVVVV
  """
