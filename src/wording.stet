// Puts a puzzle's key into words. Rows and columns are counted from 1 here.
import ./board { Board, Cell, Index, Kind, Unit, max_side }
import ./deduction { Group }
import ./puzzle { Puzzle }
import ./solver { Step }

pub const title = "Dogs Avoiding Eye Contact"

pub const key_legend = "Archie's yard is marked A, and so on. r2c5 means row 2, column 5. Whenever you place a dog, cross off the rest of its row, column and yard, and the squares that touch it."

// Each yard belongs to the dog whose name starts with its letter.
const dog_names: [Str; max_side] = [
  "Archie", "Biscuit", "Cleo", "Daisy", "Echo", "Fig", "Ginger", "Hazel", "Iggy", "Juno", "Koda",
  "Luna", "Maple", "Noodle", "Olive", "Pepper", "Quincy", "Rosie", "Scout", "Teddy", "Uma",
  "Violet", "Waffle", "Xena", "Yoshi", "Ziggy",
]

pub fn yard_letter(yard: Index) -> Str { dog_names[yard][..1] }

// Says all that's needed to make the puzzle again.
pub fn caption(puzzle: Puzzle, seed: u64) -> Text {
  "{puzzle.board.side} by {puzzle.board.side}, {puzzle.grade.name}, no. {seed}"
}

pub fn grade_line(puzzle: Puzzle) -> Text {
  "Grade: {puzzle.grade.name}. It takes {puzzle.steps.size} steps, and {puzzle.grade.needs}."
}

pub fn explain(board: Board, step: Step) -> Text {
  match step.deduction {
    :last_spot(unit, spot) => {
      dog = dog_names[board.yard_of(spot)]
      "Only one square is left in {unit_name(unit)}, so {dog} sits at {cell_name(spot)}."
    }
    :crowding(unit) => {
      cells = listed(step.crossed.map(cell_name), "or")
      them = if step.crossed.size == 1 { "it" } else { "them" }
      "A dog at {cells} would leave no room in {unit_name(unit)}, so cross {them} off."
    }
    :confinement(confinement) => {
      outer = confinement.outer
      those = if outer.indexes.size == 1 { "that" } else { "those" }
      "What's left of {group_name(confinement.inner)} lies in {group_name(outer)}, so cross off the rest of {those} {noun(outer)}."
    }
  }
}

// Returns the grade, the answer and the steps as plain text, to paste into a newsletter.
pub fn key_text(puzzle: Puzzle, seed: u64) -> Text {
  var text = "{title}: the key\n{caption(puzzle, seed)}\n{grade_line(puzzle)}\n\n"
  text.add("Each letter is a yard, and its dog is in brackets.\n\n{answer_grid(puzzle)}\n")
  text.add("{key_legend}\n\n")
  for at, step in puzzle.steps { text.add("{at + 1}. {explain(puzzle.board, step)}\n") }
  text
}

fn answer_grid(puzzle: Puzzle) -> Text {
  board = puzzle.board
  var grid = "  "
  for column in 0..board.side { grid.add("{column + 1}".pad_start(3)) }
  grid.add("\n")
  for row in 0..board.side {
    var line = "{row + 1} ".pad_start(3)
    for column in 0..board.side {
      cell = Cell { row, column }
      letter = yard_letter(board.yard_of(cell))
      line.add(if puzzle.dogs.has(cell) { "[{letter}]" } else { " {letter} " })
    }

    grid.add("{line.trim_end()}\n")
  }

  grid
}

fn cell_name(cell: Cell) -> Text { "r{cell.row + 1}c{cell.column + 1}" }

fn unit_name(unit: Unit) -> Text { group_name(Group { kind: unit.kind, indexes: [unit.index] }) }

// Returns words such as "rows 1 and 2" or "Cleo's yard".
fn group_name(group: Group) -> Text {
  match group.kind {
    :yard => "{listed(group.indexes.map(yard => "{dog_names[yard]}'s"), "and")} {noun(group)}"
    :row | :column => "{noun(group)} {listed(group.indexes.map(index => "{index + 1}"), "and")}"
  }
}

fn noun(group: Group) -> Text {
  if group.indexes.size == 1 { "{group.kind.name}" } else { "{group.kind.name}s" }
}

// Returns words such as "a, b and c".
fn listed(items: [Text], conjunction: Str) -> Text {
  require not items.is_empty()

  last = items.size - 1
  if last == 0 { items[0] } else { "{items[..last].join(", ")} {conjunction} {items[last]}" }
}
