// Puts a puzzle's key into words. Rows and columns are counted from 1 here.
import ./board { Board, Cell, Index, Kind, Unit, max_side }
import ./deduction { Group }
import ./puzzle { Puzzle }
import ./solver { Step }

pub const title = "Dogs Avoiding Eye Contact"

// The dogs that a key speaks of. The first name that's listed has yard A, and so on, and any yards
// after the last have no name.
pub type Cast = invented | listed(List<Text>)

pub fn key_legend(cast: Cast = :invented) -> Text {
  letters = match cast {
    :invented => "Archie's yard is marked A, and so on."
    :listed(_) => "Each yard is marked with its letter."
  }

  "{letters} r2c5 means row 2, column 5. Whenever you place a dog, cross off the rest of its row, column and yard, and the squares that touch it."
}

// Each yard belongs to the invented dog whose name starts with its letter.
const dog_names: [Str; max_side] = [
  "Archie", "Biscuit", "Cleo", "Daisy", "Echo", "Fig", "Ginger", "Hazel", "Iggy", "Juno", "Koda",
  "Luna", "Maple", "Noodle", "Olive", "Pepper", "Quincy", "Rosie", "Scout", "Teddy", "Uma",
  "Violet", "Waffle", "Xena", "Yoshi", "Ziggy",
]

pub fn yard_letter(yard: Index) -> Str { dog_names[yard][..1] }

// Says all that's needed to make the puzzle again.
pub fn caption(puzzle: Puzzle, seed: u64) -> Text {
  "{puzzle.board.side} by {puzzle.board.side}, {puzzle.grade.name}, no. {seed}"
}

// Says the same, for a file's name.
pub fn file_label(puzzle: Puzzle, seed: u64) -> Text {
  "{puzzle.board.side}x{puzzle.board.side}-{puzzle.grade.name}-{seed}"
}

pub fn grade_line(puzzle: Puzzle) -> Text {
  "Grade: {puzzle.grade.name}. It takes {puzzle.steps.size} steps, and {puzzle.grade.needs}."
}

pub fn explain(board: Board, step: Step, cast: Cast = :invented) -> Text {
  match step.deduction {
    :last_spot(unit, spot) => {
      dog = dog_name(board.yard_of(spot), cast)
      "Only one square is left in {unit_name(unit, cast)}, so {dog} sits at {cell_name(spot)}."
    }
    :crowding(unit) => {
      cells = listed(step.crossed.map(cell_name), "or")
      them = if step.crossed.size == 1 { "it" } else { "them" }
      "A dog at {cells} would leave no room in {unit_name(unit, cast)}, so cross {them} off."
    }
    :confinement(confinement) => {
      outer = confinement.outer
      those = if outer.indexes.size == 1 { "that" } else { "those" }
      "What's left of {group_name(confinement.inner, cast)} lies in {group_name(outer, cast)}, so cross off the rest of {those} {noun(outer)}."
    }
  }
}

// Returns the grade, the answer and the steps as plain text, to paste into a newsletter.
pub fn key_text(puzzle: Puzzle, seed: u64, cast: Cast = :invented) -> Text {
  var text = "{title}: the key\n{caption(puzzle, seed)}\n{grade_line(puzzle)}\n\n"
  text.add("Each letter is a yard, and its dog is in brackets.\n\n{answer_grid(puzzle)}\n")
  text.add("{key_legend(cast)}\n\n")
  for at, step in puzzle.steps { text.add("{at + 1}. {explain(puzzle.board, step, cast)}\n") }
  text
}

fn answer_grid(puzzle: Puzzle) -> Text {
  board = puzzle.board
  var grid = "  "
  for column in 0..board.side { grid.add("{column + 1}".pad_start(3)) }
  grid.add("\n")
  for row in 0..board.side {
    var line = "{row + 1} ".pad_start(3)
    for column in 0..board.side {
      cell = Cell { row, column }
      letter = yard_letter(board.yard_of(cell))
      line.add(if puzzle.dogs.has(cell) { "[{letter}]" } else { " {letter} " })
    }

    grid.add("{line.trim_end()}\n")
  }

  grid
}

fn cell_name(cell: Cell) -> Text { "r{cell.row + 1}c{cell.column + 1}" }

fn dog_name(yard: Index, cast: Cast) -> Text {
  match cast {
    :invented => dog_names[yard]
    :listed(names) => names.get(yard) else "a dog"
  }
}

fn unit_name(unit: Unit, cast: Cast) -> Text {
  group_name(Group { kind: unit.kind, indexes: [unit.index] }, cast)
}

// Returns words such as "rows 1 and 2", "Cleo's yard" or "yards A (Bella) and F".
fn group_name(group: Group, cast: Cast) -> Text {
  match (group.kind, cast) {
    (:yard, :invented) =>
      "{listed(group.indexes.map(yard => "{dog_names[yard]}'s"), "and")} {noun(group)}"
    (:yard, :listed(names)) =>
      "{noun(group)} {listed(group.indexes.map(yard => letter_and_name(yard, names)), "and")}"
    (:row | :column, _) =>
      "{noun(group)} {listed(group.indexes.map(index => "{index + 1}"), "and")}"
  }
}

// The letter always comes too, since two dogs may have the same name.
fn letter_and_name(yard: Index, names: [Text]) -> Text {
  if names.get(yard) is some(name) { "{yard_letter(yard)} ({name})" } else { yard_letter(yard) }
}

fn noun(group: Group) -> Text {
  if group.indexes.size == 1 { "{group.kind.name}" } else { "{group.kind.name}s" }
}

// Returns words such as "a, b and c".
fn listed(items: [Text], conjunction: Str) -> Text {
  require not items.is_empty()

  last = items.size - 1
  if last == 0 { items[0] } else { "{items[..last].join(", ")} {conjunction} {items[last]}" }
}
