// Solves a board as a person would, always taking the easiest deduction that gets somewhere. It
// sees only the yards, and never the hidden dogs.
import ./board { Board, Cell, Index, Kind, Unit, is_answer }
import ./deduction { Confinement, Deduction, Group, is_open_answer }
import ./key { can_be_followed, follows, is_left, places }

// A person can't be expected to spot a confinement of more units than this.
const max_group = 4

pub table Grade | rank: Int | needs: Str {
  easy          | 1         | "each looks at just one yard, row or column"
  medium        | 2         | "at least one asks where a dog would crowd out another"
  hard          | 3         | "at least one looks at several yards, rows or columns together"
}

pub fn grade_of(deduction: Deduction) -> Grade {
  match deduction {
    :last_spot(_, _) => :easy
    :crowding(_) => :medium
    :confinement(confinement) => if confinement.inner.indexes.size == 1 { :easy } else { :hard }
  }
}

pub data Step { deduction: Deduction, crossed: List<Cell> }

// How far the solver got. `open` is the cells that no step crossed off.
pub data Working { steps: List<Step>, open: List<Cell> }

// Returns the grade of the hardest step.
pub fn Working.grade(self) -> Grade {
  claim every step in @steps { grade_of(step.deduction).rank <= result.rank }
  claim @steps.is_empty() or any step in @steps { grade_of(step.deduction) == result }

  @steps.map(step => grade_of(step.deduction)).max_by(grade => grade.rank) else :easy
}

// Makes deductions that are no harder than `limit`, until there are none left.
pub fn solve(board: Board, limit: Grade) -> Working {
  // No answer is lost, and no step crosses off a dog of any answer.
  claim every dogs: [Cell] {
    if is_answer(board, dogs) { is_open_answer(board, result.open, dogs) }
  }

  claim every dogs: [Cell] {
    if is_answer(board, dogs) { spares(result.steps, dogs) }
  }

  claim can_be_followed(board, result.steps)

  // The open cells are those that no step crossed off.
  claim every cell: Cell { result.open.has(cell) == is_left(board, result.steps, cell) }

  // If they're an answer, each of its dogs has been placed.
  claim if is_answer(board, result.open) {
    every dog in result.open {
      any step in result.steps { places(step, dog) }
    }
  }

  var steps = List<Step>(), open = board.cells(), placed = List<Cell>()
  while easiest_deduction(board, open, placed, limit) is some(deduction) {
    invariant every dogs: [Cell] {
      if is_answer(board, dogs) { is_open_answer(board, open, dogs) and spares(steps, dogs) }
    }

    invariant every cell: Cell { open.has(cell) == is_left(board, steps, cell) }
    invariant every dog in placed {
      any step in steps { places(step, dog) }
    }

    invariant can_be_followed(board, steps)
    invariant are_settled(board, open, placed)

    crossed = deduction.crosses_off(board, open)
    if deduction is :last_spot(_, spot) {
      placed.push(spot)
    } else if crossed.is_empty() {
      panic("a deduction was chosen that gets nowhere")
    }

    prove follows(board, steps, Step { deduction, crossed }) by { cases deduction }
    open.retain(cell => not crossed.has(cell))
    steps.push(Step { deduction, crossed })
  }

  Working { steps, open }
}

pub spec fn spares(steps: [Step], dogs: [Cell]) -> Bool {
  every step in steps {
    every dog in dogs { not step.crossed.has(dog) }
  }
}

// Whether all that these dogs rule out has been crossed off.
spec fn are_settled(board: Board, open: [Cell], placed: [Cell]) -> Bool {
  every dog in placed {
    every cell in open { not board.clash(cell, dog) }
  }
}

// A unit whose dog hasn't been placed, and its open cells.
data Vacancy { unit: Unit, spots: List<Cell> }

spec fn lists_its_spots(board: Board, unsettled: [Cell], vacancy: Vacancy) -> Bool {
  vacancy.unit.index < board.side
    and vacancy.spots == unsettled.filter(cell => board.is_in(vacancy.unit, cell))
}

fn easiest_deduction(board: Board, open: [Cell], placed: [Cell], limit: Grade) -> Deduction? {
  claim if result is some(:last_spot(unit, spot)) and are_settled(board, open, placed) {
    unit.index < board.side
      and open.filter(cell => board.is_in(unit, cell)) == [spot]
      and not placed.has(spot)
  }

  // A dog that's alone in its row is never overlooked.
  claim if result is none and is_answer(board, open) {
    every dog in open { placed.has(dog) }
  }

  unsettled = open.filter(cell => not placed.has(cell))
  vacancies = find_vacancies(board, unsettled)
  if vacancies.first_where(vacancy => vacancy.spots.size == 1) is some(vacancy) {
    prove if are_settled(board, open, placed) {
      open.filter(cell => board.is_in(vacancy.unit, cell)) == vacancy.spots
    } by {
      unit_has_no_placed_dog(board, open, placed, vacancy.unit)
    }

    return :last_spot(vacancy.unit, vacancy.spots[0])
  }

  prove every dog in unsettled { not is_answer(board, open) } by {
    if is_answer(board, open) { alone_in_its_row(board, open, placed, dog) }
  }

  if find_confinement(board, vacancies, 1) is some(found) { return :confinement(found) }
  if limit is :easy { return none }
  if find_crowding(board, vacancies, unsettled) is some(unit) { return :crowding(unit) }
  if limit is :medium { return none }
  for size in 2..=max_group {
    if find_confinement(board, vacancies, size) is some(found) { return :confinement(found) }
  }

  none
}

// Leaving out the placed dogs makes no difference to a unit that has none.
proof fn unit_has_no_placed_dog(board: Board, open: [Cell], placed: [Cell], unit: Unit) {
  require every cell in open {
    if board.is_in(unit, cell) { not placed.has(cell) }
  }

  claim open.filter(cell => not placed.has(cell)).filter(cell => board.is_in(unit, cell))
    == open.filter(cell => board.is_in(unit, cell))

  if open.size > 0 {
    unit_has_no_placed_dog(board, open[..open.size - 1], placed, unit)
  }
}

// Once only an answer is left, the row of a dog that isn't placed yet has just one spot.
proof fn alone_in_its_row(board: Board, dogs: [Cell], placed: [Cell], dog: Cell) {
  require is_answer(board, dogs), dogs.has(dog), not placed.has(dog)
  claim dogs
      .filter(cell => not placed.has(cell))
      .filter(cell => board.is_in(Unit { kind: :row, index: dog.row }, cell)).size
    == 1

  unsettled = dogs.filter(cell => not placed.has(cell))
  in_row = unsettled.filter(cell => board.is_in(Unit { kind: :row, index: dog.row }, cell))
  prove dogs.all_distinct(cell => cell.row)
  prove unsettled.all_distinct(cell => cell.row)
  prove in_row.all_distinct(cell => cell.row)
  prove in_row.has(dog)
  prove if in_row.size > 1 { in_row[0].row == in_row[1].row }
}

// Returns the yards first, then the rows and then the columns.
fn find_vacancies(board: Board, unsettled: [Cell]) -> List<Vacancy> {
  claim every vacancy in result { lists_its_spots(board, unsettled, vacancy) }
  claim every cell in unsettled {
    any vacancy in result { vacancy.unit == Unit { kind: :row, index: cell.row } }
  }

  var vacancies = List<Vacancy>()
  for done, kind in Kind.all {
    invariant if Kind.all[..done].has(:row) {
      every cell in unsettled {
        any vacancy in vacancies { vacancy.unit == Unit { kind: :row, index: cell.row } }
      }
    }

    var units =
      List.filled_by(board.side, index => Vacancy { unit: Unit { kind, index }, spots: [] })
    for at, cell in unsettled {
      invariant every index, vacancy in units {
        vacancy.unit == Unit { kind, index } and lists_its_spots(board, unsettled[..at], vacancy)
      }

      invariant every earlier in unsettled[..at] { board.index_of(kind, earlier) < board.side }

      units[board.index_of(kind, cell)].spots.push(cell)
    }

    prove every cell in unsettled { units[board.index_of(kind, cell)].spots.has(cell) }
    units.retain(vacancy => not vacancy.spots.is_empty())
    vacancies.append(units)
  }

  vacancies
}

// Prefers the unit with the fewest open cells, as the easiest to see.
fn find_crowding(board: Board, vacancies: [Vacancy], unsettled: [Cell]) -> Unit? {
  var best: Unit? = none, fewest = Int.max_value()
  for vacancy in vacancies {
    if vacancy.spots.size < fewest
        and unsettled.any(cell => vacancy.spots.all(spot => board.clash(cell, spot))) {
      best = vacancy.unit
      fewest = vacancy.spots.size
    }
  }

  best
}

// A set of units of one kind, with a bit for each index.
type Indexes = u32

// Some units, and the units of another kind that their open cells lie in.
data Reach { inner: Indexes, outer: Indexes }

// Finds a confinement of `size` units that crosses something off.
fn find_confinement(board: Board, vacancies: [Vacancy], size: Int) -> Confinement? {
  for inner_kind in Kind.all {
    for outer_kind in Kind.all {
      if inner_kind == outer_kind { continue }
      var reaches = List<Reach>()
      for vacancy in vacancies {
        if vacancy.unit.kind == inner_kind { reaches.push(reach_of(board, vacancy, outer_kind)) }
      }

      if complete_group(reaches, 0, Reach { inner: 0, outer: 0 }, size) is some(found) {
        return Confinement {
          inner: group_of(inner_kind, found.inner),
          outer: group_of(outer_kind, found.outer),
        }
      }
    }
  }

  none
}

fn reach_of(board: Board, vacancy: Vacancy, outer_kind: Kind) -> Reach {
  var outer: Indexes = 0
  for spot in vacancy.spots { outer |= u32(1) << board.index_of(outer_kind, spot) }
  Reach { inner: u32(1) << vacancy.unit.index, outer }
}

// Adds units from `reaches[from..]` to `chosen`, until `size` units lie in `size` others that some
// further unit also reaches.
fn complete_group(reaches: [Reach], from: Size, chosen: Reach, size: Int) -> Reach? {
  if chosen.outer.count_ones() > size { return none }
  if chosen.inner.count_ones() == size {
    shuts_out =
      reaches.any(other => (other.inner & chosen.inner) == 0 and (other.outer & chosen.outer) != 0)
    return if shuts_out and chosen.outer.count_ones() == size { chosen } else { none }
  }

  for at in from..reaches.size {
    larger = Reach {
      inner: chosen.inner | reaches[at].inner,
      outer: chosen.outer | reaches[at].outer,
    }

    if complete_group(reaches, at + 1, larger, size) is some(found) { return found }
  }

  none
}

fn group_of(kind: Kind, set: Indexes) -> Group {
  var indexes = List<Index>()
  for index in 0..32 {
    if ((set >> index) & 1) == 1 { indexes.push(index) }
  }

  Group { kind, indexes }
}
