// The kinds of reasoning that a key may use, and the cells that each one crosses off.
//
// `open` is the cells that haven't been crossed off yet, including those that have dogs.
import ./board { Board, Cell, Index, Kind, Unit, every_unit_has_one_dog, is_answer }

pub type Deduction =
  | last_spot(Unit, Cell)  // The unit has one open cell, so that's where its dog is.
  | crowding(Unit)         // A dog can't go where it would rule out all of the unit's open cells.
  | confinement(Confinement)

// Some yards, rows or columns, all of one kind.
pub data Group { kind: Kind, indexes: List<Index> }

// The open cells of `inner` all lie in `outer`, which has just as many units. So the dogs of
// `inner` use up `outer`, and its other cells can't have one.
pub data Confinement { inner: Group, outer: Group }

pub fn Group.has(self, board: Board, cell: Cell) -> Bool {
  @indexes.has(board.index_of(@kind, cell))
}

// Whether these dogs are an answer that crossing off hasn't ruled out.
pub spec fn is_open_answer(board: Board, open: [Cell], dogs: [Cell]) -> Bool {
  is_answer(board, dogs) and every dog in dogs { open.has(dog) }
}

// Returns the open cells that the deduction rules out, which is none of them if what it says about
// the board isn't true. So a mistake in finding deductions can't lead to a wrong answer.
pub fn Deduction.crosses_off(self, board: Board, open: [Cell]) -> List<Cell> {
  claim every dogs: [Cell] {
    if is_open_answer(board, open, dogs) {
      every dog in dogs { not result.has(dog) }
    }
  }

  match self {
    :last_spot(unit, spot) => if open_in(board, open, unit) == [spot] {
      crowded_out(board, open, unit)
    } else {
      []
    }
    :crowding(unit) => crowded_out(board, open, unit)
    :confinement(confinement) => shut_out(board, open, confinement)
  }
}

pub fn open_in(board: Board, open: [Cell], unit: Unit) -> List<Cell> {
  open.filter(cell => board.is_in(unit, cell))
}

fn crowded_out(board: Board, open: [Cell], unit: Unit) -> List<Cell> {
  claim every dogs: [Cell] {
    if is_open_answer(board, open, dogs) {
      every dog in dogs { not result.has(dog) }
    }
  }

  if unit.index >= board.side { return [] }
  spots = open_in(board, open, unit)
  prove every dogs: [Cell] {
    if is_open_answer(board, open, dogs) {
      spots.has(dog_of(board, dogs, unit)) and dogs.has(dog_of(board, dogs, unit))
    }
  }

  open.filter(cell => spots.all(spot => board.clash(cell, spot)))
}

fn shut_out(board: Board, open: [Cell], confinement: Confinement) -> List<Cell> {
  claim every dogs: [Cell] {
    if is_open_answer(board, open, dogs) {
      every dog in dogs { not result.has(dog) }
    }
  }

  inner = confinement.inner
  outer = confinement.outer
  if inner.indexes.size != outer.indexes.size or not inner.is_on(board) { return [] }
  if open.any(cell => inner.has(board, cell) and not outer.has(board, cell)) { return [] }

  prove every dogs: [Cell] {
    if is_open_answer(board, open, dogs) {
      every dog in dogs {
        if outer.has(board, dog) { inner.has(board, dog) }
      }
    }
  } by {
    inner_dogs_fill_outer(board, dogs, inner, outer)
  }

  open.filter(cell => outer.has(board, cell) and not inner.has(board, cell))
}

// Whether the group's units are all different, and all on the board.
fn Group.is_on(self, board: Board) -> Bool {
  claim result
    == (@indexes.all_distinct(index => index) and every index in @indexes { index < board.side })

  for i, index in @indexes {
    if index >= board.side or @indexes[..i].has(index) { return false }
  }

  true
}

spec fn dog_of(board: Board, dogs: [Cell], unit: Unit) -> Cell {
  claim if is_answer(board, dogs) and unit.index < board.side {
    dogs.has(result) and board.is_in(unit, result)
  } by {
    every_unit_has_one_dog(board, dogs, unit)
  }

  dogs.first_where(dog => board.is_in(unit, dog)) else Cell { row: 0, column: 0 }
}

proof fn inner_dogs_fill_outer(board: Board, dogs: [Cell], inner: Group, outer: Group) {
  require is_answer(board, dogs), inner.indexes.size == outer.indexes.size
  require inner.indexes.all_distinct(index => index),
    every index in inner.indexes { index < board.side }
  require every dog in dogs {
    if inner.has(board, dog) { outer.has(board, dog) }
  }

  claim every dog in dogs {
    if outer.has(board, dog) { inner.has(board, dog) }
  }

  pigeonhole(
    inner.indexes,
    index => board.index_of(outer.kind, dog_of(board, dogs, Unit { kind: inner.kind, index })),
    outer.indexes,
  )
}
