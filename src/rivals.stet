// Searches for answers other than the intended one.
import ./board { Board, Cell, Index, Kind, Unit }
import ./deduction { open_in }

// Returns an answer among the `open` cells that has a dog on `stray`. It keeps the `intended` dogs
// where it can, so that the ones that differ show where the borders are too loose.
//
// It gives up after trying `patience` dogs, so none doesn't mean that there's no such answer.
pub fn find(
  board: Board,
  open: [Cell],
  intended: [Cell],
  stray: Cell,
  patience: Size,
) -> List<Cell>? {
  var search = Search { dogs: [], tries_left: patience }
  if not search.place(board, open, intended, stray) { return none }
  search.dogs.sorted_by(dog => dog.row)
}

type Search { dogs: List<Cell>, tries_left: Size }

// Adds `dog`, and then all the other dogs. If it can't, it returns false and adds none.
fn Search.place(edit self, board: Board, open: [Cell], intended: [Cell], dog: Cell) -> Bool {
  if @tries_left == 0 { return false }
  @tries_left -= 1
  @dogs.push(dog)
  if @dogs.size == board.side { return true }

  remaining = open.filter(cell => cell != dog and not board.clash(cell, dog))
  spots = open_in(board, remaining, tightest_unit(board, remaining, @dogs))
  for spot in spots.sorted_by(spot => not intended.has(spot)) {
    if @place(board, remaining, intended, spot) { return true }
  }

  _ = @dogs.pop()
  false
}

// Returns the unit with the fewest open cells, of those that have no dog yet.
fn tightest_unit(board: Board, open: [Cell], dogs: [Cell]) -> Unit {
  var tightest = Unit { kind: :row, index: 0 }, fewest = Int.max_value()
  for kind in Kind.all {
    var counts = List.filled(board.side, 0)
    for cell in open { counts[board.index_of(kind, cell)] += 1 }
    for index, count in counts {
      unit = Unit { kind, index }
      if count < fewest and not dogs.any(dog => board.is_in(unit, dog)) {
        tightest = unit
        fewest = count
      }
    }
  }

  tightest
}
