import ./samples { at, drawn }

fn crossed(rows: Str, deduction: Deduction) -> List<Cell> {
  board = drawn(rows)
  deduction.crosses_off(board, board.cells())
}

fn yards_in_rows(yards: [Index], rows: [Index]) -> Deduction {
  :confinement(Confinement {
    inner: Group { kind: :yard, indexes: copy yards },
    outer: Group { kind: :row, indexes: copy rows },
  })
}

const yard_a = Unit { kind: :yard, index: 0 }

test "a dog rules out its row, its column and the cells that touch it" {
  expect crossed("BABB BBBB CCCC DDDD", :last_spot(yard_a, at(0, 1)))
    == [at(0, 0), at(0, 2), at(0, 3), at(1, 0), at(1, 1), at(1, 2), at(2, 1), at(3, 1)]
}

test "no dog can go where it would leave a yard no room" {
  expect crossed("AABB ABBB CCCC DDDD", :crowding(yard_a)) == [at(1, 1)]
  expect crossed("AAAB ABBB CCCC DDDD", :crowding(yard_a)) == [at(1, 1)]
  expect crossed("AABB BBBB CCCC DDDD", :crowding(yard_a))
    == [at(0, 2), at(0, 3), at(1, 0), at(1, 1)]
}

test "yards that lie in as many rows use those rows up" {
  expect crossed("AAAB BBBB CCCC DDDD", yards_in_rows([0], [0])) == [at(0, 3)]
  expect crossed("AABC ABBC CCCC DDDD", yards_in_rows([0, 1], [0, 1])) == [at(0, 3), at(1, 3)]
}

test "a deduction that isn't true crosses off nothing" {
  rows = "AABC ABBC CCCC DDDD"
  expect crossed(rows, :last_spot(yard_a, at(0, 0))).is_empty()
  expect crossed(rows, :crowding(Unit { kind: :row, index: 4 })).is_empty()
  expect crossed(rows, yards_in_rows([0], [0])).is_empty()
  expect crossed(rows, yards_in_rows([0], [0, 1])).is_empty()
  expect crossed(rows, yards_in_rows([0, 0], [0, 1])).is_empty()
  expect crossed(rows, yards_in_rows([0, 4], [0, 1])).is_empty()
}
