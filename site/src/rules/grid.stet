// The floodplain is a rectangle of square cells, numbered in rows from the top left. A grown hippo
// is about three cells long.

pub const columns = 160
pub const rows = 100
pub const cell_count = columns * rows

pub type Cell = Int where 0 <= it < cell_count

// A number of cells across or down, either way.
pub type Span = Int where -columns <= it <= columns
pub data Offset { x: Span, y: Span }

pub const neighbors: List<Offset> = square(1).filter(offset => offset.length_squared() > 0)

pub fn column(cell: Cell) -> Span { cell % columns }

pub fn row(cell: Cell) -> Span { cell / columns }

pub fn cell_at(x: Int, y: Int) -> Cell? {
  if 0 <= x < columns and 0 <= y < rows { y * columns + x } else { none }
}

// This is none past the edge of the plain.
pub fn shifted(cell: Cell, offset: Offset) -> Cell? {
  claim if result is some(other) { distance_squared(other, cell) == offset.length_squared() }

  cell_at(column(cell) + offset.x, row(cell) + offset.y)
}

pub fn neighbors_of(cell: Cell) -> List<Cell> {
  neighbors.filter_map(offset => shifted(cell, offset))
}

pub fn distance_squared(a: Cell, b: Cell) -> Int {
  Offset { x: column(a) - column(b), y: row(a) - row(b) }.length_squared()
}

pub fn are_neighbors(a: Cell, b: Cell) -> Bool {
  a != b and (column(a) - column(b)).abs() <= 1 and (row(a) - row(b)).abs() <= 1
}

pub fn Offset.length_squared(self) -> Int { @x * @x + @y * @y }

// The offsets of a round patch. A radius of 1 gives a cell and its eight neighbors.
pub fn disc(radius: Span) -> List<Offset> {
  claim every offset: Offset {
    if radius >= 0 and offset.length_squared() <= radius * radius + radius { result.has(offset) }
  }

  square(radius).filter(offset => offset.length_squared() <= radius * radius + radius)
}

// The cells of a round patch, as far as they're on the plain.
pub fn around(center: Cell, radius: Span) -> List<Cell> {
  claim if radius >= 0 {
    every cell: Cell {
      result.has(cell) == (distance_squared(cell, center) <= radius * radius + radius)
    }
  }

  prove every cell: Cell {
    offset = Offset { x: column(cell) - column(center), y: row(cell) - row(center) }
    shifted(center, offset) == cell
  }

  disc(radius).filter_map(offset => shifted(center, offset))
}

pub fn all_cells() -> List<Cell> { List.filled_by(cell_count, cell => cell) }

// The rim of a disc, in order round it.
pub fn ring(radius: Span) -> List<Offset> {
  rim = disc(radius).filter(offset => offset.length_squared() > radius * radius - radius)
  rim.sorted_by(offset => F32(offset.y).atan2(F32(offset.x)))
}

fn square(radius: Span) -> List<Offset> {
  claim every offset: Offset {
    if offset.x.abs() <= radius and offset.y.abs() <= radius { result.has(offset) }
  }

  var offsets = List<Offset>()
  for y in -radius..=radius {
    for x in -radius..=radius {
      invariant every offset: Offset {
        is_done = offset.y < y or (offset.y == y and offset.x < x)
        if offset.x.abs() <= radius and -radius <= offset.y and is_done { offsets.has(offset) }
      }

      offsets.push(Offset { x, y })
    }
  }

  offsets
}
