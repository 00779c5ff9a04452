// Widens the line color until it's broad enough to print, so that cleaning leaves it alone.
import ./color { Rgb }
import ./design { Cell, Design }
import ./square { Finest, Square }

pub fn thicken(design: Design, line: Rgb, size: Finest) -> Design {
  claim only_adds_line(design, result, line)
  claim is_thick_where_there_is_room(design, result, line, size)

  // Filling a square would sway the choice of the next, so they're all chosen first.
  var squares = List<Square>()
  for y in 0..design.height() {
    for x in 0..design.width {
      invariant are_chosen_up_to(x, y, squares, design, line, size)

      if design.at(x, y).wanted() == line
          and best_square(design, line, x, y, size) is some(square) {
        squares.push(square)
      }
    }
  }

  var thick = design
  for at, square in squares {
    invariant every done in squares[..at] { is_all(line, thick, done) }

    fill(edit thick, square, line)
  }

  thick
}

// Whether the only cells to change are unprotected ones that have become the line color.
pub spec fn only_adds_line(before: Design, after: Design, line: Rgb?) -> Bool {
  after.width == before.width
    and after.height() == before.height()
    and every y in 0..before.height() {
      every x in 0..before.width {
        after.at(x, y) == before.at(x, y)
          or (line is not none
            and not before.at(x, y).is_protected
            and after.at(x, y) == Cell { paint: line })
      }
    }
}

// Whether each cell of the line color that has room has ended up in a whole square of that color.
pub spec fn is_thick_where_there_is_room(
  before: Design,
  after: Design,
  line: Rgb,
  size: Finest,
) -> Bool {
  every y in 0..before.height() {
    every x in 0..before.width {
      if before.at(x, y).wanted() == line and has_room(before, x, y, size) {
        any top in y - size + 1..y + 1 {
          any left in x - size + 1..x + 1 { is_all(line, after, Square { left, top, size }) }
        }
      }
    }
  }
}

pub spec fn is_all(color: Rgb, design: Design, square: Square) -> Bool {
  every y in square.top..square.top + square.size {
    every x in square.left..square.left + square.size {
      design.has(x, y) and design.at(x, y).wanted() == color
    }
  }
}

// Whether the squares are all open, and take in each line cell before this one that has room.
spec fn are_chosen_up_to(
  column: Int,
  row: Int,
  squares: [Square],
  design: Design,
  line: Rgb,
  size: Finest,
) -> Bool {
  (every square in squares { square.size == size and is_open(design, square) })
    and every y in 0..design.height() {
      every x in 0..design.width {
        if (y < row or (y == row and x < column))
            and design.at(x, y).wanted() == line
            and has_room(design, x, y, size) {
          any square in squares { square.has(x, y) }
        }
      }
    }
}

// Whether a cell is in some square of this size that's inside the design, and has no protected
// cell.
pub fn has_room(design: Design, x: Int, y: Int, size: Finest) -> Bool {
  any top in y - size + 1..y + 1 {
    any left in x - size + 1..x + 1 { is_open(design, Square { left, top, size }) }
  }
}

fn is_open(design: Design, square: Square) -> Bool {
  every y in square.top..square.top + square.size {
    every x in square.left..square.left + square.size {
      design.has(x, y) and not design.at(x, y).is_protected
    }
  }
}

// The open square round a cell that has the most line color. A tie goes to the topmost, and then to
// the leftmost.
fn best_square(design: Design, line: Rgb, x: Int, y: Int, size: Finest) -> Square? {
  claim (result is none) == not has_room(design, x, y, size)
  claim if result is some(square) {
    square.size == size and square.has(x, y) and is_open(design, square)
  }

  var best: Square? = none, most = 0
  for top in y - size + 1..y + 1 {
    for left in x - size + 1..x + 1 {
      square = Square { left, top, size }
      if not is_open(design, square) { continue }
      cells = cells_of(line, design, square)
      if best is none or cells > most { (best, most) = (square, cells) }
    }
  }

  best
}

fn cells_of(line: Rgb, design: Design, square: Square) -> Int {
  var found = 0
  for y in square.top..square.top + square.size {
    for x in square.left..square.left + square.size {
      if design.at(x, y).paint == line { found += 1 }
    }
  }

  found
}

fn fill(edit design: Design, square: Square, line: Rgb) {
  claim design.width == old design.width and design.height() == old design.height()
  claim every y in 0..design.height() {
    every x in 0..design.width {
      design.at(x, y) == if square.has(x, y) { Cell { paint: line } } else { (old design).at(x, y) }
    }
  }

  for y in square.top..square.top + square.size {
    for x in square.left..square.left + square.size { design.set(x, y, Cell { paint: line }) }
  }
}
