// Widens the line color until it's broad enough to print, so that cleaning leaves it alone.
import ./cleaning { Finest }
import ./color { Rgb }
import ./design { Cell, Design }

data Square { left: Int, top: Int, size: Finest }

pub fn thicken(design: Design, line: Rgb, size: Finest) -> Design {
  // Filling a square would sway the choice of the next, so they're all chosen first.
  var squares = List<Square>()
  for y in 0..design.height() {
    for x in 0..design.width {
      if design.at(x, y).wanted() == line
          and best_square(design, line, x, y, size) is some(square) {
        squares.push(square)
      }
    }
  }

  var thick = design
  for square in squares { fill(edit thick, square, line) }

  thick
}

// Whether a cell is in some square of this size that's inside the design, and has no protected
// cell.
pub fn has_room(design: Design, x: Int, y: Int, size: Finest) -> Bool {
  any top in y - size + 1..y + 1 {
    any left in x - size + 1..x + 1 { is_open(design, Square { left, top, size }) }
  }
}

fn is_open(design: Design, square: Square) -> Bool {
  every y in square.top..square.top + square.size {
    every x in square.left..square.left + square.size {
      design.has(x, y) and not design.at(x, y).is_protected
    }
  }
}

// The open square round a cell that has the most line color. A tie goes to the topmost, and then to
// the leftmost.
fn best_square(design: Design, line: Rgb, x: Int, y: Int, size: Finest) -> Square? {
  var best: Square? = none, most = 0
  for top in y - size + 1..y + 1 {
    for left in x - size + 1..x + 1 {
      square = Square { left, top, size }
      if not is_open(design, square) { continue }
      cells = cells_of(line, design, square)
      if best is none or cells > most { (best, most) = (square, cells) }
    }
  }

  best
}

fn cells_of(line: Rgb, design: Design, square: Square) -> Int {
  var found = 0
  for y in square.top..square.top + square.size {
    for x in square.left..square.left + square.size {
      if design.at(x, y).paint == line { found += 1 }
    }
  }

  found
}

fn fill(edit design: Design, square: Square, line: Rgb) {
  for y in square.top..square.top + square.size {
    for x in square.left..square.left + square.size { design.set(x, y, Cell { paint: line }) }
  }
}
