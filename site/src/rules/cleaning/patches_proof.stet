// Why joining leaves broad patches alone: their cells are settled first, and a square is only
// filled with the color that its settled cells already have.
part of patches

// Whether every settled cell in the square has this color.
spec fn agrees(settled: Settled, square: Square, inks: InkSet) -> Bool {
  every y in square.top..square.top + square.size {
    every x in square.left..square.left + square.size {
      if settled.has(x, y) and settled.at(x, y) is not none { settled.at(x, y) == inks }
    }
  }
}

spec fn stays_settled(before: Settled, after: Settled) -> Bool {
  after.width == before.width
    and after.height() == before.height()
    and every y in 0..before.height() {
      every x in 0..before.width {
        if before.at(x, y) is not none { after.at(x, y) == before.at(x, y) }
      }
    }
}

spec fn is_settled_within(nearby: Plate, settled: Settled) -> Bool {
  every y in 0..settled.height() {
    every x in 0..settled.width {
      if settled.at(x, y) is some(inks) { ink.is_within(inks, nearby.at(x, y)) }
    }
  }
}

proof fn broad_cells_make_squares(before: Plate, after: Plate, size: Finest) {
  require after.width == before.width and after.height() == before.height()
  require every y in 0..before.height() {
    every x in 0..before.width {
      if is_in_broad_patch(before, x, y, size) { after.at(x, y) == before.at(x, y) }
    }
  }

  claim keeps_solid_squares(before, after, size)
}
