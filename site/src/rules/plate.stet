// Which inks land where, for all the screens at once.
import ./grid { Grid, Point }
import ./ink { InkSet, Position, has, no_ink }
import ./square { Finest, Square }

pub type Plate = Grid<InkSet>

// There's bare paper all round a plate.
pub fn inks_at(plate: Plate, x: Int, y: Int) -> InkSet {
  if plate.has(x, y) { plate.at(x, y) } else { no_ink }
}

pub fn inks_at_cell(plate: Plate, cell: Point) -> InkSet { inks_at(plate, cell.x, cell.y) }

// Whether all of a square has just these inks.
pub spec fn is_solid(plate: Plate, inks: InkSet, square: Square) -> Bool {
  every y in square.top..square.top + square.size {
    every x in square.left..square.left + square.size { inks_at(plate, x, y) == inks }
  }
}

// Whether every square of this size that's all one mix of inks, or all bare paper, stays that way.
pub spec fn keeps_solid_squares(before: Plate, after: Plate, size: Finest) -> Bool {
  every top in 1 - size..before.height() {
    every left in 1 - size..before.width {
      (square, inks) = (Square { left, top, size }, inks_at(before, left, top))
      if is_solid(before, inks, square) { is_solid(after, inks, square) }
    }
  }
}

// Whether this ink lands anywhere.
pub spec fn uses(plate: Plate, position: Position) -> Bool {
  any y in 0..plate.height() {
    any x in 0..plate.width { has(plate.at(x, y), position) }
  }
}

// The inks that need a screen.
pub fn inks_used(plate: Plate) -> InkSet {
  claim every position in 0..16 { has(result, position) == uses(plate, position) }

  var used = no_ink
  for row in plate.rows {
    for inks in row { used |= inks }
  }

  used
}

// Whether each of these inks lands somewhere.
pub spec fn uses_all(plate: Plate, inks: InkSet) -> Bool {
  every position in 0..16 {
    if has(inks, position) { uses(plate, position) }
  }
}

// Whether every ink on `after` is somewhere on `before`.
pub spec fn adds_no_ink(before: Plate, after: Plate) -> Bool {
  every y in 0..after.height() {
    every x in 0..after.width { uses_all(before, after.at(x, y)) }
  }
}

// Whether this ink lands no further than `reach` from a cell, across and down.
pub spec fn uses_near(plate: Plate, position: Position, x: Int, y: Int, reach: Int) -> Bool {
  any row in y - reach..y + reach + 1 {
    any column in x - reach..x + reach + 1 { has(inks_at(plate, column, row), position) }
  }
}

// Whether every ink of each cell of `after` is within reach of that cell on `before`.
pub spec fn keeps_ink_near(before: Plate, after: Plate, reach: Int) -> Bool {
  every y in 0..after.height() {
    every x in 0..after.width {
      every position in 0..16 {
        if has(after.at(x, y), position) { uses_near(before, position, x, y, reach) }
      }
    }
  }
}

// Whether each cell has only inks that the same cell of `allowed` has.
pub spec fn stays_within(plate: Plate, allowed: Plate) -> Bool {
  plate.width == allowed.width
    and plate.height() == allowed.height()
    and every y in 0..plate.height() {
      every x in 0..plate.width { ink.is_within(plate.at(x, y), allowed.at(x, y)) }
    }
}

// Gives each cell all the inks that are within reach of it.
pub fn inks_nearby(plate: Plate, reach: Size) -> Plate {
  claim stays_within(plate, result) and keeps_ink_near(plate, result, reach)
  claim every y in 0..plate.height() {
    every x in 0..plate.width {
      every position in 0..16 {
        if uses_near(plate, position, x, y, reach) { has(result.at(x, y), position) }
      }
    }
  }

  across = Grid.new(
    plate.width,
    plate.height(),
    (x, y) => union_of(x - reach, x + reach, column => inks_at(plate, column, y)),
  )
  Grid.new(
    plate.width,
    plate.height(),
    (x, y) => union_of(y - reach, y + reach, row => inks_at(across, x, row)),
  )
}

fn union_of(first: Int, last: Int, inks_of: fn(Int) -> InkSet) -> InkSet {
  claim every position in 0..16 {
    has(result, position) == any at in first..last + 1 { has(inks_of(at), position) }
  }

  var found = no_ink
  for at in first..=last { found |= inks_of(at) }

  found
}
