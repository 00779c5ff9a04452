// Drops the ink that's too thin to print. This goes screen by screen, so a cell can lose one of its
// inks and keep another.
import ../grid { Grid }
import ../ink { InkSet, Position, has, no_ink }
import ../plate { Plate, inks_at, is_solid, keeps_solid_squares }
import ../square { Finest, Square }

part thin_ink_proof

// Whether this screen inks the whole of a square.
fn inks_square(plate: Plate, screen: Position, square: Square) -> Bool {
  every y in square.top..square.top + square.size {
    every x in square.left..square.left + square.size { has(inks_at(plate, x, y), screen) }
  }
}

// Whether this screen inks the whole of some square that has the cell in it.
fn is_broad(plate: Plate, screen: Position, x: Int, y: Int, size: Finest) -> Bool {
  any top in y - size + 1..y + 1 {
    any left in x - size + 1..x + 1 { inks_square(plate, screen, Square { left, top, size }) }
  }
}

pub spec fn has_no_thin_ink(plate: Plate, finest: Finest) -> Bool {
  every y in 0..plate.height() {
    every x in 0..plate.width {
      every screen in 0..16 {
        if has(plate.at(x, y), screen) { is_broad(plate, screen, x, y, finest) }
      }
    }
  }
}

pub fn drop(plate: Plate, finest: Finest) -> Plate {
  claim result.width == plate.width and result.height() == plate.height()
  claim has_no_thin_ink(result, finest)
  claim keeps_solid_squares(plate, result, finest)
  claim every y in 0..plate.height() {
    every x in 0..plate.width { ink.is_within(result.at(x, y), plate.at(x, y)) }
  }

  kept = Grid.new(plate.width, plate.height(), (x, y) => broad_inks(plate, x, y, finest))
  prove every y in 0..kept.height() {
    every x in 0..kept.width {
      every screen in 0..16 {
        if has(kept.at(x, y), screen) { is_broad(kept, screen, x, y, finest) }
      }
    }
  } by {
    stays_broad(plate, kept, screen, x, y, finest)
  }

  prove every top in 1 - finest..plate.height() {
    every left in 1 - finest..plate.width {
      (square, inks) = (Square { left, top, size: finest }, inks_at(plate, left, top))
      if is_solid(plate, inks, square) { is_solid(kept, inks, square) }
    }
  } by {
    stays_solid(plate, kept, inks_at(plate, left, top), Square { left, top, size: finest }, finest)
  }

  kept
}

// Whether these are just the cell's inks that are broad enough.
spec fn is_broad_part(inks: InkSet, plate: Plate, x: Int, y: Int, finest: Finest) -> Bool {
  every screen in 0..16 {
    has(inks, screen) == (has(plate.at(x, y), screen) and is_broad(plate, screen, x, y, finest))
  }
}

fn broad_inks(plate: Plate, x: Int, y: Int, finest: Finest) -> InkSet {
  claim is_broad_part(result, plate, x, y, finest)
  claim ink.is_within(result, plate.at(x, y))

  inks = plate.at(x, y)
  var kept = no_ink
  for screen in 0..16 {
    invariant every other in 0..16 {
      has(kept, other)
        == (other < screen and has(inks, other) and is_broad(plate, other, x, y, finest))
    }

    if has(inks, screen) and is_broad(plate, screen, x, y, finest) { kept |= ink.only(screen) }
  }

  kept
}
