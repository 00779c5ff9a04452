// Why dropping thin ink once is enough.
part of cleaning

spec fn has_all_broad_ink(plate: Plate, kept: Plate, screen: Position, finest: Finest) -> Bool {
  every y in 0..plate.height() {
    every x in 0..plate.width {
      if has(plate.at(x, y), screen) and is_broad(plate, screen, x, y, finest) {
        has(inks_at(kept, x, y), screen)
      }
    }
  }
}

// The square that made a cell broad makes its other cells broad too, so all of it is kept.
proof fn stays_broad(plate: Plate, kept: Plate, screen: Position, x: Int, y: Int, finest: Finest) {
  require has_all_broad_ink(plate, kept, screen, finest) and is_broad(plate, screen, x, y, finest)
  claim is_broad(kept, screen, x, y, finest)

  prove every top in y - finest + 1..y + 1 {
    every left in x - finest + 1..x + 1 {
      if inks_square(plate, screen, left, top, finest) {
        inks_square(kept, screen, left, top, finest)
      }
    }
  } by {
    square_is_kept(plate, kept, screen, left, top, finest)
  }
}

proof fn square_is_kept(
  plate: Plate,
  kept: Plate,
  screen: Position,
  left: Int,
  top: Int,
  finest: Finest,
) {
  require has_all_broad_ink(plate, kept, screen, finest)
    and inks_square(plate, screen, left, top, finest)
  claim inks_square(kept, screen, left, top, finest)
}
