// Why dropping thin ink once is enough, and takes nothing from a solid square.
part of thin_ink

spec fn has_all_broad_ink(plate: Plate, kept: Plate, screen: Position, finest: Finest) -> Bool {
  every y in 0..plate.height() {
    every x in 0..plate.width {
      if has(plate.at(x, y), screen) and is_broad(plate, screen, x, y, finest) {
        has(inks_at(kept, x, y), screen)
      }
    }
  }
}

// The square that made a cell broad makes its other cells broad too, so all of it is kept.
proof fn stays_broad(plate: Plate, kept: Plate, screen: Position, x: Int, y: Int, finest: Finest) {
  require has_all_broad_ink(plate, kept, screen, finest) and is_broad(plate, screen, x, y, finest)
  claim is_broad(kept, screen, x, y, finest)

  prove every top in y - finest + 1..y + 1 {
    every left in x - finest + 1..x + 1 {
      square = Square { left, top, size: finest }
      if inks_square(plate, screen, square) { inks_square(kept, screen, square) }
    }
  } by {
    square_is_kept(plate, kept, screen, Square { left, top, size: finest }, finest)
  }
}

proof fn square_is_kept(
  plate: Plate,
  kept: Plate,
  screen: Position,
  square: Square,
  finest: Finest,
) {
  require has_all_broad_ink(plate, kept, screen, finest)
  require square.size == finest and inks_square(plate, screen, square)
  claim inks_square(kept, screen, square)
}

// Each ink of a solid square inks the whole of it, so each is broad.
proof fn stays_solid(plate: Plate, kept: Plate, inks: InkSet, square: Square, finest: Finest) {
  require kept.width == plate.width and kept.height() == plate.height()
  require every y in 0..plate.height() {
    every x in 0..plate.width { is_broad_part(kept.at(x, y), plate, x, y, finest) }
  }

  require -finest < square.left < plate.width and -finest < square.top < plate.height()
  require square.size == finest and is_solid(plate, inks, square)
  claim is_solid(kept, inks, square)

  prove every screen in 0..16 {
    if has(inks, screen) { inks_square(plate, screen, square) }
  }

  prove every y in square.top..square.top + finest {
    every x in square.left..square.left + finest {
      if plate.has(x, y) { kept.at(x, y) == inks }
    }
  } by {
    prove every screen in 0..16 {
      if has(inks, screen) { is_broad(plate, screen, x, y, finest) }
    }

    same_inks(kept.at(x, y), inks)
  }
}

proof fn same_inks(a: InkSet, b: InkSet) {
  require every screen in 0..16 { has(a, screen) == has(b, screen) }
  claim a == b
}
