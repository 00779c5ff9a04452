// Why no speck is in a solid square: it would take in a whole row of that, and so be too wide.
part of specks

proof fn speck_is_in_no_solid_square(
  mix: InkSet,
  cell: Point,
  plate: Plate,
  design: Design,
  square: Square,
  finest: Finest,
) {
  require plate.has(cell.x, cell.y)
  require square.size == finest and square.has(cell.x, cell.y)
  require is_solid(plate, inks_at_cell(plate, cell), square)
  claim every speck: List<Point> {
    not (speck.has(cell) and is_speck_in(mix, speck, plate, design, finest))
  } by {
    if speck.has(cell) and is_speck_in(mix, speck, plate, design, finest) {
      speck_runs_to(square.left, cell, mix, speck, plate, design, finest)
      speck_runs_to(square.left + finest - 1, cell, mix, speck, plate, design, finest)
    }
  }
}

proof fn speck_runs_to(
  end: Int,
  cell: Point,
  round: InkSet,
  speck: [Point],
  plate: Plate,
  design: Design,
  finest: Finest,
) {
  require speck.has(cell) and is_speck_in(round, speck, plate, design, finest)
  require every x in min(cell.x, end)..max(cell.x, end) + 1 {
    inks_at(plate, x, cell.y) == inks_at_cell(plate, cell)
  }

  claim speck.has(Point { x: end, y: cell.y })
  decreases (end - cell.x).abs()

  if end < cell.x {
    speck_runs_to(end + 1, cell, round, speck, plate, design, finest)
  }

  if end > cell.x {
    speck_runs_to(end - 1, cell, round, speck, plate, design, finest)
  }
}

// Whether each speck has taken the mix round it, and nothing else has changed.
spec fn is_absorbed_from(plate: Plate, after: Plate, design: Design, finest: Finest) -> Bool {
  after.width == plate.width and after.height() == plate.height() and every y in 0..plate.height() {
    every x in 0..plate.width {
      (cell, given) = (Point { x, y }, after.at(x, y))
      (given == plate.at(x, y) or takes(given, cell, plate, design, finest)) and every mix: InkSet {
        if takes(mix, cell, plate, design, finest) { given == mix }
      }
    }
  }
}

proof fn absorbing_keeps_squares(plate: Plate, after: Plate, design: Design, finest: Finest) {
  require is_absorbed_from(plate, after, design, finest)
  claim keeps_speckled_squares(plate, after, design, finest)
  claim keeps_solid_squares(plate, after, finest)

  prove every top in 1 - finest..plate.height() {
    every left in 1 - finest..plate.width {
      if is_solid(plate, inks_at(plate, left, top), Square { left, top, size: finest }) {
        every y in top..top + finest {
          every x in left..left + finest { inks_at(after, x, y) == inks_at(plate, x, y) }
        }
      }
    }
  } by {
    prove every y in top..top + finest {
      every x in left..left + finest { inks_at(after, x, y) == inks_at(plate, x, y) }
    } by {
      if plate.has(x, y) {
        speck_is_in_no_solid_square(
          inks_at(after, x, y),
          Point { x, y },
          plate,
          design,
          Square { left, top, size: finest },
          finest,
        )
      }
    }
  }
}
