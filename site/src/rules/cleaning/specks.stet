// A speck is a patch of one mix, or of unprotected paper, that's narrower than the finest detail
// both ways. One that has a single mix of ink all round it takes that mix, so that it can't make
// the shape that it's in look too fine.
import ../cleaning { keeps_ink_in_reach }
import ../design { Design }
import ../grid { Grid, Point }
import ../ink { InkSet, no_ink }
import ../plate { Plate, inks_at, is_solid, keeps_ink_near, keeps_solid_squares, inks_at_cell }
import ../square { Finest, Square }

part specks_proof

// Whether these cells are a speck, and every cell round them has the mix `round`. Beyond the
// design's edge there's paper, so a speck at the edge has no such mix.
spec fn is_speck_in(
  round: InkSet,
  speck: [Point],
  plate: Plate,
  design: Design,
  finest: Finest,
) -> Bool {
  round != no_ink and is_small_and_plain(speck, plate, design, finest) and every cell in speck {
    inks_at_cell(plate, cell) != round and is_ringed(cell, speck, round, plate)
  }
}

// Whether these are unprotected cells of one mix, narrower than the finest detail both ways.
spec fn is_small_and_plain(cells: [Point], plate: Plate, design: Design, finest: Finest) -> Bool {
  every cell in cells {
    plate.has(cell.x, cell.y) and not is_protected_cell(cell, design) and every other in cells {
      inks_at_cell(plate, other) == inks_at_cell(plate, cell)
        and other.x - cell.x + 1 < finest
        and other.y - cell.y + 1 < finest
    }
  }
}

fn is_protected_cell(cell: Point, design: Design) -> Bool {
  design.has(cell.x, cell.y) and design.at(cell.x, cell.y).is_protected
}

// Whether all that touches a cell, by a side or a corner, is in the speck or has the mix `round`.
spec fn is_ringed(cell: Point, speck: [Point], round: InkSet, plate: Plate) -> Bool {
  every y in cell.y - 1..cell.y + 2 {
    every x in cell.x - 1..cell.x + 2 { speck.has(Point { x, y }) or inks_at(plate, x, y) == round }
  }
}

// Whether a cell is in a speck that takes this mix.
spec fn takes(mix: InkSet, cell: Point, plate: Plate, design: Design, finest: Finest) -> Bool {
  any speck: List<Point> {
    speck.has(cell) and is_speck_in(mix, speck, plate, design, finest)
  }
}

// Whether a cell has this mix, once the specks have taken the mixes round them.
spec fn counts_as(mix: InkSet, cell: Point, plate: Plate, design: Design, finest: Finest) -> Bool {
  takes(mix, cell, plate, design, finest)
    or (inks_at_cell(plate, cell) == mix
      and every other: InkSet { not takes(other, cell, plate, design, finest) })
}

// Whether every square of the finest size that's all one mix, but for specks that take that mix,
// ends up all that mix.
pub spec fn keeps_speckled_squares(
  before: Plate,
  after: Plate,
  design: Design,
  finest: Finest,
) -> Bool {
  every top in 0..before.height() {
    every left in 0..before.width {
      every mix: InkSet {
        is_one_mix = every y in top..top + finest {
          every x in left..left + finest { counts_as(mix, Point { x, y }, before, design, finest) }
        }

        if is_one_mix { is_solid(after, mix, Square { left, top, size: finest }) }
      }
    }
  }
}

// Gives each speck the mix that's all round it.
pub fn absorb(matched: Plate, design: Design, finest: Finest) -> Plate {
  claim result.width == matched.width and result.height() == matched.height()
  claim keeps_speckled_squares(matched, result, design, finest)
  claim keeps_solid_squares(matched, result, finest)
  claim keeps_ink_in_reach(matched, result, finest)
  claim every y in 0..matched.height() {
    every x in 0..matched.width {
      result.at(x, y) == matched.at(x, y)
        or (result.at(x, y) != no_ink and not is_protected_cell(Point { x, y }, design))
    }
  }

  // A speck can be a ring of 3 × 3 with another inside it, so this takes two turns.
  once = absorb_once(matched, design, finest)
  twice = absorb_once(once, design, finest)
  proof absorbing_keeps_squares(matched, once, design, finest)
  proof absorbing_keeps_squares(once, twice, design, finest)
  twice
}

fn absorb_once(plate: Plate, design: Design, finest: Finest) -> Plate {
  claim is_absorbed_from(plate, result, design, finest)
  claim keeps_ink_near(plate, result, finest)

  Grid.new(plate.width, plate.height(), (x, y) => {
    mix_taken(Point { x, y }, plate, design, finest) else plate.at(x, y)
  })
}

fn mix_taken(cell: Point, plate: Plate, design: Design, finest: Finest) -> InkSet? {
  claim every mix: InkSet { (result == mix) == takes(mix, cell, plate, design, finest) }
  claim if result is some(mix) {
    any x in cell.x + 1..cell.x + finest { inks_at(plate, x, cell.y) == mix }
  }

  // The first other mix along the row is the only one that can be all round it.
  for x in cell.x + 1..cell.x + finest {
    round = inks_at(plate, x, cell.y)
    if round != inks_at_cell(plate, cell) {
      return if is_in_speck(round, cell, plate, design, finest) { some(round) } else { none }
    }
  }

  none
}

// Gathers cells until there's only `round` beside them, or they can't be a speck.
fn is_in_speck(round: InkSet, start: Point, plate: Plate, design: Design, finest: Finest) -> Bool {
  claim result == takes(round, start, plate, design, finest)

  if round == no_ink or round == inks_at_cell(plate, start) { return false }
  var found = List<Point>(), next = start
  loop {
    invariant next == start or found.has(start)
    invariant is_small_and_plain(found, plate, design, finest)

    // Any speck that has the first cell has all of these.
    invariant every speck: List<Point> {
      if speck.has(start) and is_speck_in(round, speck, plate, design, finest) {
        speck.has(next) and every cell in found { speck.has(cell) }
      }
    }

    found.push(next)
    if not can_join(next, found, plate, design, finest) { return false }
    next = cell_beside(found, round, plate) else return true
  }
}

fn can_join(cell: Point, others: [Point], plate: Plate, design: Design, finest: Finest) -> Bool {
  plate.has(cell.x, cell.y) and not is_protected_cell(cell, design) and others.all(other => {
    inks_at_cell(plate, other) == inks_at_cell(plate, cell)
      and (other.x - cell.x).abs() + 1 < finest
      and (other.y - cell.y).abs() + 1 < finest
  })
}

// Finds another cell that touches these by a side or a corner, and doesn't have the mix `round`.
fn cell_beside(cells: [Point], round: InkSet, plate: Plate) -> Point? {
  claim match result {
    some(next) => inks_at_cell(plate, next) != round and any cell in cells {
      (next.x - cell.x).abs() <= 1 and (next.y - cell.y).abs() <= 1
    }
    none => every cell in cells { is_ringed(cell, cells, round, plate) }
  }

  for cell in cells {
    for y in cell.y - 1..=cell.y + 1 {
      for x in cell.x - 1..=cell.x + 1 {
        if inks_at(plate, x, y) != round and not cells.has(Point { x, y }) { return Point { x, y } }
      }
    }
  }

  none
}
