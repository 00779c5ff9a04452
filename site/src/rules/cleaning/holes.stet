// A hole is a whole patch of paper, joined side to side, that touches ink, and all of whose cells
// were matched to ink. It would show on every print.
import ../ink { InkSet, no_ink }
import ../plate { Place, Plate, inks_at, inks_at_cell, stays_within }

part holes_proof

type Patch = Set<Place>

fn is_inked(plate: Plate, place: Place) -> Bool { inks_at_cell(plate, place) != no_ink }

// What lies beyond the design's edge isn't bare in this sense, so a hole can be at the edge.
fn is_bare(plate: Plate, place: Place) -> Bool {
  plate.has(place.x, place.y) and not is_inked(plate, place)
}

fn is_dropped(cell: Place, matched: Plate, plate: Plate) -> Bool {
  is_inked(matched, cell) and is_bare(plate, cell)
}

// Whether a cell is beside paper that isn't in the patch.
fn leads_out(cell: Place, patch: Patch, plate: Plate) -> Bool {
  cell.sides().any(side => is_bare(plate, side) and not patch.has(side))
}

// Whether these cells have lost all their ink, and are joined to no other paper.
spec fn is_enclosed(patch: Patch, matched: Plate, plate: Plate) -> Bool {
  every cell in patch {
    is_dropped(cell, matched, plate) and not leads_out(cell, patch, plate)
  }
}

fn touches_ink(patch: Patch, plate: Plate) -> Bool {
  patch.any(cell => cell.sides().any(side => is_inked(plate, side)))
}

pub spec fn has_no_hole(matched: Plate, plate: Plate) -> Bool {
  every patch: Patch {
    not (is_enclosed(patch, matched, plate) and touches_ink(patch, plate))
  }
}

// Whether two plates differ in nothing but the holes of the first.
pub spec fn only_fills_holes(matched: Plate, before: Plate, after: Plate) -> Bool {
  after == before or any holes: Patch {
    is_enclosed(holes, matched, before)
      and touches_ink(holes, before)
      and differs_only_in(holes, before, after)
  }
}

spec fn differs_only_in(patch: Patch, before: Plate, after: Plate) -> Bool {
  after.width == before.width
    and after.height() == before.height()
    and every y in 0..after.height() {
      every x in 0..after.width {
        after.at(x, y) == before.at(x, y) or patch.has(Place { x, y })
      }
    }
}

// Each cell of a hole takes the mix of an inked cell beside it, and its own if that's one of them.
// `nearby` has the inks that each cell may be given.
pub fn fill(matched: Plate, nearby: Plate, plate: Plate) -> Plate {
  proved require stays_within(matched, nearby) and stays_within(plate, nearby)
  claim has_no_hole(matched, result) and only_fills_holes(matched, plate, result)
  claim stays_within(result, nearby)
  claim every y in 0..plate.height() {
    every x in 0..plate.width {
      result.at(x, y) == plate.at(x, y)
        or (plate.at(x, y) == no_ink and inks_at(matched, x, y) != no_ink)
    }
  }

  holes = enclosed_cells(matched, plate)
  if not touches_ink(holes, plate) { return plate }
  var filled = plate
  flood(edit filled, holes, cell => inks_at_cell(matched, cell))
  loop {
    invariant differs_only_in(holes, plate, filled) and stays_within(filled, nearby)

    left = holes.filter(cell => is_bare(filled, cell))
    first = left.keys().first() else break
    if lightest_mix_beside(filled, nearby, left) is some(mix) {
      in_reach = left.filter(cell => ink.is_within(mix, inks_at_cell(nearby, cell)))
      prove every cell: Place {
        if in_reach.has(cell) { holes.has(cell) }
      }

      flood(edit filled, in_reach, _ => mix)
      prove differs_only_in(holes, plate, filled)
    } else {
      // No mix beside them can be carried this far, so a cell's own makes a fresh start.
      prove holes.has(first)
      filled.set(first.x, first.y, inks_at_cell(matched, first))
      prove differs_only_in(holes, plate, filled)
    }
  }

  // A patch that took several mixes may now have a cell beside its own.
  flood(edit filled, holes, cell => inks_at_cell(matched, cell))
  proof no_hole_is_left(holes, matched, plate, filled)
  filled
}

// Starts with every cell that has lost all its ink, and drops those that lead to other paper.
fn enclosed_cells(matched: Plate, plate: Plate) -> Patch {
  claim is_enclosed(result, matched, plate) and has_every_enclosed_cell(result, matched, plate)

  var found = dropped_cells(matched, plate)
  loop {
    invariant every cell in found { is_dropped(cell, matched, plate) }
    invariant has_every_enclosed_cell(found, matched, plate)

    if not found.any(cell => leads_out(cell, found, plate)) { return found }
    found = found.filter(cell => not leads_out(cell, found, plate))
  }
}

fn dropped_cells(matched: Plate, plate: Plate) -> Patch {
  claim every cell: Place { result.has(cell) == is_dropped(cell, matched, plate) }

  var found = Patch()
  for y in 0..plate.height() {
    for x in 0..plate.width {
      invariant every cell: Place {
        found.has(cell)
          == ((cell.y < y or (cell.y == y and cell.x < x)) and is_dropped(cell, matched, plate))
      }

      if is_dropped(Place { x, y }, matched, plate) { found.add(Place { x, y }) }
    }
  }

  found
}

// Gives each of these cells the mix that it wants, as soon as that's beside it.
fn flood(edit plate: Plate, holes: Patch, wanted: fn(Place) -> InkSet) {
  claim only_gives(holes, wanted, old plate, plate)

  var is_spreading = true
  while is_spreading {
    invariant only_gives(holes, wanted, old plate, plate)

    is_spreading = false
    for cell in holes {
      mix = wanted(cell)
      if inks_at_cell(plate, cell) != mix
          and cell.sides().any(side => inks_at_cell(plate, side) == mix) {
        plate.set(cell.x, cell.y, mix)
        is_spreading = true
      }
    }
  }
}

// This only counts a mix that the cell beside it may be given.
fn lightest_mix_beside(plate: Plate, nearby: Plate, holes: Patch) -> InkSet? {
  var lightest: InkSet? = none
  for cell in holes {
    for side in cell.sides() {
      mix = inks_at_cell(plate, side)
      if mix != no_ink and ink.is_within(mix, inks_at_cell(nearby, cell)) {
        lightest = min(lightest else mix, mix)
      }
    }
  }

  lightest
}
