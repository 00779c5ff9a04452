// Why filling leaves no hole. Any that was left would have been among the enclosed cells, and none
// of those is left bare.
part of holes

// Whether these are dropped cells, which lead to no paper but each other and those in `found`.
spec fn only_leads_to(patch: Patch, found: Patch, matched: Plate, plate: Plate) -> Bool {
  every cell in patch {
    is_dropped(cell, matched, plate) and every side in cell.sides() {
      not is_bare(plate, side) or patch.has(side) or found.has(side)
    }
  }
}

spec fn has_every_enclosed_cell(found: Patch, matched: Plate, plate: Plate) -> Bool {
  every patch: Patch {
    if only_leads_to(patch, found, matched, plate) {
      every cell in patch { found.has(cell) }
    }
  }
}

// Whether each cell is as it was, or is one of these and has the mix that it wants.
spec fn only_gives(holes: Patch, wanted: fn(Point) -> InkSet, before: Plate, after: Plate) -> Bool {
  differs_only_in(holes, before, after) and every y in 0..after.height() {
    every x in 0..after.width {
      after.at(x, y) == before.at(x, y) or after.at(x, y) == wanted(Point { x, y })
    }
  }
}

proof fn no_hole_is_left(holes: Patch, matched: Plate, before: Plate, after: Plate) {
  require is_enclosed(holes, matched, before) and has_every_enclosed_cell(holes, matched, before)
  require differs_only_in(holes, before, after) and every cell in holes { is_inked(after, cell) }
  claim every patch: Patch {
    if is_enclosed(patch, matched, after) { not touches_ink(patch, after) }
  } by {
    // Before filling, the patch led to no paper but the holes, so it was part of them.
    prove only_leads_to(patch, holes, matched, before)
  }
}
