// A hole is a whole patch of paper, joined side to side, that touches ink, and all of whose cells
// were matched to ink. It would show on every print.
import ../grid { Point }
import ../ink { InkSet, no_ink }
import ../plate { Plate, inks_at, inks_at_cell, stays_within }

part holes_proof

type Patch = Set<Point>

fn is_inked(plate: Plate, cell: Point) -> Bool { inks_at_cell(plate, cell) != no_ink }

// What lies beyond the design's edge isn't bare in this sense, so a hole can be at the edge.
fn is_bare(plate: Plate, cell: Point) -> Bool {
  plate.has(cell.x, cell.y) and not is_inked(plate, cell)
}

fn is_dropped(cell: Point, matched: Plate, plate: Plate) -> Bool {
  is_inked(matched, cell) and is_bare(plate, cell)
}

// Whether a cell is beside paper that isn't in the patch.
fn leads_out(cell: Point, patch: Patch, plate: Plate) -> Bool {
  cell.sides().any(side => is_bare(plate, side) and not patch.has(side))
}

// Whether these cells have lost all their ink, and are joined to no other paper.
spec fn is_enclosed(patch: Patch, matched: Plate, plate: Plate) -> Bool {
  every cell in patch {
    is_dropped(cell, matched, plate) and not leads_out(cell, patch, plate)
  }
}

fn touches_ink(patch: Patch, plate: Plate) -> Bool {
  patch.any(cell => cell.sides().any(side => is_inked(plate, side)))
}

pub spec fn has_no_hole(matched: Plate, plate: Plate) -> Bool {
  every patch: Patch {
    not (is_enclosed(patch, matched, plate) and touches_ink(patch, plate))
  }
}

// Whether two plates differ in nothing but the holes of the first.
pub spec fn only_fills_holes(matched: Plate, before: Plate, after: Plate) -> Bool {
  after == before or any holes: Patch {
    is_enclosed(holes, matched, before)
      and touches_ink(holes, before)
      and differs_only_in(holes, before, after)
  }
}

spec fn differs_only_in(patch: Patch, before: Plate, after: Plate) -> Bool {
  after.width == before.width
    and after.height() == before.height()
    and every y in 0..after.height() {
      every x in 0..after.width {
        after.at(x, y) == before.at(x, y) or patch.has(Point { x, y })
      }
    }
}

// Inks every hole. A cell takes its own mix, the one that it was matched to, if that's beside it,
// and otherwise borrows one. `nearby` has the inks that each cell may be given.
pub fn fill(matched: Plate, nearby: Plate, plate: Plate) -> Plate {
  proved require stays_within(matched, nearby) and stays_within(plate, nearby)
  claim has_no_hole(matched, result) and only_fills_holes(matched, plate, result)
  claim stays_within(result, nearby)
  claim every y in 0..plate.height() {
    every x in 0..plate.width {
      result.at(x, y) == plate.at(x, y)
        or (plate.at(x, y) == no_ink and inks_at(matched, x, y) != no_ink)
    }
  }

  holes = enclosed_cells(matched, plate)
  if not touches_ink(holes, plate) { return plate }
  var filled = plate
  spread_own_mixes(edit filled, holes, matched)
  borrow_mixes(edit filled, holes, matched, nearby)

  // A hole that borrowed several mixes may now have a cell beside its own.
  spread_own_mixes(edit filled, holes, matched)
  proof no_hole_is_left(holes, matched, plate, filled)
  filled
}

// Gives each cell of the holes its own mix, as soon as that's beside it.
fn spread_own_mixes(edit plate: Plate, holes: Patch, matched: Plate) {
  flood(edit plate, holes, cell => inks_at_cell(matched, cell))
}

// Inks the cells of the holes that are still bare, one mix at a time. The lightest mix beside them
// goes as far as it may. If none may go any further, the first bare cell is given its own, which
// the rest can then borrow.
fn borrow_mixes(edit plate: Plate, holes: Patch, matched: Plate, nearby: Plate) {
  proved require stays_within(matched, nearby) and stays_within(plate, nearby)
  claim differs_only_in(holes, old plate, plate) and stays_within(plate, nearby)
  claim every cell in holes { not is_bare(plate, cell) }

  loop {
    invariant differs_only_in(holes, old plate, plate) and stays_within(plate, nearby)

    bare = holes.filter(cell => is_bare(plate, cell))
    first = bare.keys().first() else return
    prove holes.has(first)
    match lightest_mix_beside(plate, nearby, bare) {
      some(mix) => spread_within_reach(edit plate, bare, mix, nearby)
      none => plate.set(first.x, first.y, inks_at_cell(matched, first))
    }
  }
}

fn spread_within_reach(edit plate: Plate, bare: Patch, mix: InkSet, nearby: Plate) {
  proved require stays_within(plate, nearby)
  claim differs_only_in(bare, old plate, plate) and stays_within(plate, nearby)

  in_reach = bare.filter(cell => ink.is_within(mix, inks_at_cell(nearby, cell)))
  flood(edit plate, in_reach, _ => mix)
}

// Starts with every cell that has lost all its ink, and drops those that lead to other paper.
fn enclosed_cells(matched: Plate, plate: Plate) -> Patch {
  claim is_enclosed(result, matched, plate) and has_every_enclosed_cell(result, matched, plate)

  var found = dropped_cells(matched, plate)
  loop {
    invariant every cell in found { is_dropped(cell, matched, plate) }
    invariant has_every_enclosed_cell(found, matched, plate)

    if not found.any(cell => leads_out(cell, found, plate)) { return found }
    found = found.filter(cell => not leads_out(cell, found, plate))
  }
}

fn dropped_cells(matched: Plate, plate: Plate) -> Patch {
  claim every cell: Point { result.has(cell) == is_dropped(cell, matched, plate) }

  var found = Patch()
  for y in 0..plate.height() {
    for x in 0..plate.width {
      invariant every cell: Point {
        found.has(cell)
          == ((cell.y < y or (cell.y == y and cell.x < x)) and is_dropped(cell, matched, plate))
      }

      if is_dropped(Point { x, y }, matched, plate) { found.add(Point { x, y }) }
    }
  }

  found
}

// Gives each of these cells the mix that it wants, as soon as that's beside it.
fn flood(edit plate: Plate, holes: Patch, wanted: fn(Point) -> InkSet) {
  claim only_gives(holes, wanted, old plate, plate)

  var is_spreading = true
  while is_spreading {
    invariant only_gives(holes, wanted, old plate, plate)

    is_spreading = false
    for cell in holes {
      mix = wanted(cell)
      if inks_at_cell(plate, cell) != mix
          and cell.sides().any(side => inks_at_cell(plate, side) == mix) {
        plate.set(cell.x, cell.y, mix)
        is_spreading = true
      }
    }
  }
}

// This only counts a mix that the cell beside it may be given.
fn lightest_mix_beside(plate: Plate, nearby: Plate, holes: Patch) -> InkSet? {
  var lightest: InkSet? = none
  for cell in holes {
    for side in cell.sides() {
      mix = inks_at_cell(plate, side)
      if mix != no_ink and ink.is_within(mix, inks_at_cell(nearby, cell)) {
        lightest = min(lightest else mix, mix)
      }
    }
  }

  lightest
}
