// A hole is a whole patch of paper, joined side to side, that touches ink, and all of whose cells
// were matched to ink. It would show on every print.
import ./ink { InkSet, no_ink }
import ./plate { Plate, inks_at, uses_all }

pub data Place { x: Int, y: Int }

pub type Patch = Set<Place>

fn Place.sides(self) -> [Place; 4] {
  [Place { ..self, x: @x - 1 }, Place { ..self, x: @x + 1 }, Place { ..self, y: @y - 1 }, Place { ..self, y: @y + 1 }]
}

fn mix_at(plate: Plate, place: Place) -> InkSet { inks_at(plate, place.x, place.y) }

fn is_inked(plate: Plate, place: Place) -> Bool { mix_at(plate, place) != no_ink }

// What lies beyond the design's edge isn't bare in this sense, so a hole can be at the edge.
fn is_bare(plate: Plate, place: Place) -> Bool {
  plate.has(place.x, place.y) and not is_inked(plate, place)
}

// Whether these cells have lost all their ink, and are joined to no other paper.
spec fn is_enclosed(patch: Patch, matched: Plate, plate: Plate) -> Bool {
  every cell in patch {
    is_inked(matched, cell)
      and is_bare(plate, cell)
      and not cell.sides().any(side => is_bare(plate, side) and not patch.has(side))
  }
}

spec fn touches_ink(patch: Patch, plate: Plate) -> Bool {
  any cell in patch { cell.sides().any(side => is_inked(plate, side)) }
}

pub spec fn has_no_hole(matched: Plate, plate: Plate) -> Bool {
  every patch: Patch { not (is_enclosed(patch, matched, plate) and touches_ink(patch, plate)) }
}

// Whether two plates differ in nothing but the holes of the first.
pub spec fn only_fills_holes(matched: Plate, before: Plate, after: Plate) -> Bool {
  any holes: Patch {
    is_enclosed(holes, matched, before)
      and (holes.is_empty() or touches_ink(holes, before))
      and differs_only_in(holes, before, after)
  }
}

spec fn differs_only_in(patch: Patch, before: Plate, after: Plate) -> Bool {
  after.width == before.width and after.height() == before.height() and every y in 0..after.height() {
    every x in 0..after.width { after.at(x, y) == before.at(x, y) or patch.has(Place { x, y }) }
  }
}

// Each cell of a hole takes the mix of an inked cell beside it, and its own if that's one of them.
pub fn fill(matched: Plate, plate: Plate) -> Plate {
  holes = enclosed_cells(matched, plate)
  var filled = plate
  flood(edit filled, holes, cell => mix_at(matched, cell))

  // A patch that's left takes one mix throughout, so none of its cells ends up beside its own mix
  // without having it.
  while lightest_mix_beside(filled, holes) is some(mix) { flood(edit filled, holes, _ => mix) }

  filled
}

// Starts with every cell that has lost all its ink, and drops those that lead to other paper.
fn enclosed_cells(matched: Plate, plate: Plate) -> Patch {
  var found = Patch()
  for y in 0..plate.height() {
    for x in 0..plate.width {
      cell = Place { x, y }
      if is_bare(plate, cell) and is_inked(matched, cell) { found.add(cell) }
    }
  }

  loop {
    kept = found.filter(cell => not cell.sides().any(side => is_bare(plate, side) and not found.has(side)))
    if kept.size == found.size { return found }
    found = kept
  }
}

// Gives each bare cell the mix that it wants, as soon as that's beside it.
fn flood(edit plate: Plate, holes: Patch, wanted: fn(Place) -> InkSet) {
  var is_spreading = true
  while is_spreading {
    is_spreading = false
    for cell in holes {
      mix = wanted(cell)
      if is_bare(plate, cell) and cell.sides().any(side => mix_at(plate, side) == mix) {
        plate.set(cell.x, cell.y, mix)
        is_spreading = true
      }
    }
  }
}

// This only looks beside the cells that are still bare.
fn lightest_mix_beside(plate: Plate, holes: Patch) -> InkSet? {
  var lightest: InkSet? = none
  for cell in holes {
    if not is_bare(plate, cell) { continue }
    for side in cell.sides() {
      mix = mix_at(plate, side)
      if mix != no_ink { lightest = min(lightest else mix, mix) }
    }
  }

  lightest
}
