// A hole is a whole patch of paper, joined side to side, that touches ink, and all of whose cells
// were matched to ink. It would show on every print.
import ./ink { no_ink }
import ./plate { Plate, inks_at }

pub data Place { x: Int, y: Int }

pub type Patch = Set<Place>

// Whether a place beside this one passes a test.
fn Place.is_beside(self, passes: fn(Place) -> Bool) -> Bool {
  passes(Place { x: @x - 1, y: @y })
    or passes(Place { x: @x + 1, y: @y })
    or passes(Place { x: @x, y: @y - 1 })
    or passes(Place { x: @x, y: @y + 1 })
}

fn is_inked(plate: Plate, place: Place) -> Bool { inks_at(plate, place.x, place.y) != no_ink }

// What lies beyond the design's edge isn't bare in this sense, so a hole can be at the edge.
fn is_bare(plate: Plate, place: Place) -> Bool {
  plate.has(place.x, place.y) and not is_inked(plate, place)
}

// Whether these cells have lost all their ink, and are joined to no other paper.
spec fn is_enclosed(patch: Patch, matched: Plate, plate: Plate) -> Bool {
  every cell in patch {
    is_inked(matched, cell)
      and is_bare(plate, cell)
      and not cell.is_beside(side => is_bare(plate, side) and not patch.has(side))
  }
}

spec fn touches_ink(patch: Patch, plate: Plate) -> Bool {
  any cell in patch { cell.is_beside(side => is_inked(plate, side)) }
}

pub spec fn has_no_hole(matched: Plate, plate: Plate) -> Bool {
  every patch: Patch { not (is_enclosed(patch, matched, plate) and touches_ink(patch, plate)) }
}
