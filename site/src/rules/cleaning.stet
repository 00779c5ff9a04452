// Removes details that are too fine to print. A detail is too fine if a square of the finest size
// doesn't fit inside it. There are four steps, each with a file in cleaning/.
//
// 1. `specks.absorb` gives each speck the mix round it. This is first, so that a speck can't make
//    the shape that it's in look too fine.
// 2. `patches.join_to_neighbors` gives the other fine patches a neighbor's mix, where it can.
// 3. `thin_ink.drop` removes the ink that's still too thin, since step 2 is only a best effort.
// 4. `holes.fill` inks the holes that those steps have left. It's the only step that may put thin
//    ink back, since a hole would show on every print.
//
// No step changes a square of the finest size that's all one mix, or inks protected paper. Steps 2
// and 4 hand a mix on from cell to cell, so they're told which inks are in reach of each.
import ./cleaning/holes
import ./cleaning/patches
import ./cleaning/specks
import ./cleaning/thin_ink
import ./color { Rgb }
import ./design { Design }
import ./grid { Grid }
import ./ink { no_ink }
import ./plate { Plate, keeps_ink_near, keeps_solid_squares }
import ./square { Finest }

// How far an ink may be carried from a cell that it was matched to, across and down.
fn reach(finest: Finest) -> Size { 2 * finest }

pub fn clean(matched: Plate, design: Design, finest: Finest) -> Plate {
  proved require spares_protected(matched, design)
  claim result.width == matched.width and result.height() == matched.height()
  claim spares_protected(result, design)
  claim is_only_thin_in_holes(matched, result, finest)
  claim holes.has_no_hole(matched, result)
  claim keeps_solid_squares(matched, result, finest)
  claim specks.keeps_speckled_squares(matched, result, design, finest)
  claim keeps_ink_in_reach(matched, result, finest)

  nearby = plate.inks_nearby(matched, reach(finest))
  despeckled = specks.absorb(matched, design, finest)
  prove spares_protected(despeckled, design)
  joined = patches.join_to_neighbors(despeckled, nearby, design, finest)
  unprotected = Grid.new(matched.width, matched.height(), (x, y) => {
    if design.at(x, y).is_protected { no_ink } else { joined.at(x, y) }
  })

  unfilled = thin_ink.drop(unprotected, finest)
  prove keeps_solid_squares(despeckled, unfilled, finest)
  cleaned = holes.fill(matched, nearby, unfilled)
  prove keeps_solid_squares(despeckled, cleaned, finest)
  cleaned
}

// The design's colors that are printed as they were matched in at least one cell.
pub fn colors_kept(design: Design, matched: Plate, cleaned: Plate) -> Set<Rgb> {
  var kept = Set<Rgb>()
  for y, row in design.rows {
    for x, cell in row {
      if cell.wanted() is some(wanted) and cleaned.at(x, y) == matched.at(x, y) { kept.add(wanted) }
    }
  }

  kept
}

pub spec fn spares_protected(plate: Plate, design: Design) -> Bool {
  every y in 0..plate.height() {
    every x in 0..plate.width {
      if design.has(x, y) and design.at(x, y).is_protected { plate.at(x, y) == no_ink }
    }
  }
}

// Whether this is a plate with no thin ink, but for having had its holes filled.
pub spec fn is_only_thin_in_holes(matched: Plate, plate: Plate, finest: Finest) -> Bool {
  any unfilled: Plate {
    thin_ink.has_no_thin_ink(unfilled, finest) and holes.only_fills_holes(matched, unfilled, plate)
  }
}

// Whether no ink has been carried further than twice the finest detail. This doesn't call `reach`,
// so that a slip in that can't loosen the rule too.
pub spec fn keeps_ink_in_reach(before: Plate, after: Plate, finest: Finest) -> Bool {
  keeps_ink_near(before, after, 2 * finest)
}
