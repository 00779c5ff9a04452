// Removes details that are too fine to print. A detail is too fine if a square of the finest size
// doesn't fit inside it.
import ./color { Rgb }
import ./design { Design }
import ./grid { Grid }
import ./holes
import ./ink { InkSet, Position, has, no_ink }
import ./merging { merge_fine_patches }
import ./plate { Plate, adds_no_ink, inks_at, is_solid, keeps_ink_near, keeps_solid_squares }
import ./specks

part cleaning_proof

// The side of that square, in cells.
pub type Finest = Int where 1 <= it <= 4

pub fn clean(matched: Plate, design: Design, finest: Finest) -> Plate {
  proved require spares_protected(matched, design)
  claim result.width == matched.width and result.height() == matched.height()
  claim spares_protected(result, design)
  claim is_only_thin_in_holes(matched, result, finest)
  claim holes.has_no_hole(matched, result)
  claim keeps_solid_squares(matched, result, finest)
  claim specks.keeps_speckled_squares(matched, result, design, finest)
  claim adds_no_ink(matched, result) and keeps_ink_near(matched, result, 2 * finest)

  nearby = plate.inks_nearby(matched, 2 * finest)
  despeckled = specks.absorb(matched, design, finest)
  prove spares_protected(despeckled, design)
  merged = merge_fine_patches(despeckled, nearby, design, finest)
  unprotected = Grid.new(matched.width, matched.height(), (x, y) => {
    if design.at(x, y).is_protected { no_ink } else { merged.at(x, y) }
  })

  unfilled = drop_thin_ink(unprotected, finest)
  prove keeps_solid_squares(despeckled, unfilled, finest)
  cleaned = holes.fill(matched, nearby, unfilled)
  prove keeps_solid_squares(despeckled, cleaned, finest)
  proof near_ink_is_not_new(matched, nearby, cleaned, 2 * finest)
  cleaned
}

// The design's colors that are printed as they were matched in at least one cell.
pub fn colors_kept(design: Design, matched: Plate, cleaned: Plate) -> Set<Rgb> {
  var kept = Set<Rgb>()
  for y, row in design.rows {
    for x, cell in row {
      if cell.wanted() is some(wanted) and cleaned.at(x, y) == matched.at(x, y) { kept.add(wanted) }
    }
  }

  kept
}

pub spec fn spares_protected(plate: Plate, design: Design) -> Bool {
  every y in 0..plate.height() {
    every x in 0..plate.width {
      if design.has(x, y) and design.at(x, y).is_protected { plate.at(x, y) == no_ink }
    }
  }
}

// Whether this screen inks the whole of a square.
fn inks_square(plate: Plate, screen: Position, left: Int, top: Int, size: Finest) -> Bool {
  every y in top..top + size {
    every x in left..left + size { has(inks_at(plate, x, y), screen) }
  }
}

// Whether this screen inks the whole of some square that has the cell in it.
fn is_broad(plate: Plate, screen: Position, x: Int, y: Int, size: Finest) -> Bool {
  any top in y - size + 1..y + 1 {
    any left in x - size + 1..x + 1 { inks_square(plate, screen, left, top, size) }
  }
}

spec fn has_no_thin_ink(plate: Plate, finest: Finest) -> Bool {
  every y in 0..plate.height() {
    every x in 0..plate.width {
      every screen in 0..16 {
        if has(plate.at(x, y), screen) { is_broad(plate, screen, x, y, finest) }
      }
    }
  }
}

// Whether this is a plate with no thin ink, but for having had its holes filled.
pub spec fn is_only_thin_in_holes(matched: Plate, plate: Plate, finest: Finest) -> Bool {
  any unfilled: Plate {
    has_no_thin_ink(unfilled, finest) and holes.only_fills_holes(matched, unfilled, plate)
  }
}

// Merging is only a best effort, so this removes what it has left too fine.
fn drop_thin_ink(plate: Plate, finest: Finest) -> Plate {
  claim result.width == plate.width and result.height() == plate.height()
  claim has_no_thin_ink(result, finest)
  claim keeps_solid_squares(plate, result, finest)
  claim every y in 0..plate.height() {
    every x in 0..plate.width { ink.is_within(result.at(x, y), plate.at(x, y)) }
  }

  kept = Grid.new(plate.width, plate.height(), (x, y) => broad_inks(plate, x, y, finest))
  prove every y in 0..kept.height() {
    every x in 0..kept.width {
      every screen in 0..16 {
        if has(kept.at(x, y), screen) { is_broad(kept, screen, x, y, finest) }
      }
    }
  } by {
    stays_broad(plate, kept, screen, x, y, finest)
  }

  prove every top in 1 - finest..plate.height() {
    every left in 1 - finest..plate.width {
      if is_solid(plate, inks_at(plate, left, top), left, top, finest) {
        is_solid(kept, inks_at(plate, left, top), left, top, finest)
      }
    }
  } by {
    stays_solid(plate, kept, inks_at(plate, left, top), left, top, finest)
  }

  kept
}

// Whether these are just the cell's inks that are broad enough.
spec fn is_broad_part(inks: InkSet, plate: Plate, x: Int, y: Int, finest: Finest) -> Bool {
  every screen in 0..16 {
    has(inks, screen) == (has(plate.at(x, y), screen) and is_broad(plate, screen, x, y, finest))
  }
}

fn broad_inks(plate: Plate, x: Int, y: Int, finest: Finest) -> InkSet {
  claim is_broad_part(result, plate, x, y, finest)
  claim ink.is_within(result, plate.at(x, y))

  inks = plate.at(x, y)
  var kept = no_ink
  for screen in 0..16 {
    invariant every other in 0..16 {
      has(kept, other)
        == (other < screen and has(inks, other) and is_broad(plate, other, x, y, finest))
    }

    if has(inks, screen) and is_broad(plate, screen, x, y, finest) { kept |= ink.only(screen) }
  }

  kept
}
