// Tries a plan with its screens out of line.
import ./grid { Grid }
import ./ink { InkSet, Position, has, no_ink }
import ./overlap { inks_at_dot }
import ./plan { Plan, is_protected_dot }
import ./plate { Plate, inks_at }

part press_proof

// In dots. It's further than the widest overlap, so that any plan can be made to fail.
pub const furthest_slip = 4

pub type Offset = Int where -furthest_slip <= it <= furthest_slip

// How far a screen has moved to the right and down.
pub data Slip { x: Offset = 0, y: Offset = 0 }

// The dots of a print, with a slip for each of the plan's inks. Protected paper is covered by a
// mask, which is stuck to the sheet and so doesn't move with the screens.
pub fn pull(plan: Plan, film: Plate, slips: [Slip]) -> Plate {
  claim result.width == film.width and result.height() == film.height()
  claim every y in 0..result.height() {
    every x in 0..result.width {
      if is_protected_dot(plan.job, x, y) { result.at(x, y) == no_ink }
    }
  }

  claim is_pulled(result, plan, film, slips)

  Grid.new(film.width, film.height(), (x, y) => {
    if is_protected_dot(plan.job, x, y) { no_ink } else { landing(film, slips, x, y) }
  })
}

// Whether each screen's ink has moved by just that screen's slip, and is only stopped by the mask.
pub spec fn is_pulled(print: Plate, plan: Plan, film: Plate, slips: [Slip]) -> Bool {
  print.width == film.width and print.height() == film.height() and every y in 0..print.height() {
    every x in 0..print.width {
      every screen in 0..16 {
        has(print.at(x, y), screen)
          == (screen < slips.size
            and not is_protected_dot(plan.job, x, y)
            and has(inks_at(film, x - slips[screen].x, y - slips[screen].y), screen))
      }
    }
  }
}

// The inks that come down on a dot.
fn landing(film: Plate, slips: [Slip], x: Int, y: Int) -> InkSet {
  claim every screen in 0..16 {
    has(result, screen)
      == (screen < slips.size
        and has(inks_at(film, x - slips[screen].x, y - slips[screen].y), screen))
  }

  var inks = no_ink
  for screen, slip in slips {
    invariant every other in 0..16 {
      has(inks, other)
        == (other < screen and has(inks_at(film, x - slips[other].x, y - slips[other].y), other))
    }

    inks |= inks_at(film, x - slip.x, y - slip.y) & ink.only(screen)
  }

  inks
}

// Whether paper shows at a dot because two inks have pulled apart. The edge of a shape that lies on
// bare paper just moves with its screen, and isn't a gap.
pub fn is_gap(plan: Plan, print: Plate, slips: [Slip], x: Int, y: Int) -> Bool {
  if print.at(x, y) != no_ink { return false }
  meant = inks_at_dot(plan.separation.cleaned, x, y)
  meant != no_ink and every screen, slip in slips {
    not has(meant, screen) or inks_at_dot(plan.separation.cleaned, x - slip.x, y - slip.y) != no_ink
  }
}

// Counts the dots of protected paper that only the mask keeps bare.
pub fn dots_on_mask(plan: Plan, slips: [Slip]) -> Int {
  plan.film.count((x, y) => {
    is_protected_dot(plan.job, x, y) and landing(plan.film, slips, x, y) != no_ink
  })
}

// Overlaps do their job. Say that one screen slips by no more than their width, so that an inked
// dot gets that screen's ink from another inked dot. Then either it still gets that ink, or it has
// some other ink that hasn't moved.
pub proof fn one_slip_is_forgiven(
  plate: Plate,
  width: overlap.Width,
  screen: Position,
  x: Int,
  y: Int,
  from_x: Int,
  from_y: Int,
) {
  require x - width <= from_x <= x + width and y - width <= from_y <= y + width
  require inks_at_dot(plate, x, y) != no_ink and inks_at_dot(plate, from_x, from_y) != no_ink
  claim has(overlap.spread_to(plate, from_x, from_y, width), screen)
    or (overlap.spread_to(plate, x, y, width) & ~ink.only(screen)) != no_ink
}

// Screens that are in line print the film, and so the preview. The mask takes nothing from it.
pub proof fn aligned_screens_print_the_film(plan: Plan, slips: [Slip], print: Plate) {
  require slips.size == plan.separation.inks.size and is_pulled(print, plan, plan.film, slips)
  require every slip in slips { slip == Slip {} }
  claim every y in 0..print.height() {
    every x in 0..print.width {
      every screen in 0..16 {
        has(print.at(x, y), screen) == has(plan.film.at(x, y), screen)
      }
    }
  }
}

// Whether one screen has slipped by no more than `width`, and the others are in line.
pub spec fn is_one_slip(slips: [Slip], slipped: Position, width: Int) -> Bool {
  slipped < slips.size and every screen, slip in slips {
    if screen == slipped {
      -width <= slip.x <= width and -width <= slip.y <= width
    } else {
      slip == Slip {}
    }
  }
}

// A whole print has no gap if just one screen slips, and by no more than the border width.
pub proof fn one_slip_leaves_no_gap(plan: Plan, slips: [Slip], slipped: Position, print: Plate) {
  require slips.size == plan.separation.inks.size and is_pulled(print, plan, plan.film, slips)
  require is_one_slip(slips, slipped, plan.job.settings.overlap)
  claim every y in 0..print.height() {
    every x in 0..print.width { not is_gap(plan, print, slips, x, y) }
  } by {
    stays_inked(plan, slips, slipped, print, x, y)
  }

  // The same, without trusting `is_gap`: paper only shows where a shape's edge on paper has moved.
  claim every y in 0..print.height() {
    every x in 0..print.width {
      print.at(x, y) != no_ink
        or inks_at_dot(plan.separation.cleaned, x, y) == no_ink
        or inks_at_dot(plan.separation.cleaned, x - slips[slipped].x, y - slips[slipped].y)
          == no_ink
    }
  } by {
    stays_inked(plan, slips, slipped, print, x, y)
  }
}
