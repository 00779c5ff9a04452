// The pictures that the stages show, apart from the plan's own.
import ./rules/color { Rgb }
import ./rules/design { Design }
import ./rules/grid { Grid }
import ./rules/ink { Ink, Position }
import ./rules/measures
import ./rules/overlap { cell_of, dots_per_cell }
import ./rules/plan { Plan }
import ./rules/plate { Plate }
import ./rules/press { Slip }
import ./rules/separation { Picture }
import ./rules/varnish

const hatch: Rgb = 0x8fb4d9
const marker: Rgb = 0xe0005a
const second_marker: Rgb = 0x0057d9
const veil = Ink { id: 0, name: "Veil", color: hatch, opacity: 70 }

// The design as it was painted, with hatching over protected paper.
pub fn of_design(design: Design, paper: Rgb) -> Picture {
  Grid.new(design.width * dots_per_cell, design.height() * dots_per_cell, (x, y) => {
    cell = design.at(cell_of(x), cell_of(y))
    if cell.is_protected and (x + y) % dots_per_cell == 0 {
      hatch
    } else {
      cell.wanted() else paper
    }
  })
}

pub fn of_unmatched(plan: Plan) -> Picture {
  spotlight(plan.separation.matched_picture(), (x, y) => {
    plan.artwork.design.at(x, y).wanted() is some(wanted)
      and plan.separation.matches[wanted].is_unmatched()
  })
}

pub fn of_cleaning(plan: Plan) -> Picture {
  spotlight(plan.separation.cleaned_picture(), (x, y) => measures.is_cleaned(plan, x, y))
}

pub fn of_thickening(plan: Plan) -> Picture {
  marked =
    spotlight(plan.separation.cleaned_picture(), (x, y) => measures.is_added_to_line(plan, x, y))
  Grid.new(marked.width, marked.height(), (x, y) => {
    if measures.has_no_room(plan, x, y) { second_marker } else { marked.at(x, y) }
  })
}

pub fn of_overlaps(plan: Plan) -> Picture {
  spotlight(plan.preview(), (x, y) => measures.is_overlap(plan, x, y))
}

// `gaps` is a number of dots.
pub data Trial { picture: Picture, gaps: Int }

pub fn of_trial(plan: Plan, film: Plate, slips: [Slip], marks_gaps: Bool) -> Trial {
  print = press.pull(plan, film, slips)
  picture = plan.separation.picture(print)
  Trial {
    picture: if marks_gaps {
      spotlight(picture, (x, y) => press.is_gap(plan, print, slips, x, y))
    } else {
      picture
    },
    gaps: print.count((x, y) => press.is_gap(plan, print, slips, x, y)),
  }
}

// The print so far, once the screen at this position has been printed.
pub fn of_progress(plan: Plan, position: Position) -> Picture {
  so_far = ink.only(position) | (ink.only(position) - 1)
  Grid.new(
    plan.film.width,
    plan.film.height(),
    (x, y) => plan.separation.printable[plan.film.at(x, y) & so_far],
  )
}

pub fn of_mask(design: Design, paper: Rgb) -> Picture {
  Grid.new(design.width, design.height(), (x, y) => if design.at(x, y).is_protected {
    hatch
  } else {
    paper
  })
}

// The print, with a blue veil standing in for its clear varnish.
pub fn of_varnish(plan: Plan) -> Picture {
  (print, coat) =
    (plan.separation.cleaned_picture(), varnish.coat(plan.separation.cleaned, plan.job.design))
  Grid.new(print.width, print.height(), (x, y) => {
    if coat.at(x, y) { veil.over(print.at(x, y)) } else { print.at(x, y) }
  })
}

// Washes out all but the marked parts of a picture.
fn spotlight(picture: Picture, is_marked: fn(Int, Int) -> Bool) -> Picture {
  Grid.new(picture.width, picture.height(), (x, y) => {
    if is_marked(x, y) { marker } else { washed_out(picture.at(x, y)) }
  })
}

fn washed_out(pixel: Rgb) -> Rgb {
  (red, green, blue) = color.channels(pixel)
  gray = u8(160 + (3 * Int(red) + 6 * Int(green) + blue) / 28)
  color.rgb(gray, gray, gray)
}
