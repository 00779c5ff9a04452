// What the stages have changed, and how large that is on paper.
import ./color
import ./job { CellSize }
import ./overlap { dots_per_cell, inks_at_dot }
import ./plan { Plan }
import ./thickening

pub fn is_added_to_line(plan: Plan, x: Int, y: Int) -> Bool {
  plan.artwork.design.at(x, y) != plan.artwork.merged.at(x, y)
}

pub fn cells_added(plan: Plan) -> Int {
  plan.separation.cleaned.count((x, y) => is_added_to_line(plan, x, y))
}

// Whether a cell has the line color, but couldn't be thickened.
pub fn has_no_room(plan: Plan, x: Int, y: Int) -> Bool {
  plan.job.overrides.line is some(line)
    and plan.artwork.merged.at(x, y).wanted() == line
    and not thickening.has_room(plan.artwork.merged, x, y, plan.job.settings.finest)
}

pub fn cells_with_no_room(plan: Plan) -> Int {
  plan.separation.cleaned.count((x, y) => has_no_room(plan, x, y))
}

pub fn is_cleaned(plan: Plan, x: Int, y: Int) -> Bool {
  plan.separation.cleaned.at(x, y) != plan.separation.matched.at(x, y)
}

pub fn cells_cleaned(plan: Plan) -> Int {
  plan.separation.cleaned.count((x, y) => is_cleaned(plan, x, y))
}

pub fn is_overlap(plan: Plan, x: Int, y: Int) -> Bool {
  plan.film.at(x, y) != inks_at_dot(plan.separation.cleaned, x, y)
}

pub fn dots_overlapped(plan: Plan) -> Int { plan.film.count((x, y) => is_overlap(plan, x, y)) }

// Counts the dots where an overlap changes the color enough to be seen.
pub fn dots_showing_through(plan: Plan) -> Int {
  looks = plan.separation.printable.map(color.look_of)
  plan.film.count((x, y) => {
    (before, after) = (inks_at_dot(plan.separation.cleaned, x, y), plan.film.at(x, y))
    before != after and looks[before].difference(looks[after]) >= color.just_visible
  })
}

pub fn millimeters(dots: Int, cell_size: CellSize) -> F64 {
  F64(dots * cell_size) / F64(dots_per_cell)
}

pub fn length(dots: Int, cell_size: CellSize) -> Text {
  "{trimmed(millimeters(dots, cell_size))} mm"
}

// This rounds up, so that only nothing is shown as 0.
pub fn area(dots: Int, cell_size: CellSize) -> Text {
  "{(dots * cell_size * cell_size).ceil_div(dots_per_cell * dots_per_cell).with_commas()} mm²"
}

// A dot is a whole number of quarter millimeters, so two places are exact.
fn trimmed(amount: F64) -> Text {
  digits = amount.to_fixed(2)
  digits.strip_suffix(".00") else digits.strip_suffix("0") else digits
}
