// Turns the pixels of a picture into a design with only a few colors.
import ./color { Rgb }
import ./design { Cell, Design, Side, Swatch, longest_side }
import ./grid { Grid }

const most_colors = 12

// A large picture shrinks to this, which fits a page when cells are their usual size.
const shrunk_side = 72

// A color that's no further than this from one that's kept doesn't need keeping too.
const hardly_different = 40

// A picture that's small enough gets a cell for each pixel.
pub fn size_for(width: Int, height: Int) -> (Side, Side) {
  longest = max(width, height)
  if longest <= longest_side { return (width, height) }
  (max(width * shrunk_side / longest, 1), max(height * shrunk_side / longest, 1))
}

// A color of the picture, and the one that took its place.
pub data Change { color: Rgb, became: Rgb }

pub fn Change.difference(self) -> Int { color.difference(@color, @became) }

// What a picture lost by being cut to fewer colors.
pub data Loss { colors_before: Int, colors_left: Int, worst: Change }

fn change_at(before: Design, after: Design, x: Int, y: Int) -> Change? {
  (was, became) = (try before.at(x, y).paint, try after.at(x, y).paint)
  if was == became { none } else { Change { color: was, became } }
}

// Whether this is a change that was made, and none went further, or as far with a lower color code.
// It's only none if no color changed.
spec fn is_worst_change(worst: Change?, before: Design, after: Design) -> Bool {
  (worst is none or any y in 0..before.height() {
    any x in 0..before.width { change_at(before, after, x, y) == worst }
  })
    and every y in 0..before.height() {
      every x in 0..before.width {
        if change_at(before, after, x, y) is some(other) {
          worst is some(named)
            and (other.difference() < named.difference()
              or (other.difference() == named.difference() and other.color >= named.color))
        }
      }
    }
}

pub fn from_pixels(rgba: [u8], width: Side, height: Side) -> (Design, Loss?) {
  claim is_worst_change(result.1?.worst, unreduced(rgba, width, height), result.0)

  full = unreduced(rgba, width, height)
  cut = reduced(full)
  loss = worst_change(full, cut).map(worst => Loss {
    colors_before: design.swatches(full).size,
    colors_left: design.swatches(cut).size,
    worst,
  })

  (cut, loss)
}

fn worst_change(before: Design, after: Design) -> Change? {
  claim is_worst_change(result, before, after)

  var worst: Change? = none
  for y in 0..before.height() {
    for x in 0..before.width {
      change = change_at(before, after, x, y) else continue
      if worst is some(named) and not change.is_worse_than(named) { continue }
      worst = change
    }
  }

  worst
}

fn Change.is_worse_than(self, other: Change) -> Bool {
  (@difference(), other.color) > (other.difference(), @color)
}

// `rgba` has four bytes for each pixel. One that's mostly transparent is left as paper.
fn unreduced(rgba: [u8], width: Side, height: Side) -> Design {
  Grid.new(width, height, (x, y) => {
    at = 4 * (y * width + x)
    if rgba[at + 3] < 128 {
      Cell {}
    } else {
      Cell { paint: color.rgb(rgba[at], rgba[at + 1], rgba[at + 2]) }
    }
  })
}

fn reduced(full: Design) -> Design {
  swatches = design.swatches(full)
  if swatches.size <= most_colors { return full }
  kept = main_colors(grouped(swatches)).map(it => (it, color.look_of(it)))
  nearest = Map.of(swatches, swatch => {
    look = color.look_of(swatch.color)
    (swatch.color, (kept.min_by(((_, other)) => look.difference(other)) else panic("no colors")).0)
  })

  Grid.new(full.width, full.height(), (x, y) => Cell {
    paint: full.at(x, y).paint.map(it => nearest[it]),
  })
}

// Counts nearly equal shades as their commonest, so that a photo's sky outweighs a stray pixel.
fn grouped(swatches: [Swatch]) -> List<Swatch> {
  var groups = Map<Int, Swatch>()
  for swatch in swatches {
    groups.get_or_insert(swatch.color & 0xf0f0f0, Swatch {
      ..swatch,
      cells: 0,
    }).cells += swatch.cells
  }

  groups.values()
}

// Keeps taking the color that's most missed, by its area and by how far it is from those taken.
fn main_colors(swatches: [Swatch]) -> List<Rgb> {
  var taken = List<Rgb>(), distances = swatches.map(_ => 2000)
  while taken.size < most_colors {
    needs = List.filled_by(
      swatches.size,
      i => max(distances[i] - hardly_different, 0) * swatches[i].cells,
    )
    greatest = needs.max() else break
    if greatest == 0 { break }
    next = swatches[needs.find(greatest) else panic("it was just found")].color
    taken.push(next)
    for i, swatch in swatches {
      distances[i] = min(distances[i], color.difference(swatch.color, next))
    }
  }

  taken
}
