// Decides which inks are worth a screen, by trying every choice.
import ./color { Rgb }
import ./design { Swatch }
import ./ink { Ink }
import ./matching { Tolerance }

pub const most_screens = 6
pub const most_inks = 12

// This bounds the search. Any further color counts as the nearest of these.
const most_colors_weighed = 64

pub type ScreenLimit = Int where 1 <= it <= most_screens

// Lower is better, and an earlier field outweighs a later one. So another screen is only used to
// help a color that's beyond the tolerance.
data Cost { beyond_tolerance: Int = 0, screens: Int, error: Int = 0 }
Cost is Ordered

// `costs` has the cost of each set of `inks`, at that set's index.
pub type Choices { pub readonly inks: List<Ink>, costs: List<Cost> }
  claim ink.is_lightest_first(@inks)

pub fn Choices.new(shelf: [Ink], paper: Rgb, swatches: [Swatch], tolerance: Tolerance) -> Choices {
  claim is_permutation(result.inks, shelf.filter(it => it.is_in_stock))

  inks = ink.in_printing_order(shelf.filter(it => it.is_in_stock))
  looks = ink.overprints(paper, inks).map(color.look_of)
  var costs = List.filled_by(looks.size, set => Cost { screens: set.count_ones() })
  for swatch in stand_ins(swatches) {
    wanted = color.look_of(swatch.color)
    var errors = looks.map(look => wanted.difference(look))
    take_least_of_subsets(edit errors, inks.size)
    for set, error in errors {
      costs[set].beyond_tolerance += max(error - tolerance, 0) * swatch.cells
      costs[set].error += error * swatch.cells
    }
  }

  Choices { inks, costs }
}

// Shares the design's cells among a few of its colors. Half are the largest, which `swatches` has
// first. Each of the rest is the furthest from those before it, so no crowd of shades can hide it.
fn stand_ins(swatches: [Swatch]) -> List<Swatch> {
  claim result.size <= most_colors_weighed
  claim result.sum(it => it.cells) == swatches.sum(it => it.cells)

  if swatches.size <= most_colors_weighed { return swatches.list() }

  looks = swatches.map(it => color.look_of(it.color))
  var kept = List<Swatch>()
  var nearest = looks.map(_ => 0), distances = looks.map(_ => Int.max_value())
  for turn in 0..most_colors_weighed {
    next = if turn < most_colors_weighed / 2 { turn } else { position_of_greatest(distances) }
    kept.push(Swatch { color: swatches[next].color, cells: 0 })
    for i, look in looks {
      apart = look.difference(looks[next])
      if apart < distances[i] { (nearest[i], distances[i]) = (turn, apart) }
    }
  }

  for i, swatch in swatches { kept[nearest[i]].cells += swatch.cells }

  kept
}

fn position_of_greatest(numbers: [Int]) -> Int {
  greatest = numbers.max() else panic("there are no numbers")
  numbers.find(greatest) else panic("it was just found")
}

// Some screens can print whatever any subset of them can.
fn take_least_of_subsets(edit errors: List<Int>, ink_count: Int) {
  for position in 0..ink_count {
    bit = 1 << position
    for set in 0..errors.size {
      if (set & bit) != 0 { errors[set] = min(errors[set], errors[set - bit]) }
    }
  }
}

// The inks to make screens for, in printing order.
pub fn Choices.best(self, limit: ScreenLimit) -> List<Ink> {
  claim result.size <= limit and ink.is_lightest_first(result)
  claim every chosen in result { @inks.has(chosen) }

  var chosen = List<Ink>(), least = @costs[0]
  for set, cost in @costs {
    if cost >= least { continue }
    inks = ink.members(@inks, u16(set))
    if inks.size <= limit { (chosen, least) = (inks, cost) }
  }

  chosen
}
