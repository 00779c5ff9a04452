// Decides which inks are worth a screen, by trying every choice.
import ./color { Look, Rgb }
import ./design { Swatch }
import ./ink { Ink, InkSet, Position, no_ink }
import ./matching { Tolerance }

pub const most_screens = 6
pub const most_inks = 12

// This bounds the search. Any further color counts as the nearest of these.
const most_colors_weighed = 64

pub type ScreenLimit = Int where 1 <= it <= most_screens

// Lower is better, and an earlier field outweighs a later one. So another screen is only used to
// help a color that's beyond the tolerance.
data Cost { beyond_tolerance: Int = 0, screens: Int, error: Int = 0 }
Cost is Ordered

// `errors` has how far off the color is with each set of inks, at that set's index.
data Weighed { swatch: Swatch, errors: List<Int> }

// A choice is a set of `inks`, and `looks` has what each set prints.
pub type Choices {
  pub readonly inks: List<Ink>,
  pub readonly pinned: InkSet,  // These are in every choice, and needn't earn their places.
  looks: List<Look>,
  tolerance: Tolerance,
  colors: List<Weighed>,
}
  claim ink.is_lightest_first(@inks)

pub fn Choices.new(
  shelf: [Ink],
  paper: Rgb,
  swatches: [Swatch],
  tolerance: Tolerance,
  pinned: InkSet = no_ink,
) -> Choices {
  claim result.pinned == pinned
  claim is_permutation(result.inks, shelf.filter(it => it.is_in_stock))

  inks = ink.in_stock(shelf)
  looks = ink.overprints(paper, inks).map(color.look_of)
  colors = stand_ins(swatches).map(swatch => weigh(swatch, looks, inks.size))
  Choices { inks, pinned, looks, tolerance, colors }
}

fn weigh(swatch: Swatch, looks: [Look], ink_count: Int) -> Weighed {
  wanted = color.look_of(swatch.color)
  var errors = looks.map(look => wanted.difference(look))
  take_least_of_subsets(edit errors, ink_count)
  Weighed { swatch, errors }
}

// Applies the rules to a color that has a stand-in, which goes on counting its cells.
pub fn Choices.heed(edit self, wanted: Rgb) {
  @colors.push(weigh(Swatch { color: wanted, cells: 0 }, @looks, @inks.size))
}

// Shares the design's cells among a few of its colors. Half are the largest, which `swatches` has
// first. Each of the rest is the furthest from those before it, so no crowd of shades can hide it.
fn stand_ins(swatches: [Swatch]) -> List<Swatch> {
  claim result.size <= most_colors_weighed
  claim result.sum(it => it.cells) == swatches.sum(it => it.cells)

  if swatches.size <= most_colors_weighed { return swatches.list() }

  looks = swatches.map(it => color.look_of(it.color))
  var kept = List<Swatch>()
  var nearest = looks.map(_ => 0), distances = looks.map(_ => Int.max_value())
  for turn in 0..most_colors_weighed {
    next = if turn < most_colors_weighed / 2 { turn } else { position_of_greatest(distances) }
    kept.push(Swatch { color: swatches[next].color, cells: 0 })
    for i, look in looks {
      apart = look.difference(looks[next])
      if apart < distances[i] { (nearest[i], distances[i]) = (turn, apart) }
    }
  }

  for i, swatch in swatches { kept[nearest[i]].cells += swatch.cells }

  kept
}

fn position_of_greatest(numbers: [Int]) -> Int {
  greatest = numbers.max() else panic("there are no numbers")
  numbers.find(greatest) else panic("it was just found")
}

// Some screens can print whatever any subset of them can.
fn take_least_of_subsets(edit errors: List<Int>, ink_count: Int) {
  for position in 0..ink_count {
    bit = 1 << position
    for set in 0..errors.size {
      if (set & bit) != 0 { errors[set] = min(errors[set], errors[set - bit]) }
    }
  }
}

// The choice that comes nearest to the design, however little a screen adds.
pub fn Choices.best(self, limit: ScreenLimit) -> InkSet {
  @cheapest(limit, _ => true) else panic("the pinned inks are within the limit")
}

// The nearest choice that would keep thrift.stet's two rules, if cleaning freed none of its inks.
pub fn Choices.best_thrifty(self, limit: ScreenLimit, broad: Set<Rgb>) -> InkSet {
  claim result.count_ones() <= limit and ink.is_within(@pinned, result)

  // One can always be reached, by dropping idle inks and adding any that matches another broad
  // color, since dropping an idle ink unmatches nothing.
  nearest = @cheapest(limit, set => @would_be_thrifty(set, limit, broad))
    else panic("some choice keeps the rules")

  // Two inks can each earn their place, and yet do no visibly better than one other ink.
  for fewer in 0..nearest.count_ones() {
    thriftier =
      @cheapest(fewer, set => not @loses(nearest, set) and @would_be_thrifty(set, limit, broad))
    if thriftier is some(set) { return set }
  }

  nearest
}

fn Choices.cheapest(self, most: Int, is_allowed: fn(InkSet) -> Bool) -> InkSet? {
  claim if result is some(set) { set.count_ones() <= most and ink.is_within(@pinned, set) }

  var least: (Cost, InkSet)? = none
  for index in 0..@looks.size {
    set = u16(index)
    if set.count_ones() > most or not ink.is_within(@pinned, set) { continue }
    cost = @cost_of(set)
    if least is some((lowest, _)) and cost >= lowest { continue }
    if is_allowed(set) { least = (cost, set) }
  }

  least?.1
}

fn Choices.cost_of(self, set: InkSet) -> Cost {
  Cost {
    beyond_tolerance: @colors.sum(it => max(it.errors[set] - @tolerance, 0) * it.swatch.cells),
    screens: set.count_ones(),
    error: @colors.sum(it => it.errors[set] * it.swatch.cells),
  }
}

fn Choices.would_be_thrifty(self, set: InkSet, limit: ScreenLimit, broad: Set<Rgb>) -> Bool {
  ink.positions_in(set & ~@pinned).all(position => @loses(set, set & ~ink.only(position)))
    and (set.count_ones() == limit or not @passes_over(set, broad))
}

fn Choices.loses(self, from: InkSet, to: InkSet) -> Bool {
  @colors.any(it => is_a_loss(it.errors[from], it.errors[to], @tolerance))
}

// Whether it's worth a screen to keep a color from going from one error to another.
pub fn is_a_loss(before: Int, after: Int, tolerance: Tolerance) -> Bool {
  if before <= tolerance { after > tolerance } else { after - before >= color.just_visible }
}

fn Choices.passes_over(self, set: InkSet, broad: Set<Rgb>) -> Bool {
  @colors.any(it => {
    it.errors[set] > @tolerance
      and broad.has(it.swatch.color)
      and any spare in 0..@inks.size { it.errors[set | ink.only(spare)] <= @tolerance }
  })
}
