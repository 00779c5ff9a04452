// Slow, plain versions of the rules for screens and pins, worked out from the colors and the inks
// alone. They share no code with thrift.stet, choosing.stet or pinning.stet, which they check.
import ./artwork { Artwork }
import ./color { Rgb }
import ./design
import ./drawn_jobs { colors_of }
import ./ink { Ink }
import ./job { Job }

// How far off a color is, with just those of the job's inks that pass a test.
pub fn off_by(given: Job, wanted: Rgb, is_used: fn(Ink) -> Bool) -> Int {
  printable = ink.overprints(given.paper, ink.in_printing_order(given.inks.filter(is_used)))
  printable.map(it => color.difference(wanted, it)).min() else panic("paper is always printable")
}

// Whether some inks unmatch a color that others match, or leave one 2.0 points further off.
pub fn looks_worse(given: Job, inks: [Ink], others: [Ink]) -> Bool {
  tolerance = given.settings.tolerance
  colors_of(given).any(wanted => {
    before = off_by(given, wanted, it => others.has(it))
    after = off_by(given, wanted, it => inks.has(it))
    if before <= tolerance { after > tolerance } else { after - before >= 20 }
  })
}

pub fn idle_screens(given: Job, screens: [Ink]) -> List<Ink> {
  screens.filter(screen => not looks_worse(given, screens.filter(it => it != screen), screens))
}

fn fills_a_square(given: Job, wanted: Rgb) -> Bool {
  (drawn, size) = (given.design, given.settings.finest)
  corners = drawn.count((left, top) => {
    size * size == drawn.count((x, y) => {
      left <= x < left + size and top <= y < top + size and drawn.at(x, y).wanted() == wanted
    })
  })

  corners > 0
}

// The broad colors that are unmatched, though a free screen would match them.
pub fn wrongly_unmatched(given: Job, screens: [Ink]) -> List<Rgb> {
  if screens.size == given.settings.screen_limit { return [] }
  tolerance = given.settings.tolerance
  colors_of(given).filter(wanted => {
    off_by(given, wanted, it => screens.has(it)) > tolerance
      and fills_a_square(given, wanted)
      and given.inks.any(spare => {
        spare.is_in_stock
          and off_by(given, wanted, it => screens.has(it) or it == spare) <= tolerance
      })
  })
}

pub fn keeps_both_rules(given: Job, screens: [Ink]) -> Bool {
  idle_screens(given, screens).is_empty() and wrongly_unmatched(given, screens).is_empty()
}

// How far some inks are from the design. An earlier number outweighs a later one.
pub fn distance(given: Job, inks: [Ink]) -> (Int, Int, Int) {
  swatches = design.swatches(given.design)
  errors = swatches.map(it => (off_by(given, it.color, other => inks.has(other)), it.cells))
  beyond = errors.sum(((error, cells)) => max(error - given.settings.tolerance, 0) * cells)
  (beyond, inks.size, errors.sum(((error, cells)) => error * cells))
}

// The inks of each pin that holds. This takes the largest color that's left, again and again.
pub fn plain_pins(given: Job) -> Map<Rgb, List<Ink>> {
  var left = copy Artwork(given).swatches, held = Map<Rgb, List<Ink>>()
  while left.max_by(it => (it.cells, -it.color))?.color is some(wanted) {
    left.retain(it => it.color != wanted)
    ids = given.overrides.pins.get(wanted) else continue
    inks = ink.in_printing_order(given.inks.filter(it => ids.has(it.id)))
    places = given.inks.count(it => inks.has(it) or held.any((_, others) => others.has(it)))
    if inks.all(it => it.is_in_stock) and places <= given.settings.screen_limit {
      held[wanted] = inks
    }
  }

  held
}
