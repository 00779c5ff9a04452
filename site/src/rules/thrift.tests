// The rules for spending screens, worked out here from the colors and the inks alone.
import random
import ../samples
import ./color { Rgb }
import ./design { Cell }
import ./grid { Grid }
import ./helpers { hairlines_and_square, screen_names, starting_job, with_varnish }
import ./ink { Ink }
import ./job { Job, Settings }
import ./ladder
import ./overrides { Overrides }
import ./plan { Plan }

// A ground with some specks, hairlines and blocks on it. Some of its colors can be matched, some
// are too dark to be, and a few cells are bare or protected.
fn drawn_job(seed: u32) -> Job {
  var rng = random.new(seed)
  start = samples.first_job()
  inks = start.inks.map(it => {
    shade = if seed % 3 == 0 { rng.below(0x1000000) } else { it.color }
    Ink { ..it, color: shade, is_in_stock: rng.below(8) > 0 }
  })

  cells = List.filled_by(7, _ => {
    one_ink = inks[rng.below(7)].over(start.paper)
    match rng.below(10) {
      0..=3 => Cell { paint: one_ink }
      4 | 5 => Cell { paint: inks[rng.below(7)].over(one_ink) }
      6 | 7 => Cell { paint: rng.below(0x1000000) & 0x0f0f0f }
      8 => Cell { paint: rng.below(0x1000000) }
      else => Cell { paint: none, is_protected: rng.below(2) == 0 }
    }
  })

  var drawn = Grid.new(10, 10, (_, _) => cells[0])
  for cell in cells[1..] {
    (left, top, width, height) = (rng.below(9), rng.below(9), 1 + rng.below(3), 1 + rng.below(8))
    drawn = Grid.new(10, 10, (x, y) => {
      if left <= x < left + width and top <= y < top + height { cell } else { drawn.at(x, y) }
    })
  }

  settings = Settings {
    screen_limit: 1 + rng.below(6),
    tolerance: [20, 60, 60, 120][rng.below(4)],
    finest: [1, 2, 2, 3][rng.below(4)],
  }

  Job { design: drawn, paper: start.paper, inks, settings }
}

// How far off a color is, with just those of the job's inks that pass a test.
fn off_by(given: Job, wanted: Rgb, is_used: fn(Ink) -> Bool) -> Int {
  printable = ink.overprints(given.paper, ink.in_printing_order(given.inks.filter(is_used)))
  printable.map(it => color.difference(wanted, it)).min() else panic("paper is always printable")
}

fn colors_of(given: Job) -> List<Rgb> { design.swatches(given.design).map(it => it.color) }

// Whether some inks unmatch a color that others match, or leave one 2.0 points further off.
fn looks_worse(given: Job, inks: [Ink], others: [Ink]) -> Bool {
  tolerance = given.settings.tolerance
  colors_of(given).any(wanted => {
    before = off_by(given, wanted, it => others.has(it))
    after = off_by(given, wanted, it => inks.has(it))
    if before <= tolerance { after > tolerance } else { after - before >= 20 }
  })
}

fn idle_screens(given: Job, screens: [Ink]) -> List<Ink> {
  screens.filter(screen => not looks_worse(given, screens.filter(it => it != screen), screens))
}

fn fills_a_square(given: Job, wanted: Rgb) -> Bool {
  (drawn, size) = (given.design, given.settings.finest)
  corners = drawn.count((left, top) => {
    size * size == drawn.count((x, y) => {
      left <= x < left + size and top <= y < top + size and drawn.at(x, y).wanted() == wanted
    })
  })

  corners > 0
}

// The broad colors that are unmatched, though a free screen would match them.
fn wrongly_unmatched(given: Job, screens: [Ink]) -> List<Rgb> {
  if screens.size == given.settings.screen_limit { return [] }
  tolerance = given.settings.tolerance
  colors_of(given).filter(wanted => {
    off_by(given, wanted, it => screens.has(it)) > tolerance
      and fills_a_square(given, wanted)
      and given.inks.any(spare => {
        spare.is_in_stock
          and off_by(given, wanted, it => screens.has(it) or it == spare) <= tolerance
      })
  })
}

fn screens_of(given: Job) -> List<Ink> { Plan(given).screens().map(it => it.ink) }

test "every screen earns its place" (seed: u32) {
  given = drawn_job(seed)
  expect idle_screens(given, screens_of(given)) == []
}

test "no broad color is unmatched while a free screen would match it" (seed: u32) {
  given = drawn_job(seed)
  expect wrongly_unmatched(given, screens_of(given)) == []
}

fn keeps_both_rules(given: Job, screens: [Ink]) -> Bool {
  idle_screens(given, screens).is_empty() and wrongly_unmatched(given, screens).is_empty()
}

// What the inks would be if they were chosen with no regard to those rules.
fn first_choice(given: Job) -> Separation {
  setup = Setup(given)
  separate(setup, setup.choices.best(setup.limit()))
}

test "the nearest choice is only changed if it breaks a rule" (seed: u32) {
  given = drawn_job(seed)
  first = first_choice(given)
  screens = ink.members(first.inks, plate.inks_used(first.cleaned))
  expect (Plan(given).separation.inks == first.inks) == keeps_both_rules(given, screens)
}

// How far some inks are from the design. An earlier number outweighs a later one.
fn distance(given: Job, inks: [Ink]) -> (Int, Int, Int) {
  swatches = design.swatches(given.design)
  errors = swatches.map(it => (off_by(given, it.color, other => inks.has(other)), it.cells))
  beyond = errors.sum(((error, cells)) => max(error - given.settings.tolerance, 0) * cells)
  (beyond, inks.size, errors.sum(((error, cells)) => error * cells))
}

test "otherwise it's the nearest that keeps them, or fewer screens that look no worse" (seed: u32) {
  // With nothing to clean, every color counts.
  drawn = drawn_job(seed)
  given = Job { ..drawn, settings: Settings { ..drawn.settings, finest: 1 } }
  if keeps_both_rules(given, first_choice(given).inks) { return }

  stock = ink.in_stock(given.inks)
  allowed = List
    .filled_by(1 << stock.size, set => ink.members(stock, u16(set)))
    .filter(inks => inks.size <= given.settings.screen_limit and keeps_both_rules(given, inks))
  nearest = allowed.min_by(inks => distance(given, inks)) else panic("some choice keeps the rules")

  no_worse = allowed.filter(inks => not looks_worse(given, inks, nearest))
  screens = screens_of(given)
  expect no_worse.has(screens) and no_worse.all(inks => inks.size >= screens.size)
  expect screens == nearest or screens.size < nearest.size
}

// Gives each cell a shade of its own, so that there are more colors than are weighed.
fn speckled_job(seed: u32) -> Job {
  given = drawn_job(seed)
  var rng = random.new(seed)
  shaded = Grid.new(10, 10, (x, y) => {
    cell = given.design.at(x, y)
    Cell { ..cell, paint: cell.paint.map(paint => paint ^ (rng.below(0x1000000) & 0x070707)) }
  })

  Job {
    ..given,
    design: shaded,
    settings: Settings { ..given.settings, finest: 1 + Int(seed % 2) },
  }
}

test "both rules hold for every color, even if it has a stand-in" (seed: u32) {
  given = speckled_job(seed)
  expect keeps_both_rules(given, screens_of(given))
}

test "a limit that's said to match a color does so, and one that isn't doesn't" (seed: u32) {
  given = drawn_job(seed)
  plans = List.filled_by(6, i => Plan(Job {
    ..given,
    settings: Settings { ..given.settings, screen_limit: i + 1 },
  }))

  rungs = ladder.rungs(given)
  expect rungs.map(it => it.screens) == plans.map(it => it.screens().size)
  for wanted in colors_of(given) {
    for limit in 1..=6 {
      matching = plans[limit..].first_where(it => it.separation.matches[wanted].is_close)
      expect ladder.limit_to_match(rungs, wanted, limit) == matching?.job.settings.screen_limit
    }
  }
}

test "when inks are chosen again, a speck doesn't win a screen for black to share" {
  // Black is a shade nearer over Sunflower, so cleaning wouldn't free that.
  plan = Plan(starting_job("kkkkk kkkkk kkykk kkkkk kkkkk"))
  expect ink.names_of(plan.separation.inks) == "Midnight"
    and not plan.separation.matches[0xfcd42b].is_close
}

test "screens that were freed also go to a color that needs two inks" {
  (plain, lines) = ("nnnnnnnnnnnnnnnn ", "nnsnnsnnrnnrnnnn ".repeat(12))
  squares = "nnyynnoonnnnnnnn ".repeat(2)
  picture = "o=#f9692a " + plain.repeat(2) + lines + plain.repeat(2) + squares + plain.repeat(2)
  given = starting_job(picture, settings: Settings { screen_limit: 3 })
  expect ink.names_of(first_choice(given).inks) == "Sky + Scarlet + Midnight"
  expect screen_names(Plan(given)) == "Sunflower, Rose, Midnight"
}

test "a freed screen goes to a color that one more ink would match just at the tolerance" {
  (wanted, screens, is_close, apart) =
    each((0xb52b2f, "Scarlet, Midnight", true, 60), (0xb52a2f, "Midnight", false, 307))
  given = starting_job("o={color.hex(wanted)} " + hairlines_and_square("o")).with_limit(2)
  plan = Plan(given)
  found = plan.separation.matches[wanted]
  expect screen_names(plan) == screens
  expect found.is_close == is_close and found.difference() == apart
  expect off_by(given, wanted, it => it.name == "Scarlet") == if is_close { 60 } else { 61 }
}

test "a broad color gets a free screen, though its stand-in is matched without one" {
  // Each row is a shade of the gray ink. The first is just within the tolerance, and a square in
  // the last two is just beyond it.
  (gray, near, beyond) = (0x808080, 0x929292, 0x939393)
  drawn = Grid.new(8, 80, (x, y) => {
    shade = gray + 6 * (0x10000 * (y % 5 - 2) + 0x100 * (y / 5 % 4 - 2) + y / 20 - 2)
    Cell { paint: if y == 0 { near } else if y >= 78 and x < 2 { beyond } else { shade } }
  })

  inks: List<Ink> = [
    Ink { id: 1, name: "Pale", color: 0xa4a4a4, opacity: 100 },
    Ink { id: 2, name: "Gray", color: gray, opacity: 100 },
  ]

  given = Job { design: drawn, paper: 0xffffff, inks, settings: Settings { tolerance: 62 } }
  expect ink.names_of(first_choice(given).inks) == "Gray"
  expect screen_names(Plan(given)) == "Pale, Gray" and Plan(given).separation.unmatched().is_empty()
}

// A drawn job with some merges, a line color and pins, a few of which can't hold.
fn overruled_job(seed: u32) -> Job {
  var given = drawn_job(seed), rng = random.new(seed ^ 0x5555)
  colors = colors_of(given)
  for wanted in colors {
    match rng.below(8) {
      0 => given.overrides.merge(Set.of([wanted]), colors[rng.below(colors.size)])
      1 => given.overrides.mark_line(wanted)
      2..=4 =>
        given.overrides.pin(wanted, Set.of(List.filled_by(rng.below(3), _ => 1 + rng.below(7))))
      else => {}
    }
  }

  given
}

// The inks of each pin that holds. This takes the largest color that's left, again and again.
fn plain_pins(given: Job) -> Map<Rgb, List<Ink>> {
  var left = copy Artwork(given).swatches, held = Map<Rgb, List<Ink>>()
  while left.max_by(it => (it.cells, -it.color))?.color is some(wanted) {
    left.retain(it => it.color != wanted)
    ids = given.overrides.pins.get(wanted) else continue
    inks = ink.in_printing_order(given.inks.filter(it => ids.has(it.id)))
    places = given.inks.count(it => inks.has(it) or held.any((_, others) => others.has(it)))
    if inks.all(it => it.is_in_stock) and places <= given.settings.screen_limit {
      held[wanted] = inks
    }
  }

  held
}

fn plain_pinned_inks(given: Job) -> List<Ink> { plain_pins(given).values().flat_map(inks => inks) }

// The job that's left for the rules for screens: merged and thickened, with no pinned color.
fn without_pinned_colors(given: Job) -> Job {
  (drawn, held) = (Artwork(given).design, plain_pins(given))
  rest = Grid.new(drawn.width, drawn.height(), (x, y) => {
    if drawn.at(x, y).wanted() is some(wanted) and held.has(wanted) {
      Cell {}
    } else {
      drawn.at(x, y)
    }
  })

  Job { ..given, design: rest, overrides: Overrides() }
}

test "each pin gets just its mix or is set aside, and every color that's off is flagged" (
  seed: u32,
) {
  given = overruled_job(seed)
  (plan, held) = (Plan(given), plain_pins(given))
  for wanted, found in plan.separation.matches {
    inks = ink.members(plan.separation.inks, found.recipe)
    expect found.is_pinned == held.has(wanted) and inks == (held.get(wanted) else inks)
    expect plan.pins.set_aside.has(wanted)
      == (given.overrides.pins.has(wanted) and not held.has(wanted))

    is_off = color.difference(wanted, ink.overprints(given.paper, inks)[(1 << inks.size) - 1])
      > given.settings.tolerance
    expect plan.separation.unmatched().has(found) == (is_off and not held.has(wanted))
    expect plan.separation.off_by_choice().has(found) == (is_off and held.has(wanted))
  }
}

test "the places that pins leave are spent by both rules, on the unpinned colors" (seed: u32) {
  given = overruled_job(seed)
  (rest, pinned, screens) =
    (without_pinned_colors(given), plain_pinned_inks(given), screens_of(given))
  places = given.inks.filter(it => pinned.has(it) or screens.has(it))
  expect places.size <= given.settings.screen_limit
  expect idle_screens(rest, places).all(it => pinned.has(it))
  expect wrongly_unmatched(rest, places) == []
}

test "no choice that has the pinned inks is nearer the unpinned colors than the first" (seed: u32) {
  given = overruled_job(seed)
  (rest, pinned, stock) =
    (without_pinned_colors(given), plain_pinned_inks(given), ink.in_stock(given.inks))
  allowed = List
    .filled_by(1 << stock.size, set => ink.members(stock, u16(set)))
    .filter(inks => inks.size <= given.settings.screen_limit and pinned.all(it => inks.has(it)))
  expect allowed.min_by(inks => distance(rest, inks)) == first_choice(given).inks
}

test "each rung follows the pins that would hold at its limit" (seed: u32) {
  var given = overruled_job(seed)
  for rung in ladder.rungs(copy given) {
    given.settings.screen_limit = rung.limit
    plan = Plan(given)
    expect rung.picture == plan.separation.matched_picture() and rung.screens == plan.screens().size
    expect rung.unmatched.keys() == plan.separation.unmatched().map(it => it.swatch.color)
    expect rung.off_by_choice == plan.separation.off_by_choice().map(it => it.swatch.color)
  }
}

// The plan whose inks go under the varnish, from plans that have none. It's none if the varnish
// can't be printed.
fn plan_under_varnish(given: Job) -> Plan? {
  var unvarnished = copy given
  if screens_of(given).size == given.settings.screen_limit {
    unvarnished.settings.screen_limit = try ScreenLimit.of(given.settings.screen_limit - 1)
  }

  keeps_its_pins = plain_pins(unvarnished) == plain_pins(given)
  if keeps_its_pins and not screens_of(unvarnished).is_empty() { Plan(unvarnished) } else { none }
}

test "varnish only changes the inks if they fill the limit, and then as a lower limit would" (
  seed: u32,
) {
  given = each(drawn_job(seed), overruled_job(seed))
  (plan, under) = (Plan(with_varnish(given)), plan_under_varnish(given))
  expect plan.varnish.is_printed() == (under is not none)

  expected = under else Plan(given)
  expect plan.separation.inks == expected.separation.inks
    and plan.separation.matches == expected.separation.matches
  expect plan.film == expected.film and plan.screen_count() <= given.settings.screen_limit
}

test "each rung allows for the varnish" (seed: u32) {
  var given = with_varnish(overruled_job(seed))
  for rung in ladder.rungs(copy given) {
    given.settings.screen_limit = rung.limit
    plan = Plan(given)
    expect rung.picture == plan.separation.matched_picture() and rung.screens == plan.screen_count()
    expect rung.unmatched.keys() == plan.separation.unmatched().map(it => it.swatch.color)
  }
}

test "the advice names the lowest limit whose plan helps, and only denies that if none does" (
  seed: u32,
) {
  given = each(drawn_job(seed), with_varnish(overruled_job(seed)))
  rungs = ladder.rungs(given)
  plans = List.filled_by(6, i => Plan(Job {
    ..given,
    settings: Settings { ..given.settings, screen_limit: i + 1 },
  }))

  for limit in 1..=6 {
    for found in plans[limit - 1].separation.unmatched() {
      (wanted, off_by) = (found.swatch.color, found.difference())
      higher =
        plans[limit..].map(it => (it.job.settings.screen_limit, it.separation.matches[wanted]))
      expected: ladder.Advice = if higher.first_where(it => it.1.is_close) is some((at, _)) {
        :would_match(at)
      } else if higher.first_where(it => it.1.is_pinned) is some((at, _)) {
        :would_bring_back_pin(at)
      } else if higher.first_where(it => it.1.difference() <= off_by - 20) is some((at, then)) {
        :would_bring_nearer(at, then.difference())
      } else {
        :no_help
      }

      expect ladder.advice_for(rungs, wanted, off_by, limit) == expected
    }
  }
}
