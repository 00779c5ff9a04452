// The rules for spending screens, worked out here from the colors and the inks alone.
import random
import ../samples
import ./color { Rgb }
import ./design { Cell }
import ./grid { Grid }
import ./ink { Ink }
import ./job { Job, Settings }
import ./plan { Plan }

// A ground with some specks, hairlines and blocks on it. Some of its colors can be matched, some
// are too dark to be, and a few cells are bare or protected.
fn drawn_job(seed: u32) -> Job {
  var rng = random.new(seed)
  start = samples.first_job()
  inks = start.inks.map(it => {
    shade = if seed % 3 == 0 { rng.below(0x1000000) } else { it.color }
    Ink { ..it, color: shade, is_in_stock: rng.below(8) > 0 }
  })

  cells = List.filled_by(7, _ => {
    one_ink = inks[rng.below(7)].over(start.paper)
    match rng.below(10) {
      0..=3 => Cell { paint: one_ink }
      4 | 5 => Cell { paint: inks[rng.below(7)].over(one_ink) }
      6 | 7 => Cell { paint: rng.below(0x1000000) & 0x0f0f0f }
      8 => Cell { paint: rng.below(0x1000000) }
      else => Cell { paint: none, is_protected: rng.below(2) == 0 }
    }
  })

  var drawn = Grid.new(10, 10, (_, _) => cells[0])
  for cell in cells[1..] {
    (left, top, width, height) = (rng.below(9), rng.below(9), 1 + rng.below(3), 1 + rng.below(8))
    drawn = Grid.new(10, 10, (x, y) => {
      if left <= x < left + width and top <= y < top + height { cell } else { drawn.at(x, y) }
    })
  }

  settings = Settings {
    screen_limit: 1 + rng.below(6),
    tolerance: [20, 60, 60, 120][rng.below(4)],
    finest: [1, 2, 2, 3][rng.below(4)],
  }

  Job { design: drawn, paper: start.paper, inks, settings }
}

// How far off a color is, with just those of the job's inks that pass a test.
fn off_by(given: Job, wanted: Rgb, is_used: fn(Ink) -> Bool) -> Int {
  mixes = ink.overprints(given.paper, ink.in_printing_order(given.inks.filter(is_used)))
  mixes.map(mix => color.difference(wanted, mix)).min() else panic("paper is always printable")
}

fn colors_of(given: Job) -> List<Rgb> { design.swatches(given.design).map(it => it.color) }

fn idle_screens(given: Job, screens: [Ink], colors: [Rgb]) -> List<Ink> {
  tolerance = given.settings.tolerance
  screens.filter(screen => not colors.any(wanted => {
    with_it = off_by(given, wanted, it => screens.has(it))
    without = off_by(given, wanted, it => screens.has(it) and it != screen)
    if with_it <= tolerance { without > tolerance } else { without - with_it >= 20 }
  }))
}

fn fills_a_square(given: Job, wanted: Rgb) -> Bool {
  (drawn, size) = (given.design, given.settings.finest)
  corners = drawn.count((left, top) => {
    size * size == drawn.count((x, y) => {
      left <= x < left + size and top <= y < top + size and drawn.at(x, y).wanted() == wanted
    })
  })

  corners > 0
}

// The broad colors that are unmatched, though a free screen would match them.
fn passed_over(given: Job, screens: [Ink]) -> List<Rgb> {
  if screens.size == given.settings.screen_limit { return [] }
  tolerance = given.settings.tolerance
  colors_of(given).filter(wanted => {
    off_by(given, wanted, it => screens.has(it)) > tolerance
      and fills_a_square(given, wanted)
      and given.inks.any(spare => {
        spare.is_in_stock
          and off_by(given, wanted, it => screens.has(it) or it == spare) <= tolerance
      })
  })
}

fn screens_of(given: Job) -> List<Ink> { Plan(given).screens().map(it => it.ink) }

test "every screen earns its place" (seed: u32) {
  given = drawn_job(seed)
  expect idle_screens(given, screens_of(given), colors_of(given)) == []
}

test "no broad color is unmatched while a free screen would match it" (seed: u32) {
  given = drawn_job(seed)
  expect passed_over(given, screens_of(given)) == []
}
