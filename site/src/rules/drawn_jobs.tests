// Jobs that are drawn from a seed, for the tests of how inks are chosen.
import random
import ../samples
import ./color { Rgb }
import ./design { Cell }
import ./grid { Grid }
import ./ink { Ink }
import ./job { Job, Settings }

// A ground with some specks, hairlines and blocks on it. Some of its colors can be matched, some
// are too dark to be, and a few cells are bare or protected.
pub fn drawn_job(seed: u32) -> Job {
  var rng = random.new(seed)
  start = samples.first_job()
  inks = start.inks.map(it => {
    shade = if seed % 3 == 0 { rng.below(0x1000000) } else { it.color }
    Ink { ..it, color: shade, is_in_stock: rng.below(8) > 0 }
  })

  cells = List.filled_by(7, _ => {
    one_ink = inks[rng.below(7)].over(start.paper)
    match rng.below(10) {
      0..=3 => Cell { paint: one_ink }
      4 | 5 => Cell { paint: inks[rng.below(7)].over(one_ink) }
      6 | 7 => Cell { paint: rng.below(0x1000000) & 0x0f0f0f }
      8 => Cell { paint: rng.below(0x1000000) }
      else => Cell { paint: none, is_protected: rng.below(2) == 0 }
    }
  })

  var drawn = Grid.new(10, 10, (_, _) => cells[0])
  for cell in cells[1..] {
    (left, top, width, height) = (rng.below(9), rng.below(9), 1 + rng.below(3), 1 + rng.below(8))
    drawn = Grid.new(10, 10, (x, y) => {
      if left <= x < left + width and top <= y < top + height { cell } else { drawn.at(x, y) }
    })
  }

  settings = Settings {
    screen_limit: 1 + rng.below(6),
    tolerance: [20, 60, 60, 120][rng.below(4)],
    finest: [1, 2, 2, 3][rng.below(4)],
  }

  Job { design: drawn, paper: start.paper, inks, settings }
}

// Gives each cell a shade of its own, so that there are more colors than are weighed.
pub fn speckled_job(seed: u32) -> Job {
  given = drawn_job(seed)
  var rng = random.new(seed)
  shaded = Grid.new(10, 10, (x, y) => {
    cell = given.design.at(x, y)
    Cell { ..cell, paint: cell.paint.map(paint => paint ^ (rng.below(0x1000000) & 0x070707)) }
  })

  Job {
    ..given,
    design: shaded,
    settings: Settings { ..given.settings, finest: 1 + Int(seed % 2) },
  }
}

// A drawn job with some merges, a line color and pins, a few of which can't hold.
pub fn overruled_job(seed: u32) -> Job {
  var given = drawn_job(seed), rng = random.new(seed ^ 0x5555)
  colors = colors_of(given)
  for wanted in colors {
    match rng.below(8) {
      0 => given.overrides.merge(Set.of([wanted]), colors[rng.below(colors.size)])
      1 => given.overrides.mark_line(wanted)
      2..=4 =>
        given.overrides.pin(wanted, Set.of(List.filled_by(rng.below(3), _ => 1 + rng.below(7))))
      else => {}
    }
  }

  given
}

pub fn colors_of(given: Job) -> List<Rgb> { design.swatches(given.design).map(it => it.color) }
