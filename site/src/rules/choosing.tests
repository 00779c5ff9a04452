import ./design { Cell }
import ./grid { Grid }
import ./helpers { cyan, job_of, screen_names, yellow }
import ./job { Job, Settings }
import ./plan { Plan }

const green = Ink { id: 3, name: "Green", color: 0x00ff00, opacity: 100 }

fn Choices.best_inks(self, limit: ScreenLimit) -> List<Ink> { ink.members(@inks, @best(limit)) }

fn choose(shelf: [Ink], wanted: [(Rgb, Int)], limit: ScreenLimit) -> List<Text> {
  swatches = wanted.map(((color, cells)) => Swatch { color, cells })
  Choices(shelf, 0xffffff, swatches, 50).best_inks(limit).map(it => it.name)
}

test "an overprint saves a screen, even when the limit would allow it" {
  wanted: List<(Rgb, Int)> = [(0xffff00, 5), (0x00ffff, 5), (0x00ff00, 5)]
  expect choose([green, cyan, yellow], wanted, 3) == ["Yellow", "Cyan"]
}

test "when there are too few screens, the larger area wins" {
  expect choose([yellow, cyan], [(0x00ffff, 9), (0xffff00, 2)], 1) == ["Cyan"]
  expect choose([yellow, cyan], [(0xffff00, 9), (0x00ffff, 2)], 1) == ["Yellow"]
}

test "an ink that has run out isn't used" {
  expect choose([green, cyan, yellow], [(0x00ff00, 1)], 3) == ["Green"]
  shelf = [Ink { ..green, is_in_stock: false }, cyan, yellow]
  expect choose(shelf, [(0x00ff00, 1)], 3) == ["Yellow", "Cyan"]
}

expect choose([], [(0x00ff00, 1)], 3) == []
expect choose([yellow, cyan], [], 3) == []

// Tries each overprint of these screens on each color, with none of the search's shortcuts.
fn plain_cost(screens: [Ink], paper: Rgb, swatches: [Swatch], tolerance: Int) -> (Int, Int, Int) {
  var beyond = 0, total = 0
  for swatch in swatches {
    errors = ink.overprints(paper, screens).map(printed => color.difference(swatch.color, printed))
    error = errors.min() else panic("paper is always printable")
    beyond += max(error - tolerance, 0) * swatch.cells
    total += error * swatch.cells
  }

  (beyond, screens.size, total)
}

test "no other choice within the limit does better" (
  shelf: [Ink; 5],
  paper: Rgb,
  wanted: [(Rgb, u8); 4],
  tolerance: Tolerance,
  limit: ScreenLimit,
) {
  swatches = wanted.map(((color, cells)) => Swatch { color, cells })
  chosen = Choices(shelf, paper, swatches, tolerance).best_inks(limit)
  expect chosen.all(it => it.is_in_stock and shelf.has(it))
  expect chosen == ink.in_printing_order(chosen)

  cost = plain_cost(chosen, paper, swatches, tolerance)
  for set in 0..32 {
    other = ink.in_printing_order(ink.members(shelf, u16(set)))
    if other.size <= limit and other.all(it => it.is_in_stock) {
      expect cost <= plain_cost(other, paper, swatches, tolerance)
    }
  }
}

test "six screens can come from the far end of a full shelf" {
  grays =
    List.filled_by(12, i => Ink { id: i, name: "{i}", color: 0x121212 * (12 - i), opacity: 100 })
  wanted = grays[6..].map(it => (it.color, 1))
  expect choose(grays.reversed(), wanted, 6) == ["6", "7", "8", "9", "10", "11"]
}

test "when either of two inks would match, the larger area gets the exact one" {
  (pale, deep) =
    (Ink { ..green, name: "Pale", color: 0x848484 }, Ink { ..green, name: "Deep", color: 0x7c7c7c })
  expect choose([pale, deep], [(pale.color, 9), (deep.color, 2)], 2) == ["Pale"]
  expect choose([pale, deep], [(deep.color, 9), (pale.color, 2)], 2) == ["Deep"]
}

// A color, and small steps from it in each channel.
type Crowd { around: Rgb, shades: u8, cells: u8 }

fn Crowd.swatches(self) -> List<Swatch> {
  List.filled_by(Int(@shades) + 1, i => Swatch {
    color: @around ^ (i % 8 + i / 8 % 8 * 0x100 + i / 64 * 0x10000),
    cells: Int(@cells) + 1,
  })
}

fn Crowd.ink(self) -> Ink { Ink { id: @around, name: "", color: @around, opacity: 100 } }

test "colors that stand apart all get a screen, however many shades the others have" (
  crowds: [Crowd; 3],
) {
  // These are reds, greens and blues, and each crowd is all within the tolerance of its own ink.
  apart = List.filled_by(3, i => Crowd {
    ..crowds[i],
    around: (crowds[i].around & 0x1f1f1f) | [0xe04040, 0x40e040, 0x4040e0][i],
  })

  swatches = apart.flat_map(it => it.swatches()).sorted_by(it => -it.cells)
  chosen = Choices(apart.map(it => it.ink()), 0xffffff, swatches, 50).best_inks(3)
  expect plain_cost(chosen, 0xffffff, swatches, 50).0 == 0
}

test "the largest colors stand for themselves, and any other counts as its nearest stand-in" (
  shades: [Rgb; 70],
) {
  swatches = List.filled_by(70, i => Swatch { color: shades[i], cells: 70 - i })
  kept = stand_ins(swatches)
  expect kept[..32].map(it => it.color) == shades[..32]

  var cells = kept.map(_ => 0)
  for swatch in swatches {
    distances = kept.map(it => color.difference(swatch.color, it.color))
    cells[distances.find(distances.min() else 0) else 0] += swatch.cells
  }

  expect kept.map(it => it.cells) == cells
}

test is_a_loss {
  60, 61, 60 => true
  10, 60, 60 => false
  61, 80, 60 => false
  61, 81, 60 => true
}

// A row that has two cells of each of several shades that need no ink, and then some cyan.
fn cyan_among_whites(shades: Int, cyan_cells: Int) -> Plan {
  row = Grid.new(2 * shades + cyan_cells, 1, (x, _) => Cell {
    paint: if x < 2 * shades { 0xffffff - x / 2 / 16 * 0x100 - x / 2 % 16 } else { 0x00ffff },
  })

  Plan(Job { ..job_of("."), design: row })
}

test "shades that need no ink don't crowd out a color that does" {
  (shades, cyan_cells) = each((31, 1), (32, 1), (40, 3), (63, 1), (64, 1), (200, 1))
  plan = cyan_among_whites(shades, cyan_cells)
  expect plan.separation.matches.size == shades + 1
    and screen_names(plan) == "Cyan"
    and plan.separation.unmatched().is_empty()
}

test "a sun gets its screen in a sky that has a shade for each row" {
  sky = Grid.new(40, 40, (x, y) => Cell {
    paint: if 10 <= x < 15 and 10 <= y < 15 { 0xffff00 } else { 0x00ffff - y },
  })

  plan = Plan(Job { ..job_of("."), design: sky })
  expect screen_names(plan) == "Yellow, Cyan" and plan.separation.unmatched().is_empty()
}

test "the only screen goes to the larger area, even if that's made of many small shades" {
  // Three rows have a cyan for each column, and each cell of the other seven is a different yellow.
  drawn = Grid.new(32, 10, (x, y) => Cell {
    paint: if y < 3 { 0x00ffff - x } else { 0xffff00 - 0x100 * (y - 3) + x },
  })

  given = job_of(".", settings: Settings { screen_limit: 1, finest: 1 })
  plan = Plan(Job { ..given, design: drawn })
  expect screen_names(plan) == "Yellow"
}
