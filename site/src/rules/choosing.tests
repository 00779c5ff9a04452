import ./helpers { cyan, yellow }

const green = Ink { id: 3, name: "Green", color: 0x00ff00, opacity: 100 }

fn choose(shelf: [Ink], wanted: [(Rgb, Int)], limit: ScreenLimit) -> List<Text> {
  swatches = wanted.map(((color, cells)) => Swatch { color, cells })
  Choices(shelf, 0xffffff, swatches, 50).best(limit).map(it => it.name)
}

test "an overprint saves a screen, even when the limit would allow it" {
  wanted: List<(Rgb, Int)> = [(0xffff00, 5), (0x00ffff, 5), (0x00ff00, 5)]
  expect choose([green, cyan, yellow], wanted, 3) == ["Yellow", "Cyan"]
}

test "when there are too few screens, the larger area wins" {
  expect choose([yellow, cyan], [(0x00ffff, 9), (0xffff00, 2)], 1) == ["Cyan"]
  expect choose([yellow, cyan], [(0xffff00, 9), (0x00ffff, 2)], 1) == ["Yellow"]
}

test "an ink that has run out isn't used" {
  expect choose([green, cyan, yellow], [(0x00ff00, 1)], 3) == ["Green"]
  shelf = [Ink { ..green, is_in_stock: false }, cyan, yellow]
  expect choose(shelf, [(0x00ff00, 1)], 3) == ["Yellow", "Cyan"]
}

expect choose([], [(0x00ff00, 1)], 3) == []
expect choose([yellow, cyan], [], 3) == []

// Tries each overprint of these screens on each color, with none of the search's shortcuts.
fn plain_cost(screens: [Ink], paper: Rgb, swatches: [Swatch], tolerance: Int) -> (Int, Int, Int) {
  var beyond = 0, total = 0
  for swatch in swatches {
    errors = ink.overprints(paper, screens).map(printed => color.difference(swatch.color, printed))
    error = errors.min() else panic("paper is always printable")
    beyond += max(error - tolerance, 0) * swatch.cells
    total += error * swatch.cells
  }

  (beyond, screens.size, total)
}

test "no other choice within the limit does better" (
  shelf: [Ink; 5],
  paper: Rgb,
  wanted: [(Rgb, u8); 4],
  tolerance: Tolerance,
  limit: ScreenLimit,
) {
  swatches = wanted.map(((color, cells)) => Swatch { color, cells })
  chosen = Choices(shelf, paper, swatches, tolerance).best(limit)
  expect chosen.all(it => it.is_in_stock and shelf.has(it))
  expect chosen == ink.in_printing_order(chosen)

  cost = plain_cost(chosen, paper, swatches, tolerance)
  for set in 0..32 {
    other = ink.in_printing_order(ink.members(shelf, u16(set)))
    if other.size <= limit and other.all(it => it.is_in_stock) {
      expect cost <= plain_cost(other, paper, swatches, tolerance)
    }
  }
}

test "six screens can come from the far end of a full shelf" {
  grays =
    List.filled_by(12, i => Ink { id: i, name: "{i}", color: 0x121212 * (12 - i), opacity: 100 })
  wanted = grays[6..].map(it => (it.color, 1))
  expect choose(grays.reversed(), wanted, 6) == ["6", "7", "8", "9", "10", "11"]
}

test "when either of two inks would match, the larger area gets the exact one" {
  (pale, deep) =
    (Ink { ..green, name: "Pale", color: 0x848484 }, Ink { ..green, name: "Deep", color: 0x7c7c7c })
  expect choose([pale, deep], [(pale.color, 9), (deep.color, 2)], 2) == ["Pale"]
  expect choose([pale, deep], [(deep.color, 9), (pale.color, 2)], 2) == ["Deep"]
}
