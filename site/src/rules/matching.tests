import ./grid_text

// These are paper, yellow, cyan, and cyan over yellow.
const printable: List<Rgb> = [0xffffff, 0xffff00, 0x00ffff, 0x00ff00]

fn match_of(color: Rgb, tolerance: Tolerance) -> Match {
  match_color(Swatch { color, cells: 1 }, printable, tolerance)
}

test "green is made by overprinting" {
  found = match_of(0x10f010, 60)
  expect found.recipe == 0b11 and found.printed == 0x00ff00 and found.is_close
}

test "a color that's too far from every overprint is flagged, and takes the nearest" {
  found = match_of(0xffa000, 60)
  expect found.recipe == 0b01 and not found.is_close
}

test "a difference that equals the tolerance is a match" {
  apart = difference(0xf0f000, 0xffff00)
  expect match_of(0xf0f000, apart).is_close and not match_of(0xf0f000, apart - 1).is_close
}

test "paper and protected cells need no ink" {
  drawn = grid_text.read("yellow lime .\ncyan cyan! !")
  matches = match_colors(design.swatches(drawn), printable, 60)
  expect plate_for(drawn, matches).rows == [[0b01, 0b11, 0], [0b10, 0, 0]]
}

test "ink isn't piled up for a gain that nobody could see" {
  shades: List<Rgb> = [0xffffff, 0xffff00, 0x1d274d, 0x1b2448]
  expect match_color(Swatch { color: 0x1b2449, cells: 1 }, shades, 60).recipe == 0b10
  expect match_color(Swatch { color: 0x1b2449, cells: 1 }, shades, 10).recipe == 0b11
}

test "another layer is used once it's nearer by more than can just be seen" {
  gray = Swatch { color: 0x808080, cells: 1 }
  expect [0x7a7a7a, 0x797979].map(single => difference(gray.color, single)) == [20, 24]
  expect match_color(gray, [0xffffff, 0xffff00, 0x7a7a7a, gray.color], 60).recipe == 0b10
  expect match_color(gray, [0xffffff, 0xffff00, 0x797979, gray.color], 60).recipe == 0b11
}
