expect [(96, 40), (97, 97), (4000, 3000), (5000, 2)].map(
  ((width, height)) => size_for(width, height)
) == [(96, 40), (72, 72), (72, 54), (72, 1)]

test "a few colors are kept exactly, and clear pixels are paper" {
  rgba: List<u8> = [255, 0, 0, 255, 254, 0, 0, 200, 0, 0, 255, 10]
  expect from_pixels(rgba, 3, 1).0.rows
    == [[Cell { paint: 0xff0000 }, Cell { paint: 0xfe0000 }, Cell {}]]
}

test "a pixel is paper if it's less than half opaque, and otherwise has its full color" {
  rgba: List<u8> = [255, 0, 0, 127, 255, 0, 0, 128]
  expect from_pixels(rgba, 2, 1).0.rows == [[Cell {}, Cell { paint: 0xff0000 }]]
}

test "noisy shades merge, but a small patch of another color survives" {
  noisy = Grid.new(40, 40, (x, y) => Cell {
    paint: if x + y == 0 { 0x0000ff } else { 0xf00000 + (x * y) % 16 },
  })

  expect design.swatches(reduced(noisy))
    == [Swatch { color: 0xf00000, cells: 1599 }, Swatch { color: 0x0000ff, cells: 1 }]
}

test "any picture comes down to twelve of its own colors" (pixels: [Rgb; 25]) {
  kept = design.swatches(reduced(Grid.new(5, 5, (x, y) => Cell { paint: pixels[5 * y + x] })))
  expect kept.size <= 12 and kept.all(it => pixels.has(it.color)) and kept.sum(it => it.cells) == 25
}

test "a picture with many clear colors keeps twelve, and each pixel takes the nearest" {
  shades = List.filled_by(27, i => color.rgb(u8(i / 9 * 127), u8(i / 3 % 3 * 127), u8(i % 3 * 127)))
  result = reduced(Grid.new(27, 1, (x, _) => Cell { paint: shades[x] }))
  kept = design.swatches(result).map(it => it.color)
  expect kept.size == 12
  for x, shade in shades {
    expect result.at(x, 0).paint.map(it => color.difference(shade, it))
      == kept.map(it => color.difference(shade, it)).min()
  }
}

// A row of pixels.
fn brought_in(pixels: [Rgb]) -> (Design, Loss?) {
  var rgba = List<u8>()
  for pixel in pixels {
    (red, green, blue) = color.channels(pixel)
    rgba.extend([red, green, blue, 255])
  }

  from_pixels(rgba, pixels.size, 1)
}

test "a loss is told just when colors go, with their numbers and the worst change" (
  pixels: [Rgb; 25],
) {
  (brought, loss) = brought_in(pixels)
  changes = List
    .filled_by(25, x => Change {
      color: pixels[x],
      became: brought.at(x, 0).paint else panic("bare"),
    })
    .filter(it => it.color != it.became)
    .sorted_by(it => (-color.difference(it.color, it.became), it.color))
  (colors_before, colors_left) =
    (Set.of(pixels).size, Set.of(brought.rows[0].filter_map(it => it.paint)).size)
  expect (loss is none) == (colors_left == colors_before)
  expect loss == changes.first().map(worst => Loss { colors_before, colors_left, worst })
}

test "a tie for the worst change goes to the lower color code" {
  // These all become the first. Those from #fff006 up are 0.1% off, and the rest are 0.0%.
  (_, loss) = brought_in(List.filled_by(13, i => 0xfff000 + (13 - i) % 13))
  expect loss == Loss {
    colors_before: 13,
    colors_left: 1,
    worst: Change { color: 0xfff006, became: 0xfff000 },
  }
}
