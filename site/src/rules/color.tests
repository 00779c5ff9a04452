expect hex(rgb(0, 0x78, 0xbf)) == "#0078bf"
expect channels(0xff48b0) == (0xff, 0x48, 0xb0)
expect difference(0x000000, 0xffffff) == 1000

// These are Oklab's published coordinates for pure red.
expect look_of(0xff0000) == Look { lightness: 628, a: 225, b: 126 }

test "a color comes back from its style" (color: Rgb) { expect from_css(css(color)) == color }

test "a difference is the same both ways" (a: Rgb, b: Rgb) {
  expect difference(a, b) == difference(b, a)
  expect difference(a, a) == 0
}

expect distinct([0x1d2951, 0xffffff, 0x1c284f, 0xff0000]) == [0x1d2951, 0xffffff, 0xff0000]
