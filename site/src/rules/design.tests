import ./grid_text

test "protected paint isn't counted among the colors to print" {
  design = grid_text.read("red blue blue\nred! red! .")
  expect swatches(design)
    == [Swatch { color: 0x0000ff, cells: 2 }, Swatch { color: 0xff0000, cells: 1 }]
}

test "resizing keeps the top left corner" {
  design = grid_text.read("red blue\n! red")
  expect resized(design, 3, 1) == grid_text.read("red blue .")
  expect resized(design, 1, 3) == grid_text.read("red\n!\n.")
}
