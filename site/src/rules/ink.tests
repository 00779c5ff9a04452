import ./helpers { cyan, navy, yellow }

test "clear inks make a third color, and an opaque ink hides what's under it" {
  expect overprints(0xffffff, [yellow, cyan, navy])
    == [0xffffff, 0xffff00, 0x00ffff, 0x00ff00, 0x000080, 0x000080, 0x000080, 0x000080]
}

test "an ink that's partly opaque lets the rest of the paper through" {
  white = Ink { id: 1, name: "White", color: 0xffffff, opacity: 80 }
  expect white.over(0x000000) == 0xcccccc
  expect white.over(0x6400ff) == 0xe0ccff
}

test "an opaque ink is its own color on any paper" (ink: Ink, paper: Rgb) {
  expect Ink { ..ink, opacity: 100 }.over(paper) == ink.color
}

expect in_printing_order([navy, yellow, cyan]) == [yellow, cyan, navy]
expect members([yellow, cyan, navy], 0b101) == [yellow, navy]
expect [no_ink, 0b1, 0b10, 0b11, 0b101].map(darkest) == [0, 1, 2, 2, 3]

test "a new ink gets a small id, whatever ids a saved job had" {
  shelf = [3, Int.max_value()].map(id => Ink { id, name: "", color: 0, opacity: 0 })
  expect unused_id(shelf) == 4 and unused_id([]) == 1
}
