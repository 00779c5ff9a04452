import ../helpers { cleaned }

test "ink that's squeezed between protected cells is dropped" {
  expect cleaned("!1! !1! !1!", 2) == "... ... ..."
}

test "a cell that no neighbor can take keeps just those of its inks that are broad" {
  expect cleaned("55511 55511 11111 11555 11555", 2) == "55511 55511 11111 11555 11555"
  expect cleaned("55566 55566 66766 66555 66555", 2) == "55566 55566 66466 66555 66555"
}
