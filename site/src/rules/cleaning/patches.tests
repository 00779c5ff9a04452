import ../helpers { cleaned, picture_of, screen_names, starting_job }
import ../plan { Plan }

test "a hairline between two colors leaves no bare paper" {
  expect cleaned("11422 11422 11422 11422", 2) == "11122 11122 11122 11122"
}

test "a thin margin isn't inked over, since the paper goes on beyond it" {
  expect cleaned(".... .11. .11. ....", 2) == ".... .11. .11. ...."
}

test "a sliver at the edge joins the ink beside it, and not the paper" {
  expect cleaned("122 122", 2) == "222 222"
  expect cleaned(".122 .122", 2) == ".222 .222"
}

test "dithered areas become solid, each in a color of its own" {
  dithered = "12121214141414 21212141414141 ".repeat(3)
  expect cleaned(dithered, 2)
    .words()
    .all(row => row.starts_with("22222") and row.ends_with("44444"))
  expect cleaned("1212 2121 1212 2121", 2) == "2222 2222 2222 2222"
}

test "a detail joins the neighbor that fills the most of a square round it" {
  expect cleaned("111.4 11114 11114", 2) == "11111 11111 11111"
}

test "the edge of the design counts as paper, so a speck there is removed and not grown" {
  expect cleaned("11. 12.", 2) == "... ..."
}

test "a square of details that no neighbor can take gets the color of its first cell" {
  expect cleaned(".1122 .1122 .!41. 4414. 44...", 2) == ".1122 .1122 ..44. 4444. 44..."
}

test "a speck on bare paper is removed, and needs no screen" {
  plan = Plan(starting_job("..... ..n.. ....."))
  expect picture_of(plan.separation.cleaned) == "..... ..... ....." and screen_names(plan) == ""
}
