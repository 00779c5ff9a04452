import test_tabs { css, open_tab }
import ../page_helpers {
  color_in, go_to, merge, open_match_with, open_stage, overrule, point, sheet_labels, stencils,
  summaries,
}

with test_tabs

test "a small star is removed, until the finest detail is one cell" {
  tab = open_stage("Detail")
  (star, sky) = (4.5 / 72.0, 2.5 / 72.0)
  expect color_in(tab, "Cleaned print", star, star) == color_in(tab, "Cleaned print", sky, sky)
  tab.click("Before")
  expect color_in(tab, "Cleaned print", star, star) == "#fcd42b"
  tab.click("Changes")
  expect color_in(tab, "Cleaned print", star, star) == "#e0005a"
  tab.click("After")
  tab.type("Finest detail", "1")
  expect color_in(tab, "Cleaned print", star, star) == "#fcd42b"
  expect tab.texts(css(".stats dd")) == ["0", "0"] and summaries(tab)[3] == "0 cells changed"
}

test "a color that's only in a speck is named, and its screen is saved" {
  tab = open_tab("/")
  tab.click("New")
  tab.click("Pears")
  tab.type("Paint color", "#d42a30")
  tab.type("Brush size", "1")
  point(tab, 0.35, 0.6)
  tab.pointer_down()
  tab.pointer_up()
  go_to(tab, "Detail")
  expect tab.texts(css(".lost code")) == ["#d42a30"]
  expect tab.is_visible("Scarlet has nothing left to print, so it needs no screen.")
}

test "a speck or a pinhole doesn't erase the small square that it's in, but protected paper does" {
  (middle, figures, lost, sheets): (Str, List<Text>, List<Text>, List<Text>) = each(
    ("n", ["1", "1"], ["#1d2950"], ["Screen 1 of 1: Sunflower"]),
    (".", ["1", "0"], [], ["Screen 1 of 1: Sunflower"]),
    ("!", ["8", "1"], ["#fcd42b"], []),
  )

  tab = open_match_with("..... .yyy. .y{middle}y. .yyy. .....")
  go_to(tab, "Detail")
  expect tab.texts(css(".stats dd")) == figures and tab.texts(css(".lost code")) == lost
  go_to(tab, "Print")
  expect sheet_labels(tab) == sheets

  // The cells are 8 mm, so this is all nine of them.
  if not sheets.is_empty() {
    expect tab.attribute(css(".shapes"), "d") == "M43 22H67V46H43Z"
  }
}

test "tiles take over the thin grid between them, until they're small enough to be specks" {
  (finest, name, changed) = each((3, "Sunflower", 45), (4, "Midnight", 36))
  (rule, tiles) = ("nnnnnnnnn ", "nyyynyyyn ".repeat(3))
  tab = open_match_with(rule + tiles + rule + tiles + rule)
  go_to(tab, "Detail")
  tab.type("Finest detail", "{finest}")
  expect summaries(tab)[2..4] == ["1 color lost", "{changed} cells changed"]
  go_to(tab, "Print")
  tab.type("Size", "2")
  expect tab.texts(css(".steps b")) == ["1. {name}"]
  expect tab.attribute(css(".shapes"), "d") == "M46 14H64V32H46Z"
}

test "the line color's added cells are shown and counted, and a color that it covers is named" {
  tab = open_match_with("yyrnyy!n! ".repeat(4))
  overrule(tab, "#1d2950", "Make it the line color")
  expect tab.texts(css("tr:has(.badge) code")) == ["#1d2950"]
  expect tab.has_text(css("tr", showing: "#d32a2f"), "Covered by the line color")
  expect stencils(tab) == "Paper mask, 1. Sunflower, 2. Midnight"

  go_to(tab, "Detail")
  expect tab.texts(css(".stats dt"))[2..] == ["Line cells added", "Line cells with no room"]
  tab.type("Finest detail", "3")
  expect tab.texts(css(".stats dd"))[2..] == ["8", "4"]
  tab.type("Finest detail", "2")
  expect tab.texts(css(".stats dd")) == ["4", "0", "4", "4"]
  expect tab.texts(css(".alert p, .lost code"))
    == ["These colors are covered by the line color, so they won't be printed:", "#d32a2f"]

  (added, line, cramped) = (2.5 / 9.0, 3.5 / 9.0, 7.5 / 9.0)
  expect color_in(tab, "Cleaned print", added, 0.5) == "#1d2950"
  tab.click("Lines")
  expect [added, line, cramped].map(x => color_in(tab, "Cleaned print", x, 0.5))
    == ["#e0005a", "#aeaeae", "#0057d9"]

  for _ in 0..2 { tab.click("Undo") }
  expect tab.count(css(".stats dd")) == 2 and tab.attribute("After", "aria-pressed") == "true"
}

test "the line mark moves to another color, and can be taken back" {
  tab = open_match_with("yyrnyy ".repeat(4))
  overrule(tab, "#1d2950", "Make it the line color")
  overrule(tab, "#d32a2f", "Make it the line color")
  expect tab.texts(css("tr:has(.badge) code")) == ["#d32a2f"]
  overrule(tab, "#d32a2f", "Stop using it as the line color")
  expect tab.count(css(".badge")) == 0 and stencils(tab) == "1. Sunflower"
}

test "a color that the line has covered can still be merged into it" {
  tab = open_match_with("yyrnyy ".repeat(4))
  overrule(tab, "#1d2950", "Make it the line color")
  merge(tab, "#d32a2f", "#1d2950")
  go_to(tab, "Detail")
  expect tab.texts(css(".stats dd")) == ["0", "0", "0", "0"] and tab.count(css(".lost")) == 0
}
