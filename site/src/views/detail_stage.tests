import test_tabs { css, open_tab }
import ../page_helpers { color_in, go_to, point, summaries }

with test_tabs

test "a small star is removed, until the finest detail is one cell" {
  tab = open_tab("/")
  go_to(tab, "Detail")
  (star, sky) = (4.5 / 72.0, 2.5 / 72.0)
  expect color_in(tab, "Cleaned print", star, star) == color_in(tab, "Cleaned print", sky, sky)
  tab.click("Before")
  expect color_in(tab, "Cleaned print", star, star) == "#fcd42b"
  tab.click("Changes")
  expect color_in(tab, "Cleaned print", star, star) == "#e0005a"
  tab.click("After")
  tab.type("Finest detail", "1")
  expect color_in(tab, "Cleaned print", star, star) == "#fcd42b"
  expect tab.texts(css(".stats dd")) == ["0", "0"] and summaries(tab)[3] == "0 cells changed"
}

test "a color that's only in a speck is named, and its screen is saved" {
  tab = open_tab("/")
  tab.click("New")
  tab.click("Pears")
  tab.type("Paint color", "#d42a30")
  tab.type("Brush size", "1")
  point(tab, 0.35, 0.6)
  tab.pointer_down()
  tab.pointer_up()
  go_to(tab, "Detail")
  expect tab.texts(css(".lost code")) == ["#d42a30"]
  expect tab.is_visible("Scarlet has nothing left to print, so it needs no screen.")
}
