import test_tabs { BrowserTab, css, open_tab, role }
import ../page_helpers { color_in, go_to, summaries, open_with }

with test_tabs

fn open_match() -> BrowserTab {
  tab = open_tab("/")
  go_to(tab, "Match")
  tab
}

test "each color is listed with its inks, and the one that can't be matched comes first" {
  tab = open_match()
  expect tab.texts(css(".recipes code"))[0] == "#cf2a30"
  expect tab.texts(css(".recipes .danger")) == ["Unmatched. A limit of 5 would match it."]
  expect tab.texts(css("tr:has(code) .recipe")).size == 8
  expect tab.has_text(css("tr", showing: "#4a9c3c"), "Sunflower + Sky")
  expect tab.has_text(css("tr", showing: "#f9692a"), "Sunflower + Rose")
  expect tab.has_text(css("tr", showing: "#cf2a30"), "14.1%")
  expect summaries(tab)[2] == "1 color unmatched"
}

test "the unmatched cells are marked on the picture" {
  tab = open_match()
  tab.click("Unmatched")
  expect color_in(tab, "Matched print", 0.75, 0.36) == "#e0005a"
  expect color_in(tab, "Matched print", 0.3, 0.42) != "#e0005a"
}

test "another screen matches everything, and one more than that isn't used" {
  tab = open_match()
  tab.click(each("At most 5 screens: Matched", "At most 6 screens: Uses 5"))
  expect tab.is_visible("Everything is matched: 8 colors from 5 screens.")
  expect tab.count(css(".recipes .danger")) == 0 and summaries(tab)[2] == "All matched"
}

test "a wider tolerance saves a screen" {
  tab = open_match()
  tab.type("Tolerance", "200")
  expect tab.is_visible("20.0%")
  expect tab.is_visible("Everything is matched: 8 colors from 3 screens.")
}

test "a color that no ink can make is flagged at every limit" {
  tab = open_tab("/")
  go_to(tab, "Inks")
  tab.click("Remove Scarlet")
  go_to(tab, "Match")
  expect tab.texts(css(".recipes .danger")) == ["Unmatched, and a higher limit won't help."]
}

test "a row's two chips are the color that's wanted and the one that's printed" {
  tab = open_with("#ffe000")
  go_to(tab, "Match")
  chips = [1, 2].map(n => tab.attribute(css(".pair .color-chip:nth-child({n})"), "style") else "")
  expect chips[0].contains("255, 224, 0") and chips[1].contains("252, 212, 43")
}
