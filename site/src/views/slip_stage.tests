import test_tabs { BrowserTab, css }
import ../page_helpers { color_in, go_to, open_stage, open_with, open_with_freed_ink, summaries }

with test_tabs

const paper = "#fcf8ee"

// This is the first dot of the lighthouse's sea, under its orange sky.
fn horizon(tab: BrowserTab, picture: Str) -> Text {
  color_in(tab, "Slipped print {picture} overlaps", 0.1, 184.5 / 288.0)
}

test "a slip as wide as the border only opens gaps in the print that has no overlaps" {
  tab = open_stage("Misalign")
  expect tab.texts(css(".stats dd")) == ["0 mm²", "0 mm²"]
  tab.type("Slip Rose down", "1")
  gaps = tab.texts(css(".stats dd"))
  expect gaps[0] != "0 mm²" and gaps[1] == "0 mm²"
  expect tab.is_visible("↓ 0.5 mm") and summaries(tab)[5] == "1 slipped"
}

test "a gap shows as paper, and can be marked" {
  tab = open_stage("Misalign")
  tab.type("Slip Sky down", "1")
  expect horizon(tab, "without") == paper and horizon(tab, "with") != paper
  tab.click("Mark gaps")
  expect horizon(tab, "without") == "#e0005a" and horizon(tab, "with") != "#e0005a"
}

test "protected paper stays bare however far a screen slips" {
  tab = open_stage("Misalign")
  tab.type("Slip Rose across", "4")
  expect color_in(tab, "Slipped print with overlaps", 49.5 / 72.0, 21.5 / 72.0) == paper
  expect tab.has_text(css(".alert"), "The paper mask")
}

test "shaking moves every screen, and lining up puts them back" {
  tab = open_stage("Misalign")
  tab.click("Shake")
  expect summaries(tab)[5] == "4 slipped"
  expect tab.texts(css(".offset small")).all(it => it.ends_with(" 0 mm") or it.ends_with(" 0.5 mm"))
  tab.click("Line up")
  expect summaries(tab)[5] == "In line" and tab.texts(css(".stats dd")) == ["0 mm²", "0 mm²"]
  expect tab.is_disabled("Undo")
}

test "the page says how much ink the mask catches" {
  // Cells are 8 mm, so three dots are 6 mm.
  tab = open_with("#fcd42b !")
  go_to(tab, "Misalign")
  tab.type("Slip Sunflower across", "3")
  expect tab.texts(css(".alert"))[0].starts_with("48 mm² of ink slips toward protected paper.")
}

test "when an earlier ink needs no screen, each row still shows and moves its own" {
  tab = open_with_freed_ink()
  go_to(tab, "Misalign")
  tab.type("Slip Midnight across", "3")
  expect tab.texts(css(".offset small")) == ["↔ 0 mm", "↕ 0 mm", "→ 6 mm", "↕ 0 mm"]
  expect summaries(tab)[5] == "1 slipped"

  // Midnight pulls 6 mm away from 40 mm of sky, whose overlap covers 2 mm of that.
  expect tab.texts(css(".stats dd")) == ["240 mm²", "160 mm²"]
  tab.type("Slip Midnight down", "-1")
  tab.type("Slip Sky down", "2")
  tab.type("Slip Sky across", "-4")
  expect tab.texts(css(".offset small")) == ["← 8 mm", "↓ 4 mm", "→ 6 mm", "↑ 2 mm"]
  expect summaries(tab)[5] == "2 slipped"
}
