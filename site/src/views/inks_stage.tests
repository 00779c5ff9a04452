import test_tabs { BrowserTab, css }
import ../page_helpers { color_in, go_to, open_stage, open_with_freed_ink, summaries }

with test_tabs

fn sun(tab: BrowserTab) -> Text { color_in(tab, "Matched print", 0.3, 0.55) }

test "the print follows an ink's opacity and the paper's color" {
  tab = open_stage("Inks")
  expect sun(tab) == "#fcd42b"
  tab.type("Paper color", "#ffffff")
  expect sun(tab) == "#ffd92e"
  tab.click("Undo")
  tab.type("Opacity of Sunflower", "50")
  tab.type("Opacity of Sunflower", "5")
  expect sun(tab) == "#fcd32b"

  // Both moves of the slider are one step.
  tab.click("Undo")
  expect tab.value("Opacity of Sunflower") == "15" and tab.is_disabled("Undo")
}

test "the print follows an ink's color" {
  tab = open_stage("Inks")
  tab.type("Paper color", "#ffffff")
  tab.type("Color of Sunflower", "#ffd030")
  expect sun(tab) == "#ffd030"
}

test "an ink that has run out loses its screen" {
  tab = open_stage("Inks")
  expect tab.count(css(".shelf li:has(#ink-2) .badge", text: "Screen 1")) == 1
  tab.click("Sunflower is in stock")
  expect tab.count(css(".shelf li:has(#ink-2) .badge")) == 0
  expect summaries(tab)[1] == "6 in stock"
}

test "inks can be added until the shelf is full" {
  tab = open_stage("Inks")
  tab.click("Add an ink")
  expect tab.is_focused("Name of ink 8") and tab.value("Color of Ink 8") == "#cf2a30"
  tab.type("Name of ink 8", "Brick")
  expect tab.is_visible("Remove Brick")
  for _ in 0..4 { tab.click("Add an ink") }
  expect tab.is_disabled("Add an ink") and tab.count(css(".shelf li")) == 12
}

test "with no inks, the print is bare paper and the page says why" {
  tab = open_stage("Inks")
  for name in ["Chalk", "Sunflower", "Sky", "Rose", "Fern", "Scarlet", "Midnight"] {
    tab.click("Remove {name}")
  }

  expect tab.is_visible("There's no ink to print with. Add one, or tick one.")
  expect sun(tab) == "#fcf8ee"
}

test "an ink's badge has its turn at the press, and one that was freed has none" {
  tab = open_with_freed_ink()
  go_to(tab, "Inks")
  expect [2, 3, 7].map(id => tab.texts(css(".shelf li:has(#ink-{id}) .badge")).join(""))
    == ["", "Screen 1", "Screen 2"]
}
