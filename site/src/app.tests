import test_tabs { css, open_tab }
import ./page_helpers {
  go_to, merge, open_match_with, open_with, overrule, path_of, pin, sheet_labels,
}

with test_tabs

test "the example in README.md runs as shown" {
  tab = open_with("y = #fcd42b\ng = #519f3a\nb = #51b6da\nyy..bb\nyyggbb\n.yggb.")
  go_to(tab, "Print")
  expect sheet_labels(tab) == ["Screen 1 of 2: Sunflower", "Screen 2 of 2: Sky"]
  expect tab.is_enabled("Print 2 sheets")

  // Cells are 8 mm, the design's corner is at 31, 14, and each row is one rectangle.
  expect path_of(tab, 1, "shapes") == "M31 14H47V22H31ZM31 22H63V30H31ZM39 30H63V38H39Z"
  expect path_of(tab, 2, "shapes") == "M63 14H79V22H63ZM47 22H79V30H47ZM47 30H71V38H47Z"
}

test "a sample replaces the design, and Undo brings that back" {
  tab = open_tab("/")
  expect tab.is_visible("8 colors") and tab.is_disabled("Undo")
  tab.click("New")
  tab.click("Moth, on dark paper")
  expect tab.is_visible("6 colors")
  go_to(tab, "Inks")
  expect tab.value("Paper color") == "#1f2230"
  tab.click("Undo")
  expect tab.value("Paper color") == "#fcf8ee"
  expect tab.is_visible("8 colors")
  tab.click("Redo")
  expect tab.is_visible("6 colors") and tab.is_disabled("Redo")
}

test "the figures of each stage agree with a design that's worked out by hand" {
  // Yellow meets blue along 5 cells of 2 mm, and the blue has a speck of yellow in it.
  tab = open_with(
    "y = #fcd42b\nb = #51b6da\n" + "yybbbbbbb\n".repeat(2) + "yybbbybbb\n" + "yybbbbbbb\n".repeat(2)
  )
  go_to(tab, "Print")
  tab.type("Size", "2")
  go_to(tab, "Detail")
  tab.type("Finest detail", "2")
  expect tab.texts(css(".stats dd")) == ["1", "0"]
  go_to(tab, "Overlap")
  tab.type("Border width", "2")
  expect tab.texts(css(".stats dd")) == ["10 mm²", "10 mm²"]
  go_to(tab, "Misalign")
  tab.type("Slip Sky across", "3")
  expect tab.texts(css(".stats dd")) == ["15 mm²", "5 mm²"]
}

test "Next leads through the stages, which all fit a phone" {
  set_time_limit(120s)

  tab = open_tab("/")
  tab.resize(390, 800)
  for stage in ["Inks", "Match", "Detail", "Overlap", "Misalign", "Print"] {
    expect not tab.overflows_horizontally(css("html"))
    tab.click("Next: {stage}")
    expect tab.texts(css("[role=tab]:focus b")) == [stage]
  }

  expect not tab.overflows_horizontally(css("html")) and tab.count(css(".next")) == 0
}

test "the keys choose a tool, undo and redo" {
  tab = open_with("teal gold")
  tab.press_in(css(".surface"), "f")
  expect tab.attribute("Fill", "aria-pressed") == "true"
  tab.press("ctrl+z")
  expect tab.is_visible("8 colors")
  tab.press("ctrl+shift+z")
  expect tab.is_visible("2 colors")
}

test "clicking and typing at random never breaks the page" {
  set_time_limit(120s)

  open_with("red teal gold\n! navy .").run_random_steps(60)
}

test "nor does it when colors are merged, thickened and pinned" {
  set_time_limit(120s)

  tab = open_match_with("yyrnyg ss!nkg")
  merge(tab, "#898fa3", "#000000")
  overrule(tab, "#1d2950", "Make it the line color")
  pin(tab, "#d32a2f", "Sunflower + Rose")
  tab.run_random_steps(60)
}
