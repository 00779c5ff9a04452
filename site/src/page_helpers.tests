import test_tabs { BrowserTab, css }
import ./rules/color
import ./rules/helpers { four_rows, starting_grid }

// The color of a picture, at fractions of its width and height.
pub fn color_in(tab: BrowserTab, picture: Str, across: F64, down: F64) -> Text {
  canvas = css("canvas[aria-label='{picture}']")
  box = tab.bounding_box(canvas)
  found = tab.color_at(canvas, across * box.width, down * box.height)
  color.hex(color.rgb(u8(found.r), u8(found.g), u8(found.b)))
}

// Moves the pointer to fractions of the painting surface's width and height.
pub fn point(tab: BrowserTab, across: F64, down: F64) {
  box = tab.bounding_box(css(".surface"))
  tab.point_at(css(".surface"), across * box.width, down * box.height)
}

pub fn go_to(tab: BrowserTab, stage: Str) { tab.click(css("[role=tab] b", text: stage)) }

// What each stage's tab says under its name.
pub fn summaries(tab: BrowserTab) -> List<Text> { tab.texts(css("[role=tab] small")) }

// Opens a stage, with the job that the page starts with.
pub fn open_stage(stage: Str) -> BrowserTab {
  tab = test_tabs.open_tab("/")
  go_to(tab, stage)
  tab
}

// Opens the page with a design that's typed in as a grid.
pub fn open_with(grid: Str) -> BrowserTab {
  tab = test_tabs.open_tab("/")
  tab.click("Paste a grid")
  tab.type(css("textarea"), grid)
  tab.click("Use this grid")
  tab
}

// Opens Match with rows such as "yyggnn", in the colors of `starting_grid`, and a finest detail of
// 2.
pub fn open_match_with(rows: Str) -> BrowserTab {
  tab = open_with(starting_grid(rows))
  go_to(tab, "Detail")
  tab.type("Finest detail", "2")
  go_to(tab, "Match")
  tab
}

// Opens Print with four of this row, in cells of 2 mm.
pub fn open_print_with(row: Str) -> BrowserTab {
  tab = open_match_with(four_rows(row))
  go_to(tab, "Print")
  tab.type("Size", "2")
  tab
}

// Picks an item from a color's menu in Match.
pub fn overrule(tab: BrowserTab, code: Str, item: Str) {
  tab.click("Overrule {code}")
  tab.click(item)
}

pub fn merge(tab: BrowserTab, code: Str, into: Str) {
  overrule(tab, code, "Merge into another color…")
  tab.click("Merge into {into}")
  tab.click("Merge 1 color into {into}")
}

// Pins a color to inks that are named as in "Sunflower + Rose".
pub fn pin(tab: BrowserTab, code: Str, names: Str) {
  overrule(tab, code, "Pin to a mix…")
  for name in tab.texts(css("dialog label")) {
    if tab.is_checked(name) != names.contains(name) { tab.click(name) }
  }

  tab.click("Pin")
}

// The steps that Print lists. This leaves Match open.
pub fn stencils(tab: BrowserTab) -> Text {
  go_to(tab, "Print")
  steps = tab.texts(css(".steps b")).join(", ")
  go_to(tab, "Match")
  steps
}

// The label of each sheet that Print shows.
pub fn sheet_labels(tab: BrowserTab) -> List<Text> { tab.texts(css(".sheets text:first-of-type")) }

// The path of a sheet's "shapes" or "marks". The first sheet is number 1.
pub fn path_of(tab: BrowserTab, sheet: Int, part: Str) -> Text {
  tab.attribute(css(".sheets svg:nth-child({sheet}) .{part}"), "d") else panic("no such path")
}

// Opens the page with sky beside midnight, in 7 × 5 cells of 8 mm. The sky's speck of Sunflower is
// removed, which frees the first ink, so no screen's number follows from its ink's position.
pub fn open_with_freed_ink() -> BrowserTab {
  rows = "bbbbbnn\n".repeat(2)
  tab = open_with("y = #fcd42b\nb = #51b6da\nn = #1d2950\n{rows}bbybbnn\n{rows}")
  go_to(tab, "Detail")
  tab.type("Finest detail", "2")
  expect tab.is_visible("Sunflower has nothing left to print, so it needs no screen.")
  tab
}
