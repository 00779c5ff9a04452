import test_tabs { BrowserTab, css }
import ../page_helpers {
  color_in, go_to, open_match_with, open_print_with, path_of, pin, sheet_labels, stencils,
  summaries,
}

with test_tabs

fn notices(tab: BrowserTab) -> List<Text> { tab.texts(css(".varnish-notice")) }

test "the switch adds a last sheet, which is counted, listed and downloaded like the others" {
  tab = open_print_with("yynn....")
  expect not tab.is_checked("Varnish") and summaries(tab)[6] == "2 screens"
  tab.click("Varnish")
  expect sheet_labels(tab)
    == ["Screen 1 of 3: Sunflower", "Screen 2 of 3: Midnight", "Screen 3 of 3: Varnish"]
  expect summaries(tab)[6] == "3 screens" and tab.is_enabled("Print 3 sheets")
  expect tab.texts(css(".steps b")) == ["1. Sunflower", "2. Midnight", "3. Varnish"]
  expect tab.texts(css(".steps small"))
    == ["Print it, and let it dry.", "Print it, and let it dry.", "This finishes the print."]
  expect notices(tab) == []

  tab.click("Download screen-3.svg")
  file = tab.downloads()[0].text()
  expect file.contains(`d="M47 14H57V22H47Z"`) and file.contains(">Screen 3 of 3: Varnish<")
}

test "its small picture veils the ink and the rim, but not protected paper" {
  tab = open_print_with("!yynn...")
  tab.click("Varnish")
  (paper, on_yellow, on_navy, on_paper) = ("#fcf8ee", "#8eaba3", "#6987ac", "#8eb3d5")
  expect List.filled_by(8, x => color_in(tab, "Where the varnish goes", (F64(x) + 0.5) / 8.0, 0.5))
    == [paper, on_yellow, on_yellow, on_navy, on_navy, on_paper, paper, paper]
}

// Overlap's figures, and the colors along the middle of its picture.
fn overlaps_in(tab: BrowserTab) -> List<Text> {
  go_to(tab, "Overlap")
  tab.texts(css(".stats dd"))
    + List.filled_by(32, dot => color_in(tab, "Overlapped print", (F64(dot) + 0.5) / 32.0, 0.5))
}

test "it adds no overlap, has no slip, and isn't on the shelf" {
  set_time_limit(120s)

  tab = open_print_with("yynn....")
  before = overlaps_in(tab)
  go_to(tab, "Print")
  tab.click("Varnish")
  expect overlaps_in(tab) == before and before[0] == "4 mm²"
  go_to(tab, "Misalign")
  expect tab.texts(css(".slips .ink")) == ["Sunflower", "Midnight"]
  expect summaries(tab)[1] == "7 in stock" and summaries(tab)[6] == "3 screens"
}

test "with no ink to print, there are no sheets" {
  tab = open_print_with("....")
  tab.click("Varnish")
  expect tab.is_checked("Varnish") and tab.is_disabled("Print 0 sheets")
  expect summaries(tab)[6] == "0 screens" and notices(tab) == []
}

test "Match counts it, and both stages say when it takes an ink's screen" {
  set_time_limit(120s)

  tab = open_print_with("yynnnn")
  tab.click("Varnish")
  go_to(tab, "Match")
  expect tab.is_visible("Everything is matched: 2 colors from 3 screens, counting the varnish.")
  expect tab.texts(css(".ladder small"))
    == ["1 off", "1 off", "Matched", "Uses 3", "Uses 3", "Uses 3"]

  tab.click("At most 2 screens: 1 off")
  notice = "The inks filled the limit of 2, so they were chosen again to leave the varnish a screen. A higher limit gives them more room."
  expect notices(tab) == [notice]
  expect tab.texts(css(".recipes .danger")) == ["Unmatched. A limit of 3 would match it."]
  go_to(tab, "Print")
  expect notices(tab) == [notice] and tab.texts(css(".steps b")) == ["1. Midnight", "2. Varnish"]
}

test "it takes the screen that a speck frees, with no notice" {
  tab = open_match_with("....... ....... ..yyy.. ..yny.. ..yyy.. ....... .......")
  tab.click(css(".ladder button:nth-child(2)"))
  go_to(tab, "Print")
  tab.type("Size", "2")
  tab.click("Varnish")
  expect sheet_labels(tab) == ["Screen 1 of 2: Sunflower", "Screen 2 of 2: Varnish"]

  // The design's corner is at 48, 14, so these are squares of 9 and 25 cells.
  expect [1, 2].map(n => path_of(tab, n, "shapes")) == ["M52 18H58V24H52Z", "M50 16H60V26H50Z"]
  expect notices(tab) == [] and summaries(tab)[2] == "1 color lost"
  go_to(tab, "Match")
  expect notices(tab) == []
}

test "both stages say why it's set aside, and it returns when there's room" {
  set_time_limit(120s)

  (limit, steps, reason) = each(
    (1, "1. Scarlet", "the ink needs the only screen that the limit allows"),
    (2, "1. Sunflower, 2. Rose", "the pinned inks fill the limit of 2"),
  )

  tab = open_print_with("rrrr")
  tab.click("Varnish")
  go_to(tab, "Match")
  pin(tab, "#d32a2f", "Sunflower + Rose")
  tab.click(css(".ladder button:nth-child({limit})"))
  expect notices(tab) == ["The varnish is set aside, since {reason}."] and stencils(tab) == steps
  go_to(tab, "Print")
  expect notices(tab) == ["The varnish is set aside, since {reason}."] and tab.is_checked("Varnish")
  expect tab.texts(css(".steps small")).last() == "This finishes the print."

  go_to(tab, "Match")
  tab.click(css(".ladder button:nth-child(3)"))
  expect notices(tab) == [] and stencils(tab) == "1. Sunflower, 2. Rose, 3. Varnish"
}
