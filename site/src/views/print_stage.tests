import test_tabs { css }
import ../page_helpers {
  color_in, go_to, open_stage, open_with, open_with_freed_ink, path_of, sheet_labels, summaries,
}

with test_tabs

test "the sheets are in printing order, and the steps show the print building up" {
  tab = open_stage("Print")
  expect sheet_labels(tab) == [
    "Paper mask (not a screen)",
    "Screen 1 of 4: Sunflower",
    "Screen 2 of 4: Sky",
    "Screen 3 of 4: Rose",
    "Screen 4 of 4: Midnight",
  ]
  expect tab.is_enabled("Print 5 sheets") and summaries(tab)[6] == "4 screens"

  // The grass is yellow until the blue goes over it.
  grass = [1, 2].map(number => color_in(tab, "The print after screen {number}", 0.92, 0.68))
  expect grass == ["#fcd42b", "#519f3a"]
}

test "a download has the shapes and marks that are shown, and a trial slip isn't in it" {
  tab = open_stage("Print")
  (shapes, marks) = (path_of(tab, 3, "shapes"), path_of(tab, 3, "marks"))
  go_to(tab, "Misalign")
  tab.click("Shake")
  go_to(tab, "Print")
  tab.click("Download screen-2.svg")
  file = tab.downloads()[0]
  expect file.name == "screen-2.svg" and file.text().contains(`width="172mm" height="184mm"`)
  expect file.text().contains("d=\"{shapes}\"") and file.text().contains("d=\"{marks}\"")
}

test "on paper, there are only the sheets, at their real size" {
  tab = open_stage("Print")
  tab.set_printing(true)
  expect not tab.is_visible("Print 5 sheets") and not tab.is_visible("Overprint")
  widths = tab.bounding_boxes(css(".sheets svg")).map(box => (box.width * 25.4 / 96.0).round())
  expect widths == [172.0, 172.0, 172.0, 172.0, 172.0]
}

test "a size that won't fit the page is warned of" {
  tab = open_stage("Print")
  expect tab.is_visible("144 × 144 mm") and not tab.has_text(css("main"), "won't fit")
  tab.type("Size", "3")
  expect tab.has_text(css("main"), "each sheet is 244 × 256 mm, which won't fit")
}

test "a limit of one screen gives one stencil" {
  tab = open_stage("Match")
  tab.click(css(".ladder button:first-child"))
  go_to(tab, "Print")
  expect tab.texts(css(".steps b")) == ["Paper mask", "1. Midnight"]
}

test "when an earlier ink needs no screen, each stencil and step still has its own ink" {
  tab = open_with_freed_ink()
  go_to(tab, "Print")
  expect sheet_labels(tab) == ["Screen 1 of 2: Sky", "Screen 2 of 2: Midnight"]
  expect [1, 2].map(sheet => path_of(tab, sheet, "shapes"))
    == ["M27 14H69V54H27Z", "M67 14H83V54H67Z"]

  expect tab.texts(css(".steps b")) == ["1. Sky", "2. Midnight"]
  expect tab.texts(css(".steps small")) == ["Print it, and let it dry.", "This finishes the print."]
  expect summaries(tab)[6] == "2 screens"
  (paper, sky, midnight) = ("#fcf8ee", "#51b6da", "#1d2950")
  expect [0.3, 0.9].map(x => color_in(tab, "The print after screen 1", x, 0.5)) == [sky, paper]
  expect [0.3, 0.9].map(x => color_in(tab, "The print after screen 2", x, 0.5)) == [sky, midnight]
}

test "a color that can't be matched is warned of before printing" {
  warning = "1 color won't print as painted. The Match stage has the details."
  tab = open_stage("Print")
  expect tab.is_visible(warning)
  go_to(tab, "Match")
  tab.click("At most 5 screens: Matched")
  go_to(tab, "Print")
  expect tab.is_enabled("Print 6 sheets") and not tab.is_visible(warning)
}

test "the mask's step shows just the protected paper" {
  tab = open_with("#fcd42b ! .")
  go_to(tab, "Print")
  expect [0.2, 0.5, 0.8].map(x => color_in(tab, "The masked paper", x, 0.5))
    == ["#fcf8ee", "#8fb4d9", "#fcf8ee"]
}

test "a sheet's label is below the design, where it can't let ink through onto the print" {
  // The design ends at 158 mm, and its marks at 170 mm.
  tab = open_stage("Print")
  expect tab.attribute(css(".sheets svg:nth-child(2) text:first-of-type"), "y") == "178"
}
