import test_tabs { BrowserTab, css }
import ../page_helpers { color_in, go_to, open_stage, open_with, open_with_freed_ink, summaries }

with test_tabs

// The lighthouse's sun meets the sea at the left of its first reflection, between cells 10 and 11.
fn is_marked(tab: BrowserTab, dot: Int) -> Bool {
  color_in(tab, "Overlapped print", (F64(dot) + 0.5) / 288.0, 47.0 / 72.0) == "#e0005a"
}

test "the marked overlap is as wide as the border that was chosen" {
  tab = open_stage("Overlap")
  tab.click("Changes")
  tab.type("Border width", "2")
  expect [41, 42, 43, 44].map(dot => is_marked(tab, dot)) == [false, true, true, false]
  expect summaries(tab)[4] == "1 mm"
  tab.type("Border width", "0")
  expect not is_marked(tab, 43) and tab.texts(css(".stats dd")) == ["0 mm²", "0 mm²"]
}

test "an overlap under a clear ink shows in After, and not in Before" {
  tab = open_with("#fcd42b #51b6da")
  go_to(tab, "Overlap")
  (yellow, green, blue) = ("#fcd42b", "#519f3a", "#51b6da")
  expect middle_dots(tab) == [yellow, green, blue]
  tab.click("Before")
  expect middle_dots(tab) == [yellow, blue, blue]
}

// These are the fourth to the sixth of eight dots.
fn middle_dots(tab: BrowserTab) -> List<Text> {
  [3.5, 4.5, 5.5].map(dot => color_in(tab, "Overlapped print", dot / 8.0, 0.5))
}

test "a detail that was removed isn't in Before or in After" {
  tab = open_with_freed_ink()
  go_to(tab, "Overlap")
  tab.click(each("Before", "After"))
  expect color_in(tab, "Overlapped print", 2.5 / 7.0, 0.5) == "#51b6da"
}

test "a wide tolerance doesn't hide what shows through" {
  tab = open_with("y = #fcd42b\np = #ff7596\n" + "yyyypppp\n".repeat(4))
  go_to(tab, "Print")
  tab.type("Size", "4")
  go_to(tab, "Match")
  tab.type("Tolerance", "150")
  go_to(tab, "Overlap")
  expect tab.texts(css(".stats dd")) == ["16 mm²", "16 mm²"]
}
