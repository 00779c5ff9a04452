import test_tabs { BrowserTab, css, open_tab }
import ../page_helpers { color_in, go_to, summaries }

with test_tabs

// The lighthouse's sun meets the sea at the left of its first reflection, between cells 10 and 11.
fn is_marked(tab: BrowserTab, dot: Int) -> Bool {
  color_in(tab, "Overlapped print", (F64(dot) + 0.5) / 288.0, 47.0 / 72.0) == "#e0005a"
}

test "the marked overlap is as wide as the border that was chosen" {
  tab = open_tab("/")
  go_to(tab, "Overlap")
  tab.click("Changes")
  tab.type("Border width", "2")
  expect [41, 42, 43, 44].map(dot => is_marked(tab, dot)) == [false, true, true, false]
  expect summaries(tab)[4] == "1 mm"
  tab.type("Border width", "0")
  expect not is_marked(tab, 43) and tab.texts(css(".stats dd")) == ["0 mm²", "0 mm²"]
}
