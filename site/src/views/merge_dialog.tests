import test_tabs { BrowserTab, css }
import ../page_helpers { color_in, go_to, merge, open_match_with, overrule, stencils, summaries }

with test_tabs

fn listed_under(tab: BrowserTab, code: Str) -> List<Text> {
  tab.texts(css("[aria-label='Merged into {code}'] code"))
}

// The colors of the yellow, the gray and the navy of "yyggnn".
fn thirds(tab: BrowserTab, picture: Str) -> List<Text> {
  [0.2, 0.5, 0.8].map(across => color_in(tab, picture, across, 0.5))
}

test "merged colors are listed under the one that they count as, and can be unmerged" {
  tab = open_match_with("yyggnn ".repeat(4))
  expect stencils(tab) == "1. Sunflower, 2. Sky, 3. Midnight"
  expect tab.texts(css("tr:has(.danger) code")) == ["#898fa3"]

  merge(tab, "#898fa3", "#1d2950")
  expect tab.is_visible("Everything is matched: 2 colors from 2 screens.")
  expect listed_under(tab, "#1d2950") == ["#898fa3"]
    and stencils(tab) == "1. Sunflower, 2. Midnight"

  merge(tab, "#1d2950", "#fcd42b")
  expect tab.texts(css(".pair code")) == ["#fcd42b"] and stencils(tab) == "1. Sunflower"
  expect listed_under(tab, "#fcd42b") == ["#898fa3", "#1d2950"]

  tab.click("Unmerge #1d2950")
  expect thirds(tab, "Matched print") == ["#fcd42b", "#fcd42b", "#1d2950"]
  tab.click("Unmatched")
  expect not thirds(tab, "Matched print").has("#e0005a")
  tab.click("As painted")
  expect thirds(tab, "Matched print") == ["#fcd42b", "#898fa3", "#1d2950"]
  go_to(tab, "Design")
  expect summaries(tab)[0] == "3 colors"
  expect thirds(tab, "Your design") == ["#fcd42b", "#898fa3", "#1d2950"]
}

test "several colors are merged in one step, and the nearest are offered first" {
  tab = open_match_with("yyggnnkk ".repeat(4))
  overrule(tab, "#000000", "Merge into another color…")
  expect tab.texts(css(".candidates code")) == ["#000000", "#1d2950", "#898fa3", "#fcd42b"]
  expect tab.is_disabled("Merge 1 color")
  tab.click("Merge into #000000")
  expect tab.is_disabled("Merge 0 colors into #000000")
  tab.click("Merge into #1d2950")
  tab.click("Select #898fa3")
  tab.click("Merge 2 colors into #1d2950")
  expect listed_under(tab, "#1d2950") == ["#000000", "#898fa3"]
  expect tab.is_focused("Overrule #1d2950")
  tab.click("Undo")
  expect tab.count(css(".merged")) == 0 and tab.count(css(".pair")) == 4
}

test "a merge can be taken back after both its colors are painted out" {
  tab = open_match_with("yyggnn ".repeat(4))
  merge(tab, "#898fa3", "#1d2950")
  go_to(tab, "Design")
  tab.type("Cells across", "2")
  tab.click("Resize")
  go_to(tab, "Match")
  expect tab.texts(css(".recipe")) == ["Sunflower", "No cells to print"]
  tab.click("Unmerge #898fa3")
  expect tab.texts(css(".recipe")) == ["Sunflower"]
}

test "colors on several pages are merged together, and paging or sorting merges nothing" {
  tab = open_match_with(List.filled_by(30, i => "#80{i.hex(2)}ff").join(","))
  overrule(tab, "#8000ff", "Merge into another color…")
  tab.click("Merge into #8001ff")
  tab.click("Cells")
  tab.click(css("dialog [aria-label='Next page']"))
  tab.click("Select #801dff")
  tab.click("Merge 2 colors into #8001ff")
  expect listed_under(tab, "#8001ff") == ["#8000ff", "#801dff"]
}
