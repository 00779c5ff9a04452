import test_tabs { BrowserTab, css }
import ../page_helpers { go_to, merge, open_match_with, overrule, pin, summaries }

with test_tabs

const one_lost = "1 color won't be printed. The Detail stage says which."

// What Match's tab says, and then the warnings of its verdict and of Print.
fn warnings(tab: BrowserTab) -> List<Text> {
  go_to(tab, "Match")
  verdict = tab.texts(css(".controls [role=status].warning"))
  go_to(tab, "Print")
  [summaries(tab)[2]] + verdict + tab.texts(css(".controls .warning"))
}

test "Match and Print warn of a color that's cleaned away, or covered by the line color" {
  (row, has_line, counts) = each(
    ("yyy..n.. ", false, "2 colors from 1 screen"),
    ("..n.. ", false, "1 color from 0 screens"),
    ("yyynrnyyy ", true, "2 colors from 2 screens"),
  )

  tab = open_match_with(row.repeat(4))
  if has_line { overrule(tab, "#1d2950", "Make it the line color") }
  expect warnings(tab) == ["1 color lost", "Nothing is unmatched: {counts}. {one_lost}", one_lost]
}

test "a hairline isn't lost once it's kept, thickened or merged" {
  tab = open_match_with("yyy..n.. ".repeat(4))
  match each("kept", "thickened", "merged") {
    "thickened" => overrule(tab, "#1d2950", "Make it the line color")
    "merged" => merge(tab, "#1d2950", "#fcd42b")
    else => {
      go_to(tab, "Detail")
      tab.type("Finest detail", "1")
    }
  }

  expect warnings(tab) == ["All matched"]
}

test "a color that's unmatched and cleaned away is warned of for both" {
  expect warnings(open_match_with("yyy..k.. ".repeat(4))) == [
    "1 color unmatched",
    "1 of 2 colors can't be matched with 1 screen. The nearest mix is printed instead. {one_lost}",
    "1 color won't print as painted. The Match stage has the details.",
    one_lost,
  ]
}

test "a speck that's pinned to bare paper is off by choice, and is lost all the same" {
  tab = open_match_with("..... .yyy. .yky. .yyy. .....")
  pin(tab, "#000000", "")
  by_choice = "1 pinned color is beyond the tolerance, by your choice."
  expect warnings(tab) == [
    "1 off by choice",
    "Nothing is unmatched: 2 colors from 1 screen. {by_choice} {one_lost}",
    one_lost,
  ]

  tab.type("Size", "2")
  expect tab.texts(css(".steps b")) == ["1. Sunflower"]
  expect tab.attribute(css(".shapes"), "d") == "M52 16H58V22H52Z"
}

test "Match and Print count all that Detail says won't be printed, whatever else they say" {
  // The hairline is another navy, so it's matched however the inks are chosen.
  (hairline, covered, trouble) = (each("", "..m.."), each("", "nrn"), each("", "kk", "pin"))
  tab = open_match_with("yynnyy{covered}yy{hairline}{trouble.replace("pin", "")} ".repeat(4))
  overrule(tab, "#1d2950", "Make it the line color")
  if trouble == "pin" { pin(tab, "#fcd42b", "Rose") }
  go_to(tab, "Detail")
  lost = tab.count(css(".lost code"))
  expect lost == [hairline, covered].count(it => it != "")

  colors = lost.with_noun("color", "colors")
  told = warnings(tab).count(it => it.contains("{colors} won't be printed. The Detail stage"))
  expect told == if lost > 0 { 2 } else { 0 }
  expect summaries(tab)[2] == match trouble {
    "kk" => "1 color unmatched"
    "pin" => "1 off by choice"
    else => if lost > 0 { "{colors} lost" } else { "All matched" }
  }

  go_to(tab, "Match")
  is_well = lost == 0 and trouble == ""
  expect tab.has_text(css("main"), "Everything is matched") == is_well
  expect tab.has_text(css("main"), "1 pinned color is beyond") == (trouble == "pin")
}
