import test_tabs { BrowserTab, css, open_tab, role }
import ../page_helpers {
  color_in, go_to, merge, open_match_with, open_with, open_with_freed_ink, overrule, pin, summaries,
}

with test_tabs

const one_lost = "1 color won't be printed. The Detail stage says which."

fn open_match() -> BrowserTab {
  tab = open_tab("/")
  go_to(tab, "Match")
  tab
}

test "each color is listed with its inks, and the one that can't be matched comes first" {
  tab = open_match()
  expect tab.texts(css(".recipes code"))[0] == "#cf2a30"
  expect tab.texts(css(".recipes .danger")) == ["Unmatched. A limit of 5 would match it."]
  expect tab.texts(css("tr:has(code) .recipe")).size == 8
  expect tab.has_text(css("tr", showing: "#4a9c3c"), "Sunflower + Sky")
  expect tab.has_text(css("tr", showing: "#f9692a"), "Sunflower + Rose")
  expect tab.has_text(css("tr", showing: "#cf2a30"), "14.1%")
  expect summaries(tab)[2] == "1 color unmatched"
  expect tab.is_visible(
    "1 of 8 colors can't be matched with 4 screens. The nearest mix is printed instead."
  )
}

test "the unmatched cells are marked on the picture" {
  tab = open_match()
  tab.click("Unmatched")
  expect color_in(tab, "Matched print", 0.75, 0.36) == "#e0005a"
  expect color_in(tab, "Matched print", 0.3, 0.42) != "#e0005a"
}

test "another screen matches everything, and one more than that isn't used" {
  tab = open_match()
  tab.click(each("At most 5 screens: Matched", "At most 6 screens: Uses 5"))
  expect tab.is_visible("Everything is matched: 8 colors from 5 screens.")
  expect tab.count(css(".recipes .danger")) == 0 and summaries(tab)[2] == "All matched"
}

test "a wider tolerance saves a screen" {
  tab = open_match()
  tab.type("Tolerance", "200")
  expect tab.is_visible("20.0%")
  expect tab.is_visible("Everything is matched: 8 colors from 3 screens.")
}

test "a color that no ink can make is flagged at every limit" {
  tab = open_tab("/")
  go_to(tab, "Inks")
  tab.click("Remove Scarlet")
  go_to(tab, "Match")
  expect tab.texts(css(".recipes .danger")) == ["Unmatched, and a higher limit won't help."]
}

test "a row's two chips are the color that's wanted and the one that's printed" {
  tab = open_with("#ffe000")
  go_to(tab, "Match")
  chips = [1, 2].map(n => tab.attribute(css(".pair .color-chip:nth-child({n})"), "style") else "")
  expect chips[0].contains("255, 224, 0") and chips[1].contains("252, 212, 43")
}

test "every unmatched color is listed, even if that takes several pages" {
  violets = List.filled_by(60, i => "#80{i.hex(2)}ff")
  tab = open_with(violets.join(" "))
  go_to(tab, "Match")
  expect summaries(tab)[2] == "60 colors unmatched"
  var listed = tab.texts(css("tr:has(.danger) code"))
  while tab.is_enabled("Next page") {
    tab.click("Next page")
    listed.append(tab.texts(css("tr:has(.danger) code")))
  }

  expect listed == violets
}

test "a color's inks are named rightly when one of them needs no screen" {
  tab = open_with_freed_ink()
  go_to(tab, "Match")
  expect tab.texts(css(".recipes code")) == ["#51b6da", "#1d2950", "#fcd42b"]
  expect tab.texts(css(".recipe")) == ["Sky", "Midnight", "Sunflower"]
}

// Opens Match with two yellow hairlines and a small red square, on navy.
fn open_with_hairlines() -> BrowserTab {
  (plain, lines, square) = ("nnnnnnnnnnnn\n", "nnynnynnnnnn\n", "nnynnynnrrnn\n")
  rows = plain.repeat(2) + lines.repeat(3) + square.repeat(2) + lines.repeat(3) + plain.repeat(2)
  tab = open_with("n = #1d2950\ny = #fcd42b\nr = #d32a2f\n{rows}")
  go_to(tab, "Detail")
  tab.type("Finest detail", "2")
  go_to(tab, "Match")
  tab
}

test "a screen that cleaning frees isn't counted, in the sentence or in the choices of limit" {
  tab = open_with_hairlines()
  expect tab.is_visible("Nothing is unmatched: 3 colors from 2 screens. {one_lost}")
  expect tab.texts(css(".ladder small"))[2..] == ["Uses 2", "Uses 2", "Uses 2", "Uses 2"]
  go_to(tab, "Print")
  expect tab.texts(css(".steps b")) == ["1. Scarlet", "2. Midnight"]
}

test "a screen that hairlines would win goes to the square, and the advice for them comes true" {
  tab = open_with_hairlines()
  tab.click("At most 2 screens: 1 off")
  expect tab.texts(css(".recipes code")) == ["#fcd42b", "#1d2950", "#d32a2f"]
  expect tab.texts(css(".recipe")) == ["Bare paper", "Midnight", "Scarlet"]
  expect tab.texts(css(".recipes .danger")) == ["Unmatched. A limit of 3 would match it."]
  tab.click("At most 3 screens: Uses 2")
  expect summaries(tab)[2] == "1 color lost" and summaries(tab)[6] == "2 screens"
}

test "black takes one screen at every limit" {
  tab = open_with("k = #000000\n" + "kkkkkkkk\n".repeat(8))
  go_to(tab, "Match")
  expect tab.texts(css(".ladder small"))
    == ["1 off", "Uses 1", "Uses 1", "Uses 1", "Uses 1", "Uses 1"]
  expect tab.has_text(css("tr", showing: "#000000"), "30.2%")
  expect tab.is_visible(
    "1 of 1 color can't be matched with 1 screen. The nearest mix is printed instead."
  )
}

// What Match's tab says, and then the warnings of its verdict and of Print.
fn warnings(tab: BrowserTab) -> List<Text> {
  go_to(tab, "Match")
  verdict = tab.texts(css(".controls [role=status].warning"))
  go_to(tab, "Print")
  [summaries(tab)[2]] + verdict + tab.texts(css(".controls .warning"))
}

test "Match and Print warn of a color that's cleaned away, or covered by the line color" {
  (row, has_line, counts) = each(
    ("yyy..n.. ", false, "2 colors from 1 screen"),
    ("..n.. ", false, "1 color from 0 screens"),
    ("yyynrnyyy ", true, "2 colors from 2 screens"),
  )

  tab = open_match_with(row.repeat(4))
  if has_line { overrule(tab, "#1d2950", "Make it the line color") }
  expect warnings(tab) == ["1 color lost", "Nothing is unmatched: {counts}. {one_lost}", one_lost]
}

test "a hairline isn't lost once it's kept, thickened or merged" {
  tab = open_match_with("yyy..n.. ".repeat(4))
  match each("kept", "thickened", "merged") {
    "thickened" => overrule(tab, "#1d2950", "Make it the line color")
    "merged" => merge(tab, "#1d2950", "#fcd42b")
    else => {
      go_to(tab, "Detail")
      tab.type("Finest detail", "1")
    }
  }

  expect warnings(tab) == ["All matched"]
}

test "a color that's unmatched and cleaned away is warned of for both" {
  expect warnings(open_match_with("yyy..k.. ".repeat(4))) == [
    "1 color unmatched",
    "1 of 2 colors can't be matched with 1 screen. The nearest mix is printed instead. {one_lost}",
    "1 color won't print as painted. The Match stage has the details.",
    one_lost,
  ]
}

test "a speck that's pinned to bare paper is off by choice, and is lost all the same" {
  tab = open_match_with("..... .yyy. .yky. .yyy. .....")
  pin(tab, "#000000", "")
  by_choice = "1 pinned color is beyond the tolerance, by your choice."
  expect warnings(tab) == [
    "1 off by choice",
    "Nothing is unmatched: 2 colors from 1 screen. {by_choice} {one_lost}",
    one_lost,
  ]

  tab.type("Size", "2")
  expect tab.texts(css(".steps b")) == ["1. Sunflower"]
  expect tab.attribute(css(".shapes"), "d") == "M52 16H58V22H52Z"
}

test "Match and Print count all that Detail says won't be printed, whatever else they say" {
  // The hairline is another navy, so it's matched however the inks are chosen.
  (hairline, covered, trouble) = (each("", "..m.."), each("", "nrn"), each("", "kk", "pin"))
  tab = open_match_with("yynnyy{covered}yy{hairline}{trouble.replace("pin", "")} ".repeat(4))
  overrule(tab, "#1d2950", "Make it the line color")
  if trouble == "pin" { pin(tab, "#fcd42b", "Rose") }
  go_to(tab, "Detail")
  lost = tab.count(css(".lost code"))
  expect lost == [hairline, covered].count(it => it != "")

  colors = lost.with_noun("color", "colors")
  told = warnings(tab).count(it => it.contains("{colors} won't be printed. The Detail stage"))
  expect told == if lost > 0 { 2 } else { 0 }
  expect summaries(tab)[2] == match trouble {
    "kk" => "1 color unmatched"
    "pin" => "1 off by choice"
    else => if lost > 0 { "{colors} lost" } else { "All matched" }
  }

  go_to(tab, "Match")
  is_well = lost == 0 and trouble == ""
  expect tab.has_text(css("main"), "Everything is matched") == is_well
  expect tab.has_text(css("main"), "1 pinned color is beyond") == (trouble == "pin")
}

test "a limit that would bring a color nearer is named, unless one would match it" {
  (row, limit, advice) = each(
    ("y".repeat(18) + "kk ", 1, "Unmatched. A limit of 2 would bring it to 29.3% off."),
    ("y".repeat(18) + "kk ", 2, "Unmatched, and a higher limit won't help."),
    (Text("yyyyyynn "), 1, "Unmatched. A limit of 2 would match it."),
  )

  tab = open_match_with(row.repeat(4))
  tab.click(css(".ladder button:nth-child({limit})"))
  expect tab.texts(css(".recipes .danger")) == [advice]
}
