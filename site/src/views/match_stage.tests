import test_tabs { css }
import ../page_helpers {
  color_in, go_to, open_match_with, open_stage, open_with, open_with_freed_ink, summaries,
}
import ../rules/helpers { hairlines_and_square }

with test_tabs

test "each color is listed with its inks, and the one that can't be matched comes first" {
  tab = open_stage("Match")
  expect tab.texts(css(".recipes code"))[0] == "#cf2a30"
  expect tab.texts(css(".recipes .danger")) == ["Unmatched. A limit of 5 would match it."]
  expect tab.texts(css("tr:has(code) .recipe")).size == 8
  expect tab.has_text(css("tr", showing: "#4a9c3c"), "Sunflower + Sky")
  expect tab.has_text(css("tr", showing: "#f9692a"), "Sunflower + Rose")
  expect tab.has_text(css("tr", showing: "#cf2a30"), "14.1%")
  expect summaries(tab)[2] == "1 color unmatched"
  expect tab.is_visible(
    "1 of 8 colors can't be matched with 4 screens. The nearest mix is printed instead."
  )
}

test "the unmatched cells are marked on the picture" {
  tab = open_stage("Match")
  tab.click("Unmatched")
  expect color_in(tab, "Matched print", 0.75, 0.36) == "#e0005a"
  expect color_in(tab, "Matched print", 0.3, 0.42) != "#e0005a"
}

test "another screen matches everything, and one more than that isn't used" {
  tab = open_stage("Match")
  tab.click(each("At most 5 screens: Matched", "At most 6 screens: Uses 5"))
  expect tab.is_visible("Everything is matched: 8 colors from 5 screens.")
  expect tab.count(css(".recipes .danger")) == 0 and summaries(tab)[2] == "All matched"
}

test "a wider tolerance saves a screen" {
  tab = open_stage("Match")
  tab.type("Tolerance", "200")
  expect tab.is_visible("20.0%")
  expect tab.is_visible("Everything is matched: 8 colors from 3 screens.")
}

test "a color that no ink can make is flagged at every limit" {
  tab = open_stage("Inks")
  tab.click("Remove Scarlet")
  go_to(tab, "Match")
  expect tab.texts(css(".recipes .danger")) == ["Unmatched, and a higher limit won't help."]
}

test "a row's two chips are the color that's wanted and the one that's printed" {
  tab = open_with("#ffe000")
  go_to(tab, "Match")
  chips = [1, 2].map(n => tab.attribute(css(".pair .color-chip:nth-child({n})"), "style") else "")
  expect chips[0].contains("255, 224, 0") and chips[1].contains("252, 212, 43")
}

test "every unmatched color is listed, even if that takes several pages" {
  violets = List.filled_by(60, i => "#80{i.hex(2)}ff")
  tab = open_with(violets.join(" "))
  go_to(tab, "Match")
  expect summaries(tab)[2] == "60 colors unmatched"
  var listed = tab.texts(css("tr:has(.danger) code"))
  while tab.is_enabled("Next page") {
    tab.click("Next page")
    listed.append(tab.texts(css("tr:has(.danger) code")))
  }

  expect listed == violets
}

test "a color's inks are named rightly when one of them needs no screen" {
  tab = open_with_freed_ink()
  go_to(tab, "Match")
  expect tab.texts(css(".recipes code")) == ["#51b6da", "#1d2950", "#fcd42b"]
  expect tab.texts(css(".recipe")) == ["Sky", "Midnight", "Sunflower"]
}

test "a screen that cleaning frees isn't counted, in the sentence or in the choices of limit" {
  tab = open_match_with(hairlines_and_square("r"))
  expect tab.is_visible(
    "Nothing is unmatched: 3 colors from 2 screens. 1 color won't be printed. The Detail stage says which."
  )
  expect tab.texts(css(".ladder small"))[2..] == ["Uses 2", "Uses 2", "Uses 2", "Uses 2"]
  go_to(tab, "Print")
  expect tab.texts(css(".steps b")) == ["1. Scarlet", "2. Midnight"]
}

test "a screen that hairlines would win goes to the square, and the advice for them comes true" {
  tab = open_match_with(hairlines_and_square("r"))
  tab.click("At most 2 screens: 1 off")
  expect tab.texts(css(".recipes code")) == ["#fcd42b", "#1d2950", "#d32a2f"]
  expect tab.texts(css(".recipe")) == ["Bare paper", "Midnight", "Scarlet"]
  expect tab.texts(css(".recipes .danger")) == ["Unmatched. A limit of 3 would match it."]
  tab.click("At most 3 screens: Uses 2")
  expect summaries(tab)[2] == "1 color lost" and summaries(tab)[6] == "2 screens"
}

test "black takes one screen at every limit" {
  tab = open_with("k = #000000\n" + "kkkkkkkk\n".repeat(8))
  go_to(tab, "Match")
  expect tab.texts(css(".ladder small"))
    == ["1 off", "Uses 1", "Uses 1", "Uses 1", "Uses 1", "Uses 1"]
  expect tab.has_text(css("tr", showing: "#000000"), "30.2%")
  expect tab.is_visible(
    "1 of 1 color can't be matched with 1 screen. The nearest mix is printed instead."
  )
}

test "a limit that would bring a color nearer is named, unless one would match it" {
  (row, limit, advice) = each(
    ("y".repeat(18) + "kk ", 1, "Unmatched. A limit of 2 would bring it to 29.3% off."),
    ("y".repeat(18) + "kk ", 2, "Unmatched, and a higher limit won't help."),
    (Text("yyyyyynn "), 1, "Unmatched. A limit of 2 would match it."),
  )

  tab = open_match_with(row.repeat(4))
  tab.click(css(".ladder button:nth-child({limit})"))
  expect tab.texts(css(".recipes .danger")) == [advice]
}
