import test_tabs { BrowserTab, css }
import ../page_helpers { color_in, go_to, open_match_with, overrule, pin, stencils, summaries }

with test_tabs

fn row_of(tab: BrowserTab, code: Str) -> Text { tab.texts(css("tr", showing: code))[0] }

test "the color is shown as its inks are picked, and the pin is one step" {
  tab = open_match_with("f=#2f9e5b " + "ffff ".repeat(4))
  expect stencils(tab) == "1. Fern"
  overrule(tab, "#2f9e5b", "Pin to a mix…")
  tab.click("Fern")
  expect tab.is_visible("Printed: #fcf8ee")
  for name in ["Sky", "Sunflower"] { tab.click(name) }
  expect tab.is_visible("Printed: #519f3a") and tab.is_visible("Sunflower + Sky is 4.0% off.")
  expect (tab.attribute(css(".proof :last-child i"), "style") else "").contains("81, 159, 58")

  tab.click("Pin")
  expect stencils(tab) == "1. Sunflower, 2. Sky" and summaries(tab)[2] == "All matched"
  expect color_in(tab, "Matched print", 0.5, 0.5) == "#519f3a"
  expect tab.texts(css(".badge")) == ["Pinned"] and tab.count(css(".recipes small")) == 0
  tab.click("Undo")
  expect stencils(tab) == "1. Fern"
  tab.click("Redo")
  overrule(tab, "#2f9e5b", "Unpin")
  expect stencils(tab) == "1. Fern" and tab.count(css(".badge")) == 0
}

test "a pinned color that's beyond the tolerance is flagged as her choice, with no advice" {
  (mix, off, steps) = each(("Midnight", "30.2%", "1. Midnight"), ("", "97.9%", ""))
  tab = open_match_with("kkkk ".repeat(4))
  pin(tab, "#000000", mix)
  expect tab.texts(css(".recipes small")) == ["Beyond the tolerance, by your choice."]
  expect row_of(tab, "#000000").contains(off) and summaries(tab)[2] == "1 off by choice"
  expect tab.has_text(css("main"), "Nothing is unmatched") and stencils(tab) == steps
  expect not tab.texts(css(".ladder small")).any(it => it == "Matched" or it == "1 off")
  go_to(tab, "Print")
  expect tab.texts(css(".alert")) == ["1 pinned color is beyond the tolerance, by your choice."]
}

test "colors that are off by choice are counted apart from those that are unmatched" {
  tab = open_match_with("yyyyrrnn ".repeat(4))
  tab.click(css(".ladder button:nth-child(2)"))
  pin(tab, "#d32a2f", "Sunflower + Rose")
  expect stencils(tab) == "1. Sunflower, 2. Rose" and summaries(tab)[2] == "1 color unmatched"
  expect tab.texts(css(".recipes code")) == ["#1d2950", "#d32a2f", "#fcd42b"]
  expect row_of(tab, "#1d2950").contains("47.0%") and row_of(tab, "#d32a2f").contains("13.4%")
  expect tab.texts(css(".recipes .danger")) == ["Unmatched. A limit of 3 would match it."]
  expect tab.texts(css(".ladder small"))[1..4] == ["1 off", "As pinned", "Uses 3"]
  expect tab.is_visible(
    "1 of 3 colors can't be matched with 2 screens. The nearest mix is printed instead. 1 pinned color is beyond the tolerance, by your choice."
  )

  tab.click("Unmatched")
  expect [0.6, 0.9].map(x => color_in(tab, "Matched print", x, 0.5) == "#e0005a") == [false, true]
}

fn open_all_pinned() -> BrowserTab {
  tab = open_match_with("nnnnrrss ".repeat(4))
  pin(tab, "#1d2950", "Midnight")
  pin(tab, "#d32a2f", "Sunflower + Rose")
  pin(tab, "#52bbe8", "Sky")
  tab
}

const with_the_pin = "1. Sunflower, 2. Sky, 3. Rose, 4. Midnight"
const without_it = "1. Sky, 2. Scarlet, 3. Midnight"

fn expect_set_aside(tab: BrowserTab, cause: Str, steps: Str) {
  for stage in ["Print", "Match"] {
    go_to(tab, stage)
    expect tab.texts(css(".set-aside"))
      == ["The pin of #d32a2f to Sunflower + Rose is set aside, since {cause}."]
  }

  expect row_of(tab, "#d32a2f").contains("Pin set aside") and stencils(tab) == steps
}

test "a pin is set aside for the limit, and returns by itself" {
  set_time_limit(120s)

  tab = open_all_pinned()
  expect stencils(tab) == with_the_pin
  tab.click("At most 3 screens: Matched")
  expect_set_aside(tab, "it would take the pinned inks past the limit of 3", without_it)
  overrule(tab, "#d32a2f", "Pin to a mix…")
  expect tab.has_text(css("dialog"), "This pin would be set aside")
  tab.click("Cancel")
  tab.click(css(".ladder button:nth-child(2)"))
  tab.click("At most 4 screens: As pinned")
  expect stencils(tab) == with_the_pin and tab.count(css(".set-aside")) == 0
}

test "a pin that's set aside can be taken back" {
  tab = open_match_with("rr rr")
  tab.click(css(".ladder button:first-child"))
  pin(tab, "#d32a2f", "Sunflower + Rose")
  expect tab.count(css(".set-aside")) == 1
  overrule(tab, "#d32a2f", "Unpin")
  expect tab.count(css(".set-aside, .badge")) == 0
}

test "an ink that another tab removes isn't pinned by a dialog that was already open" {
  tab = open_match_with("rr rr")
  overrule(tab, "#d32a2f", "Pin to a mix…")
  tab.click("Rose")
  other = test_tabs.open_tab("/")
  go_to(other, "Inks")
  other.click("Remove Scarlet")
  expect test_tabs.becomes_true(5s, () => tab.count(css("dialog label")) == 6)
  tab.click("Pin")
  tab.reload()
  expect stencils(tab) == "1. Rose"
}

test "a pin is set aside while its ink is out of stock, and goes when that's removed" {
  set_time_limit(120s)

  tab = open_all_pinned()
  go_to(tab, "Inks")
  tab.click("Rose is in stock")
  expect_set_aside(tab, "Rose is out of stock", without_it)
  go_to(tab, "Inks")
  tab.click("Remove Rose")
  tab.click("Add an ink")
  expect stencils(tab) == without_it and not row_of(tab, "#d32a2f").contains("Pin")
  for _ in 0..2 { tab.click("Undo") }
  expect_set_aside(tab, "Rose is out of stock", without_it)
}

test "a pin that's set aside names each of its inks that's out of stock" {
  tab = open_match_with("rrrr ".repeat(4))
  pin(tab, "#d32a2f", "Sunflower + Rose")
  go_to(tab, "Inks")
  for name in ["Sunflower", "Rose"] { tab.click("{name} is in stock") }
  expect_set_aside(tab, "Sunflower and Rose are out of stock", "1. Scarlet")
}

test "a pin follows its ink through a new name and color, but not to a new ink with its number" {
  tab = open_match_with("nnnn ".repeat(4))
  pin(tab, "#1d2950", "Midnight")
  go_to(tab, "Inks")
  tab.type("Name of ink 7", "Lemon")
  tab.type("Color of Lemon", "#ffff80")
  expect stencils(tab) == "1. Lemon"
  go_to(tab, "Inks")
  tab.click("Remove Lemon")
  tab.click("Add an ink")
  expect tab.is_visible("Remove Ink 7")
  go_to(tab, "Match")
  expect tab.count(css(".badge")) == 0
}

test "a limit that would only bring back a pin says so" {
  tab = open_match_with("nnnnrr ".repeat(4))
  pin(tab, "#d32a2f", "Sunflower + Rose")
  tab.click(css(".ladder button:first-child"))
  expect tab.texts(css(".recipes .danger")) == ["Unmatched. A limit of 2 would bring back its pin."]
}

test "a pinned speck is removed but keeps its place, until it's made the line color" {
  tab = open_match_with("yyyyyyss yyynyyss yyyyyyss yyyyyyss")
  tab.click(css(".ladder button:nth-child(2)"))
  pin(tab, "#1d2950", "Midnight")
  expect stencils(tab) == "1. Sunflower" and row_of(tab, "#52bbe8").contains("Bare paper")
  expect tab.texts(css(".recipes .danger")) == ["Unmatched. A limit of 3 would match it."]
  go_to(tab, "Detail")
  expect tab.has_text(css("main"), "It's pinned, so it keeps its place in the limit.")
  go_to(tab, "Match")
  overrule(tab, "#1d2950", "Make it the line color")
  expect stencils(tab) == "1. Sunflower, 2. Midnight"
}
