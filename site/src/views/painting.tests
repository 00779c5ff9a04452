import test_tabs { BrowserTab, css, open_tab }
import ../page_helpers { color_in, go_to, open_match_with, open_with, point }

with test_tabs

const sea = "#52b4d8"
const green = "#4a9c3c"

// In the lighthouse, this is a stretch of open sea.
fn sea_color(tab: BrowserTab, across: F64) -> Text { color_in(tab, "Your design", across, 0.99) }

fn start_stroke() -> BrowserTab {
  tab = open_tab("/")
  tab.click("Paint with {green}")
  point(tab, 0.05, 0.99)
  tab.pointer_down()
  point(tab, 0.15, 0.99)
  tab
}

test "a stroke paints the cells that it crosses, and is undone in one step" {
  tab = start_stroke()
  tab.pointer_up()
  point(tab, 0.35, 0.99)
  expect [0.02, 0.1, 0.3].map(across => sea_color(tab, across)) == [sea, green, sea]
  tab.click("Undo")
  expect sea_color(tab, 0.1) == sea and tab.is_disabled("Undo")
}

test "Escape or Undo calls off a stroke" {
  tab = start_stroke()
  expect sea_color(tab, 0.1) == green
  tab.press(each("escape", "ctrl+z"))
  tab.pointer_up()
  expect sea_color(tab, 0.1) == sea and tab.is_disabled("Undo")
}

test "a touch that the browser cancels paints nothing, and a second finger is ignored" {
  tab = test_tabs.open_blank_tab()
  tab.add_touch_screen()
  tab.visit("/")
  box = tab.bounding_box(css(".surface"))
  tab.finger_down(css(".surface"), 0.05 * box.width, 0.99 * box.height)
  tab.finger_down(css(".surface"), 0.2 * box.width, 0.99 * box.height, finger: 2)
  tab.finger_move(css(".surface"), 0.3 * box.width, 0.99 * box.height, finger: 2)
  tab.finger_up(finger: 2)
  expect [0.05, 0.25].map(across => sea_color(tab, across)) == ["#fdd530", sea]
  tab.cancel_touch()
  expect sea_color(tab, 0.05) == sea and tab.is_disabled("Undo")
}

test "the keys can draw a box in a new color" {
  tab = open_tab("/")
  tab.type("Paint color", "#123456")
  tab.click("Box")
  tab.focus(css(".surface"))
  tab.key_down("space")
  for key in ["right", "right", "down"] { tab.press(key) }
  tab.key_up("space")
  expect tab.is_visible("9 colors")
  expect color_in(tab, "Your design", 2.5 / 72.0, 1.5 / 72.0) == "#123456"
  expect color_in(tab, "Your design", 1.5 / 72.0, 2.5 / 72.0) == "#4b5690"
}

test "protected paint isn't printed, and comes back when it's unprotected" {
  tab = open_with("red blue")
  tab.click("Fill")
  for (medium, colors) in [
    ("Protect", "1 color"), ("Erase", "1 color"), ("Unprotect", "2 colors"), ("Erase", "1 color"),
  ] {
    tab.click(medium)
    point(tab, 0.25, 0.5)
    tab.pointer_down()
    tab.pointer_up()
    expect tab.is_visible(colors)
  }
}

test "the colors that are offered as free are the mixes of the plan's inks, in order" {
  tab = open_match_with("yyss ".repeat(4))
  go_to(tab, "Design")
  free = "[aria-label='Colors that your screens can print'] button"
  expect tab.count(css(free)) == 3
  expect [1, 2, 3].map(n => tab.attribute(css("{free}:nth-child({n})"), "aria-label") else "")
    == ["Paint with #fcd42b", "Paint with #51b6da", "Paint with #519f3a"]
}

test "protected cells are hatched, and don't show the paint under them" {
  tab = open_with("red! .")
  expect [0.5, 1.5, 4.5].map(dot => color_in(tab, "Your design", dot / 8.0, 0.5 / 4.0))
    == ["#8fb4d9", "#fcf8ee", "#fcf8ee"]
}

test "moving the mouse out of the way doesn't send a stroke from the keys to the corner" {
  tab = open_with(".....\n".repeat(3))
  tab.type("Brush size", "1")
  point(tab, 0.5, 0.9)
  tab.focus(css(".surface"))
  tab.key_down("space")
  tab.hover("Save job")
  tab.press("right")
  tab.key_up("space")
  expect painted(tab) == "..... ..... ..##."
}

type Nudge = away | across | click

test "nothing that the mouse does over or off the picture changes a stroke from the keys" {
  // Each nudge follows each one somewhere in here.
  nudges: List<Nudge> = [
    :away, :away, :across, :away, :click, :across, :across, :click, :click, :away,
  ]
  tab = open_with("............\n".repeat(3))
  tab.type("Brush size", "1")
  point(tab, 0.1, 0.9)
  tab.focus(css(".surface"))
  tab.key_down("space")
  for nudge in nudges {
    if nudge == :away { tab.hover("Save job") } else { point(tab, 0.1, 0.5) }
    if nudge == :click { tab.click(css(".surface")) }
    tab.press("right")
  }

  tab.key_up("space")
  expect painted(tab) == "............ ............ .###########"
}

// The design, with a # for each cell that has the first color of paint.
fn painted(tab: BrowserTab) -> Text {
  tab.click("Paste a grid")
  tab.click("Fill in my design")
  tab.value(css("textarea")).replace("#fdd530", "#").replace(" ", "").replace("\n", " ")
}
