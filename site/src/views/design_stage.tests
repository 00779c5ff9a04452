import test_tabs { BrowserTab, becomes_true, css, open_tab, role }
import ../page_helpers { color_in, go_to, open_with, summaries }
import ../rules/color { Rgb }

with test_tabs

// This is 200 × 100 pixels. Its left half is red, and then a quarter is blue and a quarter is
// clear.
const stripes: [u8] = embed "stripes.png"

test "a typed grid becomes the design" {
  tab = open_with("red blue\n. red")
  expect not tab.is_visible(role(:dialog)) and summaries(tab)[0] == "2 colors"
  corners = [(0.2, 0.2), (0.8, 0.2), (0.2, 0.8)].map(((x, y)) => color_in(tab, "Your design", x, y))
  expect corners == ["#ff0000", "#0000ff", "#fcf8ee"]

  // It's given large cells, so none of it is too fine to print.
  expect summaries(tab)[3] == "0 cells changed"
  go_to(tab, "Print")
  expect tab.is_visible("16 × 16 mm")
}

test "a pasted grid gets the largest cells that fit a page, and a finest detail to suit them" {
  (across, size, finest) = each(
    (54, "162 × 12 mm", "1 cell, 3 mm"),
    (55, "110 × 8 mm", "2 cells, 4 mm"),
    (82, "82 × 4 mm", "2 cells, 2 mm"),
  )

  tab = open_with("y = #fcd42b\n" + "{"y".repeat(across)}\n".repeat(4))
  go_to(tab, "Print")
  expect tab.is_visible(size)
  go_to(tab, "Detail")
  expect tab.is_visible(finest)
}

test "a mistake in a grid is explained, and loses neither the text nor the design" {
  tab = open_with("red blue\nred")
  expect tab.is_visible("Line 2 has 1 cell, but the first row has 2.")
  expect tab.value(css("textarea")) == "red blue\nred"
  tab.click("Cancel")
  expect summaries(tab)[0] == "8 colors" and tab.is_disabled("Undo")
}

test "a grid can be pasted straight onto the page, but not from inside a field" {
  tab = open_tab("/")
  tab.paste("Cells across", "teal")
  expect summaries(tab)[0] == "8 colors"
  tab.paste(css(".surface"), "hello")
  expect tab.has_text(css(".toasts"), "Line 1: “hello” isn't a color.")
  tab.paste(css(".surface"), "teal\tgold\tteal")
  expect summaries(tab)[0] == "2 colors" and tab.value("Cells across") == "3"
}

test "resizing takes only sizes that are allowed" {
  tab = open_with("red blue")
  for wrong in ["", "0", "97", "many"] {
    tab.type("Cells down", wrong)
    expect tab.is_disabled("Resize") and tab.is_visible("Each side has to be from 1 to 96.")
  }

  tab.type("Cells down", "2")
  tab.click("Resize")
  tab.click("Paste a grid")
  tab.click("Fill in my design")
  expect tab.value(css("textarea")) == "#ff0000 #0000ff\n. ."
}

test "every stage copes with blank paper" {
  tab = open_tab("/")
  tab.click("New")
  tab.click("Blank paper")
  for stage in ["Inks", "Match", "Detail", "Overlap", "Misalign", "Print"] { go_to(tab, stage) }
  expect tab.is_disabled("Print 0 sheets")
  expect summaries(tab) == [
    "0 colors", "7 in stock", "All matched", "0 cells changed", "0.5 mm", "In line", "0 screens",
  ]
}

test "a dropped picture is shrunk to a grid, and its clear part is paper" {
  tab = open_tab("/")
  tab.add_file("stripes.png", "image/png", stripes)
  tab.drop_files(css(".surface"), ["stripes.png"])
  expect becomes_true(
    10s,
    () => tab.is_visible("Brought in a design of 72 × 36 cells, and sized it to fit a page."),
  )
  expect summaries(tab)[0] == "2 colors"
  expect [0.4, 0.6, 0.9].map(x => color_in(tab, "Your design", x, 0.5))
    == ["#ff0000", "#0000ff", "#fcf8ee"]
}

test "a file that can't be read changes nothing, and the next one still opens" {
  tab = open_tab("/")
  tab.add_file("torn.png", "image/png", stripes[..20])
  tab.add_file("flag.csv", "text/csv", "red,white,blue")
  tab.drop_files(css(".surface"), ["torn.png"])
  expect becomes_true(10s, () => tab.has_text(css(".toasts"), "torn.png couldn't be opened."))
  expect tab.is_disabled("Undo")
  tab.drop_files(css(".surface"), ["flag.csv"])
  expect becomes_true(10s, () => summaries(tab)[0] == "3 colors")
}

// A square BMP file. The side is a multiple of 4.
fn bitmap(side: Int, pixel_at: fn(Int, Int) -> Rgb) -> List<u8> {
  var file = List<u8>()
  file.extend("BM")

  // The headers have the sizes, and then say that there's one plane of 24 bits.
  for field in [54 + 3 * side * side, 0, 54, 40, side, side, 0x18_0001, 0, 0, 0, 0, 0, 0] {
    file.put_le32(u32(field))
  }

  for y in reverse 0..side {
    for x in 0..side {
      (red, green, blue) = color.channels(pixel_at(x, y))
      file.extend([blue, green, red])
    }
  }

  file
}

fn drop_picture(file: [u8]) -> BrowserTab {
  tab = open_tab("/")
  tab.add_file("picture.bmp", "image/bmp", file)
  tab.drop_files(css(".surface"), ["picture.bmp"])
  expect becomes_true(10s, () => tab.has_text(css(".toasts"), "Brought in"))
  tab
}

test "shrinking a picture invents no colors" {
  tab = drop_picture(bitmap(100, (x, _) => if x % 2 == 0 { 0xff0000 } else { 0x0000ff }))
  expect tab.has_text(css(".toasts"), "a design of 72 × 72 cells")
  expect summaries(tab)[0] == "2 colors"
}

const twelve_colors: List<Rgb> = [
  0xffff00, 0xc8e000, 0x80d000, 0x20b020, 0x007020, 0x00c090, 0x00e0e0, 0x00a0d0, 0x0060e0,
  0x0020c0, 0x101070, 0x665d14,
]

test "a picture that's cut to fewer colors gets a warning, which names the worst change" {
  tab = drop_picture(bitmap(48, (x, y) => {
    if x / 4 == 5 and y / 4 == 5 { 0xd42a30 } else { twelve_colors[x / 4] }
  }))

  expect color_in(tab, "Your design", 22.0 / 48.0, 22.0 / 48.0) == "#665d14"
  expect tab.is_visible(
    "Brought in a design of 48 × 48 cells, and sized it to fit a page. Its 13 colors became 12. #d42a30 changed most, to #665d14, which is 22.4% off."
  )
  expect tab.count(css(".toasts [data-kind=warning]")) == 1
}

test "a picture that has twelve colors once it's shrunk gets no warning" {
  // Halving keeps only one pixel of each four, which misses the red one.
  (side, stripe, cells) = each((48, 4, 48), (144, 12, 72))
  tab = drop_picture(bitmap(side, (x, y) => {
    if side > 96 and x == 0 and y == 1 { 0xd42a30 } else { twelve_colors[x / stripe] }
  }))

  expect tab.is_visible(
    "Brought in a design of {cells} × {cells} cells, and sized it to fit a page."
  )
  expect tab.count(css(".toasts [data-kind=success]")) == 1 and summaries(tab)[0] == "12 colors"
}

test "a text file that isn't a grid or a job is refused with the reason, and changes nothing" {
  (contents, reason) = each(
    (concat(["red bleu"]), "Line 1: “bleu” isn't a color."),
    (concat([`{"design": "red"}`]), "It isn't a job that this page saved."),
    (List.filled(2, u8(0xff)), "It isn't a picture or text."),
    (List.filled(1_000_001, u8('.')), "It's too large to be a color grid or a job."),
  )
  tab = open_tab("/")
  tab.add_file("notes.txt", "text/plain", contents)
  tab.drop_files(css(".surface"), ["notes.txt"])
  expect becomes_true(10s, () => tab.is_visible("notes.txt couldn't be opened. {reason}"))
  expect tab.is_disabled("Undo")
}
