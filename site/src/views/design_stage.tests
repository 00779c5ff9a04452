import test_tabs { becomes_true, css, open_tab, role }
import ../page_helpers { color_in, go_to, open_with, summaries }

with test_tabs

// This is 200 × 100 pixels. Its left half is red, and then a quarter is blue and a quarter is
// clear.
const stripes: [u8] = embed "stripes.png"

test "a typed grid becomes the design" {
  tab = open_with("red blue\n. red")
  expect not tab.is_visible(role(:dialog)) and summaries(tab)[0] == "2 colors"
  corners = [(0.2, 0.2), (0.8, 0.2), (0.2, 0.8)].map(((x, y)) => color_in(tab, "Your design", x, y))
  expect corners == ["#ff0000", "#0000ff", "#fcf8ee"]

  // It's given large cells, so none of it is too fine to print.
  expect summaries(tab)[3] == "0 cells changed"
  go_to(tab, "Print")
  expect tab.is_visible("16 × 16 mm")
}

test "a mistake in a grid is explained, and loses neither the text nor the design" {
  tab = open_with("red blue\nred")
  expect tab.is_visible("Line 2 has 1 cell, but the first row has 2.")
  expect tab.value(css("textarea")) == "red blue\nred"
  tab.click("Cancel")
  expect summaries(tab)[0] == "8 colors" and tab.is_disabled("Undo")
}

test "a grid can be pasted straight onto the page, but not from inside a field" {
  tab = open_tab("/")
  tab.paste("Cells across", "teal")
  expect summaries(tab)[0] == "8 colors"
  tab.paste(css(".surface"), "hello")
  expect tab.has_text(css(".toasts"), "Line 1: “hello” isn't a color.")
  tab.paste(css(".surface"), "teal\tgold\tteal")
  expect summaries(tab)[0] == "2 colors" and tab.value("Cells across") == "3"
}

test "resizing takes only sizes that are allowed" {
  tab = open_with("red blue")
  for wrong in ["", "0", "97", "many"] {
    tab.type("Cells down", wrong)
    expect tab.is_disabled("Resize") and tab.is_visible("Each side has to be from 1 to 96.")
  }

  tab.type("Cells down", "2")
  tab.click("Resize")
  tab.click("Paste a grid")
  tab.click("Fill in my design")
  expect tab.value(css("textarea")) == "#ff0000 #0000ff\n. ."
}

test "every stage copes with blank paper" {
  tab = open_tab("/")
  tab.click("New")
  tab.click("Blank paper")
  for stage in ["Inks", "Match", "Detail", "Overlap", "Misalign", "Print"] { go_to(tab, stage) }
  expect tab.is_disabled("Print 0 sheets")
  expect summaries(tab) == [
    "0 colors", "7 in stock", "All matched", "0 cells changed", "0.5 mm", "In line", "0 screens",
  ]
}

test "a dropped picture is shrunk to a grid, and its clear part is paper" {
  tab = open_tab("/")
  tab.add_file("stripes.png", "image/png", stripes)
  tab.drop_files(css(".surface"), ["stripes.png"])
  expect becomes_true(
    10s,
    () => tab.is_visible("Brought in a design of 72 × 36 cells, and sized it to fit a page."),
  )
  expect summaries(tab)[0] == "2 colors"
  expect [0.4, 0.6, 0.9].map(x => color_in(tab, "Your design", x, 0.5))
    == ["#ff0000", "#0000ff", "#fcf8ee"]
}

test "a file that can't be read changes nothing, and the next one still opens" {
  tab = open_tab("/")
  tab.add_file("torn.png", "image/png", stripes[..20])
  tab.add_file("flag.csv", "text/csv", "red,white,blue")
  tab.drop_files(css(".surface"), ["torn.png"])
  expect becomes_true(10s, () => tab.has_text(css(".toasts"), "torn.png couldn't be opened."))
  expect tab.is_disabled("Undo")
  tab.drop_files(css(".surface"), ["flag.csv"])
  expect becomes_true(10s, () => summaries(tab)[0] == "3 colors")
}

// A BMP file, whose columns of pixels are red and blue in turn. The side is a multiple of 4.
fn pinstripes(side: Int) -> List<u8> {
  var file = List<u8>()
  file.extend("BM")

  // The headers have the sizes, and then say that there's one plane of 24 bits.
  for field in [54 + 3 * side * side, 0, 54, 40, side, side, 0x18_0001, 0, 0, 0, 0, 0, 0] {
    file.put_le32(u32(field))
  }

  for _ in 0..side * side / 2 { file.extend([0, 0, 255, 255, 0, 0]) }

  file
}

test "shrinking a picture invents no colors" {
  tab = open_tab("/")
  tab.add_file("pinstripes.bmp", "image/bmp", pinstripes(100))
  tab.drop_files(css(".surface"), ["pinstripes.bmp"])
  expect becomes_true(10s, () => tab.has_text(css(".toasts"), "a design of 72 × 72 cells"))
  expect summaries(tab)[0] == "2 colors"
}

test "a text file that isn't a grid or a job is refused with the reason, and changes nothing" {
  (contents, reason) = each(
    (concat(["red bleu"]), "Line 1: “bleu” isn't a color."),
    (concat([`{"design": "red"}`]), "It isn't a job that this page saved."),
    (List.filled(2, u8(0xff)), "It isn't a picture or text."),
    (List.filled(1_000_001, u8('.')), "It's too large to be a color grid or a job."),
  )
  tab = open_tab("/")
  tab.add_file("notes.txt", "text/plain", contents)
  tab.drop_files(css(".surface"), ["notes.txt"])
  expect becomes_true(10s, () => tab.is_visible("notes.txt couldn't be opened. {reason}"))
  expect tab.is_disabled("Undo")
}
