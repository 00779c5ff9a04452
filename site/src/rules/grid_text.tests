import ./color { Rgb }

const red = Cell { paint: 0xff0000 }
const blue = Cell { paint: 0x0000ff }
const paper = Cell {}
const kept_bare = Cell { is_protected: true }

test "cells are set apart by spaces, commas or tabs" {
  text = each("red .\n! #00f", "#ff0000,\r\n!, blue\r\n", "ff0000\ttransparent\n\n!\t#0000FF")
  expect read(text).rows == [[red, paper], [kept_bare, blue]]
}

test "a legend lets a row be written without spaces" {
  expect read("r = red\n■ = blue\nr■.\n!r■").rows == [[red, blue, paper], [kept_bare, red, blue]]
  expect read("r = red\nr! r").rows == [[Cell { ..red, is_protected: true }, red]]
}

expect read("transparent! #f000!").rows == [[kept_bare, kept_bare]]
expect read("red\tblue\n\t").rows == [[red, blue], [paper, paper]]

test "a mistake is reported with its line" {
  expect read(" \n") fails Unreadable.empty
  expect read("red\n\nbleu") fails Unreadable.unknown_color(3, "bleu")
  expect read("red red\nred") fails Unreadable.uneven(2, 1, 2)
}

test "a grid can be as large as the limit, and no larger" {
  expect read("{".".repeat(96)}\n".repeat(96)).height() == 96
  expect read(".".repeat(97)) fails Unreadable.too_large(97, 1)
  expect read(".\n".repeat(97)) fails Unreadable.too_large(1, 97)
}

type Few = Int where 1 <= it <= 3

test "what's written reads back" (cells: [Cell; 9], width: Few, height: Few) {
  drawn = Grid.new(width, height, (x, y) => cells[3 * y + x])
  expect read(write(drawn)) == drawn
}

test "any text is either read or explained" (text: Text) {
  _ = read(text) catch problem { expect not problem.explain().is_empty() }
}

test "a code that has lost its zeros in a spreadsheet isn't taken for paper or another color" {
  // These were teal, 008080, and a dark blue, 000123.
  expect read("ff0000\t8080") fails Unreadable.unknown_color(1, "8080")
  expect read("ff0000\t123") fails Unreadable.unknown_color(1, "123")
}

test "a row that has a letter with no color isn't taken for one cell" {
  expect read("a = red\nb = blue\nabc\ncab") fails Unreadable.unknown_color(3, "abc")
  expect read("0110\n1001") fails Unreadable.unknown_color(1, "0110")
}

// These are ways that other programs write a color with no #.
test "a code with no # is only read if it has six digits" (paint: Rgb, zeros: Few) {
  meant = paint >> (4 * zeros)
  digits = meant.hex(6)
  expect read(digits).rows == [[Cell { paint: meant }]]
  for word in [Text(digits[zeros..]), "ff{digits}", "{meant % 256}"] {
    expect read(word) fails Unreadable.unknown_color(1, word)
  }
}
