// A design as text, to paste in from a spreadsheet or a text editor, and to copy out again.
//
// Each line is a row. Its cells are CSS colors, with spaces, tabs or commas between them. A dot is
// paper, and a ! protects a cell, either by itself or after a color. A line such as `r = #ff0000`
// names a color by one character, and rows of such characters need no spaces.
import colors
import ./color
import ./design { Cell, Design, longest_side }
import ./grid { Grid }

pub type Unreadable =
  | empty
  | too_large(width: Int, height: Int)
  | unknown_color(line: Int, word: Text)
  | uneven(line: Int, cells: Int, expected: Int)

pub fn Unreadable.explain(self) -> Text {
  match self {
    :empty => "There are no rows of colors here."
    :too_large(width, height) =>
      "That grid is {width} × {height}, and the most is {longest_side} × {longest_side}."
    :unknown_color(line, word) => "Line {line}: “{word.first_bytes(24)}” isn't a color."
    :uneven(line, cells, expected) =>
      "Line {line} has {cells.with_noun("cell", "cells")}, but the first row has {expected}."
  }
}

type Legend = Map<Text, Cell>

pub fn read(text: Str) -> Design fails Unreadable {
  claim if succeeds {
    result.width <= longest_side and 1 <= result.height() <= longest_side
  }

  var legend = Legend(), rows = List<List<Cell>>()
  legend["."] = Cell {}
  legend["!"] = Cell { is_protected: true }
  for index, line in text.lines() {
    line_number = index + 1
    if line.is_blank() and not line.has('\t') { continue }
    if line.cut('=') is (name, some(meaning)) and name.trim().char_count() == 1 {
      legend[name.trim()] = read_cell(meaning.trim(), legend, line_number)
      continue
    }

    row = words_in(line, legend).map(word => read_cell(word, legend, line_number))
    if rows.first() is some(first) and row.size != first.size {
      fail Unreadable.uneven(line_number, row.size, first.size)
    }

    rows.push(row)
  }

  width = rows.first()?.size else fail Unreadable.empty
  if max(width, rows.size) > longest_side { fail Unreadable.too_large(width, rows.size) }
  Grid.new(width, rows.size, (x, y) => rows[y][x])
}

// Whether this is a grid, or else a spreadsheet's cells that have something written in them.
pub fn is_meant_as_grid(text: Str) -> Bool {
  if text.is_blank() { return false }
  _ = read(text) catch _ { return text.has('\t') }
  true
}

fn words_in(line: Str, legend: Legend) -> List<Text> {
  // A spreadsheet leaves an empty cell between two tabs or two commas.
  for separator in "\t,".bytes {
    if line.has(separator) { return line.split(separator).map(word => Text(word.trim())) }
  }

  var characters = List<Text>()
  for character in line.trim().chars { characters.push("{character}") }
  if characters.all(character => legend.has(character)) { return characters }
  line.words().map(word => Text(word))
}

fn read_cell(word: Str, legend: Legend, line_number: Int) -> Cell fails Unreadable {
  if word.is_empty() { return Cell {} }
  if legend.get(word) is some(cell) { return cell }
  name = word.strip_suffix("!") else word
  is_protected = name != word
  if legend.get(name) is some(cell) { return Cell { ..cell, is_protected } }

  parsed = parse_color(name) else fail Unreadable.unknown_color(line_number, word)
  Cell { paint: if parsed.alpha() < 128 { none } else { color.from_css(parsed) }, is_protected }
}

// Only a code of six digits may leave out its #. A shorter one may have lost its zeros in a
// spreadsheet, and a longer one may have its opacity at either end.
fn parse_color(name: Str) -> colors.Color? {
  colors.parse(name) else if name.size == 6 { colors.parse("#{name}") } else { none }
}

pub fn write(design: Design) -> Text {
  design.rows.map(row => row.map(write_cell).join(" ")).join("\n")
}

fn write_cell(cell: Cell) -> Text {
  paint = cell.paint else return if cell.is_protected { "!" } else { "." }
  color.hex(paint) + if cell.is_protected { "!" } else { "" }
}
