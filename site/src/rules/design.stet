// The artist's picture, before anything has been done to make it printable.
import ./color { Rgb }
import ./grid { Grid }

pub const longest_side = 96

pub type Side = Int where 1 <= it <= longest_side

// A cell that has no paint is left as paper. Protection is a separate layer, so the paint under it
// comes back when it's lifted, and no brush or fill can remove it by accident.
pub data Cell { paint: Rgb? = none, is_protected: Bool = false }

pub type Design = Grid<Cell>

// The color that the cell should have on the print, or none for bare paper.
pub fn Cell.wanted(self) -> Rgb? {
  claim every color: Rgb { (result == color) == (@paint == color and not @is_protected) }

  if @is_protected { none } else { @paint }
}

pub fn blank(width: Side, height: Side) -> Design { Grid.new(width, height, (_, _) => Cell {}) }

// Adds or trims cells on the right and at the bottom.
pub fn resized(design: Design, width: Side, height: Side) -> Design {
  claim result.width == width and result.height() == height

  // A cell that's still there keeps its paint and its protection.
  claim every y in 0..height {
    every x in 0..width {
      if design.has(x, y) { result.at(x, y) == design.at(x, y) }
    }
  }

  Grid.new(width, height, (x, y) => if design.has(x, y) { design.at(x, y) } else { Cell {} })
}

pub data Swatch { key color: Rgb, cells: Int }

// Whether some cell is to be printed in this color.
pub spec fn wants(design: Design, color: Rgb) -> Bool {
  any row in design.rows {
    any cell in row { cell.wanted() == color }
  }
}

// The colors that are to be printed, starting with the one that covers the most.
pub fn swatches(design: Design) -> List<Swatch> {
  claim every row in design.rows {
    every cell in row {
      if cell.wanted() is some(color) {
        any swatch in result { swatch.color == color }
      }
    }
  }

  claim every swatch in result { wants(design, swatch.color) }

  var counts = Map<Rgb, Int>()
  for row in design.rows {
    for cell in row {
      if cell.wanted() is some(color) { counts.get_or_insert(color, 0) += 1 }
    }
  }

  counts.map((color, cells) => Swatch { color, cells }).sorted_by(swatch => -swatch.cells)
}

// The colors whose unprotected cells fill a square of this size somewhere.
pub fn broad_colors(design: Design, size: Int) -> Set<Rgb> {
  var found = Set<Rgb>()
  for top in 0..=design.height() - size {
    for left in 0..=design.width - size {
      color = design.at(left, top).wanted() else continue
      is_filled = every y in top..top + size {
        every x in left..left + size { design.at(x, y).wanted() == color }
      }

      if is_filled { found.add(color) }
    }
  }

  found
}
