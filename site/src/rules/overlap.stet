// Spreads lighter inks a little way under their darker neighbors, so that a screen can slip without
// showing paper. Printers call this trapping.
//
// An overlap is narrower than a cell, so from here on the picture is made of smaller dots.
import ./grid { Grid }
import ./ink { InkSet, darkest, no_ink }
import ./plate { Plate, inks_at, uses_all }

pub const dots_per_cell = 4

// How far an ink spreads across and down, in dots.
pub type Width = Int where 0 <= it <= 3

pub fn cell_of(dot: Int) -> Int {
  claim result * dots_per_cell <= dot < (result + 1) * dots_per_cell

  dot.floor_div(dots_per_cell)
}

// The inks that a plate of cells has at a dot.
pub fn inks_at_dot(plate: Plate, x: Int, y: Int) -> InkSet {
  inks_at(plate, cell_of(x), cell_of(y))
}

// Whether a dot is no further than `width` from some different inks.
pub spec fn is_on_border(plate: Plate, x: Int, y: Int, width: Int) -> Bool {
  any row in (y - width).floor_div(4)..(y + width).floor_div(4) + 1 {
    any column in (x - width).floor_div(4)..(x + width).floor_div(4) + 1 {
      inks_at(plate, column, row) != no_ink
        and inks_at(plate, column, row) != inks_at_dot(plate, x, y)
    }
  }
}

// Turns a plate of cells into a plate of dots, with the overlaps added.
pub fn spread(plate: Plate, width: Width) -> Plate {
  claim result.width == plate.width * dots_per_cell
  claim result.height() == plate.height() * dots_per_cell
  claim every y in 0..result.height() {
    every x in 0..result.width { result.at(x, y) == spread_to(plate, x, y, width) }
  }

  Grid.new(plate.width * dots_per_cell, plate.height() * dots_per_cell, (x, y) => {
    spread_to(plate, x, y, width)
  })
}

// The inks at one dot, once its neighbors have spread.
pub fn spread_to(plate: Plate, x: Int, y: Int, width: Width) -> InkSet {
  spec before = inks_at_dot(plate, x, y)
  claim result == before or is_on_border(plate, x, y, width)

  // No ink is lost, and whatever is added lies under a darker ink. So bare paper stays bare.
  claim (result & before) == before
  claim result == before or darkest(result ^ before) < darkest(before)

  // It needs no screen that the plate didn't.
  claim uses_all(plate, result)

  // Every lighter neighbor within reach does spread here.
  claim every row in cell_of(y - width)..cell_of(y + width) + 1 {
    every column in cell_of(x - width)..cell_of(x + width) + 1 {
      if darkest(inks_at(plate, column, row)) < darkest(before) {
        (result & inks_at(plate, column, row)) == inks_at(plate, column, row)
      }
    }
  }

  own = inks_at_dot(plate, x, y)
  (left, right) = (cell_of(x - width), cell_of(x + width) + 1)
  (top, bottom) = (cell_of(y - width), cell_of(y + width) + 1)
  var added = no_ink
  for row in top..bottom {
    invariant added == no_ink
      or (darkest(added) < darkest(own) and is_on_border(plate, x, y, width))
    invariant every done in top..row { has_lighter_inks(added, plate, own, done, left, right) }

    for column in left..right {
      invariant added == no_ink
        or (darkest(added) < darkest(own) and is_on_border(plate, x, y, width))

      neighbor = inks_at(plate, column, row)
      if darkest(neighbor) < darkest(own) { added |= neighbor }
    }
  }

  own | added
}

// Whether `inks` has all the inks of those cells in part of a row that are lighter than `own`.
spec fn has_lighter_inks(
  inks: InkSet,
  plate: Plate,
  own: InkSet,
  row: Int,
  left: Int,
  right: Int,
) -> Bool {
  every column in left..right {
    if darkest(inks_at(plate, column, row)) < darkest(own) {
      (inks & inks_at(plate, column, row)) == inks_at(plate, column, row)
    }
  }
}
