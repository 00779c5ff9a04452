// What the painting tools do to a design.
import ./color { Rgb }
import ./design { Cell, Design }
import ./grid { Grid, Point }

pub type BrushSize = Int where 1 <= it <= 8
pub type Tool = brush | box | oval | fill
pub type Mark = paint(Rgb) | erase | protect | unprotect

// `path` has the cells that the pointer has been through, which may be outside the design.
pub data Stroke { tool: Tool, mark: Mark, size: BrushSize, path: List<Point> }
  where not path.is_empty()

pub fn Stroke.applied_to(self, design: Design) -> Design {
  claim result.width == design.width and result.height() == design.height()

  // Protection can only be lifted on purpose.
  claim every y in 0..design.height() {
    every x in 0..design.width {
      if design.at(x, y).is_protected and @mark != :unprotect { result.at(x, y).is_protected }
    }
  }

  // The paint under protection is kept, and no cell is protected by accident.
  claim every y in 0..design.height() {
    every x in 0..design.width {
      if design.at(x, y).is_protected or @mark is :protect | :unprotect {
        result.at(x, y).paint == design.at(x, y).paint
      }
    }
  }

  claim every y in 0..design.height() {
    every x in 0..design.width {
      if result.at(x, y).is_protected { design.at(x, y).is_protected or @mark == :protect }
    }
  }

  covered = @cells_covered(design)
  Grid.new(design.width, design.height(), (x, y) => {
    if covered.at(x, y) { @mark.applied_to(design.at(x, y)) } else { design.at(x, y) }
  })
}

fn Mark.applied_to(self, cell: Cell) -> Cell {
  match self {
    :protect => Cell { ..cell, is_protected: true }
    :unprotect => Cell { ..cell, is_protected: false }
    _ if cell.is_protected => cell
    :paint(color) => Cell { paint: color }
    :erase => Cell {}
  }
}

fn Stroke.cells_covered(self, design: Design) -> Grid<Bool> {
  (start, end) = (@path[0], @path[@path.size - 1])
  match @tool {
    :brush => brushed(design, @path, @size)
    :box => Grid.new(design.width, design.height(), (x, y) => {
      from_middle(x, start.x, end.x) < 1.0 and from_middle(y, start.y, end.y) < 1.0
    })
    :oval => Grid.new(design.width, design.height(), (x, y) => {
      (across, down) = (from_middle(x, start.x, end.x), from_middle(y, start.y, end.y))
      across * across + down * down < 1.0
    })
    :fill => flooded(design, start)
  }
}

// How far a cell is from the middle of a span of cells, where 1 is the span's outer edge.
fn from_middle(at: Int, from: Int, to: Int) -> F64 {
  F64((2 * at - from - to).abs()) / F64((to - from).abs() + 1)
}

// The top left cell of a square brush that's held over a cell.
pub fn brush_corner(at: Point, size: BrushSize) -> Point {
  Point { x: at.x - (size - 1) / 2, y: at.y - (size - 1) / 2 }
}

fn brushed(design: Design, path: [Point], size: BrushSize) -> Grid<Bool> {
  var covered = Grid.new(design.width, design.height(), (_, _) => false)
  for i, point in path {
    for step in line(path[max(i - 1, 0)], point) {
      corner = brush_corner(step, size)
      for y in corner.y..corner.y + size {
        for x in corner.x..corner.x + size {
          if covered.has(x, y) { covered.set(x, y, true) }
        }
      }
    }
  }

  covered
}

// A quick pointer skips cells, so the brush goes straight from each point to the next.
fn line(from: Point, to: Point) -> List<Point> {
  (across, down) = (to.x - from.x, to.y - from.y)
  steps = max(max(across.abs(), down.abs()), 1)
  List.filled_by(steps + 1, i => Point {
    x: from.x + (2 * across * i + steps).floor_div(2 * steps),
    y: from.y + (2 * down * i + steps).floor_div(2 * steps),
  })
}

// The cells that look like the one at `start`, and are joined to it by their sides.
fn flooded(design: Design, start: Point) -> Grid<Bool> {
  var covered = Grid.new(design.width, design.height(), (_, _) => false)
  if not design.has(start.x, start.y) { return covered }
  first = design.at(start.x, start.y)
  var waiting: List<Point> = [start]
  while waiting.pop() is some(Point { x, y }) {
    if not design.has(x, y) or covered.at(x, y) { continue }
    cell = design.at(x, y)
    if cell.is_protected != first.is_protected or cell.wanted() != first.wanted() { continue }
    covered.set(x, y, true)
    waiting.extend(Point { x, y }.sides())
  }

  covered
}
