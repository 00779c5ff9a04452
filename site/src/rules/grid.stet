// A rectangle of values, with x counted from the left and y from the top.
pub type Grid<T> { pub readonly width: Size, pub readonly rows: List<List<T>> }
  claim every row in @rows { row.size == @width }

pub fn Grid.new<T: Owned>(width: Size, height: Size, value_at: fn(Int, Int) -> T) -> Grid<T> {
  claim result.width == width and result.height() == height
  claim every y in 0..height {
    every x in 0..width { identical(result.rows[y][x], value_at(x, y)) }
  }

  Grid { width, rows: List.filled_by(height, y => List.filled_by(width, x => value_at(x, y))) }
}

pub fn Grid.height(self) -> Size { @rows.size }

pub fn Grid.has(self, x: Int, y: Int) -> Bool { 0 <= x < @width and 0 <= y < @rows.size }

pub fn Grid.at<T: Copy>(self, x: Int, y: Int) -> T { @rows[y][x] }

pub fn Grid.set(edit self, x: Int, y: Int, take value: T) { @rows[y][x] = value }

// Counts the places that pass a test.
pub fn Grid.count(self, passes: fn(Int, Int) -> Bool) -> Int {
  var found = 0
  for y in 0..@height() {
    for x in 0..@width {
      if passes(x, y) { found += 1 }
    }
  }

  found
}

pub data Point { x: Int, y: Int }

pub fn Point.sides(self) -> [Point; 4] {
  [
    Point { ..self, x: @x - 1 },
    Point { ..self, x: @x + 1 },
    Point { ..self, y: @y - 1 },
    Point { ..self, y: @y + 1 },
  ]
}

test "x runs across, and y runs down" {
  var grid = Grid.new(3, 2, (x, y) => 10 * y + x)
  grid.set(2, 0, 99)
  expect grid.rows == [[0, 1, 99], [10, 11, 12]]
  expect grid.has(2, 1) and not grid.has(1, 2) and not grid.has(-1, 0)
  expect grid.count((x, y) => grid.at(x, y) > 10) == 3
}
