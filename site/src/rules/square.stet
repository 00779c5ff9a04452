// The finest detail that a screen can print is a square. Thickening and cleaning both go by it.

// Its side, in cells.
pub type Finest = Int where 1 <= it <= 4

// Some of its cells may be outside the design.
pub data Square { left: Int, top: Int, size: Finest }

pub spec fn Square.has(self, x: Int, y: Int) -> Bool {
  @left <= x < @left + @size and @top <= y < @top + @size
}
