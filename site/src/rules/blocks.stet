// Turns a sheet's black dots into rectangles, which are far fewer.
import ./grid { Grid }

part blocks_proof

// A rectangle of dots.
pub data Block { x: Int, y: Int, width: Int, height: Int }

pub spec fn Block.has(self, x: Int, y: Int) -> Bool {
  @x <= x < @x + @width and @y <= y < @y + @height
}

pub spec fn is_covered(blocks: [Block], x: Int, y: Int) -> Bool {
  any block in blocks { block.has(x, y) }
}

// Whether a block has some dots in it, and they're all on the grid.
pub spec fn Block.is_within(self, width: Int, height: Int) -> Bool {
  0 <= @x < @x + @width <= width and 0 <= @y < @y + @height <= height
}

// Covers the black dots with rectangles. A run that repeats the one above it extends that one.
pub fn cover(black: Grid<Bool>) -> List<Block> {
  claim every block in result { block.is_within(black.width, black.height()) }
  claim every y in 0..black.height() {
    every x in 0..black.width { is_covered(result, x, y) == black.at(x, y) }
  }

  var found = List<Block>(), above = Map<(Int, Int), Int>()
  for y, row in black.rows {
    // The blocks have no white dot, and all the black ones above this row.
    invariant covers_rows(found, black, y) and every block in found { is_all_black(block, black) }
    invariant every run, index in above { ends_at(found, index, run, y) }

    var here = Map<(Int, Int), Int>()
    stretches = runs(row)
    for at, (x, width) in stretches {
      invariant every block in found { is_all_black(block, black) }
      invariant every run, index in above { here.has(run) or ends_at(found, index, run, y) }
      invariant every run, index in here { ends_at(found, index, run, y + 1) }
      invariant every i, run in stretches { here.has(run) == (i < at) }

      spec before = found
      index = above.get((x, width)) else found.size
      if index == found.size { found.push(Block { x, y, width, height: 0 }) }
      found[index].height += 1
      here[(x, width)] = index
      proof growing_uncovers_nothing(before, found, black, y)
    }

    proof row_is_covered(found, black, y, stretches, here)
    above = here
  }

  found
}

// The start and the length of each stretch of black.
fn runs(row: [Bool]) -> List<(Int, Int)> {
  claim are_runs_of(result, row, row.size)

  var found = List<(Int, Int)>()
  for x, is_black in row {
    invariant if x > 0 and row[x - 1] { found.last() is some(run) and run.0 + run.1 == x }

    if not is_black { continue }
    if x == 0 or not row[x - 1] { found.push((x, 0)) }
    found[found.size - 1].1 += 1
  }

  found
}
