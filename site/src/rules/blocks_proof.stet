// Why the blocks cover just the black dots. A block only ever grows downward, by a black run.
part of blocks

// Whether these runs go from left to right, and have just the black dots before `end`.
spec fn are_runs_of(found: [(Int, Int)], row: [Bool], end: Int) -> Bool {
  end <= row.size
    and (every run in found {
      0 <= run.0 < run.0 + run.1 <= end and every x in run.0..run.0 + run.1 { row[x] }
    })
    and (every later in 0..found.size {
      every earlier in 0..later { found[earlier].0 < found[later].0 }
    })
    and every x in 0..end {
      if row[x] {
        any run in found { run.0 <= x < run.0 + run.1 }
      }
    }
}

spec fn is_all_black(block: Block, black: Grid<Bool>) -> Bool {
  block.is_within(black.width, black.height()) and every y in block.y..block.y + block.height {
    every x in block.x..block.x + block.width { black.at(x, y) }
  }
}

spec fn covers_rows(found: [Block], black: Grid<Bool>, rows: Int) -> Bool {
  rows <= black.height() and every y in 0..rows {
    every x in 0..black.width {
      if black.at(x, y) { is_covered(found, x, y) }
    }
  }
}

// Whether the block at this index is as wide as the run, and stops just above row `bottom`.
spec fn ends_at(found: [Block], index: Int, run: (Int, Int), bottom: Int) -> Bool {
  0 <= index < found.size
    and found[index].x == run.0
    and found[index].width == run.1
    and found[index].height > 0
    and found[index].y + found[index].height == bottom
}

proof fn growing_uncovers_nothing(before: [Block], after: [Block], black: Grid<Bool>, rows: Int) {
  require covers_rows(before, black, rows) and before.size <= after.size
  require every i, block in before {
    after[i].x == block.x
      and after[i].y == block.y
      and after[i].width == block.width
      and after[i].height >= block.height
  }

  claim covers_rows(after, black, rows)
}

proof fn row_is_covered(
  found: [Block],
  black: Grid<Bool>,
  y: Int,
  stretches: [(Int, Int)],
  here: Map<(Int, Int), Int>,
) {
  require 0 <= y < black.height() and covers_rows(found, black, y)
  require are_runs_of(stretches, black.rows[y], black.width)
  require every run in stretches {
    here.get(run) is some(index) and ends_at(found, index, run, y + 1)
  }

  claim covers_rows(found, black, y + 1)
}
