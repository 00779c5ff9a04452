// Gives each patch of color that's too fine to a neighbor. Just removing it would leave a line or a
// pinhole of bare paper in its place.
import ../design { Design }
import ../grid { Grid }
import ../ink { InkSet, no_ink }
import ../plate { Plate, inks_at, keeps_solid_squares, stays_within }
import ../square { Finest, Square }

part patches_proof

// A cell is none until its inks have been decided.
type Settled = Grid<InkSet?>

// A cell that's in a whole square of its own color keeps that color. `nearby` has the inks that
// each cell may be given. Without it, each square would hand its color on to the next.
pub fn join_to_neighbors(
  despeckled: Plate,
  nearby: Plate,
  design: Design,
  finest: Finest,
) -> Plate {
  proved require stays_within(despeckled, nearby)
  claim keeps_solid_squares(despeckled, result, finest)
  claim stays_within(result, nearby)

  plate = without_textures(despeckled, nearby, broad_patches(despeckled, design, finest), finest)
  prove stays_within(plate, nearby)
  proof broad_cells_make_squares(despeckled, plate, finest)
  var settled = broad_patches(plate, design, finest)
  spec first = settled
  for y in 0..plate.height() {
    invariant stays_settled(first, settled) and is_settled_within(nearby, settled)

    for x in 0..plate.width {
      invariant stays_settled(first, settled) and is_settled_within(nearby, settled)

      if settled.at(x, y) is not none { continue }
      own = plate.at(x, y)
      (square, inks) = best_square(settled, nearby, x, y, finest, own) else continue
      fill(edit settled, square, inks)
    }
  }

  joined = Grid.new(plate.width, plate.height(), (x, y) => settled.at(x, y) else plate.at(x, y))
  proof broad_cells_make_squares(plate, joined, finest)
  joined
}

fn broad_patches(plate: Plate, design: Design, finest: Finest) -> Settled {
  Grid.new(plate.width, plate.height(), (x, y) => {
    is_settled = design.at(x, y).is_protected or is_in_broad_patch(plate, x, y, finest)
    if is_settled { some(plate.at(x, y)) } else { none }
  })
}

// A dithered area has no broad patch nearby to join, and would be flooded by the first one to
// reach it. So its cells take the commonest color round them instead.
fn without_textures(plate: Plate, nearby: Plate, settled: Settled, finest: Finest) -> Plate {
  Grid.new(plate.width, plate.height(), (x, y) => {
    settled.at(x, y) else texture_color(plate, nearby, settled, x, y, finest) else plate.at(x, y)
  })
}

// Returns none if there's a broad patch nearby. The window's side is even and a tie goes to the
// darker inks, so that a checkerboard comes out as one color.
fn texture_color(
  plate: Plate,
  nearby: Plate,
  settled: Settled,
  x: Int,
  y: Int,
  finest: Finest,
) -> InkSet? {
  claim if result is some(inks) { ink.is_within(inks, nearby.at(x, y)) }

  var counts = Map<InkSet, Int>()
  for row in window(y, finest, plate.height()) {
    for column in window(x, finest, plate.width) {
      if settled.at(column, row) is not none { return none }
      inks = plate.at(column, row)
      if ink.is_within(inks, nearby.at(x, y)) { counts.get_or_insert(inks, 0) += 1 }
    }
  }

  counts.map((inks, count) => (count, inks)).max()?.1
}

// The places within the finest size of this one, moved inward where they'd pass an edge.
fn window(at: Int, finest: Finest, size: Int) -> List<Int> {
  start = max(min(at - finest, size - 2 * finest), 0)
  List.filled_by(min(2 * finest, size), i => start + i)
}

fn is_in_broad_patch(plate: Plate, x: Int, y: Int, size: Finest) -> Bool {
  inks = plate.at(x, y)
  any top in y - size + 1..=y {
    any left in x - size + 1..=x {
      every row in top..top + size {
        every column in left..left + size { inks_at(plate, column, row) == inks }
      }
    }
  }
}

// Finds a square round this cell that can all be one color, and which has the most of that color
// already. Ink only gives way to paper as a last resort. A square that has no settled cells gets
// the cell's own color.
fn best_square(
  settled: Settled,
  nearby: Plate,
  x: Int,
  y: Int,
  size: Finest,
  own: InkSet,
) -> (Square, InkSet)? {
  claim if result is some((square, inks)) { agrees(settled, square, inks) }
  claim if result is some((square, inks)) { may_take(nearby, square, inks) }

  var best: (Square, InkSet)? = none, best_rank = (false, -1)
  for top in y - size + 1..=y {
    for left in x - size + 1..=x {
      square = Square { left, top, size }
      found = settled_inks(settled, square)
      inks = found.first() else own
      rank = (own != no_ink and found.any(it => it != no_ink), found.size)
      if rank > best_rank and found.all(it => it == inks) and may_take(nearby, square, inks) {
        (best, best_rank) = ((square, inks), rank)
      }
    }
  }

  best
}

fn may_take(nearby: Plate, square: Square, inks: InkSet) -> Bool {
  every y in square.top..square.top + square.size {
    every x in square.left..square.left + square.size {
      not nearby.has(x, y) or ink.is_within(inks, nearby.at(x, y))
    }
  }
}

fn settled_inks(settled: Settled, square: Square) -> List<InkSet> {
  claim every y in square.top..square.top + square.size {
    every x in square.left..square.left + square.size {
      if settled.has(x, y) and settled.at(x, y) is some(inks) { result.has(inks) }
    }
  }

  var found = List<InkSet>()
  for y in square.top..square.top + square.size {
    for x in square.left..square.left + square.size {
      if not settled.has(x, y) {
        found.push(no_ink)
      } else if settled.at(x, y) is some(inks) {
        found.push(inks)
      }
    }
  }

  found
}

fn fill(edit settled: Settled, square: Square, inks: InkSet) {
  claim settled.width == old settled.width and settled.height() == old settled.height()
  claim every y in 0..settled.height() {
    every x in 0..settled.width {
      settled.at(x, y) == if square.has(x, y) { some(inks) } else { (old settled).at(x, y) }
    }
  }

  for y in square.top..square.top + square.size {
    for x in square.left..square.left + square.size {
      if settled.has(x, y) { settled.set(x, y, inks) }
    }
  }
}
