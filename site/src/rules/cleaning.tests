// The rules that hold of cleaning as a whole. Each step's cases are beside it, in cleaning/.
import random
import ./helpers { ThreeInks, cleaned, dark, inks_round, red, starting_job }
import ./job { Job }
import ./plan { Plan }

test "a detail of just the finest size is kept" {
  expect cleaned("...... ..22.. ..22.. ......", 2) == "...... ..22.. ..22.. ......"
  expect cleaned("...... ..22.. ..22.. ......", 3) == "...... ...... ...... ......"
}

test "a finest size of one cell keeps everything" (cells: [ThreeInks; 16]) {
  plate: Plate = Grid.new(4, 4, (x, y) => cells[4 * y + x])
  expect clean(plate, design.blank(4, 4), 1) == plate
}

test "a square of one color is never changed" (
  cells: [ThreeInks; 25],
  inks: ThreeInks,
  finest: Finest,
) {
  in_square = Grid.new(5, 5, (x, y) => 1 <= x <= finest and y < finest)
  plate: Plate = Grid.new(5, 5, (x, y) => if in_square.at(x, y) { inks } else { cells[5 * y + x] })
  kept = clean(plate, design.blank(5, 5), finest)
  expect kept.count((x, y) => in_square.at(x, y) and kept.at(x, y) != inks) == 0
}

// Counts the cells of a region that are printed with some of the navy's ink.
fn navy_cells(plan: Plan, is_in_region: fn(Int, Int) -> Bool) -> Int {
  navy = plan.separation.matches[dark].recipe
  plan.separation.cleaned.count(
    (x, y) => is_in_region(x, y) and (plan.separation.cleaned.at(x, y) & navy) != no_ink
  )
}

test "a checkered flag doesn't take the color of its pole, on either side" {
  flag = "nn............ " + "nnryryryryryry nnyryryryryryr ".repeat(2) + "nn............"
  (given, is_mirrored) = (starting_job(flag), each(false, true))
  columns = List.filled_by(14, x => if is_mirrored { 13 - x } else { x })
  plan = Plan(Job { ..given, design: Grid.new(14, 6, (x, y) => given.design.at(columns[x], y)) })
  expect navy_cells(plan, (x, _) => columns[x] < 2) == 12
  expect navy_cells(plan, (x, _) => columns[x] >= 6) == 0
}

test "a small square that touches a large checker doesn't draw an outline round it" {
  (margin, checker) = (".................. ", "....ryryryryryry.. ....yryryryryryr.. ")
  touched = "..nnryryryryryry.. ..nnyryryryryryr.. "
  plan = Plan(starting_job(margin.repeat(2) + touched + checker.repeat(3) + margin.repeat(2)))
  expect navy_cells(plan, (x, y) => x >= 8 or y >= 8) == 0

  scarlet = plan.separation.matches[red].recipe
  expect ink.names_of(ink.members(plan.separation.inks, scarlet)) == "Scarlet"
  expect plan.separation.cleaned.rows[4..8].all(row => row[8..14].all(mix => mix == scarlet))
}

// Overlapping boxes that are solid, checkered or striped, in mixes of up to six inks or in paper.
fn patchwork(seed: u32) -> Plate {
  var rng = random.new(seed), plate: Plate = Grid.new(24, 24, (_, _) => no_ink)
  for _ in 0..8 {
    (left, top) = (rng.below(24) - 8, rng.below(24) - 8)
    (right, bottom) = (left + 1 + rng.below(32), top + 1 + rng.below(32))
    mixes = List.filled_by(2, _ => u16((1 << rng.below(7)) | (1 << rng.below(7))) >> 1)
    (across, down) = (rng.below(2), rng.below(2))
    plate = Grid.new(24, 24, (x, y) => {
      is_inside = left <= x < right and top <= y < bottom
      if is_inside { mixes[(across * x + down * y) % 2] } else { plate.at(x, y) }
    })
  }

  plate
}

test "no ink of a patchwork is carried further than twice the finest detail" (
  seed: u32,
  finest: Finest,
) {
  matched = patchwork(seed)
  plate = clean(matched, design.blank(24, 24), finest)
  expect plate.count((x, y) => (plate.at(x, y) & ~inks_round(matched, x, y, 2 * finest)) != 0) == 0
}
