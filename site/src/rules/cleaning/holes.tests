import random
import ../cleaning { clean }
import ../design
import ../grid { Grid }
import ../helpers { ThreeInks, cleaned, inks_round, picture_of, plate_of, starting_job }
import ../plan { Plan }
import ../square { Finest }

test "a hole takes its own mix if that's beside it, and otherwise the lightest that is" {
  expect cleaned("44411 44411 11111 11444 11444", 2) == "44411 44411 11111 11444 11444"
  expect cleaned("11144 11144 44444 44111 44111", 2) == "11144 11144 44444 44111 44111"
  expect cleaned("44411 44411 11211 11444 11444", 2) == "44411 44411 11111 11444 11444"
}

test "paper that's joined to a protected cell isn't a hole" {
  expect cleaned("1!11 1111", 2) == "..11 ..11"
  expect cleaned("1111 1211", 2) == "1111 1111"
}

test "a thin neck between two patches isn't punched out" {
  plan = Plan(starting_job("nnnyy nnnyy yyyyy yynnn yynnn"))
  expect picture_of(plan.separation.cleaned) == "22211 22211 11111 11222 11222"
  expect plan.separation.cleaned == plan.separation.matched
}

fn sides_of(plate: Plate, x: Int, y: Int) -> List<(Int, Int)> {
  [(x - 1, y), (x + 1, y), (x, y - 1), (x, y + 1)].filter(((column, row)) => plate.has(column, row))
}

// Whether a cell is in a hole, found by walking over the whole of its patch of paper.
fn is_in_hole(matched: Plate, plate: Plate, x: Int, y: Int) -> Bool {
  if plate.at(x, y) != 0 { return false }
  var patch: List<(Int, Int)> = [(x, y)], walked = 0, touches_ink = false
  while walked < patch.size {
    for side in sides_of(plate, patch[walked].0, patch[walked].1) {
      if plate.at(side.0, side.1) != 0 {
        touches_ink = true
      } else if not patch.has(side) {
        patch.push(side)
      }
    }

    walked += 1
  }

  touches_ink and patch.all(((column, row)) => matched.at(column, row) != 0)
}

// Overlapping ovals of any mix or of paper, on a ground of ink.
fn ovals(seed: u32) -> Plate {
  var rng = random.new(seed), plate: Plate = Grid.new(16, 16, (_, _) => 1)
  for _ in 0..8 {
    (center_x, center_y, inks) = (rng.below(16), rng.below(16), u16(rng.below(8)))
    (across, down) = (1 + rng.below(6), 1 + rng.below(6))
    plate = Grid.new(16, 16, (x, y) => {
      reach = ((x - center_x) * down).pow(2) + ((y - center_y) * across).pow(2)
      if reach <= (across * down).pow(2) { inks } else { plate.at(x, y) }
    })
  }

  plate
}

test "overlapping ovals are cleaned with no hole" (seed: u32, finest: Finest) {
  matched = ovals(seed)
  plate = clean(matched, design.blank(16, 16), finest)
  expect plate.count((x, y) => is_in_hole(matched, plate, x, y)) == 0
}

test "just the holes are filled, each cell from beside it, and with its own mix if it can be" (
  matched_cells: [ThreeInks; 25],
  kept_cells: [ThreeInks; 25],
  is_dropped: [Bool; 25],
) {
  // Paper is rare in the design, and about half of the plate is bare, so holes are large.
  matched: Plate = Grid.new(5, 5, (x, y) => 7 - matched_cells[5 * y + x])
  before: Plate = Grid.new(5, 5, (x, y) => {
    if is_dropped[5 * y + x] { no_ink } else { 7 - kept_cells[5 * y + x] }
  })

  after = fill(matched, Grid.new(5, 5, (_, _) => 7), before)
  for y in 0..5 {
    for x in 0..5 {
      (own, mix) = (matched.at(x, y), after.at(x, y))
      beside = sides_of(after, x, y).map(((column, row)) => after.at(column, row))
      if is_in_hole(matched, before, x, y) {
        expect mix != no_ink and beside.has(mix) and (mix == own or not beside.has(own))
      } else {
        expect mix == before.at(x, y)
      }
    }
  }
}

fn filled(matched: Str, unfilled: Str, reach: Size) -> Text {
  nearby = plate.inks_nearby(plate_of(matched), reach)
  picture_of(fill(plate_of(matched), nearby, plate_of(unfilled)))
}

test "a mix fills a long hole only as far as it reaches, and the rest is still solid" {
  expect filled("412121212121", "4...........", 4) == "444441111111"

  // The 2 reaches the eighth cell, but that ends up beside its own mix.
  expect filled("148484848482", "1..........2", 4) == "111114442222"
}

test "at any reach, a hole is filled from near by, and a cell that's beside its own mix has it" (
  matched_cells: [ThreeInks; 24],
  is_dropped: [Bool; 24],
) {
  matched: Plate = Grid.new(12, 2, (x, y) => u16(1) << matched_cells[12 * y + x])
  before: Plate = Grid.new(12, 2, (x, y) => {
    if 0 < x < 11 or is_dropped[12 * y + x] { no_ink } else { matched.at(x, y) }
  })

  reach = each(1, 2, 4)
  after = fill(matched, plate.inks_nearby(matched, reach), before)
  for y in 0..2 {
    for x in 0..12 {
      (own, mix) = (matched.at(x, y), after.at(x, y))
      beside = sides_of(after, x, y).map(((column, row)) => after.at(column, row))
      if is_in_hole(matched, before, x, y) {
        expect mix != no_ink and (mix == own or not beside.has(own))
        expect (mix & ~inks_round(matched, x, y, reach)) == no_ink
      } else {
        expect mix == before.at(x, y)
      }
    }
  }
}
