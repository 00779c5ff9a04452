import random
import ./design { Cell }
import ./ink { InkSet }
import ./plate { inks_at }
import ./helpers { ThreeInks, is_in_hole, picture_of, plate_of, sides_of }

// A ! is a protected cell.
fn cleaned(picture: Str, finest: Finest) -> Text {
  rows = picture.words().list()
  drawn = Grid.new(rows[0].size, rows.size, (x, y) => Cell { is_protected: rows[y][x] == '!' })
  picture_of(clean(plate_of(picture), drawn, finest))
}

test "a speck takes the color round it" {
  expect cleaned("11111 11111 11211 11111 11111", 2) == "11111 11111 11111 11111 11111"
  expect cleaned("..... ..3.. .....", 2) == "..... ..... ....."
}

test "a pinhole is filled, unless it's protected" {
  expect cleaned("11111 11111 11.11 11111 11111", 2) == "11111 11111 11111 11111 11111"
  expect cleaned("11111 11111 11!11 11111 11111", 2) == "11111 11111 11.11 11111 11111"
}

test "a speck's cells may be joined by their corners" {
  expect cleaned("1111 1211 1121 1111", 3) == "1111 1111 1111 1111"
}

test "a speck that's a ring goes, and so does what's inside it" {
  middle = each("1", "2", "4", ".")
  expect cleaned("11111 12221 12{middle}21 12221 11111", 4) == "11111 ".repeat(5).trim()
}

test "a patch takes no mix if it's as wide as the finest detail, or has anything else round it" {
  picture = each("1111 1221 1111", "111 121 121 111", "11. 121 111", "111 121 114", "111 121")
  plate = plate_of(picture)
  expect specks.absorb(plate, design.blank(plate.width, plate.height()), 2) == plate
}

test "a hairline between two colors leaves no bare paper" {
  expect cleaned("11422 11422 11422 11422", 2) == "11122 11122 11122 11122"
}

test "a detail of just the finest size is kept" {
  expect cleaned("...... ..22.. ..22.. ......", 2) == "...... ..22.. ..22.. ......"
  expect cleaned("...... ..22.. ..22.. ......", 3) == "...... ...... ...... ......"
}

test "a thin margin isn't inked over, since the paper goes on beyond it" {
  expect cleaned(".... .11. .11. ....", 2) == ".... .11. .11. ...."
}

test "ink that's squeezed between protected cells is dropped" {
  expect cleaned("!1! !1! !1!", 2) == "... ... ..."
}

test "a finest size of one cell keeps everything" (cells: [ThreeInks; 16]) {
  plate: Plate = Grid.new(4, 4, (x, y) => cells[4 * y + x])
  expect clean(plate, design.blank(4, 4), 1) == plate
}

test "a square of one color is never changed" (
  cells: [ThreeInks; 25],
  inks: ThreeInks,
  finest: Finest,
) {
  in_square = Grid.new(5, 5, (x, y) => 1 <= x <= finest and y < finest)
  plate: Plate = Grid.new(5, 5, (x, y) => if in_square.at(x, y) { inks } else { cells[5 * y + x] })
  kept = clean(plate, design.blank(5, 5), finest)
  expect kept.count((x, y) => in_square.at(x, y) and kept.at(x, y) != inks) == 0
}

test "a sliver at the edge joins the ink beside it, and not the paper" {
  expect cleaned("122 122", 2) == "222 222"
  expect cleaned(".122 .122", 2) == ".222 .222"
}

test "dithered areas become solid, each in a color of its own" {
  dithered = "12121214141414 21212141414141 ".repeat(3)
  expect cleaned(dithered, 2)
    .words()
    .all(row => row.starts_with("22222") and row.ends_with("44444"))
  expect cleaned("1212 2121 1212 2121", 2) == "2222 2222 2222 2222"
}

test "a detail joins the neighbor that fills the most of a square round it" {
  expect cleaned("111.4 11114 11114", 2) == "11111 11111 11111"
}

test "the edge of the design counts as paper, so a speck there is removed and not grown" {
  expect cleaned("11. 12.", 2) == "... ..."
}

test "a cell that no neighbor can take keeps just those of its inks that are broad" {
  expect cleaned("55511 55511 11111 11555 11555", 2) == "55511 55511 11111 11555 11555"
  expect cleaned("55566 55566 66766 66555 66555", 2) == "55566 55566 66466 66555 66555"
}

test "a hole takes its own mix if that's beside it, and otherwise the lightest that is" {
  expect cleaned("44411 44411 11111 11444 11444", 2) == "44411 44411 11111 11444 11444"
  expect cleaned("11144 11144 44444 44111 44111", 2) == "11144 11144 44444 44111 44111"
  expect cleaned("44411 44411 11211 11444 11444", 2) == "44411 44411 11111 11444 11444"
}

test "paper that's joined to a protected cell isn't a hole" {
  expect cleaned("1!11 1111", 2) == "..11 ..11"
  expect cleaned("1111 1211", 2) == "1111 1111"
}

test "a square of details that no neighbor can take gets the color of its first cell" {
  expect cleaned(".1122 .1122 .!41. 4414. 44...", 2) == ".1122 .1122 ..44. 4444. 44..."
}

// Overlapping ovals of any mix or of paper, on a ground of ink.
fn ovals(seed: u32) -> Plate {
  var rng = random.new(seed), plate: Plate = Grid.new(16, 16, (_, _) => 1)
  for _ in 0..8 {
    (center_x, center_y, inks) = (rng.below(16), rng.below(16), u16(rng.below(8)))
    (across, down) = (1 + rng.below(6), 1 + rng.below(6))
    plate = Grid.new(16, 16, (x, y) => {
      reach = ((x - center_x) * down).pow(2) + ((y - center_y) * across).pow(2)
      if reach <= (across * down).pow(2) { inks } else { plate.at(x, y) }
    })
  }

  plate
}

test "overlapping ovals are cleaned with no hole" (seed: u32, finest: Finest) {
  matched = ovals(seed)
  plate = clean(matched, design.blank(16, 16), finest)
  expect plate.count((x, y) => is_in_hole(matched, plate, x, y)) == 0
}

test "just the holes are filled, each cell from beside it, and with its own mix if it can be" (
  matched_cells: [ThreeInks; 25],
  kept_cells: [ThreeInks; 25],
  is_dropped: [Bool; 25],
) {
  // Paper is rare in the design, and about half of the plate is bare, so holes are large.
  matched: Plate = Grid.new(5, 5, (x, y) => 7 - matched_cells[5 * y + x])
  before: Plate = Grid.new(5, 5, (x, y) => {
    if is_dropped[5 * y + x] { no_ink } else { 7 - kept_cells[5 * y + x] }
  })

  after = holes.fill(matched, Grid.new(5, 5, (_, _) => 7), before)
  for y in 0..5 {
    for x in 0..5 {
      (own, mix) = (matched.at(x, y), after.at(x, y))
      beside = sides_of(after, x, y).map(((column, row)) => after.at(column, row))
      if is_in_hole(matched, before, x, y) {
        expect mix != no_ink and beside.has(mix) and (mix == own or not beside.has(own))
      } else {
        expect mix == before.at(x, y)
      }
    }
  }
}

fn filled(matched: Str, unfilled: Str, reach: Size) -> Text {
  nearby = plate.inks_nearby(plate_of(matched), reach)
  picture_of(holes.fill(plate_of(matched), nearby, plate_of(unfilled)))
}

test "a mix fills a long hole only as far as it reaches, and the rest is still solid" {
  expect filled("412121212121", "4...........", 4) == "444441111111"

  // The 2 reaches the eighth cell, but that ends up beside its own mix.
  expect filled("148484848482", "1..........2", 4) == "111114442222"
}

test "at any reach, a hole is filled from near by, and a cell that's beside its own mix has it" (
  matched_cells: [ThreeInks; 24],
  is_dropped: [Bool; 24],
) {
  matched: Plate = Grid.new(12, 2, (x, y) => u16(1) << matched_cells[12 * y + x])
  before: Plate = Grid.new(12, 2, (x, y) => {
    if 0 < x < 11 or is_dropped[12 * y + x] { no_ink } else { matched.at(x, y) }
  })

  reach = each(1, 2, 4)
  after = holes.fill(matched, plate.inks_nearby(matched, reach), before)
  for y in 0..2 {
    for x in 0..12 {
      (own, mix) = (matched.at(x, y), after.at(x, y))
      beside = sides_of(after, x, y).map(((column, row)) => after.at(column, row))
      if is_in_hole(matched, before, x, y) {
        expect mix != no_ink and (mix == own or not beside.has(own))
        expect (mix & ~inks_round(matched, x, y, reach)) == no_ink
      } else {
        expect mix == before.at(x, y)
      }
    }
  }
}

// Overlapping boxes that are solid, checkered or striped, in mixes of up to six inks or in paper.
fn patchwork(seed: u32) -> Plate {
  var rng = random.new(seed), plate: Plate = Grid.new(24, 24, (_, _) => no_ink)
  for _ in 0..8 {
    (left, top) = (rng.below(24) - 8, rng.below(24) - 8)
    (right, bottom) = (left + 1 + rng.below(32), top + 1 + rng.below(32))
    mixes = List.filled_by(2, _ => u16((1 << rng.below(7)) | (1 << rng.below(7))) >> 1)
    (across, down) = (rng.below(2), rng.below(2))
    plate = Grid.new(24, 24, (x, y) => {
      is_inside = left <= x < right and top <= y < bottom
      if is_inside { mixes[(across * x + down * y) % 2] } else { plate.at(x, y) }
    })
  }

  plate
}

// All the inks that are no further than `reach` from a cell, across and down.
fn inks_round(plate: Plate, x: Int, y: Int, reach: Int) -> InkSet {
  var found = no_ink
  for row in y - reach..=y + reach {
    for column in x - reach..=x + reach { found |= inks_at(plate, column, row) }
  }

  found
}

test "no ink of a patchwork is carried further than twice the finest detail" (
  seed: u32,
  finest: Finest,
) {
  matched = patchwork(seed)
  plate = clean(matched, design.blank(24, 24), finest)
  expect plate.count((x, y) => (plate.at(x, y) & ~inks_round(matched, x, y, 2 * finest)) != 0) == 0
}

// Paper, with an island of one mix that's strewn with small shapes of other mixes or of paper.
// Each lies in a box that's narrower than the finest detail, with the island's mix all round.
fn speckled(seed: u32, island: Plate, finest: Finest) -> Plate {
  var rng = random.new(seed), plate = island
  for _ in 0..6 {
    (left, top, size) = (rng.below(island.width), rng.below(island.height()), rng.below(finest))
    has_room = every y in top - 1..=top + size {
      every x in left - 1..=left + size { inks_at(plate, x, y) == 1 }
    }

    if not has_room { continue }
    inks = u16(2 * rng.below(3))
    for y in top..top + size {
      for x in left..left + size {
        if rng.below(4) > 0 { plate.set(x, y, inks) }
      }
    }
  }

  plate
}

test "a shape is cleaned in the same way with specks in it as without" (seed: u32, finest: Finest) {
  (width, height) = (each(3, 5, 8), each(4, 5, 7))
  island: Plate = Grid.new(width + 2, height + 2, (x, y) => {
    if 1 <= x <= width and 1 <= y <= height { 1 } else { no_ink }
  })

  blank = design.blank(width + 2, height + 2)
  expect picture_of(clean(speckled(seed, island, finest), blank, finest))
    == picture_of(clean(island, blank, finest))
}
