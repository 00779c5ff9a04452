import random
import ../cleaning { clean }
import ../helpers { cleaned, picture_of, plate_of, print_of, screen_names, starting_job }
import ../job { Settings }
import ../plan { Plan }

test "a speck takes the color round it" {
  expect cleaned("11111 11111 11211 11111 11111", 2) == "11111 11111 11111 11111 11111"
  expect cleaned("..... ..3.. .....", 2) == "..... ..... ....."
}

test "a pinhole is filled, unless it's protected" {
  expect cleaned("11111 11111 11.11 11111 11111", 2) == "11111 11111 11111 11111 11111"
  expect cleaned("11111 11111 11!11 11111 11111", 2) == "11111 11111 11.11 11111 11111"
}

test "a speck's cells may be joined by their corners" {
  expect cleaned("1111 1211 1121 1111", 3) == "1111 1111 1111 1111"
}

test "a speck that's a ring goes, and so does what's inside it" {
  middle = each("1", "2", "4", ".")
  expect cleaned("11111 12221 12{middle}21 12221 11111", 4) == "11111 ".repeat(5).trim()
}

test "a patch takes no mix if it's as wide as the finest detail, or has anything else round it" {
  picture = each("1111 1221 1111", "111 121 121 111", "11. 121 111", "111 121 114", "111 121")
  plate = plate_of(picture)
  expect absorb(plate, design.blank(plate.width, plate.height()), 2) == plate
}

test "a speck by a corner doesn't leave the corner bare" {
  plan = Plan(starting_job("ssssss snssss ssssss ssssss"))
  expect screen_names(plan) == "Sky"
    and picture_of(plan.separation.cleaned) == "111111 ".repeat(4).trim()
}

test "only a speck goes, and not the shape that it's in" {
  (painted, printed, screens) = each(
    (
      "...... .yyyy. .ynyy. .yyyy. .yyyy. ......",
      "...... .yyyy. .yyyy. .yyyy. .yyyy. ......",
      "Sunflower",
    ),
    (
      "nnnnnnn nnnnnnn nnyyynn nnyrynn nnyyynn nnnnnnn nnnnnnn",
      "nnnnnnn nnnnnnn nnyyynn nnyyynn nnyyynn nnnnnnn nnnnnnn",
      "Sunflower, Midnight",
    ),
  )

  plan = Plan(starting_job(painted))
  expect print_of(plan) == printed and screen_names(plan) == screens
}

test "a square of 7 × 7 survives a speck in its middle, at a finest detail of 4" {
  half = "......... " + ".yyyyyyy. ".repeat(3)
  painted = half + ".yyynyyy. " + half.words().list().reversed().join(" ")
  plan = Plan(starting_job(painted, settings: Settings { finest: 4 }))
  expect print_of(plan) == painted.replace("n", "y")
}

// Paper, with an island of one mix that's strewn with small shapes of other mixes or of paper.
// Each lies in a box that's narrower than the finest detail, with the island's mix all round.
fn speckled(seed: u32, island: Plate, finest: Finest) -> Plate {
  var rng = random.new(seed), plate = island
  for _ in 0..6 {
    (left, top, size) = (rng.below(island.width), rng.below(island.height()), rng.below(finest))
    has_room = every y in top - 1..=top + size {
      every x in left - 1..=left + size { inks_at(plate, x, y) == 1 }
    }

    if not has_room { continue }
    inks = u16(2 * rng.below(3))
    for y in top..top + size {
      for x in left..left + size {
        if rng.below(4) > 0 { plate.set(x, y, inks) }
      }
    }
  }

  plate
}

test "a shape is cleaned in the same way with specks in it as without" (seed: u32, finest: Finest) {
  (width, height) = (each(3, 5, 8), each(4, 5, 7))
  island: Plate = Grid.new(width + 2, height + 2, (x, y) => {
    if 1 <= x <= width and 1 <= y <= height { 1 } else { no_ink }
  })

  blank = design.blank(width + 2, height + 2)
  expect picture_of(clean(speckled(seed, island, finest), blank, finest))
    == picture_of(clean(island, blank, finest))
}
