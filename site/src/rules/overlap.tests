import ./helpers { ThreeInks, job_of, picture_of, plate_of }
import ./plan { Plan }

fn top_row(picture: Str, width: Width) -> Text {
  picture_of(spread(plate_of(picture), width)).cut(' ').0
}

test "the lighter ink spreads under the darker by the chosen width" {
  expect top_row("12", 0) == "11112222"
  expect top_row("12", 1) == "11113222"
  expect top_row("21", 3) == "23331111"
}

test "nothing spreads onto paper, or across it" { expect top_row("1.2", 3) == "1111....2222" }

test "colors that share their darkest ink need no overlap" {
  expect top_row("23", 2) == "22223333"
  expect top_row("56", 2) == "55556666"
}

test "both inks of an overprint spread under a darker one" { expect top_row("34", 2) == "33337744" }

test "an overlap turns a corner squarely" {
  expect picture_of(spread(plate_of("12 22"), 1))
    == "11113222 11113222 11113222 11113222 33333222 22222222 22222222 22222222"
}

test "an overlap shows under a clear ink, and is hidden by an opaque one" {
  (yellow, green, cyan, navy) = (0xffff00, 0x00ff00, 0x00ffff, 0x000080)
  expect Plan(job_of("yc")).preview().rows[0][3..6] == [yellow, green, cyan]
  expect Plan(job_of("yn")).preview().rows[0][3..6] == [yellow, navy, navy]
}

// This goes dot by dot and ink by ink, where the real one takes whole cells and whole sets.
test "it agrees with a plain version" (cells: [ThreeInks; 9], width: Width) {
  plate: Plate = Grid.new(3, 3, (x, y) => cells[3 * y + x])
  dots = Grid.new(12, 12, (x, y) => plate.at(x / 4, y / 4))
  var expected = copy dots
  for y in 0..12 {
    for x in 0..12 {
      for near_y in max(y - width, 0)..=min(y + width, 11) {
        for near_x in max(x - width, 0)..=min(x + width, 11) {
          (own, near) = (dots.at(x, y), dots.at(near_x, near_y))
          if (own >= 4 and near < 4) or (own >= 2 and near < 2) {
            expected.set(x, y, expected.at(x, y) | near)
          }
        }
      }
    }
  }

  expect spread(plate, width) == expected
}
