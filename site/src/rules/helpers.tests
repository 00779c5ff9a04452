import ./grid { Grid }
import ./ink { InkSet }
import ./plate { Plate }

// Reads a plate from rows such as "12. 33.", where each digit is a set of inks.
pub fn plate_of(picture: Str) -> Plate {
  rows = picture.words().list()
  Grid.new(rows[0].size, rows.size, (x, y) => u16(rows[y][x].to_digit(10) else 0))
}

pub fn picture_of(plate: Plate) -> Text {
  plate.rows.map(row => row.map(inks => if inks == 0 { "." } else { "{inks}" }).join("")).join(" ")
}

// With only three inks, neighbors often share one.
pub type ThreeInks = InkSet where it < 8
