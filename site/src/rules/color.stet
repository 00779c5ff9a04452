// Opaque colors, and how different two of them look.
import colors

// A color as a web page writes it, such as 0xff48b0.
pub type Rgb = Int where 0 <= it <= 0xffffff

pub fn rgb(red: u8, green: u8, blue: u8) -> Rgb { Int(red) * 0x10000 + Int(green) * 0x100 + blue }

pub fn channels(color: Rgb) -> (u8, u8, u8) {
  (u8.wrap(color >> 16), u8.wrap(color >> 8), u8.wrap(color))
}

pub fn hex(color: Rgb) -> Text { "#{color.hex(6)}" }

// The color in the form that a style takes.
pub fn css(color: Rgb) -> colors.Color {
  (red, green, blue) = channels(color)
  colors.rgb(red, green, blue)
}

// Drops any transparency.
pub fn from_css(color: colors.Color) -> Rgb { rgb(color.red(), color.green(), color.blue()) }

// A color's place in Oklab, where equal distances look about equally different. Black and white are
// 1,000 apart.
pub data Look { lightness: Int, a: Int, b: Int }

pub fn look_of(color: Rgb) -> Look {
  (lightness, a, b) = css(color).to_oklab()
  Look { lightness: thousandths(lightness), a: thousandths(a), b: thousandths(b) }
}

fn thousandths(amount: F64) -> Int { (amount * 1000.0).round().to_int_clamped(-1000, 1000) }

// The least difference that can be seen, which the page shows as 2.0%.
pub const just_visible = 20

pub fn Look.difference(self, other: Look) -> Int {
  (lightness, a, b) = (@lightness - other.lightness, @a - other.a, @b - other.b)
  F64(lightness * lightness + a * a + b * b).sqrt().round().to_int_clamped(0, 4000)
}

pub fn difference(a: Rgb, b: Rgb) -> Int { look_of(a).difference(look_of(b)) }

pub fn percent(apart: Int) -> Text { "{apart / 10}.{apart % 10}%" }

pub fn lightness(color: Rgb) -> Int { look_of(color).lightness }

// Leaves out each color that can't be told from an earlier one.
pub fn distinct(shades: [Rgb]) -> List<Rgb> {
  var kept = List<Rgb>()
  for shade in shades {
    if kept.all(other => difference(shade, other) > 30) { kept.push(shade) }
  }

  kept
}
