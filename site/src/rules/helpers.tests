import ../samples
import ./cleaning
import ./color { Rgb }
import ./design { Cell, Design }
import ./grid { Grid }
import ./grid_text
import ./ink { Ink, InkSet, no_ink }
import ./job { Job, Settings }
import ./matching { Match }
import ./plan { Plan }
import ./plate { Plate, inks_at }
import ./separation { Separation, separate }
import ./setup { Setup }
import ./square { Finest }

// Reads a plate from rows such as "12. 33.", where each digit is a set of inks.
pub fn plate_of(picture: Str) -> Plate {
  rows = picture.words().list()
  Grid.new(rows[0].size, rows.size, (x, y) => u16(rows[y][x].to_digit(10) else 0))
}

pub fn picture_of(plate: Plate) -> Text {
  plate.rows.map(row => row.map(inks => if inks == 0 { "." } else { "{inks}" }).join("")).join(" ")
}

// Cleans a plate that's written as for `plate_of`, in which a ! is a protected cell.
pub fn cleaned(picture: Str, finest: Finest) -> Text {
  rows = picture.words().list()
  drawn = Grid.new(rows[0].size, rows.size, (x, y) => Cell { is_protected: rows[y][x] == '!' })
  picture_of(cleaning.clean(plate_of(picture), drawn, finest))
}

// All the inks that are no further than `reach` from a cell, across and down.
pub fn inks_round(plate: Plate, x: Int, y: Int, reach: Int) -> InkSet {
  var found = no_ink
  for row in y - reach..=y + reach {
    for column in x - reach..=x + reach { found |= inks_at(plate, column, row) }
  }

  found
}

// With only three inks, neighbors often share one.
pub type ThreeInks = InkSet where it < 8

pub const yellow = Ink { id: 1, name: "Yellow", color: 0xffff00, opacity: 0 }
pub const cyan = Ink { id: 2, name: "Cyan", color: 0x00ffff, opacity: 0 }
pub const navy = Ink { id: 3, name: "Navy", color: 0x000080, opacity: 100 }

// A text grid, from a picture whose rows have spaces between them. A picture can name a further
// color at its start, as in "o=#f9692a noon".
fn grid_of(legend: Str, picture: Str) -> Text { "{legend} {picture}".replace(" ", "\n") }

fn read_design(grid: Str) -> Design {
  grid_text.read(grid) catch problem { panic("{problem.explain()}") }
}

// A job on white paper, whose rows are written as in "yc. gn!".
pub fn job_of(picture: Str, settings: Settings = Settings { finest: 1 }) -> Job {
  design = read_design(grid_of("y=yellow c=cyan g=lime n=navy r=red", picture))
  Job { design, paper: 0xffffff, inks: [navy, cyan, yellow], settings }
}

// A text grid for the inks that the page starts with. Its colors are navy, yellow, sky, pink, red,
// gray, black and a second navy.
pub fn starting_grid(picture: Str) -> Text {
  grid_of(
    "n=#1d2950 y=#fcd42b s=#52bbe8 p=#ff7596 r=#d32a2f g=#898fa3 k=#000000 m=#1d2a52",
    picture,
  )
}

// A job with the inks and the paper that the page starts with.
pub fn starting_job(picture: Str, settings: Settings = Settings {}) -> Job {
  Job { ..samples.first_job(), design: read_design(starting_grid(picture)), settings }
}

// Two yellow hairlines on navy, beside a square of 2 × 2 in the color with this letter.
pub fn hairlines_and_square(letter: Str) -> Text {
  (plain, lines) = ("nnnnnnnnnnnn ".repeat(2), "nnynnynnnnnn ".repeat(3))
  plain + lines + "nnynnynn{letter}{letter}nn ".repeat(2) + lines + plain
}

pub fn with_varnish(job: Job) -> Job {
  Job { ..job, settings: Settings { ..job.settings, wants_varnish: true } }
}

// The colors of `starting_grid` that are written n, y, s, r and g.
pub const dark: Rgb = 0x1d2950
pub const sun: Rgb = 0xfcd42b
pub const sky: Rgb = 0x52bbe8
pub const red: Rgb = 0xd32a2f
pub const gray: Rgb = 0x898fa3

// The inks that get screens, in order. This also checks that those are numbered from 1.
pub fn screen_names(plan: Plan) -> Text {
  screens = plan.screens()
  for i, screen in screens { expect screen.number == i + 1 }

  screens.map(it => it.ink.name).join(", ")
}

pub fn screens_of(job: Job) -> List<Ink> { Plan(job).screens().map(it => it.ink) }

// What the inks would be if they were chosen with no regard to the two rules for screens.
pub fn first_choice(job: Job) -> Separation {
  setup = Setup(job)
  separate(setup, setup.choices.best(setup.limit()))
}

// Each of these colors, and how far off it is.
pub fn differences(matches: [Match]) -> List<(Rgb, Int)> {
  matches.map(it => (it.swatch.color, it.difference()))
}

// The cleaned print, with n for Midnight alone, y for Sunflower alone and ? for any other mix.
pub fn print_of(plan: Plan) -> Text {
  letters = plan.separation.cleaned.rows.map(row => row.map(mix => {
    match ink.members(plan.separation.inks, mix).map(it => it.name).join(" + ") {
      "" => "."
      "Midnight" => "n"
      "Sunflower" => "y"
      else => "?"
    }
  }))

  letters.map(row => row.join("")).join(" ")
}

pub fn four_rows(row: Str) -> Text { "{row} {row} {row} {row}" }

// Pins a color to inks that are named as in "Sunflower + Rose".
pub fn pin(edit job: Job, color: Rgb, names: Str) {
  inks = job.inks.filter(it => names.split_text(" + ").any(name => name == it.name))
  job.overrides.pin(color, ink.ids_of(inks))
}

pub fn run_out_of(edit job: Job, name: Str) {
  job.inks = job.inks.map(it => Ink { ..it, is_in_stock: it.is_in_stock and it.name != name })
}
