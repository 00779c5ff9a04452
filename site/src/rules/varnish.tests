import ../samples
import ./drawn_jobs { drawn_job, overruled_job }
import ./helpers {
  dark, four_rows, job_of, pin, red, screen_names, screens_of, starting_job, sun, with_varnish,
  yellow,
}
import ./ink { Ink }
import ./job { Settings }
import ./plain_rules { plain_pins }
import ./plan { Plan }
import ./stencil { Sheet, sheets }

test "the varnish takes a free screen, and the inks stay as they were" {
  given = starting_job(four_rows("yynn")).with_limit(each(3, 6))
  plan = Plan(with_varnish(given))
  expect plan.varnish == :on_a_free_screen and plan.screen_count() == 3
  expect plan.separation.inks == Plan(given).separation.inks and plan.film == Plan(given).film
  expect Plan(given).varnish == :absent and Plan(given).screen_count() == 2
}

test "it can have the screen of an ink that cleaning frees, even a pinned one" {
  var given = starting_job(four_rows("yy...n..")).with_limit(2)
  if each(true, false) { pin(edit given, dark, "Midnight") }
  plan = Plan(with_varnish(given))
  expect plan.separation.inks.map(it => it.name) == ["Sunflower", "Midnight"]
    and plan.separation.unmatched().is_empty()
  expect plan.varnish == :on_a_free_screen and plan.screen_count() == 2
}

test "inks that fill the limit are chosen again, and what they then miss is flagged" {
  plan = Plan(with_varnish(starting_job(four_rows("yynnnn")).with_limit(2)))
  expect plan.varnish == :on_an_inks_screen and plan.screen_count() == 2
  expect screen_names(plan) == "Midnight"
    and plan.separation.unmatched().map(it => it.swatch.color) == [sun]
}

test "the lighthouse keeps its four inks with a limit of 5" {
  var given = samples.first_job()
  expect Plan(with_varnish(given)).screens().size == 3
  given.settings.screen_limit = 5
  expect screen_names(Plan(with_varnish(given))) == "Sunflower, Sky, Rose, Midnight"
}

test "a pinned ink isn't the one that gives up its screen" {
  var given = starting_job(four_rows("yynnnn")).with_limit(2)
  pin(edit given, sun, "Sunflower")
  plan = Plan(with_varnish(given))
  expect plan.varnish == :on_an_inks_screen and screen_names(plan) == "Sunflower"
}

test "a limit of 1 is kept for the ink" {
  plan = Plan(with_varnish(starting_job(four_rows("yy")).with_limit(1)))
  expect plan.varnish == :set_aside(:limit_of_one) and plan.screen_count() == 1
  expect screen_names(plan) == "Sunflower"
}

test "pins that fill the limit still hold" {
  var given = starting_job(four_rows("rr")).with_limit(2)
  pin(edit given, red, "Sunflower + Rose")
  plan = Plan(with_varnish(given))
  expect plan.varnish == :set_aside(:pins_fill_the_limit) and plan.screen_count() == 2
  expect screen_names(plan) == "Sunflower, Rose" and plan.pins.set_aside.is_empty()
}

test "it doesn't take a screen if that would leave nothing to print" {
  // On black paper, clear yellow only shows over white. A pin on a speck keeps the yellow's place.
  white = Ink { id: 4, name: "White", color: 0xffffff, opacity: 100 }
  drawn = job_of("yy.r yy..", settings: Settings { screen_limit: 2 })
  var given = Job { ..drawn, paper: 0x000000, inks: [white, yellow] }
  pin(edit given, 0xff0000, "Yellow")
  plan = Plan(with_varnish(given))
  expect plan.varnish == :set_aside(:nothing_would_print) and plan.film == Plan(given).film
  expect screen_names(plan) == "White, Yellow"
}

test "there's no varnish if there's no ink" {
  plan = Plan(with_varnish(starting_job(each("....", "!!", "... .n. ...")).with_limit(each(1, 4))))
  expect plan.varnish == :absent and plan.screen_count() == 0
}

// The plan whose inks go under the varnish, from plans that have none. It's none if the varnish
// can't be printed.
fn plan_under_varnish(given: Job) -> Plan? {
  var unvarnished = copy given
  if screens_of(given).size == given.settings.screen_limit {
    unvarnished.settings.screen_limit = try ScreenLimit.of(given.settings.screen_limit - 1)
  }

  keeps_its_pins = plain_pins(unvarnished) == plain_pins(given)
  if keeps_its_pins and not screens_of(unvarnished).is_empty() { Plan(unvarnished) } else { none }
}

test "varnish only changes the inks if they fill the limit, and then as a lower limit would" (
  seed: u32,
) {
  given = each(drawn_job(seed), overruled_job(seed))
  (plan, under) = (Plan(with_varnish(given)), plan_under_varnish(given))
  expect plan.varnish.is_printed() == (under is not none)

  expected = under else Plan(given)
  expect plan.separation.inks == expected.separation.inks
    and plan.separation.matches == expected.separation.matches
  expect plan.film == expected.film and plan.screen_count() <= given.settings.screen_limit
}

fn labels(plan: Plan) -> List<Text> { sheets(plan).map(it => it.label) }

fn last_sheet(plan: Plan) -> Sheet { sheets(plan).last() else panic("there are no sheets") }

// The varnish's stencil, with # for a cell that's all black, a dot for white and ? for some of
// each.
fn coat_of(plan: Plan) -> Text {
  made = last_sheet(plan)
  expect made.purpose == :varnish
  var black = Grid.new(plan.separation.cleaned.width, plan.separation.cleaned.height(), (_, _) => 0)
  for block in made.blocks {
    for y in block.y..block.y + block.height {
      for x in block.x..block.x + block.width {
        black.set(x / 4, y / 4, black.at(x / 4, y / 4) + 1)
      }
    }
  }

  rows = black.rows.map(row => row.map(dots => match dots {
    16 => "#"
    0 => "."
    else => "?"
  }))

  rows.map(row => row.join("")).join(" ")
}

test "a square gets a rim of one cell, on a sheet like its own" {
  given = starting_job("........ ".repeat(3) + "...yy... ".repeat(2) + "........ ".repeat(3))
  (before, after) = (sheets(Plan(given)), sheets(Plan(with_varnish(given))))
  expect before.map(it => it.label) == ["Screen 1 of 1: Sunflower"]
  expect after.map(it => it.label) == ["Screen 1 of 2: Sunflower", "Screen 2 of 2: Varnish"]
  expect after[0].shapes() == before[0].shapes()

  // The design's corner is at 47, 14.
  expect after[1].shapes() == "M51 18H59V26H51Z" and after[1].file_name == "screen-2.svg"
  expect after[1].layout == before[0].layout and after[1].marks == before[0].marks
}

test "the rim stops at the design's edge, and doesn't depend on the border width" {
  plan = Plan(with_varnish(starting_job(four_rows("yynn...."), settings: Settings {
    overlap: each(0..=3),
  })))

  expect labels(plan)
    == ["Screen 1 of 3: Sunflower", "Screen 2 of 3: Midnight", "Screen 3 of 3: Varnish"]
  expect coat_of(plan) == four_rows("#####...") and last_sheet(plan).shapes() == "M47 14H57V22H47Z"
}

expect coat_of(Plan(with_varnish(starting_job(four_rows("nn..nn...nn")))))
  == four_rows("#######.###")

test "a line that cleaning removes isn't varnished, and one that's thickened is" {
  var given = starting_job(four_rows("yy...n.."))
  expect labels(Plan(with_varnish(given))) == ["Screen 1 of 2: Sunflower", "Screen 2 of 2: Varnish"]
  expect coat_of(Plan(with_varnish(given))) == four_rows("###.....")
  given.overrides.mark_line(dark)
  expect screen_names(Plan(with_varnish(given))) == "Sunflower, Midnight"
  expect coat_of(Plan(with_varnish(given))) == four_rows("#######.")
}

test "white is only varnished if it's printed" {
  var given = starting_job("w=#ffffff " + four_rows("yywwww"))
  expect coat_of(Plan(with_varnish(given))) == four_rows("###...")
  pin(edit given, 0xffffff, "Chalk")
  expect screen_names(Plan(with_varnish(given))) == "Chalk, Sunflower"
  expect coat_of(Plan(with_varnish(given))) == four_rows("######")
  expect labels(Plan(with_varnish(starting_job("w=#ffffff " + four_rows("wwww"))))) == []
}

test "the rim leaves out protected paper, and the mask still comes first" {
  plan = Plan(with_varnish(starting_job("!.... .yy!. .yy!. .!... .....")))
  expect coat_of(plan) == ".###. ###.. ###.. #.##. ....."
  expect labels(plan)
    == ["Paper mask (not a screen)", "Screen 1 of 2: Sunflower", "Screen 2 of 2: Varnish"]
}

test "a varnish that's set aside has no sheet, and isn't counted on the others" {
  given = starting_job(four_rows("yy")).with_limit(1)
  expect sheets(Plan(with_varnish(given))) == sheets(Plan(given))
}
