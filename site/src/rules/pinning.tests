import ./artwork { Artwork }
import ./choosing { ScreenLimit }
import ./design { Cell }
import ./drawn_jobs { overruled_job }
import ./grid { Grid }
import ./helpers {
  dark, differences, first_choice, four_rows, gray, pin, print_of, red, run_out_of, screen_names,
  screens_of, sky, starting_job, sun,
}
import ./job { Settings }
import ./ladder
import ./overrides { Overrides }
import ./plain_rules { distance, idle_screens, plain_pins, wrongly_unmatched }
import ./plan { Plan }

fn pins_of(job: Job, limit: ScreenLimit) -> Pins {
  take_pins(job.with_limit(limit), Artwork(job).swatches)
}

// Four inks are pinned. The red comes before the sky in the design, but has the higher code.
fn all_pinned() -> Job {
  var job = starting_job(four_rows("nnnnrrss"))
  pin(edit job, red, "Sunflower + Rose")
  pin(edit job, sky, "Sky")
  pin(edit job, dark, "Midnight")
  job
}

test "pins are taken from the most cells down, and a tie goes to the lower code" {
  (limit, held) = each((4, 3), (3, 2), (1, 1))
  in_turn = [dark, sky, red]
  pins = pins_of(all_pinned(), limit)
  expect pins.set_aside == Map.of(in_turn[held..], color => (color, Reason.past_limit))
  expect pins.held.keys() == in_turn[..held]
}

test "a pin that's set aside leaves room for a later one, and pins share their inks" {
  var job = starting_job(four_rows("nnnnrrrssy"))
  pin(edit job, dark, "Midnight")
  pin(edit job, red, "Sunflower + Rose")
  pin(edit job, sky, "Sky")
  pin(edit job, sun, "Sky + Midnight")
  expect pins_of(job, 2).held.keys() == [dark, sky, sun]
}

test "a pin is set aside if one of its inks is out of stock, whatever the limit" {
  var job = all_pinned()
  run_out_of(edit job, "Rose")
  pins = pins_of(job, each(2, 4))
  expect pins.set_aside == Map.of_pairs([(red, Reason.out_of_stock)])
    and pins.inks.count_ones() == 2
}

test "cells are counted after merging and thickening" {
  var job = starting_job(four_rows("..n.g.sss."))
  pin(edit job, dark, "Midnight")
  pin(edit job, sky, "Sky")
  job.overrides.mark_line(dark)
  expect pins_of(job, 1).held.keys() == [sky]
  job.overrides.merge(Set.of([gray]), dark)
  expect pins_of(job, 1).held.keys() == [dark]
}

test "a pin on a color that's painted out or covered does nothing" {
  var job = starting_job(four_rows("yyrnyy"))
  job.overrides.mark_line(dark)
  pin(edit job, each(red, sky), each("Scarlet", "Rose"))
  run_out_of(edit job, "Rose")
  expect pins_of(job, 4) == Pins { held: Map(), set_aside: Map(), inks: no_ink }
}

test "removing an ink, or merging a color, drops just its own pins" {
  var job = all_pinned()
  job.remove_ink(4)
  expect job.overrides.pins.keys() == [sky, dark]
  job.overrides.merge(Set.of([sky]), dark)
  job.overrides.unmerge(sky)
  expect job.overrides.pins.keys() == [dark]
}

test "a pinned color gets its mix, though another is nearer and takes fewer screens" {
  green = 0x2f9e5b
  var job = starting_job("f=#2f9e5b " + four_rows("ffff"))
  expect screen_names(Plan(job)) == "Fern"
  pin(edit job, green, "Sky + Sunflower")
  plan = Plan(job)
  expect screen_names(plan) == "Sunflower, Sky" and plan.preview().at(8, 8) == 0x519f3a
  expect plan.separation.matches[green].difference() == 40
    and differences(plan.separation.unmatched()) + differences(plan.separation.off_by_choice())
      == []
}

test "a pinned color that's beyond the tolerance is flagged, but isn't unmatched" {
  (mix, off) = each(("Midnight", 302), ("", 979))
  var job = starting_job(four_rows("kkkk"))
  pin(edit job, 0x000000, mix)
  plan = Plan(job)
  expect screen_names(plan) == mix
    and differences(plan.separation.off_by_choice()) == [(0, off)]
    and differences(plan.separation.unmatched()) == []
}

test "pinned inks take their places first, and other colors can use them" {
  var job = starting_job(four_rows("yyyyrrnn"), settings: Settings { screen_limit: 2 })
  pin(edit job, red, "Sunflower + Rose")
  plan = Plan(job)
  expect screen_names(plan) == "Sunflower, Rose" and print_of(plan).starts_with("yyyy??")
  expect differences(plan.separation.off_by_choice()) == [(red, 134)]
    and differences(plan.separation.unmatched()) == [(dark, 470)]
  expect ladder.limit_to_match(ladder.rungs(job), dark, 2) == 3
}

test "a color whose pin is set aside counts as unpinned" {
  var job = starting_job(four_rows("nnnnrrss"))
  pin(edit job, dark, "Midnight")
  pin(edit job, red, "Sunflower + Rose")
  pin(edit job, sky, "Sky")
  expect screen_names(Plan(job)) == "Sunflower, Sky, Rose, Midnight"
  if each(true, false) { job.settings.screen_limit = 3 } else { run_out_of(edit job, "Rose") }
  plan = Plan(job)
  expect screen_names(plan) == "Sky, Scarlet, Midnight" and plan.pins.set_aside.keys() == [red]
  expect not plan.separation.matches[red].is_pinned
}

test "a pinned ink that cleaning frees gets no stencil, but keeps its place" {
  var job =
    starting_job("yyyyyyss yyynyyss yyyyyyss yyyyyyss", settings: Settings { screen_limit: 2 })
  pin(edit job, dark, "Midnight")
  expect screen_names(Plan(job)) == "Sunflower" and print_of(Plan(job)) == four_rows("yyyyyy..")
  expect Plan(job).separation.unmatched().map(it => it.swatch.color) == [sky]
  expect ladder.limit_to_match(ladder.rungs(job), sky, 2) == 3

  job.overrides.mark_line(dark)
  expect screen_names(Plan(job)) == "Sunflower, Midnight"
  expect print_of(Plan(job)) == "yynnyy.. yynnyy.. yyyyyy.. yyyyyy.."
}

fn plain_pinned_inks(given: Job) -> List<Ink> { plain_pins(given).values().flat_map(inks => inks) }

// The job that's left for the rules for screens: merged and thickened, with no pinned color.
fn without_pinned_colors(given: Job) -> Job {
  (drawn, held) = (Artwork(given).design, plain_pins(given))
  rest = Grid.new(drawn.width, drawn.height(), (x, y) => {
    if drawn.at(x, y).wanted() is some(wanted) and held.has(wanted) {
      Cell {}
    } else {
      drawn.at(x, y)
    }
  })

  Job { ..given, design: rest, overrides: Overrides() }
}

test "each pin gets just its mix or is set aside, and every color that's off is flagged" (
  seed: u32,
) {
  given = overruled_job(seed)
  (plan, held) = (Plan(given), plain_pins(given))
  for wanted, found in plan.separation.matches {
    inks = ink.members(plan.separation.inks, found.recipe)
    expect found.is_pinned == held.has(wanted) and inks == (held.get(wanted) else inks)
    expect plan.pins.set_aside.has(wanted)
      == (given.overrides.pins.has(wanted) and not held.has(wanted))

    is_off = color.difference(wanted, ink.overprints(given.paper, inks)[(1 << inks.size) - 1])
      > given.settings.tolerance
    expect plan.separation.unmatched().has(found) == (is_off and not held.has(wanted))
    expect plan.separation.off_by_choice().has(found) == (is_off and held.has(wanted))
  }
}

test "the places that pins leave are spent by both rules, on the unpinned colors" (seed: u32) {
  given = overruled_job(seed)
  (rest, pinned, screens) =
    (without_pinned_colors(given), plain_pinned_inks(given), screens_of(given))
  places = given.inks.filter(it => pinned.has(it) or screens.has(it))
  expect places.size <= given.settings.screen_limit
  expect idle_screens(rest, places).all(it => pinned.has(it))
  expect wrongly_unmatched(rest, places) == []
}

test "no choice that has the pinned inks is nearer the unpinned colors than the first" (seed: u32) {
  given = overruled_job(seed)
  (rest, pinned, stock) =
    (without_pinned_colors(given), plain_pinned_inks(given), ink.in_stock(given.inks))
  allowed = List
    .filled_by(1 << stock.size, set => ink.members(stock, u16(set)))
    .filter(inks => inks.size <= given.settings.screen_limit and pinned.all(it => inks.has(it)))
  expect allowed.min_by(inks => distance(rest, inks)) == first_choice(given).inks
}
