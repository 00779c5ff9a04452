import ./artwork { Artwork }
import ./helpers { dark, four_rows, gray, pin, red, run_out_of, sky, starting_job, sun }

fn pins_of(job: Job, limit: ScreenLimit) -> Pins { take_pins(job, Artwork(job).swatches, limit) }

// Four inks are pinned. The red comes before the sky in the design, but has the higher code.
fn all_pinned() -> Job {
  var job = starting_job(four_rows("nnnnrrss"))
  pin(edit job, red, "Sunflower + Rose")
  pin(edit job, sky, "Sky")
  pin(edit job, dark, "Midnight")
  job
}

test "pins are taken from the most cells down, and a tie goes to the lower code" {
  (limit, held) = each((4, 3), (3, 2), (1, 1))
  in_turn = [dark, sky, red]
  pins = pins_of(all_pinned(), limit)
  expect pins.set_aside == Map.of(in_turn[held..], color => (color, Reason.past_limit))
  expect pins.held.keys() == in_turn[..held]
}

test "a pin that's set aside leaves room for a later one, and pins share their inks" {
  var job = starting_job(four_rows("nnnnrrrssy"))
  pin(edit job, dark, "Midnight")
  pin(edit job, red, "Sunflower + Rose")
  pin(edit job, sky, "Sky")
  pin(edit job, sun, "Sky + Midnight")
  expect pins_of(job, 2).held.keys() == [dark, sky, sun]
}

test "a pin is set aside if one of its inks is out of stock, whatever the limit" {
  var job = all_pinned()
  run_out_of(edit job, "Rose")
  pins = pins_of(job, each(2, 4))
  expect pins.set_aside == Map.of_pairs([(red, Reason.out_of_stock)])
    and pins.inks.count_ones() == 2
}

test "cells are counted after merging and thickening" {
  var job = starting_job(four_rows("..n.g.sss."))
  pin(edit job, dark, "Midnight")
  pin(edit job, sky, "Sky")
  job.overrides.mark_line(dark)
  expect pins_of(job, 1).held.keys() == [sky]
  job.overrides.merge(Set.of([gray]), dark)
  expect pins_of(job, 1).held.keys() == [dark]
}

test "a pin on a color that's painted out or covered does nothing" {
  var job = starting_job(four_rows("yyrnyy"))
  job.overrides.mark_line(dark)
  pin(edit job, each(red, sky), each("Scarlet", "Rose"))
  run_out_of(edit job, "Rose")
  expect pins_of(job, 4) == Pins { held: Map(), set_aside: Map(), inks: no_ink }
}

test "removing an ink, or merging a color, drops just its own pins" {
  var job = all_pinned()
  job.remove_ink(4)
  expect job.overrides.pins.keys() == [sky, dark]
  job.overrides.merge(Set.of([sky]), dark)
  job.overrides.unmerge(sky)
  expect job.overrides.pins.keys() == [dark]
}
