// Decides which of the artist's pins can hold, with the inks in stock and a limit on screens.
import ./choosing { ScreenLimit }
import ./color { Rgb }
import ./design { Swatch }
import ./ink { InkSet, Mix, no_ink }
import ./job { Job }

pub type Reason = out_of_stock | past_limit

// A pin on a color with no cells to print is neither held nor set aside.
pub data Pins {
  held: Map<Rgb, Mix>,
  set_aside: Map<Rgb, Reason>,
  inks: InkSet,  // This says which of the inks in stock the held pins need.
}

// `swatches` are the colors to be printed.
pub fn take_pins(job: Job, swatches: [Swatch], limit: ScreenLimit) -> Pins {
  stock = ink.in_stock(job.inks)
  pinned = swatches.filter(it => job.overrides.pins.has(it.color))
  var held = Map<Rgb, Mix>(), set_aside = Map<Rgb, Reason>(), inks = no_ink
  for swatch in pinned.sorted_by(it => (-it.cells, it.color)) {
    mix = job.overrides.pins[swatch.color]
    needed = inks | ink.in_mix(stock, mix)
    if not ink.can_make(stock, mix) {
      set_aside[swatch.color] = :out_of_stock
    } else if needed.count_ones() > limit {
      set_aside[swatch.color] = :past_limit
    } else {
      held[swatch.color] = mix
      inks = needed
    }
  }

  Pins { held, set_aside, inks }
}
