// Decides which of the artist's pins can hold, with the inks in stock and a limit on screens.
import ./choosing { ScreenLimit }
import ./color { Rgb }
import ./design { Swatch }
import ./ink { Ink, InkSet, Mix, no_ink }
import ./job { Job }

pub type Reason = out_of_stock | past_limit

// A pin on a color with no cells to print is neither held nor set aside.
pub data Pins {
  held: Map<Rgb, Mix>,
  set_aside: Map<Rgb, Reason>,
  inks: InkSet,  // This says which of the inks in stock the held pins need.
}

// Whether each pin that holds has its inks' places, and none is set aside but for the reason given.
pub spec fn Pins.are_taken_from(self, job: Job, limit: ScreenLimit) -> Bool {
  stock = ink.in_stock(job.inks)
  (every color, mix in @held {
    job.overrides.pins.get(color) is some(pinned)
      and identical(pinned, mix)
      and ink.can_make(stock, mix)
      and ink.has_all_of(@inks, stock, mix)
  })
    and every color, reason in @set_aside {
      job.overrides.pins.get(color) is some(mix) and match reason {
        :out_of_stock => not ink.can_make(stock, mix)
        :past_limit => (@inks | ink.in_mix(stock, mix)).count_ones() > limit
      }
    }
}

// Whether each of these inks in stock is in the pin of some color whose pin holds.
pub spec fn are_all_pinned(inks: InkSet, held: Map<Rgb, Mix>, job: Job) -> Bool {
  stock = ink.in_stock(job.inks)
  every position in 0..16 {
    if ink.has(inks, position) {
      position < stock.size
        and any color, mix in job.overrides.pins { held.has(color) and mix.has(stock[position].id) }
    }
  }
}

// `swatches` are the colors to be printed.
pub fn take_pins(job: Job, swatches: [Swatch], limit: ScreenLimit) -> Pins {
  claim result.are_taken_from(job, limit) and result.inks.count_ones() <= limit
  claim are_all_pinned(result.inks, result.held, job)
  claim every swatch in swatches {
    if job.overrides.pins.has(swatch.color) {
      result.held.has(swatch.color) or result.set_aside.has(swatch.color)
    }
  }

  stock = ink.in_stock(job.inks)
  pinned = swatches.filter(it => job.overrides.pins.has(it.color))
  var held = Map<Rgb, Mix>(), set_aside = Map<Rgb, Reason>(), inks = no_ink
  for swatch in pinned.sorted_by(it => (-it.cells, it.color)) {
    invariant Pins { held, set_aside, inks }.are_taken_from(job, limit)
    invariant are_all_pinned(inks, held, job)

    mix = job.overrides.pins[swatch.color]
    needed = inks | ink.in_mix(stock, mix)
    if not ink.can_make(stock, mix) {
      set_aside[swatch.color] = :out_of_stock
    } else if needed.count_ones() > limit {
      set_aside[swatch.color] = :past_limit
    } else {
      held[swatch.color] = mix
      inks = needed
    }
  }

  Pins { held, set_aside, inks }
}

// The recipe of each pin that holds, as a set of these inks.
pub fn Pins.recipes(self, inks: [Ink]) -> Map<Rgb, InkSet> {
  claim every color, _ in @held { result.has(color) }
  claim every color, recipe in result {
    @held.get(color) is some(mix) and ink.is_just(recipe, inks, mix)
  }

  var found = Map<Rgb, InkSet>()
  for color, mix in @held { found[color] = ink.in_mix(inks, mix) }

  found
}
