// Decides which of the artist's pins can hold, with the inks in stock and a limit on screens.
import ./color { Rgb }
import ./design { Swatch }
import ./ink { Ink, InkSet, InkIds, no_ink }
import ./job { Job }

pub type Reason = out_of_stock | past_limit

// A pin on a color with no cells to print is neither held nor set aside.
pub data Pins {
  held: Map<Rgb, InkIds>,
  set_aside: Map<Rgb, Reason>,
  inks: InkSet,  // This says which of the inks in stock the held pins need.
}

pub fn Pins.unpinned(self, swatches: [Swatch]) -> List<Swatch> {
  swatches.filter(it => not @held.has(it.color))
}

// Whether the pinned inks fit in the job's limit, and each pin on one of these colors either holds
// or is set aside for a true reason.
pub spec fn Pins.are_right_for(self, job: Job, swatches: [Swatch]) -> Bool {
  @are_taken_from(job)
    and @inks.count_ones() <= job.settings.screen_limit
    and are_all_pinned(@inks, @held, job)
    and every swatch in swatches {
      if job.overrides.pins.has(swatch.color) {
        @held.has(swatch.color) or @set_aside.has(swatch.color)
      }
    }
}

// Whether each pin that holds has its inks' places, and none is set aside but for the reason given.
spec fn Pins.are_taken_from(self, job: Job) -> Bool {
  stock = ink.in_stock(job.inks)
  (every color, ids in @held {
    job.overrides.pins.get(color) is some(pinned)
      and identical(pinned, ids)
      and ink.can_make(stock, ids)
      and ink.has_all_of(@inks, stock, ids)
  })
    and every color, reason in @set_aside {
      job.overrides.pins.get(color) is some(ids) and match reason {
        :out_of_stock => not ink.can_make(stock, ids)
        :past_limit => (@inks | ink.with_ids(stock, ids)).count_ones() > job.settings.screen_limit
      }
    }
}

// Whether each of these inks in stock is in the pin of some color whose pin holds.
spec fn are_all_pinned(inks: InkSet, held: Map<Rgb, InkIds>, job: Job) -> Bool {
  stock = ink.in_stock(job.inks)
  every position in 0..16 {
    if ink.has(inks, position) {
      position < stock.size
        and any color, ids in job.overrides.pins { held.has(color) and ids.has(stock[position].id) }
    }
  }
}

// `swatches` are the colors to be printed.
pub fn take_pins(job: Job, swatches: [Swatch]) -> Pins {
  claim result.are_right_for(job, swatches)

  stock = ink.in_stock(job.inks)
  pinned = swatches.filter(it => job.overrides.pins.has(it.color))
  var held = Map<Rgb, InkIds>(), set_aside = Map<Rgb, Reason>(), inks = no_ink
  for swatch in pinned.sorted_by(it => (-it.cells, it.color)) {
    invariant Pins { held, set_aside, inks }.are_taken_from(job)
    invariant are_all_pinned(inks, held, job)

    ids = job.overrides.pins[swatch.color]
    needed = inks | ink.with_ids(stock, ids)
    if not ink.can_make(stock, ids) {
      set_aside[swatch.color] = :out_of_stock
    } else if needed.count_ones() > job.settings.screen_limit {
      set_aside[swatch.color] = :past_limit
    } else {
      held[swatch.color] = ids
      inks = needed
    }
  }

  Pins { held, set_aside, inks }
}

// The recipe of each pin that holds, as a set of these inks.
pub fn Pins.recipes(self, inks: [Ink]) -> Map<Rgb, InkSet> {
  claim every color, _ in @held { result.has(color) }
  claim every color, recipe in result {
    @held.get(color) is some(ids) and ink.is_just(recipe, inks, ids)
  }

  var found = Map<Rgb, InkSet>()
  for color, ids in @held { found[color] = ink.with_ids(inks, ids) }

  found
}
