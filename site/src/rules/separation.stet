// What a design comes to with some inks, once it's been matched and cleaned.
import ./artwork { Artwork }
import ./cleaning
import ./color { Rgb }
import ./ink { Ink, InkSet }
import ./job { Job }
import ./matching { Match }
import ./pinning { Pins }
import ./plate { Plate }

// These fields mean what they do in a Plan.
pub data Separation {
  choice: InkSet,
  inks: List<Ink>,
  printable: List<Rgb>,
  matches: Map<Rgb, Match>,
  matched: Plate,
  cleaned: Plate,
}

// `artwork` and `pins` are those of the job, and `choice` has all of the pinned inks.
pub fn separate(job: Job, artwork: Artwork, pins: Pins, choice: InkSet) -> Separation {
  claim result.choice == choice and result.inks.size <= choice.count_ones()
  claim every color, found in result.matches {
    found.is_pinned == pins.held.has(color)
      and if pins.held.get(color) is some(mix) { ink.is_just(found.recipe, result.inks, mix) }
  }

  inks = ink.members(ink.in_stock(job.inks), choice)
  printable = ink.overprints(job.paper, inks)
  pinned = pins.recipes(inks)
  matches =
    matching.match_colors(artwork.swatches, printable, job.settings.tolerance, pinned: pinned)
  matched = matching.separate(artwork.design, matches)
  cleaned = cleaning.clean(matched, artwork.design, job.settings.finest)
  Separation { choice, inks, printable, matches, matched, cleaned }
}
