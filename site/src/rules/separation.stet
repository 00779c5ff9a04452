// What a design comes to with some inks, once it's been matched and cleaned.
import ./artwork { Artwork }
import ./cleaning
import ./color { Rgb }
import ./design { Design }
import ./ink { Ink, InkSet }
import ./job { Job }
import ./matching { Match }
import ./pinning { Pins }
import ./plate { Plate }
import ./cleaning/specks

// These fields mean what they do in a Plan.
pub data Separation {
  choice: InkSet,
  inks: List<Ink>,
  printable: List<Rgb>,
  matches: Map<Rgb, Match>,
  matched: Plate,
  cleaned: Plate,
}

// Whether the plates are the design's size, and each cell was given the inks of its color's match.
pub spec fn Separation.is_matched_from(self, design: Design) -> Bool {
  @matched.width == design.width
    and @matched.height() == design.height()
    and @cleaned.width == design.width
    and @cleaned.height() == design.height()
    and every y in 0..design.height() {
      every x in 0..design.width {
        if design.at(x, y).wanted() is some(color) {
          @matches.get(color)?.recipe == @matched.at(x, y)
        } else {
          @matched.at(x, y) == ink.no_ink
        }
      }
    }
}

// `artwork` and `pins` are those of the job, and `choice` has all of the pinned inks.
pub fn separate(job: Job, artwork: Artwork, pins: Pins, choice: InkSet) -> Separation {
  claim result.choice == choice and result.inks.size <= choice.count_ones()
  claim plate.inks_used(result.cleaned).count_ones() <= choice.count_ones()
  claim every chosen in result.inks { job.inks.has(chosen) and chosen.is_in_stock }
  claim every position in 0..16 {
    if plate.uses(result.cleaned, position) { position < result.inks.size }
  }

  claim result.is_matched_from(artwork.design)
  claim plate.keeps_solid_squares(result.matched, result.cleaned, job.settings.finest)
  claim cleaning.keeps_ink_in_reach(result.matched, result.cleaned, job.settings.finest)
  claim specks.keeps_speckled_squares(
    result.matched, result.cleaned, artwork.design, job.settings.finest,
  )
  claim cleaning.spares_protected(result.cleaned, artwork.design)
  claim every color, found in result.matches {
    found.is_pinned == pins.held.has(color)
      and if pins.held.get(color) is some(ids) { ink.is_just(found.recipe, result.inks, ids) }
  }

  inks = ink.members(ink.in_stock(job.inks), choice)
  printable = ink.overprints(job.paper, inks)
  pinned = pins.recipes(inks)
  matches =
    matching.match_colors(artwork.swatches, printable, job.settings.tolerance, pinned: pinned)
  matched = matching.plate_for(artwork.design, matches)
  cleaned = cleaning.clean(matched, artwork.design, job.settings.finest)
  proof only_chosen_inks_are_used(matched, cleaned, job.settings.finest, inks.size)
  Separation { choice, inks, printable, matches, matched, cleaned }
}

// A recipe is an index into the mixes of the inks, so it has no higher bit.
proof fn only_chosen_inks_are_used(
  matched: Plate,
  cleaned: Plate,
  finest: cleaning.Finest,
  ink_count: Int,
) {
  require cleaning.keeps_ink_in_reach(matched, cleaned, finest) and 0 <= ink_count <= 16
  require every y in 0..matched.height() {
    every x in 0..matched.width { matched.at(x, y) < 1 << ink_count }
  }

  claim every position in 0..16 {
    if plate.uses(cleaned, position) { position < ink_count }
  }

  claim every used: InkSet {
    if plate.uses_all(cleaned, used) { used.count_ones() <= ink_count }
  }
}
