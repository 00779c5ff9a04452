// What a design comes to with some inks, once it's been matched and cleaned.
import ./cleaning
import ./cleaning/holes
import ./cleaning/specks
import ./color { Rgb }
import ./design { Design }
import ./grid { Grid }
import ./ink { Ink, InkSet }
import ./matching { Match }
import ./plate { Plate }
import ./setup { Setup }
import ./square { Finest }

pub type Picture = Grid<Rgb>

pub type Separation {
  pub readonly choice: InkSet,        // This says which of the inks in stock are in `inks`.
  pub readonly inks: List<Ink>,       // These were chosen for screens, and are in printing order.
  pub readonly printable: List<Rgb>,  // This has the color of each mix of them.
  pub readonly matches: Map<Rgb, Match>,
  pub readonly matched: Plate,
  pub readonly cleaned: Plate,
}
  claim every color, found in @matches { found.swatch.color == color }

// Whether the plates are the design's size, and each cell was given the inks of its color's match.
pub spec fn Separation.is_matched_from(self, design: Design) -> Bool {
  @matched.width == design.width
    and @matched.height() == design.height()
    and @cleaned.width == design.width
    and @cleaned.height() == design.height()
    and every y in 0..design.height() {
      every x in 0..design.width {
        if design.at(x, y).wanted() is some(color) {
          @matches.get(color)?.recipe == @matched.at(x, y)
        } else {
          @matched.at(x, y) == ink.no_ink
        }
      }
    }
}

// Matches and cleans the design, with a choice of the inks in stock that has all the pinned ones.
pub fn separate(setup: Setup, choice: InkSet) -> Separation {
  claim result.choice == choice and result.inks.size <= choice.count_ones()
  claim plate.inks_used(result.cleaned).count_ones() <= choice.count_ones()
  claim every chosen in result.inks { setup.job.inks.has(chosen) and chosen.is_in_stock }
  claim every position in 0..16 {
    if plate.uses(result.cleaned, position) { position < result.inks.size }
  }

  claim result.is_matched_from(setup.artwork.design)
  claim holes.has_no_hole(result.matched, result.cleaned)
  claim cleaning.is_only_thin_in_holes(result.matched, result.cleaned, setup.job.settings.finest)
  claim plate.keeps_solid_squares(result.matched, result.cleaned, setup.job.settings.finest)
  claim cleaning.keeps_ink_in_reach(result.matched, result.cleaned, setup.job.settings.finest)
  claim specks.keeps_speckled_squares(
    result.matched, result.cleaned, setup.artwork.design, setup.job.settings.finest,
  )
  claim cleaning.spares_protected(result.cleaned, setup.artwork.design)
  claim every color, found in result.matches {
    found.is_pinned == setup.pins.held.has(color)
      and if setup.pins.held.get(color) is some(ids) { ink.is_just(found.recipe, result.inks, ids) }
  }

  Setup { job, artwork, pins, .. } = setup
  inks = ink.members(ink.in_stock(job.inks), choice)
  printable = ink.overprints(job.paper, inks)
  pinned = pins.recipes(inks)
  matches =
    matching.match_colors(artwork.swatches, printable, job.settings.tolerance, pinned: pinned)
  matched = matching.plate_for(artwork.design, matches)
  cleaned = cleaning.clean(matched, artwork.design, job.settings.finest)
  proof only_chosen_inks_are_used(matched, cleaned, job.settings.finest, inks.size)
  Separation { choice, inks, printable, matches, matched, cleaned }
}

// The colors that can't be approximated.
pub fn Separation.unmatched(self) -> List<Match> {
  claim every _, found in @matches {
    result.has(found) == (not found.is_close and not found.is_pinned)
  }

  claim every found in result { @matches.get(found.swatch.color) == found }

  @matches.values().filter(found => found.is_unmatched())
}

// The colors that the artist has pinned to a mix that's beyond the tolerance.
pub fn Separation.off_by_choice(self) -> List<Match> {
  claim every _, found in @matches {
    result.has(found) == (not found.is_close and found.is_pinned)
  }

  claim every found in result { @matches.get(found.swatch.color) == found }

  // These are few, so filtering first saves copying all the others.
  @matches.filter((_, found) => found.is_off_by_choice()).values()
}

// How many of the inks need a screen. One that cleaning frees doesn't.
pub fn Separation.ink_screens(self) -> Int { plate.inks_used(@cleaned).count_ones() }

// What a plate of these inks looks like on paper.
pub fn Separation.picture(self, plate: Plate) -> Picture {
  Grid.new(plate.width, plate.height(), (x, y) => @printable[plate.at(x, y)])
}

pub fn Separation.matched_picture(self) -> Picture { @picture(@matched) }

pub fn Separation.cleaned_picture(self) -> Picture { @picture(@cleaned) }

// A recipe is an index into the mixes of the inks, so it has no higher bit.
proof fn only_chosen_inks_are_used(matched: Plate, cleaned: Plate, finest: Finest, ink_count: Int) {
  require cleaning.keeps_ink_in_reach(matched, cleaned, finest) and 0 <= ink_count <= 16
  require every y in 0..matched.height() {
    every x in 0..matched.width { matched.at(x, y) < 1 << ink_count }
  }

  claim every position in 0..16 {
    if plate.uses(cleaned, position) { position < ink_count }
  }

  claim every used: InkSet {
    if plate.uses_all(cleaned, used) { used.count_ones() <= ink_count }
  }
}
