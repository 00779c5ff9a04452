// What each extra screen would buy, so that the artist can choose her limit by eye.
import ./artwork { Artwork }
import ./choosing { ScreenLimit, most_screens }
import ./color { Rgb }
import ./grid { Grid }
import ./job { Job }
import ./matching { Match }
import ./pinning
import ./plan { Picture }
import ./plate
import ./separation { Separation }
import ./thrift
import ./varnish { Varnish }

// `screens` counts the varnish's. `missed` has the unmatched colors, and `off_by_choice` the pinned
// ones beyond the tolerance.
pub data Rung {
  key limit: ScreenLimit,
  screens: Int,
  missed: List<Rgb>,
  off_by_choice: List<Rgb>,
  picture: Picture,
}

pub fn rungs(job: Job) -> List<Rung> {
  artwork = Artwork(job)
  var pins = pinning.take_pins(job, artwork.swatches, 1)
  var choices = thrift.choices_for(job, artwork.swatches, pins)
  var ladder = List<Rung>()
  for limit in 1..=most_screens {
    // Weighing the colors is slow, so it's only done again when other pins hold.
    before = replace(edit pins, pinning.take_pins(job, artwork.swatches, limit))
    if pins != before { choices = thrift.choices_for(job, artwork.swatches, pins) }
    (chosen, finish) = varnish.choose_with_inks(job, artwork, pins, choices, limit)
    ladder.push(rung_for(limit, chosen, finish))
  }

  ladder
}

fn rung_for(limit: ScreenLimit, take separation: Separation, finish: Varnish) -> Rung {
  Separation { printable, matches, matched, cleaned, .. } = separation
  Rung {
    limit,
    screens: plate.inks_used(cleaned).count_ones() + finish.screens(),
    missed: colors_where(matches, found => found.is_unmatched()),
    off_by_choice: colors_where(matches, found => found.is_off_by_choice()),
    picture: Grid.new(matched.width, matched.height(), (x, y) => printable[matched.at(x, y)]),
  }
}

fn colors_where(matches: Map<Rgb, Match>, passes: fn(Match) -> Bool) -> List<Rgb> {
  matches.filter_map((color, found) => if passes(found) { some(color) } else { none })
}

// The lowest limit above this one at which a color's pin returns, and leaves it beyond the
// tolerance.
pub fn limit_to_be_off_by_choice(ladder: [Rung], color: Rgb, above: ScreenLimit) -> ScreenLimit? {
  ladder.first_where(rung => rung.limit > above and rung.off_by_choice.has(color))?.limit
}

// The lowest limit above this one at which a color is matched.
pub fn limit_to_match(ladder: [Rung], color: Rgb, above: ScreenLimit) -> ScreenLimit? {
  ladder.first_where(
    rung => rung.limit > above and not rung.missed.has(color) and not rung.off_by_choice.has(color)
  )?.limit
}
