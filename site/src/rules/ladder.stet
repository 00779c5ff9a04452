// What each extra screen would buy, so that the artist can choose her limit by eye.
import ./artwork { Artwork }
import ./choosing { Choices, ScreenLimit, most_screens }
import ./color { Rgb }
import ./grid { Grid }
import ./job { Job }
import ./plan { Picture }
import ./plate
import ./separation { Separation }
import ./thrift

pub data Rung { key limit: ScreenLimit, screens: Int, missed: List<Rgb>, picture: Picture }

pub fn rungs(job: Job) -> List<Rung> {
  artwork = Artwork(job)
  choices = Choices(job.inks, job.paper, artwork.swatches, job.settings.tolerance)
  List.filled_by(most_screens, i => {
    Separation { printable, matches, matched, cleaned, .. } =
      thrift.choose(job, artwork, choices, i + 1)
    Rung {
      limit: i + 1,
      screens: plate.inks_used(cleaned).count_ones(),
      missed: artwork.swatches.map(it => it.color).filter(color => not matches[color].is_close),
      picture: Grid.new(matched.width, matched.height(), (x, y) => printable[matched.at(x, y)]),
    }
  })
}

// The lowest limit above this one at which a color is matched.
pub fn limit_to_match(ladder: [Rung], color: Rgb, above: ScreenLimit) -> ScreenLimit? {
  ladder.first_where(rung => rung.limit > above and not rung.missed.has(color))?.limit
}
