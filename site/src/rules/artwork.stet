// The design as the artist wants it read. Matching and cleaning go by this, and not by her paint.
import ./design { Cell, Design, Swatch }
import ./grid { Grid }
import ./job { Job }
import ./overrides { Overrides }

pub type Artwork {
  pub readonly design: Design,
  pub readonly swatches: List<Swatch>,  // These are its colors.
}

pub fn Artwork.new(job: Job) -> Artwork {
  merged = with_merges(job.design, job.overrides)
  Artwork { design: merged, swatches: design.swatches(merged) }
}

fn with_merges(painted: Design, overrides: Overrides) -> Design {
  Grid.new(painted.width, painted.height(), (x, y) => {
    cell = painted.at(x, y)
    Cell { ..cell, paint: cell.paint.map(paint => overrides.counts_as(paint)) }
  })
}
