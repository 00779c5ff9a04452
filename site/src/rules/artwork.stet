// The design as the artist wants it read, with her merges made and her line color thickened.
// Matching and cleaning go by this, and not by her paint.
import ./color { Rgb }
import ./design { Cell, Design, Swatch }
import ./grid { Grid }
import ./job { Job }
import ./overrides { Overrides }
import ./thickening

pub type Artwork {
  pub readonly merged: Design,  // This hasn't been thickened.
  pub readonly design: Design,
  pub readonly swatches: List<Swatch>,  // These are the colors of `design`.
}

pub fn Artwork.new(job: Job) -> Artwork {
  merged = with_merges(job.design, job.overrides)
  thick = match job.overrides.line {
    some(line) => thickening.thicken(merged, line, job.settings.finest)
    none => merged
  }

  Artwork { merged, design: thick, swatches: design.swatches(thick) }
}

fn with_merges(painted: Design, overrides: Overrides) -> Design {
  Grid.new(painted.width, painted.height(), (x, y) => {
    cell = painted.at(x, y)
    Cell { ..cell, paint: cell.paint.map(paint => overrides.counts_as(paint)) }
  })
}

// The colors that the line color has covered altogether.
pub fn Artwork.covered(self) -> List<Rgb> {
  if @design == @merged { return [] }
  left = Set.of(@swatches.map(it => it.color))
  design.swatches(@merged).map(it => it.color).filter(color => not left.has(color))
}
