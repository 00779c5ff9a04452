// The design as the artist wants it read, with her merges made and her line color thickened.
// Matching and cleaning go by this, and not by her paint.
import ./color { Rgb }
import ./design { Cell, Design, Swatch }
import ./grid { Grid }
import ./job { Job }
import ./overrides { Overrides }
import ./thickening

pub type Artwork {
  pub readonly merged: Design,  // This hasn't been thickened.
  pub readonly design: Design,
  pub readonly swatches: List<Swatch>,  // These are the colors of `design`.
}
  claim every row in @design.rows {
    every cell in row {
      if cell.wanted() is some(color) {
        any swatch in @swatches { swatch.color == color }
      }
    }
  }
  claim every swatch in @swatches { design.wants(@design, swatch.color) }

// Whether each painted cell counts as the color that it's merged into, and the line color is then
// thickened. Neither step changes which cells are protected.
pub spec fn Artwork.is_made_from(self, job: Job) -> Bool {
  @merged.width == job.design.width
    and @merged.height() == job.design.height()
    and (every y in 0..job.design.height() {
      every x in 0..job.design.width {
        @merged.at(x, y).is_protected == job.design.at(x, y).is_protected
          and @merged.at(x, y).paint == match job.design.at(x, y).paint {
            some(paint) => some(job.overrides.merges.get(paint) else paint)
            none => none
          }
      }
    })
    and thickening.only_adds_line(@merged, @design, job.overrides.line)
    and if job.overrides.line is some(line) {
      thickening.is_thick_where_there_is_room(@merged, @design, line, job.settings.finest)
    }
}

pub fn Artwork.new(job: Job) -> Artwork {
  claim result.is_made_from(job)

  merged = with_merges(job.design, job.overrides)
  thick = match job.overrides.line {
    some(line) => thickening.thicken(merged, line, job.settings.finest)
    none => merged
  }

  Artwork { merged, design: thick, swatches: design.swatches(thick) }
}

fn with_merges(painted: Design, overrides: Overrides) -> Design {
  Grid.new(painted.width, painted.height(), (x, y) => {
    cell = painted.at(x, y)
    Cell { ..cell, paint: cell.paint.map(paint => overrides.counts_as(paint)) }
  })
}

// The colors that the line color has covered altogether.
pub fn Artwork.covered(self) -> List<Rgb> {
  if @design == @merged { return [] }
  left = Set.of(@swatches.map(it => it.color))
  design.swatches(@merged).map(it => it.color).filter(color => not left.has(color))
}
