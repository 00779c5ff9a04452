// Everything that the artist decides. The plan is worked out from this alone.
import ./choosing { ScreenLimit, most_inks }
import ./color { Rgb }
import ./design { Design }
import ./ink { Ink }
import ./matching { Tolerance }
import ./overlap
import ./overrides { Overrides }
import ./square { Finest }

pub type Shelf = List<Ink> where it.size <= most_inks

// The side of a cell on paper, in millimeters.
pub type CellSize = Int where 1 <= it <= 8

pub data Settings {
  screen_limit: ScreenLimit = 4,
  tolerance: Tolerance = 60,
  finest: Finest = 2,
  overlap: overlap.Width = 1,
  cell_size: CellSize = 2,
  wants_varnish: Bool = false,
}

pub data Job {
  design: Design,
  paper: Rgb,
  inks: Shelf,
  settings: Settings = Settings {},
  overrides: Overrides = Overrides(),
}

pub fn Job.with_limit(self, limit: ScreenLimit) -> Job {
  Job { ..self, settings: Settings { ..@settings, screen_limit: limit } }
}

// Its pins go too, or they'd pass to the next ink that's given its id.
pub fn Job.remove_ink(edit self, id: Int) {
  @inks = @inks.filter(it => it.id != id)
  @overrides.drop_pins_to(id)
}
