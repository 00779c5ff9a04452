// The clear coat that finishes a print. It's an ink on a screen, so it needs a place in the limit.
import ./choosing { ScreenLimit }
import ./design { Design }
import ./grid { Grid }
import ./ink { no_ink }
import ./job { Job }
import ./pinning { Pins }
import ./plate { Plate, inks_at, inks_used }
import ./separation { Separation, separate }
import ./setup { Setup }
import ./thrift

// Why the inks can't spare a screen.
pub type Obstacle = limit_of_one | pins_fill_the_limit | nothing_would_print

// The varnish is absent if it isn't wanted, or if there's no ink to cover.
pub type Varnish = absent | on_a_free_screen | on_an_inks_screen | set_aside(Obstacle)

pub fn Varnish.is_printed(self) -> Bool { self is :on_a_free_screen | :on_an_inks_screen }

pub fn Varnish.screens(self) -> Int {
  if @is_printed() { 1 } else { 0 }
}

// How many screens there are to make, counting the varnish's.
pub fn screen_count(inks: Separation, finish: Varnish) -> Int {
  inks.ink_screens() + finish.screens()
}

// The limit that the inks were chosen for.
pub spec fn Varnish.screens_for_inks(self, limit: ScreenLimit) -> ScreenLimit {
  if self is :on_an_inks_screen and limit > 1 { limit - 1 } else { limit }
}

// Whether it fits in the limit beside the inks, and is only left out for the reason given.
pub spec fn Varnish.is_right_for(self, job: Job, pins: Pins, cleaned: Plate) -> Bool {
  (screens, limit) = (inks_used(cleaned).count_ones(), job.settings.screen_limit)
  screens + @screens() <= limit
    and (self is :absent) == (not job.settings.wants_varnish or screens == 0)
    and if self is :set_aside(obstacle) {
      screens == limit and match obstacle {
        :limit_of_one => limit == 1
        :pins_fill_the_limit => pins.inks.count_ones() == limit
        :nothing_would_print => limit > 1
      }
    }
}

// Chooses the inks, and only makes room for the varnish if they would leave it none.
pub fn choose_with_inks(setup: Setup) -> (Separation, Varnish) {
  spec chosen = result.0
  spec finish = result.1
  claim finish.is_right_for(setup.job, setup.pins, chosen.cleaned)
  claim separate(setup, chosen.choice) returns _
    and identical(chosen, separate(setup, chosen.choice))

  // The inks are those of a job with no varnish, unless they would fill the limit.
  claim thrift.choose(setup, finish.screens_for_inks(setup.limit())) returns _
    and identical(chosen, thrift.choose(setup, finish.screens_for_inks(setup.limit())))
  claim if finish is :on_an_inks_screen {
    inks_used(thrift.choose(setup, setup.limit()).cleaned).count_ones() == setup.limit()
  }

  claim if finish is :set_aside(:nothing_would_print) {
    inks_used(thrift.choose(setup, setup.limit() - 1).cleaned) == no_ink
  }

  limit = setup.limit()
  usual = thrift.choose(setup, limit)
  if not setup.job.settings.wants_varnish { return (usual, :absent) }

  screens = usual.ink_screens()
  if screens == 0 { return (usual, :absent) }
  if screens < limit { return (usual, :on_a_free_screen) }
  if limit == 1 { return (usual, :set_aside(:limit_of_one)) }
  if setup.pins.inks.count_ones() == limit { return (usual, :set_aside(:pins_fill_the_limit)) }

  fewer = thrift.choose(setup, limit - 1)
  if fewer.ink_screens() == 0 { return (usual, :set_aside(:nothing_would_print)) }
  (fewer, :on_an_inks_screen)
}

// Whether a cell has ink, or touches one that has by a side or a corner.
pub spec fn is_on_or_beside_ink(cleaned: Plate, x: Int, y: Int) -> Bool {
  any row in 0..cleaned.height() {
    any column in 0..cleaned.width {
      cleaned.at(column, row) != no_ink and (column - x).abs() <= 1 and (row - y).abs() <= 1
    }
  }
}

// The cells to varnish. A rim round the ink forgives a slip, but protected paper gets no ink, not
// even a clear one.
pub fn coat(cleaned: Plate, painted: Design) -> Grid<Bool> {
  claim result.width == cleaned.width and result.height() == cleaned.height()
  claim every y in 0..cleaned.height() {
    every x in 0..cleaned.width {
      result.at(x, y) == (is_on_or_beside_ink(cleaned, x, y) and not painted.at(x, y).is_protected)
    }
  }

  Grid.new(cleaned.width, cleaned.height(), (x, y) => {
    not painted.at(x, y).is_protected and any row in y - 1..=y + 1 {
      any column in x - 1..=x + 1 { inks_at(cleaned, column, row) != no_ink }
    }
  })
}
