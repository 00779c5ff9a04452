// The clear coat that finishes a print. It's an ink on a screen, so it needs a place in the limit.
import ./artwork { Artwork }
import ./choosing { Choices, ScreenLimit }
import ./design { Design }
import ./grid { Grid }
import ./ink { no_ink }
import ./job { Job }
import ./pinning { Pins }
import ./plate { Plate, inks_at, inks_used }
import ./separation { Separation }
import ./thrift

// Why the inks can't spare a screen.
pub type Obstacle = limit_of_one | pins_fill_the_limit | nothing_would_print

// The varnish is absent if it isn't wanted, or if there's no ink to cover.
pub type Varnish = absent | on_a_free_screen | on_an_inks_screen | set_aside(Obstacle)

pub fn Varnish.is_printed(self) -> Bool { self is :on_a_free_screen | :on_an_inks_screen }

pub fn Varnish.screens(self) -> Int {
  if @is_printed() { 1 } else { 0 }
}

// Chooses the inks, and only makes room for the varnish if they would leave it none. `artwork`,
// `pins` and `choices` are those of the job at this limit.
pub fn choose_with_inks(
  job: Job,
  artwork: Artwork,
  pins: Pins,
  choices: Choices,
  limit: ScreenLimit,
) -> (Separation, Varnish) {
  proved require choices.pinned == pins.inks

  usual = thrift.choose(job, artwork, pins, choices, limit)
  if not job.settings.wants_varnish { return (usual, :absent) }

  screens = inks_used(usual.cleaned).count_ones()
  if screens == 0 { return (usual, :absent) }
  if screens < limit { return (usual, :on_a_free_screen) }
  if limit == 1 { return (usual, :set_aside(:limit_of_one)) }
  if pins.inks.count_ones() == limit { return (usual, :set_aside(:pins_fill_the_limit)) }

  fewer = thrift.choose(job, artwork, pins, choices, limit - 1)
  if inks_used(fewer.cleaned) == no_ink { return (usual, :set_aside(:nothing_would_print)) }
  (fewer, :on_an_inks_screen)
}

// The cells to varnish. A rim round the ink forgives a slip, but protected paper gets no ink, not
// even a clear one.
pub fn coat(cleaned: Plate, painted: Design) -> Grid<Bool> {
  Grid.new(cleaned.width, cleaned.height(), (x, y) => {
    not painted.at(x, y).is_protected and any row in y - 1..=y + 1 {
      any column in x - 1..=x + 1 { inks_at(cleaned, column, row) != no_ink }
    }
  })
}
