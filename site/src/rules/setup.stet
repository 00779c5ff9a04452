// A job, with all that's worked out from it before its inks are chosen.
import ./artwork { Artwork }
import ./choosing { Choices, ScreenLimit }
import ./design { Swatch }
import ./job { Job }
import ./pinning { Pins }

pub type Setup {
  pub readonly job: Job,
  pub readonly artwork: Artwork,
  pub readonly pins: Pins,
  pub readonly choices: Choices,
}
  claim @artwork.is_made_from(@job)
  claim @pins.are_right_for(@job, @artwork.swatches)
  claim @choices.pinned == @pins.inks

pub fn Setup.new(take job: Job) -> Setup {
  claim identical(result.job, job)

  artwork = Artwork(job)
  pins = pinning.take_pins(job, artwork.swatches)
  choices = choices_for(job, artwork.swatches, pins)
  Setup { job, artwork, pins, choices }
}

pub fn Setup.limit(self) -> ScreenLimit { @job.settings.screen_limit }

// Weighing the colors is slow, so it's only done again if other pins hold at the new limit.
pub fn Setup.set_limit(edit self, limit: ScreenLimit) {
  @job.settings.screen_limit = limit
  before = replace(edit @pins, pinning.take_pins(@job, @artwork.swatches))
  if @pins != before { @choices = choices_for(@job, @artwork.swatches, @pins) }
}

// The places that the pins leave are spent on the unpinned colors alone.
pub fn choices_for(job: Job, swatches: [Swatch], pins: Pins) -> Choices {
  Choices(job.inks, job.paper, pins.unpinned(swatches), job.settings.tolerance, pinned: pins.inks)
}
