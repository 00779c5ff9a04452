// How far each screen has been slipped on purpose. This is only a trial, so it isn't part of the
// job, and never reaches the stencils.
import ./rules/press { Slip }
import ./studio

var by_ink = Map<Int, Slip>()

// There's one for each of the plan's inks.
pub live slips = studio.plan.separation.inks.map(ink => @by_ink.get(ink.id) else Slip {})
pub live slipped = studio.screens.count(screen => @slips[screen.position] != Slip {})

pub fn set_slip(ink_id: Int, slip: Slip) { @by_ink[ink_id] = slip }

pub fn line_up() { @by_ink = Map() }

// Leaves every screen within a dot of its place, and moves each from where it was.
pub fn shake() {
  for screen in studio.screens {
    was = @by_ink.get(screen.ink.id) else Slip {}
    choices =
      List.filled_by(9, i => Slip { x: i % 3 - 1, y: i / 3 - 1 }).filter(slip => slip != was)
    @by_ink[screen.ink.id] = choices[Random.below(choices.size)]
  }
}
