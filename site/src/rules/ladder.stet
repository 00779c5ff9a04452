// What each extra screen would buy, so that the artist can choose her limit by eye.
import ./choosing { ScreenLimit, most_screens }
import ./color { Rgb, just_visible }
import ./job { Job }
import ./separation { Picture }
import ./setup { Setup }
import ./varnish

// `screens` counts the varnish's. `unmatched` has how far off each unmatched color is, and
// `off_by_choice` has the pinned colors that are beyond the tolerance.
pub data Rung {
  key limit: ScreenLimit,
  screens: Int,
  unmatched: Map<Rgb, Int>,
  off_by_choice: List<Rgb>,
  picture: Picture,
}

pub fn rungs(job: Job) -> List<Rung> {
  var setup = Setup(job.with_limit(1)), ladder = List<Rung>()
  for limit in 1..=most_screens {
    setup.set_limit(limit)
    ladder.push(rung_for(setup))
  }

  ladder
}

fn rung_for(setup: Setup) -> Rung {
  (chosen, finish) = varnish.choose_with_inks(setup)
  Rung {
    limit: setup.limit(),
    screens: varnish.screen_count(chosen, finish),
    unmatched: Map.of(chosen.unmatched(), it => (it.swatch.color, it.difference())),
    off_by_choice: chosen.off_by_choice().map(it => it.swatch.color),
    picture: chosen.matched_picture(),
  }
}

// What a higher limit would do for an unmatched color.
pub type Advice =
  | would_match(ScreenLimit)
  | would_bring_back_pin(ScreenLimit)
  | would_bring_nearer(limit: ScreenLimit, off_by: Int)
  | no_help

// `off_by` is how far off the color is at the present limit.
pub fn advice_for(ladder: [Rung], color: Rgb, off_by: Size, present: ScreenLimit) -> Advice {
  // It's only said to be no help if every higher limit leaves it unmatched, and no visibly nearer.
  claim (result is :no_help) == every rung in ladder {
    rung.limit <= present
      or (rung.unmatched.get(color) is some(then)
        and off_by - then < just_visible
        and not rung.off_by_choice.has(color))
  }

  if limit_to_match(ladder, color, present) is some(limit) { return :would_match(limit) }
  if limit_to_be_off_by_choice(ladder, color, present) is some(limit) {
    return :would_bring_back_pin(limit)
  }

  for rung in ladder {
    if rung.limit > present
        and rung.unmatched.get(color) is some(then)
        and then <= off_by - just_visible {
      return :would_bring_nearer(rung.limit, then)
    }
  }

  :no_help
}

// The lowest limit above this one at which a color's pin returns, and leaves it beyond the
// tolerance.
fn limit_to_be_off_by_choice(ladder: [Rung], color: Rgb, above: ScreenLimit) -> ScreenLimit? {
  ladder.first_where(rung => rung.limit > above and rung.off_by_choice.has(color))?.limit
}

// The lowest limit above this one at which a color is matched.
pub fn limit_to_match(ladder: [Rung], color: Rgb, above: ScreenLimit) -> ScreenLimit? {
  ladder.first_where(
    rung => rung.limit > above
      and not rung.unmatched.has(color)
      and not rung.off_by_choice.has(color)
  )?.limit
}
