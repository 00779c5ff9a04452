import ./design { Cell }
import ./drawn_jobs { colors_of, drawn_job, overruled_job }
import ./grid { Grid }
import ./helpers { differences, four_rows, job_of, pin, red, starting_job, with_varnish }
import ./ink { Ink }
import ./job { Settings }
import ./plan { Plan }
import ./stencil

fn plans_by_limit(job: Job) -> List<Plan> { List.filled_by(6, i => Plan(job.with_limit(i + 1))) }

// Compares all of each rung with the plan for its limit, and with that plan's stencils.
fn expect_rungs_to_be_plans(job: Job) {
  ladder = rungs(job)
  expect ladder.map(it => it.limit) == [1, 2, 3, 4, 5, 6]
  for i, plan in plans_by_limit(job) {
    rung = ladder[i]
    expect rung.picture == plan.separation.matched_picture()
    expect rung.screens == plan.screens().size + plan.varnish.screens()
    expect rung.screens == stencil.sheets(plan).count(it => it.purpose != :mask)
    expect rung.unmatched.map((wanted, off_by) => (wanted, off_by))
      == differences(plan.separation.unmatched())
    expect rung.off_by_choice == plan.separation.off_by_choice().map(it => it.swatch.color)
  }
}

test "each rung is the plan at its limit, with the pins and the varnish that would hold there" (
  seed: u32,
) {
  by_hand = job_of("yycg nnnr", settings: Settings { screen_limit: 1 + Int(seed % 6) })
  expect_rungs_to_be_plans(
    each(by_hand, drawn_job(seed), overruled_job(seed), with_varnish(overruled_job(seed)))
  )
}

test "the rungs agree with the plans for any colors, inks, paper and settings" (
  paints: [Rgb; 4],
  inks: [Ink; 3],
  paper: Rgb,
  settings: Settings,
) {
  drawn = Grid.new(2, 2, (x, y) => Cell { paint: paints[2 * y + x] })
  expect_rungs_to_be_plans(Job { design: drawn, paper, inks: inks[..], settings })
}

test "a color is only promised at a limit that matches it" {
  ladder = rungs(job_of("nnnn yyyc r..."))
  expect limit_to_match(ladder, 0x00ffff, 1) == 3
  expect limit_to_match(ladder, 0xff0000, 1) is none

  // The advice is to raise the limit, so a lower one that would match isn't offered.
  expect limit_to_match(ladder, 0x00ffff, 4) == 5
}

test "a limit that only brings back a pin isn't said to match its color" {
  var job = starting_job(four_rows("nnnnrr"), settings: Settings { screen_limit: 1 })
  pin(edit job, red, "Sunflower + Rose")
  ladder = rungs(job)
  expect ladder[0].unmatched.keys() == [red] and ladder[1].off_by_choice == [red]
  expect limit_to_match(ladder, red, 1) is none
}

test "a limit that's said to match a color does so, and one that isn't doesn't" (seed: u32) {
  given = drawn_job(seed)
  (ladder, plans) = (rungs(given), plans_by_limit(given))
  for wanted in colors_of(given) {
    for limit in 1..=6 {
      matching = plans[limit..].first_where(it => it.separation.matches[wanted].is_close)
      expect limit_to_match(ladder, wanted, limit) == matching?.job.settings.screen_limit
    }
  }
}

test "a limit has to bring a color 2.0 points nearer than it is now, and the lowest is named" {
  off_by = [500, 490, 481, 480, 100, 100]
  ladder = List.filled_by(6, i => Rung {
    limit: i + 1,
    screens: 1,
    unmatched: Map.of([off_by[i]], it => (Rgb(0), it)),
    off_by_choice: [],
    picture: Grid.new(0, 0, (_, _) => Rgb(0)),
  })

  expect advice_for(ladder, 0, 500, 1) == :would_bring_nearer(4, 480)
  expect advice_for(ladder, 0, 100, 5) == :no_help
}

test "the advice names the lowest limit whose plan helps, and only denies that if none does" (
  seed: u32,
) {
  given = each(drawn_job(seed), with_varnish(overruled_job(seed)))
  ladder = rungs(given)
  plans = plans_by_limit(given)
  for limit in 1..=6 {
    for found in plans[limit - 1].separation.unmatched() {
      (wanted, off_by) = (found.swatch.color, found.difference())
      higher =
        plans[limit..].map(it => (it.job.settings.screen_limit, it.separation.matches[wanted]))
      expected: Advice = if higher.first_where(it => it.1.is_close) is some((at, _)) {
        :would_match(at)
      } else if higher.first_where(it => it.1.is_pinned) is some((at, _)) {
        :would_bring_back_pin(at)
      } else if higher.first_where(it => it.1.difference() <= off_by - 20) is some((at, then)) {
        :would_bring_nearer(at, then.difference())
      } else {
        :no_help
      }

      expect advice_for(ladder, wanted, off_by, limit) == expected
    }
  }
}
