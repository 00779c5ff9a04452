import ./design { Cell }
import ./grid { Grid }
import ./helpers { job_of }
import ./ink { Ink }
import ./job { Settings }
import ./plan { Plan }
import ./stencil

fn stencils_of(planned: Plan) -> Int { stencil.sheets(planned).count(it => it.purpose != :mask) }

test "each rung is what the plan would be at that limit" (limit: ScreenLimit) {
  given = job_of("yycg nnnr", settings: Settings { screen_limit: limit })
  (rung, planned) = (rungs(given)[limit - 1], Plan(given))
  expect rung.picture == planned.separation.matched_picture()
    and rung.screens == stencils_of(planned)
  expect rung.unmatched.keys() == planned.separation.unmatched().map(it => it.swatch.color)
}

test "a color is only promised at a limit that matches it" {
  ladder = rungs(job_of("nnnn yyyc r..."))
  expect limit_to_match(ladder, 0x00ffff, 1) == 3
  expect limit_to_match(ladder, 0xff0000, 1) is none

  // The advice is to raise the limit, so a lower one that would match isn't offered.
  expect limit_to_match(ladder, 0x00ffff, 4) == 5
}

test "the rungs agree with the plans for any colors, inks, paper and tolerance" (
  paints: [Rgb; 4],
  inks: [Ink; 3],
  paper: Rgb,
  settings: Settings,
) {
  drawn = Grid.new(2, 2, (x, y) => Cell { paint: paints[2 * y + x] })
  given = Job { design: drawn, paper, inks: inks[..], settings }
  (rung, planned) = (rungs(given)[settings.screen_limit - 1], Plan(given))
  expect rung.picture == planned.separation.matched_picture()
    and rung.screens == stencils_of(planned)
  expect rung.unmatched.keys() == planned.separation.unmatched().map(it => it.swatch.color)
}

test "a limit has to bring a color 2.0 points nearer than it is now, and the lowest is named" {
  off_by = [500, 490, 481, 480, 100, 100]
  ladder = List.filled_by(6, i => Rung {
    limit: i + 1,
    screens: 1,
    unmatched: Map.of([off_by[i]], it => (Rgb(0), it)),
    off_by_choice: [],
    picture: Grid.new(0, 0, (_, _) => Rgb(0)),
  })

  expect advice_for(ladder, 0, 500, 1) == :would_bring_nearer(4, 480)
  expect advice_for(ladder, 0, 100, 5) == :no_help
}
