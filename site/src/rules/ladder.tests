import ./helpers { job_of }
import ./job { Settings }
import ./plan { Plan }

test "each rung is what the plan would be at that limit" (limit: ScreenLimit) {
  given = job_of("yycg nnnr", settings: Settings { screen_limit: limit })
  (rung, planned) = (rungs(given)[limit - 1], Plan(given))
  expect rung.picture == planned.picture(planned.matched) and rung.screens == planned.inks.size
  expect rung.missed == planned.misses().map(it => it.swatch.color)
}

test "a color is only promised at a limit that matches it" {
  ladder = rungs(job_of("nnnn yyyc r..."))
  expect limit_to_match(ladder, 0x00ffff, 1) == 3
  expect limit_to_match(ladder, 0xff0000, 1) is none
}
