import ../samples { Sample }
import ./design { Cell }
import ./grid { Grid }
import ./helpers { job_of, picture_of, screen_names }
import ./job { Settings }

test "four colors print from three screens, lightest first" {
  plan = Plan(job_of("yg cn"))
  expect screen_names(plan) == "Yellow, Cyan, Navy"
  expect picture_of(plan.separation.matched) == "13 24"
  expect plan.separation.unmatched().is_empty()
}

test "colors are flagged when they need another screen, or an ink that isn't there" {
  plan = Plan(job_of("nnnn nnyr", settings: Settings { screen_limit: 1, finest: 1 }))
  expect screen_names(plan) == "Navy"
  expect plan.separation.unmatched().map(it => it.swatch.color) == [0xffff00, 0xff0000]
}

test "an ink that's only in a removed speck gets no screen" {
  plan = Plan(job_of("nnnnn nnnnn nnynn nnnnn nnnnn", settings: Settings { finest: 2 }))
  expect plan.separation.inks.size == 2 and screen_names(plan) == "Navy"
}

test "a design with nothing to print needs no screens" {
  plan = Plan(job_of(".! .."))
  expect plan.screens().is_empty() and plan.separation.unmatched().is_empty()
  expect plan.preview() == Grid.new(8, 8, (_, _) => Rgb(0xffffff))
}

test "any job makes a plan, whose stencils only use its screens" (
  cells: [Cell; 16],
  paper: Rgb,
  inks: [Ink; 4],
  settings: Settings,
) {
  drawn = Grid.new(4, 4, (x, y) => cells[4 * y + x])
  plan = Plan(Job { design: drawn, paper, inks: inks[..], settings })
  var made = no_ink, used = no_ink
  for screen in plan.screens() { made |= ink.only(screen.position) }
  for row in plan.film.rows {
    for dot in row { used |= dot }
  }

  expect used == made
}

test "the samples keep their screens" {
  (sample, screens) = each(
    (Sample.lighthouse, "Sunflower, Sky, Rose, Midnight"),
    (Sample.pears, "Sunflower, Sky, Rose"),
    (Sample.moth, "Chalk, Sunflower, Sky, Rose"),
  )

  plan = Plan(Job { ..samples.first_job(), design: sample.design(), paper: sample.paper })
  expect screen_names(plan) == screens
}
