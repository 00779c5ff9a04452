import ./design { Cell }
import ./grid { Grid }
import ./helpers { job_of, navy, starting_job, yellow }
import ./ink { Ink }
import ./job { Job, Settings }

expect [0, 1, 2, 4, 40].map(dots => length(dots, 3))
  == ["0 mm", "0.75 mm", "1.5 mm", "3 mm", "30 mm"]

expect [0, 1, 16, 16_000].map(dots => area(dots, 3)) == ["0 mm²", "1 mm²", "9 mm²", "9,000 mm²"]

test "only the overlap under a clear ink shows through" {
  plan = Plan(job_of("cyn", settings: Settings { finest: 1, overlap: 2 }))
  expect dots_overlapped(plan) == 16 and dots_showing_through(plan) == 8
}

test "an overlap that changes the color too little to be seen doesn't count as showing" {
  given = job_of("yn", settings: Settings { finest: 1, overlap: 2 })
  plan = Plan(Job { ..given, inks: [yellow, Ink { ..navy, opacity: 95 }] })
  expect plan.preview().at(4, 0) != plan.preview().at(7, 0)
  expect dots_overlapped(plan) == 8 and dots_showing_through(plan) == 0
}

test "an outline shows through at any tolerance, unless it's too faint to see" {
  (row, showing) = each(("yyyypppp ", "16 mm²"), ("yyyynnnn ", "0 mm²"))
  settings = Settings { tolerance: each(60, 150), cell_size: 4 }
  plan = Plan(starting_job(row.repeat(4), settings: settings))
  expect area(dots_overlapped(plan), 4) == "16 mm²"
  expect area(dots_showing_through(plan), 4) == showing
}

test "what shows through is where the pictures with and without overlaps look different" (
  inks: [Ink; 4],
  settings: Settings,
) {
  drawn = Grid.new(2, 2, (x, y) => Cell { paint: inks[2 * y + x].over(0xffffff) })
  plan = Plan(Job {
    design: drawn,
    paper: 0xffffff,
    inks: inks[..],
    settings: Settings { ..settings, finest: 1 },
  })

  (before, after) = (plan.separation.cleaned_picture(), plan.preview())
  expect dots_showing_through(plan)
    == after.count((x, y) => color.difference(before.at(x / 4, y / 4), after.at(x, y)) >= 20)
}

test "an outline that's just 2.0% off shows through, and one that's 1.9% off doesn't" {
  (blue, apart, dots) = each((0x000081, 20, 4), (0x000080, 19, 0))
  plan = Plan(Job { ..job_of("yn"), inks: [yellow, Ink { ..navy, color: blue, opacity: 92 }] })
  expect color.difference(plan.preview().at(4, 0), plan.preview().at(7, 0)) == apart
  expect dots_showing_through(plan) == dots
}
