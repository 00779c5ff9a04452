import ./helpers { job_of }
import ./job { Settings }

expect [0, 1, 2, 4, 40].map(dots => length(dots, 3))
  == ["0 mm", "0.75 mm", "1.5 mm", "3 mm", "30 mm"]

expect [0, 1, 16, 16_000].map(dots => area(dots, 3)) == ["0 mm²", "1 mm²", "9 mm²", "9,000 mm²"]

test "a color that's only in specks is reported as lost" {
  plan = Plan(job_of("nnnnnnncc nnnnnnncc nnynncnnn nnnnnnnnn nnnnnnnnn", settings: Settings {
    finest: 2,
  }))

  expect cells_cleaned(plan) == 2 and colors_lost(plan) == [0xffff00]
}

test "only the overlap under a clear ink shows through" {
  plan = Plan(job_of("cyn", settings: Settings { finest: 1, overlap: 2 }))
  expect dots_overlapped(plan) == 16 and dots_showing_through(plan) == 8
}
