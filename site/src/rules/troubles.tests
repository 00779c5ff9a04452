import ./helpers { job_of }
import ./job { Settings }
import ./measures { cells_cleaned }

test "a color that's only in specks is reported as lost" {
  plan = Plan(job_of("nnnnnnncc nnnnnnncc nnynncnnn nnnnnnnnn nnnnnnnnn", settings: Settings {
    finest: 2,
  }))

  expect cells_cleaned(plan) == 2 and Troubles.of(plan).cleaned_away == [0xffff00]
}
