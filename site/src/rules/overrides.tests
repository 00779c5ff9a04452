import ./helpers { dark, four_rows, gray, print_of, screen_names, starting_job, sun }
import ./plan { Plan }

test "a merged color counts as the other, and goes along when that's merged" {
  var job = starting_job(four_rows("yyggnn"))
  painted = copy job.design
  expect screen_names(Plan(job)) == "Sunflower, Sky, Midnight"
  expect Plan(job).separation.unmatched().map(it => it.swatch.color) == [gray]

  job.overrides.merge(Set.of([gray]), dark)
  expect screen_names(Plan(job)) == "Sunflower, Midnight"
    and Plan(job).separation.unmatched().is_empty()
  expect Plan(job).separation.matches.keys() == [dark, sun]

  job.overrides.merge(Set.of([dark]), sun)
  expect screen_names(Plan(job)) == "Sunflower"
  expect job.overrides.merges == Map.of_pairs([(gray, sun), (dark, sun)])

  job.overrides.unmerge(dark)
  expect print_of(Plan(job)) == four_rows("yyyynn") and Plan(job).job.design == painted
}

test "a merge holds when the other color is painted out" {
  var job = starting_job(four_rows("yyggnn"))
  job.overrides.merge(Set.of([gray]), dark)
  job.design = starting_job(four_rows("yygg..")).design
  expect print_of(Plan(job)) == four_rows("yynn..")
}

test "two colors that are each too fine are kept once they're merged" {
  var job = starting_job(four_rows("yygnyy"))
  expect print_of(Plan(job)) == four_rows("yyyyyy")
  job.overrides.merge(Set.of([gray]), dark)
  expect print_of(Plan(job)) == four_rows("yynnyy")
}

test "a color can't be merged into itself, even by way of another" {
  var overrides = Overrides()
  overrides.merge(Set.of([gray, dark]), dark)
  overrides.merge(Set.of([dark]), gray)
  expect overrides.merges == Map.of_pairs([(gray, dark)])
}

test "there's one line color at most, and merging it drops its mark" {
  var overrides = Overrides()
  overrides.mark_line(sun)
  overrides.mark_line(dark)
  overrides.merge(Set.of([gray]), dark)
  expect overrides.line == dark

  overrides.merge(Set.of([dark]), sun)
  overrides.mark_line(gray)
  overrides.unmerge(dark)
  expect overrides.line is none
}
