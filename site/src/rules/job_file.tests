import ./helpers { cyan, job_of, navy, yellow }

test "a job reads back from its file" (paper: Rgb, settings: Settings) {
  given = Job {
    ..job_of("yc! .gn"),
    inks: [yellow, cyan, Ink { ..navy, is_in_stock: false }],
    paper,
    settings,
  }

  expect decode(encode(given))?.job() == given
}

test "a file that breaks a limit, or whose grid is damaged, isn't read" {
  text = encode(job_of("yc"))
  expect decode(text) is not none
  (from, to) = each(
    (`"screen_limit":4`, `"screen_limit":9`),
    (`"opacity":100`, `"opacity":101`),
    ("#ffff00", "#ffzz00"),
  )
  expect decode(text.replace(from, to)) is none
}

test "two inks never come back with one id" {
  text = encode(Job { ..job_of("y"), inks: [navy, navy] })
  expect decode(text)?.job()?.inks.map(it => it.id) == [1, 2]
}

test "merges read back, but not a chain or a ring of them" {
  var given = job_of("ycn")
  given.overrides.merge(Set.of([1, 2]), 3)
  text = encode(given)
  expect decode(text)?.job() == given
  expect decode(text.replace("[2,3]", each("[2,1]", "[2,2]", "[3,1]"))) is none
}

fn job_with_overrides() -> Job {
  var given = job_of("ycnr")
  given.overrides.merge(Set.of([0xff0000]), 0xffff00)
  given.overrides.mark_line(0x000080)
  given.overrides.pin(0x00ffff, Set.of([yellow.id, navy.id]))
  given.overrides.pin(0xffff00, Set())
  given
}

expect decode(encode(job_with_overrides()))?.job() == job_with_overrides()

test "a file isn't read if a pin's inks are unclear, or a merged color has a choice of its own" {
  (from, to) = each(
    ("[65535,[1,3]]", "[65535,[1,4]]"),
    (`"id":2`, `"id":1`),
    ("[65535,[1,3]]", "[16711680,[1,3]]"),
    (`"line":128`, `"line":16711680`),
  )

  expect decode(encode(job_with_overrides()).replace(from, to)) is none
}
