import ./design { Cell }
import ./drawn_jobs { drawn_job, speckled_job }
import ./grid { Grid }
import ./helpers {
  differences, first_choice, hairlines_and_square, screen_names, screens_of, starting_job,
}
import ./ink { Ink }
import ./job { Settings }
import ./plain_rules {
  distance, idle_screens, keeps_both_rules, looks_worse, off_by, wrongly_unmatched,
}
import ./plan { Plan }

test "every screen earns its place" (seed: u32) {
  given = drawn_job(seed)
  expect idle_screens(given, screens_of(given)) == []
}

test "no broad color is unmatched while a free screen would match it" (seed: u32) {
  given = drawn_job(seed)
  expect wrongly_unmatched(given, screens_of(given)) == []
}

test "the nearest choice is only changed if it breaks a rule" (seed: u32) {
  given = drawn_job(seed)
  first = first_choice(given)
  screens = ink.members(first.inks, plate.inks_used(first.cleaned))
  expect (Plan(given).separation.inks == first.inks) == keeps_both_rules(given, screens)
}

test "otherwise it's the nearest that keeps them, or fewer screens that look no worse" (seed: u32) {
  // With nothing to clean, every color counts.
  drawn = drawn_job(seed)
  given = Job { ..drawn, settings: Settings { ..drawn.settings, finest: 1 } }
  if keeps_both_rules(given, first_choice(given).inks) { return }

  stock = ink.in_stock(given.inks)
  allowed = List
    .filled_by(1 << stock.size, set => ink.members(stock, u16(set)))
    .filter(inks => inks.size <= given.settings.screen_limit and keeps_both_rules(given, inks))
  nearest = allowed.min_by(inks => distance(given, inks)) else panic("some choice keeps the rules")

  no_worse = allowed.filter(inks => not looks_worse(given, inks, nearest))
  screens = screens_of(given)
  expect no_worse.has(screens) and no_worse.all(inks => inks.size >= screens.size)
  expect screens == nearest or screens.size < nearest.size
}

test "both rules hold for every color, even if it has a stand-in" (seed: u32) {
  given = speckled_job(seed)
  expect keeps_both_rules(given, screens_of(given))
}

test "black doesn't take three screens to be a little less wrong" {
  plan = Plan(starting_job("kkkkkkkk ".repeat(8)))
  expect screen_names(plan) == "Midnight"
    and differences(plan.separation.unmatched()) == [(0x000000, 302)]
}

test "a small square gets the screen that a large black would waste" {
  (black, square) = ("k".repeat(60) + " ", "kkss" + "k".repeat(56) + " ")
  picture = black.repeat(2) + square.repeat(2) + black.repeat(56)
  plan = Plan(starting_job(picture, settings: Settings { screen_limit: 3 }))
  expect screen_names(plan) == "Sky, Midnight"
    and differences(plan.separation.unmatched()) == [(0x000000, 299)]
  expect plan.separation.matches[0x52bbe8].difference() == 22
}

test "hairlines don't win the last screen from a square" {
  plan = Plan(starting_job(hairlines_and_square("r")).with_limit(each(2, 4)))
  expect screen_names(plan) == "Scarlet, Midnight" and plan.separation.matches[0xd32a2f].is_close

  (navy, red) = (plan.separation.matches[0x1d2950].recipe, plan.separation.matches[0xd32a2f].recipe)
  expect plan.separation.cleaned
    == Grid.new(12, 12, (x, y) => if 8 <= x < 10 and 5 <= y < 7 { red } else { navy })
}

test "when inks are chosen again, a speck doesn't win a screen for black to share" {
  // Black is a shade nearer over Sunflower, so cleaning wouldn't free that.
  plan = Plan(starting_job("kkkkk kkkkk kkykk kkkkk kkkkk"))
  expect ink.names_of(plan.separation.inks) == "Midnight"
    and not plan.separation.matches[0xfcd42b].is_close
}

test "screens that were freed also go to a color that needs two inks" {
  (plain, lines) = ("nnnnnnnnnnnnnnnn ", "nnsnnsnnrnnrnnnn ".repeat(12))
  squares = "nnyynnoonnnnnnnn ".repeat(2)
  picture = "o=#f9692a " + plain.repeat(2) + lines + plain.repeat(2) + squares + plain.repeat(2)
  given = starting_job(picture, settings: Settings { screen_limit: 3 })
  expect ink.names_of(first_choice(given).inks) == "Sky + Scarlet + Midnight"
  expect screen_names(Plan(given)) == "Sunflower, Rose, Midnight"
}

test "a freed screen goes to a color that one more ink would match just at the tolerance" {
  (wanted, screens, is_close, apart) =
    each((0xb52b2f, "Scarlet, Midnight", true, 60), (0xb52a2f, "Midnight", false, 307))
  given = starting_job("o={color.hex(wanted)} " + hairlines_and_square("o")).with_limit(2)
  plan = Plan(given)
  found = plan.separation.matches[wanted]
  expect screen_names(plan) == screens
  expect found.is_close == is_close and found.difference() == apart
  expect off_by(given, wanted, it => it.name == "Scarlet") == if is_close { 60 } else { 61 }
}

test "a broad color gets a free screen, though its stand-in is matched without one" {
  // Each row is a shade of the gray ink. The first is just within the tolerance, and a square in
  // the last two is just beyond it.
  (gray, near, beyond) = (0x808080, 0x929292, 0x939393)
  drawn = Grid.new(8, 80, (x, y) => {
    shade = gray + 6 * (0x10000 * (y % 5 - 2) + 0x100 * (y / 5 % 4 - 2) + y / 20 - 2)
    Cell { paint: if y == 0 { near } else if y >= 78 and x < 2 { beyond } else { shade } }
  })

  inks: List<Ink> = [
    Ink { id: 1, name: "Pale", color: 0xa4a4a4, opacity: 100 },
    Ink { id: 2, name: "Gray", color: gray, opacity: 100 },
  ]

  given = Job { design: drawn, paper: 0xffffff, inks, settings: Settings { tolerance: 62 } }
  expect ink.names_of(first_choice(given).inks) == "Gray"
  expect screen_names(Plan(given)) == "Pale, Gray" and Plan(given).separation.unmatched().is_empty()
}
