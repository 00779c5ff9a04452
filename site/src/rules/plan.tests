import ../samples { Sample }
import ./design { Cell }
import ./grid { Grid }
import ./helpers {
  dark, differences, hairlines_and_square, job_of, picture_of, print_of, screen_names, starting_job,
}
import ./job { Settings }

test "four colors print from three screens, lightest first" {
  plan = Plan(job_of("yg cn"))
  expect screen_names(plan) == "Yellow, Cyan, Navy"
  expect picture_of(plan.separation.matched) == "13 24"
  expect plan.separation.unmatched().is_empty()
}

test "colors are flagged when they need another screen, or an ink that isn't there" {
  plan = Plan(job_of("nnnn nnyr", settings: Settings { screen_limit: 1, finest: 1 }))
  expect screen_names(plan) == "Navy"
  expect plan.separation.unmatched().map(it => it.swatch.color) == [0xffff00, 0xff0000]
}

test "an ink that's only in a removed speck gets no screen" {
  plan = Plan(job_of("nnnnn nnnnn nnynn nnnnn nnnnn", settings: Settings { finest: 2 }))
  expect plan.separation.inks.size == 2 and screen_names(plan) == "Navy"
}

test "a design with nothing to print needs no screens" {
  plan = Plan(job_of(".! .."))
  expect plan.screens().is_empty() and plan.separation.unmatched().is_empty()
  expect plan.preview() == Grid.new(8, 8, (_, _) => Rgb(0xffffff))
}

test "an overlap shows under a clear ink, and is hidden by an opaque one" {
  (yellow, green, cyan, navy) = (0xffff00, 0x00ff00, 0x00ffff, 0x000080)
  expect Plan(job_of("yc")).preview().rows[0][3..6] == [yellow, green, cyan]
  expect Plan(job_of("yn")).preview().rows[0][3..6] == [yellow, navy, navy]
}

test "any job makes a plan, whose stencils only use its screens" (
  cells: [Cell; 16],
  paper: Rgb,
  inks: [Ink; 4],
  settings: Settings,
) {
  drawn = Grid.new(4, 4, (x, y) => cells[4 * y + x])
  plan = Plan(Job { design: drawn, paper, inks: inks[..], settings })
  var made = no_ink, used = no_ink
  for screen in plan.screens() { made |= ink.only(screen.position) }
  for row in plan.film.rows {
    for dot in row { used |= dot }
  }

  expect used == made
}

// A row that has two cells of each of several shades that need no ink, and then some cyan.
fn cyan_among_whites(shades: Int, cyan_cells: Int) -> Plan {
  row = Grid.new(2 * shades + cyan_cells, 1, (x, _) => Cell {
    paint: if x < 2 * shades { 0xffffff - x / 2 / 16 * 0x100 - x / 2 % 16 } else { 0x00ffff },
  })

  Plan(Job { ..job_of("."), design: row })
}

test "shades that need no ink don't crowd out a color that does" {
  (shades, cyan_cells) = each((31, 1), (32, 1), (40, 3), (63, 1), (64, 1), (200, 1))
  plan = cyan_among_whites(shades, cyan_cells)
  expect plan.separation.matches.size == shades + 1
    and screen_names(plan) == "Cyan"
    and plan.separation.unmatched().is_empty()
}

test "a sun gets its screen in a sky that has a shade for each row" {
  sky = Grid.new(40, 40, (x, y) => Cell {
    paint: if 10 <= x < 15 and 10 <= y < 15 { 0xffff00 } else { 0x00ffff - y },
  })

  plan = Plan(Job { ..job_of("."), design: sky })
  expect screen_names(plan) == "Yellow, Cyan" and plan.separation.unmatched().is_empty()
}

test "the only screen goes to the larger area, even if that's made of many small shades" {
  // Three rows have a cyan for each column, and each cell of the other seven is a different yellow.
  drawn = Grid.new(32, 10, (x, y) => Cell {
    paint: if y < 3 { 0x00ffff - x } else { 0xffff00 - 0x100 * (y - 3) + x },
  })

  given = job_of(".", settings: Settings { screen_limit: 1, finest: 1 })
  plan = Plan(Job { ..given, design: drawn })
  expect screen_names(plan) == "Yellow"
}

test "a speck by a corner doesn't leave the corner bare" {
  plan = Plan(starting_job("ssssss snssss ssssss ssssss"))
  expect screen_names(plan) == "Sky"
    and picture_of(plan.separation.cleaned) == "111111 ".repeat(4).trim()
}

test "a thin neck between two patches isn't punched out" {
  plan = Plan(starting_job("nnnyy nnnyy yyyyy yynnn yynnn"))
  expect picture_of(plan.separation.cleaned) == "22211 22211 11111 11222 11222"
  expect plan.separation.cleaned == plan.separation.matched
}

test "a speck on bare paper is removed, and needs no screen" {
  plan = Plan(starting_job("..... ..n.. ....."))
  expect picture_of(plan.separation.cleaned) == "..... ..... ....." and screen_names(plan) == ""
}

test "only a speck goes, and not the shape that it's in" {
  (painted, printed, screens) = each(
    (
      "...... .yyyy. .ynyy. .yyyy. .yyyy. ......",
      "...... .yyyy. .yyyy. .yyyy. .yyyy. ......",
      "Sunflower",
    ),
    (
      "nnnnnnn nnnnnnn nnyyynn nnyrynn nnyyynn nnnnnnn nnnnnnn",
      "nnnnnnn nnnnnnn nnyyynn nnyyynn nnyyynn nnnnnnn nnnnnnn",
      "Sunflower, Midnight",
    ),
  )

  plan = Plan(starting_job(painted))
  expect print_of(plan) == printed and screen_names(plan) == screens
}

test "a square of 7 × 7 survives a speck in its middle, at a finest detail of 4" {
  half = "......... " + ".yyyyyyy. ".repeat(3)
  painted = half + ".yyynyyy. " + half.words().list().reversed().join(" ")
  plan = Plan(starting_job(painted, settings: Settings { finest: 4 }))
  expect print_of(plan) == painted.replace("n", "y")
}

// Counts the cells of a region that are printed with some of the navy's ink.
fn navy_cells(plan: Plan, is_in_region: fn(Int, Int) -> Bool) -> Int {
  navy = plan.separation.matches[dark].recipe
  plan.separation.cleaned.count(
    (x, y) => is_in_region(x, y) and (plan.separation.cleaned.at(x, y) & navy) != no_ink
  )
}

test "a checkered flag doesn't take the color of its pole, on either side" {
  flag = "nn............ " + "nnryryryryryry nnyryryryryryr ".repeat(2) + "nn............"
  (given, is_mirrored) = (starting_job(flag), each(false, true))
  columns = List.filled_by(14, x => if is_mirrored { 13 - x } else { x })
  plan = Plan(Job { ..given, design: Grid.new(14, 6, (x, y) => given.design.at(columns[x], y)) })
  expect navy_cells(plan, (x, _) => columns[x] < 2) == 12
  expect navy_cells(plan, (x, _) => columns[x] >= 6) == 0
}

test "a small square that touches a large checker doesn't draw an outline round it" {
  (margin, checker) = (".................. ", "....ryryryryryry.. ....yryryryryryr.. ")
  touched = "..nnryryryryryry.. ..nnyryryryryryr.. "
  plan = Plan(starting_job(margin.repeat(2) + touched + checker.repeat(3) + margin.repeat(2)))
  expect navy_cells(plan, (x, y) => x >= 8 or y >= 8) == 0

  scarlet = plan.separation.matches[helpers.red].recipe
  expect ink.names_of(ink.members(plan.separation.inks, scarlet)) == "Scarlet"
  expect plan.separation.cleaned.rows[4..8].all(row => row[8..14].all(mix => mix == scarlet))
}

test "black doesn't take three screens to be a little less wrong" {
  plan = Plan(starting_job("kkkkkkkk ".repeat(8)))
  expect screen_names(plan) == "Midnight"
    and differences(plan.separation.unmatched()) == [(0x000000, 302)]
}

test "a small square gets the screen that a large black would waste" {
  (black, square) = ("k".repeat(60) + " ", "kkss" + "k".repeat(56) + " ")
  picture = black.repeat(2) + square.repeat(2) + black.repeat(56)
  plan = Plan(starting_job(picture, settings: Settings { screen_limit: 3 }))
  expect screen_names(plan) == "Sky, Midnight"
    and differences(plan.separation.unmatched()) == [(0x000000, 299)]
  expect plan.separation.matches[0x52bbe8].difference() == 22
}

test "hairlines don't win the last screen from a square" {
  plan = Plan(starting_job(hairlines_and_square("r")).with_limit(each(2, 4)))
  expect screen_names(plan) == "Scarlet, Midnight" and plan.separation.matches[0xd32a2f].is_close

  (navy, red) = (plan.separation.matches[0x1d2950].recipe, plan.separation.matches[0xd32a2f].recipe)
  expect plan.separation.cleaned
    == Grid.new(12, 12, (x, y) => if 8 <= x < 10 and 5 <= y < 7 { red } else { navy })
}

test "the samples keep their screens" {
  (sample, screens) = each(
    (Sample.lighthouse, "Sunflower, Sky, Rose, Midnight"),
    (Sample.pears, "Sunflower, Sky, Rose"),
    (Sample.moth, "Chalk, Sunflower, Sky, Rose"),
  )

  plan = Plan(Job { ..samples.first_job(), design: sample.design(), paper: sample.paper })
  expect screen_names(plan) == screens
}
