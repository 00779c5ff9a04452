import ./grid { Grid }
import ./helpers { dark, four_rows, gray, print_of, red, screen_names, starting_job, sun }
import ./job { Job, Settings }
import ./measures { cells_added, cells_with_no_room }
import ./plan { Plan }
import ./troubles { Troubles }

// The plan for a picture whose line color is n.
fn outlined(picture: Str, finest: Finest = 2) -> Plan {
  var job = starting_job(picture, settings: Settings { finest })
  job.overrides.mark_line(dark)
  Plan(job)
}

test "a hairline is thickened to the finest size, instead of being removed" {
  expect print_of(Plan(starting_job(four_rows("yyynyy")))) == four_rows("yyyyyy")
  (row, finest, printed, added) =
    each(("yyynyy", 2, "yynnyy", 4), ("yyynyy", 1, "yyynyy", 0), ("yyyyynyyy", 3, "yyynnnyyy", 8))

  plan = outlined(four_rows(row), finest: finest)
  expect print_of(plan) == four_rows(printed) and screen_names(plan) == "Sunflower, Midnight"
  expect cells_added(plan) == added and cells_with_no_room(plan) == 0
  expect plan.artwork.covered() == []
}

test "a color that the line covers is named, and is no longer matched" {
  plan = outlined(four_rows("yyrnyy"))
  expect print_of(plan) == four_rows("yynnyy") and plan.artwork.covered() == [red]
  expect not plan.separation.matches.has(red) and Troubles.of(plan).cleaned_away == []
}

test "a tie goes to the topmost square, and then the leftmost" {
  plan = outlined("..... ..... ..n.. ..... .....")
  expect print_of(plan) == "..... .nn.. .nn.. ..... ....."
}

test "all the squares are chosen before any is filled" {
  expect outlined("nyyy ynyy yyny yyyn").artwork.design
    == starting_job("nnyy nnny ynnn yynn").design
}

test "a line grows away from protected paper" {
  expect print_of(outlined(four_rows("..!n..."))) == four_rows("...nn..")
}

test "a line that has no room is cleaned as usual" {
  (picture, cells) = each((four_rows("..!n!.."), 4), ("nnn", 3))
  plan = outlined(picture)
  expect cells_with_no_room(plan) == cells and cells_added(plan) == 0 and screen_names(plan) == ""
}

test "a color that's merged into the line color is thickened with it" {
  var job = outlined(four_rows("yyygyyyn")).job
  job.overrides.merge(Set.of([gray]), dark)
  expect print_of(Plan(job)) == four_rows("yynnyynn")
}

table Drawn | cell: Cell {
  line      | Cell { paint: dark }
  ground    | Cell { paint: sun }
  other     | Cell { paint: red }
  bare      | Cell {}
}

// Lists every square in the design, with its cells, and picks among those.
fn plain_square(drawn: Design, x: Int, y: Int, size: Int) -> List<(Int, Int)>? {
  places = List.filled_by(drawn.width * drawn.height(), i => (i % drawn.width, i / drawn.width))
  squares = places
    .map(
      ((left, top)) => places.filter(it => left <= it.0 < left + size and top <= it.1 < top + size)
    )
    .filter(cells => cells.size == size * size and cells.has((x, y)))
    .filter(cells => cells.all(it => not drawn.at(it.0, it.1).is_protected))
  squares.min_by(cells => {
    (-cells.count(it => drawn.at(it.0, it.1).paint == dark), cells[0].1, cells[0].0)
  })
}

test "thickening agrees with a plain version, and every cell that has room is printed" (
  cells: [Drawn; 30],
  protected: [u8; 3],
  settings: Settings,
) {
  drawn = Grid.new(6, 5, (x, y) => Cell {
    ..cells[6 * y + x].cell,
    is_protected: protected.any(it => it % 40 == 6 * y + x),
  })

  plan = Plan(Job { ..outlined(".").job, design: drawn, settings })
  var expected = copy drawn, cramped = 0
  for y in 0..5 {
    for x in 0..6 {
      if drawn.at(x, y).wanted() != dark { continue }
      square = plain_square(drawn, x, y, settings.finest) else {
        cramped += 1
        continue
      }

      for (column, row) in square {
        expected.set(column, row, Cell { paint: dark })
        expect plan.separation.cleaned.at(column, row) == plan.separation.matches[dark].recipe
      }
    }
  }

  expect plan.artwork.design == expected and cells_with_no_room(plan) == cramped
  expect cells_added(plan) == drawn.count((x, y) => drawn.at(x, y) != expected.at(x, y))
}
