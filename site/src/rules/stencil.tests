import ../samples
import ./design { Cell }
import ./helpers { job_of, navy, starting_job }
import ./ink { Ink }
import ./job { Job, Settings }

test "the sheets are the mask and then the screens, at their real size" {
  made = sheets(Plan(job_of("yn !n", settings: Settings { finest: 1, overlap: 1, cell_size: 4 })))
  expect made.map(it => it.label)
    == ["Paper mask (not a screen)", "Screen 1 of 2: Yellow", "Screen 2 of 2: Navy"]

  // The design is 8 mm square, in the middle of a sheet that's 110 mm wide. Yellow spreads 1 mm.
  expect made[0].shapes() == "M51 18H55V22H51Z"
  expect made[1].shapes() == "M51 14H56V18H51ZM55 18H56V19H55Z"
  expect made[2].shapes() == "M55 14H59V22H55Z"
  expect made.all(it => it.marks == made[0].marks and it.layout == made[0].layout)
  for (x, y) in [(44, 7), (66, 7), (44, 29), (66, 29), (31, 7)] {
    expect made[0].marks.contains("M{x - 5} {y}H{x + 5}M{x} {y - 5}V{y + 5}")
  }

  expect made[0].marks.ends_with("v2h20v-2")
}

test "a stencil has its own ink's shapes when an earlier ink needs no screen" {
  picture = "cccccnn cccccnn ccyccnn cccccnn cccccnn"
  planned = Plan(job_of(picture, settings: Settings { finest: 2, overlap: 1, cell_size: 4 }))
  expect planned.separation.inks.map(it => it.name) == ["Yellow", "Cyan", "Navy"]
  expect sheets(planned).map(it => "{it.file_name}, {it.label}, {it.shapes()}") == [
    "screen-1.svg, Screen 1 of 2: Cyan, M41 14H62V34H41Z",
    "screen-2.svg, Screen 2 of 2: Navy, M61 14H69V34H61Z",
  ]
}

expect sheets(Plan(job_of("y."))).map(it => it.file_name) == ["screen-1.svg"]
expect sheets(Plan(job_of("!."))).is_empty()

test "a file has the shapes in black, the marks in outline, the label and the ruler" {
  made = sheets(Plan(job_of("n.", settings: Settings { finest: 1, cell_size: 4 })))[0]
  expect made.svg() == """
    <svg xmlns="http://www.w3.org/2000/svg" width="110mm" height="44mm" viewBox="0 0 110 44" font-family="sans-serif" font-size="3">
    <path d="M51 14H55V18H51Z"/>
    <path d="{made.marks}" fill="none" stroke="black" stroke-width="0.3"/>
    <text x="7" y="38">Screen 1 of 1: Navy</text>
    <text x="93" y="38" text-anchor="middle">20 mm</text>
    </svg>
    """

  expect made.marks.starts_with("M39 7H49M44 2V12M41.5 7a2.5 2.5 0 1 0 5 0a2.5 2.5 0 1 0 -5 0M")
  expect made.marks.ends_with("M83 39v2h20v-2")
}

test "an ink's name can't break the file" {
  given = Job { ..job_of("n"), inks: [Ink { ..navy, name: "<b> & co" }] }
  expect sheets(Plan(given))[0].svg().contains(">Screen 1 of 1: &lt;b&gt; &amp; co</text>")
}

test "a sheet fits a page if it's at most 190 mm wide and 259 mm high" {
  expect [(81, 1), (82, 1)].map(((width, height)) => fits(width, height, 2)) == [true, false]
  expect [(1, 73), (1, 74)].map(((width, height)) => fits(width, height, 3)) == [true, false]
}

fn fits(width: Int, height: Int, cell_size: Int) -> Bool {
  layout_for(width, height, cell_size).fits_a_page()
}

fn layout_for(width: Int, height: Int, cell_size: Int) -> Layout {
  given = Job {
    ..job_of("."),
    design: design.blank(width, height),
    settings: Settings { cell_size },
  }

  layout_of(Plan(given))
}

// Reads a path back, and counts its rectangles that cover a point.
fn layers_at(shapes: Str, x: F64, y: F64) -> Int {
  shapes.split('Z').list().count(rectangle => {
    numbers = rectangle.replace("M", "").replace("H", " ").replace("V", " ").words().list()
    [left, top, right, bottom, _] = numbers.filter_map(word => word.to_float()) else return false
    left < x < right and top < y < bottom
  })
}

test "each stencil is open at just the dots that have its ink" (
  cells: [Cell; 6],
  settings: Settings,
) {
  planned =
    Plan(Job { ..job_of("."), design: Grid.new(3, 2, (x, y) => cells[3 * y + x]), settings })
  dot = F64(settings.cell_size) / 4.0
  for made in sheets(planned) {
    shapes = made.shapes()
    wrong = planned.film.count((x, y) => {
      is_masked = cells[3 * (y / 4) + x / 4].is_protected

      // There are only two rows, so each touches the other.
      is_black = match made.purpose {
        :ink(screen) => ink.has(planned.film.at(x, y), screen.position)
        :mask => is_masked
        :varnish => not is_masked
          and planned.separation.cleaned.count((column, row) => {
            planned.separation.cleaned.at(column, row) != 0 and (column - x / 4).abs() <= 1
          }) > 0
      }

      (across, down) =
        (made.layout.left + (F64(x) + 0.5) * dot, made.layout.top + (F64(y) + 0.5) * dot)
      layers_at(shapes, across, down) != if is_black { 1 } else { 0 }
    })

    expect wrong == 0
  }
}

expect [(4, 4), (81, 1), (82, 1), (1, 73), (96, 96)].map(
  ((across, down)) => largest_cell(across, down)
) == [8, 2, 1, 3, 1]

test "a design of any size fits a page with its largest cells, and with none larger" (
  across: design.Side,
  down: design.Side,
) {
  largest = largest_cell(across, down)
  expect fits(across, 1, largest) and fits(1, down, largest)
  expect largest == 8 or not (fits(across, 1, largest + 1) and fits(1, down, largest + 1))
}

// Reads the marks' centers back from their path, where each has an arm such as "M39 7H49".
fn centers_in(marks: Str) -> List<(F64, F64)> {
  marks.split('M').list().filter_map(stroke => {
    numbers = stroke.replace("H", " ").words().list().map(word => word.to_float())
    [some(left), some(y), some(right)] = numbers else return none
    ((left + right) / 2.0, y)
  })
}

// Whether the marks fit another sheet's once they're flipped by these signs, and slid into place.
fn line_up(centers: [(F64, F64)], across: F64, down: F64) -> Bool {
  flipped = centers.map(((x, y)) => (x * across, y * down))
  centers.any(((to_x, to_y)) => {
    flipped.all(((x, y)) => centers.has((x - flipped[0].0 + to_x, y - flipped[0].1 + to_y)))
  })
}

fn fit_only_one_way(centers: [(F64, F64)]) -> Bool {
  [(1.0, 1.0), (-1.0, 1.0), (1.0, -1.0), (-1.0, -1.0)].map(((across, down)) => {
    line_up(centers, across, down)
  }) == [true, false, false, false]
}

// A mark is 10 mm across, and its lines are 0.3 mm thick.
fn are_apart(centers: [(F64, F64)]) -> Bool {
  centers.all(((x, y)) => {
    centers.count(((other_x, other_y)) => max((x - other_x).abs(), (y - other_y).abs()) <= 10.3)
      == 1
  })
}

test "a sheet that's face down or turned round doesn't line up with the others" {
  one_cell = starting_job("n", settings: Settings { finest: 1, cell_size: 1 })
  made = sheets(Plan(each(one_cell, samples.first_job())))
  centers = centers_in(made[0].marks)
  expect made.all(it => it.marks == made[0].marks) and centers.size == 5
  expect fit_only_one_way(centers)
  expect are_apart(centers)
}

test "for every width and height, the marks fit one way, and are clear of everything else" {
  cell_size = each(1..=8)
  for side in 1..=design.longest_side {
    for layout in [layout_for(side, 1, cell_size), layout_for(1, side, cell_size)] {
      centers = centers_in(marks(layout))
      (left, right) = (layout.left - 7.0, layout.left + layout.design_width + 7.0)
      bottom = layout.top + layout.design_height + 7.0
      expect centers.size == 5 and fit_only_one_way(centers) and are_apart(centers)
      expect centers[..4] == [(left, 7.0), (right, 7.0), (left, bottom), (right, bottom)]

      (x, y) = centers[4]
      expect (x - layout.width / 2.0).abs() >= 10.0
      expect 5.15 < x < layout.width - 5.15 and 5.15 < y < layout.top - 5.15
    }
  }
}
