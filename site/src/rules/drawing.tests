import ./helpers { job_of }

const red = Mark.paint(0xff0000)

fn design_of(picture: Str) -> Design { job_of(picture).design }

fn drawn(
  design: Design,
  tool: Tool,
  mark: Mark,
  path: [(Int, Int)],
  size: BrushSize = 1,
) -> Design {
  Stroke { tool, mark, size, path: path.map(((x, y)) => Point { x, y }) }.applied_to(design)
}

test "a brush leaves no holes between the pointer's places" {
  expect drawn(design.blank(4, 3), :brush, red, [(0, 0), (2, 2), (9, 2)])
    == design_of("r... .r.. ..rr")
}

test "a wide brush is cut off at the edge" {
  expect drawn(design.blank(3, 3), :brush, red, [(0, 0)], size: 3) == design_of("rr. rr. ...")
}

test "a box and an oval go from the first corner to the last, in any direction" {
  expect drawn(design.blank(4, 3), :box, red, [(2, 1), (3, 2), (1, 0)])
    == design_of(".rr. .rr. ....")
  expect drawn(design.blank(4, 4), :oval, red, [(3, 0), (0, 3)]) == design_of(".rr. rrrr rrrr .rr.")
}

test "a fill stops at other colors and at protection, and doesn't leak through corners" {
  expect drawn(design_of("..y. .y.. !..."), :fill, red, [(0, 0)]) == design_of("rry. ry.. !...")
}

test "the paint under protection can't be changed, and comes back" {
  kept = drawn(design_of("yc"), :brush, :protect, [(0, 0)])
  painted = drawn(kept, :box, each(red, Mark.erase), [(0, 0)])
  expect drawn(painted, :fill, :unprotect, [(0, 0)]) == design_of("yc")
}
