import ./helpers { job_of, picture_of }
import ./job { Job, Settings }

fn plan_of(picture: Str, width: overlap.Width) -> Plan {
  Plan(job_of(picture, settings: Settings { finest: 1, overlap: width }))
}

fn top_row(plan: Plan, slips: [Slip]) -> Text {
  picture_of(pull(plan, plan.film, slips)).cut(' ').0
}

fn gaps(plan: Plan, slips: [Slip]) -> Int {
  print = pull(plan, plan.film, slips)
  print.count((x, y) => is_gap(plan, print, slips, x, y))
}

const still = Slip {}

test "without overlaps, a slip opens a gap between two inks" {
  plan = plan_of("yn.", 0)
  expect top_row(plan, [still, Slip { x: 2 }]) == "1111..2222.."
  expect gaps(plan, [still, Slip { x: 2 }]) == 2 * 4
}

test "an overlap covers as much of the gap as it's wide" {
  expect top_row(plan_of("yn.", 1), [still, Slip { x: 2 }]) == "11111.2222.."
  expect gaps(plan_of("yn.", 1), [still, Slip { x: 2 }]) == 4
  expect gaps(plan_of("yn.", 2), [still, Slip { x: 2 }]) == 0
}

test "a gap still counts when some other screen slips in from bare paper" {
  plan = plan_of("yn.", 0)
  expect gaps(plan, [Slip { x: -4 }, still]) == 4 * 4
  expect gaps(plan, [Slip { x: -4 }, Slip { x: 2 }]) == 6 * 4
}

test "a positive y moves a screen down" {
  plan = plan_of("y .", 0)
  expect picture_of(pull(plan, plan.film, [Slip { y: 1 }]))
    == ".... 1111 1111 1111 1111 .... .... ...."
}

test "a shape that moves over bare paper leaves no gap" {
  expect gaps(plan_of(".y.", 0), [Slip { x: -3, y: 1 }]) == 0
}

test "the mask catches ink that slips toward protected paper" {
  plan = plan_of("y!", 1)
  expect top_row(plan, [Slip { x: 3 }]) == "...1...."
  expect dots_on_mask(plan, [Slip { x: 3 }]) == 3 * 4
  expect dots_on_mask(plan, [still]) == 0
}

type Paint = Int where 0 <= it < 6

fn plan_from(paints: [Paint], width: overlap.Width) -> Plan {
  rows = paints.chunks(3).map(row => row.map(paint => "ycgn.!"[paint..paint + 1]).join(""))
  plan_of(rows.join(" "), width)
}

test "screens that are in line print the preview" (paints: [Paint; 9], width: overlap.Width) {
  plan = plan_from(paints, width)
  expect plan.separation.picture(pull(plan, plan.film, plan.separation.inks.map(_ => still)))
    == plan.preview()
}

test "one screen can slip by the overlap's width with no gap" (
  paints: [Paint; 9],
  width: overlap.Width,
  slipped: u8,
  slip: Slip,
) {
  plan = plan_from(paints, width)
  within = Slip { x: slip.x.clamp(-width, width), y: slip.y.clamp(-width, width) }
  slips =
    List.filled_by(plan.separation.inks.size, i => if i == slipped % 3 { within } else { still })
  expect gaps(plan, slips) == 0
}
