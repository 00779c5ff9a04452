// The sheets that screens are made from. Black is where ink passes. Lengths are in millimeters.
import markup
import ./blocks { Block, is_covered }
import ./grid { Grid }
import ./ink
import ./job { CellSize }
import ./measures { millimeters }
import ./overlap { cell_of }
import ./plan { Plan, Screen, is_protected_dot }
import ./varnish

part stencil_proof

const margin = 14.0
const label_height = 12.0
const narrowest_sheet = 110.0
const mark_radius = 2.5
const fifth_mark_step = 13.0
const least_off_center = 10.0
const ruler_length = 20.0

// Both A4 and US Letter have this much room inside margins of 10 mm.
const printable_width = 190.0
const printable_height = 259.0

// This is the same for all of a plan's sheets, which is what lets their marks line up. `left` and
// `top` give the design's corner, and `dot` is the side of one of its dots.
pub data Layout {
  width: F64,
  height: F64,
  left: F64,
  top: F64,
  design_width: F64,
  design_height: F64,
  dot: F64,
}

pub type Purpose = mask | ink(Screen) | varnish

// `blocks` are the black parts of the design, and `marks` is an SVG path.
pub data Sheet {
  key file_name: Text,
  label: Text,
  purpose: Purpose,
  layout: Layout,
  blocks: List<Block>,
  marks: Text,
}

pub fn layout_of(plan: Plan) -> Layout {
  cell_size = plan.job.settings.cell_size
  design_width = millimeters(plan.film.width, cell_size)
  design_height = millimeters(plan.film.height(), cell_size)
  width = max(design_width + 2.0 * margin, narrowest_sheet)
  height = design_height + 2.0 * margin + label_height
  Layout {
    width,
    height,
    left: (width - design_width) / 2.0,
    top: margin,
    design_width,
    design_height,
    dot: millimeters(1, cell_size),
  }
}

pub fn Layout.fits_a_page(self) -> Bool {
  @width <= printable_width and @height <= printable_height
}

// The largest cells with which a design's sheets fit a page.
pub fn largest_cell(across: Int, down: Int) -> CellSize {
  widest = (printable_width - 2.0 * margin) / F64(across)
  tallest = (printable_height - 2.0 * margin - label_height) / F64(down)
  min(widest, tallest).floor().to_int_clamped(1, 8)
}

pub fn Layout.label_x(self) -> F64 { margin / 2.0 }

pub fn Layout.label_y(self) -> F64 { @height - label_height / 2.0 }

// The sheets in the order that they're used: the mask, if any paper is protected, a stencil for
// each ink, and then the varnish's.
pub fn sheets(plan: Plan) -> List<Sheet> {
  spec masks = result.count(made => made.purpose is :mask)
  spec coats = result.count(made => made.purpose is :varnish)
  spec printed = result.filter_map(made => made.inks_screen())

  // There are never more stencils than the limit, and there's just one for each ink on the film.
  claim result.size - masks <= plan.job.settings.screen_limit
  claim plan.is_printed_by(printed)

  // There's one mask if there's protected paper and anything to print, and it comes first.
  claim masks == if has_protected_paper(plan) and printed.size > 0 { 1 } else { 0 }
  claim every i, made in result {
    if made.purpose is :mask { i == 0 }
  }

  // There's one for the varnish if the plan has it, and it comes last. That takes a job that wants
  // it, and some ink to cover. It's only left out of such a job if the inks fill the limit.
  claim coats == plan.varnish.screens()
  claim every i, made in result {
    if made.purpose is :varnish { i == result.size - 1 }
  }

  claim (coats == 1)
    == (plan.job.settings.wants_varnish and 0 < printed.size < plan.job.settings.screen_limit)

  claim every made in result {
    made.is_cut_from(plan) and made.is_named_for_its_screen(result.size - masks)
  }

  // No stencil lets ink through onto protected paper.
  claim every made in result {
    every y in 0..plan.film.height() {
      every x in 0..plan.film.width {
        if made.purpose is not :mask and is_protected_dot(plan.job, x, y) {
          not is_covered(made.blocks, x, y)
        }
      }
    }
  }

  // The varnish covers every place that another stencil inks.
  claim every coat in result {
    every made in result {
      if coat.purpose is :varnish and made.purpose is :ink(_) { coat.covers(made) }
    }
  } by {
    varnish_covers_the_ink(plan, coat, made)
  }

  // The design and the marks are in the same place on every sheet.
  claim every made in result {
    identical(made.layout, result[0].layout) and made.marks == result[0].marks
  }

  screened = stencils(plan)
  has_mask =
    not screened.is_empty() and plan.job.design.rows.any(row => row.any(it => it.is_protected))
  if has_mask { [mask(plan)] + screened } else { screened }
}

fn stencils(plan: Plan) -> List<Sheet> {
  spec printed = result.filter_map(made => made.inks_screen())
  claim plan.is_printed_by(printed) and result.size == printed.size + plan.varnish.screens()
  claim result.size <= plan.job.settings.screen_limit
  claim (plan.varnish is :absent) == (not plan.job.settings.wants_varnish or printed.is_empty())
  claim if plan.varnish is :set_aside(_) { printed.size == plan.job.settings.screen_limit }
  claim result.count(made => made.purpose is :varnish) == plan.varnish.screens()
  claim result.count(made => made.purpose is :mask) == 0
  claim every i, made in result {
    made.purpose is not :mask and if made.purpose is :varnish { i == result.size - 1 }
  }

  claim every made in result {
    made.is_cut_from(plan) and made.is_named_for_its_screen(result.size)
  }

  claim every made in result {
    identical(made.layout, layout_of(plan)) and made.marks == marks(layout_of(plan))
  }

  screens = plan.screens()
  screen_count = plan.screen_count()
  inked = screens.map(screen => stencil(plan, screen, screen_count))
  prove inked.filter_map(made => made.inks_screen()) == screens
  if plan.varnish.is_printed() { inked + [varnish_stencil(plan, screen_count)] } else { inked }
}

pub spec fn Sheet.inks_screen(self) -> Screen? {
  if @purpose is :ink(screen) { screen } else { none }
}

pub spec fn Sheet.covers(self, other: Sheet) -> Bool {
  every y: Int {
    every x: Int {
      if is_covered(other.blocks, x, y) { is_covered(@blocks, x, y) }
    }
  }
}

pub spec fn has_protected_paper(plan: Plan) -> Bool {
  any y in 0..plan.job.design.height() {
    any x in 0..plan.job.design.width { plan.job.design.at(x, y).is_protected }
  }
}

// Whether a stencil is black just where the film has its ink, the mask just where the paper is
// protected, or the varnish's stencil just on and beside the ink, where it isn't protected.
pub spec fn Sheet.is_cut_from(self, plan: Plan) -> Bool {
  (every block in @blocks { block.is_within(plan.film.width, plan.film.height()) })
    and every y in 0..plan.film.height() {
      every x in 0..plan.film.width {
        is_covered(@blocks, x, y) == match @purpose {
          :mask => is_protected_dot(plan.job, x, y)
          :ink(screen) => ink.has(plan.film.at(x, y), screen.position)
          :varnish => varnish.is_on_or_beside_ink(plan.separation.cleaned, x / 4, y / 4)
            and not is_protected_dot(plan.job, x, y)
        }
      }
    }
}

// The label is all that tells the printer which ink to put through a stencil, and when.
pub spec fn Sheet.is_named_for_its_screen(self, screen_count: Int) -> Bool {
  match @purpose {
    :mask => true
    :ink(screen) => @label == "Screen {screen.number} of {screen_count}: {screen.ink.title()}"
    :varnish => @label == "Screen {screen_count} of {screen_count}: Varnish"
  }
}

fn stencil(plan: Plan, screen: Screen, screen_count: Int) -> Sheet {
  claim result.purpose == :ink(screen) and result.is_cut_from(plan)

  open = Grid.new(
    plan.film.width,
    plan.film.height(),
    (x, y) => ink.has(plan.film.at(x, y), screen.position),
  )
  label = "Screen {screen.number} of {screen_count}: {screen.ink.title()}"
  sheet(plan, open, "screen-{screen.number}.svg", label, :ink(screen))
}

// It's the last screen, so its number is their count.
fn varnish_stencil(plan: Plan, number: Int) -> Sheet {
  claim result.purpose is :varnish and result.is_cut_from(plan)
  claim result.is_named_for_its_screen(number)
  claim identical(result.layout, layout_of(plan)) and result.marks == marks(layout_of(plan))

  coat = varnish.coat(plan.separation.cleaned, plan.job.design)
  open = Grid.new(plan.film.width, plan.film.height(), (x, y) => coat.at(cell_of(x), cell_of(y)))
  sheet(plan, open, "screen-{number}.svg", "Screen {number} of {number}: Varnish", :varnish)
}

fn mask(plan: Plan) -> Sheet {
  claim result.purpose is :mask and result.is_cut_from(plan)

  covered =
    Grid.new(plan.film.width, plan.film.height(), (x, y) => is_protected_dot(plan.job, x, y))
  sheet(plan, covered, "paper-mask.svg", "Paper mask (not a screen)", :mask)
}

fn sheet(plan: Plan, black: Grid<Bool>, file_name: Str, label: Str, purpose: Purpose) -> Sheet {
  layout = layout_of(plan)
  Sheet { file_name, label, purpose, layout, blocks: blocks.cover(black), marks: marks(layout) }
}

// The blocks as an SVG path.
pub fn Sheet.shapes(self) -> Text { @blocks.map(block => @layout.path_of(block)).join("") }

fn Layout.path_of(self, block: Block) -> Text {
  (left, top) = (@left + F64(block.x) * @dot, @top + F64(block.y) * @dot)
  "M{left} {top}H{left + F64(block.width) * @dot}V{top + F64(block.height) * @dot}H{left}Z"
}

// There's a target off each corner, and a fifth beside the top left one, so that a sheet can't be
// lined up face down or turned round. The ruler shows whether the printer has scaled the sheet.
fn marks(layout: Layout) -> Text {
  (left, right) = (layout.left - margin / 2.0, layout.left + layout.design_width + margin / 2.0)
  (top, bottom) = (layout.top - margin / 2.0, layout.top + layout.design_height + margin / 2.0)

  // A narrow design has no room for it between the corners, but then its sheet has room outside.
  has_room = left + fifth_mark_step <= layout.width / 2.0 - least_off_center
  fifth = if has_room { left + fifth_mark_step } else { left - fifth_mark_step }
  centers = [(left, top), (right, top), (left, bottom), (right, bottom), (fifth, top)]
  ruler = "M{layout.ruler_x()} {layout.label_y() + 1.0}v2h{ruler_length}v-2"
  centers.map(((x, y)) => target(x, y)).join("") + ruler
}

fn Layout.ruler_x(self) -> F64 { @width - margin / 2.0 - ruler_length }

pub fn Layout.ruler_middle(self) -> F64 { @ruler_x() + ruler_length / 2.0 }

pub const ruler_label = "20 mm"

fn target(x: F64, y: F64) -> Text {
  (r, arm) = (mark_radius, 2.0 * mark_radius)
  cross = "M{x - arm} {y}H{x + arm}M{x} {y - arm}V{y + arm}"
  "{cross}M{x - r} {y}a{r} {r} 0 1 0 {2.0 * r} 0a{r} {r} 0 1 0 {-2.0 * r} 0"
}

pub fn Sheet.svg(self) -> Text {
  layout = @layout
  file: Html = """
    <svg xmlns="http://www.w3.org/2000/svg" width="{layout.width}mm" height="{layout.height}mm" viewBox="0 0 {layout.width} {layout.height}" font-family="sans-serif" font-size="3">
    <path d="{@shapes()}"/>
    <path d="{@marks}" fill="none" stroke="black" stroke-width="0.3"/>
    <text x="{layout.label_x()}" y="{layout.label_y()}">{@label}</text>
    <text x="{layout.ruler_middle()}" y="{layout.label_y()}" text-anchor="middle">{ruler_label}</text>
    </svg>
    """
  file.xml()
}
