// The surface to paint on, and the tools for it.
import icons { Icon }
import ../easel { Medium }
import ../pictures
import ../rules/color { Rgb }
import ../rules/design
import ../rules/drawing { BrushSize, Tool }
import ../rules/grid { Point }
import ../studio
import ./canvas { Canvas }
import ./parts { ColorField, Print }

const most_swatches = 24

pub view Surface() {
  var cursor: Point? = none
  var pointer_id: Int? = none
  live picture = pictures.of_design(easel.design, studio.job.paper)

  // A second finger can change the stage in the middle of a stroke, which then never ends.
  task forget_stroke { easel.cancel() }

  fn press(event: PointerEvent) {
    if event.button != 0 or easel.is_drawing { return }
    @pointer_id = event.id
    easel.begin(cell_under(event))
  }

  // A stroke belongs to the finger, the mouse or the keys that began it.
  fn is_bystander(event: PointerEvent) -> Bool { easel.is_drawing and @pointer_id != event.id }

  fn follow(event: PointerEvent) {
    if is_bystander(event) { return }
    @cursor = cell_under(event)
    easel.move_to(cell_under(event))
  }

  fn step(across: Int, down: Int) {
    from = @cursor else Point { x: 0, y: 0 }
    to = Point {
      x: (from.x + across).clamp(0, easel.design.width - 1),
      y: (from.y + down).clamp(0, easel.design.height() - 1),
    }

    @cursor = to
    easel.move_to(to)
  }

  fn press_key(event: KeyEvent) {
    match event.key {
      "ArrowLeft" => step(-1, 0)
      "ArrowRight" => step(1, 0)
      "ArrowUp" => step(0, -1)
      "ArrowDown" => step(0, 1)
      "Escape" => easel.cancel()
      " " => if not event.repeat and not easel.is_drawing {
        @pointer_id = none
        step(0, 0)
        easel.begin(@cursor else return)
      }
      else => return
    }

    event.prevent_default()
  }

  <Print
    picture={@picture}
    caption="Drag to paint, or use the arrow keys and hold Space. Hatched cells are protected."
  >
    <div
      class="surface"
      role="application"
      aria-label="Painting surface"
      tabindex="0"
      on.pointerdown={press(event)}
      on.pointermove={follow(event)}
      on.pointerup={if @pointer_id == event.id { easel.finish() }}
      on.pointercancel={if @pointer_id == event.id { easel.cancel() }}
      on.pointerleave={if not is_bystander(event) { @cursor = none }}
      on.keydown={press_key(event)}
      on.keyup={if event.key == " " and @pointer_id is none { easel.finish() }}
      on.blur={easel.finish()}
    >
      <Canvas picture={@picture} label="Your design"/>
      if @cursor is some(at) { <Cursor at={at}/> }
    </div>
  </Print>
}

fn cell_under(event: PointerEvent) -> Point {
  Point {
    x: cell_at(event.x / event.width, easel.design.width),
    y: cell_at(event.y / event.height, easel.design.height()),
  }
}

fn cell_at(fraction: F64, cells: Int) -> Int {
  (fraction * F64(cells)).floor().to_int_clamped(-1000, 1000)
}

view Cursor(at: Point) {
  size: BrushSize = if easel.tool == :brush { easel.size } else { 1 }
  corner = drawing.brush_corner(at, size)

  <svg class="cursor" viewBox="0 0 {easel.design.width} {easel.design.height()}" aria-hidden="true">
    <rect x={corner.x} y={corner.y} width={size} height={size}/>
  </svg>
}

pub view Tools() {
  <div class="tools">
    <div class="segmented" role="group" aria-label="Tool">
      <ToolButton tool={:brush} shortcut="B"><Icon name={icons.brush}/>"Brush"</ToolButton>
      <ToolButton tool={:box} shortcut="X"><Icon name={icons.square}/>"Box"</ToolButton>
      <ToolButton tool={:oval} shortcut="O"><Icon name={icons.circle}/>"Oval"</ToolButton>
      <ToolButton tool={:fill} shortcut="F"><Icon name={icons.paint_bucket}/>"Fill"</ToolButton>
    </div>
    <div class="segmented" role="group" aria-label="What the tool does">
      for medium in Medium.all {
        <button aria-pressed={easel.medium == medium} on.click={easel.use_medium(medium)}>
          {medium.title}
        </button>
      }
    </div>
    <label class="inline">
      "Brush size"
      <input
        type="range"
        min="1"
        max="8"
        disabled={easel.tool != :brush}
        value={easel.size}
        on.input={easel.use_size(value)}
      />
    </label>
  </div>
}

view ToolButton(tool: Tool, shortcut: Str, children: view()) {
  <button
    aria-pressed={easel.tool == tool}
    data-tip="Shortcut"
    data-tip-keys={shortcut}
    on.click={easel.use_tool(tool)}
  >
    children()
  </button>
}

pub view Palette() {
  live in_design = design.swatches(studio.job.design).map(swatch => swatch.color)
  live in_stock =
    studio.job.inks.filter(ink => ink.is_in_stock).map(ink => ink.over(studio.job.paper))

  // The first of these is the paper's own color.
  live free = color.distinct(studio.plan.separation.printable)[1..].list()

  <div>
    <h3>"Colors"</h3>
    <div class="swatches" role="group" aria-label="Colors in the design">
      <ColorField aria-label="Paint color" color={easel.color} on.pick={easel.use_color(value)}/>
      <Swatches colors={@in_design}/>
    </div>
    if not @free.is_empty() {
      <p class="hint">"Your screens can already print these, so they're free:"</p>
      <div class="swatches small" role="group" aria-label="Colors that your screens can print">
        <Swatches colors={@free}/>
      </div>
    }
    if not @in_stock.is_empty() {
      <p class="hint">"Your inks, each by itself on this paper:"</p>
      <div class="swatches small" role="group" aria-label="Colors of your inks">
        <Swatches colors={@in_stock}/>
      </div>
    }
  </div>
}

view Swatches(colors: [Rgb]) {
  for i, shade in colors[..min(colors.size, most_swatches)] key i {
    <button
      class="swatch"
      aria-label="Paint with {color.hex(shade)}"
      aria-pressed={easel.medium == :paint and easel.color == shade}
      style.background-color={color.css(shade)}
      on.click={easel.use_color(shade)}
    ></button>
  }
}
