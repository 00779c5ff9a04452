// Small pieces that several stages use.
import colors
import icons { Icon }
import extra/zoomable { Zoom, Zoomable }
import ../rules/color { Rgb, css, from_css, hex }
import ../rules/separation { Picture }
import ../stages
import ./canvas { Canvas }

// A stage has its picture on a table, and its controls beside that.
pub view Workbench(title: Str, intro: Str, table: view(), children: view()) {
  <div class="workbench">
    <section class="table" aria-label="Picture">table()</section>
    <section class="controls" aria-label={title}>
      <hgroup><h2>{title}</h2><p>{intro}</p></hgroup>
      children()
      if stages.next is some(stage) {
        <button class="next" on.click={go_on(stage)}>
          "Next: {stage.title}"<Icon name={icons.arrow_right}/>
        </button>
      }
    </section>
  </div>
}

// On a phone, the tabs and the picture are above the button that was pressed.
action go_on(stage: stages.Stage) {
  restart if running

  stages.open(stage)
  await next_draw()
  Window.focus_match(".stages [aria-selected=true]", 0)
}

// Holds a picture at the largest size that fits the table.
pub view Print(picture: Picture, caption: Str, children: view()) {
  <figure class="print" style.--aspect={F64(picture.width) / F64(picture.height())}>
    children()
    <figcaption>{caption}</figcaption>
  </figure>
}

// The stages share this, so that one spot can be followed through them all.
var zoom = Zoom.new()

pub view ZoomablePrint(picture: Picture, label: Str, caption: Str) {
  <Print picture={picture} caption={caption}>
    <Zoomable label="{label}, to zoom" zoom={edit @zoom}>
      <Canvas picture={picture} label={label}/>
    </Zoomable>
  </Print>
}

pub view Chip(color: Rgb) {
  <span class="color-chip" style.background-color={css(color)}></span>
}

pub view ColorCode(color: Rgb) {
  <span class="color-code"><Chip color={color}/><code>{hex(color)}</code></span>
}

pub view ColorField(color: Rgb, on.pick: Rgb, ...input) {
  <input
    type="color"
    value={hex(color)}
    on.input={if colors.parse(value) is some(picked) { on.pick(from_css(picked)) }}
    ...
  />
}

// Chooses which of a stage's pictures is on the table.
pub view PictureChoice<T: Equal + Copy + Owned>(choices: [(T, Text)], edit shown: T) {
  <div class="segmented" role="group" aria-label="Picture to show">
    for i, (choice, title) in choices key i {
      <button aria-pressed={@shown == choice} on.click={@shown = choice}>{title}</button>
    }
  </div>
}

pub view Slider(label: Str, reading: Str, hint: Str, children: view()) {
  <label class="slider">
    <span>{label}</span>
    <output>{reading}</output>
    children()
    <small>{hint}</small>
  </label>
}
