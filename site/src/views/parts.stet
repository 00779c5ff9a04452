// Small pieces that several stages use.
import colors
import ../rules/color { Rgb, from_css, hex }
import ../rules/plan { Picture }

// A stage has its picture on a table, and its controls beside that.
pub view Workbench(title: Str, intro: Str, table: view(), children: view()) {
  <div class="workbench">
    <section class="table" aria-label="Picture">table()</section>
    <section class="controls" aria-label={title}>
      <hgroup><h2>{title}</h2><p>{intro}</p></hgroup>
      children()
    </section>
  </div>
}

// Holds a picture at the largest size that fits the table.
pub view Print(picture: Picture, caption: Str, children: view()) {
  <figure class="print" style.--aspect={F64(picture.width) / F64(picture.height())}>
    children()
    <figcaption>{caption}</figcaption>
  </figure>
}

pub view ColorField(color: Rgb, on.pick: Rgb, ...input) {
  <input
    type="color"
    value={hex(color)}
    on.input={if colors.parse(value) is some(picked) { on.pick(from_css(picked)) }}
    ...
  />
}
