// The last stage, with the sheets to print and the order to use them in.
import icons { Icon }
import ../pictures
import ../rules/stencil { Sheet }
import ../studio
import ./canvas { Canvas }
import ./parts { Chip, Slider, Workbench }
import ./pins { PinsSetAside }
import ./varnishing { VarnishNotice, VarnishSwitch }
import ./verdict { PrintWarnings }

pub view PrintStage() {
  live sheets = stencil.sheets(studio.plan)

  <Workbench
    title="Print the stencils"
    intro="Black is where ink passes. Print at 100%, check the 20 mm ruler, and line each screen up by its five marks."
  >
    view table() {
      if @sheets.is_empty() {
        <p class="empty">
          "There's nothing to print. Paint a design, and list an ink that suits it."
        </p>
      } else {
        <div class="sheets">
          for sheet in @sheets { <SheetPicture sheet={sheet}/> }
        </div>
      }
    }
    <PrintSize/>
    <VarnishSwitch/>
    <VarnishNotice/>
    <PrintWarnings/>
    <PinsSetAside/>
    <button class="primary" disabled={@sheets.is_empty()} on.click={Window.print()}>
      <Icon name={icons.printer}/>"Print {@sheets.size.with_noun("sheet", "sheets")}"
    </button>
    <ol class="steps" aria-label="Order of printing">
      for sheet in @sheets { <Step sheet={sheet}/> }
    </ol>
  </Workbench>
}

view PrintSize() {
  layout = stencil.layout_of(studio.plan)
  cell_size = studio.job.settings.cell_size

  <Slider
    label="Size"
    reading="{layout.design_width} × {layout.design_height} mm"
    hint="Each cell is {cell_size} mm. The finest detail and the border width grow with it."
  >
    <input
      type="range"
      aria-label="Size"
      min="1"
      max="8"
      value={cell_size}
      on.input={studio.adjust("cell size", job => job.settings.cell_size = value)}
    />
  </Slider>
  if not layout.fits_a_page() {
    <p class="alert warning">
      "With its marks, each sheet is {layout.width} × {layout.height} mm, which won't fit A4 or Letter. Use larger paper, or a smaller size."
    </p>
  }
}

view SheetPicture(sheet: Sheet) {
  layout = sheet.layout

  <svg
    role="img"
    aria-label={sheet.label}
    width="{layout.width}mm"
    height="{layout.height}mm"
    viewBox="0 0 {layout.width} {layout.height}"
    font-family="sans-serif"
    font-size="3"
  >
    <path class="shapes" d={sheet.shapes()}/>
    <path class="marks" d={sheet.marks} fill="none" stroke="black" stroke-width="0.3"/>
    <text x={layout.label_x()} y={layout.label_y()}>{sheet.label}</text>
    <text x={layout.ruler_middle()} y={layout.label_y()} text-anchor="middle">
      {stencil.ruler_label}
    </text>
  </svg>
}

view Step(sheet: Sheet) {
  <li>
    match sheet.purpose {
      :ink(screen) => {
        <Canvas
          picture={pictures.of_progress(studio.plan, screen.position)}
          label="The print after screen {screen.number}"
        />
        <div>
          <b class="ink"><Chip color={screen.ink.color}/>"{screen.number}. {screen.ink.title()}"</b>
          <small>
            if screen.number == studio.screen_count {
              "This finishes the print."
            } else {
              "Print it, and let it dry."
            }
          </small>
        </div>
      }
      :varnish => {
        <Canvas picture={pictures.of_varnish(studio.plan)} label="Where the varnish goes"/>
        <div>
          <b>"{studio.screen_count}. Varnish"</b>
          <small>"This finishes the print."</small>
        </div>
      }
      :mask => {
        <Canvas
          picture={pictures.of_mask(studio.job.design, studio.job.paper)}
          label="The masked paper"
        />
        <div>
          <b>"Paper mask"</b>
          <small>
            "Cut out the black shapes, and tack them to the paper. Then no slip can ink them."
          </small>
        </div>
      }
    }
    <button
      class="ghost icon"
      aria-label="Download {sheet.file_name}"
      data-tip="Download as SVG"
      on.click={download(sheet)}
    >
      <Icon name={icons.download}/>
    </button>
  </li>
}

fn download(sheet: Sheet) {
  Files.download(Files.from_bytes(sheet.file_name, "image/svg+xml", sheet.svg()))
}
