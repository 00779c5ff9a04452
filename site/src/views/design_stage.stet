// The first stage, where the design is painted or brought in.
import icons { Icon }
import uploads
import widgets/dialog
import widgets/menus
import ../bringing
import ../rules/design { Side, longest_side }
import ../rules/grid_text
import ../samples { Sample }
import ../studio
import ./painting { Palette, Surface, Tools }
import ./parts { Workbench }

pub view DesignStage() {
  <Workbench
    title="Paint or paste a design"
    intro="Use any colors you like, and protect the paper that has to stay bare. The next stages work out how to print it."
  >
    view table() {
      <uploads.DropZone on.files={bringing.open_file(value)}>
        <div on.paste={paste(event)}><Surface/></div>
      </uploads.DropZone>
    }
    <Sources/>
    <Tools/>
    <Palette/>
    <SizeForm key={"{studio.job.design.width} {studio.job.design.height()}"}/>
  </Workbench>
}

// The drop zone would take a paste's picture, without looking at its text.
fn paste(event: TextEvent) {
  event.stop_propagation()
  bringing.paste(event.text, event.files)
}

view Sources() {
  var is_editing_text = false

  <div class="row">
    <menus.Menu>
      view label() { "New" <Icon name={icons.chevron_down}/> }
      <menus.MenuItem on.click={bringing.clear()}>"Blank paper"</menus.MenuItem>
      for sample in Sample.all {
        <menus.MenuItem on.click={bringing.open_sample(sample)}>{sample.title}</menus.MenuItem>
      }
    </menus.Menu>
    <button on.click={@is_editing_text = true}>
      <Icon name={icons.clipboard_paste}/>"Paste a grid"
    </button>
    <uploads.FileButton
      multiple={false}
      data-tip="A picture, a text grid or a saved job"
      on.files={bringing.open_file(value)}
    >
      <Icon name={icons.image_up}/>"Open"
    </uploads.FileButton>
  </div>
  if @is_editing_text { <GridDialog on.close={@is_editing_text = false}/> }
}

const example_grid = """
  r = tomato
  b = #52b4d8
  .rr.rr.
  rrrrr!r
  .rrrrr.
  bbrrrbb
  bbbrbbb
  """

view GridDialog(on.close) {
  var text = ""
  var problem: Text? = none

  fn submit() {
    bringing.use_grid(@text) catch unreadable {
      @problem = unreadable.explain()
      return
    }

    on.close()
  }

  <dialog.AlertDialog aria-label="Paste a grid" class="grid-dialog" on.close={on.close()}>
    <form on.submit={submit()}>
      <h2>"Paste a grid"</h2>
      <label>
        "Color grid"
        <textarea
          autofocus
          spellcheck="false"
          wrap="off"
          placeholder={example_grid}
          value={edit @text}
          on.input={@problem = none}
        ></textarea>
        <small>
          "Put a row on each line, with spaces, tabs or commas between colors such as #ff7596 or teal. A dot is paper, and ! is protected paper. If you name colors by letters first, rows need no spaces."
        </small>
      </label>
      if @problem is some(message) { <p class="alert danger" role="alert">{message}</p> }
      <footer>
        <button class="primary">"Use this grid"</button>
        <button type="button" on.click={on.close()}>"Cancel"</button>
        <button
          type="button"
          class="ghost"
          on.click={(@text, @problem) = (grid_text.write(studio.job.design), none)}
        >
          "Fill in my design"
        </button>
      </footer>
    </form>
  </dialog.AlertDialog>
}

view SizeForm() {
  var width: Int? = studio.job.design.width
  var height: Int? = studio.job.design.height()
  live size = sides(@width, @height)

  fn resize() {
    (across, down) = @size else return
    studio.change(job => job.design = design.resized(job.design, across, down))
  }

  <form class="size" on.submit={resize()}>
    <label>"Cells across" <input inputmode="numeric" value={edit @width}/></label>
    <label>"Cells down" <input inputmode="numeric" value={edit @height}/></label>
    <button disabled={@size is none}>"Resize"</button>
    <small class={if @size is none { "danger" } else { "muted" }}>
      if @size is none {
        "Each side has to be from 1 to {longest_side}."
      } else {
        "Cells are added or trimmed on the right and at the bottom."
      }
    </small>
  </form>
}

fn sides(width: Int?, height: Int?) -> (Side, Side)? {
  (try Side.of(try width), try Side.of(try height))
}
