// The ways to bring in a design or a whole job. Each is one step of the history, so none asks
// first.
import browser
import widgets/toasts
import ./rules/color { hex, percent }
import ./rules/design { Design }
import ./rules/grid_text
import ./rules/job { Job }
import ./rules/job_file
import ./rules/overrides { Overrides }
import ./rules/reducing { Loss }
import ./rules/stencil
import ./samples { Sample }
import ./studio

pub fn open_sample(sample: Sample) {
  studio.change(job => {
    replace_design(edit job, sample.design())
    job.paper = sample.paper
  })
}

pub fn clear() {
  studio.change(job => {
    job.design = design.blank(job.design.width, job.design.height())
    job.overrides = Overrides()
  })
}

pub fn use_grid(text: Str) fails grid_text.Unreadable { use_design(grid_text.read(text)) }

// A spreadsheet puts a picture of the copied cells on the clipboard, beside their text.
pub fn paste(text: Str, files: List<File>) {
  if not files.is_empty() and not grid_text.is_meant_as_grid(text) { return open_file(files) }

  use_grid(text) catch problem {
    toasts.show("That isn't a color grid. {problem.explain()}", kind: :error)
  }
}

// Opens the first of the files that were chosen, dropped or pasted.
pub action open_file(files: List<File>) {
  queue if running

  file = files.first() else return
  if Files.content_type(file).starts_with("image/") {
    await open_picture(file)
  } else {
    await open_text(file)
  }
}

fn open_picture(file: File) {
  bitmap = await window.create_image_bitmap(file) catch _ {
    return refuse(file, "Try a PNG or a JPEG.")
  }

  (width, height) = reducing.size_for(bitmap.width, bitmap.height)
  pen = OffscreenCanvas(width, height).get_context("2d") else panic("no canvas")

  // Smoothing would invent new colors along every edge.
  pen.image_smoothing_enabled = false
  pen.draw_image(bitmap, 0, 0, width, height)
  bitmap.close()
  (brought, loss) =
    reducing.from_pixels(pen.get_image_data(0, 0, width, height).data.list(), width, height)
  use_design(brought, loss: loss)
}

// The largest job is far smaller than this, in bytes.
const largest_text = 1_000_000

fn open_text(file: File) {
  if Files.size(file) > largest_text {
    return refuse(file, "It's too large to be a color grid or a job.")
  }

  text = await Files.read_text(file) else return refuse(file, "It isn't a picture or text.")
  if not text.trim().starts_with("\{") {
    use_grid(text) catch problem { refuse(file, problem.explain()) }
    return
  }

  opened =
    job_file.decode(text)?.job() else return refuse(file, "It isn't a job that this page saved.")
  studio.change(job => job = opened)
  toasts.show("Opened the job, with its inks and settings.", kind: :success)
}

fn refuse(file: File, reason: Str) {
  toasts.show("{Files.name(file)} couldn't be opened. {reason}", kind: :error)
}

fn use_design(brought: Design, loss: Loss? = none) {
  studio.change(job => replace_design(edit job, brought))
  notice =
    "Brought in a design of {brought.width} × {brought.height()} cells, and sized it to fit a page."
  match loss {
    none => toasts.show(notice, kind: :success)

    // No stage can show this later, so it stays up for longer.
    some(lost) => toasts.show("{notice} {describe(lost)}", kind: :warning, duration: 20s)
  }
}

fn describe(loss: Loss) -> Text {
  Loss { colors_before, colors_left, worst } = loss
  "Its {colors_before.with_commas()} colors became {colors_left}. {hex(worst.color)} changed most, to {hex(worst.became)}, which is {percent(worst.difference())} off."
}

// A small grid gets large cells, and then a single cell is broad enough to print.
fn replace_design(edit job: Job, brought: Design) {
  job.design = brought
  job.overrides = Overrides()
  job.settings.cell_size = stencil.largest_cell(brought.width, brought.height())
  job.settings.finest = if job.settings.cell_size > 2 { 1 } else { 2 }
}
