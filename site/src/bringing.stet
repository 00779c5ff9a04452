// The ways to replace the design. Each is one step of the history, so none has to ask first.
import widgets/toasts
import ./rules/design { Design }
import ./rules/grid_text
import ./samples { Sample }
import ./studio

pub fn open_sample(sample: Sample) {
  studio.change(job => (job.design, job.paper) = (sample.design(), sample.paper))
}

pub fn clear() {
  studio.change(job => job.design = design.blank(job.design.width, job.design.height()))
}

pub fn use_grid(text: Str) fails grid_text.Unreadable { use_design(grid_text.read(text)) }

pub fn paste_grid(text: Str) {
  use_grid(text) catch problem {
    toasts.show("That isn't a color grid. {problem.explain()}", kind: :error)
  }
}

fn use_design(brought: Design) {
  studio.change(job => job.design = brought)
  toasts.show("Brought in a design of {brought.width} × {brought.height()} cells.", kind: :success)
}
