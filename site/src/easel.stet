// The painting tools, and the stroke that's under way. A stroke only joins the job when it ends, so
// it's one step to undo, and it can be called off.
import ./rules/color { Rgb }
import ./rules/drawing { BrushSize, Mark, Stroke, Tool }
import ./rules/grid { Point }
import ./studio

pub table Medium | title: Str {
  paint          | "Paint"
  erase          | "Erase"
  protect        | "Protect"
  unprotect      | "Unprotect"
}

pub var tool = Tool.brush
pub var medium = Medium.paint
pub var color: Rgb = 0xfdd530
pub var size: BrushSize = 2
var stroke: Stroke? = none

pub live is_drawing = @stroke is not none
pub live design = @stroke?.applied_to(studio.job.design) else studio.job.design

pub fn use_tool(chosen: Tool) { @tool = chosen }

pub fn use_medium(chosen: Medium) { @medium = chosen }

pub fn use_size(chosen: BrushSize) { @size = chosen }

pub fn use_color(chosen: Rgb) { (@color, @medium) = (chosen, :paint) }

pub fn begin(at: Point) {
  mark: Mark = match @medium {
    :paint => :paint(@color)
    :erase => :erase
    :protect => :protect
    :unprotect => :unprotect
  }

  @stroke = Stroke { tool: @tool, mark, size: @size, path: [at] }
}

pub fn move_to(at: Point) {
  if @stroke is some(stroke) and stroke.path.last() != at {
    @stroke = Stroke { ..stroke, path: stroke.path + [at] }
  }
}

pub fn finish() {
  finished = replace(edit @stroke, none) else return
  studio.change(job => job.design = finished.applied_to(job.design))
}

pub fn cancel() { @stroke = none }
