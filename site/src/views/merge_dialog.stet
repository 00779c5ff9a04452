// Asks which colors to merge, and into which.
import fields
import extra/data_table
import widgets/dialog
import ../rules/color { Rgb }
import ../rules/design
import ../studio
import ./parts { ColorCode }

data Candidate { code: Text, shade: Rgb, cells: Int }
Candidate is fields.Fields

// `first` starts out ticked. The colors most like it are listed first, since a soft edge is made of
// such shades.
pub view MergeDialog(first: Rgb, on.close) {
  var chosen: Rgb? = none
  live candidates = design.swatches(studio.plan.artwork.merged)
    .sorted_by(it => (it.color != first, color.difference(first, it.color)))
    .map(it => Candidate { code: color.hex(it.color), shade: it.color, cells: it.cells })
  live columns = [
    data_table.column("code", "Color", sortable: false),
    data_table.column("cells", "Cells", numeric: true, searchable: false),
    data_table.column("into", "Into", sortable: false, has_data: false),
  ]
  live table = data_table.table(@candidates, it => it.code, @columns, selectable: true)

  // Another tab may have changed the design since these were picked.
  live target = @candidates.first_where(it => it.shade == @chosen)?.shade
  live ticked = @candidates.filter(it => @table.selected.has(it.code) and it.shade != @target)

  task tick_the_first { @table.toggle_row(color.hex(first), false) }

  fn submit() {
    into = @target else return
    colors = Set.of(@ticked.map(it => it.shade))
    studio.change(job => job.overrides.merge(colors, into))
    on.close()

    // The row that opened this may be gone.
    Window.focus("overrule-{into}")
  }

  <dialog.Dialog aria-label="Merge colors" class="merge-dialog" on.close={on.close()}>
    <form on.submit={submit()}>
      <h2>"Merge colors"</h2>
      <p>"Tick the colors to merge, and choose the one that they'll count as."</p>
      <data_table.Table table={@table} label="The design's colors" cards={false} class="candidates">
        view cell(candidate, field) {
          match field {
            "code" => <ColorCode color={candidate.shade}/>
            "cells" => "{candidate.cells.with_commas()}"
            else => <input
              type="radio"
              name="into"
              aria-label="Merge into {candidate.code}"
              checked={@target == candidate.shade}
              on.change={@chosen = candidate.shade}
            />
          }
        }
      </data_table.Table>
      if @table.page_count > 1 { <data_table.Footer table={@table}/> }
      <footer>
        <button class="primary" disabled={@target is none or @ticked.is_empty()}>
          "Merge {@ticked.size.with_noun("color", "colors")}"
          if @target is some(into) { " into {color.hex(into)}" }
        </button>
        <button type="button" on.click={on.close()}>"Cancel"</button>
      </footer>
    </form>
  </dialog.Dialog>
}
