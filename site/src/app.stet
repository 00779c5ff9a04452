// Overprint turns a small color design into one stencil for each ink.
import icons { Icon }
import widgets/tabs
import widgets/toasts
import widgets/tooltips
import ./bringing
import ./rules/design
import ./rules/job_file
import ./rules/measures
import ./studio
import ./trial
import ./views/design_stage { DesignStage }
import ./views/detail_stage { DetailStage }
import ./views/inks_stage { InksStage }
import ./views/match_stage { MatchStage }
import ./views/overlap_stage { OverlapStage }
import ./views/print_stage { PrintStage }
import ./views/slip_stage { SlipStage }

table Stage | title: Str {
  design    | "Design"
  inks      | "Inks"
  matching  | "Match"
  detail    | "Detail"
  overlap   | "Overlap"
  slip      | "Misalign"
  print     | "Print"
}

var stage = Stage.design

view Page() {
  <div class="app" on.paste={paste(event)}>
    <Masthead/>
    <main>
      <tabs.Tabs
        id="stages"
        aria-label="Stages"
        class="stages"
        items={Stage.all}
        selected={@stage}
        on.select={@stage = value}
      >
        view label(shown) {
          <b>{shown.title}</b>
          <small class.danger={shown == :matching and not studio.misses.is_empty()}>
            {summary(shown)}
          </small>
        }
      </tabs.Tabs>
      <tabs.Panel id="stages">
        match @stage {
          :design => <DesignStage/>
          :inks => <InksStage/>
          :matching => <MatchStage/>
          :detail => <DetailStage/>
          :overlap => <OverlapStage/>
          :slip => <SlipStage/>
          :print => <PrintStage/>
        }
      </tabs.Panel>
    </main>
    <toasts.ToastList/>
    <tooltips.Tooltips/>
  </div>
}

fn paste(event: TextEvent) {
  if event.in_text_field or @stage != :design { return }
  if event.files.is_empty() {
    bringing.paste_grid(event.text)
  } else {
    bringing.open_file(event.files)
  }
}

view Masthead() {
  <header class="masthead">
    <span class="logo" aria-hidden="true"><i></i><i></i><i></i></span>
    <h1>"Overprint"</h1>
    <p class="muted wide-only">"Turn a color design into as few screens as it needs"</p>
    <button
      class="ghost end"
      data-tip="Download the design, inks and settings"
      on.click={download_job()}
    >
      <Icon name={icons.download}/>"Save job"
    </button>
    <button
      class="ghost icon"
      aria-label="Undo"
      data-tip="Undo"
      disabled={not studio.can_undo}
      on.click={studio.undo_change()}
    >
      <Icon name={icons.undo_2}/>
    </button>
    <button
      class="ghost icon"
      aria-label="Redo"
      data-tip="Redo"
      disabled={not studio.can_redo}
      on.click={studio.redo_change()}
    >
      <Icon name={icons.redo_2}/>
    </button>
  </header>
}

fn download_job() {
  Files.download(
    Files.from_bytes("overprint-job.json", "application/json", job_file.encode(studio.job))
  )
}

// How a stage has turned out, in a few words for its tab.
fn summary(shown: Stage) -> Text {
  match shown {
    :design => design.swatches(studio.job.design).size.with_noun("color", "colors")
    :inks => "{studio.job.inks.count(ink => ink.is_in_stock)} in stock"
    :matching if studio.misses.is_empty() => "All matched"
    :matching => "{studio.misses.size.with_noun("color", "colors")} unmatched"
    :detail => "{measures.cells_cleaned(studio.plan).with_noun("cell", "cells")} changed"
    :overlap => measures.length(studio.job.settings.overlap, studio.job.settings.cell_size)
    :slip if trial.slipped == 0 => "In line"
    :slip => "{trial.slipped} slipped"
    :print => studio.screens.size.with_noun("screen", "screens")
  }
}
