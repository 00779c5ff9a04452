// Overprint turns a small color design into one stencil for each ink.
import icons { Icon }
import widgets/shortcuts { Command }
import widgets/tabs
import widgets/toasts
import widgets/tooltips
import ./bringing
import ./easel
import ./rules/drawing { Tool }
import ./rules/job_file
import ./stages { Stage }
import ./studio
import ./views/design_stage { DesignStage }
import ./views/detail_stage { DetailStage }
import ./views/inks_stage { InksStage }
import ./views/match_stage { MatchStage }
import ./views/overlap_stage { OverlapStage }
import ./views/print_stage { PrintStage }
import ./views/slip_stage { SlipStage }

type Shortcut = undo | redo | tool(Tool)

const commands: List<Command<Shortcut>> = [
  Command { id: :undo, label: "Undo", keys: "mod+z" },
  Command { id: :redo, label: "Redo", keys: "mod+shift+z" },
  Command { id: :tool(:brush), label: "Brush", keys: "b" },
  Command { id: :tool(:box), label: "Box", keys: "x" },
  Command { id: :tool(:oval), label: "Oval", keys: "o" },
  Command { id: :tool(:fill), label: "Fill", keys: "f" },
]

view Page() {
  var listener = shortcuts.Listener()

  <div
    class="app"
    on.paste={paste(event)}
    on.keydown={if @listener.press(event, commands) is some(shortcut) { run(shortcut) }}
  >
    <Masthead/>
    <main>
      <tabs.Tabs
        id="stages"
        aria-label="Stages"
        class="stages"
        items={Stage.all}
        selected={stages.current}
        on.select={stages.open(value)}
      >
        view label(shown) {
          <b>{shown.title}</b>
          <small class.danger={shown == :matching and not studio.troubles.unmatched.is_empty()}>
            {stages.summary(shown)}
          </small>
        }
      </tabs.Tabs>
      <tabs.Panel id="stages">
        match stages.current {
          :design => <DesignStage/>
          :inks => <InksStage/>
          :matching => <MatchStage/>
          :detail => <DetailStage/>
          :overlap => <OverlapStage/>
          :slip => <SlipStage/>
          :print => <PrintStage/>
        }
      </tabs.Panel>
    </main>
    <toasts.ToastList/>
    <tooltips.Tooltips/>
  </div>
}

fn run(shortcut: Shortcut) {
  match shortcut {
    :undo if easel.is_drawing => easel.cancel()
    :undo => studio.undo_change()
    :redo => studio.redo_change()
    :tool(tool) => if stages.current == :design { easel.use_tool(tool) }
  }
}

fn paste(event: TextEvent) {
  if event.in_text_field or stages.current != :design { return }
  bringing.paste(event.text, event.files)
}

view Masthead() {
  <header class="masthead">
    <span class="logo" aria-hidden="true"><i></i><i></i><i></i></span>
    <h1>"Overprint"</h1>
    <p class="muted wide-only">"Turn a color design into as few screens as it needs"</p>
    <button
      class="ghost end"
      data-tip="Download the design, inks and settings"
      on.click={download_job()}
    >
      <Icon name={icons.download}/>"Save job"
    </button>
    <button
      class="ghost icon"
      aria-label="Undo"
      data-tip="Undo"
      data-tip-keys="Ctrl+Z"
      disabled={not studio.can_undo}
      on.click={studio.undo_change()}
    >
      <Icon name={icons.undo_2}/>
    </button>
    <button
      class="ghost icon"
      aria-label="Redo"
      data-tip="Redo"
      data-tip-keys="Ctrl+Shift+Z"
      disabled={not studio.can_redo}
      on.click={studio.redo_change()}
    >
      <Icon name={icons.redo_2}/>
    </button>
  </header>
}

fn download_job() {
  Files.download(
    Files.from_bytes("overprint-job.json", "application/json", job_file.encode(studio.job))
  )
}
