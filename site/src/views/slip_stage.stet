// The stage where screens are put out of line on purpose, to see what the overlaps forgive.
import icons { Icon }
import ../pictures
import ../rules/measures
import ../rules/overlap
import ../rules/plan { Screen }
import ../rules/press { Offset, Slip }
import ../studio
import ../trial
import ./overlap_stage { OverlapSlider }
import ./parts { Chip, Workbench, ZoomablePrint }

pub view SlipStage() {
  var marks_gaps = false
  live plain_film = overlap.spread(studio.plan.separation.cleaned, 0)
  live plain = pictures.of_trial(studio.plan, @plain_film, trial.slips, @marks_gaps)
  live overlapped = pictures.of_trial(studio.plan, studio.plan.film, trial.slips, @marks_gaps)
  live on_mask = press.dots_on_mask(studio.plan, trial.slips)

  <Workbench
    title="Try a careless print"
    intro="Slip the screens on purpose, and see where paper shows between the inks. This doesn't change the stencils."
  >
    view table() {
      <div class="side-by-side">
        <ZoomablePrint
          picture={@plain.picture}
          label="Slipped print without overlaps"
          caption="Without overlaps"
        />
        <ZoomablePrint
          picture={@overlapped.picture}
          label="Slipped print with overlaps"
          caption="With overlaps"
        />
      </div>
    }
    <div class="row">
      <button class="primary" disabled={studio.screens.is_empty()} on.click={trial.shake()}>
        <Icon name={icons.shuffle}/>"Shake"
      </button>
      <button disabled={trial.slipped == 0} on.click={trial.line_up()}>"Line up"</button>
      <label class="inline end">
        <input type="checkbox" role="switch" checked={edit @marks_gaps}/>"Mark gaps"
      </label>
    </div>
    <dl class="stats">
      <div><dt>"Gaps without overlaps"</dt><dd>{area(@plain.gaps)}</dd></div>
      <div><dt>"Gaps with overlaps"</dt><dd>{area(@overlapped.gaps)}</dd></div>
    </dl>
    if studio.screens.is_empty() { <p class="empty">"There are no screens to slip yet."</p> }
    <div class="slips">
      for screen in studio.screens { <SlipRow screen={screen}/> }
    </div>
    <OverlapSlider/>
    if @on_mask > 0 {
      <p class="alert">
        "{area(@on_mask)} of ink slips toward protected paper. The paper mask, which prints with the stencils, keeps it off."
      </p>
    }
  </Workbench>
}

fn area(dots: Int) -> Text { measures.area(dots, studio.job.settings.cell_size) }

view SlipRow(screen: Screen) {
  slip = trial.slips[screen.position]
  title = screen.ink.title()

  <div>
    <span class="ink"><Chip color={screen.ink.color}/>{title}</span>
    <OffsetField
      label="Slip {title} across"
      offset={slip.x}
      arrows={("←", "↔", "→")}
      on.move={trial.set_slip(screen.ink.id, Slip { ..slip, x: value })}
    />
    <OffsetField
      label="Slip {title} down"
      offset={slip.y}
      arrows={("↑", "↕", "↓")}
      on.move={trial.set_slip(screen.ink.id, Slip { ..slip, y: value })}
    />
  </div>
}

view OffsetField(label: Str, offset: Offset, arrows: (Str, Str, Str), on.move: Offset) {
  (back, still, forward) = arrows
  arrow = if offset < 0 { back } else if offset > 0 { forward } else { still }
  reading = "{arrow} {measures.length(offset.abs(), studio.job.settings.cell_size)}"

  <div class="offset">
    <input
      type="range"
      aria-label={label}
      aria-valuetext={reading}
      min={-press.furthest_slip}
      max={press.furthest_slip}
      value={offset}
      on.input={on.move(value)}
    />
    <small>{reading}</small>
  </div>
}
