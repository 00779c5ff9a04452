// The stage that shows which details are too fine to print.
import ../pictures
import ../rules/color
import ../rules/measures
import ../studio
import ./parts { Chip, PictureChoice, Slider, Workbench, ZoomablePrint }

table Shown | caption: Str {
  after     | "The print, with its finest details removed."
  before    | "The print, with all of its details."
  changes   | "The cells that were changed are marked in red."
}

pub view DetailStage() {
  var shown = Shown.after
  live settings = studio.job.settings
  live lost = measures.colors_lost(studio.plan)
  live freed = studio.plan.inks.filter(ink => not studio.screens.any(it => it.ink == ink))
  live picture = match @shown {
    :after => studio.plan.picture(studio.plan.cleaned)
    :before => studio.plan.picture(studio.plan.matched)
    :changes => pictures.of_cleaning(studio.plan)
  }

  <Workbench
    title="Remove fine details"
    intro="Specks and hairlines clog a screen, or wash out of it. Each one that's too fine is merged into a neighbor. Your design itself isn't changed."
  >
    view table() {
      <ZoomablePrint picture={@picture} label="Cleaned print" caption={@shown.caption}/>
    }
    <PictureChoice
      choices={[(Shown.after, "After"), (Shown.before, "Before"), (Shown.changes, "Changes")]}
      shown={edit @shown}
    />
    <Slider
      label="Finest detail"
      reading="{@settings.finest.with_noun("cell", "cells")}, {@settings.finest * @settings.cell_size} mm"
      hint="A detail is kept if a square this wide fits inside it. One cell keeps everything."
    >
      <input
        type="range"
        aria-label="Finest detail"
        min="1"
        max="4"
        value={@settings.finest}
        on.input={studio.adjust("finest", job => job.settings.finest = value)}
      />
    </Slider>
    <dl class="stats">
      <div>
        <dt>"Cells changed"</dt><dd>{measures.cells_cleaned(studio.plan).with_commas()}</dd>
      </div>
      <div><dt>"Colors lost"</dt><dd>"{@lost.size}"</dd></div>
    </dl>
    if not @lost.is_empty() {
      <div class="alert warning">
        <p>"These colors were only in fine details, so they won't be printed:"</p>
        <ul class="lost">
          for shade in @lost {
            <li><Chip color={shade}/><code>{color.hex(shade)}</code></li>
          }
        </ul>
      </div>
    }
    for i, ink in @freed key i {
      <p class="alert">"{ink.title()} has nothing left to print, so it needs no screen."</p>
    }
  </Workbench>
}
