// The stage that shows which details are too fine to print.
import ../pictures
import ../rules/color { Rgb }
import ../rules/measures
import ../studio
import ./parts { Chip, PictureChoice, Slider, Workbench, ZoomablePrint }

table Shown | caption: Str {
  after     | "The print, with its finest details removed."
  before    | "The print, with all of its details."
  changes   | "The cells that were changed are marked in red."
  lines     | "Cells added to the line color are red, and those with no room are blue."
}

pub view DetailStage() {
  var shown = Shown.after
  live settings = studio.job.settings
  live has_line = studio.job.overrides.line is not none
  live freed =
    studio.plan.separation.inks.filter(ink => not studio.screens.any(it => it.ink == ink))
  live picture = match @shown {
    :after => studio.plan.separation.cleaned_picture()
    :before => studio.plan.separation.matched_picture()
    :changes => pictures.of_cleaning(studio.plan)
    :lines => pictures.of_thickening(studio.plan)
  }

  task leave_the_lines {
    run while not @has_line and @shown == :lines

    @shown = :after
  }

  <Workbench
    title="Remove fine details"
    intro="Specks and hairlines clog a screen, or wash out of it. Each one that's too fine is merged into a neighbor. Your design itself isn't changed."
  >
    view table() {
      <ZoomablePrint picture={@picture} label="Cleaned print" caption={@shown.caption}/>
    }
    <PictureChoice choices={pictures_on_offer(@has_line)} shown={edit @shown}/>
    <Slider
      label="Finest detail"
      reading="{@settings.finest.with_noun("cell", "cells")}, {@settings.finest * @settings.cell_size} mm"
      hint="A detail is kept if a square this wide fits inside it. One cell keeps everything."
    >
      <input
        type="range"
        aria-label="Finest detail"
        min="1"
        max="4"
        value={@settings.finest}
        on.input={studio.adjust("finest", job => job.settings.finest = value)}
      />
    </Slider>
    <dl class="stats">
      <div>
        <dt>"Cells changed"</dt><dd>{measures.cells_cleaned(studio.plan).with_commas()}</dd>
      </div>
      <div><dt>"Colors lost"</dt><dd>"{studio.troubles.cleaned_away.size}"</dd></div>
      if @has_line {
        <div>
          <dt>"Line cells added"</dt><dd>{measures.cells_added(studio.plan).with_commas()}</dd>
        </div>
        <div>
          <dt>"Line cells with no room"</dt>
          <dd>{measures.cells_with_no_room(studio.plan).with_commas()}</dd>
        </div>
      }
    </dl>
    <LostColors shades={studio.troubles.covered}>
      "These colors are covered by the line color, so they won't be printed:"
    </LostColors>
    <LostColors shades={studio.troubles.cleaned_away}>
      "These colors were only in fine details, so they won't be printed:"
    </LostColors>
    for i, ink in @freed key i {
      <p class="alert">
        "{ink.title()} has nothing left to print, so it needs no screen."
        if studio.plan.pins.held.any((_, ids) => ids.has(ink.id)) {
          " It's pinned, so it keeps its place in the limit."
        }
      </p>
    }
  </Workbench>
}

fn pictures_on_offer(has_line: Bool) -> List<(Shown, Text)> {
  var offered: List<(Shown, Text)> = [(:after, "After"), (:before, "Before"), (:changes, "Changes")]
  if has_line { offered.push((:lines, "Lines")) }
  offered
}

view LostColors(shades: [Rgb], children: view()) {
  if not shades.is_empty() {
    <div class="alert warning">
      <p>children()</p>
      <ul class="lost">
        for shade in shades {
          <li><Chip color={shade}/><code>{color.hex(shade)}</code></li>
        }
      </ul>
    </div>
  }
}
