// The stage that shows where lighter inks spread under darker ones.
import ../pictures
import ../rules/measures
import ../studio
import ./parts { PictureChoice, Slider, Workbench, ZoomablePrint }

table Shown | caption: Str {
  after     | "The print with its overlaps, perfectly aligned."
  before    | "The print with no overlaps."
  changes   | "The overlaps are marked in red."
}

pub view OverlapStage() {
  var shown = Shown.after
  live cell_size = studio.job.settings.cell_size
  live showing = measures.dots_showing_through(studio.plan)
  live picture = match @shown {
    :after => studio.plan.preview()
    :before => studio.plan.separation.cleaned_picture()
    :changes => pictures.of_overlaps(studio.plan)
  }

  <Workbench
    title="Tuck light under dark"
    intro="Where two inks meet, the lighter one spreads a little way under the darker. Then a screen can slip without leaving a line of paper. No ink spreads onto bare paper."
  >
    view table() {
      <ZoomablePrint picture={@picture} label="Overlapped print" caption={@shown.caption}/>
    }
    <PictureChoice
      choices={[(Shown.after, "After"), (Shown.before, "Before"), (Shown.changes, "Changes")]}
      shown={edit @shown}
    />
    <OverlapSlider/>
    <dl class="stats">
      <div>
        <dt>"Overlaps"</dt>
        <dd>{measures.area(measures.dots_overlapped(studio.plan), @cell_size)}</dd>
      </div>
      <div><dt>"Showing through"</dt><dd>{measures.area(@showing, @cell_size)}</dd></div>
    </dl>
    if @showing > 0 {
      <p class="hint">
        "Under a clear ink, an overlap shows as a fine outline. A narrower border or a more opaque ink hides it better."
      </p>
    }
  </Workbench>
}

pub view OverlapSlider() {
  settings = studio.job.settings

  <Slider
    label="Border width"
    reading={measures.length(settings.overlap, settings.cell_size)}
    hint="How far the overlaps reach, which is how far a screen may slip."
  >
    <input
      type="range"
      aria-label="Border width"
      min="0"
      max="3"
      value={settings.overlap}
      on.input={studio.adjust("overlap", job => job.settings.overlap = value)}
    />
  </Slider>
}
