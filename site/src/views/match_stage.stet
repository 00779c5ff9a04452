// The stage that shows how each color will be printed, and which ones can't be.
import ../pictures
import ../rules/color { percent }
import ../rules/ladder { Rung }
import ../rules/separation { Picture }
import ../studio
import ./canvas { Canvas }
import ./parts { PictureChoice, Slider, Workbench, ZoomablePrint }
import ./pins { PinsSetAside }
import ./recipes { Recipes }
import ./varnishing { VarnishNotice }
import ./verdict { Verdict }

type Shown = print | design | unmatched

pub view MatchStage() {
  var shown = Shown.print
  live picture = picture_for(@shown)
  live rungs = ladder.rungs(studio.job)
  live tolerance = studio.job.settings.tolerance

  <Workbench
    title="Match colors to inks"
    intro="Two inks printed over each other make a third color for free. The plan takes the fewest screens that match, up to your limit."
  >
    view table() {
      <ZoomablePrint picture={@picture} label="Matched print" caption={caption_for(@shown)}/>
    }
    <PictureChoice
      choices={[
        (Shown.print, "As matched"),
        (Shown.design, "As painted"),
        (Shown.unmatched, "Unmatched"),
      ]}
      shown={edit @shown}
    />
    <div>
      <h3>"Screen limit"</h3>
      <div class="ladder" role="group" aria-label="Screen limit">
        for rung in @rungs { <RungButton rung={rung}/> }
      </div>
    </div>
    <Slider
      label="Tolerance"
      reading={percent(@tolerance)}
      hint="How far off a color may be. Black to white is 100%."
    >
      <input
        type="range"
        aria-label="Tolerance"
        min="10"
        max="200"
        step="5"
        value={@tolerance}
        on.input={studio.adjust("tolerance", job => job.settings.tolerance = value)}
      />
    </Slider>
    <Verdict/>
    <VarnishNotice/>
    <PinsSetAside/>
    <Recipes rungs={@rungs}/>
  </Workbench>
}

fn picture_for(shown: Shown) -> Picture {
  match shown {
    :print => studio.plan.separation.matched_picture()
    :design => pictures.of_design(studio.job.design, studio.job.paper)
    :unmatched => pictures.of_unmatched(studio.plan)
  }
}

table caption_for(shown: Shown) -> Str {
  :print     => "The nearest that these screens come to your design."
  :design    => "Your design, as you painted it."
  :unmatched => "Cells whose color can't be matched are marked in red."
}

view RungButton(rung: Rung) {
  outcome: Text = if rung.screens < rung.limit {
    "Uses {rung.screens}"
  } else if not rung.unmatched.is_empty() {
    "{rung.unmatched.size} off"
  } else if not rung.off_by_choice.is_empty() {
    "As pinned"
  } else {
    "Matched"
  }

  <button
    class="plain"
    aria-label="At most {rung.limit.with_noun("screen", "screens")}: {outcome}"
    aria-pressed={studio.job.settings.screen_limit == rung.limit}
    on.click={studio.change(job => job.settings.screen_limit = rung.limit)}
  >
    <Canvas picture={rung.picture} label="With a limit of {rung.limit}"/>
    <b>{rung.limit}</b>
    <small>{outcome}</small>
  </button>
}
