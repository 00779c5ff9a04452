// The stage that shows how each color will be printed, and which ones can't be.
import ../pictures
import ../rules/color { percent }
import ../rules/ladder { Rung }
import ../rules/separation { Picture }
import ../studio
import ./canvas { Canvas }
import ./detail_stage { describe_lost }
import ./parts { PictureChoice, Slider, Workbench, ZoomablePrint }
import ./pins { PinsSetAside }
import ./recipes { Recipes }
import ./varnishing { VarnishNotice }

type Shown = print | design | misses

pub view MatchStage() {
  var shown = Shown.print
  live picture = picture_for(@shown)
  live rungs = ladder.rungs(studio.job)
  live tolerance = studio.job.settings.tolerance

  <Workbench
    title="Match colors to inks"
    intro="Two inks printed over each other make a third color for free. The plan takes the fewest screens that match, up to your limit."
  >
    view table() {
      <ZoomablePrint picture={@picture} label="Matched print" caption={caption_for(@shown)}/>
    }
    <PictureChoice
      choices={[
        (Shown.print, "As matched"),
        (Shown.design, "As painted"),
        (Shown.misses, "Unmatched"),
      ]}
      shown={edit @shown}
    />
    <div>
      <h3>"Screen limit"</h3>
      <div class="ladder" role="group" aria-label="Screen limit">
        for rung in @rungs { <RungButton rung={rung}/> }
      </div>
    </div>
    <Slider
      label="Tolerance"
      reading={percent(@tolerance)}
      hint="How far off a color may be. Black to white is 100%."
    >
      <input
        type="range"
        aria-label="Tolerance"
        min="10"
        max="200"
        step="5"
        value={@tolerance}
        on.input={studio.adjust("tolerance", job => job.settings.tolerance = value)}
      />
    </Slider>
    <Verdict/>
    <VarnishNotice/>
    <PinsSetAside/>
    <Recipes rungs={@rungs}/>
  </Workbench>
}

fn picture_for(shown: Shown) -> Picture {
  match shown {
    :print => studio.plan.separation.matched_picture()
    :design => pictures.of_design(studio.job.design, studio.job.paper)
    :misses => pictures.of_misses(studio.plan)
  }
}

table caption_for(shown: Shown) -> Str {
  :print  => "The nearest that these screens come to your design."
  :design => "Your design, as you painted it."
  :misses => "Cells whose color can't be matched are marked in red."
}

view RungButton(rung: Rung) {
  outcome: Text = if rung.screens < rung.limit {
    "Uses {rung.screens}"
  } else if not rung.unmatched.is_empty() {
    "{rung.unmatched.size} off"
  } else if not rung.off_by_choice.is_empty() {
    "As pinned"
  } else {
    "Matched"
  }

  <button
    class="plain"
    aria-label="At most {rung.limit.with_noun("screen", "screens")}: {outcome}"
    aria-pressed={studio.job.settings.screen_limit == rung.limit}
    on.click={studio.change(job => job.settings.screen_limit = rung.limit)}
  >
    <Canvas picture={rung.picture} label="With a limit of {rung.limit}"/>
    <b>{rung.limit}</b>
    <small>{outcome}</small>
  </button>
}

view Verdict() {
  colors = studio.plan.separation.matches.size.with_noun("color", "colors")
  screens = studio.screen_count.with_noun("screen", "screens")
    + if studio.plan.varnish.is_printed() { ", counting the varnish" } else { "" }
  by_choice = studio.off_by_choice.size
  is_warning = not studio.misses.is_empty() or studio.lost_count > 0
  is_all_matched = not is_warning and by_choice == 0

  <p role="status" class="alert" class.warning={is_warning} class.success={is_all_matched}>
    if studio.plan.separation.matches.is_empty() {
      "There's nothing to match until you paint something."
    } else if is_all_matched {
      "Everything is matched: {colors} from {screens}."
    } else if studio.misses.is_empty() {
      "Nothing is unmatched: {colors} from {screens}."
    } else {
      "{studio.misses.size} of {colors} can't be matched with {screens}. The nearest mix is printed instead."
    }
    if by_choice > 0 { " {pins.describe_off_by_choice(by_choice)}" }
    if studio.lost_count > 0 { " {describe_lost(studio.lost_count)}" }
  </p>
}
