// Switching the varnish, and saying how it has fared within the screen limit.
import ../rules/choosing { most_screens }
import ../rules/varnish { Obstacle }
import ../studio

pub view VarnishSwitch() {
  <div class="varnish">
    <label class="inline">
      <input
        type="checkbox"
        role="switch"
        checked={studio.job.settings.wants_varnish}
        on.change={studio.change(job => job.settings.wants_varnish = checked)}
      />
      "Varnish"
    </label>
    <p class="hint">"A clear coat over all the ink. It counts toward the screen limit."</p>
  </div>
}

pub view VarnishNotice() {
  limit = studio.job.settings.screen_limit

  match studio.plan.varnish {
    :absent | :on_a_free_screen => {}
    :on_an_inks_screen => <p class="alert warning varnish-notice">
      "The inks filled the limit of {limit}, so they were chosen again to leave the varnish a screen."
      if limit < most_screens { " A higher limit gives them more room." }
    </p>
    :set_aside(obstacle) => <p class="alert warning varnish-notice">
      "The varnish is set aside, since {explain(obstacle, limit)}."
    </p>
  }
}

fn explain(obstacle: Obstacle, limit: Int) -> Text {
  match obstacle {
    :limit_of_one => "the ink needs the only screen that the limit allows"
    :pins_fill_the_limit => "the pinned inks fill the limit of {limit}"
    :nothing_would_print => "the inks fill the limit of {limit}, and fewer would print nothing"
  }
}
