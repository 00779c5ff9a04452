// What Match and Print say of the plan's troubles.
import ../rules/troubles { Troubles }
import ../studio

pub view Verdict() {
  troubles = studio.troubles
  colors = studio.plan.separation.matches.size.with_noun("color", "colors")
  screens = studio.screen_count.with_noun("screen", "screens")
    + if studio.plan.varnish.is_printed() { ", counting the varnish" } else { "" }

  <p
    role="status"
    class="alert"
    class.warning={troubles.need_a_warning()}
    class.success={troubles.is_empty()}
  >
    if studio.plan.separation.matches.is_empty() {
      "There's nothing to match until you paint something."
    } else if troubles.is_empty() {
      "Everything is matched: {colors} from {screens}."
    } else if troubles.unmatched.is_empty() {
      "Nothing is unmatched: {colors} from {screens}."
    } else {
      "{troubles.unmatched.size} of {colors} can't be matched with {screens}. The nearest mix is printed instead."
    }
    if describe_off_by_choice(troubles) is some(sentence) { " {sentence}" }
    if describe_lost(troubles) is some(sentence) { " {sentence}" }
  </p>
}

pub view PrintWarnings() {
  troubles = studio.troubles

  if describe_unmatched(troubles) is some(sentence) { <p class="alert warning">{sentence}</p> }
  if describe_lost(troubles) is some(sentence) { <p class="alert warning">{sentence}</p> }
  if describe_off_by_choice(troubles) is some(sentence) { <p class="alert">{sentence}</p> }
}

fn describe_unmatched(troubles: Troubles) -> Text? {
  if troubles.unmatched.is_empty() { return none }
  colors = troubles.unmatched.size.with_noun("color", "colors")
  "{colors} won't print as painted. The Match stage has the details."
}

fn describe_off_by_choice(troubles: Troubles) -> Text? {
  if troubles.off_by_choice.is_empty() { return none }
  colors_are = troubles.off_by_choice.size.with_noun("pinned color is", "pinned colors are")
  "{colors_are} beyond the tolerance, by your choice."
}

fn describe_lost(troubles: Troubles) -> Text? {
  if troubles.lost_count() == 0 { return none }
  colors = troubles.lost_count().with_noun("color", "colors")
  "{colors} won't be printed. The Detail stage says which."
}
