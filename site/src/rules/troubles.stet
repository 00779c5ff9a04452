// The colors of a plan that won't come out as they were painted. Every stage that warns of those
// goes by this.
import ./cleaning
import ./color { Rgb }
import ./matching { Match }
import ./plan { Plan }

// A color is lost if it's cleaned away or covered. One that's cleaned away may be unmatched too, or
// off by choice.
pub data Troubles {
  unmatched: List<Match>,
  off_by_choice: List<Match>,
  cleaned_away: List<Rgb>,  // Cleaning has changed every cell that had one of these.
  covered: List<Rgb>,       // The line color has grown over all of these.
}

pub fn Troubles.of(plan: Plan) -> Troubles {
  artwork = plan.artwork
  separation = plan.separation
  kept = cleaning.colors_kept(artwork.design, separation.matched, separation.cleaned)
  Troubles {
    unmatched: separation.unmatched(),
    off_by_choice: separation.off_by_choice(),
    cleaned_away: separation.matches.keys().filter(wanted => not kept.has(wanted)),
    covered: artwork.covered(),
  }
}

pub fn Troubles.lost_count(self) -> Int { @cleaned_away.size + @covered.size }

// A color that's off by choice is no cause for a warning, since the artist asked for it.
pub fn Troubles.need_a_warning(self) -> Bool { not @unmatched.is_empty() or @lost_count() > 0 }

pub fn Troubles.is_empty(self) -> Bool { not @need_a_warning() and @off_by_choice.is_empty() }

// Names just the first kind of trouble that there is, in a few words.
pub fn Troubles.summary(self) -> Text {
  if not @unmatched.is_empty() {
    "{@unmatched.size.with_noun("color", "colors")} unmatched"
  } else if not @off_by_choice.is_empty() {
    "{@off_by_choice.size} off by choice"
  } else if @lost_count() > 0 {
    "{@lost_count().with_noun("color", "colors")} lost"
  } else {
    "All matched"
  }
}
