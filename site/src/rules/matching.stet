// Gives each color of the design the mix of inks that looks like it.
import ./color { Rgb, difference }
import ./design { Design, Swatch }
import ./grid { Grid }
import ./ink { InkSet, no_ink }

// The largest difference between two colors that still counts as a match.
pub type Tolerance = Int where 10 <= it <= 200

pub data Match {
  swatch: Swatch,
  recipe: InkSet,
  printed: Rgb,
  is_close: Bool,
  is_pinned: Bool = false,
}

pub fn Match.difference(self) -> Int { difference(@swatch.color, @printed) }

pub fn Match.is_unmatched(self) -> Bool { not @is_close and not @is_pinned }

pub fn Match.is_off_by_choice(self) -> Bool { not @is_close and @is_pinned }

// A color that prints badly is never passed as close. One that's flagged has the nearest overprint
// of all, so none of them could have matched it, unless the artist has pinned it.
pub spec fn is_best_match(found: Match, color: Rgb, printable: [Rgb], tolerance: Int) -> Bool {
  found.swatch.color == color
    and printable.get(found.recipe) == found.printed
    and found.is_close == (difference(color, found.printed) <= tolerance)
    and (found.is_close
      or found.is_pinned
      or every other in printable { difference(color, found.printed) <= difference(color, other) })
}

// Among overprints that are close enough, a further layer of ink has to make a visible difference.
const cost_of_a_layer = 20

// `printable` has the color of each set of inks, as `ink.overprints` gives them.
fn match_color(swatch: Swatch, printable: [Rgb], tolerance: Tolerance) -> Match {
  claim is_best_match(result, swatch.color, printable, tolerance) and not result.is_pinned

  var best = 0, least = difference(swatch.color, printable[0])
  for recipe, printed in printable {
    invariant 0 <= best < printable.size and least == difference(swatch.color, printable[best])
    invariant least <= tolerance
      or every earlier in printable[..recipe] { least <= difference(swatch.color, earlier) }

    apart = difference(swatch.color, printed)
    is_better = if max(apart, least) <= tolerance {
      apart + cost_of_a_layer * recipe.count_ones() < least + cost_of_a_layer * best.count_ones()
    } else {
      apart < least
    }

    if is_better { (best, least) = (recipe, apart) }
  }

  Match { swatch, recipe: u16(best), printed: printable[best], is_close: least <= tolerance }
}

fn match_pin(swatch: Swatch, recipe: InkSet, printable: [Rgb], tolerance: Tolerance) -> Match {
  printed = printable[recipe]
  Match {
    swatch,
    recipe,
    printed,
    is_close: difference(swatch.color, printed) <= tolerance,
    is_pinned: true,
  }
}

// `pinned` has the recipes that the artist has chosen herself.
pub fn match_colors(
  swatches: [Swatch],
  printable: [Rgb],
  tolerance: Tolerance,
  pinned: Map<Rgb, InkSet> = Map(),
) -> Map<Rgb, Match> {
  claim every swatch in swatches { result.has(swatch.color) }
  claim every color, _ in result {
    any swatch in swatches { swatch.color == color }
  }

  claim every color, found in result { is_best_match(found, color, printable, tolerance) }
  claim every color, found in result {
    pinned.get(color) == if found.is_pinned { some(found.recipe) } else { none }
  }

  var matches = Map<Rgb, Match>()
  for swatch in swatches {
    matches[swatch.color] = match pinned.get(swatch.color) {
      some(recipe) => match_pin(swatch, recipe, printable, tolerance)
      none => match_color(swatch, printable, tolerance)
    }
  }

  matches
}

pub fn pinned_inks(matches: Map<Rgb, Match>) -> InkSet {
  var inks = no_ink
  for _, found in matches {
    if found.is_pinned { inks |= found.recipe }
  }

  inks
}

// The inks that each cell needs.
pub fn plate_for(design: Design, matches: Map<Rgb, Match>) -> Grid<InkSet> {
  Grid.new(design.width, design.height(), (x, y) => {
    if design.at(x, y).wanted() is some(color) { matches[color].recipe } else { no_ink }
  })
}
