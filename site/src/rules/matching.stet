// The first stage: each color of the design gets the overprint that looks most like it.
import ./color { Rgb, difference }
import ./design { Design, Swatch }
import ./grid { Grid }
import ./ink { InkSet, no_ink }

// The largest difference between two colors that still counts as a match.
pub type Tolerance = Int where 10 <= it <= 200

pub data Match { swatch: Swatch, recipe: InkSet, printed: Rgb, is_close: Bool }

pub fn Match.difference(self) -> Int { difference(@swatch.color, @printed) }

// `printable` has the color of each set of inks, as `ink.overprints` gives them.
pub fn match_color(swatch: Swatch, printable: [Rgb], tolerance: Tolerance) -> Match {
  claim result.swatch == swatch and printable.get(result.recipe) == result.printed
  claim every other in printable { result.difference() <= difference(swatch.color, other) }

  // A color that prints badly is never passed as a match, and one that could match is never
  // flagged.
  claim result.is_close == (result.difference() <= tolerance)
  claim if not result.is_close {
    every other in printable { difference(swatch.color, other) > tolerance }
  }

  var nearest = 0, least = difference(swatch.color, printable[0])
  for recipe, printed in printable {
    invariant 0 <= nearest < printable.size
      and least == difference(swatch.color, printable[nearest])
    invariant every earlier in printable[..recipe] { least <= difference(swatch.color, earlier) }

    apart = difference(swatch.color, printed)
    if apart < least { (nearest, least) = (recipe, apart) }
  }

  Match { swatch, recipe: u16(nearest), printed: printable[nearest], is_close: least <= tolerance }
}

pub fn match_colors(swatches: [Swatch], printable: [Rgb], tolerance: Tolerance) -> Map<Rgb, Match> {
  Map.of(swatches, swatch => (swatch.color, match_color(swatch, printable, tolerance)))
}

// The inks that each cell needs.
pub fn separate(design: Design, matches: Map<Rgb, Match>) -> Grid<InkSet> {
  Grid.new(design.width, design.height(), (x, y) => {
    if design.at(x, y).wanted() is some(color) { matches[color].recipe } else { no_ink }
  })
}
