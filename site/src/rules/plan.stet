// Runs a job through every stage. The page's rules are claims on a Plan, so they hold for any plan
// that it can show or print.
import ./artwork { Artwork }
import ./cleaning
import ./cleaning/holes
import ./cleaning/specks
import ./color { Rgb }
import ./design
import ./ink { Ink, InkSet, Position, no_ink }
import ./job { Job }
import ./matching
import ./overlap { cell_of, dots_per_cell, inks_at_dot, is_on_border }
import ./pinning { Pins }
import ./plate { Plate, uses }
import ./separation { Picture, Separation }
import ./setup { Setup }
import ./square { Finest, Square }
import ./thickening
import ./thrift
import ./varnish { Varnish }

part plan_proof

pub type Plan {
  pub readonly job: Job,
  pub readonly artwork: Artwork,
  pub readonly pins: Pins,
  pub readonly separation: Separation,
  pub readonly film: Plate,  // The stencils are made from this. It's in dots, and has the overlaps.
  pub readonly varnish: Varnish,
}
  // The plan never exceeds the screen limit.
  claim @separation.inks.size <= @job.settings.screen_limit

  // Nor does it with the varnish, which is printed or set aside if it's wanted and there's any ink.
  claim @varnish.is_right_for(@job, @pins, @separation.cleaned)

  // Matching and cleaning go by the design with its merges made and its line color thickened.
  claim @artwork.is_made_from(@job)

  // A pinned color is matched to exactly its mix, or else its pin is set aside, for a true reason.
  claim @pins.are_right_for(@job, @artwork.swatches)
  claim every color, found in @separation.matches {
    if found.is_pinned {
      @job.overrides.pins.get(color) is some(ids)
        and ink.can_make(@separation.inks, ids)
        and ink.is_just(found.recipe, @separation.inks, ids)
    } else {
      not @job.overrides.pins.has(color) or @pins.set_aside.has(color)
    }
  }

  // Every cell of the line color that has room is printed in that color's mix.
  claim if @job.overrides.line is some(line) {
    every y in 0..@job.design.height() {
      every x in 0..@job.design.width {
        if @artwork.merged.at(x, y).wanted() == line
            and thickening.has_room(@artwork.merged, x, y, @job.settings.finest) {
          @separation.matches.get(line)?.recipe == @separation.cleaned.at(x, y)
        }
      }
    }
  }

  // Every screen earns its place, and no broad color is unmatched while a free one would match it.
  claim thrift.every_screen_earns_its_place(@job, @separation)
  claim thrift.passed_over(
    @job,
    @artwork,
    @varnish.screens_for_inks(@job.settings.screen_limit),
    @separation,
  ) is none

  // Its inks are on the shelf and in stock, and a later one is never lighter than an earlier one.
  claim every chosen in @separation.inks { @job.inks.has(chosen) and chosen.is_in_stock }
  claim ink.is_lightest_first(@separation.inks)

  // Colors are matched against every mix of the chosen inks on this paper, and against no other.
  claim ink.has_every_mix(@separation.printable, @job.paper, @separation.inks)

  // Every color that's to be printed has a match, which is flagged just when it isn't close.
  claim every row in @artwork.design.rows {
    every cell in row {
      if cell.wanted() is some(color) { @separation.matches.has(color) }
    }
  }
  claim every color, _ in @separation.matches { design.wants(@artwork.design, color) }
  claim every color, found in @separation.matches {
    matching.is_best_match(found, color, @separation.printable, @job.settings.tolerance)
  }

  // Each cell is given the inks of its color's match, and one that has no color is given none.
  claim @separation.is_matched_from(@artwork.design)

  // Cleaning leaves no hole in ink.
  claim holes.has_no_hole(@separation.matched, @separation.cleaned)

  // No screen has ink that's too fine to print, except where it fills what would be a hole.
  claim cleaning.is_only_thin_in_holes(
    @separation.matched, @separation.cleaned, @job.settings.finest,
  )

  // Only fine details are removed. Wherever a square of the finest size is all one mix, or all
  // paper, it's printed as it was matched.
  claim plate.keeps_solid_squares(@separation.matched, @separation.cleaned, @job.settings.finest)

  // A speck never costs such a square its mix.
  claim specks.keeps_speckled_squares(
    @separation.matched, @separation.cleaned, @artwork.design, @job.settings.finest,
  )

  // Cleaning never carries an ink further than twice the finest detail, so it brings in no new one.
  claim cleaning.keeps_ink_in_reach(@separation.matched, @separation.cleaned, @job.settings.finest)

  claim @separation.cleaned.width == @job.design.width
    and @separation.cleaned.height() == @job.design.height()
  claim @film.width == @separation.cleaned.width * dots_per_cell
  claim @film.height() == @separation.cleaned.height() * dots_per_cell
  claim @separation.printable.first() == @job.paper

  // No stencil is open over protected paper.
  claim every y in 0..@film.height() {
    every x in 0..@film.width {
      if is_protected_dot(@job, x, y) { @film.at(x, y) == no_ink }
    }
  }

  // The stencils are the cleaned design and its overlaps, so what's proved of those holds here.
  claim every y in 0..@film.height() {
    every x in 0..@film.width {
      @film.at(x, y) == overlap.spread_to(@separation.cleaned, x, y, @job.settings.overlap)
    }
  }

  // So they have all of the cleaned design's ink, and need no other screen.
  claim every y in 0..@film.height() {
    every x in 0..@film.width {
      (@film.at(x, y) & inks_at_dot(@separation.cleaned, x, y))
        == inks_at_dot(@separation.cleaned, x, y)
    }
  }
  claim plate.adds_no_ink(@separation.cleaned, @film)

  // No ink is on the film but those that were chosen.
  claim every position in 0..16 {
    if uses(@film, position) { position < @separation.inks.size }
  }

  // Overlaps change the stencils only within the chosen width of a border between inks.
  claim every y in 0..@film.height() {
    every x in 0..@film.width {
      @film.at(x, y) == inks_at_dot(@separation.cleaned, x, y)
        or is_on_border(@separation.cleaned, x, y, @job.settings.overlap)
    }
  }

pub fn Plan.new(take given: Job) -> Plan {
  claim identical(result.job, given)

  setup = Setup(given)
  (chosen, finish) = varnish.choose_with_inks(setup)

  // So all that `separate` claims is known of these inks.
  prove separation.separate(setup, chosen.choice) returns _
  prove identical(chosen, separation.separate(setup, chosen.choice))
  Setup { job, artwork, pins, .. } = setup
  proof protected_cells_are_bare(job, artwork, chosen.cleaned)
  film = overlap.spread(chosen.cleaned, job.settings.overlap)
  prove every _, ids in pins.held { ink.can_make(chosen.inks, ids) } by {
    pinned_inks_are_chosen(ink.in_stock(job.inks), ids, pins.inks, chosen.choice, chosen.inks)
  }

  proof if job.overrides.line is some(line) and chosen.matches.get(line) is some(found) {
    thick_lines_are_kept(
      artwork.merged, artwork.design, line, found.recipe, chosen.matched, chosen.cleaned,
      job.settings.finest,
    )
  }

  Plan { job, artwork, pins, separation: chosen, film, varnish: finish }
}

// Whether a dot is in a protected cell.
pub fn is_protected_dot(job: Job, x: Int, y: Int) -> Bool {
  claim result == job.design.rows[y / dots_per_cell][x / dots_per_cell].is_protected

  job.design.at(cell_of(x), cell_of(y)).is_protected
}

// `position` is the screen's bit in the plates, and `number` is its turn at the press.
pub data Screen { key number: Int, position: Position, ink: Ink }

// Whether there's just one screen for each ink on the film, and they're numbered in printing order.
pub spec fn Plan.is_printed_by(self, screens: [Screen]) -> Bool {
  (every i, screen in screens {
    screen.number == i + 1 and @separation.inks.get(screen.position) == screen.ink
  })
    and (every later in 0..screens.size {
      every earlier in 0..later { screens[earlier].position < screens[later].position }
    })
    and every position in 0..16 {
      uses(@film, position) == any screen in screens { screen.position == position }
    }
}

// The inks' screens. An ink that was only needed for details that were removed doesn't get one.
pub fn Plan.screens(self) -> List<Screen> {
  claim result.size + @varnish.screens() <= @job.settings.screen_limit
  claim (@varnish is :absent) == (not @job.settings.wants_varnish or result.is_empty())
  claim if @varnish is :set_aside(_) { result.size == @job.settings.screen_limit }
  claim @is_printed_by(result) and result.size == @separation.ink_screens()

  proof film_has_the_cleaned_inks(self)
  used = plate.inks_used(@separation.cleaned)
  var screens = List<Screen>()
  for position, chosen in @separation.inks {
    invariant screens.size + (Int(used) >> position).count_ones() == used.count_ones()
    invariant every done in 0..position {
      uses(@separation.cleaned, done) == any screen in screens { screen.position == done }
    }

    if ink.has(used, position) {
      screens.push(Screen { number: screens.size + 1, position, ink: chosen })
    }
  }

  // No ink is used but those that were chosen, so all have been counted.
  proof nothing_is_left_above(used, @separation.inks.size)
  screens
}

// How many screens there are to make, counting the varnish's.
pub fn Plan.screen_count(self) -> Int {
  claim result == @screens().size + @varnish.screens()

  varnish.screen_count(@separation, @varnish)
}

// The print with its overlaps, and with every screen perfectly aligned.
pub fn Plan.preview(self) -> Picture {
  claim result.width == @film.width and result.height() == @film.height()
  claim every y in 0..result.height() {
    every x in 0..result.width {
      result.at(x, y) == ink.color_of(@job.paper, @separation.inks, @film.at(x, y))
    }
  }

  claim every y in 0..result.height() {
    every x in 0..result.width {
      @separation.printable.get(inks_at_dot(@separation.cleaned, x, y)) == result.at(x, y)
        or is_on_border(@separation.cleaned, x, y, @job.settings.overlap)
    }
  }

  claim every y in 0..result.height() {
    every x in 0..result.width {
      if is_protected_dot(@job, x, y) { result.at(x, y) == @job.paper }
    }
  }

  @separation.picture(@film)
}
