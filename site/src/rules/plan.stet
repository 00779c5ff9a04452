// Runs a job through every stage. The page's rules are claims on a Plan, so they hold for any plan
// that it can show or print.
import ./artwork { Artwork }
import ./cleaning
import ./color { Rgb, difference }
import ./design
import ./grid { Grid, Square }
import ./cleaning/holes
import ./ink { Ink, InkSet, Position, no_ink }
import ./job { Job }
import ./matching { Match }
import ./overlap { cell_of, dots_per_cell, inks_at_dot, is_on_border }
import ./pinning { Pins }
import ./plate { Plate, uses }
import ./separation { Separation }
import ./cleaning/specks
import ./thickening
import ./thrift
import ./varnish { Varnish }

part plan_proof

pub type Picture = Grid<Rgb>

pub type Plan {
  pub readonly job: Job,
  pub readonly artwork: Artwork,
  pub readonly pins: Pins,
  choice: InkSet,                     // This says which of the inks in stock are in `inks`.
  pub readonly inks: List<Ink>,       // These were chosen for screens, and are in printing order.
  pub readonly printable: List<Rgb>,  // This has the color of each set of them.
  pub readonly matches: Map<Rgb, Match>,
  pub readonly matched: Plate,
  pub readonly cleaned: Plate,
  pub readonly film: Plate,  // The stencils are made from this. It's in dots, and has the overlaps.
  pub readonly varnish: Varnish,
}
  // The plan never exceeds the screen limit.
  claim @inks.size <= @job.settings.screen_limit

  // Nor does it with the varnish, which is printed or set aside if it's wanted and there's any ink.
  claim @varnish.is_right_for(@job, @pins, @cleaned, @job.settings.screen_limit)

  // Matching and cleaning go by the design with its merges made and its line color thickened.
  claim @artwork.is_made_from(@job)

  // A pinned color is matched to exactly its mix, or else its pin is set aside, for a true reason.
  claim @pins.are_taken_from(@job, @job.settings.screen_limit)
  claim pinning.are_all_pinned(@pins.inks, @pins.held, @job)
  claim every color, found in @matches {
    if found.is_pinned {
      @job.overrides.pins.get(color) is some(ids)
        and ink.can_make(@inks, ids)
        and ink.is_just(found.recipe, @inks, ids)
    } else {
      not @job.overrides.pins.has(color) or @pins.set_aside.has(color)
    }
  }

  // Every cell of the line color that has room is printed in that color's mix.
  claim if @job.overrides.line is some(line) {
    every y in 0..@job.design.height() {
      every x in 0..@job.design.width {
        if @artwork.merged.at(x, y).wanted() == line
            and thickening.has_room(@artwork.merged, x, y, @job.settings.finest) {
          @matches.get(line)?.recipe == @cleaned.at(x, y)
        }
      }
    }
  }

  // Every screen earns its place, and no broad color is unmatched while a free one would match it.
  claim thrift.every_screen_earns_its_place(@job, @printable, @matches, @cleaned)
  claim thrift.passed_over(
    @job,
    @artwork,
    @varnish.screens_for_inks(@job.settings.screen_limit),
    @choice,
    @matches,
    @cleaned,
  ) is none

  // Its inks are on the shelf and in stock, and a later one is never lighter than an earlier one.
  claim every chosen in @inks { @job.inks.has(chosen) and chosen.is_in_stock }
  claim ink.is_lightest_first(@inks)

  // Colors are matched against every mix of the chosen inks on this paper, and against no other.
  claim ink.has_every_mix(@printable, @job.paper, @inks)

  // Every color that's to be printed has a match, which is flagged just when it isn't close.
  claim every row in @artwork.design.rows {
    every cell in row {
      if cell.wanted() is some(color) { @matches.has(color) }
    }
  }
  claim every color, _ in @matches { design.wants(@artwork.design, color) }
  claim every color, found in @matches {
    matching.is_best_match(found, color, @printable, @job.settings.tolerance)
  }

  // Each cell is given the inks of its color's match, and one that has no color is given none.
  claim @matched.width == @artwork.design.width and @matched.height() == @artwork.design.height()
  claim every y in 0..@artwork.design.height() {
    every x in 0..@artwork.design.width {
      if @artwork.design.at(x, y).wanted() is some(color) {
        @matched.has(x, y) and @matches.get(color)?.recipe == @matched.at(x, y)
      } else {
        @matched.at(x, y) == no_ink
      }
    }
  }

  // Cleaning leaves no hole in ink.
  claim holes.has_no_hole(@matched, @cleaned)

  // No screen has ink that's too fine to print, except where it fills what would be a hole.
  claim cleaning.is_only_thin_in_holes(@matched, @cleaned, @job.settings.finest)

  // Only fine details are removed. Wherever a square of the finest size is all one mix, or all
  // paper, it's printed as it was matched.
  claim plate.keeps_solid_squares(@matched, @cleaned, @job.settings.finest)

  // A speck never costs such a square its mix.
  claim specks.keeps_speckled_squares(@matched, @cleaned, @artwork.design, @job.settings.finest)

  // Cleaning never carries an ink further than twice the finest detail, so it brings in no new one.
  claim cleaning.keeps_ink_in_reach(@matched, @cleaned, @job.settings.finest)

  claim @cleaned.width == @job.design.width and @cleaned.height() == @job.design.height()
  claim @film.width == @cleaned.width * dots_per_cell
  claim @film.height() == @cleaned.height() * dots_per_cell
  claim @printable.first() == @job.paper

  // No stencil is open over protected paper.
  claim every y in 0..@film.height() {
    every x in 0..@film.width {
      if is_protected_dot(@job, x, y) { @film.at(x, y) == no_ink }
    }
  }

  // The stencils are the cleaned design and its overlaps, so what's proved of those holds here.
  claim every y in 0..@film.height() {
    every x in 0..@film.width {
      @film.at(x, y) == overlap.spread_to(@cleaned, x, y, @job.settings.overlap)
    }
  }

  // So they have all of the cleaned design's ink, and need no other screen.
  claim every y in 0..@film.height() {
    every x in 0..@film.width {
      (@film.at(x, y) & inks_at_dot(@cleaned, x, y)) == inks_at_dot(@cleaned, x, y)
    }
  }
  claim plate.adds_no_ink(@cleaned, @film)

  // No ink is on the film but those that were chosen.
  claim every position in 0..16 {
    if uses(@film, position) { position < @inks.size }
  }

  // Overlaps change the stencils only within the chosen width of a border between inks.
  claim every y in 0..@film.height() {
    every x in 0..@film.width {
      @film.at(x, y) == inks_at_dot(@cleaned, x, y)
        or is_on_border(@cleaned, x, y, @job.settings.overlap)
    }
  }

pub fn Plan.new(take job: Job) -> Plan {
  claim identical(result.job, job)

  settings = job.settings
  artwork = Artwork(job)
  pins = pinning.take_pins(job, artwork.swatches, settings.screen_limit)
  choices = thrift.choices_for(job, artwork.swatches, pins)
  (chosen, finish) = varnish.choose_with_inks(job, artwork, pins, choices, settings.screen_limit)

  // So all that `separate` claims is known of these inks.
  prove separation.separate(job, artwork, pins, chosen.choice) returns _
  prove identical(chosen, separation.separate(job, artwork, pins, chosen.choice))
  Separation { choice, inks, printable, matches, matched, cleaned } = take chosen
  proof protected_cells_are_bare(job, artwork, cleaned)
  film = overlap.spread(cleaned, settings.overlap)
  prove every _, ids in pins.held { ink.can_make(inks, ids) } by {
    pinned_inks_are_chosen(ink.in_stock(job.inks), ids, pins.inks, choice, inks)
  }

  proof if job.overrides.line is some(line) and matches.get(line) is some(found) {
    thick_lines_are_kept(
      artwork.merged, artwork.design, line, found.recipe, matched, cleaned, settings.finest,
    )
  }

  Plan {
    job,
    artwork,
    pins,
    choice,
    inks,
    printable,
    matches,
    matched,
    cleaned,
    film,
    varnish: finish,
  }
}

// Whether a dot is in a protected cell.
pub fn is_protected_dot(job: Job, x: Int, y: Int) -> Bool {
  claim result == job.design.rows[y / dots_per_cell][x / dots_per_cell].is_protected

  job.design.at(cell_of(x), cell_of(y)).is_protected
}

// The colors that can't be approximated.
pub fn Plan.misses(self) -> List<Match> {
  claim every _, found in @matches {
    result.has(found) == (not found.is_close and not found.is_pinned)
  }

  claim every found in result { @matches.get(found.swatch.color) == found }

  @matches.values().filter(found => found.is_unmatched())
}

// The colors that the artist has pinned to a mix that's beyond the tolerance.
pub fn Plan.off_by_choice(self) -> List<Match> {
  claim every _, found in @matches {
    result.has(found) == (not found.is_close and found.is_pinned)
  }

  claim every found in result { @matches.get(found.swatch.color) == found }

  @matches.values().filter(found => found.is_off_by_choice())
}

// `position` is the screen's bit in the plates, and `number` is its turn at the press.
pub data Screen { key number: Int, position: Position, ink: Ink }

// Whether there's just one screen for each ink on the film, and they're numbered in printing order.
pub spec fn Plan.is_printed_by(self, screens: [Screen]) -> Bool {
  (every i, screen in screens {
    screen.number == i + 1 and @inks.get(screen.position) == screen.ink
  })
    and (every later in 0..screens.size {
      every earlier in 0..later { screens[earlier].position < screens[later].position }
    })
    and every position in 0..16 {
      uses(@film, position) == any screen in screens { screen.position == position }
    }
}

// The inks' screens. An ink that was only needed for details that were removed doesn't get one.
pub fn Plan.screens(self) -> List<Screen> {
  claim result.size + @varnish.screens() <= @job.settings.screen_limit
  claim (@varnish is :absent) == (not @job.settings.wants_varnish or result.is_empty())
  claim if @varnish is :set_aside(_) { result.size == @job.settings.screen_limit }
  claim @is_printed_by(result)

  proof film_has_the_cleaned_inks(self)
  used = plate.inks_used(@cleaned)
  var screens = List<Screen>()
  for position, chosen in @inks {
    invariant screens.size + (Int(used) >> position).count_ones() == used.count_ones()
    invariant every screen in screens { screen.position < position }
    invariant every done in 0..position {
      uses(@cleaned, done) == any screen in screens { screen.position == done }
    }

    if ink.has(used, position) {
      screens.push(Screen { number: screens.size + 1, position, ink: chosen })
    }
  }

  // No ink is used but those that were chosen, so all have been counted.
  proof nothing_is_left_above(used, @inks.size)
  screens
}

// How many screens there are to make, counting the varnish's.
pub fn Plan.screen_count(self) -> Int { @screens().size + @varnish.screens() }

// What one of this plan's plates looks like on paper.
pub fn Plan.picture(self, plate: Plate) -> Picture {
  Grid.new(plate.width, plate.height(), (x, y) => @printable[plate.at(x, y)])
}

// The print with its overlaps, and with every screen perfectly aligned.
pub fn Plan.preview(self) -> Picture {
  claim result.width == @film.width and result.height() == @film.height()
  claim every y in 0..result.height() {
    every x in 0..result.width {
      result.at(x, y) == ink.color_of(@job.paper, @inks, @film.at(x, y))
    }
  }

  claim every y in 0..result.height() {
    every x in 0..result.width {
      @printable.get(inks_at_dot(@cleaned, x, y)) == result.at(x, y)
        or is_on_border(@cleaned, x, y, @job.settings.overlap)
    }
  }

  claim every y in 0..result.height() {
    every x in 0..result.width {
      if is_protected_dot(@job, x, y) { result.at(x, y) == @job.paper }
    }
  }

  @picture(@film)
}
