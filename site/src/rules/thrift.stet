// Spends screens only where they do some good. That depends on what cleaning leaves, so a choice of
// inks is tried out before it's taken.
import ./artwork { Artwork }
import ./choosing { ScreenLimit, is_a_loss }
import ./cleaning
import ./color { Look, Rgb, look_of }
import ./design
import ./ink { InkSet }
import ./job { Job }
import ./matching
import ./plate
import ./separation { Separation, separate }
import ./setup { Setup, choices_for }

// `limit` is the job's own, or one less if the varnish needs a screen.
pub fn choose(setup: Setup, limit: ScreenLimit) -> Separation {
  claim separate(setup, result.choice) returns _
    and identical(result, separate(setup, result.choice))
  claim result.choice.count_ones() <= limit and is_thrifty(setup, limit, result)
  claim ink.is_within(setup.pins.inks, result.choice)

  var tried = separate(setup, setup.choices.best(limit))
  if is_thrifty(setup, limit, tried) { return tried }

  // Choose again, for just the colors that get printed. This ends, since each turn either has fewer
  // of those, or heeds another broad one. Cleaning never removes a broad color.
  Setup { job, artwork, pins, .. } = setup
  broad = design.broad_colors(artwork.design, job.settings.finest)
  var printed = pins.unpinned(artwork.swatches), revised = copy setup.choices
  loop {
    invariant separate(setup, tried.choice) returns _
      and identical(tried, separate(setup, tried.choice))
    invariant revised.pinned == pins.inks

    choice = revised.best_thrifty(limit, broad)
    if choice != tried.choice { tried = separate(setup, choice) }

    kept = cleaning.colors_kept(artwork.design, tried.matched, tried.cleaned)
    if printed.any(it => not kept.has(it.color)) {
      printed.retain(it => kept.has(it.color))
      revised = choices_for(job, printed, pins)
    } else if is_thrifty(setup, limit, tried) {
      return tried
    } else {
      missed = passed_over(job, artwork, limit, tried)
      revised.heed(missed else panic("each ink was chosen for a color that's printed with it"))
    }
  }
}

// Whether the inks keep both rules for spending screens.
fn is_thrifty(setup: Setup, limit: ScreenLimit, tried: Separation) -> Bool {
  every_screen_earns_its_place(setup.job, tried)
    and passed_over(setup.job, setup.artwork, limit, tried) is none
}

// The inks that take a place in the limit. One that cleaning frees gives it up, unless it's pinned.
fn placed_inks(tried: Separation) -> InkSet {
  plate.inks_used(tried.cleaned) | matching.pinned_inks(tried.matches)
}

// Whether, with only the other places, some matched color would be unmatched, or some unmatched one
// would be visibly further off. Pinned inks needn't pass, and pinned colors have no say.
pub fn every_screen_earns_its_place(job: Job, tried: Separation) -> Bool {
  screens = placed_inks(tried)
  looks = tried.printable.map(look_of)
  ink.positions_in(screens & ~matching.pinned_inks(tried.matches)).all(position => {
    others = screens & ~ink.only(position)
    tried.matches.any((wanted, found) => {
      if found.is_pinned { return false }
      (before, after) = (error_with(screens, looks, wanted), error_with(others, looks, wanted))
      is_a_loss(before, after, job.settings.tolerance)
    })
  })
}

// How far a color is from the nearest mix of these inks.
fn error_with(inks: InkSet, looks: [Look], wanted: Rgb) -> Int {
  look = look_of(wanted)
  var least = Int.max_value()
  for recipe, other in looks {
    if ink.is_within(u16(recipe), inks) { least = min(least, look.difference(other)) }
  }

  least
}

// Finds a broad color that's unmatched, though a screen is free and one more ink would match it.
pub fn passed_over(job: Job, artwork: Artwork, limit: ScreenLimit, tried: Separation) -> Rgb? {
  screens = ink.picked_from(tried.choice, placed_inks(tried))
  if screens.count_ones() >= limit { return none }

  stock = ink.in_stock(job.inks)
  looks = List
    .filled_by(stock.size, spare => ink.members(stock, screens | ink.only(spare)))
    .flat_map(inks => ink.overprints(job.paper, inks).map(look_of))
  broad = design.broad_colors(artwork.design, job.settings.finest)
  for wanted, found in tried.matches {
    if not found.is_unmatched() or not broad.has(wanted) { continue }
    look = look_of(wanted)
    if looks.any(other => look.difference(other) <= job.settings.tolerance) { return wanted }
  }

  none
}
