// Spends screens only where they do some good. That depends on what cleaning leaves, so a choice of
// inks is tried out before it's taken.
import ./artwork { Artwork }
import ./choosing { Choices, ScreenLimit, is_a_loss }
import ./cleaning
import ./color { Look, Rgb, look_of }
import ./design
import ./ink { InkSet }
import ./job { Job }
import ./matching { Match }
import ./plate { Plate }
import ./separation { Separation, separate }

// `artwork` and `choices` are those of the job.
pub fn choose(job: Job, artwork: Artwork, choices: Choices, limit: ScreenLimit) -> Separation {
  claim separate(job, artwork, result.choice) returns _
    and identical(result, separate(job, artwork, result.choice))
  claim result.choice.count_ones() <= limit and keeps_the_rules(job, artwork, limit, result)

  var tried = separate(job, artwork, choices.best(limit))
  if keeps_the_rules(job, artwork, limit, tried) { return tried }

  // Choose again, for just the colors that get printed. This ends, since each turn either has fewer
  // of those, or heeds another broad one. Cleaning never removes a broad color.
  broad = design.broad_colors(artwork.design, job.settings.finest)
  var printed = copy artwork.swatches, revised = copy choices
  loop {
    invariant separate(job, artwork, tried.choice) returns _
      and identical(tried, separate(job, artwork, tried.choice))

    choice = revised.best_by_the_rules(limit, broad)
    if choice != tried.choice { tried = separate(job, artwork, choice) }

    kept = cleaning.colors_kept(artwork.design, tried.matched, tried.cleaned)
    if printed.any(it => not kept.has(it.color)) {
      printed.retain(it => kept.has(it.color))
      revised = Choices(job.inks, job.paper, printed, job.settings.tolerance)
    } else if keeps_the_rules(job, artwork, limit, tried) {
      return tried
    } else {
      missed = passed_over(job, artwork, limit, tried.choice, tried.matches, tried.cleaned)
      revised.heed(missed else panic("each ink was chosen for a color that's printed with it"))
    }
  }
}

fn keeps_the_rules(job: Job, artwork: Artwork, limit: ScreenLimit, tried: Separation) -> Bool {
  every_screen_earns_its_place(job, tried.printable, tried.matches, tried.cleaned)
    and passed_over(job, artwork, limit, tried.choice, tried.matches, tried.cleaned) is none
}

// Whether, with only the other screens, some matched color would be unmatched, or some unmatched
// one would be visibly further off. A freed ink has no screen, so it matches nothing here.
pub fn every_screen_earns_its_place(
  job: Job,
  printable: [Rgb],
  matches: Map<Rgb, Match>,
  cleaned: Plate,
) -> Bool {
  screens = plate.inks_used(cleaned)
  looks = printable.map(look_of)
  ink.positions_in(screens).all(position => {
    others = screens & ~ink.only(position)
    matches.any((wanted, _) => {
      (before, after) = (error_with(screens, looks, wanted), error_with(others, looks, wanted))
      is_a_loss(before, after, job.settings.tolerance)
    })
  })
}

// How far a color is from the nearest mix of these inks.
fn error_with(inks: InkSet, looks: [Look], wanted: Rgb) -> Int {
  look = look_of(wanted)
  var least = Int.max_value()
  for recipe, mix in looks {
    if ink.is_within(u16(recipe), inks) { least = min(least, look.difference(mix)) }
  }

  least
}

// Finds a broad color that's unmatched, though a screen is free and one more ink would match it.
pub fn passed_over(
  job: Job,
  artwork: Artwork,
  limit: ScreenLimit,
  choice: InkSet,
  matches: Map<Rgb, Match>,
  cleaned: Plate,
) -> Rgb? {
  screens = ink.picked_from(choice, plate.inks_used(cleaned))
  if screens.count_ones() >= limit { return none }

  stock = ink.in_stock(job.inks)
  mixes = List
    .filled_by(stock.size, spare => ink.members(stock, screens | ink.only(spare)))
    .flat_map(inks => ink.overprints(job.paper, inks).map(look_of))
  broad = design.broad_colors(artwork.design, job.settings.finest)
  for wanted, found in matches {
    if found.is_close or not broad.has(wanted) { continue }
    look = look_of(wanted)
    if mixes.any(mix => look.difference(mix) <= job.settings.tolerance) { return wanted }
  }

  none
}
