// Why one small slip leaves no gap on a whole print.
part of press

// An inked dot can only go bare if the slipped screen brings bare paper to it.
proof fn stays_inked(plan: Plan, slips: [Slip], slipped: Position, print: Plate, x: Int, y: Int) {
  require slips.size == plan.separation.inks.size and is_pulled(print, plan, plan.film, slips)
  require is_one_slip(slips, slipped, plan.job.settings.overlap) and print.has(x, y)

  spec (from_x, from_y) = (x - slips[slipped].x, y - slips[slipped].y)
  spec meant = inks_at_dot(plan.separation.cleaned, x, y)
  claim if meant != no_ink
      and (not has(meant, slipped)
        or inks_at_dot(plan.separation.cleaned, from_x, from_y) != no_ink) {
    print.at(x, y) != no_ink
  }

  if meant == no_ink { return }
  (inks, width) = (plan.film.at(x, y), plan.job.settings.overlap)
  prove not is_protected_dot(plan.job, x, y)
  if (inks & ~ink.only(slipped)) != no_ink {
    // An ink that hasn't moved is still there.
    prove has(print.at(x, y), another_ink(inks, slipped))
  } else if inks_at_dot(plan.separation.cleaned, from_x, from_y) != no_ink {
    // The slipped ink is the only one here, so it has spread to where this dot now gets it from.
    one_slip_is_forgiven(plan.separation.cleaned, width, slipped, x, y, from_x, from_y)
    prove plan.film.has(from_x, from_y)
    prove inks == overlap.spread_to(plan.separation.cleaned, x, y, width)
    prove has(plan.film.at(from_x, from_y), slipped)
  } else {
    // The slipped ink is the only one here, and all that was meant to be here is on the film.
    prove (inks & meant) == meant
  }
}

spec fn another_ink(inks: InkSet, slipped: Position) -> Position {
  require (inks & ~ink.only(slipped)) != no_ink
  claim result != slipped and has(inks, result)

  ink.darkest(inks & ~ink.only(slipped)) - 1
}
