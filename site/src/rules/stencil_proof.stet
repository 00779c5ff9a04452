// Why the varnish covers all the ink.
part of stencil

// Overlaps never reach bare paper, so a dot that has ink is in a cell that has some.
proof fn varnish_covers_the_ink(plan: Plan, coat: Sheet, inked: Sheet) {
  require coat.purpose is :varnish and coat.is_cut_from(plan)
  require inked.purpose is :ink(_) and inked.is_cut_from(plan)
  claim coat.covers(inked)

  prove every y in 0..plan.film.height() {
    every x in 0..plan.film.width {
      if plan.film.at(x, y) != ink.no_ink { plan.separation.cleaned.at(x / 4, y / 4) != ink.no_ink }
    }
  }

  prove every y: Int {
    every x: Int {
      if is_covered(inked.blocks, x, y) { is_covered(coat.blocks, x, y) }
    }
  } by {
    prove plan.separation.cleaned.has(x / 4, y / 4)
      and plan.separation.cleaned.at(x / 4, y / 4) != ink.no_ink
    prove varnish.is_on_or_beside_ink(plan.separation.cleaned, x / 4, y / 4)
  }
}
