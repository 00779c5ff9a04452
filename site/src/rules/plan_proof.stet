// Why the cleaned plate says which screens the film needs.
part of plan

proof fn film_has_the_cleaned_inks(plan: Plan) {
  claim every position in 0..16 {
    uses(plan.film, position) == uses(plan.separation.cleaned, position)
  }

  prove every y in 0..plan.separation.cleaned.height() {
    every x in 0..plan.separation.cleaned.width {
      (plan.film.at(4 * x, 4 * y) & plan.separation.cleaned.at(x, y))
        == plan.separation.cleaned.at(x, y)
    }
  }
}

// The artwork has just the protected cells that were painted.
proof fn protected_cells_are_bare(job: Job, artwork: Artwork, cleaned: Plate) {
  require artwork.is_made_from(job) and cleaning.spares_protected(cleaned, artwork.design)
  require cleaned.width == artwork.design.width and cleaned.height() == artwork.design.height()
  claim every y in 0..job.design.height() {
    every x in 0..job.design.width {
      if job.design.at(x, y).is_protected { cleaned.has(x, y) and cleaned.at(x, y) == no_ink }
    }
  }
}

// A pin's inks are in stock and have places, so they're among those that were chosen.
proof fn pinned_inks_are_chosen(
  stock: [Ink],
  ids: ink.InkIds,
  needed: InkSet,
  choice: InkSet,
  inks: [Ink],
) {
  require ink.can_make(stock, ids) and ink.has_all_of(needed, stock, ids)
  require ink.is_within(needed, choice)
  require every position in 0..16 {
    if position < stock.size and ink.has(choice, position) { inks.has(stock[position]) }
  }

  claim ink.can_make(inks, ids)
}

// A whole square of the line color is matched to one mix, and cleaning keeps any such square.
proof fn thick_lines_are_kept(
  merged: design.Design,
  thick: design.Design,
  line: Rgb,
  recipe: InkSet,
  matched: Plate,
  cleaned: Plate,
  size: Finest,
) {
  require thickening.is_thick_where_there_is_room(merged, thick, line, size)
  require matched.width == thick.width and matched.height() == thick.height()
  require cleaned.width == thick.width and cleaned.height() == thick.height()
  require every y in 0..thick.height() {
    every x in 0..thick.width {
      if thick.at(x, y).wanted() == line { matched.at(x, y) == recipe }
    }
  }

  require plate.keeps_solid_squares(matched, cleaned, size)
  claim every y in 0..merged.height() {
    every x in 0..merged.width {
      if merged.at(x, y).wanted() == line and thickening.has_room(merged, x, y, size) {
        cleaned.has(x, y) and cleaned.at(x, y) == recipe
      }
    }
  }

  prove every top in -size..merged.height() {
    every left in -size..merged.width {
      square = Square { left, top, size }
      if thickening.is_all(line, thick, square) { plate.is_solid(cleaned, recipe, square) }
    }
  } by {
    prove plate.is_solid(matched, recipe, Square { left, top, size })
  }
}

proof fn nothing_is_left_above(used: InkSet, ink_count: Int) {
  require 0 <= ink_count <= 16
  require every position in 0..16 {
    if ink.has(used, position) { position < ink_count }
  }

  claim (Int(used) >> ink_count).count_ones() == 0
}
