// Why the cleaned plate says which screens the film needs.
part of plan

proof fn film_has_the_cleaned_inks(plan: Plan) {
  claim every position in 0..16 { uses(plan.film, position) == uses(plan.cleaned, position) }

  prove every y in 0..plan.cleaned.height() {
    every x in 0..plan.cleaned.width {
      (plan.film.at(4 * x, 4 * y) & plan.cleaned.at(x, y)) == plan.cleaned.at(x, y)
    }
  }
}

// A recipe is an index into the mixes of the chosen inks, so it has no higher bit.
proof fn only_chosen_inks_are_used(matched: Plate, cleaned: Plate, film: Plate, ink_count: Int) {
  require plate.adds_no_ink(matched, cleaned) and plate.adds_no_ink(cleaned, film)
  require 0 <= ink_count <= 16
  require every y in 0..matched.height() {
    every x in 0..matched.width { matched.at(x, y) < 1 << ink_count }
  }

  claim every position in 0..16 {
    if uses(film, position) { position < ink_count }
  }
}
