// Which inks land where, for all the screens at once.
import ./grid { Grid }
import ./ink { InkSet, no_ink }

pub type Plate = Grid<InkSet>

// There's bare paper all round a plate.
pub fn inks_at(plate: Plate, x: Int, y: Int) -> InkSet {
  if plate.has(x, y) { plate.at(x, y) } else { no_ink }
}
