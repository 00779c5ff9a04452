// A speck is a patch of one mix, or of unprotected paper, that's narrower than the finest detail
// both ways. One that has a single mix of ink all round it takes that mix, so that it can't make
// the shape that it's in look too fine.
import ./cleaning { Finest }
import ./design { Design }
import ./ink { InkSet, no_ink }
import ./plate { Place, Plate, is_solid, mix_at }

// Whether these cells are a speck, and every cell round them has the mix `round`. Beyond the
// design's edge there's paper, so a speck at the edge has no such mix.
spec fn is_speck_in(round: InkSet, speck: [Place], plate: Plate, design: Design, finest: Finest) -> Bool {
  round != no_ink and every cell in speck {
    plate.has(cell.x, cell.y)
      and not design.at(cell.x, cell.y).is_protected
      and mix_at(plate, cell) != round
      and (every other in speck {
        mix_at(plate, other) == mix_at(plate, cell)
          and other.x - cell.x + 1 < finest
          and other.y - cell.y + 1 < finest
      })
      and every y in cell.y - 1..cell.y + 2 {
        every x in cell.x - 1..cell.x + 2 {
          speck.has(Place { x, y }) or mix_at(plate, Place { x, y }) == round
        }
      }
  }
}

// Whether a cell is in a speck that takes this mix.
spec fn takes(mix: InkSet, cell: Place, plate: Plate, design: Design, finest: Finest) -> Bool {
  any speck: List<Place> { speck.has(cell) and is_speck_in(mix, speck, plate, design, finest) }
}

// Whether a cell has this mix, once the specks have taken the mixes round them.
spec fn counts_as(mix: InkSet, cell: Place, plate: Plate, design: Design, finest: Finest) -> Bool {
  takes(mix, cell, plate, design, finest)
    or (mix_at(plate, cell) == mix
      and every other: InkSet { not takes(other, cell, plate, design, finest) })
}

// Whether every square of the finest size that's all one mix, but for specks that take that mix,
// ends up all that mix.
pub spec fn keeps_speckled_squares(before: Plate, after: Plate, design: Design, finest: Finest) -> Bool {
  every top in 0..before.height() {
    every left in 0..before.width {
      every mix: InkSet {
        is_one_mix = every y in top..top + finest {
          every x in left..left + finest { counts_as(mix, Place { x, y }, before, design, finest) }
        }

        if is_one_mix { is_solid(after, mix, left, top, finest) }
      }
    }
  }
}
