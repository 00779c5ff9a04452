// Where the artist has overruled the plan, color by color.
import json { Json }
import ./color { Rgb }
import ./ink { InkIds }

pub type Overrides {
  pub readonly merges: Map<Rgb, Rgb>,  // This has the color that each merged one counts as.
  pub readonly line: Rgb?,
  pub readonly pins: Map<Rgb, InkIds>,
}
  // Merges never form a chain or a ring, so a color is listed under just the one that it counts as.
  claim every _, into in @merges { not @merges.has(into) }

  // A merged color has no choices of its own.
  claim if @line is some(line) { not @merges.has(line) }
  claim every color, _ in @pins { not @merges.has(color) }

pub Overrides is Json

pub fn Overrides.new() -> Overrides {
  claim result.merges.is_empty() and result.line is none and result.pins.is_empty()

  Overrides { merges: Map(), line: none, pins: Map() }
}

pub fn Overrides.counts_as(self, color: Rgb) -> Rgb { @merges.get(color) else color }

pub fn Overrides.merged_into(self, color: Rgb) -> List<Rgb> {
  @merges.filter((_, into) => into == color).keys()
}

// The colors that have a choice to take back.
pub fn Overrides.colors(self) -> Set<Rgb> {
  var found = Set.of(@merges.values() + @pins.keys())
  if @line is some(line) { found.add(line) }
  found
}

// The colors that were merged into these go along with them. Their pins and line mark are dropped.
pub fn Overrides.merge(edit self, colors: Set<Rgb>, into: Rgb) {
  spec before = old self
  claim every color: Rgb {
    @counts_as(color)
      == if colors.has(color) or colors.has(before.counts_as(color)) {
        before.counts_as(into)
      } else {
        before.counts_as(color)
      }
  }

  target = @counts_as(into)
  var merges = copy @merges
  for color, former in @merges {
    invariant every other: Rgb {
      merges.get(other)
        == if @merges.get(other) is some(was) and colors.has(was) and not _rest.has(other) {
          some(target)
        } else {
          @merges.get(other)
        }
    }

    if colors.has(former) { merges[color] = target }
  }

  spec carried = merges
  for color in colors {
    invariant every other: Rgb {
      merges.get(other)
        == if colors.has(other) and other != target and not _rest.has(other) {
          some(target)
        } else {
          carried.get(other)
        }
    }

    if color != target { merges[color] = target }
  }

  if @line is some(line) and merges.has(line) { @line = none }
  @pins.retain((color, _) => not merges.has(color))
  @merges = merges
}

pub fn Overrides.unmerge(edit self, color: Rgb) {
  spec before = old self
  claim every other: Rgb {
    @counts_as(other) == if other == color { color } else { before.counts_as(other) }
  }

  @merges.retain((merged, _) => merged != color)
}

// This takes the mark from any other color, since there's one line color at most.
pub fn Overrides.mark_line(edit self, color: Rgb) {
  if not @merges.has(color) { @line = color }
}

pub fn Overrides.unmark_line(edit self) { @line = none }

pub fn Overrides.pin(edit self, color: Rgb, ids: InkIds) {
  if not @merges.has(color) { @pins[color] = ids }
}

pub fn Overrides.unpin(edit self, color: Rgb) { @pins.retain((pinned, _) => pinned != color) }

pub fn Overrides.drop_pins_to(edit self, ink_id: Int) {
  claim every color: Rgb {
    @pins.has(color) == ((old @pins).get(color) is some(ids) and not ids.has(ink_id))
  }

  @pins.retain((_, ids) => not ids.has(ink_id))
}
