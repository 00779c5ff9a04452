// Inks, and the colors that they make when one is printed over another.
import ./color { Rgb }

part ink_proof

pub type Percent = Int where 0 <= it <= 100

pub data Ink { key id: Int, name: Text, color: Rgb, opacity: Percent, is_in_stock: Bool = true }

pub fn Ink.title(self) -> Text {
  if @name.is_blank() { "Ink {@id}" } else { @name.trim() }
}

pub fn names_of(inks: [Ink]) -> Text {
  if inks.is_empty() { "Bare paper" } else { inks.map(it => it.title()).join(" + ") }
}

pub fn has_distinct_ids(inks: [Ink]) -> Bool {
  every later in 0..inks.size {
    every earlier in 0..later { inks[earlier].id != inks[later].id }
  }
}

// This doesn't count on from the highest id, since a saved job may have any number there.
pub fn unused_id(inks: [Ink]) -> Int {
  claim every listed in inks { listed.id != result }

  var id: Int = inks.size + 1
  while inks.any(listed => listed.id == id) { id += 1 }

  id
}

// Some of the inks in a list, as one bit for each. Lists of inks are in printing order, so a higher
// bit is a darker ink, which lands on top. A set that's printed in one place is called a mix.
pub type InkSet = u16

pub const no_ink: InkSet = 0

// The position of an ink in its list.
pub type Position = Int where 0 <= it < 16

pub fn only(position: Position) -> InkSet { u16(1) << position }

pub fn has(inks: InkSet, position: Position) -> Bool {
  claim result == ((inks >> position) % 2 == 1)

  (inks & only(position)) != no_ink
}

pub fn is_within(inks: InkSet, others: InkSet) -> Bool { (inks & ~others) == no_ink }

pub fn positions_in(inks: InkSet) -> List<Position> {
  List.filled_by(16, i => Position(i)).filter(position => has(inks, position))
}

// Keeps some of a set's inks. `kept` has a bit for each of the set's members, in their order.
pub fn picked_from(inks: InkSet, kept: InkSet) -> InkSet {
  var picked = no_ink
  for member, position in positions_in(inks) {
    if has(kept, member) { picked |= only(position) }
  }

  picked
}

// Numbers the set's darkest ink from 1, and gives 0 for no ink.
pub fn darkest(inks: InkSet) -> Int {
  claim if inks == no_ink { result == 0 } else { 1 <= result <= 16 and has(inks, result - 1) }
  claim every position in 0..16 {
    if has(inks, position) { position < result }
  }

  inks.bit_width()
}

pub fn members(inks: [Ink], set: InkSet) -> List<Ink> {
  claim result.size <= set.count_ones()
  claim every ink in result { inks.has(ink) }
  claim every position in 0..16 {
    if position < inks.size and has(set, position) { result.has(inks[position]) }
  }

  claim if is_lightest_first(inks) { is_lightest_first(result) }

  var found = List<Ink>()
  for position, ink in inks {
    invariant found.size + (Int(set) >> position).count_ones() == set.count_ones()

    if has(set, position) { found.push(ink) }
  }

  found
}

// Some inks by their ids, which outlast any change to the shelf. An empty one is bare paper.
pub type InkIds = Set<Int>

pub fn ids_of(inks: [Ink]) -> InkIds { Set.of(inks.map(it => it.id)) }

pub fn can_make(inks: [Ink], ids: InkIds) -> Bool { ids.all(id => inks.any(it => it.id == id)) }

// Whether a set of these inks has all those with these ids.
pub spec fn has_all_of(set: InkSet, inks: [Ink], ids: InkIds) -> Bool {
  every position in 0..inks.size {
    if ids.has(inks[position].id) { position < 16 and has(set, position) }
  }
}

// Whether a set of these inks has those with these ids, and no other.
pub spec fn is_just(set: InkSet, inks: [Ink], ids: InkIds) -> Bool {
  every position in 0..16 {
    has(set, position) == (position < inks.size and ids.has(inks[position].id))
  }
}

pub fn with_ids(inks: [Ink], ids: InkIds) -> InkSet {
  claim is_just(result, inks, ids)

  var found = no_ink
  for position, ink in inks {
    if ids.has(ink.id) { found |= only(position) }
  }

  found
}

pub spec fn is_lightest_first(inks: [Ink]) -> Bool {
  every later in 0..inks.size {
    every earlier in 0..later {
      color.lightness(inks[earlier].color) >= color.lightness(inks[later].color)
    }
  }
}

// Lighter inks go down first, so that darker ones can hide their edges.
pub fn in_printing_order(inks: [Ink]) -> List<Ink> {
  claim is_permutation(result, inks) and is_lightest_first(result)

  inks.sorted_by(ink => -color.lightness(ink.color))
}

// The inks that can be chosen, in printing order.
pub fn in_stock(shelf: [Ink]) -> List<Ink> { in_printing_order(shelf.filter(it => it.is_in_stock)) }

// A clear ink filters the color under it, as stained glass does, and an opaque one replaces it. A
// real ink does some of each.
pub fn Ink.over(self, under: Rgb) -> Rgb {
  (red, green, blue) = color.channels(@color)
  (under_red, under_green, under_blue) = color.channels(under)
  color.rgb(
    cover(under_red, red, @opacity),
    cover(under_green, green, @opacity),
    cover(under_blue, blue, @opacity),
  )
}

// The color that comes of printing all of these inks, one after another.
pub fn all_over(paper: Rgb, inks: [Ink]) -> Rgb {
  var printed = paper
  for ink in inks { printed = ink.over(printed) }

  printed
}

fn cover(under: u8, ink: u8, opacity: Percent) -> u8 {
  light = 255 * opacity + Int(under) * (100 - opacity)
  u8((Int(ink) * light + 12_750) / 25_500)
}

// The color that comes of printing a set of these inks, one after another.
pub spec fn color_of(paper: Rgb, inks: [Ink], set: InkSet) -> Rgb {
  last = inks.last() else return paper
  position = inks.size - 1
  under = color_of(paper, inks[..position], set)
  if position < 16 and has(set, position) { last.over(under) } else { under }
}

// Whether there's a color for each set of these inks, at that set's index, and no other.
pub spec fn has_every_mix(printable: [Rgb], paper: Rgb, inks: [Ink]) -> Bool {
  inks.size <= 16
    and printable.size == 1 << inks.size
    and every set in 0..printable.size { printable[set] == color_of(paper, inks, u16(set)) }
}

// The color that each set of these inks prints, at that set's index.
pub fn overprints(paper: Rgb, inks: [Ink]) -> List<Rgb> {
  require inks.size <= 16
  claim result.first() == paper
  claim has_every_mix(result, paper, inks)

  var printed: List<Rgb> = [paper]
  for position, ink in inks {
    // It has every mix of the inks so far, and each further ink doubles it.
    invariant has_every_mix(printed, paper, inks[..position])

    spec before = printed
    printed.append(printed.map(under => ink.over(under)))
    proof one_more_ink(before, printed, paper, inks[..position + 1])
  }

  printed
}
