// Why doubling the list for each ink gives every mix.
part of ink

proof fn one_more_ink(before: [Rgb], after: [Rgb], paper: Rgb, inks: [Ink]) {
  require 1 <= inks.size <= 16 and has_every_mix(before, paper, inks[..inks.size - 1])
  require after.size == 2 * before.size
  require every set in 0..before.size {
    after[set] == before[set] and after[before.size + set] == inks[inks.size - 1].over(before[set])
  }

  claim has_every_mix(after, paper, inks)

  prove every set in 0..after.size { after[set] == color_of(paper, inks, u16(set)) } by {
    lighter = if set < before.size { set } else { set - before.size }
    top_bit(u16(set), u16(lighter), inks.size - 1)
    other_bits_are_ignored(paper, inks[..inks.size - 1], u16(set), u16(lighter))
  }
}

proof fn top_bit(set: InkSet, lighter: InkSet, top: Position) {
  require lighter < 1 << top and (set == lighter or set == lighter + (1 << top))
  claim has(set, top) == (set != lighter)
  claim every position in 0..16 {
    if position < top { has(set, position) == has(lighter, position) }
  }
}

proof fn other_bits_are_ignored(paper: Rgb, inks: [Ink], a: InkSet, b: InkSet) {
  require inks.size <= 16
    and every position in 0..inks.size { has(a, position) == has(b, position) }
  claim color_of(paper, inks, a) == color_of(paper, inks, b)

  if inks.size > 0 { other_bits_are_ignored(paper, inks[..inks.size - 1], a, b) }
}
