// What a builder keeps true of its levels at every step, and why.
part of chain

spec fn have_degree(generators: [Frozen<Perm>], degree: Int) -> Bool {
  every generator in generators { generator.images.size == degree }
}

// After the last level comes the trivial group, which has no generators.
spec fn generators_at(levels: [Level], depth: Int) -> [Frozen<Perm>] {
  if 0 <= depth < levels.size { levels[depth].generators } else { [] }
}

// True if one of the level's cosets takes `perm` into the group that `next` generates.
spec fn splits(level: Level, next: [Frozen<Perm>], perm: Perm) -> Bool {
  perm.images.size == level.coset_at.size
    and level.coset_at[perm.images[level.base]] is some(position)
    and generates(next, product(perm, level.cosets[position].to_base))
}

spec fn belongs_below(level: Level, perm: Perm) -> Bool {
  generates(level.generators, perm) and perm.fixes(level.base)
}

// The next level's group is in the stabilizer of this one's base, and has every Schreier generator
// that has been tried.
spec fn is_linked(level: Level, next: [Frozen<Perm>]) -> Bool {
  opaque
  (every generator in next { belongs_below(level, generator.value) })
    and every index, generator in level.generators {
      every position in 0..level.tried[index] {
        splits(level, next, quotient(level.cosets[position].to_base, generator.value))
      }
    }
}

spec fn are_linked(levels: [Level], degree: Int) -> Bool {
  every depth, level in levels {
    level.coset_at.size == degree and is_linked(level, generators_at(levels, depth + 1))
  }
}

spec fn is_all_tried(level: Level) -> Bool {
  every count in level.tried { count == level.cosets.size }
}

spec fn are_all_tried(levels: [Level], first: Size) -> Bool {
  every depth in first..levels.size { is_all_tried(levels[depth]) }
}

spec fn has_gained(before: Level, after: Level, generator: Frozen<Perm>) -> Bool {
  after.base == before.base
    and after.cosets == before.cosets
    and after.coset_at == before.coset_at
    and after.generators == before.generators + [generator]
    and after.tried == before.tried + [0]
}

// The levels in `first..end` have gained a generator, and the rest are as they were.
spec fn have_gained(
  before: [Level],
  after: [Level],
  first: Int,
  end: Int,
  generator: Frozen<Perm>,
) -> Bool {
  after.size == before.size and every depth in 0..before.size {
    if first <= depth < end {
      has_gained(before[depth], after[depth], generator)
    } else {
      after[depth] == before[depth]
    }
  }
}

// `residue` is `perm` followed by an element of the group at `first`, and fixes the bases of the
// levels in `first..end`.
spec fn is_sifted(levels: [Level], first: Size, end: Int, perm: Perm, residue: Perm) -> Bool {
  residue.images.size == perm.images.size
    and generates(generators_at(levels, first), quotient(perm, residue))
    and every depth in first..min(end, levels.size) { residue.fixes(levels[depth].base) }
}

// Whatever a later level generates, an earlier one does too, and it fixes that one's base.
proof fn later_is_below(levels: [Level], earlier: Int, later: Int, perm: Perm) {
  require are_linked(levels, perm.images.size), 0 <= earlier < later <= levels.size
  require generates(generators_at(levels, later), perm)
  decreases later - earlier
  claim belongs_below(levels[earlier], perm)

  if earlier + 1 < later { later_is_below(levels, earlier + 1, later, perm) }
  next_is_below(levels[earlier], generators_at(levels, earlier + 1), perm)
}

proof fn next_is_below(level: Level, next: [Frozen<Perm>], perm: Perm) {
  require is_linked(level, next), generates(next, perm), perm.images.size == level.coset_at.size
  claim belongs_below(level, perm)

  generated.has_subgroup(level.generators, next)
  generated.keeps_fixed(next, level.base, perm)
}

proof fn sifting_continues(
  levels: [Level],
  first: Size,
  depth: Size,
  perm: Perm,
  before: Perm,
  after: Perm,
) {
  require first <= depth < levels.size, are_linked(levels, perm.images.size)
  require is_sifted(levels, first, depth, perm, before)
  require (before.fixes(levels[depth].base) and after == before)
    or (levels[depth].coset_at[before.images[levels[depth].base]] is some(position)
      and is_product(before, levels[depth].cosets[position].to_base, after))
  claim is_sifted(levels, first, depth + 1, perm, after)

  level = levels[depth]
  if after != before and level.coset_at[before.images[level.base]] is some(position) {
    to_base = level.cosets[position].to_base
    prove every earlier in first..depth { belongs_below(levels[earlier], to_base) } by {
      later_is_below(levels, earlier, depth, to_base)
    }

    reaches_every_point(perm)
    generated.has_third(
      generators_at(levels, first),
      quotient(perm, before),
      to_base,
      quotient(perm, after),
    )
  }
}

// A residue belongs wherever the element that was sifted does, and if it's the identity, that
// element was in the levels' group already.
proof fn residue_stands_in(
  levels: [Level],
  first: Size,
  end: Int,
  perm: Perm,
  residue: Perm,
  given: [Frozen<Perm>],
) {
  require first <= levels.size, are_linked(levels, perm.images.size)
  require is_sifted(levels, first, end, perm, residue),
    generates_all(given, generators_at(levels, 0))
  claim if first == 0 and generates(given, perm) { generates(given, residue) }
  claim if first > 0 and belongs_below(levels[first - 1], perm) {
    belongs_below(levels[first - 1], residue)
  }

  claim if residue.is_identity() { generates(generators_at(levels, first), perm) }

  step = quotient(perm, residue)
  generated.has_third(generators_at(levels, first), perm, step, residue)

  if first == 0 {
    generated.has_subgroup(given, generators_at(levels, 0))
    generated.has_third(given, perm, step, residue)
  } else {
    later_is_below(levels, first - 1, first, step)
    generated.has_third(levels[first - 1].generators, perm, step, residue)
  }
}

// A link survives new cosets, and new generators on either side, if the next level's belong there.
proof fn stays_linked(
  level: Level,
  next: [Frozen<Perm>],
  grown: Level,
  grown_next: [Frozen<Perm>],
) {
  require is_linked(level, next),
    grown.base == level.base,
    grown.coset_at.size == level.coset_at.size
  require level.cosets.is_prefix_of(grown.cosets), level.generators.is_prefix_of(grown.generators)
  require every index, count in grown.tried { count == (level.tried.get(index) else 0) }
  require next.is_prefix_of(grown_next)
  require every index in next.size..grown_next.size {
    belongs_below(grown, grown_next[index].value)
  }

  claim is_linked(grown, grown_next)

  generated.more_generators(level.generators, grown.generators)
  generated.more_generators(next, grown_next)
}

proof fn gaining_keeps_links(
  before: [Level],
  after: [Level],
  first: Size,
  last: Size,
  generator: Frozen<Perm>,
) {
  require first <= last < before.size, are_linked(before, generator.images.size)
  require have_gained(before, after, first, last + 1, generator)
  require first == 0 or belongs_below(before[first - 1], generator.value)
  require every depth in first..last { generator.fixes(before[depth].base) }
  claim are_linked(after, generator.images.size)

  prove every depth in 0..after.size {
    is_linked(after[depth], generators_at(after, depth + 1))
  } by {
    generated.has_generators(after[depth].generators)
    stays_linked(
      before[depth],
      generators_at(before, depth + 1),
      after[depth],
      generators_at(after, depth + 1),
    )
  }
}

// A generator that reaches a new point gives the identity as its Schreier generator. One that
// reaches a known point gives an element that belongs in the next level.
proof fn trying_splits(
  level: Level,
  next: [Frozen<Perm>],
  coset: Coset,
  generator: Frozen<Perm>,
  to_base: Perm,
) {
  require level.cosets.has(coset), level.generators.has(generator)
  require is_product(generator.value, to_base, coset.to_base)

  spec moved = quotient(coset.to_base, generator.value)
  spec point = generator.images[coset.point]
  claim generates(level.generators, to_base) and moved.images[level.base] == point
  claim generates(next, product(moved, to_base))
  claim if level.coset_at[point] is some(known) {
    is_product(to_base, product(moved, level.cosets[known].to_base), level.cosets[known].to_base)
      and belongs_below(level, product(moved, level.cosets[known].to_base))
  }

  reaches_every_point(coset.to_base)
  generated.has_generators(level.generators)
  generated.has_third(level.generators, generator.value, to_base, coset.to_base)
  generated.has_identity(next, product(moved, to_base))
}
