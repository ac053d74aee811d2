// Schreier's lemma: once every generator has been tried on every coset, each element of a level's
// group splits into a coset and an element of the next level's group. So sifting misses no member.
part of chain

spec fn is_finished(level: Level, next: [Frozen<Perm>]) -> Bool {
  is_linked(level, next) and is_all_tried(level)
}

// True if following any permutation by `step` makes no difference to whether it splits.
spec fn keeps_splitting(level: Level, next: [Frozen<Perm>], step: Perm) -> Bool {
  every perm: Perm {
    if perm.images.size == step.images.size {
      splits(level, next, product(perm, step)) == splits(level, next, perm)
    }
  }
}

proof fn every_member_splits(level: Level, next: [Frozen<Perm>], perm: Perm) {
  require is_finished(level, next), generates(level.generators, perm)
  require perm.images.size == level.coset_at.size
  claim splits(level, next, perm)

  prove every recipe: Recipe {
    if makes(recipe, level.generators, perm) { keeps_splitting(level, next, perm) }
  } by {
    recipe_keeps_splitting(level, next, recipe, perm)
  }

  start = level.cosets[0].to_base
  generated.has_identity(next, product(start, start))
}

proof fn recipe_keeps_splitting(level: Level, next: [Frozen<Perm>], recipe: Recipe, step: Perm) {
  require is_finished(level, next), makes(recipe, level.generators, step)
  require step.images.size == level.coset_at.size
  claim keeps_splitting(level, next, step)

  if recipe is :generator {
    prove every index, generator in level.generators {
      keeps_splitting(level, next, generator.value)
    } by {
      generator_keeps_splitting(level, next, index)
    }
  }

  if recipe is :undo_then(undone, first, done, second) {
    recipe_keeps_splitting(level, next, first, undone)
    recipe_keeps_splitting(level, next, second, done)
    prove every perm: Perm {
      if perm.images.size == step.images.size {
        splits(level, next, product(perm, step)) == splits(level, next, perm)
      }
    } by {
      earlier = product(perm, quotient(undone, level.cosets[0].to_base))
      prove product(earlier, undone) == perm
      prove product(earlier, done) == product(perm, step)
    }
  }
}

proof fn generator_keeps_splitting(level: Level, next: [Frozen<Perm>], index: Int) {
  require is_finished(level, next), 0 <= index < level.generators.size
  claim keeps_splitting(level, next, level.generators[index].value)

  generator = level.generators[index].value
  prove every perm: Perm {
    if perm.images.size == generator.images.size {
      splits(level, next, product(perm, generator)) == splits(level, next, perm)
    }
  } by {
    if level.coset_at[perm.images[level.base]] is some(position) {
      coset_keeps_splitting(level, next, index, position, perm)
    } else {
      orbit_is_not_entered(level, next, index, perm.images[level.base])
    }
  }
}

proof fn was_tried(level: Level, next: [Frozen<Perm>], index: Int, position: Int) {
  require is_finished(level, next),
    0 <= index < level.generators.size,
    0 <= position < level.cosets.size

  spec moved = quotient(level.cosets[position].to_base, level.generators[index].value)
  claim splits(level, next, moved)
  claim moved.images[level.base] == level.generators[index].images[level.cosets[position].point]
}

proof fn coset_keeps_splitting(
  level: Level,
  next: [Frozen<Perm>],
  index: Int,
  position: u16,
  perm: Perm,
) {
  require is_finished(level, next), 0 <= index < level.generators.size
  require perm.images.size == level.coset_at.size,
    level.coset_at[perm.images[level.base]] == position
  claim splits(level, next, product(perm, level.generators[index].value))
    == splits(level, next, perm)

  was_tried(level, next, index, position)
  generator = level.generators[index].value
  from = level.cosets[position].to_base
  if level.coset_at[generator.images[perm.images[level.base]]] is some(reached) {
    to = level.cosets[reached].to_base
    schreier_generator = product(quotient(from, generator), to)
    generated.has_third(
      next,
      product(perm, from),
      schreier_generator,
      product(product(perm, generator), to),
    )
  }
}

// A generator takes the orbit's points to as many different points of the orbit, so there's no room
// for it to bring in another.
proof fn orbit_is_not_entered(level: Level, next: [Frozen<Perm>], index: Int, point: Point) {
  require is_finished(level, next), 0 <= index < level.generators.size
  require point < level.coset_at.size, level.coset_at[point] is none
  claim level.coset_at[level.generators[index].images[point]] is none

  images = level.generators[index].images
  prove every position, coset in level.cosets {
    level.coset_at[images[coset.point]] is not none
  } by {
    was_tried(level, next, index, position)
  }

  pigeonhole_in_range(
    level.cosets,
    coset => Int(level.coset_at[images[coset.point]] else 0),
    0,
    level.cosets.size,
  )
}

// A residue that's in the first level's group is in the group of each level that it has reached.
proof fn residue_is_member(levels: [Level], end: Int, residue: Perm) {
  require are_linked(levels, residue.images.size), are_all_tried(levels, 0), 0 <= end <= levels.size
  require generates(generators_at(levels, 0), residue)
  require every depth in 0..end { residue.fixes(levels[depth].base) }
  decreases end
  claim generates(generators_at(levels, end), residue)

  if end > 0 {
    residue_is_member(levels, end - 1, residue)
    every_member_splits(levels[end - 1], generators_at(levels, end), residue)
    prove product(residue, levels[end - 1].cosets[0].to_base) == residue
  }
}

// Sifting through a finished chain ends at the identity for its members, and for nothing else.
proof fn sifting_decides(chain: Chain, end: Size, perm: Perm, residue: Perm) {
  spec levels = chain.levels

  require perm.images.size == chain.degree,
    end <= levels.size,
    is_sifted(levels, 0, end, perm, residue)
  require end == levels.size or levels[end].coset_at[residue.images[levels[end].base]] is none

  claim residue.is_identity() == generates(chain.generators, perm)

  residue_stands_in(levels, 0, end, perm, residue, chain.generators)
  generated.has_subgroup(generators_at(levels, 0), chain.generators)
  if generates(chain.generators, perm) {
    residue_is_member(levels, end, residue)
    if end < levels.size {
      every_member_splits(levels[end], generators_at(levels, end + 1), residue)
    } else {
      generated.only_identity(residue)
    }
  }
}
