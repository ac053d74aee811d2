// Why it's enough to look at generators, though normality and commutators are about all elements.
part of normal

proof fn made_by_same(members: Members, perms: [Frozen<Perm>]) {
  require members.are_made_by(perms)
  claim every perm: Perm {
    generates(perms, perm) == generates(members.generators, perm)
  }

  generated.has_subgroup(perms, members.generators)
}

proof fn has_conjugate(members: Members, perm: Perm, by: Perm) {
  require members.has(perm), members.has(by)
  claim members.has(conjugate(perm, by)) and members.has(commutator(perm, by))

  generated.has_third(members.generators, perm, by, product(perm, by))
  generated.has_third(members.generators, by, conjugate(perm, by), product(perm, by))
}

// True if conjugating by `by` takes no member out of the group.
spec fn normalizes(by: Perm, members: Members) -> Bool {
  opaque
  every perm: Perm {
    if members.has(perm) { members.has(conjugate(perm, by)) }
  }
}

proof fn recipe_has_conjugate(
  members: Members,
  perms: [Frozen<Perm>],
  by: Perm,
  recipe: Recipe,
  perm: Perm,
) {
  require makes(recipe, perms, perm),
    perm.images.size == members.degree,
    by.images.size == members.degree
  require every generator in perms { members.has(conjugate(generator.value, by)) }
  claim members.has(conjugate(perm, by))

  if recipe is :undo_then(undone, first, done, second) {
    recipe_has_conjugate(members, perms, by, first, undone)
    recipe_has_conjugate(members, perms, by, second, done)
    conjugate_of_product(undone, perm, done, by)
    generated.has_third(
      members.generators,
      conjugate(undone, by),
      conjugate(perm, by),
      conjugate(done, by),
    )
  }
}

proof fn generator_normalizes(members: Members, perms: [Frozen<Perm>], by: Perm) {
  require members.are_made_by(perms), by.images.size == members.degree
  require every generator in perms { members.has(conjugate(generator.value, by)) }
  claim normalizes(by, members)

  made_by_same(members, perms)
  prove every perm: Perm {
    every recipe: Recipe {
      if makes(recipe, perms, perm) and perm.images.size == members.degree {
        members.has(conjugate(perm, by))
      }
    }
  } by {
    recipe_has_conjugate(members, perms, by, recipe, perm)
  }
}

// The members' conjugates are as many different members, so they're all of them. That's why the
// code needn't conjugate by inverses too.
proof fn is_a_conjugate(chain: Chain, by: Perm, perm: Perm) {
  require normalizes(by, chain.members()), chain.has(perm), by.images.size == chain.degree
  claim any earlier: Perm { chain.has(earlier) and conjugate(earlier, by) == perm }

  all = range_list(0, chain.count()).map(number => chain.element_numbered(number))
  lists_members(chain, all)
  prove every i in 0..all.size {
    every j in 0..all.size {
      if conjugate(all[i], by) == conjugate(all[j], by) { all[i] == all[j] }
    }
  } by {
    conjugates_differ(all[i], all[j], by)
  }

  pigeonhole(all, member => conjugate(member, by), all)
}

proof fn recipe_normalizes(chain: Chain, conjugators: [Frozen<Perm>], recipe: Recipe, by: Perm) {
  require makes(recipe, conjugators, by), by.images.size == chain.degree
  require every generator in conjugators { normalizes(generator.value, chain.members()) }
  claim normalizes(by, chain.members())

  if recipe is :undo_then(undone, first, done, second) {
    recipe_normalizes(chain, conjugators, first, undone)
    recipe_normalizes(chain, conjugators, second, done)
    prove every earlier: Perm {
      if chain.has(earlier) { chain.has(conjugate(conjugate(earlier, undone), by)) }
    } by {
      conjugate_by_product(earlier, undone, by, done)
    }

    prove every perm: Perm {
      if chain.has(perm) { chain.has(conjugate(perm, by)) }
    } by {
      is_a_conjugate(chain, undone, perm)
    }
  }
}

proof fn generators_show_normality(
  chain: Chain,
  perms: [Frozen<Perm>],
  whole: Members,
  conjugators: [Frozen<Perm>],
) {
  require chain.members().are_made_by(perms),
    whole.are_made_by(conjugators),
    chain.degree == whole.degree
  require every perm in perms {
    whole.has(perm.value) and every by in conjugators { chain.has(conjugate(perm.value, by.value)) }
  }

  claim chain.members().are_normal_in(whole)

  made_by_same(whole, conjugators)
  generated.has_subgroup(whole.generators, perms)
  prove every by in conjugators { normalizes(by.value, chain.members()) } by {
    generator_normalizes(chain.members(), perms, by.value)
  }

  prove every by: Perm {
    every recipe: Recipe {
      if makes(recipe, conjugators, by) and by.images.size == chain.degree {
        normalizes(by, chain.members())
      }
    }
  } by {
    recipe_normalizes(chain, conjugators, recipe, by)
  }
}

proof fn has_reverse_commutator(members: Members, a: Perm, b: Perm) {
  require a.images.size == members.degree, b.images.size == members.degree
  claim members.has(commutator(a, b)) == members.has(commutator(b, a))

  commutators_cancel(a, b)
  both = product(commutator(a, b), commutator(b, a))
  generated.has_identity(members.generators, both)
  generated.has_third(members.generators, commutator(a, b), commutator(b, a), both)
}

proof fn recipe_has_commutator(
  members: Members,
  whole: Members,
  perms: [Frozen<Perm>],
  a: Perm,
  recipe: Recipe,
  b: Perm,
) {
  require members.are_normal_in(whole), whole.are_made_by(perms), makes(recipe, perms, b)
  require a.images.size == members.degree, b.images.size == members.degree
  require every perm in perms { members.has(commutator(a, perm.value)) }
  claim members.has(commutator(a, b))

  if recipe is :identity { conjugate_with_identity(a, b) }

  if recipe is :undo_then(undone, first, done, second) {
    recipe_has_commutator(members, whole, perms, a, first, undone)
    recipe_has_commutator(members, whole, perms, a, second, done)
    prove whole.has(b) by { made_by_same(whole, perms) }
    commutator_with_product(a, undone, b, done)
    moved = conjugate(commutator(a, undone), b)
    generated.has_third(members.generators, commutator(a, b), moved, commutator(a, done))
  }
}

proof fn has_commutator(members: Members, whole: Members, perms: [Frozen<Perm>], a: Perm, b: Perm) {
  require members.are_normal_in(whole), whole.are_made_by(perms), whole.has(a), whole.has(b)
  require every perm in perms { members.has(commutator(a, perm.value)) }
  claim members.has(commutator(a, b)) and members.has(commutator(b, a))

  prove generates(perms, b) by { made_by_same(whole, perms) }
  prove every recipe: Recipe {
    if makes(recipe, perms, b) { members.has(commutator(a, b)) }
  } by {
    recipe_has_commutator(members, whole, perms, a, recipe, b)
  }

  has_reverse_commutator(members, a, b)
}

// A normal subgroup that has the generators' commutators has every commutator.
proof fn has_every_commutator(members: Members, whole: Members, perms: [Frozen<Perm>]) {
  require members.are_normal_in(whole), whole.are_made_by(perms)
  require every i in 0..perms.size {
    every j in 0..i { members.has(commutator(perms[i].value, perms[j].value)) }
  }

  claim members.has_commutators_of(whole)

  prove members.degree == whole.degree
  prove every a in perms {
    every b in perms { members.has(commutator(a.value, b.value)) }
  } by {
    has_reverse_commutator(members, a.value, b.value)
    conjugate_with_identity(a.value, a.value)
    generated.has_identity(members.generators, commutator(a.value, a.value))
  }

  prove every a: Perm {
    every b: Perm {
      if whole.has(a) and whole.has(b) { members.has(commutator(a, b)) }
    }
  } by {
    prove every perm in perms { members.has(commutator(a, perm.value)) } by {
      has_commutator(members, whole, perms, perm.value, a)
    }

    // That went from generators to any first element, and this does the same for the second.
    has_commutator(members, whole, perms, a, b)
  }
}

proof fn commutators_make_normal(members: Members, whole: Members) {
  require members.are_within(whole), members.has_commutators_of(whole)
  claim members.are_normal_in(whole)

  prove every perm: Perm {
    every by: Perm {
      if members.has(perm) and whole.has(by) { members.has(conjugate(perm, by)) }
    }
  } by {
    generated.has_third(members.generators, perm, commutator(perm, by), conjugate(perm, by))
  }
}

// True if `other` is one of the groups that a Closure is looking for the smallest of.
spec fn Seeds.fit_in(self, other: Members, whole: Members) -> Bool {
  other.are_normal_in(whole) and match self {
    :listed(perms) => other.has_all(perms)
    :commutators => other.has_commutators_of(whole)
  }
}

spec fn Seeds.force(self, perm: Perm, whole: Members) -> Bool {
  opaque
  whole.has(perm) and every other: Members {
    if @fit_in(other, whole) { other.has(perm) }
  }
}

spec fn Cursor.has_seeded(
  self,
  members: Members,
  seeds: Seeds,
  generators: [Frozen<Perm>],
) -> Bool {
  match seeds {
    :listed(perms) => every row, perm in perms { row >= @row or members.has(perm) }
    :commutators => every row, first in generators {
      every column in 0..row {
        if @has_passed(row, column) {
          members.has(commutator(first.value, generators[column].value))
        }
      }
    }
  }
}

// A group that has nothing left to add, and has added only what it had to, is the one that's
// sought.
proof fn search_is_over(chain: Chain, whole: Members, conjugators: [Frozen<Perm>], seeds: Seeds) {
  spec members = chain.members()

  require whole.are_made_by(conjugators), chain.degree == whole.degree
  require every perm in chain.generators {
    seeds.force(perm.value, whole)
      and every by in conjugators { chain.has(conjugate(perm.value, by.value)) }
  }

  require match seeds {
    :listed(perms) => members.has_all(perms)
    :commutators => every i in 0..conjugators.size {
      every j in 0..i {
        members.has(commutator(conjugators[i].value, conjugators[j].value))
      }
    }
  }

  claim seeds.grow_into(members, whole)

  generators_show_normality(chain, chain.generators, whole, conjugators)
  prove every other: Members {
    if seeds.fit_in(other, whole) { members.are_within(other) }
  } by {
    generated.has_subgroup(other.generators, chain.generators)
  }

  if seeds is :commutators {
    has_every_commutator(members, whole, conjugators)
    prove every other: Members {
      if other.are_within(whole) and other.has_commutators_of(whole) { members.are_within(other) }
    } by {
      commutators_make_normal(other, whole)
    }
  }
}
