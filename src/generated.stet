// What it means for some permutations to generate another. This is all proof code. It knows nothing
// of stabilizer chains, and is what chain.stet's claims measure them against.
import ./perm { Perm, Point, is_product, quotient, reaches_every_point }

// A way to make a permutation: as the identity, as a generator, or by undoing one that has a recipe
// and then doing another that has. That last step is enough for inverses and products too.
pub spec type Recipe = identity | generator | undo_then(Perm, Recipe, Perm, Recipe)

pub spec fn makes(recipe: Recipe, generators: [Frozen<Perm>], perm: Perm) -> Bool {
  match recipe {
    :identity => perm.is_identity()
    :generator => any generator in generators { generator.value == perm }
    :undo_then(undone, first, done, second) => makes(first, generators, undone)
      and makes(second, generators, done)
      and is_product(undone, perm, done)
  }
}

pub spec fn generates(generators: [Frozen<Perm>], perm: Perm) -> Bool {
  opaque
  any recipe: Recipe { makes(recipe, generators, perm) }
}

// True if the group that `inner` generates is inside the one that `outer` does.
pub spec fn generates_all(outer: [Frozen<Perm>], inner: [Frozen<Perm>]) -> Bool {
  every generator in inner { generates(outer, generator.value) }
}

proof fn by_recipe(recipe: Recipe, generators: [Frozen<Perm>], perm: Perm) {
  require makes(recipe, generators, perm)
  claim generates(generators, perm)
}

pub proof fn has_identity(generators: [Frozen<Perm>], perm: Perm) {
  require perm.is_identity()
  claim generates(generators, perm)

  by_recipe(:identity, generators, perm)
}

pub proof fn has_generators(generators: [Frozen<Perm>]) {
  claim generates_all(generators, generators)

  prove every generator in generators { generates(generators, generator.value) } by {
    by_recipe(:generator, generators, generator.value)
  }
}

proof fn has_quotient(generators: [Frozen<Perm>], undone: Perm, perm: Perm, done: Perm) {
  require generates(generators, undone), generates(generators, done), is_product(undone, perm, done)
  claim generates(generators, perm)

  prove every first: Recipe {
    every second: Recipe {
      if makes(first, generators, undone) and makes(second, generators, done) {
        generates(generators, perm)
      }
    }
  } by {
    by_recipe(:undo_then(undone, first, done, second), generators, perm)
  }
}

// A group that has any two permutations of a product has the third.
pub proof fn has_third(generators: [Frozen<Perm>], a: Perm, b: Perm, c: Perm) {
  require is_product(a, b, c)
  claim if generates(generators, a) { generates(generators, b) == generates(generators, c) }
  claim if generates(generators, b) { generates(generators, a) == generates(generators, c) }

  identity = quotient(a, a)
  has_identity(generators, identity)
  a_inverse = quotient(a, identity)
  b_inverse = quotient(b, identity)
  c_inverse = quotient(c, identity)

  // b undoes a and does c, and c undoes a's inverse and does b.
  if generates(generators, a) {
    has_quotient(generators, a, a_inverse, identity)
    if generates(generators, c) { has_quotient(generators, a, b, c) }
    if generates(generators, b) { has_quotient(generators, a_inverse, c, b) }
  }

  // a undoes c's inverse and does b's inverse.
  if generates(generators, b) and generates(generators, c) {
    has_quotient(generators, b, b_inverse, identity)
    has_quotient(generators, c, c_inverse, identity)
    has_quotient(generators, c_inverse, a, b_inverse)
  }
}

pub proof fn has_subgroup(outer: [Frozen<Perm>], inner: [Frozen<Perm>]) {
  require generates_all(outer, inner)
  claim every perm: Perm {
    if generates(inner, perm) { generates(outer, perm) }
  }

  prove every perm: Perm {
    every recipe: Recipe {
      if makes(recipe, inner, perm) { generates(outer, perm) }
    }
  } by {
    follows_recipe(outer, inner, recipe, perm)
  }
}

proof fn follows_recipe(outer: [Frozen<Perm>], inner: [Frozen<Perm>], recipe: Recipe, perm: Perm) {
  require generates_all(outer, inner), makes(recipe, inner, perm)
  claim generates(outer, perm)

  if recipe is :undo_then(undone, first, done, second) {
    follows_recipe(outer, inner, first, undone)
    follows_recipe(outer, inner, second, done)
    has_quotient(outer, undone, perm, done)
  }
}

pub proof fn more_generators(fewer: [Frozen<Perm>], more: [Frozen<Perm>]) {
  require fewer.is_prefix_of(more)
  claim every perm: Perm {
    if generates(fewer, perm) { generates(more, perm) }
  }

  has_generators(more)
  has_subgroup(more, fewer)
}

// A point that all the generators fix is fixed by their whole group.
pub proof fn keeps_fixed(generators: [Frozen<Perm>], point: Point, perm: Perm) {
  require generates(generators, perm), point < perm.images.size
  require every generator in generators { generator.fixes(point) }
  claim perm.fixes(point)

  prove every recipe: Recipe {
    if makes(recipe, generators, perm) { perm.fixes(point) }
  } by {
    recipe_keeps_fixed(generators, point, recipe, perm)
  }
}

proof fn recipe_keeps_fixed(generators: [Frozen<Perm>], point: Point, recipe: Recipe, perm: Perm) {
  require makes(recipe, generators, perm), point < perm.images.size
  require every generator in generators { generator.fixes(point) }
  claim perm.fixes(point)

  if recipe is :undo_then(undone, first, done, second) {
    recipe_keeps_fixed(generators, point, first, undone)
    recipe_keeps_fixed(generators, point, second, done)
  }
}

pub proof fn only_identity(perm: Perm) {
  require generates([], perm)
  claim perm.is_identity()

  prove every x in 0..perm.images.size { perm.images[x] == x } by {
    keeps_fixed([], Point(x), perm)
  }
}
