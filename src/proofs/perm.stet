part of perm

pub proof fn reaches_every_point(perm: Perm) {
  claim every y in 0..perm.images.size {
    any x in 0..perm.images.size { perm.images[x] == y }
  }

  pigeonhole_in_range(perm.images, image => Int(image), 0, perm.images.size)
}

// Any two permutations of a product decide the third.
pub proof fn products_agree(a: Perm, b: Perm, c: Perm, x: Perm, y: Perm, z: Perm) {
  require is_product(a, b, c), is_product(x, y, z)
  claim if a == x and b == y { c == z }
  claim if a == x and c == z { b == y }
  claim if b == y and c == z { a == x }

  reaches_every_point(a)
}

pub proof fn identities_agree(a: Perm, b: Perm) {
  require a.is_identity(), b.is_identity(), a.images.size == b.images.size
  claim a == b
}

// A conjugate is the same permutation with its points renamed.
proof fn conjugate_renames(perm: Perm, by: Perm) {
  require perm.images.size == by.images.size
  claim every x, image in perm.images {
    conjugate(perm, by).images[by.images[x]] == by.images[image]
  }
}

pub proof fn conjugate_with_identity(perm: Perm, by: Perm) {
  require perm.images.size == by.images.size, perm.is_identity() or by.is_identity() or perm == by
  claim conjugate(perm, by) == perm and commutator(perm, by).is_identity()

  conjugate_renames(perm, by)
  reaches_every_point(by)
  reaches_every_point(perm)
}

pub proof fn conjugate_of_product(a: Perm, b: Perm, c: Perm, by: Perm) {
  require is_product(a, b, c), by.images.size == c.images.size
  claim is_product(conjugate(a, by), conjugate(b, by), conjugate(c, by))

  conjugate_renames(a, by)
  reaches_every_point(by)
}

pub proof fn conjugate_by_product(perm: Perm, a: Perm, b: Perm, c: Perm) {
  require is_product(a, b, c), perm.images.size == c.images.size
  claim conjugate(conjugate(perm, a), b) == conjugate(perm, c)

  conjugate_renames(perm, c)
  reaches_every_point(c)
}

pub proof fn conjugates_differ(a: Perm, b: Perm, by: Perm) {
  require a.images.size == by.images.size, b.images.size == by.images.size
  claim if conjugate(a, by) == conjugate(b, by) { a == b }
}

pub proof fn commutators_cancel(a: Perm, b: Perm) {
  require a.images.size == b.images.size
  claim product(commutator(a, b), commutator(b, a)).is_identity()

  conjugate_renames(b, a)
  reaches_every_point(product(b, a))
}

pub proof fn commutator_with_product(perm: Perm, a: Perm, b: Perm, c: Perm) {
  require is_product(a, b, c), perm.images.size == c.images.size
  claim is_product(commutator(perm, b), conjugate(commutator(perm, a), b), commutator(perm, c))

  conjugate_by_product(perm, a, b, c)
  conjugate_of_product(perm, commutator(perm, a), conjugate(perm, a), b)
  reaches_every_point(perm)
}
