part of perm

pub proof fn reaches_every_point(perm: Perm) {
  claim every y in 0..perm.images.size {
    any x in 0..perm.images.size { perm.images[x] == y }
  }

  pigeonhole_in_range(perm.images, image => Int(image), 0, perm.images.size)
}

// Any two permutations of a product decide the third.
pub proof fn products_agree(a: Perm, b: Perm, c: Perm, x: Perm, y: Perm, z: Perm) {
  require is_product(a, b, c), is_product(x, y, z)
  claim if a == x and b == y { c == z }
  claim if a == x and c == z { b == y }
  claim if b == y and c == z { a == x }

  reaches_every_point(a)
}

pub proof fn identities_agree(a: Perm, b: Perm) {
  require a.is_identity(), b.is_identity(), a.images.size == b.images.size
  claim a == b
}
