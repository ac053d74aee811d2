part of perm

pub proof fn reaches_every_point(perm: Perm) {
  claim every y in 0..perm.images.size {
    any x in 0..perm.images.size { perm.images[x] == y }
  }

  pigeonhole_in_range(perm.images, image => Int(image), 0, perm.images.size)
}
