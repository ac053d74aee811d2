// Permutations of the points 0..degree. Clients count points from 1, and only notation.stet knows.

pub const max_degree = 10_000

pub type Degree = Int where 1 <= it <= max_degree
pub type Point = u16

// `images[x]` is the point that x moves to.
pub type Perm { pub readonly images: List<Point> }

// About how many bytes one permutation takes, with its list and the allocator's overhead.
pub fn perm_memory(degree: Degree) -> Int { 2 * degree + degree / 4 + 64 }

pub fn Perm.identity(degree: Degree) -> Perm {
  Perm { images: List.filled_by(degree, x => Point(x)) }
}

// Exchanges the images of two points.
pub fn Perm.swap(edit self, x: Point, y: Point) { @images.swap(x, y) }

// Returns none for the identity.
pub fn Perm.first_moved(self) -> Point? {
  for x, image in @images {
    if image != x { return Point(x) }
  }

  none
}

// Becomes the permutation that does what this one did, and then `next`.
pub fn Perm.then(edit self, next: Perm) {
  require next.images.size == @images.size

  for edit image in @images { image = next.images[image] }
}

// Returns the permutation that undoes this one, and then does `next`.
pub fn Perm.undo_then(self, next: Perm) -> Perm {
  require next.images.size == @images.size

  var images = List.filled(@images.size, Point(0))
  for x, image in @images { images[image] = next.images[x] }
  Perm { images }
}
