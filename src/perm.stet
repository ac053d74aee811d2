// Permutations of the points 0..degree. Clients count points from 1, and only notation.stet knows.
part proofs/perm

pub const max_degree = 10_000

pub type Degree = Int where 1 <= it <= max_degree
pub type Point = u16

// `images[x]` is the point that x moves to.
pub type Perm { pub readonly images: List<Point> }
  claim is_rearrangement(@images)

spec fn is_rearrangement(images: [Point]) -> Bool {
  images.size <= max_degree
    and (every x in 0..images.size { images[x] < images.size })
    and every x in 0..images.size {
      every y in 0..images.size {
        if images[x] == images[y] { x == y }
      }
    }
}

pub spec fn Perm.fixes(self, x: Point) -> Bool { x < @images.size and @images[x] == x }

pub spec fn Perm.fixes_all(self, points: [Point]) -> Bool {
  opaque
  every point in points { @fixes(point) }
}

pub spec fn Perm.is_identity(self) -> Bool {
  every x in 0..@images.size { @images[x] == x }
}

// True if `whole` does what `first` does and then what `second` does.
pub spec fn is_product(first: Perm, second: Perm, whole: Perm) -> Bool {
  first.images.size == whole.images.size
    and second.images.size == whole.images.size
    and every x in 0..whole.images.size { whole.images[x] == second.images[first.images[x]] }
}

pub spec fn identity(degree: Degree) -> Perm {
  opaque

  claim result.images.size == degree and result.is_identity()

  Perm { images: range_list(0, degree).map(x => Point.of(x) else 0) }
}

// Does `first` and then `second`.
pub spec fn product(first: Perm, second: Perm) -> Perm {
  opaque

  claim if first.images.size == second.images.size { is_product(first, second, result) }

  if first.images.size != second.images.size { return first }
  Perm { images: first.images.map(image => second.images.get(image) else 0) }
}

// Undoes `first` and then does `second`.
pub spec fn quotient(first: Perm, second: Perm) -> Perm {
  opaque

  claim if first.images.size == second.images.size { is_product(first, result, second) }

  if first.images.size != second.images.size { return first }
  proof reaches_every_point(first)
  points = range_list(0, first.images.size)
  Perm {
    images: points.map(
      x => second.images.get(first.images.find_where(image => image == x) else 0) else 0
    ),
  }
}

// Undoes `by`, does `perm`, and then does `by`.
pub spec fn conjugate(perm: Perm, by: Perm) -> Perm {
  opaque

  claim if perm.images.size == by.images.size { result.images.size == by.images.size }

  quotient(by, product(perm, by))
}

// Undoes `a`, undoes `b`, does `a`, and then does `b`.
pub spec fn commutator(a: Perm, b: Perm) -> Perm {
  opaque

  claim if a.images.size == b.images.size { is_product(a, result, conjugate(a, b)) }

  quotient(a, conjugate(a, b))
}

pub fn Perm.identity(degree: Degree) -> Perm {
  claim result.images.size == degree and result.is_identity()

  Perm { images: List.filled_by(degree, x => Point(x)) }
}

// Exchanges the images of two points.
pub fn Perm.swap(edit self, x: Point, y: Point) {
  claim @images.size == old @images.size

  @images.swap(x, y)
}

// Returns none for the identity.
pub fn Perm.first_moved(self) -> Point? {
  claim (result is none) == @is_identity()
  claim if result is some(x) { x < @images.size and @images[x] != x }

  for x, image in @images {
    if image != x { return Point(x) }
  }

  none
}

// Becomes the permutation that does what this one did, and then `next`.
pub fn Perm.then(edit self, next: Perm) {
  require next.images.size == @images.size
  claim is_product(old self, next, self)

  for edit image in @images { image = next.images[image] }
}

// Returns the permutation that undoes this one, and then does `next`.
pub fn Perm.undo_then(self, next: Perm) -> Perm {
  require next.images.size == @images.size
  claim is_product(self, result, next)

  var images = List.filled(@images.size, Point(0))
  for x, image in @images {
    invariant every y in 0..x { images[@images[y]] == next.images[y] }

    images[image] = next.images[x]
  }

  proof reaches_every_point(self)
  Perm { images }
}

pub fn Perm.conjugated_by(self, by: Perm) -> Perm {
  require by.images.size == @images.size
  claim result == conjugate(self, by) and result.images.size == @images.size

  var followed = copy self
  followed.then(by)
  by.undo_then(followed)
}

pub fn Perm.commutator_with(self, other: Perm) -> Perm {
  require other.images.size == @images.size
  claim result == commutator(self, other) and result.images.size == @images.size

  @undo_then(@conjugated_by(other))
}
