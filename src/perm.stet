// Permutations of the points 0..degree. Clients count points from 1, and only notation.stet knows.

pub const max_degree = 10_000

pub type Degree = Int where 1 <= it <= max_degree
pub type Point = u16

// `images[x]` is the point that x moves to.
pub type Perm { pub readonly images: List<Point> }

pub fn Perm.identity(degree: Degree) -> Perm {
  Perm { images: List.filled_by(degree, x => Point(x)) }
}

// Exchanges the images of two points.
pub fn Perm.swap(edit self, x: Point, y: Point) { @images.swap(x, y) }
