// A group's orbits, which come straight from its generators and need no stabilizer chain.
import ./perm { Degree, Perm, Point }

// `leaders[x]` is the smallest point in x's orbit.
pub type Orbits { leaders: List<Point> }

pub fn Orbits.new(degree: Degree, generators: [Frozen<Perm>]) -> Orbits {
  var leaders = List.filled_by(degree, x => Point(x)), unexplored = List<Point>()
  for leader in 0..degree {
    if leaders[leader] != leader { continue }
    unexplored.push(Point(leader))
    while unexplored.pop() is some(point) {
      for generator in generators {
        image = generator.images[point]
        if leaders[image] == leader { continue }
        leaders[image] = Point(leader)
        unexplored.push(image)
      }
    }
  }

  Orbits { leaders }
}

// Returns the orbit's points in order.
pub fn Orbits.orbit_of(self, point: Point) -> List<Point> {
  var orbit = List<Point>()
  for x, leader in @leaders {
    if leader == @leaders[point] { orbit.push(Point(x)) }
  }

  orbit
}

// Returns every orbit, in the order of their smallest points.
pub fn Orbits.all(self) -> List<List<Point>> {
  var orbits = Map<Point, List<Point>>()
  for x, leader in @leaders { orbits.get_or_insert(leader, []).push(Point(x)) }
  orbits.values()
}
