// A group's orbits, which come straight from its generators and need no stabilizer chain.
part proofs/orbits

import ./generated { Recipe, generates, makes }
import ./members { Members }
import ./perm { Degree, Perm, Point, identity, max_degree, product, quotient, reaches_every_point }

// `leaders[x]` is the smallest point in x's orbit.
pub type Orbits { leaders: List<Point> }
  claim @leaders.size <= max_degree
  claim every x, leader in @leaders { leader <= x and @leaders[leader] == leader }

pub spec fn Orbits.has(self, point: Point) -> Bool { point < @leaders.size }

// True if two points have the same leader just when a member takes one to the other.
pub spec fn Orbits.are_of(self, members: Members) -> Bool {
  opaque
  @leaders.size == members.degree and every x in 0..members.degree {
    every y in 0..members.degree { (@leaders[x] == @leaders[y]) == members.takes(x, y) }
  }
}

pub fn Orbits.new(degree: Degree, generators: [Frozen<Perm>]) -> Orbits {
  proved require every generator in generators { generator.images.size == degree }

  spec members = Members { degree, generators }
  claim result.are_of(members)

  var leaders = List.filled_by(degree, x => Point(x)), unexplored = List<Point>()
  proof stays_put(members)
  for leader in 0..degree {
    invariant unexplored.is_empty() and are_leaders_below(leaders, members, leader)

    // The orbits that have been found so far are whole.
    invariant are_closed_below(leaders, generators, leader)

    if leaders[leader] != leader { continue }

    unexplored.push(Point(leader))
    while unexplored.pop() is some(point) {
      for done, generator in generators {
        invariant are_leaders_below(leaders, members, leader + 1) and leaders[leader] == leader
        invariant are_closed_below(leaders, generators, leader)
        invariant every x in unexplored { x < degree and leaders[x] == leader }
        invariant leaders[point] == leader
        invariant every i in 0..done { leaders[generators[i].images[point]] == leader }
        invariant every x in 0..degree {
          leaders[x] != leader
            or x == point
            or unexplored.has(Point(x))
            or is_explored(leaders, generators, x)
        }

        image = generator.images[point]
        if leaders[image] == leader { continue }
        proof generator_takes(members, generator, leader, point)
        leaders[image] = Point(leader)
        unexplored.push(image)
      }
    }

    prove every generator in generators {
      every x in 0..degree {
        (leaders[generator.images[x]] == leader) == (leaders[x] == leader)
      }
    } by {
      is_not_entered(leaders, generator.value, leader)
    }
  }

  proof leaders_decide(leaders, members)
  Orbits { leaders }
}

// Returns the orbit's points in order.
pub fn Orbits.orbit_of(self, point: Point) -> List<Point> {
  proved require @has(point)
  claim every members: Members {
    if @are_of(members) { members.has_orbit(point, result) }
  }

  wanted = @leaders[point]
  var orbit = List<Point>()
  for x, leader in @leaders {
    invariant is_led_by(orbit, @leaders, wanted, x)

    if leader == wanted { orbit.push(Point(x)) }
  }

  orbit
}

// Returns every orbit, in the order of their smallest points.
pub fn Orbits.all(self) -> List<List<Point>> {
  claim every members: Members {
    if @are_of(members) { members.has_orbits(result) }
  }

  var orbits = Map<Point, List<Point>>()
  for x, leader in @leaders {
    invariant every y: Point { orbits.has(y) == (y < x and @leaders[y] == y) }
    invariant every first, orbit in orbits {
      orbit.size > 0 and orbit[0] == first and is_led_by(orbit, @leaders, first, x)
    }

    invariant every i in 1..orbits.size {
      orbits.entry_list()[i - 1].key < orbits.entry_list()[i].key
    }

    orbits.get_or_insert(leader, []).push(Point(x))
  }

  orbits.values()
}
