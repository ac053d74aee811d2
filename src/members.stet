// A group as a client thinks of it, and what makes an answer about it true. This is all proof code,
// and knows nothing of how the server works its answers out.
import ./generated { generates, generates_all }
import ./perm { Degree, Perm, Point, commutator, conjugate }

pub spec data Members { degree: Degree, generators: List<Frozen<Perm>> }

// True if the generators can be combined to make `perm`.
pub spec fn Members.has(self, perm: Perm) -> Bool {
  perm.images.size == @degree and generates(@generators, perm)
}

pub spec fn Members.are_generated_by(self, degree: Degree, perms: [Perm]) -> Bool {
  @degree == degree and @generators.map(generator => generator.value) == perms
}

// True if `perms` generate this same group.
pub spec fn Members.are_made_by(self, perms: [Frozen<Perm>]) -> Bool {
  (every perm in perms { @has(perm.value) }) and generates_all(perms, @generators)
}

pub spec fn Members.are_within(self, whole: Members) -> Bool {
  opaque
  @degree == whole.degree and every perm: Perm {
    if @has(perm) { whole.has(perm) }
  }
}

pub spec fn Members.are_normal_in(self, whole: Members) -> Bool {
  opaque
  @are_within(whole) and every perm: Perm {
    every by: Perm {
      if @has(perm) and whole.has(by) { @has(conjugate(perm, by)) }
    }
  }
}

pub spec fn Members.has_all(self, perms: [Perm]) -> Bool {
  every perm in perms { @has(perm) }
}

// True if these are the smallest normal subgroup of `whole` that has `perms`.
pub spec fn Members.are_closure(self, whole: Members, perms: [Perm]) -> Bool {
  opaque
  @are_normal_in(whole) and @has_all(perms) and every other: Members {
    if other.are_normal_in(whole) and other.has_all(perms) { @are_within(other) }
  }
}

pub spec fn Members.has_commutators_of(self, whole: Members) -> Bool {
  opaque
  every a: Perm {
    every b: Perm {
      if whole.has(a) and whole.has(b) { @has(commutator(a, b)) }
    }
  }
}

// True if these are the smallest subgroup of `whole` that has the commutator of each of its pairs.
pub spec fn Members.are_derived(self, whole: Members) -> Bool {
  opaque
  @are_within(whole) and @has_commutators_of(whole) and every other: Members {
    if other.are_within(whole) and other.has_commutators_of(whole) { @are_within(other) }
  }
}

// True if these are just the members of `whole` that fix every one of the points.
pub spec fn Members.are_stabilizer(self, whole: Members, points: [Point]) -> Bool {
  opaque
  @degree == whole.degree
    and every perm: Perm { @has(perm) == (whole.has(perm) and perm.fixes_all(points)) }
}

// True if `perms` are all members, and all different.
pub spec fn Members.has_distinct(self, perms: [Perm]) -> Bool {
  opaque
  perms.all_distinct(perm => perm) and every perm in perms { @has(perm) }
}

// True if `perms` has every member exactly once, and nothing else.
pub spec fn Members.are_listed_by(self, perms: [Perm]) -> Bool {
  opaque
  @has_distinct(perms) and every perm: Perm {
    if @has(perm) { perms.has(perm) }
  }
}

// A list that may be longer than code's lists can be.
pub spec data Enumeration { perms: List<Perm> }

pub spec fn Members.has_size(self, size: Int) -> Bool {
  opaque
  any all: Enumeration { @are_listed_by(all.perms) and all.perms.size == size }
}

// True if some member takes x to y.
pub spec fn Members.takes(self, x: Int, y: Int) -> Bool {
  opaque
  0 <= x < @degree and any perm: Perm { @has(perm) and perm.images[x] == y }
}

// True if `points` are, in order, just those that the members take `point` to.
pub spec fn Members.has_orbit(self, point: Point, points: [Point]) -> Bool {
  opaque
  (every i in 1..points.size { points[i - 1] < points[i] })
    and every y: Point { points.has(y) == @takes(point, y) }
}

// True if `orbits` has each orbit once, in the order of their smallest points.
pub spec fn Members.has_orbits(self, orbits: [List<Point>]) -> Bool {
  opaque
  (every orbit in orbits { orbit.size > 0 and @has_orbit(orbit[0], orbit) })
    and (every i in 1..orbits.size { orbits[i - 1][0] < orbits[i][0] })
    and every x in 0..@degree {
      any orbit in orbits { orbit.has(Point(x)) }
    }
}

// A group is within another just when its generators are.
pub proof fn generators_decide_within(inner: Members, whole: Members) {
  require inner.degree == whole.degree
  require every generator in inner.generators { generator.images.size == inner.degree }
  claim inner.are_within(whole) == generates_all(whole.generators, inner.generators)

  generated.has_generators(inner.generators)
  if generates_all(whole.generators, inner.generators) {
    generated.has_subgroup(whole.generators, inner.generators)
  }
}
