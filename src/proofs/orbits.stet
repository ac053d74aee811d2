// Following the generators from a point reaches just the points that the whole group takes it to.
part of orbits

// A point that has been reached from a leader below `end` has that leader, and any other has
// itself.
spec fn are_leaders_below(leaders: [Point], members: Members, end: Int) -> Bool {
  leaders.size == members.degree and every x, leader in leaders {
    leader <= x
      and leaders[leader] == leader
      and (leader < end or leader == x)
      and members.takes(leader, x)
  }
}

// No generator leads into or out of the points that have a leader below `end`.
spec fn are_closed_below(leaders: [Point], generators: [Frozen<Perm>], end: Int) -> Bool {
  every generator in generators {
    generator.images.size == leaders.size and every x, image in generator.images {
      if leaders[x] < end or leaders[image] < end { leaders[image] == leaders[x] }
    }
  }
}

spec fn is_explored(leaders: [Point], generators: [Frozen<Perm>], x: Int) -> Bool {
  0 <= x < leaders.size and every generator in generators {
    generator.images.size == leaders.size and leaders[generator.images[x]] == leaders[x]
  }
}

// True if `points` are, in order, those below `end` that have this leader.
spec fn is_led_by(points: [Point], leaders: [Point], leader: Point, end: Int) -> Bool {
  (every i in 1..points.size { points[i - 1] < points[i] }) and every y: Point {
    points.has(y) == (y < end and y < leaders.size and leaders[y] == leader)
  }
}

proof fn stays_put(members: Members) {
  claim every x in 0..members.degree { members.takes(x, x) } by {
    generated.has_identity(members.generators, identity(members.degree))
  }
}

proof fn generator_takes(members: Members, generator: Frozen<Perm>, x: Int, y: Point) {
  require members.generators.has(generator), generator.images.size == members.degree
  require y < members.degree, members.takes(x, y)
  claim members.takes(x, generator.images[y])

  generated.has_generators(members.generators)
  prove every perm: Perm {
    if members.has(perm) and perm.images[x] == y { members.takes(x, generator.images[y]) }
  } by {
    generated.has_third(members.generators, perm, generator.value, product(perm, generator.value))
  }
}

proof fn takes_between(members: Members, leader: Int, x: Int, y: Int) {
  require members.takes(leader, x), members.takes(leader, y)
  claim members.takes(x, y)

  prove every to_x: Perm {
    every to_y: Perm {
      if members.has(to_x)
          and to_x.images[leader] == x
          and members.has(to_y)
          and to_y.images[leader] == y {
        members.takes(x, y)
      }
    }
  } by {
    generated.has_third(members.generators, to_x, quotient(to_x, to_y), to_y)
  }
}

// A permutation that keeps a leader's points among themselves has no room to bring in another.
proof fn is_not_entered(leaders: [Point], perm: Perm, leader: Int) {
  require perm.images.size == leaders.size
  require every x, image in perm.images { leaders[x] != leader or leaders[image] == leader }
  claim every x, image in perm.images { (leaders[image] == leader) == (leaders[x] == leader) }

  points = range_list(0, leaders.size).filter(x => leaders[x] == leader)
  prove every x in points { 0 <= x < leaders.size and leaders[x] == leader }
  prove every x in 0..leaders.size { leaders[x] != leader or points.has(x) }
  pigeonhole(points, x => Int(perm.images.get(x) else 0), points)
}

proof fn recipe_keeps_leaders(
  leaders: [Point],
  generators: [Frozen<Perm>],
  recipe: Recipe,
  perm: Perm,
) {
  require makes(recipe, generators, perm), perm.images.size == leaders.size
  require every x in 0..leaders.size { is_explored(leaders, generators, x) }
  claim every x, image in perm.images { leaders[image] == leaders[x] }

  if recipe is :undo_then(undone, first, done, second) {
    recipe_keeps_leaders(leaders, generators, first, undone)
    recipe_keeps_leaders(leaders, generators, second, done)
    reaches_every_point(undone)
  }
}

proof fn leaders_decide(leaders: [Point], members: Members) {
  require are_leaders_below(leaders, members, members.degree)
  require are_closed_below(leaders, members.generators, members.degree)
  claim every x in 0..members.degree {
    every y in 0..members.degree { (leaders[x] == leaders[y]) == members.takes(x, y) }
  } by {
    if leaders[x] == leaders[y] {
      takes_between(members, leaders[x], x, y)
    } else {
      prove every perm: Perm {
        every recipe: Recipe {
          if perm.images.size == members.degree and makes(recipe, members.generators, perm) {
            perm.images[x] != y
          }
        }
      } by {
        recipe_keeps_leaders(leaders, members.generators, recipe, perm)
      }
    }
  }
}
