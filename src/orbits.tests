import ./notation { parse_perm }
import ./plain { Swaps, perm_of, small_degree }

expect Orbits.new(3, []).all() == [[0], [1], [2]]

expect Orbits.new(6, ["(1,5)(2,6)", "(3,5)"].map(text => Frozen.of(parse_perm(text, 6)))).all()
  == [[0, 2, 4], [1, 5], [3]]

test "a point's orbit is where the group's elements take it" (drawn: List<Swaps>) {
  generators = drawn.map(swaps => Frozen.of(perm_of(swaps)))
  elements = plain.all_products(small_degree, generators.map(perm => perm.images))
  orbits = Orbits.new(small_degree, generators)
  expected = List.filled_by(small_degree, x => plain.orbit(elements, Point(x)))
  for x, orbit in expected { expect orbits.orbit_of(Point(x)) == orbit }
  expect orbits.all() == Set.of(expected).keys()
}
