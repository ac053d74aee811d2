import ./known
import ./notation { parse_perm }
import ./plain { Swaps, perm_of, small_degree }

fn run_to_end(take builder: Builder, effort: Size = 1 << 20) -> Chain {
  while not builder.is_finished() { builder.advance(effort) }
  builder.finish()
}

fn chain_of(description: Str) -> Chain {
  words = description.words().list()
  degree = Degree(words[0].to_int() else panic("no degree"))
  run_to_end(Builder.new(degree, words[1..].map(word => Frozen.of(parse_perm(word, degree)))))
}

fn size_of(description: Str) -> Text { chain_of(description).size().decimal() }

expect size_of("1") == "1"
expect size_of("4 () ()") == "1"
expect size_of("5 (1,2)(3,4,5)") == "6"
expect size_of(known.mathieu_11) == "7920"
expect size_of(known.mathieu_24) == "244823040"
expect size_of(known.rubiks_cube) == "43252003274489856000"
expect size_of(known.symmetric(30)) == known.factorial_30

test "no moves of a Rubik's cube flip just one edge, but some flip two" {
  cube = chain_of(known.rubiks_cube)
  expect not cube.contains(parse_perm("(2,34)", 48))
  expect cube.contains(parse_perm("(2,34)(5,26)", 48))
}

test "a chain has just the generators' products, however the work is sliced" (
  drawn: List<Swaps>,
  effort: u8,
) {
  generators = drawn.map(swaps => Frozen.of(perm_of(swaps)))
  elements = plain.closure(small_degree, generators.map(perm => perm.images))
  chain = run_to_end(Builder.new(small_degree, generators), effort)
  expect chain.size().decimal() == "{elements.size}"
  for perm in plain.every_perm() { expect chain.contains(perm) == elements.has(perm.images) }

  listed = List.filled_by(elements.size, number => chain.element(number)?.images else [])
  expect listed.sorted() == elements.keys().sorted()
  expect chain.element(elements.size) is none
}

test "a chain that starts at some points has their stabilizer below them" (
  drawn: List<Swaps>,
  points: List<plain.SmallPoint>,
) {
  generators = drawn.map(swaps => Frozen.of(perm_of(swaps)))
  elements = plain.closure(small_degree, generators.map(perm => perm.images))
  expected = Set.of(elements.keys().filter(images => points.all(x => images[x] == x)))

  var chain = run_to_end(Builder.starting_at(points.map(x => Point(x)), small_degree, generators))
  chain.drop_leading_levels()
  expect chain.size().decimal() == "{expected.size}"
  for perm in plain.every_perm() { expect chain.contains(perm) == expected.has(perm.images) }
  expect plain.closure(small_degree, chain.generators.map(perm => perm.images)) == expected
}
