import /test/known
import ./notation { parse_perm }
import ./plain { Swaps, perm_of, small_degree }

fn run_to_end(take builder: Builder, effort: Size = 1 << 20) -> Chain {
  while not builder.is_finished() {
    var slice = Effort.new(effort)
    builder.advance(edit slice)
  }

  builder.finish()
}

fn is_member(chain: Chain, perm: Perm) -> Bool {
  var effort = Effort.new(0)
  chain.contains(perm, edit effort)
}

fn chain_of(description: Str) -> Chain {
  words = description.words().list()
  degree = Degree(words[0].to_int() else panic("no degree"))
  run_to_end(Builder.new(degree, words[1..].map(word => Frozen.of(parse_perm(word, degree)))))
}

fn size_of(description: Str) -> Text { chain_of(description).size().decimal() }

expect size_of("1") == "1"
expect size_of("4 () ()") == "1"
expect size_of("5 (1,2)(3,4,5)") == "6"
expect size_of(known.mathieu_11) == "7920"
expect size_of(known.mathieu_24) == "244823040"
expect size_of(known.rubiks_cube) == "43252003274489856000"
expect size_of(known.symmetric(30)) == known.factorial_30

test "no moves of a Rubik's cube flip just one edge, but some flip two" {
  cube = chain_of(known.rubiks_cube)
  expect not is_member(cube, parse_perm("(2,34)", 48))
  expect is_member(cube, parse_perm("(2,34)(5,26)", 48))
}

test "a chain has just the generators' products, however the work is sliced" (
  drawn: List<Swaps>,
  effort: u8,
) {
  generators = drawn.map(swaps => Frozen.of(perm_of(swaps)))
  elements = plain.all_products(small_degree, generators.map(perm => perm.images))
  chain = run_to_end(Builder.new(small_degree, generators), effort)
  expect chain.size().decimal() == "{elements.size}"
  for perm in plain.every_perm() { expect is_member(chain, perm) == elements.has(perm.images) }

  var spent = Effort.new(0)
  listed =
    List.filled_by(elements.size, number => chain.element(number, edit spent)?.images else [])
  expect listed.sorted() == elements.keys().sorted()
  expect chain.element(elements.size, edit spent) is none
}

test "a chain that starts at some points has their stabilizer below them" (
  drawn: List<Swaps>,
  points: List<plain.SmallPoint>,
) {
  generators = drawn.map(swaps => Frozen.of(perm_of(swaps)))
  elements = plain.all_products(small_degree, generators.map(perm => perm.images))
  expected = Set.of(elements.keys().filter(images => points.all(x => images[x] == x)))

  var chain = run_to_end(Builder.starting_at(points.map(x => Point(x)), small_degree, generators))
  chain.drop_leading_levels()
  expect chain.size().decimal() == "{expected.size}"
  for perm in plain.every_perm() { expect is_member(chain, perm) == expected.has(perm.images) }
  expect plain.all_products(small_degree, chain.generators.map(perm => perm.images)) == expected
}
