import ./plain

expect parse_perm("(1,2,3)(4,5)", 6).images == [1, 2, 0, 4, 3, 5]
expect parse_perm("()", 2).images == [0, 1]
expect perm_text(parse_perm("(5,4)(6)(3,1,2)", 6)) == "(1,2,3)(4,5)"
expect perm_text(parse_perm("(1)", 1)) == "()"
expect perm_text(parse_perm("(10000,1)", 10_000)) == "(1,10000)"

test "text that isn't cycles is refused" {
  text = each("", "(", ")", "1,2", "(1,2", "(1,,2)", "(1,2)()", "((1,2))", "(1;2)", "(-1,2)", "(é)")
  expect parse_perm(text, 5) fails :not_cycles
}

test "a point has to be one of the group's" {
  expect parse_perm(
    each("(0,1)", "(1,6)", "(1,65537)", "(1,99999999999999999999999)"),
    5,
  ) fails :not_a_point(5)
}

test "cycles have to be disjoint" {
  expect parse_perm(each("(1,2)(2,3)", "(2,1,2)", "(2)(2)"), 5) fails :repeated_point(1)
}

type SmallPoint = u16 where it < 12

test "a permutation reads back as it was written" (swaps: List<(SmallPoint, SmallPoint)>) {
  var perm = Perm.identity(12)
  for (x, y) in swaps { perm.swap(x, y) }
  expect perm_text(perm) == plain.cycles_text(perm.images)
  expect parse_perm(perm_text(perm), 12) == perm
}

test "a cycle moves each point to the next, whatever order its points and cycles are in" (
  drawn: List<SmallPoint>,
  length: u8,
) {
  cycles = Set.of(drawn).keys().chunks(length % 12 + 1).list()
  var images = List.filled_by(12, x => Point(x))
  for cycle in cycles {
    for i, point in cycle { images[point] = cycle[(i + 1) % cycle.size] }
  }

  text = cycles.map(cycle => cycle.map(point => "{point + 1}").join(",")).join(")(")
  expect parse_perm("({text})", 12).images == images
}
