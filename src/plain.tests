// Slow and obvious group theory, for tests to compare the real code with. It works on plain lists
// of images, and calls none of that code.
import ./perm { Degree, Perm, Point }

pub type Images = List<Point>

// Returns every product of the generators, by multiplying until nothing new appears.
pub fn all_products(degree: Degree, generators: [Images]) -> Set<Images> {
  var elements: List<Images> = [List.filled_by(degree, x => Point(x))]
  var seen = Set.of(elements), at = 0
  while at < elements.size {
    for generator in generators {
      product = elements[at].map(x => generator[x])
      if seen.add(product) { elements.push(product) }
    }

    at += 1
  }

  seen
}

// Returns `perm` with each of its points renamed as `by` says.
fn conjugate(perm: Images, by: Images) -> Images {
  var renamed = perm
  for x, image in perm { renamed[by[x]] = by[image] }
  renamed
}

// Returns the conjugates of `perms` by every element of `whole`.
fn conjugates(perms: [Images], whole: Set<Images>) -> Set<Images> {
  var found = Set<Images>()
  for perm in perms {
    if not found.has(perm) { found.extend(whole.map(by => conjugate(perm, by))) }
  }

  found
}

pub fn is_normal(inner: Set<Images>, whole: Set<Images>) -> Bool {
  whole.has_all(inner) and conjugates(inner.keys(), whole) == inner
}

// The same as `all_products`, but quicker when most of the permutations are products of the others.
fn generated_by(perms: Set<Images>) -> Set<Images> {
  var generators = List<Images>(), elements = all_products(small_degree, [])
  for perm in perms {
    if elements.has(perm) { continue }
    generators.push(perm)
    elements = all_products(small_degree, generators)
  }

  elements
}

pub fn normal_closure(perms: [Images], whole: Set<Images>) -> Set<Images> {
  generated_by(conjugates(perms, whole))
}

// A commutator undoes an element and then does one of its conjugates. So one element of each class
// of conjugates is enough, if the commutators' own conjugates are then added.
pub fn derived(whole: Set<Images>) -> Set<Images> {
  var seen = Set<Images>(), commutators = List<Images>()
  for element in whole {
    if seen.has(element) { continue }
    for other in conjugates([element], whole) {
      seen.add(other)
      var commutator = other
      for x, image in element { commutator[image] = other[x] }
      commutators.push(commutator)
    }
  }

  normal_closure(commutators, whole)
}

pub fn orbit(elements: Set<Images>, point: Point) -> List<Point> {
  Set.of(elements.map(element => element[point])).keys().sorted()
}

// Writes each cycle from its smallest point, in order, and leaves out the fixed points.
pub fn cycles_text(images: Images) -> Text {
  var text = ""
  for first in 0..images.size {
    var cycle: List<Int> = [first]
    while images[cycle[cycle.size - 1]] != first { cycle.push(images[cycle[cycle.size - 1]]) }
    if cycle.size > 1 and cycle.min() == first {
      text.add("({cycle.map(x => "{x + 1}").join(",")})")
    }
  }

  if text.is_empty() { "()" } else { text }
}

expect cycles_text([2, 1, 3, 0, 5, 4]) == "(1,3,4)(5,6)"

// Tests draw a permutation as a list of swaps. A short list makes one that moves few points, so
// they meet small and intransitive groups as well as symmetric ones.
pub const small_degree = 6
pub type SmallPoint = u16 where it < small_degree
pub type Swaps = List<(SmallPoint, SmallPoint)>

pub fn perm_of(swaps: Swaps) -> Perm {
  var perm = Perm.identity(small_degree)
  for (x, y) in swaps { perm.swap(x, y) }
  perm
}

pub fn every_perm() -> List<Perm> {
  var perms: List<Perm> = [Perm.identity(small_degree)]
  for last in 1..small_degree {
    perms = perms.flat_map(perm => List.filled_by(last + 1, other => {
      var swapped = perm
      swapped.swap(Point(other), Point(last))
      swapped
    }))
  }

  perms
}

expect Set.of(every_perm().map(perm => perm.images)).size == 720
