// Reads and writes points and permutations as clients do. Points count from 1, and a permutation is
// written as disjoint cycles, such as (1,2,3)(4,5). The identity is ().
import ./perm { Degree, Perm, Point }

pub type NotationError = not_cycles | not_a_point(degree: Degree) | repeated_point(Point)

pub NotationError is Shown {
  fn text(self) -> Text {
    match self {
      :not_cycles => "a permutation is written in cycles with no spaces, as in (1,2,3)(4,5)"
      :not_a_point(degree) => "a point is a number from 1 to {degree}"
      :repeated_point(point) => "the cycles have {point_text(point)} more than once"
    }
  }
}

pub fn parse_point(text: Str, degree: Degree) -> Point {
  claim never panics
  claim if succeeds { result < degree }

  if text.parse_digits(10) is some(number) and 1 <= number <= degree { return Point(number - 1) }
  fail NotationError.not_a_point(degree)
}

// Reads a point from each word, and returns them in order, without repeats.
pub fn parse_points(text: Str, degree: Degree) -> List<Point> {
  claim never panics
  claim terminates
  claim if succeeds {
    every point in result { point < degree }
  }

  var is_named = List.filled(degree, false)
  for word in text.words() { is_named[parse_point(word, degree)] = true }

  var points = List<Point>()
  for x in 0..degree {
    if is_named[x] { points.push(Point(x)) }
  }

  points
}

pub fn point_text(point: Point) -> Text { "{Int(point) + 1}" }

pub fn parse_perm(text: Str, degree: Degree) -> Perm {
  claim never panics
  claim terminates
  claim if succeeds { result.images.size == degree }

  var perm = Perm.identity(degree), is_used = List.filled(degree, false)
  if text == "()" { return perm }

  cycles = text.strip_prefix("(")?.strip_suffix(")") else fail NotationError.not_cycles
  for cycle in cycles.split_text(")(") {
    var previous: Point? = none
    for word in cycle.split(',') {
      if word.is_empty() or not word.bytes.all(byte => byte.is_digit()) {
        fail NotationError.not_cycles
      }

      point = parse_point(word, degree)
      if is_used[point] { fail NotationError.repeated_point(point) }
      is_used[point] = true

      // The cycle so far is closed, so this puts the point between its last point and its first.
      if previous is some(last) { perm.swap(last, point) }
      previous = point
    }
  }

  perm
}

spec fn is_perm(text: Str, degree: Degree) -> Bool {
  _ = parse_perm(text, degree) catch _ { return false }
  true
}

pub spec fn are_perms(texts: [Text], degree: Degree) -> Bool {
  opaque
  every text in texts { is_perm(text, degree) }
}

pub fn parse_perms(texts: [Text], degree: Degree) -> List<Perm> {
  claim never panics
  claim terminates
  claim succeeds == are_perms(texts, degree)
  claim if succeeds {
    result.size == texts.size and every perm in result { perm.images.size == degree }
  }

  texts.map(text => parse_perm(text, degree))
}

// Fails as `parse_perms` does, but holds only one permutation at a time.
pub fn check_perms(texts: [Text], degree: Degree) {
  claim succeeds == are_perms(texts, degree)

  for text in texts { _ = parse_perm(text, degree) }
}

// Each cycle starts at its smallest point, and the cycles are in the order of those points, so two
// permutations are equal just when their texts are.
pub fn perm_text(perm: Perm) -> Text {
  var text = "", is_written = List.filled(perm.images.size, false)
  for first, image in perm.images {
    if is_written[first] or image == first { continue }
    text.add("({first + 1}")
    var point = image
    while point != first {
      is_written[point] = true
      text.add(",{Int(point) + 1}")
      point = perm.images[point]
    }

    text.add(")")
  }

  if text.is_empty() { "()" } else { text }
}

// About what it takes to write a permutation's line, in the units of an Effort.
pub fn writing_effort(perm: Perm) -> Int {
  var moved_count: u16 = 0  // With numbers this narrow, the loop takes many points at a time.
  for x, image in perm.images {
    if image != Point(x) { moved_count += 1 }
  }

  100 + 4 * perm.images.size + 12 * Int(moved_count)
}
