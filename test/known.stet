// Well-known groups, written as a `group` question takes them: the degree, and then the generators.
// The scripts here and the tests in src/ both use them.
import big { Nat }
import random

// Returns the points `1..=count`, as an orbit is written.
pub fn points(count: Size) -> Text { List.filled_by(count, i => "{i + 1}").join(",") }

// Returns the cycle through the points `first..=last`.
pub fn cycle(first: Int, last: Int) -> Text {
  "({List.filled_by(last - first + 1, i => "{first + i}").join(",")})"
}

pub fn cyclic(degree: Int) -> Text { "{degree} {cycle(1, degree)}" }

pub fn symmetric(degree: Int) -> Text { "{degree} (1,2) {cycle(1, degree)}" }

// The degree has to be odd.
pub fn alternating(degree: Int) -> Text { "{degree} (1,2,3) {cycle(1, degree)}" }

pub const mathieu_11: Text = "11 (1,2,3,4,5,6,7,8,9,10,11) (3,7,11,8)(4,10,5,6)"

pub const mathieu_24: Text = [
  "24 (1,2,3,4,5,6,7,8,9,10,11,12,13,14,15,16,17,18,19,20,21,22,23)",
  "(3,17,10,7,9)(4,13,14,19,5)(8,18,11,12,23)(15,20,22,21,16)",
  "(1,24)(2,23)(3,12)(4,16)(5,18)(6,10)(7,20)(8,14)(9,21)(11,17)(13,22)(15,19)",
].join(" ")

pub const rubiks_cube: Text = [
  "48 (1,3,8,6)(2,5,7,4)(9,33,25,17)(10,34,26,18)(11,35,27,19)",
  "(9,11,16,14)(10,13,15,12)(1,17,41,40)(4,20,44,37)(6,22,46,35)",
  "(17,19,24,22)(18,21,23,20)(6,25,43,16)(7,28,42,13)(8,30,41,11)",
  "(25,27,32,30)(26,29,31,28)(3,38,43,19)(5,36,45,21)(8,33,48,24)",
  "(33,35,40,38)(34,37,39,36)(3,9,46,32)(2,12,47,29)(1,14,48,27)",
  "(41,43,48,46)(42,45,47,44)(14,22,30,38)(15,23,31,39)(16,24,32,40)",
].join(" ")

pub fn factorial(n: Size) -> Text {
  var product = Nat.from_u64(1)
  for factor in 1..=n { product = product.mul(Nat.from_u64(u64(factor))) }
  product.decimal()
}

pub const factorial_30 = "265252859812191058636308480000000"

pub const factorial_60 =
  "8320987112741390144276341183223364380754172606361245952449277696409600000000000000"

pub const half_factorial_61 =
  "253790106938612399400428406088312613613002264494018001549702969740492800000000000000"

pub fn disjoint_swaps(count: Size) -> Text {
  List.filled_by(count, i => cycle(2 * i + 1, 2 * i + 2)).join(" ")
}

// Two random cycles through all of the points, which make a group that's slow to build.
pub fn scrambled(degree: Size) -> Text {
  var rng = random.new(1), order = List.filled_by(degree, i => "{i + 1}"), text = "{degree}"
  for _ in 0..2 {
    rng.shuffle(edit order)
    text.add(" ({order.join(",")})")
  }

  text
}

// Tests draw groups whose chains are long or short, with many generators or few.
pub type Family = cyclic | symmetric | neighbor_swaps | disjoint_swaps
pub type Scale = Int where 4 <= it <= 16
pub type FixedCount = Int where 0 <= it <= 500
pub data Shape { family: Family, scale: Scale, fixed_points: FixedCount }

pub fn Shape.generators(self) -> Text {
  match @family {
    :cyclic => cycle(1, 20 * @scale)
    :symmetric => "(1,2) {cycle(1, @scale)}"
    :neighbor_swaps => List.filled_by(@scale - 1, i => cycle(i + 1, i + 2)).join(" ")
    :disjoint_swaps => disjoint_swaps(2 * @scale)
  }
}

pub fn Shape.description(self) -> Text { "{20 * @scale + @fixed_points} {@generators()}" }

// Returns a build that outlasts any drawn work, and is cheap or costly at each step.
pub fn endless_rival(kind: Family) -> Text {
  match kind {
    :cyclic => cyclic(10_000)
    :symmetric => scrambled(400)
    :neighbor_swaps => "900 {List.filled_by(899, i => cycle(i + 1, i + 2)).join(" ")}"
    :disjoint_swaps => "2000 {disjoint_swaps(1000)}"
  }
}
