// Stabilizer chains, built by the deterministic Schreier-Sims algorithm.
//
// A chain is a list of levels. The first level's group is the whole group, and each later one's is
// the subgroup that also fixes the base point of the level before it. A Builder works a slice at a
// time and answers no questions. Only a Chain does, and only a finished Builder gives one.
import big { Nat }
import ./perm { Degree, Perm, Point, perm_memory }

// One point in the orbit of a level's base, and an element that takes it back to the base.
type Coset { point: Point, to_base: Perm }

type Level {
  base: Point,
  generators: List<Frozen<Perm>> = [],
  tried: List<Size> = [],  // how many of the cosets each generator has been tried on
  cosets: List<Coset>,
  coset_at: List<u16?>,  // each point's position in `cosets`, if it's in the orbit
}

fn Level.new(degree: Degree, base: Point) -> Level {
  var coset_at = List<u16?>.filled(degree, none)
  coset_at[base] = 0
  Level { base, cosets: [Coset { point: base, to_base: Perm.identity(degree) }], coset_at }
}

// Levels share their generators. Each is counted in the last level that has it, where it reaches
// at least one new point, so a level never has more of those than it has cosets.
fn Level.memory(self, degree: Degree) -> Int {
  perm_count = @cosets.size + min(@generators.size, @cosets.size)
  perm_count * perm_memory(degree) + 32 * @generators.size + 4 * @coset_at.size
}

fn Level.add_generator(edit self, take generator: Frozen<Perm>) {
  @generators.push(generator)
  @tried.push(0)
}

fn Level.add_coset(edit self, take coset: Coset) {
  @coset_at[coset.point] = u16(@cosets.size)
  @cosets.push(coset)
}

// Makes `perm` fix the base of each level from `first` on, by following it with one of that level's
// elements. Returns the position of the level where that can't be done, or else the number of
// levels. A member of their group ends as the identity.
fn sift(levels: [Level], first: Size, edit perm: Perm) -> Size {
  for depth in first..levels.size {
    level = levels[depth]
    image = perm.images[level.base]
    if image == level.base { continue }
    perm.then(level.cosets[level.coset_at[image] else return depth].to_base)
  }

  levels.size
}

pub type Builder {
  degree: Degree,
  generators: List<Frozen<Perm>>,
  included: Size = 0,  // how many of the generators the levels have taken in
  levels: List<Level> = [],
  unfinished: Size = 0,  // The levels after this many are a finished chain for their own group.
}

pub fn Builder.new(degree: Degree, take generators: List<Frozen<Perm>>) -> Builder {
  Builder { degree, generators }
}

// Builds a chain whose first base is `point`, so that the later levels are that point's stabilizer.
pub fn Builder.starting_at(
  point: Point,
  degree: Degree,
  take generators: List<Frozen<Perm>>,
) -> Builder {
  Builder { degree, generators, levels: [Level.new(degree, point)] }
}

pub fn Builder.is_finished(self) -> Bool { @unfinished == 0 and @included == @generators.size }

// About how many bytes the levels hold.
pub fn Builder.memory(self) -> Int { @levels.sum(level => level.memory(@degree)) }

// Takes at least one step, and goes on until it has finished or moved about `effort` points.
pub fn Builder.advance(edit self, effort: Size) {
  var spent = 0
  while spent <= effort and not @is_finished() {
    spent += @degree * (@levels.size - @unfinished + 2)
    @step()
  }
}

// Works on the last unfinished level, so that whatever is sifted meets only finished ones.
fn Builder.step(edit self) {
  if @unfinished == 0 {
    @include(@generators[@included].value)
    @included += 1
    return
  }

  level = @levels[@unfinished - 1]
  if level.tried.find_where(count => count < level.cosets.size) is some(index) {
    @try_generator(@unfinished - 1, index)
  } else {
    @unfinished -= 1
  }
}

// Tries one of a level's generators on its next coset. That either reaches a new point of the
// orbit, or gives a Schreier generator: an element that fixes the base, for the later levels.
fn Builder.try_generator(edit self, depth: Size, index: Size) {
  level = @levels[depth]
  generator = level.generators[index]
  coset = level.cosets[level.tried[index]]
  point = generator.images[coset.point]
  to_base = generator.undo_then(coset.to_base)
  match level.coset_at[point] {
    none => @levels[depth].add_coset(Coset { point, to_base })
    some(known) => @include(to_base.undo_then(level.cosets[known].to_base))
  }

  @levels[depth].tried[index] += 1
}

// Adds an element to the group of the finished levels, unless it's there already. The levels that
// gain a generator by that become unfinished.
fn Builder.include(edit self, take element: Perm) {
  last = sift(@levels, @unfinished, edit element)
  moved = element.first_moved() else return
  if last == @levels.size { @levels.push(Level.new(@degree, moved)) }

  generator = Frozen.of(element)
  for depth in @unfinished..last + 1 { @levels[depth].add_generator(generator) }
  @unfinished = last + 1
}

pub fn Builder.finish(take self) -> Chain {
  proved require @is_finished()

  Chain { degree: @degree, generators: take @generators, levels: take @levels }
}

pub type Chain {
  pub readonly degree: Degree,
  pub readonly generators: List<Frozen<Perm>>,
  levels: List<Level>,
}

// About how many bytes the levels hold.
pub fn Chain.memory(self) -> Int { @levels.sum(level => level.memory(@degree)) }

// Returns the number of elements in the group.
pub fn Chain.size(self) -> Nat {
  var size = Nat.from_u64(1)
  for level in @levels { size = size.mul(Nat.from_u64(u64(level.cosets.size))) }
  size
}

pub fn Chain.contains(self, take perm: Perm) -> Bool {
  _ = sift(@levels, 0, edit perm)
  perm.first_moved() is none
}

// Numbers the elements from 0, which is the identity, and returns none after the last. The number's
// digits, in a radix that's each level's orbit size, choose one coset from each level.
pub fn Chain.element(self, number: Int) -> Perm? {
  require number >= 0

  var element = Perm.identity(@degree), digits = number
  for level in @levels {
    digit = digits % level.cosets.size
    digits /= level.cosets.size
    if digit != 0 { element.then(level.cosets[digit].to_base) }
  }

  if digits == 0 { element.undo_then(Perm.identity(@degree)) } else { none }
}

// Becomes the chain of the subgroup that fixes the first base.
pub fn Chain.drop_first_level(edit self) {
  _ = @levels.remove(0)
  @generators = if @levels.is_empty() { [] } else { @levels[0].generators }
}
