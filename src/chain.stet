// Stabilizer chains, built by the deterministic Schreier-Sims algorithm.
//
// A chain is a list of levels. The first level's group is the whole group, and each later one's is
// the subgroup that also fixes the base point of the level before it. A Builder works a slice at a
// time and answers no questions. Only a Chain does, and only a finished Builder gives one.
part proofs/levels, proofs/schreier, proofs/numbering, proofs/lead

import big { Nat }
import ./effort { Effort }
import ./generated { Recipe, generates, generates_all, makes }
import ./members { Enumeration, Members }
import ./memory { add_memory, block_memory, perm_memory }
import ./perm { Degree, Perm, Point, identity, is_product, product, quotient, reaches_every_point }

// One point in the orbit of a level's base, and an element that takes it back to the base.
type Coset { point: Point, to_base: Perm }

type Level {
  base: Point,
  generators: List<Frozen<Perm>> = [],
  own_count: Size = 0,     // how many of those move the base, and so aren't in any later level
  tried: List<Size> = [],  // how many of the cosets each generator has been tried on
  cosets: List<Coset>,
  coset_at: List<u16?>,  // each point's position in `cosets`, if it's in the orbit
}
  claim @base < @coset_at.size and have_degree(@generators, @coset_at.size)
  claim @own_count <= @generators.size
  claim @tried.size == @generators.size and every count in @tried { count <= @cosets.size }

  // The cosets are elements of the level's group, and `coset_at` is an exact index of them.
  claim @cosets.size > 0 and @cosets[0].point == @base and @cosets[0].to_base.is_identity()
  claim every position, coset in @cosets {
    coset.point < @coset_at.size
      and (@coset_at[coset.point] is some(found) and found == position)
      and coset.to_base.images.size == @coset_at.size
      and coset.to_base.images[coset.point] == @base
      and generates(@generators, coset.to_base)
  }
  claim every point, entry in @coset_at {
    if entry is some(position) { position < @cosets.size and @cosets[position].point == point }
  }

fn Level.new(degree: Degree, base: Point, take generators: List<Frozen<Perm>> = []) -> Level {
  proved require base < degree and have_degree(generators, degree)

  var coset_at = List<u16?>.filled(degree, none)
  coset_at[base] = 0
  to_base = Perm.identity(degree)
  proof generated.has_identity(generators, to_base)
  tried = List<Size>.filled(generators.size, 0)
  Level { base, generators, tried, cosets: [Coset { point: base, to_base }], coset_at }
}

// Levels share their generators, so each is counted only in the last level that has it.
fn levels_memory(levels: [Level], lead: Lead, degree: Degree) -> Int {
  per_perm = perm_memory(degree)
  per_level = Int(block_memory(u16(4 * degree))) + 384
  var total = 2 * lead.points.size
  for level in levels {
    add_memory(edit total, (level.cosets.size + level.own_count) * per_perm)
    add_memory(edit total, 32 * level.generators.size + per_level)
  }

  total
}

fn Level.add_generator(edit self, take generator: Frozen<Perm>) {
  proved require generator.images.size == @coset_at.size
  claim has_gained(old self, self, generator)

  proof generated.more_generators(@generators, @generators + [generator])
  if generator.images[@base] != @base { @own_count += 1 }
  @generators.push(generator)
  @tried.push(0)
}

fn Level.add_coset(edit self, take coset: Coset) {
  proved require coset.point < @coset_at.size and @coset_at[coset.point] is none
  proved require coset.to_base.images.size == @coset_at.size
  proved require coset.to_base.images[coset.point] == @base
    and generates(@generators, coset.to_base)

  proof pigeonhole_in_range(@cosets, known => Int(known.point), 0, @coset_at.size)
  @coset_at[coset.point] = u16(@cosets.size)
  @cosets.push(coset)
}

// Makes `perm` fix the base of each level from `first` on, by following it with one of that level's
// elements. Returns the position of the level where that can't be done, or else the number of
// levels. A member of their group ends as the identity.
fn sift(levels: [Level], first: Size, edit perm: Perm, edit effort: Effort) -> Size {
  proved require first <= levels.size and are_linked(levels, perm.images.size)
  claim first <= result <= levels.size and is_sifted(levels, first, result, old perm, perm)
  claim result == levels.size or levels[result].coset_at[perm.images[levels[result].base]] is none

  effort.spend_on_perms(1, perm.images.size)  // for finding out whether it's then the identity
  for depth in first..levels.size {
    // So far, the permutation has only been multiplied by members.
    invariant is_sifted(levels, first, depth, old perm, perm)

    level = levels[depth]
    image = perm.images[level.base]
    spec before = perm
    effort.spend(4)
    if image != level.base {
      perm.then(level.cosets[level.coset_at[image] else return depth].to_base)
      effort.spend_on_perms(1, perm.images.size)
      effort.spend(min(levels.size, 400) / 2)  // A long chain's cosets are seldom in the cache.
    }

    proof sifting_continues(levels, first, depth, old perm, before, perm)
  }

  levels.size
}

// Points that come before any other as bases. The first `depth` levels have one each, and the rest
// fix them all. A point gets a level only once it needs one, since a level for each of 10,000
// points would outgrow the quota, however small the group.
type Lead { points: List<Point> = [], depth: Size = 0 }

pub type Builder {
  pub readonly degree: Degree,
  pub readonly generators: List<Frozen<Perm>>,
  included: Size = 0,  // how many of the generators the levels have taken in
  levels: List<Level> = [],
  unfinished: Size = 0,  // The levels after this many are a finished chain for their own group.
  lead: Lead = Lead {},
}
  claim have_degree(@generators, @degree) and are_linked(@levels, @degree)
  claim @lead.fits(@levels, @degree)
  claim @unfinished <= @levels.size and are_all_tried(@levels, @unfinished)

  // The first level generates all that has been included, and nothing outside the group.
  claim generates_all(@generators, generators_at(@levels, 0))
  claim @included <= @generators.size
  claim every i in 0..@included { generates(generators_at(@levels, 0), @generators[i].value) }

pub fn Builder.new(degree: Degree, take generators: List<Frozen<Perm>>) -> Builder {
  require generators.all(generator => generator.images.size == degree)

  Builder { degree, generators }
}

// Builds a chain whose first bases are among `points`, so that the later levels are their
// stabilizer.
pub fn Builder.starting_at(
  take points: List<Point>,
  degree: Degree,
  take generators: List<Frozen<Perm>>,
) -> Builder {
  require generators.all(generator => generator.images.size == degree)
  proved require every point in points { point < degree }

  Builder { degree, generators, lead: Lead { points } }
}

pub spec fn Builder.members(self) -> Members {
  Members { degree: @degree, generators: @generators }
}

pub spec fn Builder.leading_points(self) -> [Point] { @lead.points }

// True if this is the same build as `earlier`, though it may have got further.
pub spec fn Builder.continues(self, earlier: Builder) -> Bool {
  @degree == earlier.degree
    and @generators == earlier.generators
    and @leading_points() == earlier.leading_points()
}

pub fn Builder.is_finished(self) -> Bool { @unfinished == 0 and @included == @generators.size }

// About how many bytes the levels hold.
pub fn Builder.memory(self) -> Int { levels_memory(@levels, @lead, @degree) }

// Goes on until it has finished or `effort` is overdrawn.
pub fn Builder.advance(edit self, edit effort: Effort) {
  claim @continues(old self)

  while not effort.is_overdrawn() and not @is_finished() { @step(edit effort) }
}

// Makes `perm` one of the generators, unless it's in their group already.
pub fn Builder.extend(edit self, take perm: Perm, edit effort: Effort) {
  proved require @is_finished() and perm.images.size == @degree
  claim @degree == old @degree and generates(@generators, old perm)
  claim @generators == old @generators or @generators == old @generators + [Frozen.of(old perm)]

  var residue = copy perm
  _end = sift(@levels, 0, edit residue, edit effort)
  proof residue_stands_in(@levels, 0, _end, perm, residue, @generators)
  proof generated.has_subgroup(@generators, generators_at(@levels, 0))
  if residue.first_moved() is none { return }
  @generators.push(Frozen.of(perm))
  proof generated.more_generators(old @generators, @generators)
  proof generated.has_generators(@generators)
}

// Works on the last unfinished level, so that whatever is sifted meets only finished ones.
fn Builder.step(edit self, edit effort: Effort) {
  proved require not @is_finished()
  claim @continues(old self)

  effort.spend_on_perms(2, @degree)
  if @unfinished == 0 {
    proof generated.has_generators(@generators)
    @include(@generators[@included].value, edit effort)
    @included += 1
    return
  }

  level = @levels[@unfinished - 1]
  if level.tried.find_where(count => count < level.cosets.size) is some(index) {
    effort.spend(index)
    @try_generator(@unfinished - 1, index, edit effort)
  } else {
    @unfinished -= 1
  }
}

// Tries one of a level's generators on its next coset. That either reaches a new point of the
// orbit, or gives a Schreier generator: an element that fixes the base, for the later levels.
fn Builder.try_generator(edit self, depth: Size, index: Size, edit effort: Effort) {
  proved require depth + 1 == @unfinished and index < @levels[depth].tried.size
  proved require @levels[depth].tried[index] < @levels[depth].cosets.size
  claim @continues(old self)

  spec before = @levels
  level = @levels[depth]
  generator = level.generators[index]
  coset = level.cosets[level.tried[index]]
  point = generator.images[coset.point]
  to_base = generator.undo_then(coset.to_base)
  spec moved = quotient(coset.to_base, generator.value)
  proof trying_splits(level, generators_at(@levels, depth + 1), coset, generator, to_base)
  match level.coset_at[point] {
    none => @levels[depth].add_coset(Coset { point, to_base })
    some(known) => @include(to_base.undo_then(level.cosets[known].to_base), edit effort)
  }

  prove splits(@levels[depth], generators_at(@levels, depth + 1), moved)
  spec middle = @levels
  @levels[depth].tried[index] += 1
  proof stays_linked(
    before[depth],
    generators_at(before, depth + 1),
    middle[depth],
    generators_at(middle, depth + 1),
  )
  prove is_linked(@levels[depth], generators_at(@levels, depth + 1))
}

// Adds an element to the group of the finished levels, unless it's there already. The levels that
// gain a generator by that become unfinished.
fn Builder.include(edit self, take element: Perm, edit effort: Effort) {
  proved require element.images.size == @degree
  proved require if @unfinished == 0 {
    generates(@generators, element)
  } else {
    belongs_below(@levels[@unfinished - 1], element)
  }

  claim generates(generators_at(@levels, old @unfinished), old element)
  claim generators_at(old @levels, old @unfinished)
    .is_prefix_of(generators_at(@levels, old @unfinished))
  claim @continues(old self) and @unfinished >= old @unfinished
  claim every depth in 0..old @unfinished { @levels[depth] == (old @levels)[depth] }

  end = sift(@levels, @unfinished, edit element, edit effort)
  proof residue_stands_in(@levels, @unfinished, end, old element, element, @generators)
  moved = element.first_moved() else return
  prove if @lead.depth < @unfinished { element.fixes_all(@lead.points) } by {
    later_fixes_lead(@lead, @levels, @degree, @unfinished - 1, element)
  }

  last = extend_lead(edit @lead, edit @levels, @degree, end, element)
  if last == @levels.size { @levels.push(Level.new(@degree, moved)) }

  generator = Frozen.of(element)
  spec before = @levels
  prove are_linked(before, @degree)
  for depth in @unfinished..last + 1 {
    invariant have_gained(before, @levels, @unfinished, depth, generator)

    @levels[depth].add_generator(generator)
  }

  proof gaining_keeps_links(before, @levels, @unfinished, last, generator)
  proof generated.more_generators(generators_at(before, 0), generators_at(@levels, 0))
  proof generated.more_generators(
    generators_at(before, @unfinished),
    generators_at(@levels, @unfinished),
  )
  proof generated.has_generators(generators_at(@levels, @unfinished))
  proof generated.has_third(
    generators_at(@levels, @unfinished),
    old element,
    quotient(old element, generator.value),
    generator.value,
  )
  @unfinished = last + 1
}

// Returns the last level that gains `residue`, which was sifted as far as `end`. If it has passed
// the leading levels and still moves a leading point, that's a new level for that point.
fn extend_lead(
  edit lead: Lead,
  edit levels: List<Level>,
  degree: Degree,
  end: Size,
  residue: Perm,
) -> Size {
  proved require lead.fits(levels, degree)
    and are_linked(levels, degree)
    and residue.images.size == degree
  claim lead.fits(levels, degree) and are_linked(levels, degree) and lead.points == old lead.points
  claim if end < old lead.depth or residue.fixes_all(lead.points) {
    result == end and levels == old levels and lead.depth == old lead.depth
  } else {
    result == old lead.depth
      and lead.depth == result + 1
      and has_new_level(old levels, levels, result)
  }

  if end < lead.depth { return end }
  point = lead.points.first_where(each => residue.images[each] != each) else return end
  inherited: List<Frozen<Perm>> = levels.get(lead.depth)?.generators else []
  levels.insert(lead.depth, Level.new(degree, point, inherited))
  proof new_level_is_linked(old levels, levels, lead.depth, degree)
  lead.depth += 1
  lead.depth - 1
}

pub fn Builder.finish(take self) -> Chain {
  proved require @is_finished()

  Chain { degree: @degree, generators: take @generators, levels: take @levels, lead: take @lead }
}

pub type Chain {
  pub readonly degree: Degree,
  pub readonly generators: List<Frozen<Perm>>,
  levels: List<Level>,
  lead: Lead,
}
  claim have_degree(@generators, @degree) and are_linked(@levels, @degree)
  claim @lead.fits(@levels, @degree)

  // A chain is always finished, and its first level generates exactly the group.
  claim are_all_tried(@levels, 0)
  claim generates_all(@generators, generators_at(@levels, 0))
  claim generates_all(generators_at(@levels, 0), @generators)

// About how many bytes the levels hold.
pub fn Chain.memory(self) -> Int { levels_memory(@levels, @lead, @degree) }

// True if `perm` is in the group, as its generators define it.
pub spec fn Chain.has(self, perm: Perm) -> Bool {
  perm.images.size == @degree and generates(@generators, perm)
}

pub spec fn Chain.members(self) -> Members { Members { degree: @degree, generators: @generators } }

pub spec fn Chain.leading_points(self) -> [Point] { @lead.points }

pub spec fn Chain.count(self) -> Int { count_from(@levels, 0) }

pub spec fn Chain.element_numbered(self, number: Int) -> Perm {
  element_from(@levels, @degree, 0, number)
}

pub spec fn Chain.number_of(self, perm: Perm) -> Int { number_from(@levels, 0, perm) }

// The numbers below `count` name every element of the group exactly once, and nothing else. So
// `count` is the group's exact size.
pub proof fn numbers_each_element_once(chain: Chain, number: Int, perm: Perm) {
  claim if 0 <= number < chain.count() {
    chain.has(chain.element_numbered(number))
      and chain.number_of(chain.element_numbered(number)) == number
  }

  claim if chain.has(perm) {
    0 <= chain.number_of(perm) < chain.count()
      and chain.element_numbered(chain.number_of(perm)) == perm
  }

  generated.has_subgroup(chain.generators, generators_at(chain.levels, 0))
  element_has_degree(chain.levels, chain.degree, 0, number)
  if 0 <= number < chain.count() { number_has_element(chain.levels, chain.degree, 0, number) }
  if chain.has(perm) { element_has_number(chain.levels, chain.degree, 0, perm) }
}

// True if `perms` are the chain's first elements, in the order of their numbers.
pub spec fn Chain.begins_with(self, perms: [Perm]) -> Bool {
  perms.size <= @count() and every number, perm in perms { perm == @element_numbered(number) }
}

pub proof fn lists_members(chain: Chain, perms: [Perm]) {
  require chain.begins_with(perms)
  claim chain.members().has_distinct(perms)
  claim if perms.size == chain.count() { chain.members().are_listed_by(perms) }

  prove every number, perm in perms { chain.has(perm) and chain.number_of(perm) == number } by {
    numbers_each_element_once(chain, number, perm)
  }

  prove every perm: Perm {
    if perms.size == chain.count() and chain.has(perm) { perms.has(perm) }
  } by {
    numbers_each_element_once(chain, 0, perm)
  }
}

// Returns the number of elements in the group.
pub fn Chain.size(self) -> Nat {
  claim result.value() == @count()
  claim @members().has_size(result.value())

  proof counts_members(self)
  var size = Nat.from_u64(1)
  for level in reverse @levels { size = size.mul(Nat.from_u64(u64(level.cosets.size))) }

  size
}

// Generators of the same group, which leave out any starting permutation that the earlier ones
// make.
pub fn Chain.essential_generators(self) -> [Frozen<Perm>] {
  claim @members().are_made_by(result)

  if @levels.is_empty() { [] } else { @levels[0].generators }
}

pub fn Chain.contains(self, take perm: Perm, edit effort: Effort) -> Bool {
  require perm.images.size == @degree

  // A permutation is called a member just when the generators can be combined to make it.
  claim result == @has(old perm)

  spec given = perm
  _end = sift(@levels, 0, edit perm, edit effort)
  proof sifting_decides(self, _end, given, perm)
  perm.first_moved() is none
}

// Numbers the elements from 0, which is the identity, and returns none after the last. The number's
// digits, in a radix that's each level's orbit size, choose one coset from each level.
pub fn Chain.element(self, number: Int, edit effort: Effort) -> Perm? {
  require number >= 0
  claim (result is none) == (number >= @count())
  claim if result is some(perm) { perm == @element_numbered(number) }

  var inverse = Perm.identity(@degree), digits = number
  proof element_has_degree(@levels, @degree, 0, number)
  for depth, level in @levels {
    invariant digits >= 0 and (number < @count()) == (digits < count_from(@levels, depth))
    invariant is_product(
      @element_numbered(number),
      inverse,
      element_from(@levels, @degree, depth, digits),
    )

    proof lowest_digit(@levels, @degree, depth, digits)
    digit = digits % level.cosets.size
    digits /= level.cosets.size
    effort.spend(8)
    if digit != 0 {
      inverse.then(level.cosets[digit].to_base)
      effort.spend_on_perms(1, @degree)
    }
  }

  effort.spend_on_perms(3, @degree)
  if digits == 0 { inverse.undo_then(Perm.identity(@degree)) } else { none }
}

// Becomes the chain of the subgroup that fixes the leading points.
pub fn Chain.drop_leading_levels(edit self) {
  claim @members().are_stabilizer((old self).members(), (old self).leading_points())

  proof rest_is_stabilizer(self)
  @levels.remove_range(0, @lead.depth)
  @lead = Lead {}
  proof generated.has_generators(generators_at(@levels, 0))
  @generators = if @levels.is_empty() { [] } else { @levels[0].generators }
}
