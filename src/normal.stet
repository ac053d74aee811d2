// Normal subgroups. The work here is on pairs of generators, of which there may be a million, so
// it's done a slice at a time.
part proofs/normal

import ./chain { Builder, Chain, lists_members }
import ./effort { Effort }
import ./generated { Recipe, generates, makes }
import ./members { Members }
import ./memory { add_memory, perm_memory }
import ./perm {
  Perm, commutator, commutator_with_product, commutators_cancel, conjugate, conjugate_by_product,
  conjugate_of_product, conjugate_with_identity, conjugates_differ, product,
}

// How far a walk through pairs has got, a row at a time.
type Cursor { row: Size = 0, column: Size = 0 }

spec fn Cursor.has_passed(self, row: Int, column: Int) -> Bool {
  row < @row or (row == @row and column < @column)
}

fn Cursor.next_row(edit self) {
  @row += 1
  @column = 0
}

// True if `members` have the conjugates of `perms` by `conjugators`, as far as the cursor has got.
spec fn Cursor.has_conjugated(
  self,
  members: Members,
  perms: [Frozen<Perm>],
  conjugators: [Frozen<Perm>],
) -> Bool {
  every row, perm in perms {
    every column, by in conjugators {
      if @has_passed(row, column) { members.has(conjugate(perm.value, by.value)) }
    }
  }
}

// Finds out whether one group is a normal subgroup of another.
pub type NormalityCheck { cursor: Cursor = Cursor {} }

pub fn NormalityCheck.new() -> NormalityCheck { NormalityCheck {} }

pub spec fn NormalityCheck.is_new(self) -> Bool { @cursor.row == 0 and @cursor.column == 0 }

// True if the groups have passed all that has been checked.
pub spec fn NormalityCheck.is_passing(self, inner: Chain, outer: Chain) -> Bool {
  opaque
  perms = inner.essential_generators()
  @cursor.has_conjugated(inner.members(), perms, outer.essential_generators())
    and every row, perm in perms { row >= @cursor.row or outer.has(perm.value) }
}

// Returns none if `effort` is overdrawn before it has found out.
pub fn NormalityCheck.advance(edit self, inner: Chain, outer: Chain, edit effort: Effort) -> Bool? {
  proved require inner.degree == outer.degree and (@is_new() or @is_passing(inner, outer))
  claim @is_passing(inner, outer)
  claim if result is some(is_normal) { is_normal == inner.members().are_normal_in(outer.members()) }

  while not effort.is_overdrawn() {
    invariant @is_passing(inner, outer)

    perm = inner.essential_generators().get(@cursor.row) else {
      proof generators_show_normality(
        inner,
        inner.essential_generators(),
        outer.members(),
        outer.essential_generators(),
      )
      return true
    }

    if outer.essential_generators().get(@cursor.column) is some(by) {
      effort.spend_on_perms(3, inner.degree)
      if not inner.contains(perm.conjugated_by(by.value), edit effort) { return false }
      @cursor.column += 1
    } else {
      if not outer.contains(perm.value, edit effort) { return false }
      @cursor.next_row()
    }
  }

  none
}

// The commutators of a group's generators are the seeds of its derived subgroup.
pub type Seeds = listed(List<Perm>) | commutators

// True if `members` are the subgroup of `whole` that's meant to grow from these seeds.
pub spec fn Seeds.grow_into(self, members: Members, whole: Members) -> Bool {
  match self {
    :listed(perms) => members.are_closure(whole, perms)
    :commutators => members.are_derived(whole)
  }
}

// Finds the smallest normal subgroup of `whole` that has the seeds. It adds the seeds to a group,
// and the conjugates of each new generator, until nothing is new. The part found so far is never
// shown.
pub type Closure {
  pub readonly whole: ProofOnly<Members>,
  conjugators: List<Frozen<Perm>>,
  pub readonly seeds: Seeds,
  found: Builder,
  seeded: Cursor = Cursor {},
  conjugated: Cursor = Cursor {},
}
  claim @found.degree == @whole.degree and @whole.are_made_by(@conjugators)
  claim if @seeds is :listed(perms) { @whole.has_all(perms) }

  // Nothing is added unless it has to be, and nothing that the cursors have passed is missing.
  claim every generator in @found.generators { @seeds.force(generator.value, @whole) }
  claim @seeded.has_seeded(@found.members(), @seeds, @conjugators)
  claim @conjugated.has_conjugated(@found.members(), @found.generators, @conjugators)
  claim not @conjugated.has_passed(@found.generators.size, 0)

pub fn Closure.new(whole: Chain, take seeds: Seeds) -> Closure {
  proved require if seeds is :listed(perms) { whole.members().has_all(perms) }
  claim result.whole == whole.members() and result.seeds == old seeds

  Closure {
    whole: proof_only(whole.members()),
    conjugators: whole.essential_generators(),
    seeds,
    found: Builder.new(whole.degree, []),
  }
}

// About how many bytes it holds. It shares the conjugators with the whole group's chain.
pub fn Closure.memory(self) -> Int {
  var total = @found.memory()
  add_memory(edit total, 8 * @conjugators.size)
  if @seeds is :listed(perms) {
    add_memory(edit total, perms.size * perm_memory(@found.degree))
  }

  add_memory(edit total, @found.generators.size * perm_memory(@found.degree))
  total
}

// Returns none if `effort` is overdrawn before it has finished.
pub fn Closure.advance(edit self, edit effort: Effort) -> Chain? {
  claim @whole == old @whole and @seeds == old @seeds
  claim if result is some(chain) { @seeds.grow_into(chain.members(), @whole) }

  while not effort.is_overdrawn() {
    if not @found.is_finished() {
      @found.advance(edit effort)
      return none
    }

    effort.spend_on_perms(4, @found.degree)  // for making a commutator or a conjugate
    if not (@add_next_seed(edit effort) or @add_next_conjugate(edit effort)) {
      chain = @take_chain()
      proof search_is_over(chain, @whole, @conjugators, @seeds)
      return chain
    }
  }

  none
}

// Returns false if there are no more.
fn Closure.add_next_seed(edit self, edit effort: Effort) -> Bool {
  proved require @found.is_finished()

  if @seeds is :listed(perms) {
    @add(perms.get(@seeded.row) else return false, edit effort)
    @seeded.next_row()
    return true
  }

  first = @conjugators.get(@seeded.row) else return false
  if @seeded.column < @seeded.row {
    second = @conjugators[@seeded.column]
    proof has_conjugate(@whole, first.value, second.value)
    @add(first.commutator_with(second.value), edit effort)
    @seeded.column += 1
  } else {
    @seeded.next_row()
  }

  true
}

// Returns false if there are no more.
fn Closure.add_next_conjugate(edit self, edit effort: Effort) -> Bool {
  proved require @found.is_finished()

  perm = @found.generators.get(@conjugated.row) else return false
  if @conjugators.get(@conjugated.column) is some(by) {
    proof has_conjugate(@whole, perm.value, by.value)
    @add(perm.conjugated_by(by.value), edit effort)
    @conjugated.column += 1
  } else {
    @conjugated.next_row()
  }

  true
}

fn Closure.add(edit self, take perm: Perm, edit effort: Effort) {
  proved require @found.is_finished() and @seeds.force(perm, @whole)
  claim identical(self, Closure { ..old self, found: @found })
  claim @found.members().has(old perm) and (old @found.generators).is_prefix_of(@found.generators)

  @found.extend(perm, edit effort)
  proof generated.more_generators(old @found.generators, @found.generators)
}

// The chain may be too large to copy, so this leaves the search as it was at the start.
fn Closure.take_chain(edit self) -> Chain {
  proved require @found.is_finished()

  @seeded = Cursor {}
  @conjugated = Cursor {}
  empty = Builder.new(@found.degree, [])
  replace(edit @found, empty).finish()
}
