// The questions that need a finished chain, and what each does with it.
import ./chain { Chain }
import ./effort { Effort }
import ./group { Group }
import ./listing { Listing }
import ./members { Members, generators_decide_within }
import ./memory { perm_memory }
import ./normal { Closure, NormalityCheck }
import ./pending { Pending }
import ./perm { Degree, Perm }
import ./protocol { Answer, Handle }

// In one turn, a listing writes permutations with about this many points in all.
const points_per_batch = 20_000

// What a list of permutations is made into, once they've all been found to be members.
pub type Goal = subgroup | closure

// `within` has the generators of its first group, which is their `source`, and not that group
// itself.
pub type Job =
  | size
  | contains(Perm)
  | within(source: Handle, generators: Frozen<List<Frozen<Perm>>>, checked: Size)
  | normal(NormalityCheck)
  | elements(Listing)
  | checking(Goal, perms: List<Perm>, checked: Size)
  | derived
  | closing(Closure)  // what `closure` and `derived` become, once their search can start
  | stabilizer        // Its group was made for it alone, by `Group.rebased`.

pub type Ending =
  | answer(Answer)
  | make_subgroup(generators: List<Perm>)
  | make_closure(Chain)
  | make_stabilizer

// What one turn of a job came to. A job with no ending yet needs another turn.
pub data Turn { elements: List<Perm> = [], ending: Ending? = none }

// True if the job's permutations are of this many points.
pub spec fn Job.fits(self, degree: Degree) -> Bool {
  match self {
    :contains(perm) => perm.images.size == degree
    :checking(_, perms, checked) => checked <= perms.size
      and every perm in perms { perm.images.size == degree }
    :within(_, generators, checked) => checked <= generators.size
      and every perm in generators.value { perm.images.size == degree }
    :size | :normal(_) | :elements(_) | :derived | :closing(_) | :stabilizer => true
  }
}

// True if this job, done on these groups, is what `pending` asks for, and has been right so far.
pub spec fn Job.serves(self, pending: Pending, group: Group, second: Group?) -> Bool {
  opaque
  @fits(group.degree)
    and pending.members == group.members()
    and pending.has_sent_rightly()
    and (self is :elements(_) or pending.credit == 0)
    and match self {
      :size => pending.wanted is :size
      :contains(perm) => pending.wanted is :contains(asked) and asked == perm
      :within(_, generators, checked) => pending.wanted is :within(inner)
        and inner == Members { degree: group.degree, generators: generators.value }
        and every i in 0..checked { pending.members.has(generators.value[i].value) }
      :normal(check) => pending.wanted is :normal(_, inner)
        and second is some(inner_group)
        and inner == inner_group.members()
        and inner.degree == group.degree
        and (check.is_new()
          or (inner_group.chain() is some(inner_chain)
            and group.chain() is some(chain)
            and check.is_passing(inner_chain, chain)))
      :elements(listing) => pending.wanted is :elements
        and listing.granted == pending.credit
        and listing.sent == pending.sent.size
        and (pending.sent.is_empty()
          or (group.chain() is some(chain) and chain.begins_with(pending.sent)))
      :checking(:subgroup, generators, checked) => pending.wanted is :subgroup(asked)
        and asked == generators
        and every i in 0..checked { pending.members.has(generators[i]) }
      :checking(:closure, perms, checked) => pending.wanted is :closure(asked)
        and asked == perms
        and every i in 0..checked { pending.members.has(perms[i]) }
      :derived => pending.wanted is :derived
      :closing(closure) => closure.whole == pending.members and match closure.seeds {
        :listed(perms) => pending.wanted is :closure(asked) and asked == perms
        :commutators => pending.wanted is :derived
      }
      :stabilizer => pending.wanted is :stabilizer(points) and group.starts_at(points)
    }
}

// True if `pending` should end this way, when its job is done on `group`.
pub spec fn Ending.suits(self, pending: Pending, group: Group) -> Bool {
  pending.members == group.members() and match self {
    :answer(answer) => answer is not :handle(_) and pending.is_answered_by(answer, none)
    :make_subgroup(generators) =>
      pending.wanted is :subgroup(asked) and asked == generators and pending.makes_group()
    :make_closure(chain) => pending.makes_group() and match pending.wanted {
      :closure(perms) => chain.members().are_closure(pending.members, perms)
      :derived => chain.members().are_derived(pending.members)
      else => false
    }
    :make_stabilizer => pending.wanted is :stabilizer(points) and group.starts_at(points)
  }
}

// About how many bytes the job's permutations hold.
pub fn Job.memory(self, degree: Degree) -> Int {
  match self {
    :contains(_) => perm_memory(degree)
    :checking(_, perms, _) => perms.size * perm_memory(degree)
    :closing(closure) => closure.memory()
    :within(_, generators, _) => generators.size * perm_memory(degree)
    :size | :normal(_) | :elements(_) | :derived | :stabilizer => 0
  }
}

// True if a group that the client doesn't hold counts as this job's memory, and not the client's.
pub fn Job.pays_for_groups(self) -> Bool {
  match self {
    :size | :contains(_) | :elements(_) | :checking(:subgroup, _, _) => false
    :stabilizer
      | :within(_, _, _)
      | :normal(_)
      | :checking(:closure, _, _)
      | :derived
      | :closing(_) => true
  }
}

// True if the job may go on for long after its chains are finished, holding memory all the while.
pub fn Job.is_lengthy(self) -> Bool {
  self is :normal(_) | :checking(:closure, _, _) | :derived | :closing(_)
}

// `second` is the chain of the job's second group, if it has one.
pub fn Job.take_turn(edit self, chain: Chain, second: read Chain?, edit effort: Effort) -> Turn {
  proved require @fits(chain.degree)
  proved require if self is :normal(check) {
    second is some(inner)
      and inner.degree == chain.degree
      and (check.is_new() or check.is_passing(inner, chain))
  }

  proved require if self is :checking(:closure, perms, checked) {
    every i in 0..checked { chain.has(perms[i]) }
  }

  claim if old self is :size {
    result.ending is some(:answer(:size(size))) and size.value() == chain.count()
  }

  claim if old self is :contains(perm) {
    result.ending is some(:answer(:verdict(is_member))) and is_member == chain.has(perm)
  }

  // A listing sends the next elements by number, and ends just when it has sent the last.
  claim if old self is :elements(before) {
    self is :elements(after)
      and after.granted == before.granted
      and after.sent == before.sent + result.elements.size
      and (every i, perm in result.elements {
        before.sent + i < chain.count() and perm == chain.element_numbered(before.sent + i)
      })
      and (result.ending is not none) == (after.sent >= chain.count())
  } else {
    result.elements.is_empty()
  }

  match edit self {
    :size => Turn { ending: :answer(:size(chain.size())) }
    :contains(perm) => Turn { ending: :answer(:verdict(chain.contains(perm, edit effort))) }
    :within(_, generators, checked) => {
      spec members = Members { degree: chain.degree, generators: generators.value }
      proof generators_decide_within(members, chain.members())
      match check_next(generators.get(checked)?.value, edit checked, chain, edit effort) {
        :member => Turn {}
        :stranger => Turn { ending: :answer(:verdict(false)) }
        :none_left => Turn { ending: :answer(:verdict(true)) }
      }
    }
    :normal(check) => {
      is_normal = check.advance(second else never, chain, edit effort) else return Turn {}
      Turn { ending: :answer(:verdict(is_normal)) }
    }
    :elements(listing) => {
      elements = listing.next_batch(chain, points_per_batch / chain.degree, edit effort)
      if not listing.is_complete(chain, edit effort) { return Turn { elements } }
      Turn { elements, ending: :answer(:listed(listing.sent)) }
    }
    :checking(goal, perms, checked) => {
      match check_next(perms.get(checked), edit checked, chain, edit effort) {
        :member => return Turn {}
        :stranger => return Turn { ending: :answer(:refused(:not_a_member(checked))) }
        :none_left => {}
      }

      members = replace(edit perms, [])  // Nothing would count a copy.
      if goal is :subgroup { return Turn { ending: :make_subgroup(members) } }
      self = :closing(Closure.new(chain, :listed(members)))
      Turn {}
    }
    :derived => {
      self = :closing(Closure.new(chain, :commutators))
      Turn {}
    }
    :closing(closure) => Turn {
      ending: :make_closure(closure.advance(edit effort) else return Turn {}),
    }
    :stabilizer => Turn { ending: :make_stabilizer }
  }
}

type Finding = member | stranger | none_left

// One turn of checking that a list has only members. `next` follows the `checked` that have passed.
fn check_next(next: read Perm?, edit checked: Size, chain: Chain, edit effort: Effort) -> Finding {
  proved require if next is some(perm) { perm.images.size == chain.degree }
  claim result
    == if next is some(perm) {
      if chain.has(perm) { :member } else { :stranger }
    } else {
      :none_left
    }

  claim checked == if result is :member { old checked + 1 } else { old checked }

  perm = next else return :none_left
  if not chain.contains(perm, edit effort) { return :stranger }
  checked += 1
  :member
}
