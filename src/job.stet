// The questions that need a finished chain, and what each does with it.
import ./chain { Chain }
import ./listing { Listing }
import ./perm { Degree, Perm, perm_memory }
import ./protocol { Answer }

// In one turn, a listing writes permutations with about this many points in all.
const points_per_batch = 20_000

pub type Job =
  | size
  | contains(Perm)
  | elements(Listing)
  | subgroup(generators: List<Perm>, checked: Size)
  | stabilizer  // Its group was made for it alone, by `Group.rebased`.

pub type Ending = answer(Answer) | make_subgroup(generators: List<Perm>) | make_stabilizer

// What one turn of a job came to. A job with no ending yet needs another turn.
pub data Turn { elements: List<Perm> = [], ending: Ending? = none }

// About how many bytes the job holds, if that's more than the limit on open questions allows for.
pub fn Job.memory(self, degree: Degree) -> Int {
  if self is :subgroup(generators, _) { generators.size * perm_memory(degree) } else { 0 }
}

pub fn Job.take_turn(edit self, chain: Chain) -> Turn {
  claim if old self is :size {
    result.ending is some(:answer(:size(size))) and size.value() == chain.count()
  }

  claim if old self is :contains(perm) {
    result.ending is some(:answer(:is_member(is_member))) and is_member == chain.has(perm)
  }

  // A listing sends the next elements by number, and ends just when it has sent the last.
  claim if old self is :elements(before) {
    self is :elements(after)
      and after.granted == before.granted
      and after.sent == before.sent + result.elements.size
      and (every i, perm in result.elements {
        before.sent + i < chain.count() and perm == chain.element_numbered(before.sent + i)
      })
      and (result.ending is not none) == (after.sent >= chain.count())
  }

  match edit self {
    :size => Turn { ending: :answer(:size(chain.size())) }
    :contains(perm) => Turn { ending: :answer(:is_member(chain.contains(perm))) }
    :elements(listing) => {
      elements = listing.next_batch(chain, points_per_batch / chain.degree)
      if not listing.is_complete(chain) { return Turn { elements } }
      Turn { elements, ending: :answer(:listed(listing.sent)) }
    }
    :subgroup(generators, checked) => {
      if checked == generators.size { return Turn { ending: :make_subgroup(generators) } }
      if not chain.contains(generators[checked]) {
        return Turn { ending: :answer(:refused(:not_a_member(checked))) }
      }

      checked += 1
      Turn {}
    }
    :stabilizer => Turn { ending: :make_stabilizer }
  }
}
