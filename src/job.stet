// The questions that need a finished chain, and what each does with it.
import ./chain { Chain }
import ./listing { Listing }
import ./perm { Perm }
import ./protocol { Answer }

// In one turn, a listing writes permutations with about this many points in all.
const points_per_batch = 20_000

pub type Job = size | contains(Perm) | elements(Listing)

// What one turn of a job has to tell the client. A job with no answer yet needs another turn.
pub data Turn { elements: List<Perm> = [], answer: Answer? = none }

pub fn Job.take_turn(edit self, chain: Chain) -> Turn {
  match edit self {
    :size => Turn { answer: :size(chain.size()) }
    :contains(perm) => Turn { answer: :is_member(chain.contains(perm)) }
    :elements(listing) => {
      elements = listing.next_batch(chain, points_per_batch / chain.degree)
      Turn {
        elements,
        answer: if listing.is_complete(chain) { :listed(listing.sent) } else { none },
      }
    }
  }
}
