// A listing of a group's elements, which goes only as far as the client's credit.
import ./chain { Chain }
import ./effort { Effort }
import ./notation { writing_effort }
import ./perm { Perm }

pub type Credit = Int where it >= 0

// The elements are numbered, so a listing only has to remember how far it has got.
pub type Listing { pub readonly granted: Credit, pub readonly sent: Credit = 0 }
  // No more elements are ever sent than the client has granted credit for.
  claim @sent <= @granted

pub fn Listing.new(credit: Credit) -> Listing { Listing { granted: credit } }

// Returns false, and grants nothing, if the total would be too large for an Int.
pub fn Listing.grant(edit self, credit: Credit) -> Bool {
  claim @sent == old @sent
  claim result == (old @granted + credit <= Int.max_value())
  claim @granted == if result { old @granted + credit } else { old @granted }

  @granted = @granted.checked_add(credit) else return false
  true
}

pub fn Listing.has_credit(self) -> Bool { @sent < @granted }

// Returns the next elements, as far as the credit goes, but no more than `limit` of them.
pub fn Listing.next_batch(edit self, chain: Chain, limit: Size, edit effort: Effort) -> List<Perm> {
  claim @granted == old @granted and @sent == old @sent + result.size

  // Each batch takes up where the last left off, so no element is skipped or repeated.
  claim every i, perm in result { perm == chain.element_numbered(old @sent + i) }
  claim result.size == max(min(limit, min(@granted, chain.count()) - old @sent), 0)

  var batch = List<Perm>()
  while batch.size < limit and @has_credit() {
    perm = chain.element(@sent, edit effort) else break
    effort.spend(writing_effort(perm))
    batch.push(perm)
    @sent += 1
  }

  batch
}

pub fn Listing.is_complete(self, chain: Chain, edit effort: Effort) -> Bool {
  claim result == (@sent >= chain.count())

  chain.element(@sent, edit effort) is none
}
