// A listing of a group's elements, which goes only as far as the client's credit.
import ./chain { Chain }
import ./perm { Perm }

pub type Credit = Int where it >= 0

// The elements are numbered, so a listing only has to remember how far it has got.
pub type Listing { pub readonly granted: Credit, pub readonly sent: Credit = 0 }

pub fn Listing.new(credit: Credit) -> Listing { Listing { granted: credit } }

// Returns false, and grants nothing, if the total would be too large for an Int.
pub fn Listing.grant(edit self, credit: Credit) -> Bool {
  @granted = @granted.checked_add(credit) else return false
  true
}

pub fn Listing.has_credit(self) -> Bool { @sent < @granted }

// Returns the next elements, as far as the credit goes, but no more than `limit` of them.
pub fn Listing.next_batch(edit self, chain: Chain, limit: Size) -> List<Perm> {
  var batch = List<Perm>()
  while batch.size < limit and @has_credit() {
    batch.push(chain.element(@sent) else break)
    @sent += 1
  }

  batch
}

pub fn Listing.is_complete(self, chain: Chain) -> Bool { chain.element(@sent) is none }
