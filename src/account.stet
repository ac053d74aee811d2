// One connection's session, kept in step with the ledger. Nothing else can change the session, so
// it always acts on a fresh quota, and what it then holds is recorded before any other task runs.
import ./gauge { Sample }
import ./ledger { Ledger }
import ./pace { TimeSlice }
import ./protocol { Reply, Request }
import ./quota { Quota, Usage }
import ./session { Session }

unique type Membership { number: Int } cleanup Ledger.close(number)

pub type Account {
  // This comes first, so that its groups are freed before the ledger offers their room to others.
  pub readonly session: Session,
  membership: Membership,
  pub readonly line_memory: Size = 0,  // what's reserved for a long line
  usage: Usage = Usage {},             // as it was last recorded
  is_recorded: Bool = true,            // The ledger's entry hasn't changed since then.
}

// Returns none if the server is full.
pub fn Account.open(take session: Session) -> Account? {
  Account { session, membership: Membership { number: try Ledger.open(Sample.now()) } }
}

// Passes a request to the session, with room set aside for the permutations in it.
pub fn Account.receive(edit self, request: Request) -> List<Reply> {
  @session.quota = @borrow(@session.memory_for(request))
  replies = @session.receive(request)
  @record()
  replies
}

pub fn Account.work(edit self, slice: TimeSlice) -> List<Reply> {
  @confirm()
  replies = @session.work(slice)
  @record()
  replies
}

// Abandons as many of the session's chains as have to go now, and does no other work.
pub fn Account.give_way(edit self) {
  loop {
    @refresh()
    @confirm()
    has_abandoned = @session.abandon_if_outgrown()
    @record()
    if not has_abandoned { return }
  }
}

pub fn Account.must_give_way(self) -> Bool {
  Ledger.quota(@membership.number).is_outgrown_by(@usage)
}

pub fn Account.has_unfinished_chain(self) -> Bool { @usage.unfinished > 0 }

// Brings the session's quota up to date, as `receive` does, for when there's no request.
pub fn Account.refresh(edit self) { @session.quota = @borrow(0) }

// Reserves `bytes` in all for the line that's being read. Returns false if there's no room for
// that.
pub fn Account.reserve_line(edit self, bytes: Size) -> Bool {
  extra = max(bytes - @line_memory, 0)
  if extra > @borrow(extra).spare { return false }
  @line_memory = max(bytes, @line_memory)
  true
}

pub fn Account.release_line(edit self) {
  if @line_memory == 0 { return }
  @line_memory = 0
  _ = Ledger.record(@membership.number, @usage, loans: 0, Sample.now())
}

// True if the server is over its budget, and wants back what's reserved for a line.
pub fn Account.must_release_line(self) -> Bool {
  @line_memory > 0 and Ledger.quota(@membership.number).spare < 0
}

// Sets `bytes` aside if they're spare, and returns the quota as it was before that. The next
// `record` pays back all that's been borrowed, apart from `line_memory`.
fn Account.borrow(edit self, bytes: Size) -> Quota {
  if bytes > 0 { @is_recorded = false }
  Ledger.lend(@membership.number, bytes, Sample.now())
}

// A session that's over its quota abandons a chain only if it's still the one that has to.
fn Account.confirm(edit self) {
  if @usage.groups <= @session.quota.memory { return }
  @session.quota = Ledger.confirm(@membership.number)
  if @session.quota.is_outgrown_by(@usage) { @is_recorded = false }
}

fn Account.record(edit self) {
  usage = @session.usage()
  if usage == @usage and @is_recorded { return }  // Every core wants the ledger's lock.
  @usage = usage
  @is_recorded = true
  @session.quota = Ledger.record(@membership.number, usage, loans: @line_memory, Sample.now())
}
