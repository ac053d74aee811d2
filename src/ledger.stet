// What all of the connections hold, and so how much each of them may.
//
// It adds up the sessions' own counts. A sample of the process's memory couldn't tell a chain from
// a question, and would still show a question that has ended.
import tasks
import ./session { Session, Usage, max_memory, squeeze }

// A session may hold this much even when the server is short of it.
pub const assured_memory = 4 << 20

// Woken when some connection's allowance may have fallen.
pub const room_fell = tasks.Notify.new()

pub locked port Ledger = Accounts { open, close, record, share }

pub type Accounts {
  budget: Size,
  opened: Size = 0,
  usages: Map<Int, Usage> = Map(),
  groups: i128 = 0,
  questions: i128 = 0,
}
  claim @groups == @usages.values().sum(usage => usage.groups)
  claim @questions == @usages.values().sum(usage => usage.questions)

// What the server has for one connection, as in a session's Quota.
pub data Share { memory: Size, spare: Int }

// At three quarters of the process's limit the runtime ends large connections, with all of their
// groups. Stopping well short of that costs a client only the chain that was growing.
pub fn Accounts.new(memory_limit: Size) -> Accounts { Accounts { budget: memory_limit / 5 * 3 } }

pub fn Accounts.open(edit self) -> Int {
  @opened += 1
  @opened
}

pub fn Accounts.close(edit self, number: Int) {
  usage = @usages.swap_remove(number) else return
  @groups -= usage.groups
  @questions -= usage.questions
}

pub fn Accounts.record(edit self, number: Int, usage: Usage) -> Share {
  before = @usages.get(number) else Usage {}
  @usages[number] = usage
  @groups += usage.groups - before.groups
  @questions += usage.questions - before.questions
  if usage.groups > before.groups and @budget - @groups < max_memory / squeeze {
    room_fell.wake_all()
  }

  @share(number)
}

pub fn Accounts.share(self, number: Int) -> Share {
  // What a connection's groups may hold depends on the others' groups alone, and on no question.
  claim result.memory == allowance(@budget - @groups_of_others(number))

  own = @usages.get(number)?.groups else 0
  Share {
    memory: allowance(@budget - (@groups - own)),
    spare: Int.of(@budget - @groups - @questions) else panic("no machine holds 2^63 bytes"),
  }
}

spec fn Accounts.groups_of_others(self, number: Int) -> Int {
  @usages.values().sum(usage => usage.groups) - (@usages.get(number)?.groups else 0)
}

// How much a session's groups may hold while the others leave `room` bytes. It's `squeeze` times
// what would then be spare, so that the largest session is the first to give up a build.
fn allowance(room: i128) -> Size {
  claim assured_memory <= result <= max_memory
  claim if room < 0 { result == assured_memory }
  claim if room >= 2 * max_memory { result == max_memory }

  Size((room / (squeeze + 1) * squeeze).clamp(assured_memory, max_memory))
}

// A session that's within its allowance can't push one of half its size over, even if it grows by
// an eighth before that's recorded.
claim every room: Size {
  every large: Size {
    if large <= allowance(room - large / 2) { large / 2 <= allowance(room - large - large / 8) }
  }
}

// One connection's line in the ledger.
pub unique type Account { number: Int, usage: Usage = Usage {} } cleanup Ledger.close(number)

pub fn Account.open() -> Account { Account { number: Ledger.open() } }

// Call this whenever the session may have changed. It also brings the quota up to date.
pub fn Account.record(edit self, edit session: Session) {
  @usage = session.usage()
  set_quota(edit session, Ledger.record(@number, @usage))
}

pub fn Account.update_quota(self, edit session: Session) {
  set_quota(edit session, Ledger.share(@number))
}

pub fn Account.is_over_allowance(self) -> Bool { @usage.groups > Ledger.share(@number).memory }

fn set_quota(edit session: Session, share: Share) {
  session.quota.memory = share.memory
  session.quota.spare = share.spare
}
