// What all of the connections hold, and so how much each of them may.
//
// It adds up the sessions' own counts. A sample of the process's memory couldn't tell a chain from
// a question, and would still show a question that has ended, so that's only a last resort.
import tasks
import ./gauge { Gauge, Sample }
import ./memory { add_memory, in_range }
import ./quota { Quota, Usage, max_memory, squeeze }

// Set aside for each connection's short lines, its replies and its list of open questions, none of
// which can be refused.
const connection_memory = 1 << 20

// Woken when a connection that's waiting for input may have to give up some memory.
pub const room_fell = tasks.Notify.new()

pub locked port Ledger = Accounts { open, close, record, lend, confirm, quota }

// What the ledger knows of one connection.
type Entry {
  usage: Usage = Usage {},
  loans: Size = 0,              // set aside for a line that's being read or answered
  is_giving_way: Bool = false,  // Its session is about to abandon a chain.
}

pub type Accounts {
  limit: Size,  // the process's
  opened: Size = 0,
  entries: Map<Int, Entry> = Map(),
  groups: Int = 0,
  questions: Int = 0,
  loans: Int = 0,
  gauge: Gauge = Gauge.new(),
}
  claim @groups == @entries.values().sum(entry => entry.usage.groups)
  claim @questions == @entries.values().sum(entry => entry.usage.questions)
  claim @loans == @entries.values().sum(entry => entry.loans)

pub fn Accounts.new(limit: Size) -> Accounts { Accounts { limit } }

// What groups, questions and loans may hold in all, by their own counts.
fn Accounts.budget(self) -> i128 { @limit / 5 * 3 - i128(@entries.size) * connection_memory }

// What the process may really hold. From about 64% of its limit, the runtime ends a large
// connection that asks for any more, with all of its groups.
fn Accounts.ceiling(self) -> i128 { @limit / 8 * 5 - i128(@entries.size) * connection_memory }

fn Accounts.counted(self) -> Int { in_range(@groups.checked_add(@questions)) }

fn Accounts.spare(self) -> i128 {
  min(@budget() - @counted(), @ceiling() - @gauge.estimate(@counted())) - @loans
}

// Returns none if there's no room for another connection.
pub fn Accounts.open(edit self, sample: Sample) -> Int? {
  @measure(sample)
  if @spare() < connection_memory { return none }
  @opened += 1
  @put(@opened, Entry {})
  @opened
}

pub fn Accounts.close(edit self, number: Int) {
  entry = @entries.swap_remove(number) else return
  add_memory(edit @groups, -entry.usage.groups)
  add_memory(edit @questions, -entry.usage.questions)
  add_memory(edit @loans, -entry.loans)
}

// Replaces the connection's entry. So it pays back all of its loans but `loans`, and is no longer
// giving way.
pub fn Accounts.record(edit self, number: Int, usage: Usage, loans: Size, sample: Sample) -> Quota {
  @measure(sample)
  if usage.groups < @held_by(number) { @gauge.note_freeing(sample.at) }
  @put(number, Entry { usage, loans })
  @quota(number)
}

fn Accounts.held_by(self, number: Int) -> Size { @entries.get(number)?.usage.groups else 0 }

// Adds `bytes` to a connection's loans if they're spare, so that no other core can take the same
// room. Returns its quota as it was before that.
pub fn Accounts.lend(edit self, number: Int, bytes: Size, sample: Sample) -> Quota {
  @measure(sample)
  quota = @quota(number)
  if 0 < bytes <= quota.spare and @entries.get(number) is some(entry) {
    @put(number, Entry { ..entry, loans: in_range(Size.of(entry.loans + bytes)) })
  }

  quota
}

// Returns a quota that the connection can act on. If that means abandoning a chain, the others
// count on it from now until its next `record`, so that no other core gives one up for the same
// room.
pub fn Accounts.confirm(edit self, number: Int) -> Quota {
  claim if @entries.get(number) is some(entry)
      and entry.usage.groups > result.memory + result.reprieve {
    entry.is_giving_way
  }

  quota = @quota(number)
  if @entries.get(number) is some(entry) and quota.is_outgrown_by(entry.usage) {
    @put(number, Entry { ..entry, is_giving_way: true })
  }

  quota
}

fn Accounts.put(edit self, number: Int, entry: Entry) {
  before = @entries.get(number)
  @entries[number] = entry
  add_memory(edit @groups, entry.usage.groups - (before?.usage.groups else 0))
  add_memory(edit @questions, entry.usage.questions - (before?.usage.questions else 0))
  add_memory(edit @loans, entry.loans - (before?.loans else 0))
  if before != entry and @spare() < max_memory / squeeze { room_fell.wake_all() }
}

fn Accounts.measure(edit self, sample: Sample) {
  // Chains give way to the process's real size only when there's no question left to refuse.
  claim if @gauge.is_stuck {
    sample.bytes > @ceiling() and @questions == 0 and @loans == 0
  }

  is_over = sample.bytes > @ceiling()
  @gauge.note(sample, @counted(), is_over and @questions == 0 and @loans == 0)
  if is_over { room_fell.wake_all() }
}

pub fn Accounts.quota(self, number: Int) -> Quota {
  // What a connection's groups may hold depends on the others' groups, and on no question.
  claim @gauge.is_stuck or result.memory == allowance(@left_by_others(number))

  // A connection keeps its chains if they'd fit once a larger one, or one that's giving way, had
  // none unfinished.
  claim if not @gauge.is_stuck and @entries.get(number) is some(own) {
    every other, entry in @entries {
      if other != number
          and (entry.usage.groups > own.usage.groups or entry.is_giving_way)
          and own.usage.groups <= allowance(@left_by_others(number) + entry.usage.unfinished) {
        own.usage.groups <= result.memory + result.reprieve
      }
    }
  }

  // It never waits unless some connection that goes first has a chain to give up.
  claim if result.reprieve > 0 {
    @entries.get(number) is some(own) and any other, entry in @entries {
      entry.usage.unfinished > 0 and goes_before(other, entry, number, own.usage.groups)
    }
  }

  held = @held_by(number)
  room = @budget() - (i128(@groups) - held)
  memory = if @gauge.is_stuck { 0 } else { allowance(room) }
  spare = in_range(Int.of(@spare()))
  if held <= memory { return Quota { memory, spare, reprieve: 0 } }

  // Only a sample can tell whether a chain that goes first frees enough for a stuck process.
  freed = @chains_before(number, held)
  if @gauge.is_stuck {
    return Quota { memory, spare, reprieve: if freed > 0 { max_memory } else { 0 } }
  }

  Quota { memory, spare, reprieve: allowance(room + freed) - memory }
}

// The bytes in the unfinished chains that give way before those of a connection that has `held`.
fn Accounts.chains_before(self, number: Int, held: Size) -> Int {
  claim result >= 0
  claim every other, entry in @entries {
    if goes_before(other, entry, number, held) { entry.usage.unfinished <= result }
  }

  claim result == 0 or any other, entry in @entries {
    entry.usage.unfinished > 0 and goes_before(other, entry, number, held)
  }

  var total = 0
  for other, entry in @entries {
    if goes_before(other, entry, number, held) { add_memory(edit total, entry.usage.unfinished) }
  }

  total
}

// True if connection `other` gives way before connection `number`, whose groups hold `held`.
fn goes_before(other: Int, entry: Entry, number: Int, held: Size) -> Bool {
  other != number and (entry.is_giving_way or (entry.usage.groups, other) > (held, number))
}

// Of any two connections just one goes first, so they neither both give way nor both wait.
claim every a: Int, b: Int, a_holds: Size, b_holds: Size {
  a == b
    or goes_before(a, Entry { usage: Usage { groups: a_holds } }, b, b_holds)
      != goes_before(b, Entry { usage: Usage { groups: b_holds } }, a, a_holds)
}

spec fn Accounts.left_by_others(self, number: Int) -> Int {
  others =
    @entries.values().sum(entry => entry.usage.groups) - (@entries.get(number)?.usage.groups else 0)
  @limit / 5 * 3 - @entries.size * connection_memory - others
}

// How much a session's groups may hold while the others leave `room` bytes. It's `squeeze` times
// what would then be spare, so that the largest session is the first to give up a build.
fn allowance(room: i128) -> Size {
  // However many connections there are, none is allowed what the others haven't left.
  claim result <= max(room, 0) and result <= max_memory
  claim if room >= 2 * max_memory { result == max_memory }

  min(Int(room.clamp(0, 2 * max_memory)) * squeeze / (squeeze + 1), max_memory)
}

// A session that's within its allowance can't push one of half its size over, even if it grows by
// an eighth before that's recorded.
claim every room: Size {
  every large: Size {
    if large <= allowance(room - large / 2) { large / 2 <= allowance(room - large - large / 8) }
  }
}
