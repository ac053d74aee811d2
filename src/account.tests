import random
import /test/known
import ./group { Status }
import ./ledger { Accounts, megabyte }
import ./perm { Degree }
import ./quota { max_memory }

// Its budget is 60 MiB, less 1 for each connection.
with Ledger = Accounts.new(100 * megabyte)

fn open_account() -> Account {
  Account.open(Session.new("g")) else panic("the server is full")
}

fn make_cyclic(degree: Size) -> Request {
  :ask(1, :group(Degree(degree), [known.cycle(1, degree)]))
}

test "what a connection held is spare again once it ends" {
  {
    var account = open_account()
    expect account.reserve_line(megabyte)
    _ = account.receive(:ask(1, :group(10_000, ["(1,2)"])))
    expect account.session.quota.spare < 58 * megabyte - 40_000
  }

  expect Ledger.quota(0).spare == 60 * megabyte
}

test "what's set aside for a request is spare again afterward, even if nothing came of it" {
  var account = open_account()
  _ = account.borrow(20 * megabyte)
  expect Ledger.quota(0).spare == 39 * megabyte
  account.record()
  expect Ledger.quota(0).spare == 59 * megabyte
}

// A connection on a core of its own, so that the others may act between any two of its steps.
type Racer { account: Account, next: Step = :refresh }
type Step = refresh | confirm | work | record

fn Racer.new(degree: Size) -> Racer {
  var account = open_account()
  _ = account.receive(make_cyclic(degree))
  Racer { account }
}

fn Racer.step(edit self) {
  match @next {
    :refresh => @account.refresh()
    :confirm => @account.confirm()
    :work => { _ = @account.session.work(TimeSlice { effort: 10_000 }) }
    :record => @account.record()
  }

  @next = Step.all[(Int(@next) + 1) % Step.all.size]
}

fn Racer.has_status(edit self, status: Status) -> Bool {
  @account.session.receive(:ask(1, :status("g1"))) == [:answer(1, :status(status))]
}

fn Racer.has_step(self) -> Bool { @next is not :refresh or @account.session.has_work() }

// What a cyclic group holds once it has no work left, with this much memory for it.
fn final_memory(degree: Size, memory: Size) -> Size {
  var session = Session.new("g")
  _ = session.receive(make_cyclic(degree))
  session.quota.memory = memory
  while session.has_work() { _ = session.work(TimeSlice { effort: 10_000 }) }
  session.usage().groups
}

type RacerCount = Int where 2 <= it <= 5
type RaceDegree = Int where 100 <= it <= 200
type Tenths = Int where 0 <= it <= 9

test "however their steps interleave, as many equal chains are finished as there's room for" (
  count: RacerCount,
  degree: RaceDegree,
  tenths: Tenths,
  seed: u64,
) {
  (whole, remnant) = (final_memory(degree, max_memory), final_memory(degree, 0))
  fitting = each(0..count)

  // Each may have four fifths of what the others leave, so it needs a quarter of its size to spare.
  room = fitting * whole + (count - fitting) * remnant + whole / 4 + 8 + whole / 12 * tenths
  with Ledger = Accounts.new((room + count * megabyte).ceil_div(3) * 5) {
    var racers = List.filled_by(count, _ => Racer.new(degree)), rng = random.new(seed)
    for _ in 0..10_000 {
      if not racers.any(racer => racer.has_step()) { break }
      edit racer = racers[rng.below(count)]
      if racer.has_step() { racer.step() }
    }

    var finished = 0
    for edit racer in racers {
      if racer.has_status(:ready) { finished += 1 } else { expect racer.has_status(:abandoned) }
    }

    expect finished == fitting
  }
}
