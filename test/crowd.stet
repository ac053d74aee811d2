// Checks that no crowd makes the built server reset a connection, or lose a finished chain.
import tasks
import ./client { Guest, ask, check, make_group, with_server }
import ./known { cyclic, points }

// Returns none if the server says that it's full, which it may only to a newcomer.
fn try_connect() -> Guest? {
  var guest = Guest.new()
  reply = ask(edit guest.connection, "1 status none")
  if reply == "* closing the server is full" { return none }
  check(reply.starts_with("1 error unknown-handle "), "a newcomer to be served")
  guest
}

fn connect() -> Guest { try_connect() else panic("the server is full already") }

// Returns what follows the answer's `ok`, or none if the server says that it has no room.
fn answer_or_refusal(edit guest: Guest, question: Str) -> Text? {
  unless_refused(ask(edit guest.connection, "1 {question}"))
}

fn unless_refused(reply: Str) -> Text? {
  if reply.starts_with("1 error out-of-memory ") { return none }
  reply.strip_prefix("1 ok ") else panic("expected an answer or a refusal, and not {reply}")
}

// A client that has a finished cyclic group.
type Keeper { guest: Guest, group: Text, degree: Size }

fn Keeper.new(degree: Size) -> Keeper {
  var guest = connect()
  group = make_group(edit guest.connection, cyclic(degree))
  check(answer_or_refusal(edit guest, "size {group}") == "{degree}", "a cyclic group's size")
  Keeper { guest, group, degree }
}

fn Keeper.check_unharmed(edit self) {
  check(answer_or_refusal(edit @guest, "orbits {@group}") == points(@degree), "the one orbit")
  check(answer_or_refusal(edit @guest, "size {@group}") == "{@degree}", "the same size")
}

fn build_small_chain(edit guest: Guest) {
  group = answer_or_refusal(edit guest, "group {cyclic(1300)}") else return
  size = answer_or_refusal(edit guest, "size {group}") else return
  check(size == "1300", "a small group's size")
}

fn check_newcomers() {
  var keepers = List<Keeper>(), newcomers = List<Guest>()
  for degree in [10_000, 8000, 6000, 4000, 3000] { keepers.push(Keeper.new(degree)) }
  for _ in 0..45 {
    var newcomer = try_connect() else continue
    build_small_chain(edit newcomer)
    newcomers.push(newcomer)
  }

  for edit keeper in keepers { keeper.check_unharmed() }
}

// The ways that a client can take up the server's memory.
type Greed = chains | tiny_groups | generators | subgroups | long_lines | holes

fn take_memory(edit guest: Guest, greed: Greed) {
  identities = " ()".repeat(1000)
  match greed {
    :chains => for _ in 0..3 { build_small_chain(edit guest) }
    :tiny_groups => for id in 2..1000 {
      group = answer_or_refusal(edit guest, "group 50 (1,2) (3,4) (5,6)") else return
      _ = answer_or_refusal(edit guest, "size {group}") else return
      guest.connection.send("{id} elements {group} 0\n")
    }
    :generators => for _ in 0..3 { _ = answer_or_refusal(edit guest, "group 10000{identities}") }
    :subgroups => {
      group = answer_or_refusal(edit guest, "group 10000") else return
      for _ in 0..3 {
        _ = answer_or_refusal(edit guest, "subgroup {group}{identities}")
      }
    }
    :long_lines => {
      guest.connection.send("1 group 10000{" ({points(10_000)})".repeat(80)}")
      guest.connection.flush()
      _ = tasks.sleep(500ms)
      _ = unless_refused(ask(edit guest.connection, ""))
    }
    :holes => for degree in [200, 300, 400, 500, 700, 900, 1100, 1300, 1600, 2000] {
      leave_holes(edit guest, degree)
    }
  }
}

// The groups that are kept pin the allocator's slabs, so the process holds far more than they do.
fn leave_holes(edit guest: Guest, degree: Size) {
  var groups = List<Text>()
  while groups.size < 300 {
    groups.push(answer_or_refusal(edit guest, "group {degree} () () ()") else break)
  }

  for i, group in groups {
    if i % 6 == 0 { continue }
    check(ask(edit guest.connection, "1 release {group}") == "1 ok", "a release")
  }
}

fn check_crowd(greed: Greed) {
  var keeper = Keeper.new(7000), crowd = List<Guest>()
  for _ in 0..40 { crowd.push(connect()) }
  tasks.each(edit crowd, (_, guest) => take_memory(edit guest, greed))
  keeper.check_unharmed()
  for edit guest in crowd { _ = answer_or_refusal(edit guest, "group 1") }

  var newcomer = try_connect() else return
  build_small_chain(edit newcomer)
  keeper.check_unharmed()
}

fn main() {
  for greed in Greed.all {
    Log.line("a crowd with {greed.name}")
    with_server("400M", () => check_crowd(greed))
  }

  with_server("800M", check_newcomers)
}
