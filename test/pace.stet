// Checks that easy questions and a build share a connection of the built server. The bounds leave
// room for a busy machine, and main.tests has tighter ones.
import server/listener { Connection }
import ./client { ask, check, make_group, receive, release, with_client, with_server }
import ./known { disjoint_swaps, factorial, mathieu_11, points, scrambled, symmetric }

fn time_of<E>(work: fn() fails E) -> Duration {
  start = Clock.monotonic()
  work()
  Clock.monotonic() - start
}

fn make_mathieu_group(edit client: Connection) -> Text {
  group = make_group(edit client, mathieu_11)
  check(ask(edit client, "1 size {group}") == "1 ok 7920", "M11's size")
  group
}

fn ask_together(edit client: Connection, question: Str, answer: Str) {
  client.send_while_reading(List.filled_by(5000, id => "{id} {question}\n").join(""), 1 << 20)
  for id in 0..5000 {
    check(receive(edit client) == "{id} ok {answer}", "the answers in order")
  }
}

fn list_slowly(edit client: Connection, group: Str) {
  client.send("1 elements {group} 0\n")
  elements = List.filled_by(2000, _ => ask(edit client, "credit 1 1"))
  check(elements.all(line => line.starts_with("1 element ")), "an element for each credit")
  check(Set.of(elements).size == 2000, "no element twice")
  check(ask(edit client, "cancel 1") == "1 canceled", "the listing to be open still")
}

type Errand = contains | orbit | listing

fn run_errand(edit client: Connection, errand: Errand, group: Str) {
  match errand {
    :contains => ask_together(edit client, "contains {group} (1,2)", "false")
    :orbit => ask_together(edit client, "orbit {group} 1", points(11))
    :listing => list_slowly(edit client, group)
  }
}

// Returns true once `attempt` does, since other scripts may slow any one of them.
fn ever<E>(attempt: fn() -> Bool fails E) -> Bool {
  for _ in 0..5 {
    if attempt() { return true }
  }

  false
}

fn is_brief(alone: Duration, beside: Duration) -> Bool {
  Log.line("the questions took {alone} alone, and {beside} beside a build")
  beside <= alone * 10 + 300ms
}

fn check_errand(edit client: Connection, errand: Errand, rival: Str) {
  group = make_mathieu_group(edit client)
  is_quick = ever(() => {
    alone = time_of(() => run_errand(edit client, errand, group))
    build = make_group(edit client, rival)
    beside = time_of(() => run_errand(edit client, errand, group))
    release(edit client, build)
    is_brief(alone, beside)
  })

  check(is_quick, "a build to delay easy questions only briefly")
}

// The server has one core, so the two connections share it.
fn check_others_build(edit client: Connection, edit other: Connection) {
  group = make_mathieu_group(edit client)
  is_quick = ever(() => {
    alone = time_of(() => run_errand(edit client, :contains, group))
    build = make_group(edit other, symmetric(400))
    beside = time_of(() => run_errand(edit client, :contains, group))
    round_trips =
      List.filled_by(200, _ => time_of(() => { _ = ask(edit client, "1 size {group}") }))
    release(edit other, build)

    // The runtime lets a task keep its core for a millisecond. A busy machine slows only some
    // trips.
    is_brief(alone, beside) and round_trips.count(time => time < 1500us) >= 50
  })

  check(is_quick, "another client's build to delay easy questions only briefly")
}

// Asks for a size, and until that comes, `batch` easy questions at a time.
fn build_beside_questions(edit client: Connection, group: Str, batch: Size) {
  build = make_group(edit client, symmetric(150))
  client.send("1 size {build}\n")
  var size: Text? = none
  while size is none {
    client.send("2 contains {group} (1,2)\n".repeat(batch))
    var unanswered = batch
    while unanswered > 0 or (batch == 0 and size is none) {
      reply = receive(edit client)
      if reply == "2 ok false" { unanswered -= 1 } else { size = reply }
    }
  }

  check(size == "1 ok {factorial(150)}", "150 factorial")
  release(edit client, build)
}

fn check_share_of_build(edit client: Connection) {
  group = make_mathieu_group(edit client)
  is_quick = ever(() => {
    alone = time_of(() => build_beside_questions(edit client, group, batch: 0))
    time_of(() => build_beside_questions(edit client, group, batch: 100)) <= alone * 4
  })

  check(is_quick, "a build to get its share beside a stream of easy questions")
}

fn main() {
  with_server("2G", cores: "1", () => with_client(client => {
    for rival in [symmetric(400), scrambled(400), "2000 {disjoint_swaps(1000)}"] {
      for errand in Errand.all { check_errand(edit client, errand, rival) }
    }

    check_share_of_build(edit client)
    with_client(other => check_others_build(edit client, edit other))
  }))
}
