// Checks that when clients outgrow the built server at the same moment, as many as fit keep their
// chains.
import ./client { Guest, ask, check, receive, with_server }
import ./known { cyclic, points }

const runs = 20

fn send_now(edit guest: Guest, line: Str) {
  guest.connection.send("{line}\n")
  guest.connection.flush()
}

// What each client asks, to wait for its chain.
type Question = size | contains

// Each client makes a cyclic group. Returns how many of them get their answer.
fn race(degrees: [Size], question: Question) -> Size {
  lines = degrees.map(degree => "0 group {cyclic(degree)}")
  var guests = degrees.map(_ => Guest.new()), groups = List<Text>(), answered = 0
  for i, line in lines { send_now(edit guests[i], line) }
  for edit guest in guests {
    group = receive(edit guest.connection).strip_prefix("0 ok ") else panic("no handle")
    send_now(edit guest, if question is :size { "1 size {group}" } else { "1 contains {group} ()" })
    groups.push(group)
  }

  for i, degree in degrees {
    edit client = guests[i].connection
    reply = receive(edit client)
    is_answered = reply == if question is :size { "1 ok {degree}" } else { "1 ok true" }
    check(is_answered or reply.starts_with("1 error out-of-memory "), "an answer or a refusal")
    check(ask(edit client, "2 orbits {groups[i]}") == "2 ok {points(degree)}", "the one orbit")
    status = if is_answered { "ready" } else { "abandoned" }
    check(ask(edit client, "3 status {groups[i]}") == "3 ok {status}", "a chain to be {status}")
    if is_answered { answered += 1 }
  }

  answered
}

fn check_race(memory: Setting, degrees: [Size], room: Size, question: Question = :size) {
  for _ in 0..runs {
    with_server(memory, () => {
      answered = race(degrees, question)
      check(answered == room, "{room} of {degrees} to fit, and not {answered}")
    })
  }
}

fn main() {
  check_race("400M", [9000, 9000], room: 1)
  check_race("400M", [9000, 8500], room: 1)
  check_race("400M", [8000, 8000, 8000, 8000], room: 1)
  check_race("400M", [5000, 5000, 5000], room: 3)
  check_race("800M", [10_000, 10_000, 10_000], room: 2)
  check_race("200M", [10_000, 10_000], room: 0)
  check_race("400M", [8000, 8000, 8000, 8000], room: 1, question: :contains)
}
