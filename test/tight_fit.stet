// Checks that a chain which only just fits in the built server is finished, whatever else is asked.
import tasks
import server/listener { Connection }
import ./client {
  ask, check, make_group, make_paused_group, next_handle, receive, release, with_client,
  with_server,
}
import ./known { cyclic, factorial, points, symmetric }

fn check_stabilizer_ended(edit client: Connection, reply: Str) {
  if reply.strip_prefix("3 ok ") is some(handle) { return release(edit client, handle) }
  check(reply == "3 canceled" or reply.starts_with("3 error out-of-memory "), "a refusal")
}

fn check_racing_stabilizer(edit client: Connection, cancel_after: Duration?) {
  group = make_group(edit client, symmetric(200))
  client.send("2 size {group}\n3 stabilizer {group} 1\n")
  client.flush()
  if cancel_after is some(delay) {
    _ = tasks.sleep(delay)
    client.send("cancel 3\n")
  }

  replies = [receive(edit client), receive(edit client)].sorted()
  check(replies[0] == "2 ok {factorial(200)}", "the chain to outlast the stabilizer")
  check(ask(edit client, "4 status {group}") == "4 ok ready", "the chain to be kept")
  check_stabilizer_ended(edit client, replies[1])
  release(edit client, group)
}

fn check_stabilizer_of_paused(edit client: Connection, slices: Size) {
  group = make_paused_group(edit client, symmetric(200), slices)
  reply = ask(edit client, "3 stabilizer {group} 1")
  check(ask(edit client, "4 status {group}") == "4 ok paused", "the build to be paused still")
  check(ask(edit client, "2 size {group}") == "2 ok {factorial(200)}", "room for it to finish")
  check_stabilizer_ended(edit client, reply)
  release(edit client, group)
}

// The ballast leaves room for one chain of the symmetric group, and not for its stabilizer's too.
fn check_stabilizers(edit client: Connection) {
  ballast = make_group(edit client, cyclic(9050))
  check(ask(edit client, "1 size {ballast}") == "1 ok 9050", "a cyclic group's size")
  for delay in [1s, 2s, 2500ms] { check_racing_stabilizer(edit client, delay) }
  check_racing_stabilizer(edit client, none)
  for slices in [0, 500] { check_stabilizer_of_paused(edit client, slices) }
}

// The chain only just fits, and the question holds far more than the server can spare beside it.
fn check_large_question(edit client: Connection) {
  group = make_group(edit client, cyclic(9200))
  reply = ask(edit client, "1 closure {group}{" ()".repeat(1000)}\n2 size {group}")
  check(reply.starts_with("1 error out-of-memory "), "the question to give way")
  check(receive(edit client) == "2 ok 9200", "the chain to be finished")
  release(edit client, group)
}

// Returns whether a cyclic group's chain is finished, if `meddling` is sent just as it starts.
// There S stands for its handle, and a question is number 3. The client is left as it was.
fn is_finished(edit client: Connection, degree: Size, meddling: Str = "") -> Bool {
  group = next_handle(edit client)
  lines = "1 group {cyclic(degree)}\n2 size {group}\n{meddling.replace("S", group)}"
  check(ask(edit client, lines) == "1 ok {group}", "the next handle")
  replies = List.filled_by(if meddling.is_empty() { 1 } else { 2 }, _ => receive(edit client))
  for reply in replies {
    if reply.strip_prefix("3 ok ") is some(handle) { release(edit client, handle) }
  }

  release(edit client, group)
  replies.has("2 ok {degree}")
}

fn largest_that_fits(edit client: Connection) -> Size {
  var fits = 1000, too_large = 10_000
  check(is_finished(edit client, fits), "a small chain to fit")
  check(not is_finished(edit client, too_large), "a large chain not to fit")
  while too_large - fits > 1 {
    degree = (fits + too_large) / 2
    if is_finished(edit client, degree) { fits = degree } else { too_large = degree }
  }

  fits
}

// Each client has a paused group whose stabilizer grows until it's canceled or refused.
fn check_tightest_fit(edit client: Connection, edit other: Connection) {
  endless = make_paused_group(edit client, symmetric(1000), slices: 0)
  others_endless = make_paused_group(edit other, symmetric(1000), slices: 0)
  degree = largest_that_fits(edit client)
  for question in [
    "stabilizer S 1",
    "stabilizer {endless} 1",
    "subgroup S{" ()".repeat(500)} (1,2)",
    "closure S{" ()".repeat(500)} (1,2)",
    "group 10000{" ({points(10_000)})".repeat(80)} (0)",
  ] {
    for slices in [0, 10, 20, 40] {
      delay = "\n".repeat(slices)
      what = "the tightest chain to outlast {question.first_bytes(20)} after {slices} slices"
      check(is_finished(edit client, degree, "3 {question}\n{delay}cancel 3"), what)
      check(is_finished(edit client, degree, "{delay}3 {question}\n\n\ncancel 3"), what)
    }
  }

  other.send("3 stabilizer {others_endless} 1\n")
  other.flush()
  _ = tasks.sleep(200ms)
  check(is_finished(edit client, degree), "the tightest chain to outlast another client's question")
  check_stabilizer_ended(edit other, ask(edit other, "cancel 3"))
  check(not is_finished(edit client, degree + 1), "a larger chain still not to fit")
}

fn main() {
  with_server("100M", () => {
    with_client(client => with_client(other => check_tightest_fit(edit client, edit other)))
  })

  with_server("400M", () => with_client(check_large_question))
  with_server("400M", () => with_client(check_stabilizers))
}
