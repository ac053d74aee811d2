// Tries the built server when it's short of memory.
import server/listener { Connection }
import ./client {
  ask, ask_for_handle, check, check_size, make_group, make_paused_group, release, with_client,
  with_server,
}
import ./known { cyclic, factorial, points, symmetric }

fn is_refused(edit client: Connection, question: Str) -> Bool {
  ask(edit client, "1 {question}").starts_with("1 error out-of-memory ")
}

// The server has less memory than one connection's quota, so it runs short first.
fn check_memory_shortage(edit client: Connection) {
  huge = make_group(edit client, symmetric(10_000))
  check(is_refused(edit client, "size {huge}"), "a refusal")
  check_size(edit client, 50)
}

// This client holds about 10 MB, and its build outlasts the other client's shortage.
fn check_bystander(edit client: Connection) {
  group = make_group(edit client, cyclic(2000))
  check(ask(edit client, "1 size {group}") == "1 ok 2000", "a cyclic group's size")
  slow = make_group(edit client, symmetric(300))
  with_client(other => check_memory_shortage(edit other))
  check(ask(edit client, "2 status {slow}") == "2 ok building", "a small client to keep its build")
}

// The paused chain holds about 165 MB, and the other's 105 MB fit only once that's given up.
fn check_silent_pause(edit client: Connection) {
  paused = make_paused_group(edit client, cyclic(10_000), slices: 80)
  with_client(other => {
    group = make_group(edit other, cyclic(7000))
    check(ask(edit other, "1 size {group}") == "1 ok 7000", "the smaller chain to be finished")
  })

  check(ask(edit client, "4 status {paused}") == "4 ok abandoned", "the larger chain to give way")
}

// By README.md, the first three chains take 429 MiB of the connection's 512.
fn check_whole_quota(edit client: Connection) {
  var groups = List<Text>()
  for (description, size) in [
    (cyclic(10_000), "10000"),
    (cyclic(10_000), "10000"),
    ("10000 (1,2) ({points(70)})", factorial(70)),
  ] {
    group = make_group(edit client, description)
    check(ask(edit client, "1 size {group}") == "1 ok {size}", "a chain that fits to be finished")
    groups.push(group)
  }

  extra = make_group(edit client, cyclic(10_000))
  check(is_refused(edit client, "size {extra}"), "a refusal")
  for group in groups {
    check(ask(edit client, "3 status {group}") == "3 ok ready", "the others to be kept")
  }
}

// A stabilizer has a build of its own, which fits once the other chains have been released.
fn check_abandoned_group(edit client: Connection) {
  fitting = List.filled_by(2, _ => {
    group = make_group(edit client, cyclic(10_000))
    check(ask(edit client, "1 size {group}") == "1 ok 10000", "a chain that fits to be finished")
    group
  })

  third = make_group(edit client, cyclic(10_000))
  check(is_refused(edit client, "size {third}"), "the third chain not to fit")
  for group in fitting { release(edit client, group) }
  check(is_refused(edit client, "size {third}"), "no size from an abandoned chain")
  check(is_refused(edit client, "derived {third}"), "no derived subgroup from an abandoned chain")
  stabilizer = ask_for_handle(edit client, "stabilizer {third} 1")
  check(ask(edit client, "2 size {stabilizer}") == "2 ok 1", "only the identity to fix a point")
  check(ask(edit client, "3 status {third}") == "3 ok abandoned", "the chain to stay abandoned")
}

fn main() {
  with_server("400M", () => with_client(check_bystander))
  with_server("400M", () => with_client(check_silent_pause))
  with_server("2G", () => with_client(check_whole_quota))
  with_server("2G", () => with_client(check_abandoned_group))
}
