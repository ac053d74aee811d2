// Checks that a chain which only just fits in the built server is finished, whatever else is asked.
// PORT is a free port.
import exec
import settings
import tasks
import server/listener { Connection }
import ./client {
  ask, check, cyclic, factorial, make_group, make_paused_group, receive, release, start_server,
  symmetric, with_client,
}

fn check_stabilizer_ended(edit client: Connection, reply: Str) {
  if reply.strip_prefix("3 ok ") is some(handle) { return release(edit client, handle) }
  check(reply == "3 canceled" or reply.starts_with("3 error out-of-memory "), "a refusal")
}

fn check_racing_stabilizer(edit client: Connection, cancel_after: Duration?) {
  group = make_group(edit client, symmetric(200))
  client.send("2 size {group}\n3 stabilizer {group} 1\n")
  client.flush()
  if cancel_after is some(delay) {
    _ = tasks.sleep(delay)
    client.send("cancel 3\n")
  }

  replies = [receive(edit client), receive(edit client)].sorted()
  check(replies[0] == "2 ok {factorial(200)}", "the chain to outlast the stabilizer")
  check(ask(edit client, "4 status {group}") == "4 ok ready", "the chain to be kept")
  check_stabilizer_ended(edit client, replies[1])
  release(edit client, group)
}

fn check_stabilizer_of_paused(edit client: Connection, slices: Size) {
  group = make_paused_group(edit client, symmetric(200), slices)
  reply = ask(edit client, "3 stabilizer {group} 1")
  check(ask(edit client, "4 status {group}") == "4 ok paused", "the build to be paused still")
  check(ask(edit client, "2 size {group}") == "2 ok {factorial(200)}", "room for it to finish")
  check_stabilizer_ended(edit client, reply)
  release(edit client, group)
}

fn main() {
  port = settings.port("PORT") else panic("PORT isn't set")
  server = start_server(port, "400M")
  with_client(port, client => {
    ballast = make_group(edit client, cyclic(9050))
    check(ask(edit client, "1 size {ballast}") == "1 ok 9050", "a cyclic group's size")
    for delay in [1s, 2s, 2500ms] { check_racing_stabilizer(edit client, delay) }
    check_racing_stabilizer(edit client, none)
    for slices in [0, 500] { check_stabilizer_of_paused(edit client, slices) }
  })

  check(exec.stop(server, :term, 10s) is :exited(0), "a clean stop")
}
