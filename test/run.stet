// Tries the built server for what a simulation can't show: real sockets, work that takes time and
// the largest requests.
import exec
import tasks
import server/listener { Connection }
import ./client {
  address, ask, ask_for_handle, check, check_size, make_group, receive, server_command,
  start_server, with_client, with_server,
}
import ./known { factorial, mathieu_11, points, symmetric }

// The first chain would take minutes, so everything here happens while it's being built.
fn check_long_build(edit client: Connection) {
  slow = make_group(edit client, symmetric(700))
  check(
    ask(edit client, "1 size {slow}\n2 orbits {slow}") == "2 ok {points(700)}",
    "the orbits first",
  )
  quick = make_group(edit client, symmetric(100))
  requests = "3 size {quick}\n4 size {quick}\ncancel 3"
  check(ask(edit client, requests) == "3 canceled", "a cancel during the build")
  check(receive(edit client) == "4 ok {factorial(100)}", "100 factorial")
  check(ask(edit client, "cancel 1") == "1 canceled", "the slow question to be open still")
  check(ask(edit client, "5 status {slow}") == "5 ok paused", "the cancel to pause the build")
  check(ask(edit client, "6 size {slow}\n7 status {slow}") == "7 ok building", "it to resume")
}

fn check_clients_beside_build(edit client: Connection) {
  check_long_build(edit client)
  tasks.each_index(50, i => with_client(other => check_size(edit other, i + 2)))
}

// The chain would take far longer than this client waits, so the server has to notice during it.
fn check_hanging_up(edit client: Connection) {
  client.send("1 size {make_group(edit client, symmetric(700))}\n")
  client.flush()
  Net.shutdown(client.socket)
  line = receive(edit client) catch :closed { return }
  panic("expected the server to hang up too, and not to send {line}")
}

// Each blank line is followed by a slice of the build, so they take many seconds in all. That's too
// long to wait for, so this server is killed.
fn check_prompt_reply() {
  server = start_server("2G")
  with_client(client => {
    slow = make_group(edit client, symmetric(700))
    start = Clock.monotonic()
    reply = ask(edit client, "1 orbits {slow}{"\n".repeat(60_000)}")
    check(reply == "1 ok {points(700)}", "the orbits")
    check(Clock.monotonic() - start < 3s, "a reply not to wait for the lines after its question")
  })

  _ = exec.stop(server, :kill, 10s)
}

fn check_long_listing(edit client: Connection) {
  client.send("1 elements {make_group(edit client, symmetric(9))} 1000\n")
  var elements = Set<Text>()
  loop {
    line = receive(edit client)
    check(elements.add(line.strip_prefix("1 element ") else break), "no element twice")
    if elements.size % 1000 == 0 { client.send("credit 1 1000\n") }
  }

  check(elements.size == 362_880, "every element")
}

fn check_largest_requests(edit client: Connection) {
  cycle = "({points(10_000)})"
  cyclic = make_group(edit client, "10000{" {cycle}".repeat(80)}{" ()".repeat(920)}")
  check(
    ask(edit client, "1 contains {cyclic} {cycle}") == "1 ok true",
    "a generator to be a member",
  )
  check(ask(edit client, "2 size {cyclic}") == "2 ok 10000", "a cyclic group's size")

  huge = make_group(edit client, symmetric(10_000))
  check(
    ask(edit client, "3 size {huge}").starts_with("3 error out-of-memory "),
    "the quota to hold",
  )
  check(ask(edit client, "4 size {cyclic}") == "4 ok 10000", "the other group to be unharmed")

  too_many = "5 group 1{" ()".repeat(1001)}"
  check(ask(edit client, too_many).starts_with("5 error bad-request "), "a limit on generators")
  too_long = "6 group 1".pad_end((4 << 20) + 1)
  check(ask(edit client, too_long).starts_with("* closing a line "), "a limit on a line's size")
}

fn check_longest_line(edit client: Connection) {
  group = make_group(edit client, mathieu_11)
  longest = "1 size {group}".pad_end(4 << 20)
  check(ask(edit client, longest) == "1 ok 7920", "a line of just 4 MiB to be answered")
  check(ask(edit client, "2 size {group}") == "2 ok 7920", "the next line to be answered too")
}

fn check_largest_subgroups(edit client: Connection) {
  cycle = "({points(10_000)})"
  perms = "{" {cycle}".repeat(80)}{" ()".repeat(920)}"
  cyclic = make_group(edit client, "10000{perms}")
  check(ask(edit client, "1 generators {cyclic}") == "1 ok{perms}", "the generators that were sent")

  every_point = " {points(10_000).replace(",", " ")}".repeat(80)
  trivial = ask_for_handle(edit client, "stabilizer {cyclic}{every_point}")
  check(ask(edit client, "2 size {trivial}") == "2 ok 1", "only the identity to fix every point")

  closure = ask_for_handle(edit client, "closure {cyclic}{perms}")
  check(ask(edit client, "3 within {cyclic} {closure}") == "3 ok true", "the whole group")
  check(ask(edit client, "4 normal {closure} {cyclic}") == "4 ok true", "a closure to be normal")
}

// A long question takes dozens of slices of work, and the lines behind it are worth only a few.
fn check_many_generators(edit client: Connection) {
  swaps = List.filled_by(1000, i => "({i % 400 + 1},{i % 400 + 401})").join(" ")
  group = make_group(edit client, "800 {swaps}")
  small = make_group(edit client, symmetric(3))
  check(ask(edit client, "1 contains {group} ()") == "1 ok true", "the chain to be finished")
  others = "3 orbit {group} 1\n4 within {small} {small}{"\n".repeat(10)}cancel 2"
  for question in [
    "derived {group}",
    "closure {group} {swaps}",
    "normal {group} {group}",
    "within {group} {group}",
  ] {
    check(ask(edit client, "2 {question}\n{others}") == "3 ok 1,401", "the orbit first")
    check(receive(edit client) == "4 ok true", "a short question to get its turns")
    check(receive(edit client) == "2 canceled", "the long question to be open still")
  }
}

fn check_failed_starts(edit client: Connection) {
  check(exit_code([]) == 2, "--listen to be required")
  check(exit_code(["--listen", "nonsense"]) == 2, "a bad address to be refused")
  check(exit_code(["--listen", address()]) == 1, "a port that's in use to be refused")
  check_size(edit client, 5)
  with_client(newcomer => check_size(edit newcomer, 5))
}

fn exit_code(arguments: [Text]) -> Int { exec.run(server_command(arguments), timeout: 30s).code() }

fn check_shutdown_during_build() {
  server = start_server("2G")
  with_client(client => {
    check_long_build(edit client)
    client.send("5 half a line")
    client.flush()
    _ = tasks.sleep(100ms)
    check(exec.stop(server, :term, 2500ms) is :exited(0), "a prompt stop during a build")
    check(receive(edit client) == "* closing the server is shutting down", "a goodbye")
  })
}

fn main() {
  check_prompt_reply()
  with_server("2G", () => {
    with_client(check_failed_starts)
    with_client(check_longest_line)
    with_client(check_hanging_up)
    with_client(check_long_listing)
    with_client(check_largest_requests)
    with_client(check_largest_subgroups)
    with_client(check_many_generators)
    with_client(check_clients_beside_build)
  })

  check_shutdown_during_build()
}
