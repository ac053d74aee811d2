// These tests run the real main on a simulated network and clock.
import runtime
import tasks
import server/scenarios { checkpoint, close, send_sigterm, wait, write_bytes }
import /test/known
import ./pace { Stopwatch }
import ./protocol { out_of_memory }
import ./steps { steps_of }

with scenarios
with Stopwatch = StepCounter { start: Clock.monotonic() }

// Lines and work share the time as if each step took a nanosecond.
type StepCounter { start: MonotonicTime }

StepCounter is Stopwatch {
  fn now(self) -> MonotonicTime {
    @start + (runtime.read(:test_steps) else panic("not in a test")) / 1000 * 1us
  }
}

fn with_server(scenario: fn()) {
  scenarios.run(main, settings: ["--listen", "127.0.0.1:8090"], scenario)
}

// The connections' groups and questions may have `budget` bytes, less 1 MiB for each connection.
fn with_small_server(budget: Size, scenario: fn()) {
  scenarios.run(
    () => {
      serve(cli.read<Options>("permgroups").listen, budget / 3 * 5)
      0
    },
    settings: ["--listen", "127.0.0.1:8090"],
    scenario,
  )
}

// Sends text on the named connection, which stays open, and returns what arrives within a second.
fn send(connection: Str, text: [u8]) -> Text {
  write_bytes(connection, text, 1s).bytes().utf8_lossy()
}

// Makes a group on the named connection, and returns its handle.
fn make_group(connection: Str, description: Str) -> Text {
  reply = send(connection, "1 group {description}\n")
  reply.trim().strip_prefix("1 ok ") else panic("no handle in {reply}")
}

// Returns the handle that the connection's next group will get.
fn next_handle(connection: Str) -> Text {
  (prefix, number) = make_group(connection, "1").cut_last('-')
  "{prefix}-{(number?.to_int() else panic("no number in a handle")) + 1}"
}

// Makes a group whose build is long, pauses that, and returns its handle. Each question that waits
// for the chain is followed by a slice of the build.
fn make_paused_group(connection: Str, slices: Size = 1) -> Text {
  group = next_handle(connection)
  questions = "2 size {group}\ncancel 2\n".repeat(slices)
  expect send(connection, "1 group {known.symmetric(400)}\n{questions}")
    == "1 ok {group}\n{"2 canceled\n".repeat(slices)}"
  group
}

// --- Questions and handles ---

test "every group gets a handle of its own, whichever connection made it" {
  with_server(() => {
    handles = ["a", "a", "b"].map(connection => make_group(connection, "3 (1,2) (1,2,3)"))
    expect Set.of(handles).size == 3
  })
}

test "a handle from another connection isn't taken for one of this connection's groups" {
  with_server(() => {
    foreign = make_group("a", "3 (1,2)")
    _ = make_group("b", "3 (2,3)")
    expect send("b", "2 orbits {foreign}\n").starts_with("2 error unknown-handle ")
  })
}

test "a group's orbits are listed in order" {
  with_server(() => {
    group = make_group("a", "6 (1,5)(2,6) (3,5)")
    expect send("a", "2 orbits {group}\n") == "2 ok 1,3,5 2,6 4\n"
    expect send("a", "3 orbit {group} 6\n") == "3 ok 2,6\n"
    expect send("a", "4 orbit {group} 7\n")
      == "4 error bad-request a point is a number from 1 to 6\n"
  })
}

test "a group's generators arrive as one line, however many writes they take" {
  perms = List.filled_by(each(0, 1, 4, 9), i => " (1,{i + 2})").join("")
  with_server(() => {
    expect send("a", "2 generators {make_group("a", "10{perms}")}\n") == "2 ok{perms}\n"
  })
}

test "an easy question overtakes one that waits for the chain" {
  with_server(() => {
    // The group is made in the same write, or its chain would be finished before the next one.
    group = next_handle("a")
    lines = "1 group {known.symmetric(60)}\n2 size {group}\n3 orbits {group}\n4 status {group}\n"
    expect send("a", lines) == """
      1 ok {group}
      3 ok {known.points(60)}
      4 ok building
      2 ok {known.factorial_60}

      """
  })
}

test "elements arrive as credit is granted, even after a long pause" {
  with_server(() => {
    expect send("a", "2 elements {make_group("a", "3 (1,2,3)")} 1\n") == "2 element ()\n"
    wait(8h)
    expect send("a", "") == ""
    expect send("a", "credit 2 5\n") == "2 element (1,2,3)\n2 element (1,3,2)\n2 ok 3\n"
  })
}

// With `only: []` there are no faults, and just the order of the server's tasks changes.
test "clients that ask at once each get their own answers, though one hangs up" {
  with_server(() => {
    replies = simulate(only: [], () => tasks.map_index(3, i => {
      name = "client-{i}"
      group = make_group(name, known.symmetric(i + 3))
      if i == 0 { close(name) }
      send(name, "2 elements {group} 0\n3 size {group}\ncancel 2\n")
    }))

    expect replies[0].starts_with("2 error unknown-handle ")
    expect replies[1..] == ["3 ok 24\n2 canceled\n", "3 ok 120\n2 canceled\n"]
  })
}

// --- Reading lines ---

test "a request that arrives in pieces is answered once it's whole" {
  with_server(() => {
    group = make_group("a", known.mathieu_11)
    expect send("a", "2 si") == ""
    expect send("a", "ze {group}\n") == "2 ok 7920\n"
  })
}

test "numbers may have leading zeros, which the replies leave out" {
  with_server(() => {
    group = next_handle("a")
    expect send("a", "007 group 03 (01,002)\n") == "7 ok {group}\n"
    expect send("a", "08 generators {group}\n") == "8 ok (1,2)\n"
    expect send("a", "9 orbit {group} 02\n") == "9 ok 1,2\n"
  })
}

test "a mistake in a question is explained, and the connection stays open" {
  with_server(() => {
    expect send("a", "1 group 3 (1,4)\r\n\n2 group 0\n3 grope\n") == """
      1 error bad-request a point is a number from 1 to 3
      2 error bad-request a degree is a number from 1 to 10000
      3 error bad-request unknown question, or the wrong number of arguments

      """
  })
}

test "a bare number, a capital or a byte that isn't text is a mistake like any other" {
  with_server(() => {
    group = make_group("a", known.mathieu_11)
    expect send("a", "1\n").starts_with("1 error bad-request ")
    expect send("a", "2 SIZE {group}\n").starts_with("2 error bad-request ")
    stray: [u8; 1] = [0xFF]
    expect send("a", concat(["3 size ", stray, "\n"])).starts_with("3 error unknown-handle ")
    expect send("a", concat(["4 contains {group} (1,", stray, ")\n"]))
      .starts_with("4 error bad-request ")
    expect send("a", "5 size {group}\n") == "5 ok 7920\n"
  })
}

test "a line that isn't of this protocol closes the connection" {
  with_server(() => {
    reply = write_bytes("a", "hello there\n1 group 3\n", 1s)
    expect reply.bytes() == "* closing a question begins with its number\n"
    expect reply.is_closed()
  })
}

// --- Pausing ---

test "a build stays paused overnight, and then goes on to the right size" {
  with_server(() => {
    group = next_handle("a")
    expect send("a", "1 group {known.symmetric(60)}\n2 size {group}\ncancel 2\n")
      == "1 ok {group}\n2 canceled\n"
    wait(8h)
    expect send("a", "3 status {group}\n") == "3 ok paused\n"
    expect send("a", "4 size {group}\n") == "4 ok {known.factorial_60}\n"
  })
}

test "a build goes on until the last question that waits for it is canceled" {
  with_server(() => {
    group = next_handle("a")
    lines = "1 size S\n2 contains S (1,3)\ncancel 1\n3 status S\ncancel 2\n4 status S\n"
    expect send("a", "0 group {known.symmetric(151)}\n{lines.replace("S", group)}")
      == "0 ok {group}\n1 canceled\n3 ok building\n2 canceled\n4 ok paused\n"
  })
}

test "a paused build doesn't slow the questions about a connection's many other groups" {
  with_server(() => {
    _ = send("a", "1 group {known.symmetric(10)}\n".repeat(300))
    lines = "2 contains {make_group("a", known.mathieu_11)} (1,2)\n".repeat(200)
    replies = "2 ok false\n".repeat(200)
    alone = steps_of(() => { expect send("a", lines) == replies })
    paused = make_paused_group("a")
    expect steps_of(() => { expect send("a", lines) == replies }) <= 2 * alone
    expect send("a", "3 status {paused}\n") == "3 ok paused\n"
  })
}

table Errand | line: Str {
  blank      | ""
  orbits     | "2 orbits G"
  size       | "2 size G"
  contains   | "2 contains G (1,2)"
  normal     | "2 normal G G"
  elements   | "2 elements G 9\ncancel 2"
  stabilizer | "2 stabilizer G 1\ncancel 2"
  group      | "2 group 3 (1,2,3)"
}

type GroupCount = Int where 0 <= it <= 60

// The two connections differ only in whether their last group is paused or finished.
fn check_paused_build(count: GroupCount, errands: [Errand; 4], has_open_listing: Bool) {
  with_server(() => {
    steps = ["finished", "paused"].map(connection => {
      _ = send(connection, "1 group {known.symmetric(6)}\n".repeat(count))
      group = make_group(connection, known.symmetric(5))
      if has_open_listing { expect send(connection, "9 elements {group} 0\n") == "" }
      _ = if connection == "paused" {
        make_paused_group(connection)
      } else {
        make_group(connection, "400")
      }

      lines = errands.map(errand => "{errand.line}\n").join("").replace("G", group).repeat(5)
      steps_of(() => { _ = send(connection, lines) })
    })

    expect steps[1] <= steps[0] / 4 * 5
  })
}

test "a paused build slows nothing, whatever else a connection holds or asks" (
  count: GroupCount,
  errands: [Errand; 4],
  has_open_listing: Bool,
) {
  check_paused_build(count, errands, has_open_listing)
}

test "a paused build doesn't slow blank lines" {
  check_paused_build(6, [:blank; 4], has_open_listing: false)
}

// --- Lines and builds share the time ---

table Easy   | line: Str {
  status     | "2 status G"
  orbit      | "2 orbit G 1"
  orbits     | "2 orbits G"
  generators | "2 generators G"
  size       | "2 size G"
  contains   | "2 contains G (1,2)"
  spaced_out | "2 contains G (1,2)\n"
  credit     | "credit 9 1"
  cancel     | "cancel 8"
  mistake    | "2 orbit G 0"
}

// Makes a finished group and opens a listing, and returns easy lines about them. They cost the same
// each time, since the listing never ends.
fn easy_lines(shape: known.Shape, kinds: [Easy]) -> Text {
  group = make_group("a", shape.description())
  expect send("a", "9 elements {make_group("a", known.symmetric(12))} 0\n") == ""
  kinds.map(kind => "{kind.line}\n").join("").replace("G", group)
}

fn steps_to_send(lines: Str) -> Int {
  steps_of(() => { _ = send("a", lines) })
}

// The build lasts for just as long as the lines do.
fn steps_beside(rival: Str, lines: Str) -> Int {
  steps_to_send("1 group {rival}\n{lines}3 release {next_handle("a")}\n")
}

test "any easy lines take at most four times as long beside any build" (
  shape: known.Shape,
  kinds: [Easy; 2],
  family: known.Family,
) {
  set_time_limit(120s)
  with_server(() => {
    lines = easy_lines(shape, kinds).repeat(20)
    rival = known.endless_rival(family)
    alone = steps_to_send(lines)
    slices = 1_000_000
    expect steps_beside(rival, lines) - steps_beside(rival, "") <= 4 * alone + slices
  })
}

test "a build is finished amid any easy lines that take four times as long as it does" (
  shape: known.Shape,
  kinds: [Easy; 2],
) {
  set_time_limit(120s)
  with_server(() => {
    lines = easy_lines(shape, kinds).repeat(20)
    build = "1 group {known.symmetric(20)}\n"
    count = (4 * steps_to_send(build)).ceil_div(steps_to_send(lines) - steps_to_send(""))
    replies = send("a", "{build}{lines.repeat(count)}3 status {next_handle("a")}\n")
    expect replies.contains("3 ok ready\n")
  })
}

test "questions that are sent right behind a short build are all answered, however many there are" {
  with_server(() => {
    lines = List.filled_by(1500, id => "{id} contains G (1,2)\n").join("")
    replies = send("a", "0 group {known.symmetric(50)}\n{lines.replace("G", next_handle("a"))}")
    expect replies.count(" ok true\n") == 1500
  })
}

test "blank lines don't hold up a build" {
  with_server(() => {
    group = next_handle("a")
    lines = "1 group {known.symmetric(60)}\n2 size {group}\n{"\n".repeat(1000)}3 status {group}\n"
    expect send("a", lines) == "1 ok {group}\n2 ok {known.factorial_60}\n3 ok ready\n"
  })
}

// --- Time limits and shutdown ---

const too_silent = "* closing the connection was silent for too long\n"

test "a connection keeps its groups for 24 hours after its last input" {
  with_server(() => {
    group = make_group("a", "3 (1,2)")
    wait(24h - 1m)
    expect send("a", "2 size {group}\n") == "2 ok 2\n"
    wait(24h - 1m)
    expect send("a", "") == ""
    wait(2m)
    expect send("a", "") == too_silent
  })
}

test "a blank line keeps a connection alive" {
  with_server(() => {
    group = make_group("a", "3 (1,2)")
    wait(23h)
    expect send("a", "\n") == ""
    wait(23h)
    expect send("a", "2 size {group}\n") == "2 ok 2\n"
  })
}

test "half a line may wait for a minute" {
  with_server(() => {
    expect send("a", "2 size {make_group("a", "3")}") == ""
    wait(55s)
    expect send("a", "") == ""
    wait(10s)
    expect send("a", "") == too_silent
  })
}

test "a client that stops reading has a minute to catch up, and holds up no other" {
  with_server(() => {
    (pause, is_in_time) = each((50s, true), (70s, false))
    _ = write_bytes("a", "2 elements {make_group("a", known.mathieu_11)} 7920\n", 0s)
    expect send("b", "2 size {make_group("b", "3 (1,2)")}\n") == "2 ok 2\n"
    wait(pause)
    reply = write_bytes("a", "", 1s)
    expect reply.bytes().ends_with("2 ok 7920\n") == is_in_time
    expect reply.is_closed() == not is_in_time
  })
}

test "a shutdown tells an idle client, and doesn't wait for it" {
  with_server(() => {
    _ = make_group("a", "3")
    since = checkpoint()
    send_sigterm()
    expect since.exit_codes() == [0]
    expect checkpoint().at - since.at < 1000
    expect send("a", "") == "* closing the server is shutting down\n"
  })
}

// --- A server that's short of memory ---

test "a newcomer for whom there's no room is told so, until another client leaves" {
  with_small_server(2_500_000, () => {
    group = make_group("a", known.mathieu_11)
    _ = make_group("b", "1")
    expect send("c", "1 group 1\n") == "* closing the server is full\n"
    expect send("a", "2 size {group}\n") == "2 ok 7920\n"
    close("b")
    wait(1s)
    _ = make_group("d", "1")
  })
}

test "a line that there's no memory to read is refused, and its connection keeps its groups" {
  (start, reply) = each(
    ("2 group 1", "2 {out_of_memory}"),
    ("9 group 1", "* error id-in-use 9"),
    (each("cancel 9", ""), "* error bad-request there's no memory to read so long a line"),
  )
  with_small_server(1_800_000, () => {
    group = make_group("a", known.mathieu_11)
    expect send("a", "9 elements {group} 0\n{start.pad_end(200_000)}\n3 size {group}\n")
      == "{reply}\n3 ok 7920\n"
    expect send("a", "{"4 size {group}".pad_end(100_000)}\n") == "4 ok 7920\n"
  })
}

test "half of a long line gives way to another client's chain" {
  with_small_server(4_000_000, () => {
    expect send("a", "2 group 1".pad_end(200_000)) == ""
    expect send("b", "2 size {make_group("b", known.cyclic(700))}\n") == "2 ok 700\n"
    expect send("a", "\n") == "2 {out_of_memory}\n"
  })
}

test "a build waits while a client that isn't reading holds its room, and loses nothing" {
  with_small_server(8_000_000, () => {
    listed = make_group("a", known.symmetric(12))
    parent = make_group("a", "10000")
    _ = write_bytes(
      "a",
      "2 subgroup {parent}{" ()".repeat(150)}\n3 elements {listed} 1000000\n",
      0s,
    )
    wait(1s)
    group = make_group("b", known.cyclic(1100))
    expect send("b", "2 size {group}\n3 status {group}\n") == "3 ok building\n"
    close("a")
    wait(1s)
    expect send("b", "") == "2 ok 1100\n"
  })
}

test "clients that fill a server at once each get an answer or a refusal" {
  with_small_server(5_000_000, () => {
    keeper = make_group("keeper", known.mathieu_11)
    replies = simulate(only: [], () => tasks.map_index(3, i => {
      name = "client-{i}"
      reply = send(name, "1 group {known.cyclic(400)}\n")
      group = reply.trim().strip_prefix("1 ok ") else return reply
      send(name, "1 size {group}\n")
    }))

    refusals = ["1 {out_of_memory}\n", "* closing the server is full\n"]
    expect replies.all(reply => reply == "1 ok 400\n" or refusals.has(reply))
    expect replies.any(reply => refusals.has(reply))
    expect send("keeper", "2 size {keeper}\n") == "2 ok 7920\n"
  })
}

// What a client may be doing when its chain has to give way.
type Distraction = silent | half_a_line | skipped_line | not_reading

test "a larger chain gives way at once to one that then fits, whatever its client is doing" {
  with_small_server(3_400_000, () => {
    listed = make_group("a", known.symmetric(12))
    _ = make_group("b", "1")
    paused = make_paused_group("a", slices: 40)
    expect send("a", "3 status {paused}\n") == "3 ok paused\n"
    match each(Distraction.all) {
      :silent => {}
      :half_a_line => { expect send("a", "2 size") == "" }
      :skipped_line => { expect send("a", "2 size".pad_end(200_000)) == "" }
      :not_reading => { _ = write_bytes("a", "2 elements {listed} 1000000\n", 0s) }
    }

    group = make_group("b", known.cyclic(500))
    expect send("b", "2 size {group}\n") == "2 ok 500\n"
    expect send("a", "\ncancel 2\n3 status {paused}\n").ends_with("3 ok abandoned\n")
  })
}
