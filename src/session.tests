// The helpers here are shared with the tests of the session's parts, in session/.
import /test/known
import ./protocol { parse_request, reply_text }

// Passes one line to the session, and returns the lines that it replies with at once.
fn Session.say(edit self, line: Str) -> List<Text> {
  @receive(parse_request(line) else panic("not a request: {line}")).map(reply_text)
}

// Lets the session do one slice of work, and returns the lines that it sends.
fn Session.work_for(edit self, effort: Size) -> List<Text> {
  @work(TimeSlice { effort }).map(reply_text)
}

// Lets the session work until it has nothing to do, and returns the lines that it sends.
fn Session.settle(edit self) -> List<Text> {
  var lines = List<Text>()
  while @has_work() { lines.append(@work_for(10_000)) }
  lines
}

// Asks one question, lets the session finish its work, and returns what follows the answer's `ok`.
fn Session.answer_to(edit self, question: Str) -> Text {
  lines = @say("0 {question}") + @settle()
  expect lines.size == 1
  (lines[0].strip_prefix("0 ok") else panic("{question} got {lines[0]}")).trim()
}

// Returns the status of each group that's held, without letting the session work.
fn Session.statuses(edit self) -> Text {
  var statuses = List<Text>()
  for handle in @held.keys().sorted() {
    statuses.push(@say("0 status {handle}")[0].trim_prefix("0 ok "))
  }

  statuses.join(" ")
}

fn Session.ask_and_cancel(edit self, question: Str) {
  expect @say("0 {question}") + @say("cancel 0") == ["0 canceled"]
}

// Returns a session that has made these groups, as g1, g2 and so on, and hasn't worked on them yet.
fn session_with(
  descriptions: [Str],
  quota: Quota = Quota {},
  limits: Limits = Limits {},
) -> Session {
  var session = Session.new("g", limits)
  session.quota = quota
  for i, description in descriptions {
    expect session.say("0 group {description}") == ["0 ok g{i + 1}"]
  }

  session
}

const klein_four = "4 (1,2)(3,4) (1,3)(2,4)"

const wreath = "16 (1,2) (1,3,5,7,9,11,13,15)(2,4,6,8,10,12,14,16)"

// --- Handles and questions ---

test "size and membership wait for the chain, and orbits don't" {
  var session = session_with([known.mathieu_11])
  expect session.say("1 size g1") == []
  expect session.say("2 contains g1 (1,2)") == []
  expect session.say("3 contains g1 (3,11)(4,5)(6,10)(7,8)") == []
  expect session.say("4 orbit g1 3") == ["4 ok 1,2,3,4,5,6,7,8,9,10,11"]
  expect session.say("5 status g1") == ["5 ok building"]

  expect session.settle() == ["1 ok 7920", "2 ok false", "3 ok true"]
  expect session.say("1 status g1") == ["1 ok ready"]
  expect session.say("2 size g1") == ["2 ok 7920"]
}

test "nothing is said of a size at any step before the chain is finished" {
  var session = session_with([known.mathieu_24]), steps = 0
  expect session.say("1 size g1") == []
  loop {
    lines = session.work_for(0)
    if lines == ["1 ok 244823040"] { break }
    expect lines == [] and session.say("2 status g1") == ["2 ok building"]
    steps += 1
  }

  expect steps > 100
}

test "a number that's in use is refused without disturbing its question" {
  var session = session_with([known.mathieu_11])
  expect session.say("1 size g1") == []
  expect session.say(each("1 orbits g1", "1 nonsense")) == ["* error id-in-use 1"]
  expect session.settle() == ["1 ok 7920"]
}

test "a question that can't be answered is refused without waiting for the chain" {
  var session = session_with([known.mathieu_11])
  expect session.say("1 contains g1 (1,12)")
    == ["1 error bad-request a point is a number from 1 to 11"]
  expect session.say("2 size g2") == ["2 error unknown-handle this connection holds no such group"]
}

test "a group's generators are those that were sent, and need no chain" {
  var session = session_with(["5 (5,4)(3,1,2) () (1,2) (2,1)", "5"])
  expect session.say("1 generators g1") == ["1 ok (1,2,3)(4,5) () (1,2) (1,2)"]
  expect session.say("2 generators g2") == ["2 ok"]

  expect session.say("3 subgroup g1 (2,1) () (1,2)") + session.settle() == ["3 ok g3"]
  expect session.say("4 generators g3") == ["4 ok (1,2) () (1,2)"]
  expect session.say("5 generators g1") == ["5 ok (1,2,3)(4,5) () (1,2) (1,2)"]
}

test "a released group answers the questions that it has, and no new ones" {
  var session = session_with([known.mathieu_11])
  expect session.say("1 size g1") + session.say("2 release g1") == ["2 ok"]
  expect session.say(each("3 size g1", "3 release g1"))[0].starts_with("3 error unknown-handle ")
  expect session.settle() == ["1 ok 7920"]
  expect session.groups.is_empty()
  expect session.say("4 group 1") == ["4 ok g2"]
}

test "a build stops once nobody can ask about its group" {
  var session = session_with([known.symmetric(1000)])
  expect session.say("1 size g1") + session.say("2 release g1") == ["2 ok"]
  expect session.has_work()
  expect session.say("cancel 1") == ["1 canceled"]
  expect not session.has_work()
}

test "no line makes a session panic" (words: List<Text>, kind: u8) {
  starts = ["", "cancel", "credit 1", "2", "2 group", "2 group 3", "2 contains g1", "2 elements g1"]
  var session = session_with(["3 (1,2,3)"])
  expect session.say("1 elements g1 0") == []
  request = parse_request("{starts[kind % starts.size]} {words.join(" ")}") else return
  replies = session.receive(request).map(reply_text) + session.settle()
  expect replies.all(line => not line.has('\n'))
}

// --- Limits on groups and open questions ---

test "releasing a group makes room for another" {
  var session = session_with(["2 (1,2)", "1"], limits: Limits { groups: 2 })
  line = each("1 group 1", "1 subgroup g1", "1 closure g1", "1 derived g1", "1 stabilizer g1 1")
  expect session.say(line) + session.settle() == ["1 error too-many-groups release one first"]
  expect session.say("2 release g2") == ["2 ok"]
  expect session.say(line) + session.settle() == ["1 ok g3"]
}

test "with too many questions open, easy ones and cancels still get through" {
  var session = session_with(["2 (1,2)"], limits: Limits { open_questions: 1 })
  expect session.say("1 elements g1 0") == []
  expect session.say(
    each(
      "2 size g1",
      "2 stabilizer g1 1",
      "2 closure g1",
      "2 derived g1",
      "2 within g1 g1",
      "2 normal g1 g1",
    )
  ) == ["2 error too-many-questions finish or cancel one first"]
  expect session.groups.size == 1
  expect session.say("3 orbits g1") + session.say("cancel 1") == ["3 ok 1,2", "1 canceled"]
  expect session.say("2 size g1") + session.settle() == ["2 ok 2"]
}

test "a connection may have 1,000 groups and 1,000 open questions" {
  var session = session_with(List.filled(1000, "1"))
  expect session.say("0 group 1") == ["0 error too-many-groups release one first"]
  for id in 1..=1000 { expect session.say("{id} elements g1 0") == [] }
  expect session.settle() + session.say("0 size g1")
    == ["0 error too-many-questions finish or cancel one first"]
}

test "a stabilizer counts as one of the 1,000 groups until it's canceled" {
  var session = session_with(List.filled(998, "1"))
  expect session.say("0 group {known.symmetric(400)}") == ["0 ok g999"]
  expect session.say("1 stabilizer g999 1") == []
  expect session.say("2 group 1") == ["2 error too-many-groups release one first"]
  expect session.say("cancel 1") + session.say("3 group 1") == ["1 canceled", "3 ok g1001"]
}

// --- Listings ---

test "a listing goes only as far as its credit, and needs none to end" {
  var session = session_with(["3 (1,2,3)"])
  expect session.say("1 elements g1 0") + session.settle() == []
  expect session.say("credit 1 2") + session.settle() == ["1 element ()", "1 element (1,2,3)"]
  expect session.say("credit 1 1") + session.settle() == ["1 element (1,3,2)", "1 ok 3"]
  expect session.say("credit 1 1") + session.settle() == []
}

test "credit that's granted during the build adds up" {
  var session = session_with([known.symmetric(30)])
  expect session.say("1 elements g1 2") + session.say("credit 1 3") == []
  expect session.settle().size == 5
}

test "a complete listing has each element once" {
  var session = session_with([known.mathieu_11])
  lines = session.say("1 elements g1 9223372036854775807") + session.settle()
  expect lines.last() == "1 ok 7920"
  expect lines.size == 7921 and Set.of(lines).size == 7921
}

test "credit that makes no sense is refused, and changes nothing" {
  var session = session_with(["2 (1,2)"])
  expect session.say("1 elements g1 1") + session.say("2 size g1") == []
  line = each("credit 1 -1", "credit 1", "credit 1 9223372036854775807", "credit 2 1")
  expect session.say(line)[0].starts_with("* error bad-request ")
  expect session.settle() == ["1 element ()", "2 ok 2"]
}

// --- Subgroups and stabilizers ---

test "a subgroup is made only of members, and outlives its parent" {
  var session = session_with(["4 (1,2,3) (2,3,4)"])
  expect session.say("1 subgroup g1 (1,2)(3,4) (1,2)") == []
  expect session.say("2 subgroup g1 (1,2)(3,4) (1,3)(2,4)") == []
  expect session.say("3 release g1") == ["3 ok"]
  expect session.settle() == ["1 error not-a-member permutation 2 isn't in the group", "2 ok g2"]
  expect session.say("4 size g2") + session.settle() == ["4 ok 4"]
  expect session.say("5 subgroup g2") == ["5 ok g3"]
  expect session.say("6 size g3") + session.settle() == ["6 ok 1"]
}

test "the stabilizers of M24 are the smaller Mathieu groups" {
  var session = session_with([known.mathieu_24])
  for i, (point, size) in [(24, 10_200_960), (7, 443_520), (1, 20_160), (1, 20_160)] {
    expect session.say("1 stabilizer g{i + 1} {point}") + session.settle() == ["1 ok g{i + 2}"]
    expect session.say("2 size g{i + 2}") == ["2 ok {size}"]
    expect session.say("3 orbit g{i + 2} {point}") == ["3 ok {point}"]
  }

  expect session.say("4 size g1") == ["4 ok 244823040"]
}

test "a stabilizer fixes all of its points, whatever their order or repeats" {
  var session = session_with([known.mathieu_11])
  two_fixed = session.answer_to("stabilizer g1 {each("1 2", "2 1 2")}")
  expect session.answer_to("size {two_fixed}") == "72"
  expect session.answer_to("orbits {two_fixed}") == "1 2 3,4,5,6,7,8,9,10,11"
  for (points, size) in [("1 2 3", "8"), ("1 2 3 4 5", "1")] {
    stabilizer = session.answer_to("stabilizer g1 {points}")
    expect session.answer_to("size {stabilizer}") == size
  }
}

test "every point of a stabilizer is read, however many there are" {
  var session = session_with([known.mathieu_11])
  start = "stabilizer g1{" 1".repeat(each(1, 5000))}"
  expect session.say("1 {start} {each("12", "0", "x")}")
    == ["1 error bad-request a point is a number from 1 to 11"]
  expect session.answer_to("{start} 2") == "g2"
  expect session.answer_to("size g2") == "72"
}

test "a stabilizer can't be used before it's finished, and a cancel drops only its own build" {
  var session = session_with([known.mathieu_24])
  expect session.say("1 stabilizer g1 5") + session.say("2 size g1") == []
  expect session.work_for(100).is_empty()
  expect session.say("3 orbits g2")[0].starts_with("3 error unknown-handle ")
  expect session.say("cancel 1") == ["1 canceled"]
  expect session.groups.keys() == ["g1"]
  expect session.settle() == ["2 ok 244823040"]
}

test "a stabilizer's generators make the same group again" {
  var session = session_with([known.mathieu_11])
  expect session.answer_to("stabilizer g1 1 2") == "g2"
  generators = session.answer_to("generators g2")
  expect session.answer_to("group 11 {generators}") == "g3"
  expect session.answer_to("size g3") == "72"
  expect session.answer_to(each("within g2 g3", "within g3 g2")) == "true"
}

// --- Closures and derived subgroups ---

test "a closure is the smallest normal subgroup that has its permutations" {
  (perms, size) = each(("(1,2)(3,4)", "4"), ("(1,2,3)", "12"), ("(1,2)", "24"), ("", "1"))
  var session = session_with([known.symmetric(4)])
  expect session.say("1 closure g1 {perms}") + session.say("2 release g1") == ["2 ok"]
  expect session.settle() + session.say("3 size g2") == ["1 ok g2", "3 ok {size}"]
  expect session.groups.keys() == ["g2"]
}

test "a closure is made only of members" {
  var session = session_with(["4 (1,2,3,4) (1,3)"])
  expect session.answer_to("closure g1 (1,3)") == "g2"
  expect session.say("1 size g2") + session.say("2 orbits g2") == ["1 ok 4", "2 ok 1,3 2,4"]
  expect session.say("3 closure g1 (1,3) (1,2)") + session.settle()
    == ["3 error not-a-member permutation 2 isn't in the group"]
}

test "a closure can't be used before its handle arrives, and then it's whole" {
  var session = session_with([wreath]), lines = session.say("1 closure g1 (1,2)")
  while lines.is_empty() {
    expect session.say("2 orbits g2")[0].starts_with("2 error unknown-handle ")
    lines = session.work_for(0)
  }

  expect lines == ["1 ok g2"]
  expect session.say("2 orbits g2") == ["2 ok 1,2 3,4 5,6 7,8 9,10 11,12 13,14 15,16"]
  expect session.say("3 size g2") + session.say("4 size g1") == ["3 ok 256", "4 ok 2048"]
}

test "S4's derived series ends at the trivial group, and each step gives a new handle" {
  var session = session_with([known.symmetric(4)])
  for i, size in [12, 4, 1, 1] {
    expect session.answer_to("derived g{i + 1}") == "g{i + 2}"
    expect session.say("1 size g{i + 2}") == ["1 ok {size}"]
  }

  expect session.answer_to("orbits g4") == "1 2 3 4"
  expect session.say("2 elements g3 9").sorted().map(line => line.trim_prefix("2 element "))
    == ["()", "(1,2)(3,4)", "(1,3)(2,4)", "(1,4)(2,3)", "2 ok 4"]
}

test "the group on one point has a derived subgroup, which answers like any other" {
  var session = session_with(["1"])
  expect session.answer_to("derived g1") == "g2"
  expect session.answer_to("size g2") == "1" and session.answer_to("orbits g2") == "1"
  expect session.answer_to("normal g2 g1") == "true" and session.answer_to("within g1 g2") == "true"
  expect session.say("1 elements g2 0") + session.settle() == []
  expect session.say("credit 1 1") + session.settle() == ["1 element ()", "1 ok 1"]
}

test "a derived subgroup has more than its generators' commutators make" {
  var session = session_with([wreath])
  expect session.answer_to("derived g1") == "g2"
  expect session.answer_to("size g2") == "128"
}

test "the moves of a Rubik's cube that leave its corners alone are a normal subgroup" {
  var session = session_with([known.rubiks_cube])
  for i in 1..=2 {
    expect session.answer_to("derived g{i}") == "g{i + 1}"
    expect session.answer_to("size g{i + 1}") == "21626001637244928000"
  }

  corners = List.filled_by(24, i => "{i / 4 * 8 + [1, 3, 6, 8][i % 4]}")
  expect session.answer_to("stabilizer g1 {corners.join(" ")}") == "g4"
  expect session.answer_to("size g4") == "490497638400"
  expect session.answer_to("normal g4 g1") == "true"
  expect session.answer_to("within g4 g2") == "true"
  expect session.answer_to("stabilizer g1 1") == "g5"
  expect session.answer_to("normal g5 g1") == "false"
}

// --- Comparisons ---

test "a group is within another just when all of its elements are" {
  var session = session_with([known.symmetric(4), "4 (1,2)(3,4)", klein_four, "4"])
  expect session.answer_to("within {each("g2 g1", "g2 g3", "g1 g1", "g4 g2")}") == "true"
  expect session.answer_to("within {each("g1 g3", "g3 g2", "g2 g4")}") == "false"
}

test "a normal subgroup of a normal subgroup needn't be normal, and nor is a group outside" {
  var session = session_with([known.symmetric(4), "4 (1,2)(3,4)", klein_four, "4 (1,2)", "4 (3,4)"])
  expect session.answer_to("normal {each("g2 g3", "g3 g1", "g1 g1")}") == "true"
  expect session.answer_to("normal {each("g2 g1", "g4 g5", "g1 g3")}") == "false"
}

test "only two held groups of the same degree can be compared" {
  verb = each("within", "normal")
  var session = session_with([known.symmetric(4), "3 (1,2)"])
  expect session.say("1 {verb} {each("g2 g1", "g1 g2")}")
    == ["1 error bad-request the two groups have different degrees"]
  expect session.say("2 {verb} {each("g1 g3", "g3 g1")}")[0].starts_with("2 error unknown-handle ")
}

test "a comparison is answered whenever its groups are released, and then frees them" {
  var session = session_with([klein_four, known.symmetric(4)])
  var lines = session.say("1 {each("within", "normal")} g1 g2")
  for _ in 0..each(0..50) { lines.append(session.work_for(0)) }
  expect session.say("2 release g1") + session.say("3 release g2") == ["2 ok", "3 ok"]
  expect lines + session.settle() == ["1 ok true"]
  expect session.groups.is_empty()
}
