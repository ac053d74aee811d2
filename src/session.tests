import ./known
import ./protocol { parse_request, reply_text }

// Passes one line to the session, and returns the lines that it replies with at once.
fn Session.say(edit self, line: Str) -> List<Text> {
  @receive(parse_request(line) else panic("not a request: {line}")).map(reply_text)
}

// Lets the session work until it has nothing to do, and returns the lines that it sends.
fn Session.settle(edit self) -> List<Text> {
  var lines = List<Text>()
  while @has_work() { lines.append(@work(10_000).map(reply_text)) }
  lines
}

// Returns a session that has made these groups, as g1, g2 and so on, and hasn't worked on them yet.
fn session_with(descriptions: [Str]) -> Session {
  var session = Session.new("g")
  for i, description in descriptions {
    expect session.say("0 group {description}") == ["0 ok g{i + 1}"]
  }

  session
}

test "size and membership wait for the chain, and orbits don't" {
  var session = session_with([known.mathieu_11])
  expect session.say("1 size g1") == []
  expect session.say("2 contains g1 (1,2)") == []
  expect session.say("3 contains g1 (3,11)(4,5)(6,10)(7,8)") == []
  expect session.say("4 orbit g1 3") == ["4 ok 1,2,3,4,5,6,7,8,9,10,11"]
  expect session.say("5 status g1") == ["5 ok building"]

  expect session.settle() == ["1 ok 7920", "2 ok false", "3 ok true"]
  expect session.say("1 status g1") == ["1 ok ready"]
  expect session.say("2 size g1") == ["2 ok 7920"]
}

test "nothing is said of a size at any step before the chain is finished" {
  var session = session_with([known.mathieu_24]), steps = 0
  expect session.say("1 size g1") == []
  loop {
    lines = session.work(0).map(reply_text)
    if lines == ["1 ok 244823040"] { break }
    expect lines == [] and session.say("2 status g1") == ["2 ok building"]
    steps += 1
  }

  expect steps > 100
}

test "a small group doesn't wait for a large one" {
  var session = session_with([known.symmetric(30), "3 (1,2,3)"])
  expect session.say("1 size g1") + session.say("2 size g2") == []
  expect session.settle() == ["2 ok 3", "1 ok {known.factorial_30}"]
}

test "a number that's in use is refused without disturbing its question" {
  var session = session_with([known.mathieu_11])
  expect session.say("1 size g1") == []
  expect session.say(each("1 orbits g1", "1 nonsense")) == ["* error id-in-use 1"]
  expect session.settle() == ["1 ok 7920"]
}

test "a question that can't be answered is refused without waiting for the chain" {
  var session = session_with([known.mathieu_11])
  expect session.say("1 contains g1 (1,12)")
    == ["1 error bad-request a point is a number from 1 to 11"]
  expect session.say("2 size g2") == ["2 error unknown-handle this connection holds no such group"]
}
