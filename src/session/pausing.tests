import /test/known
import /src/protocol { out_of_memory }

// Each of these waits for g1's chain and no other.
const waiting_questions: List<Text> = [
  "size g1",
  "contains g1 ()",
  "elements g1 0",
  "subgroup g1",
  "closure g1",
  "derived g1",
  "within g1 g1",
  "normal g1 g1",
]

// --- A cancel harms no other question ---

test "canceling a question at any step of the build leaves the others their answers" {
  var session = session_with([known.mathieu_11])
  expect session.say("1 size g1") + session.say("2 size g1") + session.say("3 contains g1 ()") == []
  for _ in 0..each(0..60) { expect session.work_for(0).is_empty() }
  expect session.say("cancel 1") == ["1 canceled"]
  expect session.settle() == ["2 ok 7920", "3 ok true"]
}

test "canceling a search or a comparison at any step leaves its twin the right answer" {
  (question, answer) = each(
    ("derived g1", "g2"),
    ("closure g1 (1,2,3)", "g2"),
    ("normal g1 g1", "true"),
    ("within g1 g1", "true"),
  )
  var session = session_with(["5 (1,2) (2,3) (3,4) (4,5){" ()".repeat(20)}"])
  expect session.settle() + session.say("1 {question}") + session.say("2 {question}") == []
  for _ in 0..each(0..38) { expect session.work_for(0).is_empty() }
  expect session.say("cancel 1") + session.settle() == ["1 canceled", "2 ok {answer}"]
  if answer == "g2" { expect session.answer_to("size g2") == "60" }
  expect session.answer_to("size g1") == "120"
}

test "questions about two building groups outlast a cancel and both releases" {
  var session = session_with(["61 (1,2,3) {known.cycle(1, 61)}", known.symmetric(61)])
  for line in ["1 normal g1 g2", "2 within g2 g1", "3 derived g2", "4 derived g2"] {
    expect session.say(line) == []
  }

  expect session.say("cancel 3") + session.say("5 release g1") + session.say("6 release g2")
    == ["3 canceled", "5 ok", "6 ok"]
  expect session.settle().sorted() == ["1 ok true", "2 ok false", "4 ok g3"]
  expect session.answer_to("size g3") == known.half_factorial_61
  expect session.groups.keys() == ["g3"]
}

test "a cancel that crosses its question's answer is ignored" {
  var session = session_with(["2 (1,2)"])
  expect session.say("1 size g1") + session.settle() == ["1 ok 2"]
  expect session.say("cancel 1") == []
  expect session.say("cancel one") == ["* error bad-request cancel takes a question's number"]
}

// --- What a cancel pauses ---

test "a cancel pauses the build, and the next question that waits for it resumes it" {
  var session = session_with([known.mathieu_11])
  session.ask_and_cancel(each(waiting_questions))
  expect session.statuses() == "paused" and not session.has_work()

  expect session.say("1 {each(waiting_questions)}") == []
  expect session.statuses() == "building"
  _ = session.settle()
  expect session.say("2 size g1") == ["2 ok 7920"]
}

test "a build is paused only once every question that waits for it has been canceled" {
  var session = session_with([known.mathieu_11])
  expect session.say("1 {each(waiting_questions)}") == []
  session.ask_and_cancel(each(waiting_questions))
  expect session.statuses() == "building"
  expect session.say("cancel 1") == ["1 canceled"]
  expect session.statuses() == "paused"
}

test "canceling normal pauses each group that's unfinished and that nothing else waits for" {
  (other, statuses) = each(
    ("size g1", "building paused"),
    ("size g2", "paused building"),
    ("within g1 g2", "paused building"),
    ("normal g2 g1", "building building"),
    ("stabilizer g1 1", "paused paused"),
  )
  var session = session_with([klein_four, known.symmetric(4)])
  expect session.say("1 {other}") == []
  session.ask_and_cancel("normal g1 g2")
  expect session.statuses() == statuses
  expect session.settle() is [answer] and answer.starts_with("1 ok ")
}

test "canceling within pauses only its second group" {
  var session = session_with([klein_four, known.symmetric(4)])
  session.ask_and_cancel("within g1 g2")
  expect session.statuses() == "building paused"
}

test "a stabilizer neither pauses nor resumes its parent's build" {
  set_time_limit(120s)
  var session = session_with([known.symmetric(151)])
  session.ask_and_cancel("stabilizer g1 1")
  expect session.statuses() == "building"
  session.ask_and_cancel("size g1")
  stabilizer = session.answer_to("stabilizer g1 1")
  expect session.answer_to("size {stabilizer}") == known.factorial(150)
  expect session.statuses() == "paused ready"
}

test "a cancel that's ignored pauses nothing" {
  set_time_limit(120s)
  var session = session_with([known.symmetric(151)])
  expect session.say("cancel 9") + session.say("1 status g1") == ["1 ok building"]
  expect session.settle() == [] and session.statuses() == "ready"
}

test "canceling a listing leaves its group ready" {
  var session = session_with([known.mathieu_11])
  expect session.answer_to("size g1") == "7920"
  expect session.say("1 elements g1 1") == ["1 element ()"]
  expect session.say("cancel 1") == ["1 canceled"]
  expect session.statuses() == "ready"
}

test "a cancel that comes just after a chain is abandoned leaves it abandoned" {
  var session = session_with([known.mathieu_11])
  expect session.say("1 size g1") == []
  session.quota.memory = 0
  expect session.work_for(0).is_empty() and session.say("cancel 1") == ["1 canceled"]
  expect session.statuses() == "abandoned"
}

// --- What resumes a build ---

test "a large build stays paused until its size is asked for again" {
  set_time_limit(120s)
  var session = session_with([known.symmetric(151)])
  session.ask_and_cancel("size g1")
  expect session.answer_to("status g1") == "paused"
  for _ in 0..3000 { expect session.work_for(2_000_000).is_empty() }
  expect session.answer_to("status g1") == "paused"
  expect session.answer_to("size g1") == known.factorial(151)
  expect session.answer_to("status g1") == "ready"
}

test "questions that need no chain, and faulty ones, leave a build paused" {
  set_time_limit(120s)
  var session = session_with([known.symmetric(151)])
  session.ask_and_cancel("contains g1 (1,3)")
  cycle = known.cycle(1, 151)
  expect "({session.answer_to("orbit g1 7")})" == cycle
  expect session.answer_to("generators g1") == "(1,2) {cycle}"
  expect session.say("1 contains g1 (1,152)")[0].starts_with("1 error bad-request ")
  expect session.answer_to("status g1") == "paused"
  expect session.answer_to("contains g1 (1,3)") == "true"
}

test "a question that's refused on arrival resumes nothing" {
  (question, open_questions, memory, code) = each(
    ("2 contains g1 (1,12)", 1000, max_memory, "2 error bad-request "),
    ("2 normal g1 g2", 1000, max_memory, "2 error bad-request "),
    ("2 normal g3 g1", 1000, max_memory, "2 error unknown-handle "),
    ("1 size g1", 1000, max_memory, "* error id-in-use "),
    ("2 size g1", 1, max_memory, "2 error too-many-questions "),
    ("2 contains g1 ()", 1000, 0, "2 error out-of-memory "),
  )
  var session = session_with([known.mathieu_11, "1"], limits: Limits { open_questions })
  session.ask_and_cancel("size g1")
  expect session.say("1 elements g2 0") == []
  session.quota.memory = memory
  expect session.say(question)[0].starts_with(code)
  expect session.statuses() == "paused building"
}

test "within resumes only its second group, and normal resumes both" {
  set_time_limit(120s)
  var session = session_with([known.alternating(151), known.symmetric(151)])
  session.ask_and_cancel("normal g1 g2")
  expect session.statuses() == "paused paused"
  expect session.answer_to("within g1 g2") == "true"
  expect session.statuses() == "paused ready"
  expect session.answer_to("normal g1 g2") == "true"
  expect session.statuses() == "ready ready"
}

test "normal resumes neither build if one is abandoned" {
  var session = session_with([known.symmetric(200), "200 (1,2)"], Quota { memory: 300_000 })
  session.ask_and_cancel("size g2")
  expect session.settle() + session.say("1 normal {each("g1 g2", "g2 g1")}")
    == ["1 {out_of_memory}"]
  expect session.statuses() == "abandoned paused"
}

test "a build can be paused, resumed, paused again and released" {
  var session = session_with([known.symmetric(151)]), lines = List<Text>()
  for line in ["1 derived g1", "cancel 1", "2 size g1", "3 status g1", "cancel 2", "4 status g1"] {
    lines.append(session.say(line))
  }

  expect lines == ["1 canceled", "3 ok building", "2 canceled", "4 ok paused"]
  expect session.say("5 release g1") == ["5 ok"] and session.groups.is_empty()
  expect session.say("6 status g1")[0].starts_with("6 error unknown-handle ")
}

test "a build that's paused at every step takes as many steps, and lists in the same order" {
  var steady = session_with([known.mathieu_24]), interrupted = session_with([known.mathieu_24])
  while steady.has_work() {
    expect interrupted.say("1 size g1") == []
    expect steady.work_for(0).is_empty()
    lines = interrupted.work_for(0) + interrupted.say("cancel 1")
    expect lines == if steady.has_work() { ["1 canceled"] } else { ["1 ok 244823040"] }
    expect interrupted.work_for(10_000).is_empty()
  }

  expect interrupted.say("2 elements g1 1000") + interrupted.settle()
    == steady.say("2 elements g1 1000") + steady.settle()
}
