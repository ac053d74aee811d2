import /test/known
import /src/protocol { reply_text }
import /src/steps { steps_of }

// --- Builds share a slice ---

test "a small group doesn't wait for a large one" {
  var session = session_with([known.symmetric(30), "3 (1,2,3)"])
  expect session.say("1 size g1") + session.say("2 size g2") == []
  expect session.settle() == ["2 ok 3", "1 ok {known.factorial_30}"]
}

// Returns how many slices of work it takes to finish the chains.
fn slices_to_build(descriptions: [Str]) -> Int {
  var session = session_with(descriptions), slices = 0
  while session.has_work() {
    expect session.work_for(10_000).is_empty()
    slices += 1

    // These groups are all the same, so none may be finished before another.
    expect Set.of(session.groups.map((_, group) => group.status())).size == 1
  }

  slices
}

test "builds share a slice equally, so that more of them don't delay the next line" {
  expect slices_to_build(List.filled(4, known.mathieu_24)) > 3 * slices_to_build([known.mathieu_24])
}

test "a paused build takes no share of a slice" {
  var session = session_with(List.filled(4, known.mathieu_24)), slices = 0
  for handle in ["g1", "g2", "g4"] { session.ask_and_cancel("size {handle}") }
  while session.has_work() {
    expect session.work_for(10_000).is_empty()
    slices += 1
  }

  expect slices == slices_to_build([known.mathieu_24])
  expect session.statuses() == "paused paused ready paused"
}

// --- Questions take turns ---

test "listings take turns, and one that has no credit holds up no other" {
  var session = session_with([known.rubiks_cube])
  for id, credit in [0, 1_000_000, 1_000_000, 1_000_000] {
    expect session.say("{id} elements g1 {credit}") == []
  }

  var turns = List<Id>()
  while turns.size < 7 {
    if session.work(TimeSlice { effort: 10_000 }).first() is some(:element(id, _)) {
      turns.push(id)
    }
  }

  expect turns == [1, 2, 3, 1, 2, 3, 1]
}

test "an endless listing takes turns with other questions, until it's canceled" {
  var session = session_with([known.rubiks_cube])
  expect session.say("1 elements g1 1000000000000") + session.say("2 size g1") == []
  var lines = List<Text>()
  while not lines.has("2 ok 43252003274489856000") {
    lines.append(session.work_for(10_000))
    expect lines.size < 1000
  }

  expect session.say("cancel 1") + session.settle() == ["1 canceled"]
}

test "work on many pairs of generators takes turns with other questions" {
  swaps = known.disjoint_swaps(60)
  var session = session_with(["120 {swaps}"])
  question = each("derived g1", "closure g1 {swaps}", "normal g1 g1", "within g1 g1")
  expect session.settle() + session.say("1 {question}") == []
  expect session.say("2 group 3 (1,2,3)") + session.say("3 size g2") == ["2 ok g2"]

  var lines = List<Text>(), slices = 0
  while session.has_work() {
    lines.append(session.work_for(120))  // That's enough for just one permutation.
    slices += 1
  }

  expect lines.size == 2 and lines[0] == "3 ok 3" and lines[1].starts_with("1 ok ")
  expect slices >= if question.starts_with("within") { 60 } else { 60 * 59 / 2 }
}

// --- Questions and builds share the time ---

// Returns how many steps it takes to answer a question about g1, while `rival` is being built as
// g2. Only `size` finds g1 unfinished.
fn steps_to_answer(description: Str, question: Str, rival: Str, effort: Size) -> Int {
  var session = session_with([description])
  if question != "size g1" { _ = session.settle() }
  expect session.say("0 group {rival}") == ["0 ok g2"]
  _ = session.say("1 {question}")
  steps_of(() => {
    while session.open.any(
      open => not (open.job is :elements(listing) and not listing.has_credit())
    ) {
      _ = session.work(TimeSlice { effort, turnaround: effort / 256 }).map(reply_text)
    }
  })
}

test "a sparse group's build and questions take at most four times as long beside another build" {
  set_time_limit(120s)
  (description, question) = each(
    ("400 {known.disjoint_swaps(200)}", "size g1"),
    ("400 {known.disjoint_swaps(60)}", "normal g1 g1"),
  )
  alone = steps_to_answer(description, question, "1", 20_000)
  expect steps_to_answer(description, question, known.scrambled(400), 20_000) <= 4 * alone
}

table Work   | start: Str         | takes_generators: Bool {
  build      | "size g1"          | false
  stabilizer | "stabilizer g1 2"  | false
  within     | "within g1 g1"     | false
  normal     | "normal g1 g1"     | false
  subgroup   | "subgroup g1"      | true
  closure    | "closure g1"       | true
  derived    | "derived g1"       | false
  elements   | "elements g1 1000" | false
}

test "any work and any build beside it share the time about equally" (
  shape: known.Shape,
  work: Work,
  rival: known.Family,
) {
  set_time_limit(120s)
  question = if work.takes_generators { "{work.start} {shape.generators()}" } else { work.start }
  alone = steps_to_answer(shape.description(), question, "1", 50_000)
  beside = steps_to_answer(shape.description(), question, known.endless_rival(rival), 50_000)

  // Neither gets more than three times the other's share, give or take a slice.
  slice = 1_000_000
  expect alone / 3 * 4 - slice <= beside <= 4 * alone + slice
}
