import runtime
import tasks
import /test/known
import /src/protocol { out_of_memory }

// A group whose chain is quick to build, and takes about 220 KB.
const cyclic_300: Text = known.cyclic(300)

// Builds until the group holds this much memory, and then pauses it.
fn Session.pause_at(edit self, handle: Str, memory: Int) {
  expect @say("0 size {handle}") == []
  while @groups[handle].memory.total < memory { expect @work_for(0).is_empty() }
  expect @say("cancel 0") == ["0 canceled"]
}

// --- What counts toward the quota ---

test "starting permutations count toward the memory quota" {
  var session = session_with(["10000"], Quota { memory: 300_000 })
  expect session.say("1 group 10000{" ()".repeat(20)}") == ["1 {out_of_memory}"]
  expect session.say("2 subgroup g1{" ()".repeat(20)}") == ["2 {out_of_memory}"]
}

test "a question's permutations and its stabilizer hold memory until it's canceled" {
  line = each("subgroup g1{" ()".repeat(3)}", "stabilizer g1 1")
  var session = session_with(["10000 (1,2)"], Quota { memory: 120_000 })
  expect session.say("1 {line}") == []
  expect session.say("2 {line}") == ["2 {out_of_memory}"]
  expect session.say("cancel 1") + session.say("2 {line}") == ["1 canceled"]
}

test "a finished chain holds memory until its group is released" {
  var session = session_with([cyclic_300], Quota { memory: 300_000 })
  expect session.say("1 size g1") + session.settle() == ["1 ok 300"]
  expect session.say("2 group {cyclic_300}") + session.say("3 size g2") + session.settle()
    == ["2 ok g2", "3 {out_of_memory}"]
  expect session.say("4 release g1") + session.say("5 group {cyclic_300}") == ["4 ok", "5 ok g3"]
  expect session.say("6 size g3") + session.settle() == ["6 ok 300"]
}

test "within keeps a released group's generators, which count toward the quota, and not its build" {
  large = "{known.symmetric(1000)}{" ()".repeat(100)}"
  var session = session_with([large, "1000 (1,2)"], Quota { memory: 300_000 })
  expect session.say("1 within g1 g2") + session.say("2 release g1") == ["2 ok"]
  expect session.groups.keys() == ["g2"]
  expect session.say("3 group {large}") == ["3 {out_of_memory}"]
  expect session.settle() + session.say("3 group {large}") == ["1 ok false", "3 ok g3"]
}

test "a paused group counts toward the quotas" {
  (quota, limits, refusal) = each(
    (Quota {}, Limits { groups: 1 }, "error too-many-groups release one first"),
    (Quota { memory: 300_000 }, Limits {}, out_of_memory),
  )
  var session = session_with([known.symmetric(200)], quota, limits)
  session.pause_at("g1", 280_000)
  expect session.say("1 group 10000") + session.settle() == ["1 {refusal}"]
  expect session.statuses() == "paused"
  expect session.say("2 release g1") + session.say("1 group 10000") == ["2 ok", "1 ok g2"]
}

test "a closure that outgrows the quota is refused, even with no other build under way" {
  in_little_memory(() => {
    cycle = known.cycle(1, 1100)
    var session = session_with(["1100 {cycle}"], Quota { memory: 3_000_000 })
    expect session.settle() + session.say("1 closure g1 {cycle}") == []
    expect session.settle() + session.say("2 size g1") == ["1 {out_of_memory}", "2 ok 1100"]
  })
}

// --- What a session really takes ---

// The test fails if `work` really takes more than 4 MiB, whatever a session has counted.
fn in_little_memory(work: concurrent fn()) {
  tasks.isolated(limits: tasks.Limits { memory: 4 << 20 }, work)
}

test "permutations that are over the quota are refused before they fill the memory" {
  line = each("group 10000", "subgroup g1", "closure g1")
  in_little_memory(() => {
    var session = session_with(["10000"], Quota { memory: 1 << 20 })
    expect session.say("1 {line}{" ()".repeat(1000)}") == ["1 {out_of_memory}"]
    expect session.say("2 {line}{" ()".repeat(999)} (0)")[0].starts_with("2 error bad-request ")
  })
}

test "membership questions count toward the quota while they wait" {
  in_little_memory(() => {
    var session = session_with(["10000 (1,2)"], Quota { memory: 1 << 20 })
    var lines = List<Text>()
    for id in 0..1000 { lines.append(session.say("{id} contains g1 ()")) }
    lines.append(session.settle())
    expect lines.size == 1000 and lines.has("30 ok true") and lines.has("60 {out_of_memory}")
  })
}

test "a line of very many words is refused before they fill the memory" {
  in_little_memory(() => {
    var session = session_with([])
    expect session.say("1 group 1{" a".repeat(500_000)}")
      == ["1 error bad-request a group may have at most 1000 starting permutations"]
  })
}

test "fixing thousands of points of a small group takes little memory" {
  points = List.filled_by(9997, i => " {i + 4}").join("")
  in_little_memory(() => {
    var session = session_with(["10000 (1,2) (1,2,3,10000)"], Quota { memory: 1 << 20 })
    expect session.answer_to("stabilizer g1{points}{" 4".repeat(300_000)}") == "g2"
    expect session.answer_to("size g2") == "6"
  })
}

table Verb   | start: Str        | takes_many: Bool {
  group      | "group 10000"     | true
  subgroup   | "subgroup g1"     | true
  closure    | "closure g1"      | true
  derived    | "derived g1"      | false
  within     | "within g1 g1"    | false
  normal     | "normal g1 g1"    | false
  contains   | "contains g1 ()"  | false
  stabilizer | "stabilizer g1 1" | false
  elements   | "elements g1 0"   | false
  size       | "size g1"         | false
}

// A burst is `count` questions, or else one question with that many permutations.
type Burst { verb: Verb, count: u8, is_one_line: Bool, slices_after: u8 }

test "whatever is asked, a session really takes little more than its quota" (bursts: [Burst; 3]) {
  in_little_memory(() => {
    var session = session_with(["10000 (1,2) (1,2,3,4)"], Quota { memory: 1 << 20 }), id = 0
    for Burst { verb, count, is_one_line, slices_after } in bursts {
      perm_count = if not verb.takes_many { 0 } else if is_one_line { Int(count) } else { 1 }
      for _ in 0..if is_one_line { 1 } else { Int(count) } {
        id += 1
        _ = session.say("{id} {verb.start}{" (1,2)".repeat(perm_count)}")
      }

      for _ in 0..slices_after { _ = session.work_for(10_000) }
    }
  })
}

// Returns how many bytes a group and its finished chain ask the allocator for.
fn real_memory(description: Str) -> Int {
  tasks.isolated(limits: tasks.Limits { memory: 1 << 30 }, () => {
    before = runtime.read(:memory_left) else panic("no limit")
    var session = session_with([description])
    _ = session.settle()
    after = runtime.read(:memory_left) else panic("no limit")
    expect session.statuses() == "ready"
    before - after
  })
}

// The allocator rounds each block up, by as much as a third.
test "a chain is abandoned just when it really doesn't fit" (shape: known.Shape) {
  needed = real_memory(shape.description())
  for (memory, status) in [(needed / 5 * 7, "ready"), (needed / 10 * 9, "abandoned")] {
    var session = session_with([shape.description()], Quota { memory })
    while session.has_work() { expect session.work_for(0).is_empty() }
    expect session.statuses() == status
  }
}

test "whether a chain fits doesn't depend on how its build is sliced" (
  shape: known.Shape,
  effort: u16,
) {
  var stepwise = session_with([shape.description()]), needed = 0
  while stepwise.has_work() {
    needed = stepwise.usage().groups
    expect stepwise.work_for(0).is_empty()
  }

  for (memory, status) in [(needed, "ready"), (needed - 1, "abandoned")] {
    var session = session_with([shape.description()], Quota { memory })
    while session.has_work() { expect session.work_for(32 * Int(effort)).is_empty() }
    expect session.statuses() == status
  }
}

// --- Which chain is abandoned ---

test "a chain that outgrows the quota is abandoned, and never gives a size" {
  var session = session_with([known.symmetric(200), known.symmetric(30)], Quota { memory: 300_000 })
  expect session.say("1 size g1") + session.say("2 elements g1 0") + session.say("3 size g2") == []
  expect session.settle() == ["1 {out_of_memory}", "2 {out_of_memory}", "3 ok {known.factorial_30}"]
  expect session.say("4 status g1") == ["4 ok abandoned"]
  expect session.say("5 contains g1 ()") == ["5 {out_of_memory}"]
  expect session.say("6 orbit g1 1")[0].ends_with(",199,200")
  expect session.say("7 generators g1") == ["7 ok (1,2) {known.cycle(1, 200)}"]
}

test "a session that's over its quota builds nothing more, but answers from the chains that it has" {
  var session = session_with([known.mathieu_11])
  expect session.settle() + session.say("1 group {known.symmetric(30)}") == ["1 ok g2"]
  session.quota.memory = 0
  expect session.say("2 size g2") + session.settle() == ["2 {out_of_memory}"]
  expect session.say("3 group 1") == ["3 {out_of_memory}"]
  expect session.say("4 contains g1 ()") == ["4 ok true"]
}

test "the largest unfinished chain is abandoned, whether or not it's paused" {
  (paused_memory, answer, statuses) =
    each((200_000, "ok 300", "abandoned ready"), (100_000, out_of_memory, "paused abandoned"))
  var session = session_with([known.symmetric(200)], Quota { memory: 300_000 })
  session.pause_at("g1", paused_memory)
  expect session.say("1 group {cyclic_300}") == ["1 ok g2"]
  expect session.say("2 size g2") + session.settle() == ["2 {answer}"]
  expect session.statuses() == statuses
}

test "a lower quota takes as many paused chains as it has to, though nothing is building" {
  var session = session_with([known.symmetric(200)])
  session.pause_at("g1", 200_000)
  for (handle, memory) in [("g2", 100_000), ("g3", 300_000)] {
    expect session.say("1 group {known.symmetric(200)}") == ["1 ok {handle}"]
    session.pause_at(handle, memory)
  }

  session.quota.memory = 150_000
  expect session.settle() == [] and session.statuses() == "abandoned paused abandoned"
  expect session.say("2 size g1") == ["2 {out_of_memory}"]
}

test "a released group that's still waited for gives way to a held chain that fits without it" {
  line = each("size g2", "contains g2 ()", "elements g2 0", "subgroup g2")
  var session = session_with([cyclic_300], Quota { memory: 250_000 })
  session.pause_at("g1", 150_000)
  expect session.say("1 size g1") + session.say("0 group {cyclic_300}") == ["0 ok g2"]
  expect session.say("2 {line}") + session.say("3 release g2") == ["3 ok"]
  expect session.settle() == ["2 {out_of_memory}", "1 ok 300"]
}

test "a build rests while it waits for another connection's chain to give way" {
  var session = session_with([known.symmetric(200)])
  session.pause_at("g1", 200_000)
  before = session.usage().total()
  session.quota = Quota { memory: 150_000, reprieve: 100_000 }
  expect not session.has_work() and session.say("1 size g1") == []
  expect session.is_held_up() and session.work_for(1_000_000).is_empty()
  expect session.usage().total() == before

  session.quota.reprieve = 0
  expect session.settle() == ["1 {out_of_memory}"]
}

// --- Questions give way to chains ---

test "a question that's asked and then canceled doesn't cost its group the chain" {
  line = each("stabilizer g1 1", "subgroup g1{" ()".repeat(300)}")
  var session = session_with([cyclic_300], Quota { memory: 300_000 })
  var lines = session.say("1 size g1") + session.say("2 {line}")
  for _ in 0..40 { lines.append(session.work_for(10_000)) }
  lines.append(session.say("cancel 2") + session.settle())
  expect lines.has("1 ok 300")
  expect session.say("3 status g1") == ["3 ok ready"]
}

// What a client may do with a group while its chain is being built.
type Meddling =
  | stabilizer(u8)
  | subgroup(perm_count: u8)
  | closure(perm_count: u8)
  | derived
  | compare
  | contains(times: u8)
  | cancel(which: u8)
  | work(slices: u8)

// Returns the lines that the session sends meanwhile. The questions are numbered from 100.
fn Session.meddle(edit self, handle: Str, steps: [Meddling]) -> List<Text> {
  var lines = List<Text>(), asked = 0
  for step in steps {
    var questions = List<Text>()
    match step {
      :stabilizer(point) => questions.push("stabilizer {handle} {Int(point) + 1}")
      :subgroup(perm_count) => questions.push("subgroup {handle}{" ()".repeat(perm_count)}")
      :closure(perm_count) =>
        questions.push("closure {handle} {known.cycle(1, 300)}{" ()".repeat(perm_count)}")
      :derived => questions.push("derived {handle}")
      :compare => questions = ["within {handle} {handle}", "normal {handle} {handle}"]
      :contains(times) => questions.grow_by(times, "contains {handle} ()")
      :cancel(which) => lines.append(@say("cancel {100 + which % (asked + 1)}"))
      :work(slices) => for _ in 0..slices { lines.append(@work_for(0)) }
    }

    for question in questions {
      lines.append(@say("{100 + asked} {question}"))
      asked += 1
    }
  }

  lines
}

test "a chain that fits is finished, whatever is asked or canceled meanwhile" (
  steps: List<Meddling>,
) {
  var session = session_with([cyclic_300, cyclic_300], Quota { memory: 460_000 })
  expect session.say("1 size g1") + session.say("2 size g2") == []
  expect session.say("3 release g2") == ["3 ok"]
  lines = session.meddle("g1", steps) + session.settle()
  expect lines.has("1 ok 300") and lines.has("2 ok 300")
  expect session.open.is_empty()
}

test "a question that takes what the server has to spare costs no chain" {
  line = each("closure g1", "subgroup g1") + " ()".repeat(each(10, 30, 100, 300))
  var session = session_with([cyclic_300], Quota { memory: 228_000 })
  var lines = session.say("1 size g1") + session.say("2 {line}")
  while session.has_work() {
    session.quota.spare = 285_000 - session.usage().total()
    lines.append(session.work_for(0))
  }

  expect lines.size == 2 and lines.has("1 ok 300")
}

test "a question that pays for a released group is refused before it costs another its chain" {
  line = each("within g2 g2", "normal g2 g2", "closure g2", "derived g2")
  var session = session_with([cyclic_300, known.cyclic(290)], Quota { memory: 250_000 })

  expect session.say("1 size g1") + session.say("2 {line}") + session.say("3 release g2")
    == ["3 ok"]
  expect session.settle() == ["2 {out_of_memory}", "1 ok 300"]
}

test "normal gives up a released group's finished chain when a build needs the room" {
  var session = session_with([cyclic_300, cyclic_300], Quota { memory: 1 << 20 })
  expect session.settle() + session.say("1 normal g1 g2") == []
  expect session.say("2 release {each("g1", "g2")}") + session.say("3 group 2 (1,2)")
    == ["2 ok", "3 ok g3"]
  session.quota.memory = 300_000
  expect session.say("4 size g3") + session.settle() == ["1 {out_of_memory}", "4 ok 2"]
}

test "a stabilizer gets a handle only if that leaves room for its parent's chain to be finished" {
  description = known.symmetric(20)
  var alone = session_with([description])
  _ = alone.settle()
  (tenths, answer) = each((12, out_of_memory), (17, out_of_memory), (22, "ok g2"))
  var session = session_with([description], Quota { memory: alone.usage().total() / 10 * tenths })
  session.pause_at("g1", each(0, 10_000))
  expect session.say("1 stabilizer g1 {each(1, 7)}") + session.settle() == ["1 {answer}"]
  expect session.statuses().starts_with("paused")
  expect session.answer_to("size g1") == known.factorial(20)
}

// --- Questions that are spared ---

test "a chain that doesn't fit costs no small question its answer" {
  var session = session_with([known.symmetric(1000)], Quota { memory: 300_000 })
  session.pause_at("g1", 280_000)  // Or else the small questions would end before it's in trouble.
  expect session.say("0 group {known.mathieu_24}") + session.say("1 size g1") == ["0 ok g2"]
  var lines = session.say("2 stabilizer g2 1") + session.say("3 subgroup g2 ()")
  while lines.is_empty() { lines.append(session.work_for(0)) }
  expect lines == ["1 {out_of_memory}"]
  expect session.settle().sorted() == ["2 ok g3", "3 ok g4"]
}

test "a small question is answered if its chain is kept, however little the server has to spare" {
  question = each("contains g1 ()", "subgroup g1 () ()", "closure g1 ()")
  var session = session_with([cyclic_300])
  session.pause_at("g1", 200_000)
  expect session.say("1 {question}") == []

  // Another connection's chain has yet to give way, or its memory has yet to leave the sample.
  session.quota =
    each(Quota { memory: 150_000, reprieve: 100_000, spare: 30_000 }, Quota { spare: 0 })
  for _ in 0..3 { expect session.work_for(10_000).is_empty() }
  session.quota = Quota {}
  expect session.settle() is [answer] and answer.starts_with("1 ok ")
}

test "no question is refused to make room for a build that's paused" {
  var session = session_with([cyclic_300, cyclic_300, "2 (1,2)"])
  session.ask_and_cancel("size g3")
  expect session.settle() + session.say("1 normal g1 g2") + session.say("2 release g1") == ["2 ok"]
  session.quota.memory = 300_000
  expect session.settle() == ["1 ok true"] and session.statuses() == "ready paused"
}

test "within needs only its second group's chain" {
  var session = session_with([known.symmetric(200), "200 (1,2)"], Quota { memory: 300_000 })
  var lines = session.say("1 within g1 g2")
  while lines.is_empty() { lines = session.work_for(0) }
  expect lines + session.say("2 status g1") == ["1 ok false", "2 ok building"]

  expect session.say("3 within g2 g1") + session.settle() == ["3 {out_of_memory}"]
  expect session.answer_to("status g1") == "abandoned"
  session.quota.memory = 0
  expect session.answer_to("within g1 g2") == "false"
}

test "normal is refused if either chain is abandoned" {
  var session = session_with([known.symmetric(200), "200"], Quota { memory: 300_000 })
  expect session.say("1 normal {each("g1 g2", "g2 g1")}") + session.settle()
    == ["1 {out_of_memory}"]
}
