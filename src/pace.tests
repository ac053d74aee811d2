// Passes time to a Pace as a connection's loop would.
type Loop { pace: Pace = Pace.new(), now: MonotonicTime }

// Returns how long the work then holds up the next line, if each slice takes `step`.
fn Loop.hear(edit self, input: Input, took: Duration, step: Duration = 50us) -> Duration {
  @now += took
  @pace.note_input(input, has_turn: false, @now)
  start = @now
  while @pace.is_due() {
    @now += step
    @pace.note_slice(@now)
  }

  @now - start
}

fn working() -> Loop {
  var talk = Loop { now: Clock.monotonic() }
  _ = talk.hear(:no_line, 0s, step: 1us)  // This leaves neither side in debt.
  talk
}

type Micros = Int where 1 <= it <= 10_000

test "the work gets as much time as the lines take, give or take a step" (
  lines: List<Micros>,
  step: Micros,
) {
  var talk = working(), lead = 0s
  for line in lines {
    lead += talk.hear(:easy_line, line * 1us, step * 1us) - line * 1us
    expect 0s <= lead < step * 1us
  }
}

test "after a long step that held up a line, the work waits as long for more, and then goes on" {
  var talk = working()
  expect talk.hear(:no_line, 0s, step: 1ms) == 1ms
  expect talk.hear(:easy_line, 10us) + talk.hear(:no_line, 900us) == 0s
  expect talk.hear(:no_line, 100us) > 0s
  for _ in 0..3 { expect talk.hear(:no_line, 0s, step: 1ms) == 1ms }
}

test "slices are short after an easy line, and grow back while the client is silent" {
  var talk = working()
  _ = talk.hear(:easy_line, 0s)
  expect talk.pace.slice == shortest_slice
  for _ in 0..200 { _ = talk.hear(:no_line, 1us) }
  expect talk.pace.slice == longest_slice
}

test "another connection's line shortens the slices too" {
  var talk = working()
  talk.pace.note_traffic(0)
  expect talk.pace.slice == longest_slice
  talk.pace.note_traffic(1)
  expect talk.pace.slice == shortest_slice
}

test "a long wait for the client gives neither side much to save up" {
  var talk = working()
  expect talk.hear(:easy_line, 50s) <= 20ms
  _ = talk.hear(:no_line, 0s, step: 50s)
  expect talk.hear(:easy_line, 21ms) > 0s

  talk.pace.rest()
  expect talk.hear(:easy_line, 8h) == 50us
}

test "a credit that has earned no slice still gets a listing its turn, and an easy line doesn't"
    with Traffic = LineCount.new() {
  (input, has_turn, gets_turn) =
    each((Input.credit, true, true), (Input.credit, false, false), (Input.easy_line, true, false))
  var pace = Pace { lap_start: Clock.monotonic(), owed: -1ms }
  slice = pace.after_input(input, () => has_turn)
  expect (slice is not none) == gets_turn
  if slice is some(turn) { expect pace.after_slice(turn) is none and pace.owed == -1ms }
}
