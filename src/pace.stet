// How a connection's time is shared. Its lines get half, and its session's work gets the other
// half, in slices. Within a slice, the builds get as much as the question whose turn it is.
//
// The first split goes by the clock, since what a line costs is mostly in parsing and in the
// network, which no Effort counts. And a step that can't be cut short is then paid for like any
// other.

const longest_slice = 2_000_000  // units of effort, for about a millisecond
const shortest_slice = 125_000   // which is still far more than it takes to get to the next
const max_debt = 20ms            // More than this was probably spent waiting for the client.

// What it takes to get from one slice to the next, by looking over the session, recording it and
// yielding. A very short turn costs little else. This is about 4 microseconds, where the real cost
// is from 1 for a session with one group to 5 for a full one.
const turnaround_effort = 7812

// What the connection has just dealt with. If no slice is due after an input that `brings_turn`,
// one question that's ready still gets its turn.
pub table Input | brings_turn: Bool {
  easy_line     | false  // a cancel, a mistake, or a question that was answered at once
  credit        | true
  open_question | true
  blank_line    | true
  no_line       | true
}

// After an input that `interrupts`, the work gets just as much time as the lines have taken, which
// may be none yet. Otherwise it gets at least one slice. Where a field is none, nothing changes.
data FollowUp { interrupts: Bool? = none, slice: Size? = none }

// How much work follows each input. `has_turn` is true if some question is ready for its turn.
table follow_up(input: Input, has_turn: Bool) -> FollowUp {
  :easy_line or :credit   | _     => FollowUp { interrupts: true, slice: shortest_slice }
  :open_question          | true  => FollowUp { interrupts: true, slice: shortest_slice }

  // More may follow, and they'd be refused if the build let too many pile up.
  :open_question          | false => FollowUp { interrupts: false, slice: longest_slice }
  :blank_line or :no_line | _     => FollowUp {}
}

// One call of a session's work.
pub data TimeSlice { effort: Size, turnaround: Size = 0 }

// A turn that an input has brought counts as part of the next line. That pays the builds for what
// goes around it, so it has no turnaround.
fn TimeSlice.is_part_of_line(self) -> Bool { @turnaround == 0 }

// What each of the running builds may spend just before a question's turn, if they may spend `most`
// in all. A turn may be far shorter than a slice, so they get only what its last one took.
pub fn TimeSlice.share_beside_turn(self, last_turn: Size, most: Size, build_count: Size) -> Size {
  proved require build_count > 0

  min(max(last_turn, @turnaround), most).ceil_div(build_count)
}

// The same, if no question is ready. There's nothing else to do, so each gets at least `least`,
// which is enough for one of them to take a step.
pub fn TimeSlice.share_alone(self, least: Size, most: Size, build_count: Size) -> Size {
  proved require build_count > 0

  max(min(@effort, most) / build_count, least)
}

pub type Pace {
  lap_start: MonotonicTime? = none,  // none while there's no work
  owed: Duration = 0s,               // by the lines to the work, or if it's negative, the other way
  is_interrupted: Bool = false,      // A line has come since the last slice.
  traffic: Size = 0,                 // the core's total, when it was last noted
  slice: Size = longest_slice,
}
  // Neither the lines nor the work can save up enough time to hold up the other for long.
  claim -max_debt <= @owed <= max_debt
  claim shortest_slice <= @slice <= longest_slice

pub fn Pace.new() -> Pace { Pace {} }

// Returns the slice that follows `input`, or none if it's time for the next line. `find_turn` says
// whether any question is ready for its turn.
pub fn Pace.after_input(edit self, input: Input, find_turn: fn() -> Bool) -> TimeSlice? {
  has_turn = input.brings_turn and find_turn()
  @note_traffic(Traffic.total())
  @note_input(input, has_turn, Stopwatch.now())
  if has_turn and not @is_due() { TimeSlice { effort: @slice } } else { @due_slice() }
}

// Returns the slice that follows `done`, or none if it's time for the next line.
pub fn Pace.after_slice(edit self, done: TimeSlice) -> TimeSlice? {
  if done.is_part_of_line() { return none }
  @note_slice(Stopwatch.now())
  @due_slice()
}

// Call this when there's no work to do, so that the wait counts for neither side.
pub fn Pace.rest(edit self) { self = Pace {} }

fn Pace.is_due(self) -> Bool { @owed > 0s }

fn Pace.due_slice(self) -> TimeSlice? {
  if @is_due() { TimeSlice { effort: @slice, turnaround: turnaround_effort } } else { none }
}

// Credits the work with the time since the last call.
fn Pace.note_input(edit self, input: Input, has_turn: Bool, now: MonotonicTime) {
  // The work is credited with all the time that the lines take, however many there are.
  claim if old @lap_start is some(start) { @owed >= min(old @owed + (now - start), max_debt) }

  // An easy line is followed by no more work than it has paid for, in the shortest slices.
  claim if input is :easy_line | :credit and old @lap_start is some(start) {
    @owed <= max(old @owed + (now - start), -max_debt) and @slice == shortest_slice
  }

  // The work never waits for a client that has been silent since the last slice.
  claim if input is :blank_line | :no_line and not old @is_interrupted { @is_due() }

  is_starting = @lap_start is none
  @owed = (@owed + @lap(now)).clamp(-max_debt, max_debt)
  FollowUp { interrupts, slice } = follow_up(input, has_turn)
  @slice = slice else @slice
  @is_interrupted = interrupts else @is_interrupted

  // A slice that has kept no line waiting is free.
  if is_starting or not @is_interrupted { @owed = max(@owed, 1us) }
}

// Shortens the slices if any connection on the core has had a line, since it may soon have more.
fn Pace.note_traffic(edit self, total: Size) {
  if total != @traffic { @slice = shortest_slice }
  @traffic = total
}

// Charges the work for the time since the last call.
fn Pace.note_slice(edit self, now: MonotonicTime) {
  claim if (old self).is_due() { @owed < old @owed }
  claim if old @lap_start is some(start) { @owed <= max(old @owed - (now - start), -max_debt) }

  @owed = max(@owed - max(@lap(now), 1us), -max_debt)
  @is_interrupted = false

  // So the next line waits for just a small part of the time that its client took to send it.
  @slice = min(@slice + @slice / 64, longest_slice)
}

fn Pace.lap(edit self, now: MonotonicTime) -> Duration {
  now - (replace(edit @lap_start, now) else now)
}

// Work takes no time in a test, which can count its steps here instead.
pub port Stopwatch {
  now() -> MonotonicTime
}

pub type RealStopwatch {}

pub RealStopwatch is Stopwatch {
  fn now(self) -> MonotonicTime { Clock.monotonic() }
}

default Stopwatch = RealStopwatch {}

// The connections on a core take turns only between slices, so they all go by its latest line.
pub shared port Traffic = LineCount { add, total }

pub type LineCount { lines: Size = 0 }

pub fn LineCount.new() -> LineCount { LineCount {} }

pub fn LineCount.add(edit self) { @lines += 1 }

pub fn LineCount.total(self) -> Size { @lines }
