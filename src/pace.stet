// Shares a connection's time equally between its lines and its session's work.
//
// It goes by the clock, since what a line costs is mostly in parsing and in the network, which no
// Effort counts. And a step that can't be cut short is then paid for like any other.

pub const longest_slice = 2_000_000  // units of effort, for about a millisecond
const shortest_slice = 125_000       // which is still far more than it takes to get to the next
const max_debt = 20ms                // More than this was probably spent waiting for the client.

// Work takes no time in a test, which can count its steps here instead.
pub port Stopwatch {
  now() -> MonotonicTime
}

pub type RealStopwatch {}

pub RealStopwatch is Stopwatch {
  fn now(self) -> MonotonicTime { Clock.monotonic() }
}

default Stopwatch = RealStopwatch {}

// The connections on a core take turns only between slices, so they all go by its latest line.
pub shared port Traffic = LineCount { add, total }

pub type LineCount { lines: Size = 0 }

pub fn LineCount.new() -> LineCount { LineCount {} }

pub fn LineCount.add(edit self) { @lines += 1 }

pub fn LineCount.total(self) -> Size { @lines }

// What the client has just sent. A blank line is `nothing`.
pub type Heard = easy_line | credit | open_question | nothing

pub type Pace {
  lap_start: MonotonicTime? = none,  // none while there's no work
  owed: Duration = 0s,               // by the lines to the work, or if it's negative, the other way
  is_interrupted: Bool = false,      // A line has come since the last slice.
  traffic: Size = 0,                 // the core's total, when it was last noted
  pub readonly slice: Size = longest_slice,
}
  // Neither the lines nor the work can save up enough time to hold up the other for long.
  claim -max_debt <= @owed <= max_debt
  claim shortest_slice <= @slice <= longest_slice

pub fn Pace.new() -> Pace { Pace {} }

// True if the next thing to do is a slice of work, and not a line.
pub fn Pace.is_due(self) -> Bool { @owed > 0s }

// Credits the work with the time since the last call. `has_turn` is true if some question is ready
// for its turn, in which case the next slice would be that question's.
pub fn Pace.note_line(edit self, heard: Heard, has_turn: Bool, now: MonotonicTime) {
  // The work is credited with all the time that the lines take, however many there are.
  claim if old @lap_start is some(start) { @owed >= min(old @owed + (now - start), max_debt) }

  // An easy line is followed by no more work than it has paid for, in the shortest slices.
  claim if heard is :easy_line | :credit and old @lap_start is some(start) {
    @owed <= max(old @owed + (now - start), -max_debt) and @slice == shortest_slice
  }

  // The work never waits for a client that has been silent since the last slice.
  claim if heard is :nothing and not old @is_interrupted { @is_due() }

  is_starting = @lap_start is none
  @owed = (@owed + @lap(now)).clamp(-max_debt, max_debt)
  match heard {
    // More may follow, and they'd be refused if the build let too many pile up.
    :open_question if not has_turn => {
      @slice = longest_slice
      @is_interrupted = false
    }
    :open_question | :credit | :easy_line => {
      @slice = shortest_slice
      @is_interrupted = true
    }
    :nothing => {}
  }

  // A slice that has kept no line waiting is free.
  if is_starting or not @is_interrupted { @owed = max(@owed, 1us) }
}

// Shortens the slices if any connection on the core has had a line, since it may soon have more.
pub fn Pace.note_traffic(edit self, total: Size) {
  if total != @traffic { @slice = shortest_slice }
  @traffic = total
}

// Charges the work for the time since the last call.
pub fn Pace.note_slice(edit self, now: MonotonicTime) {
  claim if (old self).is_due() { @owed < old @owed }
  claim if old @lap_start is some(start) { @owed <= max(old @owed - (now - start), -max_debt) }

  @owed = max(@owed - max(@lap(now), 1us), -max_debt)
  @is_interrupted = false

  // So the next line waits for just a small part of the time that its client took to send it.
  @slice = min(@slice + @slice / 64, longest_slice)
}

// Call this when there's no work to do, so that the wait counts for neither side.
pub fn Pace.rest(edit self) { self = Pace {} }

fn Pace.lap(edit self, now: MonotonicTime) -> Duration {
  now - (replace(edit @lap_start, now) else now)
}
