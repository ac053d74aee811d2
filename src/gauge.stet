// Watches what the process really holds. That can be far more than the sessions count, as when the
// groups that are kept pin the slabs that released ones were in.
import runtime

const sample_age = 20ms  // twice the age that the runtime's samples can have
const patience = 250ms

pub data Sample { bytes: Int, at: MonotonicTime }

pub fn Sample.now() -> Sample {
  Sample { bytes: runtime.read(:memory) else 0, at: Clock.monotonic() }
}

pub type Gauge {
  sample: Sample? = none,
  lowest_count: Int = 0,            // since the sample was taken
  stuck_at: MonotonicTime? = none,  // if the process still holds too much by then

  // True if the process has held too much for so long that only giving up chains can help.
  pub readonly is_stuck: Bool = false,
}

pub fn Gauge.new() -> Gauge { Gauge {} }

// `counted` is what the sessions say that they hold. `is_over` is true if the process holds too
// much, and there's no question left to refuse.
pub fn Gauge.note(edit self, sample: Sample, counted: Int, is_over: Bool) {
  claim if @is_stuck { is_over }

  if @sample is some(last) and last.bytes == sample.bytes and sample.at - last.at < sample_age {
    @lowest_count = min(@lowest_count, counted)
  } else {
    @sample = sample
    @lowest_count = counted
  }

  @stuck_at = if is_over { @stuck_at else (sample.at + patience) } else { none }
  @is_stuck = @stuck_at is some(time) and sample.at >= time
}

// What has just been freed may be enough, so no more is asked for until a sample can show it.
pub fn Gauge.note_freeing(edit self, now: MonotonicTime) {
  if not @is_stuck { return }
  @stuck_at = now + sample_age
  @is_stuck = false
}

// Builds can grow by many megabytes between two samples, so this adds what has been counted since.
pub fn Gauge.estimate(self, counted: Int) -> i128 {
  (@sample?.bytes else 0) + max(i128(counted) - @lowest_count, 0)
}
