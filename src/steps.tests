// Work takes no time in a test, so its steps stand in for that. They're calls and passes of loops,
// as the test runner counts them, and owe nothing to the server's own idea of effort.
import runtime

pub fn steps_of<E>(work: fn() fails E) -> Int {
  before = runtime.read(:test_steps) else panic("not in a test")
  work()
  (runtime.read(:test_steps) else panic("not in a test")) - before
}
