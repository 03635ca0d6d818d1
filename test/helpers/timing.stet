// Compares how long two pieces of work take.
import unix { Process }

// A busy machine can slow any one try.
const tries = 3

pub data TooSlow { what: Text, slowdown: F64 }

// Returns the processor's time, so that other programs don't count.
fn nanoseconds<E>(work: fn() fails E) -> F64 {
  started = Process.read_clock(:thread)
  work()
  F64(Process.read_clock(:thread) - started)
}

// Fails if the work takes more than `max_slowdown` times as long as the yardstick, in every try.
pub fn expect_within<E>(what: Str, max_slowdown: F64, work: fn() fails E, yardstick: fn() fails E) {
  var slowdown = 0.0
  for _ in 0..tries {
    slowdown = nanoseconds(work) / nanoseconds(yardstick)
    Log.line("{what}: {slowdown.to_fixed(1)} times the time")
    if slowdown <= max_slowdown { return }
  }

  fail TooSlow { what, slowdown }
}
