// Listens to a connection as one would to a serial line. The other end says one thing and then
// waits for an answer, so it's silence that marks where a message ends.
import tasks
import server/listener { Connection }

// A line that has been silent for this long has finished what it was saying.
pub const quiet_gap = 1s

// How often to try one thing before giving up.
pub const max_tries = 10

// A line that never falls silent is interrupted after this long. A long block at 300 baud takes
// 35 seconds.
const max_burst_time = 60s

// Only the end of a burst can matter. This is well over the size of a block, so what's kept of a
// longer burst never looks like a block that came alone.
const kept_size = 2048

// The bytes between two silences. `size` counts all of them, and `tail` is the last ones.
pub data Burst { tail: List<u8> = [], size: Size = 0 } where tail.size <= size

// Returns the next burst, which is empty if none begins within `timeout`. Given the bytes so far,
// `gap_after` says how long a silence has to follow them to end it. It also ends once
// `is_interrupted`, which is asked again whenever `wake` is woken.
pub fn listen(
  edit connection: Connection,
  timeout: Duration,
  gap_after: fn([u8]) -> Duration,
  wake: tasks.Notify = never_woken,
  is_interrupted: concurrent nonblocking fn() -> Bool = never_interrupted,
) -> Burst {
  var burst = Burst {}
  if not has_input_within(edit connection, timeout, wake, is_interrupted) { return burst }

  cutoff = Clock.monotonic() + max_burst_time
  var longest_pause = 0s
  loop {
    chunk = connection.read_some(kept_size)
    burst.size += chunk.size
    burst.tail.extend(chunk)
    if burst.tail.size > kept_size { burst.tail.remove_range(0, burst.tail.size - kept_size) }

    // A burst that trickles in may only look complete, as the start of a damaged long block can
    // look like a short one. So the silence after it has to be longer than those within it.
    gap = max(gap_after(burst.tail), min(longest_pause * 2, quiet_gap))
    now = Clock.monotonic()
    if gap == 0s or now >= cutoff { return burst }

    // What was said before a hang-up still counts. The next call reports the hang-up.
    has_more = has_input_within(edit connection, gap, wake, is_interrupted) catch :closed { false }
    if not has_more { return burst }
    longest_pause = max(longest_pause, Clock.monotonic() - now)
  }
}

fn has_input_within(
  edit connection: Connection,
  timeout: Duration,
  wake: tasks.Notify,
  is_interrupted: concurrent nonblocking fn() -> Bool,
) -> Bool {
  not is_interrupted() and connection.wait_for_input_or(wake, timeout, is_interrupted) is :input
}

pub const never_woken = tasks.Notify.new()

pub fn never_interrupted() -> Bool { false }

// Sends at once, since the other end is waiting.
pub fn say(edit connection: Connection, bytes: [u8]) {
  connection.send(bytes)
  connection.flush()
}
