// Listens to a connection as one would to a serial line. The other end says one thing and then
// waits for an answer, so it's silence that marks where a message ends.
import tasks
import server/listener { Connection }
import ./wire

// A line that has been silent for this long has finished what it was saying.
pub const quiet_gap = 1s

// How often to try one thing before giving up.
pub const max_tries = 10

// A line that never falls silent is interrupted after this long. A long block at 300 baud takes
// 35 seconds.
const max_burst_time = 60s

// This is well over the size of a block, so the tail of a longer burst never looks like a block
// that came alone.
const kept_size = 2048

pub spec fn has_two_cans(bytes: [u8]) -> Bool {
  any at in 1..bytes.size { bytes[at - 1] == 0x18 and bytes[at] == 0x18 }
}

proof fn two_cans_in_join(first: [u8], second: [u8]) {
  claim has_two_cans(first + second)
    == (has_two_cans(first)
      or second.contains([0x18, 0x18])
      or (first.last() == 0x18 and second.first() == 0x18))

  prove every at in 1..second.size {
    appears_at(second, [0x18, 0x18], at - 1) == (second[at - 1] == 0x18 and second[at] == 0x18)
  }
}

// The bytes between two silences. There may be any number, so it keeps only what can matter.
pub type Burst {
  pub readonly head: List<u8> = [],  // the first two
  pub readonly tail: List<u8> = [],  // the last ones
  pub readonly size: Size = 0,
  pub readonly has_two_cans: Bool = false,  // in a row, anywhere
  pub readonly whole: ProofOnly<List<u8>> = proof_only([]),
}
  claim @size == @whole.size
  claim @head == @whole[..min(@size, 2)] and @tail == @whole[max(@size - kept_size, 0)..]
  claim @has_two_cans == has_two_cans(@whole)

pub fn Burst.new() -> Burst { Burst {} }

pub fn Burst.add(edit self, chunk: [u8]) {
  claim @whole == old @whole + chunk

  is_split = @tail.last() == wire.can and chunk.first() == wire.can
  if is_split or chunk.contains([wire.can, wire.can]) { @has_two_cans = true }
  proof two_cans_in_join(@whole, chunk)
  @whole = proof_only(@whole + chunk)
  @size += chunk.size
  @head.extend(chunk.first_items(2 - @head.size))
  @tail.extend(chunk)
  if @tail.size > kept_size { @tail.remove_range(0, @tail.size - kept_size) }
}

// Returns the next burst, which is empty if none begins within `timeout`. Given the bytes so far,
// `gap_after` says how long a silence has to follow them to end it. It also ends once
// `is_interrupted`, which is asked again whenever `wake` is woken.
pub fn listen(
  edit connection: Connection,
  timeout: Duration,
  gap_after: fn([u8]) -> Duration,
  wake: tasks.Notify = never_woken,
  is_interrupted: concurrent nonblocking fn() -> Bool = never_interrupted,
) -> Burst {
  var burst = Burst()
  if not has_input_within(edit connection, timeout, wake, is_interrupted) { return burst }

  cutoff = Clock.monotonic() + max_burst_time
  var longest_pause = 0s
  loop {
    burst.add(connection.read_some(kept_size))

    // A burst that trickles in may only look complete, as the start of a damaged long block can
    // look like a short one. So the silence after it has to be longer than those within it.
    gap = max(gap_after(burst.tail), min(longest_pause * 2, quiet_gap))
    now = Clock.monotonic()
    if gap == 0s or now >= cutoff { return burst }

    // What was said before a hang-up still counts. The next call reports the hang-up.
    has_more = has_input_within(edit connection, gap, wake, is_interrupted) catch :closed { false }
    if not has_more { return burst }
    longest_pause = max(longest_pause, Clock.monotonic() - now)
  }
}

fn has_input_within(
  edit connection: Connection,
  timeout: Duration,
  wake: tasks.Notify,
  is_interrupted: concurrent nonblocking fn() -> Bool,
) -> Bool {
  not is_interrupted() and connection.wait_for_input_or(wake, timeout, is_interrupted) is :input
}

pub const never_woken = tasks.Notify.new()

pub fn never_interrupted() -> Bool { false }

// Sends at once, since the other end is waiting.
pub fn say(edit connection: Connection, bytes: [u8]) {
  connection.send(bytes)
  connection.flush()
}
