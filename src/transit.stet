// Works out how long the serial line may take to carry what the server sends. An adapter takes a
// packet at once, and then passes it on at the line's speed, behind any that it already has.
must only panic explicitly

import ./wire

// A short block takes 13.3 seconds at 110 baud with two stop bits.
const slowest_short_block = 15s

// `quickest` is the least time that any block has taken from its first copy to its ACK. The line
// can't need more than that for a short block.
pub type Speed { pub readonly quickest: Duration? = none }

pub fn Speed.new() -> Speed { Speed {} }

pub fn Speed.record(edit self, block_took: Duration) {
  claim @quickest == min(block_took, (old @quickest) else 15s)

  @quickest = min(block_took, @quickest else slowest_short_block)
}

// Returns the longest that the line may take to carry a packet of `size` bytes, and its reply.
pub fn Speed.crossing(self, size: Size) -> Duration {
  claim if 1 <= size <= 133 { result == (@quickest else 15s) }
  claim if 1028 <= size <= 1029 { result == (@quickest else 15s) * 8 }

  (@quickest else slowest_short_block) * size.ceil_div(wire.frame_size(wire.short_size, :crc))
}

// When the last of the copies that were sent at these times is answered, on a line that carries one
// at a time.
pub spec fn answered_at(sent: [MonotonicTime], each_takes: Duration) -> MonotonicTime {
  latest = sent.last() else return MonotonicTime.distant_past()
  max(answered_at(sent[..sent.size - 1], each_takes), latest) + each_takes
}

// Returns a time by which every copy has been answered, if none takes longer than `crossing`.
pub fn last_reply_by(sent: [MonotonicTime], crossing: Duration) -> MonotonicTime {
  claim every real: Duration {
    if real <= crossing { answered_at(sent, real) <= result }
  }

  claim result == answered_at(sent, crossing)

  var free_at = MonotonicTime.distant_past()
  for sent_at in sent { free_at = max(free_at, sent_at) + crossing }

  free_at
}

test "a copy waits for those before it, unless they've crossed already" {
  start = Clock.monotonic()
  expect last_reply_by([start, start + 1s, start + 2s], 17s) == start + 51s
  expect last_reply_by([start, start + 20s], 17s) == start + 37s
}
