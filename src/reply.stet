// Works out what a receiver meant by a burst.
must only panic explicitly

import ./line { Burst }
import ./packet { Packet }
import ./wire { Check }

pub type Reply =
  | accepted(invitation: Check?)  // which follows the ACK of a header or of a file's end
  | request(Check)                // a NAK or a C, which asks for a batch or for a block again
  | cancel
  | garbled
  | silence

// Whether all that was heard from `start` on is two CANs, and up to 30 more CANs or backspaces.
spec fn is_only_cancel_from(heard: [u8], start: Int) -> Bool {
  2 <= heard.size - start <= 32
    and heard[start] == 0x18
    and heard[start + 1] == 0x18
    and every at in start..heard.size { heard[at] is 0x18 | 0x08 }
}

// `answering` is the packet that went last, or none if the receiver hasn't asked for any yet.
pub fn judge(burst: Burst, answering: read Packet?) -> Reply {
  spec heard = burst.whole
  spec has_cans = line.has_two_cans(heard)
  spec is_last_ack = answering is some(:end_of_batch) and heard.starts_with([0x06])
  spec is_plain_ack = heard == [0x06] or heard == [0x06, 0x15] or heard == [0x06, 'C']

  claim (result is :cancel)
    == (is_only_cancel_from(heard, if heard.starts_with([0x06]) { 1 } else { 0 })
      or (answering is not none and heard.starts_with([0x18, 0x18]))
      or (has_cans and (answering is some(:end_of_file) or is_last_ack)))

  claim if result is not :cancel {
    result == if is_last_ack { :accepted(none) } else { plain_meaning(burst.tail) }
  }

  // Nothing with two CANs in a row accepts a packet, and an ACK with text accepts none of a file.
  claim if has_cans { result is not :accepted(_) }
  claim if result is :accepted(_) and answering is not some(:end_of_batch) { is_plain_ack }

  if is_cancel(burst, answering) { return :cancel }

  // An instrument may print a message once its batch has ended.
  if answering is some(:end_of_batch) and begins_with_ack(burst) { return :accepted(none) }
  plain_meaning(burst.tail)
}

// This is all that cancels. An instrument may print a message as it does so, but noise can hold two
// CANs too. So they count amid text only where a missed cancel could confirm a file.
fn is_cancel(burst: Burst, answering: read Packet?) -> Bool {
  is_bare = wire.is_bare_cancel(burst.tail[if begins_with_ack(burst) { 1 } else { 0 }..])
  begins_with_cans = burst.head == [wire.can, wire.can]
  match answering {
    none => is_bare
    some(:header(_) | :block(_)) => is_bare or begins_with_cans
    some(:end_of_file) => burst.has_two_cans
    some(:end_of_batch) => begins_with_cans or (begins_with_ack(burst) and burst.has_two_cans)
  }
}

fn begins_with_ack(burst: Burst) -> Bool { burst.head.first() == wire.ack }

// Whether these bytes are a whole answer, so that there's no need to wait for more.
pub fn is_complete(bytes: [u8]) -> Bool { plain_meaning(bytes) is :accepted(_) | :request(_) }

// What the bytes mean if they aren't a cancel.
fn plain_meaning(bytes: [u8]) -> Reply {
  // An ACK among other bytes may be noise, so it accepts nothing.
  claim (result is :accepted(_))
    == (bytes == [0x06] or bytes == [0x06, 0x15] or bytes == [0x06, 'C'])

  match bytes {
    [] => :silence
    [wire.ack] => :accepted(none)
    [wire.ack, next] if is_request(next) => :accepted(requested(next))

    // An adapter may have saved up requests from before it connected. The latest one counts.
    _ if bytes.all(is_request) => :request(requested(bytes[bytes.size - 1]))
    else => :garbled
  }
}

fn is_request(byte: u8) -> Bool { byte == wire.nak or byte == wire.crc_request }

fn requested(byte: u8) -> Check {
  if byte == wire.nak { :sum } else { :crc }
}
