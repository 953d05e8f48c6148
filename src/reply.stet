// Works out what a receiver meant by a burst.
must only panic explicitly

import ./line { Burst }
import ./message
import ./wire { Check }

pub type Reply =
  | accepted(invitation: Check?)  // which follows the ACK of a header or of a file's end
  | request(Check)                // a NAK or a C, which asks for a batch or for a block again
  | cancel
  | garbled
  | silence

fn is_request(byte: u8) -> Bool { byte == wire.nak or byte == wire.crc_request }

fn requested(byte: u8) -> Check {
  if byte == wire.nak { :sum } else { :crc }
}

// What the bytes mean by themselves, as when nothing has been sent yet.
pub fn interpret(bytes: [u8]) -> Reply {
  // An ACK among other bytes may be noise, so it accepts nothing.
  claim (result is :accepted(_))
    == (bytes == [0x06] or bytes == [0x06, 0x15] or bytes == [0x06, 'C'])

  match bytes {
    [] => :silence
    [wire.ack] => :accepted(none)
    [wire.ack, next] if is_request(next) => :accepted(requested(next))

    // An adapter may have saved up requests from before it connected. The latest one counts.
    _ if bytes.all(is_request) => :request(requested(bytes[bytes.size - 1]))
    _ if message.is_cancel(bytes[if bytes[0] == wire.ack { 1 } else { 0 }..]) => :cancel
    else => :garbled
  }
}

// The kind of packet that a reply answers.
pub type Prompt = block | end_of_file | end_of_batch

// What a burst means as the answer to a packet. An instrument may print a message as it cancels, or
// once its batch has ended.
pub fn judge(burst: Burst, prompt: Prompt) -> Reply {
  spec has_cans = line.has_two_cans(burst.whole)
  spec is_last_ack = prompt is :end_of_batch and burst.whole.starts_with([0x06])
  spec is_cancel =
    burst.whole.starts_with([0x18, 0x18]) or (has_cans and (prompt is :end_of_file or is_last_ack))
  claim result
    == if is_cancel {
      :cancel
    } else if is_last_ack {
      :accepted(none)
    } else {
      interpret(burst.tail)
    }

  // Nothing with two CANs in a row accepts a packet, and an ACK with text accepts none of a file.
  claim if has_cans { result is not :accepted(_) }
  claim if result is :accepted(_) and prompt is not :end_of_batch {
    burst.whole == [0x06] or burst.whole == [0x06, 0x15] or burst.whole == [0x06, 'C']
  }

  if burst.head == [wire.can, wire.can] { return :cancel }
  begins_with_ack = burst.head.first() == wire.ack
  match prompt {
    :end_of_file if burst.has_two_cans => :cancel
    :end_of_batch if begins_with_ack and burst.has_two_cans => :cancel
    :end_of_batch if begins_with_ack => :accepted(none)
    else => interpret(burst.tail)
  }
}

test interpret {
  ""             => :silence
  "\x06"         => :accepted(none)
  "\x06C"        => :accepted(:crc)
  "\x06\x15"     => :accepted(:sum)
  "\x15"         => :request(:sum)
  "CCC"          => :request(:crc)
  "CCC\x15"      => :request(:sum)
  "\x18\x18"     => :cancel
  "\x06\x18\x18" => :cancel
  "\x18"         => :garbled
  "\x06\x06"     => :garbled
  "\x07"         => :garbled
  "x\x06"        => :garbled
  "x\x18\x18"    => :garbled
}
