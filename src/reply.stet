// Works out what a receiver meant by a burst.
must only panic explicitly

import ./message
import ./wire { Check }

pub type Reply =
  | accepted(invitation: Check?)  // which follows the ACK of a header or of a file's end
  | request(Check)                // a NAK or a C, which asks for a batch or for a block again
  | cancel
  | garbled
  | silence

fn is_request(byte: u8) -> Bool { byte == wire.nak or byte == wire.crc_request }

fn requested(byte: u8) -> Check {
  if byte == wire.nak { :sum } else { :crc }
}

pub fn interpret(bytes: [u8]) -> Reply {
  // An ACK among other bytes may be noise, so it accepts nothing.
  claim (result is :accepted(_))
    == (bytes == [0x06] or bytes == [0x06, 0x15] or bytes == [0x06, 'C'])

  match bytes {
    [] => :silence
    [wire.ack] => :accepted(none)
    [wire.ack, next] if is_request(next) => :accepted(requested(next))

    // An adapter may have saved up requests from before it connected. The latest one counts.
    _ if bytes.all(is_request) => :request(requested(bytes[bytes.size - 1]))
    _ if message.is_cancel(bytes[if bytes[0] == wire.ack { 1 } else { 0 }..]) => :cancel
    else => :garbled
  }
}

test interpret {
  ""             => :silence
  "\x06"         => :accepted(none)
  "\x06C"        => :accepted(:crc)
  "\x06\x15"     => :accepted(:sum)
  "\x15"         => :request(:sum)
  "CCC"          => :request(:crc)
  "CCC\x15"      => :request(:sum)
  "\x18\x18"     => :cancel
  "\x06\x18\x18" => :cancel
  "\x18"         => :garbled
  "\x06\x06"     => :garbled
  "\x07"         => :garbled
  "x\x06"        => :garbled
  "x\x18\x18"    => :garbled
}
