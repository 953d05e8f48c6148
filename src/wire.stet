// The bytes that cross the line. A block is a start byte that gives its size, its number, that
// number's complement, its data and a checksum of the data.
must not panic

import crc

const short_start: u8 = 0x01  // SOH
const long_start: u8 = 0x02   // STX
pub const eot: u8 = 0x04      // ends a file
pub const ack: u8 = 0x06
const backspace: u8 = 0x08
pub const nak: u8 = 0x15          // asks for a block again, or for a transfer with 8-bit sums
pub const can: u8 = 0x18          // cancels, if there are two or more
pub const padding: u8 = 0x1a      // fills a file's last block
pub const crc_request: u8 = 0x43  // the letter C, which asks for a transfer with CRCs

pub const cancel: [u8; 8] = [can; 8]  // enough to outlast a lost byte or two

// Programs cancel with up to ten CANs, and as many backspaces to erase them from a terminal.
const max_cancel_size = 32

// Whether these bytes are a cancel and nothing else.
pub fn is_bare_cancel(bytes: [u8]) -> Bool {
  bytes.size <= max_cancel_size
    and bytes.starts_with([can, can])
    and bytes.all(byte => byte == can or byte == backspace)
}

pub const short_size = 128
pub const long_size = 1024
const prefix_size = 3

// The checksum that ends each block. A receiver chooses one by sending its invitation.
pub table Check | invitation: u8 | size: Size {
  crc           | crc_request    | 2
  sum           | nak            | 1
}

pub fn Check.other(self) -> Check {
  claim result != self

  if self is :crc { :sum } else { :crc }
}

pub fn frame_size(data_size: u16, check: Check) -> Size {
  prefix_size + Int(data_size) + check.size
}

pub type Payload = List<u8> where it.size == short_size or it.size == long_size
pub data Block { number: u8, data: Payload }

// Fills the smaller size of block that holds `data`. Returns none if neither does.
pub fn pad(data: [u8], filler: u8) -> Payload? {
  claim (result is none) == (data.size > 1024)
  claim if result is some(padded) {
    padded.starts_with(data)
      and padded.size == (if data.size <= 128 { 128 } else { 1024 })
      and every at in data.size..padded.size { padded[at] == filler }
  }

  if data.size > long_size { return none }
  var padded = copy data
  padded.grow_to(if data.size <= short_size { short_size } else { long_size }, filler)
  padded
}

const crc16 = crc.HighCrc.of(0x1021, 16)

fn checksum(data: [u8], check: Check) -> List<u8> {
  claim result.size == check.size

  match check {
    :crc => copy u16.wrap(crc16.update_raw(0, data)).be_bytes()[..]
    :sum => {
      var sum = u8(0)
      for byte in data { sum +%= byte }
      [sum]
    }
  }
}

pub fn encode(block: Block, check: Check) -> List<u8> {
  claim result
    == [if block.data.size == 128 { 0x01 } else { 0x02 }, block.number, 255 - block.number]
      + block.data
      + checksum(block.data, check)

  start = if block.data.size == short_size { short_start } else { long_start }
  var frame: List<u8> = [start, block.number, 255 - block.number]
  frame.extend(block.data)
  frame.extend(checksum(block.data, check))
  frame
}

// Returns the block that `frame` is, with nothing before or after it.
pub fn decode(frame: [u8], check: Check) -> Block? {
  // Nothing is taken for a block unless every byte of it is right.
  claim if result is some(block) { frame == encode(block, check) }

  [start, number, complement, ..] = frame else return none
  size = match start {
    wire.short_start => short_size
    wire.long_start => long_size
    else => return none
  }

  if frame.size != frame_size(u16(size), check) or complement != 255 - number { return none }
  data = frame[prefix_size..prefix_size + size]
  if frame[prefix_size + size..] != checksum(data, check) { return none }
  Block { number, data: copy data }
}

pub spec fn has_long_start(bytes: [u8]) -> Bool {
  any at in 0..bytes.size - 2 { bytes[at] == 0x02 and bytes[at + 2] == 255 - bytes[at + 1] }
}

// Returns whether a long block begins anywhere in `bytes`, going by its start and its number.
pub fn begins_long_block(bytes: [u8]) -> Bool {
  claim result == has_long_start(bytes)

  for at in 0..bytes.size - 2 {
    if bytes[at] == long_start and bytes[at + 2] == 255 - bytes[at + 1] { return true }
  }

  false
}

// A block reads back the same, whatever bytes its data has.
pub proof fn reads_back(block: Block, check: Check) {
  claim decode(encode(block, check), check) == block
}
