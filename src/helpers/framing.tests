// The bytes that an instrument sends and expects. They're written from the protocol's description,
// and use none of the server's code.

pub const eot = "\x04"
pub const ack = "\x06"
pub const nak = "\x15"
pub const cancel = "\x18\x18\x18\x18\x18\x18\x18\x18"

// How a receiver asks for a header or a file's first block.
pub fn invitation(has_crc: Bool) -> Str {
  if has_crc { "C" } else { nak }
}

fn crc_of(data: [u8]) -> Int {
  var crc = 0
  for byte in data {
    crc ^= Int(byte) << 8
    for _ in 0..8 {
      crc = if crc >= 0x8000 { (crc * 2) ^ 0x11021 } else { crc * 2 }
    }
  }

  crc
}

// The data is padded to the smaller size that holds it.
pub fn block(index: Int, data: [u8], has_crc: Bool = true, padding: u8 = 0x1a) -> List<u8> {
  var padded = copy data
  padded.grow_to(if data.size <= 128 { 128 } else { 1024 }, padding)
  var frame: List<u8> = [if padded.size == 128 { 1 } else { 2 }, u8.wrap(index), ~u8.wrap(index)]
  frame.extend(padded)
  if has_crc {
    frame.put_be16(u16(crc_of(padded)))
  } else {
    frame.push(u8.wrap(padded.sum(byte => Int(byte))))
  }

  frame
}

pub fn header(name: Str, length: Int, has_crc: Bool = true) -> List<u8> {
  block(0, "{name}\0{length}\0", has_crc, padding: 0)
}

pub fn last_header(has_crc: Bool = true) -> List<u8> { block(0, [], has_crc, padding: 0) }

pub type Filler = counting | zeros | cancels | ends

// Blocks of control bytes and of zeros are the easiest to misread.
pub fn filled(filler: Filler, size: Size) -> List<u8> {
  List.filled_by(size, at => match filler {
    :counting => u8(at % 251)
    :zeros => 0
    :cancels => 0x18
    :ends => 0x04
  })
}
