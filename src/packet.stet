// What the server sends, and then waits to have accepted.
import ./wire { Block, Check, Payload }

pub type Packet =
  | header(Payload)  // a file's name and length
  | block(Block)     // a part of its data
  | end_of_file
  | end_of_batch  // the empty header

fn empty_header() -> Block {
  Block { number: 0, data: List.filled(wire.short_size, u8(0)) }
}

pub fn Packet.frame(self, check: Check) -> List<u8> {
  claim match self {
    :header(data) => wire.decode(result, check) == Block { number: 0, data }
    :block(block) => wire.decode(result, check) == block
    :end_of_file => result == [0x04]
    :end_of_batch => wire.decode(result, check) == empty_header()
  }

  match self {
    :header(data) => wire.encode(Block { number: 0, data }, check)
    :block(block) => wire.encode(block, check)
    :end_of_file => [wire.eot]
    :end_of_batch => wire.encode(empty_header(), check)
  }
}
