// Works out what a sender meant by a burst.
//
// A sender waits after each block, so a real block is the last thing in its burst, and a real
// control byte is the only thing in its. Nothing is looked for in the middle of a burst. That may
// be the data of a damaged block, which can hold control bytes and even whole blocks.
must only panic explicitly

import ./header
import ./line { Burst }
import ./wire { Block, Check }

pub type Message =
  | block(block: Block, garbage_before: Size)
  | header_with_other_check(Block)  // by itself
  | end_of_file
  | cancel
  | garbage(size: Size)
  | silence

fn block_at_end(bytes: [u8], data_size: u16, check: Check) -> Block? {
  size = wire.frame_size(data_size, check)
  if size > bytes.size { return none }
  wire.decode(bytes[bytes.size - size..], check)
}

pub fn interpret(burst: Burst, check: Check) -> Message {
  // A block is heard only if the burst ends with all of it, undamaged.
  claim if result is :block(block, _) { burst.tail.ends_with(wire.encode(block, check)) }

  // A short block isn't heard after the start of a long one, whose data it may be.
  claim if result is :block(block, _) and block.data.size == 128 {
    not wire.has_long_start(burst.tail[..burst.tail.size - wire.frame_size(128, check)])
  }

  // Only a block that's the whole burst is said to have come alone.
  claim if result is :block(block, 0) { burst.tail == wire.encode(block, check) }
  claim if result is :header_with_other_check(block) {
    burst.tail == wire.encode(block, check.other()) and header.begins_file(block)
  }

  // Control bytes count only by themselves, so not if even one other byte came with them.
  claim (result is :end_of_file) == (burst.tail == [0x04])
  claim if result is :cancel {
    2 <= burst.tail.size <= 32 and every byte in burst.tail { byte == 0x18 or byte == 0x08 }
  }

  if burst.tail.is_empty() { return :silence }
  if burst.tail == [wire.eot] { return :end_of_file }
  if wire.is_bare_cancel(burst.tail) { return :cancel }

  // A sender that starts a new batch may choose the other checksum.
  if wire.decode(burst.tail, check.other()) is some(first) and header.begins_file(first) {
    return :header_with_other_check(first)
  }

  block = block_at_end(burst.tail, wire.long_size, check)
    else block_at_end(burst.tail, wire.short_size, check)
    else return :garbage(burst.size)
  size = wire.frame_size(u16(block.data.size), check)
  before = burst.tail[..burst.tail.size - size]
  if block.data.size == wire.short_size and wire.begins_long_block(before) {
    return :garbage(burst.size)
  }

  :block(block, burst.size - size)
}

// A block that arrives whole is heard as that block, whatever control bytes its data has.
pub proof fn data_is_never_a_command(burst: Burst, block: Block, check: Check) {
  require burst.tail == wire.encode(block, check)

  claim interpret(burst, check) is :block(heard, _) and heard == block
}

// A header that arrives by itself is heard even if it has the other checksum.
pub proof fn either_check_shows_a_header(burst: Burst, block: Block, check: Check) {
  require burst.tail == wire.encode(block, check.other()) and header.begins_file(block)

  claim interpret(burst, check) == :header_with_other_check(block)
}

// A block is still found when any amount of garbage comes before it, unless it's a short one and a
// long one begins in that garbage.
pub proof fn garbage_hides_no_block(burst: Burst, block: Block, check: Check) {
  require burst.tail.ends_with(wire.encode(block, check))
  require block.data.size == 1024
    or not wire.has_long_start(burst.tail[..burst.tail.size - wire.frame_size(128, check)])

  claim interpret(burst, check) is :block(_, _)
}
