// Chooses the size of each block that the server sends.
//
// A block can't be made shorter while it's being repeated. The receiver may have the long one
// already, and would drop the short one as a repeat. So long blocks are only risked on a line that
// has been clean for a while.
must not panic

import ./wire { Check }

const clean_blocks_needed = 32

pub type Pace { pub readonly is_short_only: Bool, pub readonly clean_blocks: Size = 0 }
  where clean_blocks <= clean_blocks_needed

pub fn Pace.new(is_short_only: Bool) -> Pace { Pace { is_short_only } }

// Call this when a block has been accepted.
pub fn Pace.record(edit self, was_repeated: Bool) {
  claim @clean_blocks == if was_repeated { 0 } else { min(old @clean_blocks + 1, 32) }

  if was_repeated {
    @clean_blocks = 0
  } else if @clean_blocks < clean_blocks_needed {
    @clean_blocks += 1
  }
}

// An 8-bit sum is too weak for a long block, and receivers that ask for one seldom know them.
pub fn Pace.block_size(self, check: Check, bytes_left: Size) -> Size {
  claim result == 128 or result == 1024
  claim (result == 1024)
    == (not @is_short_only and @clean_blocks == 32 and check is :crc and bytes_left >= 1024)

  if @is_short_only { return wire.short_size }
  is_long = @clean_blocks == clean_blocks_needed and check is :crc and bytes_left >= wire.long_size
  if is_long { wire.long_size } else { wire.short_size }
}

test "blocks grow on a clean line, and drop back at a repeat" {
  var pace = Pace(is_short_only: false)
  for _ in 0..2 {
    for _ in 0..32 {
      expect pace.block_size(:crc, 5000) == 128
      pace.record(was_repeated: false)
    }

    expect pace.block_size(:crc, 5000) == 1024
    expect pace.block_size(:crc, 1023) == 128 and pace.block_size(:sum, 5000) == 128
    pace.record(was_repeated: true)
  }
}
