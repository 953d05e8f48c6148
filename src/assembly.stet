// Puts a file together from its blocks, and hands its bytes out to be written.
//
// The latest block is held back until the next one comes. If its reply is lost, a sender that
// drops to short blocks may repeat only its first 128 bytes, and go on from there.
must not panic

import ./wire { Block, Payload }

pub const max_file_size = 1 << 30

// The part of a long block that its short repeat leaves out.
const overlap_size = wire.long_size - wire.short_size

pub type FileSize = Int where 0 <= it <= max_file_size

// How a block relates to those before it. A `next` block releases the bytes of the one before.
pub type Placement = next(released: List<u8>) | repeat | out_of_sequence | too_large

pub type Assembly {
  pub readonly length: FileSize,
  pub readonly blocks: Size = 0,  // the number of data blocks taken, which doesn't wrap around
  header: Payload,
  held: List<u8> = [],
  held_at: Size = 0,
  has_short_overlap: Bool = false,  // whether a short block has followed one that it `overlaps`
  pub readonly has_long_overlap: Bool = false,  // and whether a long one has
  before_held: ProofOnly<List<u8>> = proof_only([]),
}
  claim @before_held.size == @held_at
  claim @held.size <= wire.long_size and @blocks <= @held_at + min(@held.size, 1)
  claim @held_at <= max_file_size

// The data of all the blocks that have been taken, with its padding.
pub spec fn Assembly.received(self) -> [u8] { @before_held + @held }

// All the bytes that have been released.
pub spec fn Assembly.released(self) -> [u8] { @before_held[..min(@held_at, @length)] }

pub spec fn Assembly.last_size(self) -> Int { @held.size }

// Whether a whole block lies past the declared length.
pub spec fn Assembly.has_spare_block(self) -> Bool { @received().size - @last_size() >= @length }

pub spec fn Assembly.was_last(self, block: Block) -> Bool {
  @blocks > 0 and block.number == @blocks % 256 and block.data == @held
}

pub fn Assembly.new(header: Payload, length: FileSize) -> Assembly {
  claim result.received().size == 0 and result.released().size == 0
  claim result.length == length and result.blocks == 0 and not result.has_long_overlap

  Assembly { length, header }
}

fn Assembly.trimmed_held(self) -> [u8] { @held.first_items(max(@length - @held_at, 0)) }

// The number alone doesn't show a repeat, since a sender that skipped 255 blocks has it too.
pub fn Assembly.is_repeat(self, block: Block) -> Bool {
  block.number == @blocks % 256
    and if @blocks == 0 { block.data == @header } else { @held.starts_with(block.data) }
}

// A sender may take a long block's ACK for that of a short repeat which the server never heard. Its
// next block then begins at the long one's byte 128.
fn Assembly.overlaps(self, block: Block) -> Bool {
  @held.size == wire.long_size
    and @held[wire.short_size..].starts_with(block.data.first_items(overlap_size))
}

// Whether the end of a long block seems to be in the file twice. A file's own data can look like an
// overlap, and padding can be as long as one, so it takes both. A sender of long blocks often pads
// with 896 bytes or more, so there it takes a whole block.
pub fn Assembly.seems_doubled(self) -> Bool {
  claim if @has_long_overlap and @has_spare_block() {
    result
  } else {
    not result or @received().size >= @length + 896
  }

  (@has_short_overlap and @held_at + @held.size - @length >= overlap_size)
    or (@has_long_overlap and @held_at >= @length)
}

pub fn Assembly.is_next(self, block: Block) -> Bool { block.number == (@blocks + 1) % 256 }

// Returns how much of the declared length has yet to arrive.
pub fn Assembly.missing(self) -> Size {
  claim result == max(@length - @received().size, 0)

  max(@length - @held_at - @held.size, 0)
}

// However often the numbers have wrapped around, no block within 255 places of the one that's due
// is taken for it. `index` is the block's true place in the file.
pub proof fn wrapping_confuses_nothing(assembly: Assembly, block: Block, index: Size) {
  require block.number == index % 256
  require -255 <= index - (assembly.blocks + 1) <= 255

  claim assembly.is_next(block) == (index == assembly.blocks + 1)
}

pub fn Assembly.add(edit self, block: Block) -> Placement {
  claim @length == old @length

  // Only the next block adds anything, and it adds exactly its data.
  claim (result is :next(_) | :too_large) == (block.number == (old @blocks + 1) % 256)
  claim if result is :too_large { (old self).received().size > 1 << 30 }
  claim if result is :next(bytes) {
    @blocks == old @blocks + 1
      and @received() == (old self).received() + block.data
      and @released() == (old self).released() + bytes
  } else {
    @blocks == old @blocks
      and (old self).received().starts_with(@received())
      and @released() == (old self).released()
  }

  // After a repeat, the file ends where the sender believes that it does.
  claim if result is :repeat {
    block.number == @blocks % 256 and (@blocks == 0 or @received().ends_with(block.data))
  }

  // A block that was just taken changes nothing if it comes again, however often.
  claim if result is :next(_) { @was_last(block) }
  claim if (old self).was_last(block) {
    result is :repeat and @received() == (old self).received() and @was_last(block)
  }

  // It's never forgotten that a long block began with the last 896 bytes of a long one before it.
  spec is_long_overlap = (old self).last_size() == 1024
    and block.data.size == 1024
    and (old self).received().ends_with(block.data[..896])
  claim @has_long_overlap == (old @has_long_overlap or (result is :next(_) and is_long_overlap))

  if @is_repeat(block) {
    @held.truncate(block.data.size)
    return :repeat
  }

  if not @is_next(block) { return :out_of_sequence }
  if @held_at + @held.size > max_file_size { return :too_large }

  if @overlaps(block) {
    if block.data.size == wire.long_size {
      @has_long_overlap = true
    } else if @missing() > 0 {
      @has_short_overlap = true
    }
  }

  released = copy @trimmed_held()
  @before_held = proof_only(@before_held + @held)
  @held_at += @held.size
  @held = block.data
  @blocks += 1
  :next(released)
}

// Returns the last of the file's bytes, or none if it hasn't all arrived.
pub fn Assembly.finish(self) -> List<u8>? {
  claim (result is none) == (@received().size < @length)
  claim if result is some(rest) { @released() + rest == @received()[..@length] }

  if @missing() > 0 { return none }
  copy @trimmed_held()
}
