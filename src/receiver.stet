// Decides how to answer each message of one incoming file, from after its header to its end.
must only panic explicitly

import ./assembly { Assembly, Placement }
import ./header
import ./history { Failure, Fault }
import ./line
import ./message { Message }
import ./wire { Block, Check }

// The block that a file begins with, and the checksum that it had.
pub data Opening { first: Block, check: Check }

pub type Action =
  | store(List<u8>)    // add these bytes to the file, and acknowledge
  | publish(List<u8>)  // add these last bytes, deliver the file, and acknowledge
  | reply(List<u8>)
  | give_up(Failure)
  | abandon(next: Opening?)  // the sender has canceled, and may have begun a new batch

pub data Step { action: Action, fault: Fault? = none }

// A cancel stands from when it's heard until a block is acknowledged.
pub type Cancel =
  | last_word  // there has been only silence since
  | before_noise

pub type Receiver {
  pub readonly file: Assembly,
  pub readonly check: Check,
  pub readonly faults_in_a_row: Size = 0,    // with no good block between them
  repeats: Size = 0,                         // of the last block
  pub readonly cancel: Cancel? = none,       // if one stands
  pub readonly has_heard_end: Bool = false,  // since the last block
  pub readonly doubted: Block? = none,       // a block that counts if it comes again
} where faults_in_a_row < line.max_tries and repeats < line.max_tries

pub fn Receiver.new(take file: Assembly, check: Check) -> Receiver { Receiver { file, check } }

pub fn Receiver.hear(edit self, message: Message) -> Step {
  spec before = old @file
  spec due = (before.blocks + 1) % 256

  // What's stored and then published is the data of the blocks, cut to the declared length.
  claim @file.length == before.length
  claim match result.action {
    :store(bytes) => message is :block(block, _)
      and block.number == due
      and @file.received() == before.received() + block.data
      and @file.released() == before.released() + bytes
    :publish(bytes) => message is :end_of_file
      and before.received().size >= before.length
      and before.released() + bytes == before.received()[..before.length]
    :reply(_) | :give_up(_) | :abandon(_) =>
      @file.released() == before.released() and before.received().starts_with(@file.received())
  }

  // A file is never published if its long blocks overlap and a whole block lies past its length.
  spec has_both_marks = before.has_long_overlap and before.has_spare_block()
  claim if has_both_marks { result.action is not :publish(_) }

  // Any other file that has all arrived is published at its second end, unless it has enough bytes
  // over its length to hold part of a long block twice.
  claim if message is :end_of_file
      and not has_both_marks
      and 0 <= before.received().size - before.length < 896 {
    if old @has_heard_end { result.action is :publish(_) } else { @has_heard_end }
  }

  // A short block after garbage may be part of a long one's data. The first time that it's heard,
  // it changes the file only if a long block would be the last, so that a mistake leaves it short.
  spec is_in_doubt = message is :block(heard, garbage)
    and garbage > 0
    and heard.data.size == 128
    and old @doubted != heard
    and (heard.number != due or before.length - before.received().size > 1024)
  claim if is_in_doubt and message is :block(block, _) {
    @file.received() == before.received() and @doubted == block
  }

  claim if @doubted is some(block) and old @doubted != block {
    message is :block(heard, _) and heard == block
  }

  claim if result.action is :store(_) { @doubted is none }

  // The server has asked exactly when its last answer was a request, and not an ACK.
  claim if result.action is :reply(bytes) { @has_asked() == not bytes.has(0x06) }
  claim if result.action is :store(_) { not @has_asked() }

  // A block that could begin another file is never added to this one if it answers a request, or
  // follows a cancel.
  spec is_header_after_cancel = (old @cancel) is not none
    and message is :block(any_header, _)
    and header.begins_file(any_header)
  spec is_new_start = is_header_after_cancel
    or (message is :block(first, _) and header.begins_file(first) and (old self).has_asked())
  claim if is_new_start { result.action is not :store(_) }

  // Nor is it acknowledged as a repeat, or the next file's blocks would follow this one's.
  claim if is_header_after_cancel and before.blocks > 0 and result.action is :reply(bytes) {
    not bytes.has(0x06)
  }

  // A new batch begins with a header that comes by itself after a cancel, and in no other way. With
  // the same checksum, it mustn't be a block that this file could have there.
  spec begins_batch = (old @cancel) is not none and match message {
    :block(block, 0) => header.begins_file(block) and due != 0 and not before.is_repeat(block)
    :header_with_other_check(_) => true
    else => false
  }

  claim (result.action is :abandon(some(_))) == begins_batch
  claim if result.action is :abandon(some(next)) {
    (message == :block(next.first, 0) and next.check == @check)
      or (message == :header_with_other_check(next.first) and next.check != @check)
  }

  // Otherwise the block that's due is always taken. A repeat of the last one changes nothing.
  claim if message is :block(block, _)
      and block.number == due
      and not is_in_doubt
      and not is_new_start {
    before.received().size > 1 << 30 or (result.action is :store(_) and @file.was_last(block))
  }

  claim if message is :block(block, _) and before.was_last(block) {
    @file.received() == before.received() and @file.was_last(block)
  }

  // Only a block is acknowledged. It's for the caller to do that for an end, once it has published.
  claim if result.action is :reply(bytes) and bytes.has(0x06) { message is :block(_, _) }

  // A skipped block ends the file, and so does a header that could be its own block 256.
  claim if message is :block(block, 0)
      and not begins_batch
      and ((block.number != due and block.number != before.blocks % 256)
        or (is_new_start and due == 0)) {
    result.action is :give_up(:skipped_block)
  }

  // No control bytes cancel a transfer by themselves. Unless the sender begins a new batch, it has
  // to use up all its tries with no good block, and be silent at the last.
  claim result.action is not :give_up(:canceled)
  claim (result.action is :abandon(none))
    == ((old @cancel) is not none and message is :silence and old @faults_in_a_row == 9)

  // A cancel stands until a block is acknowledged, whatever else is heard.
  spec is_acknowledged =
    result.action is :store(_) or (result.action is :reply(sent) and sent.has(0x06))
  claim (@cancel is not none)
    == (message is :cancel or ((old @cancel) is not none and not is_acknowledged))
  claim (@cancel == :last_word)
    == (message is :cancel or (message is :silence and old @cancel == :last_word))

  // Whatever is left of a damaged block, it costs one of the ten tries and nothing more. So does
  // each silence after it, and a block that's stored gives them all back.
  claim if message is not :block(_, _) and not begins_batch and old @faults_in_a_row < 9 {
    result.action is not :give_up(_) | :abandon(_) and @file.received() == before.received()
  }

  claim @faults_in_a_row <= if result.action is :store(_) { 0 } else { old @faults_in_a_row + 1 }

  if @cancel is not none and message is not :silence { @cancel = :before_noise }

  foreign = @foreign_header(message)
  if foreign is some(:begins_batch(opening)) { return Step { action: :abandon(opening) } }

  match message {
    :block(block, garbage_before) =>
      @hear_block(block, is_alone: garbage_before == 0, is_foreign: foreign is not none)
    :end_of_file => @hear_end()
    :cancel => @hear_cancel()
    :garbage(_) | :header_with_other_check(_) => @ask_again(:damaged_block)
    :silence => @ask_again(:timeout)
  }
}

// A sender may hang up after its cancel, in place of falling silent.
pub fn Receiver.is_hang_up_a_cancel(self) -> Bool { @cancel == :last_word }

// Another file's header either begins a new batch, or counts as a block that's out of sequence.
type ForeignHeader = begins_batch(Opening) | out_of_sequence

// Returns none unless the message is taken for another file's header.
fn Receiver.foreign_header(self, message: Message) -> ForeignHeader? {
  has_canceled = @cancel is not none
  if has_canceled and message is :header_with_other_check(first) {
    return :begins_batch(Opening { first, check: @check.other() })
  }

  :block(first, garbage_before) = message else return none
  if not header.begins_file(first) { return none }

  // When the numbers wrap around, a header has the one that's due.
  is_due = @file.is_next(first)
  if has_canceled and garbage_before == 0 and not is_due and not @file.is_repeat(first) {
    return :begins_batch(Opening { first, check: @check })
  }

  // A sender that has left this file takes a request for an invitation, and answers with a header.
  // After a cancel a header is likely enough that it isn't taken for a repeat of block 256 either.
  if (is_due and @has_asked()) or (has_canceled and @file.blocks > 0) { return :out_of_sequence }
  none
}

fn Receiver.has_asked(self) -> Bool { @faults_in_a_row > 0 or @has_heard_end }

// A block that has lost nearly all its bytes can look like a cancel, and the silence after it may
// only mean that the NAK was lost. So a cancel is an error like any other, until the sender shows
// that it has left the file.
fn Receiver.hear_cancel(edit self) -> Step {
  @cancel = :last_word
  @has_heard_end = false  // Otherwise one byte of noise could publish a canceled file.
  @ask_again(:cancel_heard)
}

// A long block that has lost both its ends looks like garbage, and may end with a short block that
// was in its data. To take that one would drop 896 bytes, which later padding could make up for.
fn Receiver.could_be_misled_by(self, block: Block) -> Bool {
  block.data.size == wire.short_size
    and (not @file.is_next(block) or @file.missing() > wire.long_size)
}

fn Receiver.hear_block(edit self, block: Block, is_alone: Bool, is_foreign: Bool) -> Step {
  if not is_alone and @could_be_misled_by(block) and @doubted != block {
    @doubted = block
    return @ask_again(:damaged_block)
  }

  placement: Placement = if is_foreign { :out_of_sequence } else { @file.add(block) }
  match placement {
    :next(bytes) => {
      @faults_in_a_row = 0
      @repeats = 0
      @doubted = none
      @cancel = none
      @has_heard_end = false
      Step { action: :store(bytes), fault: if is_alone { none } else { :garbage_before_block } }
    }
    :repeat => @hear_repeat()

    // After garbage, it may be just a part of another block's data. A real one will come again.
    :out_of_sequence if not is_alone => @ask_again(:damaged_block)
    :out_of_sequence => Step { action: :give_up(:skipped_block) }
    :too_large => Step { action: :give_up(:too_large) }
  }
}

// The sender goes on to the next block after this, which gets all of its own tries.
fn Receiver.hear_repeat(edit self) -> Step {
  fault = Fault.repeated_block
  if @repeats + 1 == line.max_tries { return Step { action: :give_up(:too_many_errors), fault } }
  @repeats += 1
  @faults_in_a_row = 0
  @cancel = none
  @has_heard_end = false

  // A sender that repeats the header has missed the invitation after it too.
  reply: List<u8> = if @file.blocks == 0 { [wire.ack, @check.invitation] } else { [wire.ack] }
  Step { action: :reply(reply), fault }
}

// The end of a file has no checksum, so the sender is asked to say it twice.
fn Receiver.hear_end(edit self) -> Step {
  rest = @file.finish() else return @ask_again(:early_end)
  if @file.seems_doubled() { return @ask_again(:late_end) }
  if @has_heard_end { return Step { action: :publish(rest) } }
  @has_heard_end = true
  Step { action: :reply([wire.nak]) }
}

fn Receiver.ask_again(edit self, fault: Fault) -> Step {
  if @faults_in_a_row + 1 == line.max_tries {
    failure: Failure = match fault {
      :early_end => :ended_early
      :late_end => :doubled_data
      :timeout if @cancel is not none => return Step { action: :abandon(none), fault }
      else => :too_many_errors
    }

    return Step { action: :give_up(failure), fault }
  }

  @faults_in_a_row += 1

  // Before the first block, the sender may still be waiting for its invitation.
  Step { action: :reply([if @file.blocks == 0 { @check.invitation } else { wire.nak }]), fault }
}
