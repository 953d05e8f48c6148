// Decides how to answer each message of one incoming file, from after its header to its end.
part receiver_rules

must only panic explicitly

import ./assembly { Assembly, Placement }
import ./header
import ./history { Failure, Fault }
import ./line
import ./message { Message }
import ./wire { Block, Check }

// The block that a file begins with, and the checksum that it had.
pub data Opening { first: Block, check: Check }

pub type Action =
  | store(List<u8>)    // add these bytes to the file, and acknowledge
  | publish(List<u8>)  // add these last bytes, deliver the file, and acknowledge
  | reply(List<u8>)
  | give_up(Failure)
  | abandon(next: Opening?)  // the sender has canceled, and may have begun a new batch

pub data Step { action: Action, fault: Fault? = none }

// A cancel stands from when it's heard until a block is acknowledged.
pub type Cancel =
  | last_word  // there has been only silence since
  | before_noise

pub type Receiver {
  pub readonly file: Assembly,
  pub readonly check: Check,
  pub readonly faults_in_a_row: Size = 0,    // with no good block between them
  repeats: Size = 0,                         // of the last block
  pub readonly cancel: Cancel? = none,       // if one stands
  pub readonly has_heard_end: Bool = false,  // since the last block
  pub readonly doubted: Block? = none,       // a block that counts if it comes again
} where faults_in_a_row < line.max_tries and repeats < line.max_tries

pub fn Receiver.new(take file: Assembly, check: Check) -> Receiver { Receiver { file, check } }

// receiver_rules.stet has the rest of its claims.
pub fn Receiver.hear(edit self, message: Message) -> Step {
  spec before = old @file

  // What's stored and then published is the data of the blocks, cut to the declared length.
  claim @file.length == before.length
  claim match result.action {
    :store(bytes) => message is :block(block, _)
      and block.number == (before.blocks + 1) % 256
      and @file.received() == before.received() + block.data
      and @file.released() == before.released() + bytes
    :publish(bytes) => message is :end_of_file
      and before.received().size >= before.length
      and before.released() + bytes == before.received()[..before.length]
    :reply(_) | :give_up(_) | :abandon(_) =>
      @file.released() == before.released() and before.received().starts_with(@file.received())
  }

  // Only a block is acknowledged. It's for the caller to do that for an end, once it has published.
  claim if result.action is :reply(bytes) and bytes.has(0x06) { message is :block(_, _) }

  if @cancel is not none and message is not :silence { @cancel = :before_noise }

  foreign = @foreign_header(message)
  if foreign is some(:begins_batch(opening)) { return Step { action: :abandon(opening) } }

  match message {
    :block(block, garbage_before) =>
      @hear_block(block, is_alone: garbage_before == 0, is_foreign: foreign is not none)
    :end_of_file => @hear_end()
    :cancel => @hear_cancel()
    :garbage(_) | :header_with_other_check(_) => @ask_again(:damaged_block)
    :silence => @ask_again(:timeout)
  }
}

// A sender may hang up after its cancel, in place of falling silent.
pub fn Receiver.is_hang_up_a_cancel(self) -> Bool { @cancel == :last_word }

// Another file's header either begins a new batch, or counts as a block that's out of sequence.
type ForeignHeader = begins_batch(Opening) | out_of_sequence

// Returns none unless the message is taken for another file's header.
fn Receiver.foreign_header(self, message: Message) -> ForeignHeader? {
  has_canceled = @cancel is not none
  if has_canceled and message is :header_with_other_check(first) {
    return :begins_batch(Opening { first, check: @check.other() })
  }

  :block(first, garbage_before) = message else return none
  if not header.begins_file(first) { return none }

  // When the numbers wrap around, a header has the one that's due.
  is_due = @file.is_next(first)
  if has_canceled and garbage_before == 0 and not is_due and not @file.is_repeat(first) {
    return :begins_batch(Opening { first, check: @check })
  }

  // A sender that has left this file takes a request for an invitation, and answers with a header.
  // After a cancel a header is likely enough that it isn't taken for a repeat of block 256 either.
  if (is_due and @has_asked()) or (has_canceled and @file.blocks > 0) { return :out_of_sequence }
  none
}

fn Receiver.has_asked(self) -> Bool { @faults_in_a_row > 0 or @has_heard_end }

// A block that has lost nearly all its bytes can look like a cancel, and the silence after it may
// only mean that the NAK was lost. So a cancel is an error like any other, until the sender shows
// that it has left the file.
fn Receiver.hear_cancel(edit self) -> Step {
  @cancel = :last_word
  @has_heard_end = false  // Otherwise one byte of noise could publish a canceled file.
  @ask_again(:cancel_heard)
}

// A long block that has lost both its ends looks like garbage, and may end with a short block that
// was in its data. To take that one would drop 896 bytes, which later padding could make up for.
fn Receiver.could_be_misled_by(self, block: Block) -> Bool {
  block.data.size == wire.short_size
    and (not @file.is_next(block) or @file.missing() > wire.long_size)
}

fn Receiver.hear_block(edit self, block: Block, is_alone: Bool, is_foreign: Bool) -> Step {
  if not is_alone and @could_be_misled_by(block) and @doubted != block {
    @doubted = block
    return @ask_again(:damaged_block)
  }

  placement: Placement = if is_foreign { :out_of_sequence } else { @file.add(block) }
  match placement {
    :next(bytes) => {
      @faults_in_a_row = 0
      @repeats = 0
      @doubted = none
      @cancel = none
      @has_heard_end = false
      Step { action: :store(bytes), fault: if is_alone { none } else { :garbage_before_block } }
    }
    :repeat => @hear_repeat()

    // After garbage, it may be just a part of another block's data. A real one will come again.
    :out_of_sequence if not is_alone => @ask_again(:damaged_block)
    :out_of_sequence => Step { action: :give_up(:skipped_block) }
    :too_large => Step { action: :give_up(:too_large) }
  }
}

// The sender goes on to the next block after this, which gets all of its own tries.
fn Receiver.hear_repeat(edit self) -> Step {
  fault = Fault.repeated_block
  if @repeats + 1 == line.max_tries { return Step { action: :give_up(:too_many_errors), fault } }
  @repeats += 1
  @faults_in_a_row = 0
  @cancel = none
  @has_heard_end = false

  // A sender that repeats the header has missed the invitation after it too.
  reply: List<u8> = if @file.blocks == 0 { [wire.ack, @check.invitation] } else { [wire.ack] }
  Step { action: :reply(reply), fault }
}

// The end of a file has no checksum, so the sender is asked to say it twice.
fn Receiver.hear_end(edit self) -> Step {
  rest = @file.finish() else return @ask_again(:early_end)
  if @file.seems_doubled() { return @ask_again(:late_end) }
  if @has_heard_end { return Step { action: :publish(rest) } }
  @has_heard_end = true
  Step { action: :reply([wire.nak]) }
}

fn Receiver.ask_again(edit self, fault: Fault) -> Step {
  if @faults_in_a_row + 1 == line.max_tries {
    failure: Failure = match fault {
      :early_end => :ended_early
      :late_end => :doubled_data
      :timeout if @cancel is not none => return Step { action: :abandon(none), fault }
      else => :too_many_errors
    }

    return Step { action: :give_up(failure), fault }
  }

  @faults_in_a_row += 1

  // Before the first block, the sender may still be waiting for its invitation.
  Step { action: :reply([if @file.blocks == 0 { @check.invitation } else { wire.nak }]), fault }
}
