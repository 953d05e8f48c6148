// The rules that `Receiver.hear` keeps, by subject. Each is proved for any receiver and message.
// Those on what's written and acknowledged are on `hear` itself, since its caller's proofs use
// them.
part of receiver

spec fn after_hearing(before: Receiver, message: Message) -> Receiver {
  var after = before
  _ = after.hear(message)
  after
}

spec fn action_on(before: Receiver, message: Message) -> Action {
  var receiver = before
  step = receiver.hear(message)
  step.action
}

spec fn due(before: Receiver) -> Int { (before.file.blocks + 1) % 256 }

// A short block after garbage may be part of a long one's data. The first time that it's heard, it
// changes the file only if a long block would be the last, so that a mistake leaves it short.
spec fn is_in_doubt(before: Receiver, message: Message) -> Bool {
  message is :block(heard, garbage)
    and garbage > 0
    and heard.data.size == 128
    and before.doubted != heard
    and (heard.number != due(before) or before.file.length - before.file.received().size > 1024)
}

// Whether a block could begin another file, and answers a request or follows a cancel.
spec fn is_new_start(before: Receiver, block: Block) -> Bool {
  header.begins_file(block) and (before.has_asked() or before.cancel is not none)
}

// Whether a header comes by itself after a cancel. With the same checksum, it mustn't be a block
// that this file could have there.
spec fn begins_batch(before: Receiver, message: Message) -> Bool {
  before.cancel is not none and match message {
    :block(block, 0) =>
      header.begins_file(block) and due(before) != 0 and not before.file.is_repeat(block)
    :header_with_other_check(_) => true
    else => false
  }
}

pub proof fn rules_for_blocks(before: Receiver, message: Message) {
  (after, action) = (after_hearing(before, message), action_on(before, message))

  // The block that's due is taken, unless it's in doubt or may be another file's header.
  claim if message is :block(block, _)
      and block.number == due(before)
      and not is_in_doubt(before, message)
      and not is_new_start(before, block) {
    before.file.received().size > 1 << 30 or (action is :store(_) and after.file.was_last(block))
  }

  // A repeat of the last one changes nothing.
  claim if message is :block(block, _) and before.file.was_last(block) {
    after.file.received() == before.file.received() and after.file.was_last(block)
  }

  // A skipped block ends the file, and so does a header that could be its own block 256.
  claim if message is :block(block, 0)
      and not begins_batch(before, message)
      and ((block.number != due(before) and block.number != before.file.blocks % 256)
        or (is_new_start(before, block) and due(before) == 0)) {
    action is :give_up(:skipped_block)
  }
}

pub proof fn rules_for_blocks_in_doubt(before: Receiver, message: Message) {
  (after, action) = (after_hearing(before, message), action_on(before, message))

  // Such a block leaves the file as it was, and is remembered.
  claim if is_in_doubt(before, message) and message is :block(block, _) {
    after.file.received() == before.file.received() and after.doubted == block
  }

  // No other is remembered, and none is once a block has been stored.
  claim if after.doubted is some(block) and before.doubted != block {
    message is :block(heard, _) and heard == block
  }

  claim if action is :store(_) { after.doubted is none }
}

pub proof fn rules_for_the_end(before: Receiver, message: Message) {
  (after, action) = (after_hearing(before, message), action_on(before, message))

  // A file is never published if its long blocks overlap and a whole block lies past its length.
  spec has_both_marks = before.file.has_long_overlap and before.file.has_spare_block()
  claim if has_both_marks { action is not :publish(_) }

  // Any other file that has all arrived is published at its second end, unless it has enough bytes
  // over its length to hold part of a long block twice.
  claim if message is :end_of_file
      and not has_both_marks
      and 0 <= before.file.received().size - before.file.length < 896 {
    if before.has_heard_end { action is :publish(_) } else { after.has_heard_end }
  }
}

pub proof fn rules_for_errors(before: Receiver, message: Message) {
  (after, action) = (after_hearing(before, message), action_on(before, message))

  // Whatever is left of a damaged block, it costs one of the ten tries and nothing more. So does
  // each silence after it, and a block that's stored gives them all back.
  claim if message is not :block(_, _)
      and not begins_batch(before, message)
      and before.faults_in_a_row < 9 {
    action is not :give_up(_) | :abandon(_) and after.file.received() == before.file.received()
  }

  claim after.faults_in_a_row <= if action is :store(_) { 0 } else { before.faults_in_a_row + 1 }

  // The server has asked exactly when its last answer was a request, and not an ACK.
  claim if action is :reply(bytes) { after.has_asked() == not bytes.has(0x06) }
  claim if action is :store(_) { not after.has_asked() }
}

pub proof fn rules_for_cancels(before: Receiver, message: Message) {
  (after, action) = (after_hearing(before, message), action_on(before, message))

  // A cancel stands until a block is acknowledged, whatever else is heard.
  spec is_acknowledged = action is :store(_) or (action is :reply(sent) and sent.has(0x06))
  claim (after.cancel is not none)
    == (message is :cancel or (before.cancel is not none and not is_acknowledged))

  // It's the sender's last word while only silence follows it.
  claim (after.cancel == :last_word)
    == (message is :cancel or (message is :silence and before.cancel == :last_word))

  // No control bytes cancel a transfer by themselves. Unless the sender begins a new batch, it has
  // to use up all its tries with no good block, and be silent at the last.
  claim action is not :give_up(:canceled)
  claim (action is :abandon(none))
    == (before.cancel is not none and message is :silence and before.faults_in_a_row == 9)
}

pub proof fn rules_for_foreign_headers(before: Receiver, message: Message) {
  (after, action) = (after_hearing(before, message), action_on(before, message))

  // A block that could begin another file is never added to this one if it answers a request, or
  // follows a cancel.
  claim if message is :block(block, _) and is_new_start(before, block) { action is not :store(_) }

  // After a cancel it isn't acknowledged as a repeat either, or the next file's blocks would follow
  // this one's.
  claim if message is :block(block, _)
      and header.begins_file(block)
      and before.cancel is not none
      and before.file.blocks > 0
      and action is :reply(bytes) {
    not bytes.has(0x06)
  }

  // A new batch begins with a header that comes by itself after a cancel, and in no other way.
  claim (action is :abandon(some(_))) == begins_batch(before, message)
  claim if action is :abandon(some(next)) {
    (message == :block(next.first, 0) and next.check == after.check)
      or (message == :header_with_other_check(next.first) and next.check != after.check)
  }
}
