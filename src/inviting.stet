// Invites a file, and waits for its header. The errors on the way go in that file's history.
part of receiving

// A new connection is invited to send for a minute.
const offer_interval = 3s
const max_offers = 20

// Every fourth offer is for an instrument that knows only 8-bit sums. The offers go back to CRCs
// after it, because an adapter may connect long before its instrument starts to listen.
fn offer(attempt: Size) -> Check {
  if attempt % 4 == 3 { :sum } else { :crc }
}

// The offer that an instrument heard may not be the latest, so its first block shows its choice.
fn chosen_check(burst: line.Burst, has_offered_sum: Bool) -> Check {
  if not has_offered_sum or message.interpret(burst, :crc) is :block(_, _) { :crc } else { :sum }
}

// A batch's first header chooses its checksum. Silence is no error here.
fn await_first_header(edit connection: Connection, edit history: History) -> Opening? {
  var has_offered_sum = false
  for attempt in 0..max_offers {
    offered = offer(attempt)
    if offered is :sum { has_offered_sum = true }
    burst = invite(edit connection, offered, offer_interval, expected: :crc)
    check = chosen_check(burst, has_offered_sum)
    heard = message.interpret(burst, check)
    if heard is not :silence and first_block_in(heard, edit history) is some(first) {
      return Opening { first, check }
    }
  }

  none
}

// The sender may have missed the ACK of its last file's end, and then it repeats that end.
fn await_next_header(edit connection: Connection, check: Check, edit history: History) -> Opening? {
  var tries = 0, repeated_ends = 0
  while tries < line.max_tries and repeated_ends < line.max_tries {
    tries += 1
    heard = message.interpret(invite(edit connection, check, block_timeout, expected: check), check)
    if heard is :end_of_file {
      history.note(:repeated_end, 0)
      repeated_ends += 1
      tries = 0  // The sender goes on to the header after this, which gets all of its own tries.
      line.say(edit connection, [wire.ack])
    } else if first_block_in(heard, edit history) is some(first) {
      return Opening { first, check }
    }
  }

  none
}

// Returns the answer. A header that has the `expected` checksum needs no silence after it.
fn invite(
  edit connection: Connection,
  offered: Check,
  timeout: Duration,
  expected: Check,
) -> line.Burst {
  line.say(edit connection, [offered.invitation])
  connection.mark_idle()
  line.listen(edit connection, timeout, bytes => gap_after(bytes, expected, due: 0))
}

// Returns the block that a file begins with, if one was heard, and notes any error. A block that
// came by itself counts whatever its number is, so that a file with no header fails.
fn first_block_in(heard: Message, edit history: History) -> Block? {
  match heard {
    :block(block, 0) => return block
    :block(block, _) if block.number == 0 => {
      history.note(:garbage_before_block, 0)
      return block
    }
    :block(_, _) | :header_with_other_check(_) | :end_of_file | :garbage(_) =>
      history.note(:damaged_block, 0)
    :cancel => history.note(:cancel_heard, 0)
    :silence => history.note(:timeout, 0)
  }

  none
}

// With no file there's no history to save, so only the log tells of the errors.
fn log_missing_header(history: History) {
  if not history.errors.is_empty() {
    Log.line("{history.peer} sent no header, after {history.errors.size} errors")
  }
}
