// Receives a batch of files from an instrument.
part inviting

import server/listener { Connection, EndReason }
import ./assembly { Assembly }
import ./folders { Draft, Folders }
import ./header { Header }
import ./history { Failure, History }
import ./line
import ./message { Message }
import ./receiver { Opening, Receiver }
import ./transfer { Transfer }
import ./wire { Block, Check }

const block_timeout = 10s

// This outlasts a sender's usual timeout of 10 seconds.
const linger_time = 15s

// A file's end has to be heard twice, so it needs less silence after it than other bursts do. That
// isn't so between files, where one EOT gets an ACK that could pass for the next header's.
const end_gap = 100ms

// Where the next file's header is to come from.
type Place =
  | new_batch          // as on a new connection
  | after_file(Check)  // whose checksum holds for the batch
  | in_hand(Opening)   // it arrived in a canceled file's place

// How a file ends, if that doesn't cancel the batch.
type Ending = published | abandoned(next: Opening?)

pub fn receive_batch(edit connection: Connection, folders: Folders) {
  // A file's end is acknowledged only once it's published. While a file is still arriving,
  // `receive_file` acknowledges no end, so an earlier file of the batch won't do.
  claim before line.say(_, bytes) {
    if bytes.has(0x06) and last message.interpret returned :end_of_file {
      last receive_file returned :published and last Draft.publish returned _
    }
  }

  claim never uses Connection.send except [line.say]

  var place = Place.new_batch
  loop {
    invariant if place is :after_file(_) {
      last receive_file returned :published and last Draft.publish returned _
    }

    var next = Transfer(connection, folders, :incoming)
    opening: Opening? = match place {
      :new_batch => await_first_header(edit connection, edit next.history)
      :after_file(agreed) => await_next_header(edit connection, agreed, edit next.history)
      :in_hand(heard) => heard
    }

    Opening { first, check } = opening else return log_missing_header(next.history)
    if is_end_of_batch(first) { return end_batch(edit connection, check) }

    ending = next.attempt(edit connection, folders, (file, peer) => {
      receive_file(edit peer, folders, edit file, first, check)
    }) else return

    match take ending {
      :published => {
        place = :after_file(check)
        Log.line("transfer {next.id} of {next.history.name} was delivered")
        line.say(edit connection, [wire.ack])
      }

      // CANs would cancel the instrument's next batch, which starts as on a new connection.
      :abandoned(header_heard) => {
        next.end_as_failed(folders, :canceled)
        place = if header_heard is some(heard) { :in_hand(heard) } else { :new_batch }
      }
    }
  }
}

fn is_end_of_batch(block: Block) -> Bool {
  block.number == 0 and header.parse(block.data) is :end_of_batch
}

// Acknowledges the empty header that ends a batch, and again if the sender missed that.
fn end_batch(edit connection: Connection, check: Check) {
  line.say(edit connection, [wire.ack])
  for _ in 0..line.max_tries {
    connection.mark_idle()
    burst = line.listen(edit connection, linger_time, _ => line.quiet_gap)
    match message.interpret(burst, check) {
      :block(block, _) if is_end_of_batch(block) => line.say(edit connection, [wire.ack])
      :garbage(_) | :header_with_other_check(_) => line.say(edit connection, [wire.nak])
      :block(_, _) | :end_of_file => return line.say(edit connection, wire.cancel)
      :cancel | :silence => return
    }
  }
}

// The caller acknowledges the end of a file that's published, and records one that's abandoned.
fn receive_file(
  edit connection: Connection,
  folders: Folders,
  edit file: Transfer,
  first: Block,
  check: Check,
) -> Ending {
  // Only what the receiver released is written, and only a file that it found whole is published.
  claim before Draft.add(_, bytes) {
    last Receiver.hear returned step
      and step.action is :store(given) | :publish(given)
      and given == bytes
  }

  claim before Draft.publish(_, _) {
    last Receiver.hear returned step and step.action is :publish(_)
  }

  // By then every byte of it has been written, once and in order.
  claim before Draft.publish(draft, _) {
    any Receiver.hear(receiver, _) returned step {
      step.action is :publish(_)
        and receiver.file.received().size >= receiver.file.length
        and draft.written == receiver.file.received()[..receiver.file.length]
    }
  }

  // No block begins a file unless the receiver would know it for a header in an earlier one.
  claim before Folders.begin_draft(_, _, _) { header.begins_file(first) }

  // A file's length is the one that its header declared.
  claim before Draft.publish(draft, _) {
    header.parse(first.data) is :file(announced) and draft.written.size == announced.length
  }

  claim if succeeds {
    match result {
      :published => last Draft.publish returned _
      :abandoned(next) => Draft.publish never called
        and last Receiver.hear returned step
        and step.action == :abandon(next)
    }
  }

  // Until then, an ACK only ever answers the header or a block.
  claim before line.say(_, bytes) {
    if bytes.has(0x06) and message.interpret called { last message.interpret returned :block(_, _) }
  }

  file.history.check = check
  declared = vet_header(first, edit file.history)
  var draft = folders.begin_draft(file.id, declared.name)
  var state = Receiver(Assembly(first.data, declared.length), check)
  line.say(edit connection, [wire.ack, check.invitation])

  receive_blocks(
    edit connection,
    edit state,
    edit draft,
    edit file.history,
  ) catch EndReason(reason) {
    if state.is_hang_up_a_cancel() { fail Failure.canceled }
    fail reason
  }
}

// Fails unless the block begins a file that can be taken. The history gets what it says either way.
fn vet_header(first: Block, edit history: History) -> Header {
  if first.number != 0 { fail Failure.skipped_block }

  announced = header.parse(first.data)
  history.name = announced.name().utf8_lossy()
  history.length = announced.length()
  match announced {
    :file(declared) => declared
    :no_length(_) => fail Failure.no_length
    :too_large(_, _) => fail Failure.too_large
    :end_of_batch => panic("the caller ends the batch")
  }
}

// Does what the receiver decides about each burst, until the file has ended.
fn receive_blocks(
  edit connection: Connection,
  edit state: Receiver,
  edit draft: Draft,
  edit history: History,
) -> Ending {
  proved require draft.written == state.file.released()

  loop {
    invariant draft.written == state.file.released() and state.file.length == old state.file.length

    due = state.file.blocks + 1
    burst = line.listen(edit connection, block_timeout, bytes => {
      if bytes == [wire.eot] { end_gap } else { gap_after(bytes, state.check, due) }
    })

    step = state.hear(message.interpret(burst, state.check))
    if step.fault is some(fault) {
      history.note(fault, if fault is :repeated_block { due - 1 } else { due })
    }

    match step.action {
      :store(bytes) => {
        draft.add(bytes)
        line.say(edit connection, [wire.ack])
      }
      :publish(bytes) => {
        draft.add(bytes)
        draft.publish(history.report(none))
        return :published
      }
      :reply(bytes) => line.say(edit connection, bytes)
      :give_up(failure) => fail failure
      :abandon(next) => return :abandoned(next)
    }
  }
}

// Only the block that's due is answered at once. Anything else may have more to come.
fn gap_after(bytes: [u8], check: Check, due: Int) -> Duration {
  is_due = wire.decode(bytes, check) is some(block) and block.number == due % 256
  if is_due { 0s } else { line.quiet_gap }
}
