// What a queue adds to a batch. It goes to one connection at a time, and a file leaves it once
// that's confirmed. One ACK can be noise, so it takes those of the file's end and of the next
// header.
part of sending

// A file whose end has been acknowledged.
type Ended { transfer: Transfer, sent: SentFile }

// Whether a file's end has been accepted, and the last packet to go was a header that was too.
spec fn is_confirming() -> Bool {
  Batch.send_packets returned _
    and last Sender.deliver(packet: packet) returned _
    and packet is :header(_) | :end_of_batch
}

spec fn was_sent_whole(sent: SentFile) -> Bool {
  any Batch.send_packets(_, _, _, _, _) returned ended {
    ended.name == sent.name and ended.opened == sent.opened and ended.digest == sent.digest
  }
}

// Takes the queue over from any older connection first. It's canceled if a newer one overtakes it.
fn Batch.send_in_turn(edit self, edit connection: Connection, folders: Folders) {
  require @unconfirmed is none

  has_had_turn = turns.run(() => @send_each_file(edit connection, folders))
  if not has_had_turn { line.say(edit connection, wire.cancel) }
}

// Call this when a header has been accepted, which confirms the queued file before it.
fn Batch.confirm_last(edit self, folders: Folders) {
  Ended { transfer, sent } = @unconfirmed.take() else return
  record_sent(folders, transfer)
  leave_queue(folders, transfer.id, sent)
}

// A file that stays only goes again, so the batch goes on.
fn leave_queue(folders: Folders, id: Str, sent: SentFile) {
  has_moved = as_cleanup(() => folders.move_to_sent(id, sent)) catch e {
    return Log.line("transfer {id} of {sent.name} couldn't be moved safely: {e}")
  }

  if not has_moved {
    Log.line("transfer {id} of {sent.name} has changed in the queue")
  }
}

// Call this when the batch stops early.
fn Batch.fail_unconfirmed(edit self, folders: Folders) {
  if @unconfirmed.take() is some(ended) { ended.transfer.end_as_failed(folders, :unconfirmed) }
}
