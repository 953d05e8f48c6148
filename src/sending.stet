// Sends an instrument the outbox or its own queue, as one batch.
part queue_sending

import io
import sha256 { Sha256 }
import system
import server/listener { Connection, EndReason }
import ./folders { Folders, SentFile }
import ./header
import ./history { Failure, History }
import ./line
import ./pace { Pace }
import ./sender { Sender }
import ./transfer { Transfer }
import ./turns
import ./wire { Block }

// Only a queue's batch ever has an `unconfirmed` file.
type Batch { sender: Sender, pace: Pace, unconfirmed: Ended? = none }

// Waits for a receiver to ask, and then sends it a batch.
pub fn serve_receiver(edit connection: Connection, folders: Folders, is_short_only: Bool) {
  // A file is recorded as sent only if its end was accepted, and a queued one only once it's
  // confirmed too.
  claim before record_sent(_, _) {
    match folders.source() {
      :outbox => last Batch.send_packets returned _
      :queue => is_confirming()
    }
  }

  // Only a queue's file is moved, and only one that was sent to its end, and confirmed.
  claim before leave_queue(_, _, sent) {
    folders.source() is :queue and is_confirming() and was_sent_whole(sent)
  }

  // No file leaves its queue once the instrument has canceled.
  claim before leave_queue(_, _, _) { sender.hear never returned :cancel }

  claim never uses Folders.record_sent except [record_sent]
  claim never uses Folders.move_to_sent except [leave_queue]

  // With `is_short_only`, no block but a header has more than 128 bytes.
  claim before Sender.deliver(packet: packet) {
    if is_short_only and packet is :block(block) { block.data.size == 128 }
  }

  var batch = Batch {
    sender: sender.await_receiver(edit connection) else return,
    pace: Pace(is_short_only),
  }

  match folders.source() {
    :outbox => batch.send_each_file(edit connection, folders)
    :queue => batch.send_in_turn(edit connection, folders)
  }
}

// Lists the files, and sends them until one fails.
fn Batch.send_each_file(edit self, edit connection: Connection, folders: Folders) {
  require @unconfirmed is none

  names = folders.outgoing_names() catch e {
    Log.line("can't list the files to send: {e}")
    return line.say(edit connection, wire.cancel)
  }

  for name in names {
    invariant if @unconfirmed is some(ended) {
      folders.source() is :queue and was_sent_whole(ended.sent)
    }

    var next = Transfer(connection, folders, :outgoing)
    next.history.name = name
    outcome = next.attempt(edit connection, folders, (current, peer) => {
      @send_and_record(edit peer, folders, edit current)
    })

    if outcome is none { return }
  }

  @end(edit connection, folders)
}

// Skips a file that has been removed. A queue's is only recorded later, once it's confirmed.
fn Batch.send_and_record(
  edit self,
  edit connection: Connection,
  folders: Folders,
  edit current: Transfer,
) {
  {
    file = folders.open_outgoing(current.history.name) else return
    sent = @send_packets(edit connection, folders, edit current.history, file)
    match folders.source() {
      :outbox => record_sent(folders, current)
      :queue => @unconfirmed = Ended { transfer: current, sent }
    }
  } catch e {
    was_forced_out = turns.was_forced_out()  // Ask first, since recording waits for the disk.
    @fail_unconfirmed(folders)
    if was_forced_out { fail Failure.superseded }
    fail e
  }
}

// Whether `sent` is the first `length` bytes of `contents`, and then less than a block of padding.
spec fn is_padded_copy(sent: [u8], contents: [u8], length: Int) -> Bool {
  0 <= length <= contents.size and length <= sent.size < length + 128 and every at in 0..sent.size {
    sent[at] == if at < length { contents[at] } else { 0x1a }
  }
}

// Sends a file's header, its blocks and its end.
fn Batch.send_packets(
  edit self,
  edit connection: Connection,
  folders: Folders,
  edit history: History,
  take file: io.File,
) -> SentFile {
  // Blocks are numbered in the order that they go, from the header's 0, and wrap around after 255.
  // None goes until the one before it has been accepted.
  claim before Sender.deliver(packet: packet) {
    Sender.deliver never failed
      and if packet is :block(block) { block.number == Sender.deliver.calls.size % 256 }
  }

  // The header declares the size that the file had when it was opened.
  claim before header.write(_, length) { last io.File.stat returned stat and length == stat.size }
  claim header.write.calls.size <= 1
  claim before Sender.deliver(packet: packet) {
    if Sender.deliver.calls.size == 0 {
      last header.write returned some(written) and packet == :header(written)
    } else {
      packet is :block(_) | :end_of_file
    }
  }

  // The file's end goes only once the accepted blocks add up to that much of the file.
  claim before Sender.deliver(sender, _, packet, _) {
    if packet is :end_of_file {
      any header.write(_, length) returned _ {
        every contents: List<u8> {
          if io.holds(file.name, contents) { is_padded_copy(sender.accepted, contents, length) }
        }
      }
    }
  }

  claim if succeeds {
    last Sender.deliver(packet: packet) returned _ and packet is :end_of_file
  }

  claim never uses files except [files.read, Batch.confirm_last]

  // The file before it isn't left waiting to be confirmed.
  claim if succeeds { @unconfirmed is none }

  // A block is long only if the rule for sizes says so.
  claim before Sender.deliver(packet: packet) {
    if packet is :block(block) {
      last Pace.block_size returned size and block.data.size == size
    }
  }

  opened = file.stat()
  length = Size(opened.size)
  history.length = length

  name = system.raw_name_bytes(history.name)
  first = header.write(name, length) else panic("a disk's names fit in a long block")
  @sender.await_invitation(edit connection, fault => history.note(fault, 0))
  @sender.deliver(edit connection, :header(first), fault => history.note(fault, 0))
  @confirm_last(folders)
  history.check = @sender.check()
  @sender.await_invitation(edit connection, fault => history.note(fault, 1))

  var offset: Size = 0, index: Size = 1, hash = Sha256()
  while offset < length {
    invariant index == Sender.deliver.calls.size and offset <= length
    invariant offset == length or @sender.accepted.size == offset
    invariant every contents: List<u8> {
      if io.holds(file.name, contents) { is_padded_copy(@sender.accepted, contents, offset) }
    }

    size = min(@pace.block_size(@sender.check(), length - offset), length - offset)
    bytes = file.read_exact(offset, size) else fail Failure.file_changed
    hash.add(bytes)
    padded = wire.pad(bytes, wire.padding) else panic("it's no more than a long block")
    block = Block { number: u8.wrap(index), data: padded }
    @sender.deliver(edit connection, :block(block), fault => history.note(fault, index))
    @pace.record(was_repeated: @sender.met_error)
    history.check = @sender.check()  // The header may not have settled it.
    offset += size
    index += 1
  }

  // Otherwise the instrument could keep a mix of two versions.
  if file.stat() != opened { fail Failure.file_changed }
  @sender.deliver(edit connection, :end_of_file, fault => history.note(fault, index))
  SentFile { name: history.name, file, opened, digest: hash.digest() }
}

// The instrument has the file, so it hasn't failed even if its history can't be saved.
fn record_sent(folders: Folders, file: Transfer) {
  Log.line("transfer {file.id} of {file.history.name} was sent")
  as_cleanup(() => folders.record_sent(file.id, file.history.report(none))) catch e {
    Log.line("transfer {file.id} has no history: {e}")
  }
}

// Sends the empty header. Every file has been accepted by now, so errors here aren't recorded.
fn Batch.end(edit self, edit connection: Connection, folders: Folders) {
  peer = transfer.peer_name(connection)
  {
    @sender.await_invitation(edit connection, _ => {})
    @sender.deliver(edit connection, :end_of_batch, _ => {})
    @confirm_last(folders)
  } catch e {
    @fail_unconfirmed(folders)
    match e {
      Failure(:superseded) => line.say(edit connection, wire.cancel)
      Failure(reason) => Log.line("{peer} didn't confirm the end of its batch: {reason.name}")
      EndReason(reason) => fail reason
    }
  }
}
