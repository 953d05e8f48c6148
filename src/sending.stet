// Sends the outbox to an instrument, as one batch.
import io
import server/listener { Connection, EndReason }
import ./folders { Folders }
import ./header
import ./history { Failure, History }
import ./line
import ./pace { Pace }
import ./sender { Sender }
import ./transfer { Transfer }
import ./wire { Block }

type Batch { sender: Sender, pace: Pace }

pub fn send_batch(edit connection: Connection, data: Folders) {
  var batch = Batch { sender: sender.await_receiver(edit connection) else return, pace: Pace() }
  names = data.outbox_names() catch e {
    Log.line("can't list the outbox: {e}")
    return line.say(edit connection, wire.cancel)
  }

  for name in names {
    var next = Transfer(connection, :outgoing)
    next.history.name = name
    can_go_on = next.attempt(edit connection, data, (current, peer) => {
      file = data.open_outgoing(name) else return
      batch.send_file(edit peer, edit current.history, file)
      record_sent(data, current)
    })

    if not can_go_on { return }
  }

  batch.end(edit connection)
}

fn Batch.send_file(edit self, edit connection: Connection, edit history: History, file: io.File) {
  opened = file.stat()
  length = Size(opened.size)
  history.length = length

  first = header.write(history.name, length) else panic("a disk's names fit in a long block")
  @sender.await_invitation(edit connection, edit history, 0)
  _ = @sender.deliver(edit connection, edit history, 0, :block(Block { number: 0, data: first }))
  history.check = @sender.check
  @sender.await_invitation(edit connection, edit history, 1)

  var offset: Size = 0, index: Size = 1
  while offset < length {
    size = min(@pace.block_size(@sender.check, length - offset), length - offset)
    bytes = file.read_exact(offset, size) else fail Failure.file_changed
    data = wire.pad(bytes, wire.padding) else panic("it's no more than a long block")
    block = Block { number: u8.wrap(index), data }
    @pace.record(was_repeated: @sender.deliver(edit connection, edit history, index, :block(block)))
    offset += size
    index += 1
  }

  // Otherwise the instrument could keep a mix of two versions.
  if file.stat() != opened { fail Failure.file_changed }
  _ = @sender.deliver(edit connection, edit history, index, :end_of_file)
}

// The instrument has the file, so it hasn't failed even if its history can't be saved.
fn record_sent(data: Folders, file: Transfer) {
  Log.line("transfer {file.id} of {file.history.name} was sent")
  as_cleanup(() => data.record_sent(file.id, file.history.report(none))) catch e {
    Log.line("transfer {file.id} has no history: {e}")
  }
}

// Sends the empty header. Every file has been accepted by now, so errors here aren't recorded.
fn Batch.end(edit self, edit connection: Connection) {
  var unrecorded = Transfer(connection, :outgoing).history
  empty = Block { number: 0, data: List.filled(wire.short_size, u8(0)) }
  {
    @sender.await_invitation(edit connection, edit unrecorded, 0)
    _ = @sender.deliver(edit connection, edit unrecorded, 0, :block(empty))
  } catch Failure(reason) {
    Log.line("{unrecorded.peer} didn't confirm the end of its batch: {reason.name}")
  }
}
