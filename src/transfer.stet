// What a file's transfer keeps in either direction, and how it ends when it fails.
import io
import uuid
import server/listener { Connection, EndReason }
import ./folders { Folders }
import ./history { Direction, Failure, History }
import ./line
import ./wire

// Its id sorts by when the wait for it began.
pub data Transfer { id: Text, history: History }

pub fn Transfer.new(connection: Connection, folders: Folders, direction: Direction) -> Transfer {
  peer = peer_name(connection)
  history = History { direction, instrument: folders.instrument, peer, started: Clock.now() }
  Transfer { id: "{uuid.v7(Clock.now(), Random.bytes(16))}", history }
}

pub fn peer_name(connection: Connection) -> Text { connection.address()?.text() else "unknown" }

// Runs `work`, and returns its result. If it fails, this records the failure, cancels the batch and
// returns none.
pub fn Transfer.attempt<T>(
  edit self,
  edit connection: Connection,
  folders: Folders,
  work: fn(edit Transfer, edit Connection) -> T fails Failure | EndReason | io.Error,
) -> T? {
  outcome = work(edit self, edit connection) catch e {
    failure: Failure = match e {
      Failure(reason) => reason
      EndReason(_) => if listener.is_draining() { :shutdown } else { :disconnected }
      io.Error(reason) => {
        Log.line("transfer {@id}: {reason}")
        :disk_error
      }
    }

    @end_as_failed(folders, failure)
    line.say(edit connection, wire.cancel)
    return none
  }

  some(outcome)
}

// Removes what has arrived of the file, and records why.
pub fn Transfer.end_as_failed(self, folders: Folders, failure: Failure) {
  as_cleanup(() => @record_failure(folders, failure)) catch unsaved {
    Log.line("transfer {@id} has no history: {unsaved}")
  }
}

fn Transfer.record_failure(self, folders: Folders, failure: Failure) {
  // A reader may already have a file that's in the inbox, so it stays, and hasn't failed.
  if folders.is_published(@id) {
    return Log.line("transfer {@id} of {@history.name} was published, but may not be on the disk")
  }

  Log.line("transfer {@id} of {@history.name} failed: {failure.name}")
  folders.discard(@id) catch e { Log.line("transfer {@id} wasn't removed: {e}") }
  folders.record_failure(@id, @history.report(failure))
}
