// The data folder. ID stands for the id of a file's transfer.
//
//   inbox/ID/NAME, inbox/ID/NAME.history.json   a delivered file
//   inbox/TIME_NAME, and its .history.json      the same, if the inbox is flat
//   outbox/NAME                                 a file to send
//   sent/ID.history.json                        a file that an instrument accepted
//   failed/ID.history.json                      a transfer that failed
//   partial/ID/                                 a file that's still arriving
//
// Each named instrument has its own inbox/, sent/ and failed/ in instruments/NAME/, and a queue/ in
// place of the outbox. A file moves from there to sent/ID/NAME. They all share partial/.
//
// This file has the layout, and each of its parts has one way in which a file moves.
part drafts, flat_inbox, queue_move

import io
import json { Json }
import sha256 { Sha256 }
import tasks
import time
import ./given_names { GivenNames }
import ./header
import ./history { Failure }
import ./instruments

// The folders of one named instrument, or else those of `--receive` and `--send`.
pub type Folders {
  pub readonly instrument: instruments.Name? = none,
  root: Path,
  partial: Path,
  has_flat_inbox: Bool,
  _lock: io.Lock? = none,
}

// Fails if another server has the folder, since this removes the files that are still arriving.
pub fn open(root: Path, has_flat_inbox: Bool = false) -> Folders {
  io.make_folders(root)
  lock = io.lock("{root}/", 0s)
  take_back_unfinished(root)
  io.remove_tree("{root}/partial")
  for name in ["inbox", "outbox", "sent", "failed", "partial"] { io.make_folders("{root}/{name}") }
  Folders { root, partial: "{root}/partial", has_flat_inbox, _lock: lock }
}

fn instrument_root(root: Path, name: instruments.Name) -> Path { "{root}/instruments/{name}" }

pub fn Folders.open_instrument(self, name: instruments.Name) -> Folders {
  root = instrument_root(@root, name)
  for folder in ["inbox", "queue", "sent", "failed"] { io.make_folders("{root}/{folder}") }
  Folders { instrument: name, root, partial: @partial, has_flat_inbox: @has_flat_inbox }
}

pub fn Folders.record_failure(self, id: Str, report: Str) {
  io.save("{@root}/failed/{id}.history.json", report)
}

pub fn Folders.record_sent(self, id: Str, report: Str) {
  io.save("{@root}/sent/{id}.history.json", report)
}

// Where the files to send are. Those in the outbox stay there, and those in a queue go just once.
pub type Source = outbox | queue

pub fn Folders.source(self) -> Source {
  if @instrument is none { :outbox } else { :queue }
}

fn Folders.outgoing(self) -> Path {
  match @source() {
    :outbox => "{@root}/outbox"
    :queue => "{@root}/queue"
  }
}

// Leaves out hidden files, so that a file can be written under such a name and then renamed.
pub fn Folders.outgoing_names(self) -> List<Text> {
  io.list(@outgoing())
    .filter(entry => entry.stat.kind is :file and not entry.name.starts_with("."))
    .map(entry => entry.name)
}

// Returns none if the file has been removed.
pub fn Folders.open_outgoing(self, name: Str) -> io.File? {
  io.open("{@outgoing()}/{name}") catch io.Error { reason: :missing, .. } { return none }
}
