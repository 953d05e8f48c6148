// The data folder. ID stands for the id of a file's transfer.
//
//   inbox/ID/NAME, inbox/ID/NAME.history.json   a delivered file
//   inbox/TIME_NAME, and its .history.json      the same, if the inbox is flat
//   outbox/NAME                                 a file to send
//   sent/ID.history.json                        a file that an instrument accepted
//   failed/ID.history.json                      a transfer that failed
//   partial/ID/                                 a file that's still arriving
//
// Each named instrument has its own inbox/, sent/ and failed/ in instruments/NAME/, and a queue/ in
// place of the outbox. A file moves from there to sent/ID/NAME. They all share partial/.
//
// This file has the layout, and each of its parts has one way in which a file moves.
part drafts, flat_inbox, queue_move

import io
import json { Json }
import sha256 { Sha256 }
import tasks
import time
import ./given_names { GivenNames }
import ./header
import ./history { Failure }
import ./instruments

// Whether each delivered file has a folder of its own in an inbox.
pub type InboxLayout = own_folders | flat

// The folders of one named instrument, or else those of `--receive` and `--send`.
pub type Folders {
  pub readonly instrument: instruments.Name? = none,
  root: Path,
  partial: Path,
  layout: InboxLayout,
  _lock: io.Lock? = none,
}

// Fails if another server has the folder, since this removes the files that are still arriving.
pub fn open(root: Path, layout: InboxLayout = :own_folders) -> Folders {
  io.make_folders(root)
  lock = io.lock("{root}/", 0s)
  partial: Path = "{root}/partial"
  take_back_unfinished(root, partial)
  io.remove_tree(partial)
  opened = Folders { root, partial, layout, _lock: lock }
  opened.make_folders()
  io.make_folders(partial)
  opened
}

pub fn Folders.open_instrument(self, name: instruments.Name) -> Folders {
  opened = Folders {
    instrument: name,
    root: instrument_root(@root, name),
    partial: @partial,
    layout: @layout,
  }

  opened.make_folders()
  opened
}

// A name that's interpolated has to stay inside the folder before it. So putting each path together
// again refuses a folder that's a link to somewhere else.
fn Folders.make_folders(self) {
  for folder in [@inbox(), @outgoing(), @sent(), @failed()] {
    name = folder.name() else panic("each ends with a name")
    io.make_folders("{@root}/{name}")
  }
}

fn instrument_root(root: Path, name: instruments.Name) -> Path { "{root}/instruments/{name}" }

fn inbox_in(root: Path) -> Path { "{root}/inbox" }

fn Folders.inbox(self) -> Path { inbox_in(@root) }

fn Folders.sent(self) -> Path { "{@root}/sent" }

fn Folders.failed(self) -> Path { "{@root}/failed" }

fn Folders.draft_folder(self, id: Str) -> Path { "{@partial}/{id}" }

// `name` is that of the file, or the id of its transfer.
fn history_path(folder: Path, name: Str) -> Path { "{folder}/{name}.history.json" }

pub fn Folders.record_failure(self, id: Str, report: Str) {
  io.save(history_path(@failed(), id), report)
}

pub fn Folders.record_sent(self, id: Str, report: Str) {
  io.save(history_path(@sent(), id), report)
}

// Where the files to send are. Those in the outbox stay there, and those in a queue go just once.
pub type Source = outbox | queue

pub fn Folders.source(self) -> Source {
  if @instrument is none { :outbox } else { :queue }
}

fn Folders.outgoing(self) -> Path {
  match @source() {
    :outbox => "{@root}/outbox"
    :queue => "{@root}/queue"
  }
}

// Leaves out hidden files, so that a file can be written under such a name and then renamed.
pub fn Folders.outgoing_names(self) -> List<Text> {
  io.list(@outgoing())
    .filter(entry => entry.stat.kind is :file and not entry.name.starts_with("."))
    .map(entry => entry.name)
}

// Returns none if the file has been removed.
pub fn Folders.open_outgoing(self, name: Str) -> io.File? {
  io.open("{@outgoing()}/{name}") catch io.Error { reason: :missing, .. } { return none }
}
