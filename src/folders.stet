// The data folder. ID stands for the id of a file's transfer.
//
//   inbox/ID/NAME, inbox/ID/NAME.history.json   a delivered file
//   inbox/TIME_NAME, and its .history.json      the same, if the inbox is flat
//   outbox/NAME                                 a file to send
//   sent/ID.history.json                        a file that an instrument accepted
//   failed/ID.history.json                      a transfer that failed
//   partial/ID/                                 a file that's still arriving
//
// Each named instrument has its own inbox/, sent/ and failed/ in instruments/NAME/, and a queue/ in
// place of the outbox. A file moves from there to sent/ID/NAME. They all share partial/.
part flat_inbox

import io
import json { Json }
import sha256 { Sha256 }
import tasks
import time
import ./given_names { GivenNames }
import ./header
import ./history { Failure }
import ./instruments

// The folders of one named instrument, or else those of `--receive` and `--send`.
pub type Folders {
  pub readonly instrument: instruments.Name? = none,
  root: Path,
  partial: Path,
  has_flat_inbox: Bool,
  _lock: io.Lock? = none,
}

// Fails if another server has the folder, since this removes the files that are still arriving.
pub fn open(root: Path, has_flat_inbox: Bool = false) -> Folders {
  io.make_folders(root)
  lock = io.lock("{root}/", 0s)
  take_back_unfinished(root)
  io.remove_tree("{root}/partial")
  for name in ["inbox", "outbox", "sent", "failed", "partial"] { io.make_folders("{root}/{name}") }
  Folders { root, partial: "{root}/partial", has_flat_inbox, _lock: lock }
}

fn instrument_root(root: Path, name: instruments.Name) -> Path { "{root}/instruments/{name}" }

pub fn Folders.open_instrument(self, name: instruments.Name) -> Folders {
  root = instrument_root(@root, name)
  for folder in ["inbox", "queue", "sent", "failed"] { io.make_folders("{root}/{folder}") }
  Folders { instrument: name, root, partial: @partial, has_flat_inbox: @has_flat_inbox }
}

pub fn Folders.record_failure(self, id: Str, report: Str) {
  io.save("{@root}/failed/{id}.history.json", report)
}

pub fn Folders.record_sent(self, id: Str, report: Str) {
  io.save("{@root}/sent/{id}.history.json", report)
}

// Where the files to send are. Those in the outbox stay there, and those in a queue go just once.
pub type Source = outbox | queue

pub fn Folders.source(self) -> Source {
  if @instrument is none { :outbox } else { :queue }
}

fn Folders.outgoing(self) -> Path {
  match @source() {
    :outbox => "{@root}/outbox"
    :queue => "{@root}/queue"
  }
}

// Leaves out hidden files, so that a file can be written under such a name and then renamed.
pub fn Folders.outgoing_names(self) -> List<Text> {
  io.list(@outgoing())
    .filter(entry => entry.stat.kind is :file and not entry.name.starts_with("."))
    .map(entry => entry.name)
}

// Returns none if the file has been removed.
pub fn Folders.open_outgoing(self, name: Str) -> io.File? {
  io.open("{@outgoing()}/{name}") catch io.Error { reason: :missing, .. } { return none }
}

// A file as it was sent. It's kept open, so that no later file can be given its inode.
pub data SentFile { name: Text, file: io.File, opened: io.Stat, digest: [u8; 32] }

// A change in place can keep a file's size and time, as `cp -p` may, so this reads it again.
fn SentFile.has_same_contents(self) -> Bool {
  var hash = Sha256()
  @file.read_with(f: chunk => {
    hash.add(chunk)
    _ = tasks.yield_now()
  })

  hash.digest() == @digest
}

// Moves a file out of the queue. Returns false if its name no longer leads to what was sent.
pub fn Folders.move_to_sent(self, id: Str, sent: SentFile) -> Bool {
  // It can't lose a file, since it removes none, writes to none and renames over none.
  claim never uses files except [
    files.read,
    io.make_folders,
    io.remove_folder_if_empty,
    io.rename_new,
    io.sync,
    io.File.sync,
  ]

  folder: Path = "{@root}/sent/{id}"
  io.make_folders(folder)
  has_moved = move_if_unchanged(sent, @outgoing(), folder) catch e {
    _ = io.remove_folder_if_empty(folder)
    fail e
  }

  if not has_moved { _ = io.remove_folder_if_empty(folder) }
  has_moved
}

fn move_if_unchanged(sent: SentFile, queue: Path, folder: Path) -> Bool {
  // The file is synced, and found to be the one that was sent, before it's moved.
  claim before rename_only(expected, from, _) {
    expected == sent.opened
      and io.File.sync returned _
      and last SentFile.has_same_contents returned true
      and last io.stat_no_follow(from) returned some(found)
      and found == sent.opened
  }

  claim never uses io.rename_new except [rename_only]

  source: Path = "{queue}/{sent.name}"
  target: Path = "{folder}/{sent.name}"

  // A durable rename would wait for these syncs itself, and the file could be replaced meanwhile.
  sent.file.sync()
  if not sent.has_same_contents() or io.stat_no_follow(source) != sent.opened { return false }
  if not rename_only(sent.opened, source, target) { return false }
  io.sync(folder)
  io.sync(queue)
  true
}

// Another program can replace a file between any look at it and its rename. So this looks at what
// it has moved, and puts that back if it isn't the `expected` one.
fn rename_only(expected: io.Stat, source: Path, target: Path) -> Bool {
  io.rename_new(source, target, durable: false)
  if io.stat_no_follow(target) == expected { return true }
  io.rename_new(target, source)
  false
}

type Destination = own_folder(Path) | flat_inbox(Path, instruments.Name?)

// A file that's still arriving. It has a folder of its own, so that one rename publishes it and its
// history together, unless the inbox is flat.
pub type Draft {
  id: Text,
  file: io.File,
  name: Text,
  folder: Path,
  destination: Destination,
  pub readonly written: ProofOnly<List<u8>> = proof_only([]),  // all that's been added to the file
}

pub fn Folders.begin_draft(self, id: Str, declared_name: [u8]) -> Draft {
  claim if succeeds { result.written.size == 0 }

  name = header.safe_name(declared_name).utf8_lossy()
  folder: Path = "{@partial}/{id}"
  io.make_folders(folder, durable: false)
  file = io.create_new("{folder}/{name}", replacing: none)
  destination: Destination = if @has_flat_inbox {
    :flat_inbox("{@root}/inbox", @instrument)
  } else {
    :own_folder("{@root}/inbox/{id}")
  }

  Draft { id, file, name, folder, destination }
}

pub fn Draft.add(edit self, bytes: [u8]) {
  // `written` tells the truth: exactly these bytes go to the file, once.
  claim if succeeds { io.File.add returned _ and @written == old @written + bytes }
  claim before io.File.add(_, data) { data == bytes and io.File.add never called }
  claim never uses files except [io.File.add]

  @file.add(bytes)
  @written = proof_only(@written + bytes)
}

// When this returns, the file and its history will survive a power failure.
pub fn Draft.publish(self, report: Str) {
  // The file and its history are synced before they appear, by a rename that replaces nothing.
  claim before io.rename_new(source, target, is_durable) {
    (if @destination is :own_folder(folder) { source == @folder and target == folder })
      and is_durable
      and io.File.sync returned _
      and any io.save(_, saved, was_synced) returned _ { saved == report.bytes and was_synced }
  }

  claim if succeeds { io.rename_new returned _ }
  claim if succeeds and @destination is :flat_inbox(_, _) { last Plan.carry_out returned true }
  claim if @destination is :own_folder(_) { Draft.move_into never called }
  claim never uses files except [io.File.sync, io.save, io.rename_new, Draft.move_into]

  @file.sync()
  io.save("{@folder}/{@name}.history.json", report)  // This syncs the file's name too.
  match @destination {
    :own_folder(folder) => io.rename_new(@folder, folder)
    :flat_inbox(inbox, instrument) => @move_into(inbox, instrument)
  }
}

// A `publish` that fails may have moved the file all the same.
pub fn Folders.is_published(self, id: Str) -> Bool {
  if @has_flat_inbox { return has_reached("{@partial}/{id}", "{@root}/inbox") }
  io.exists("{@root}/inbox/{id}")
}

pub fn Folders.discard(self, id: Str) {
  draft: Path = "{@partial}/{id}"
  if read_plan(draft) is some(plan) { plan.take_back(draft, "{@root}/inbox") }
  io.remove_tree(draft, durable: false)
}
