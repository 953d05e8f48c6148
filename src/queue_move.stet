// Moves a confirmed file from its queue to sent/, unless it has changed since it was opened.
part of folders

// A file as it was sent. It's kept open, so that no later file can be given its inode.
pub data SentFile { name: Text, file: io.File, opened: io.Stat, digest: [u8; 32] }

// A change in place can keep a file's size and time, as `cp -p` may, so this reads it again.
fn SentFile.has_same_contents(self) -> Bool {
  var hash = Sha256()
  @file.read_with(f: chunk => {
    hash.add(chunk)
    _ = tasks.yield_now()
  })

  hash.digest() == @digest
}

// Moves a file out of the queue. Returns false if its name no longer leads to what was sent.
pub fn Folders.move_to_sent(self, id: Str, sent: SentFile) -> Bool {
  // It can't lose a file, since it removes none, writes to none and renames over none.
  claim never uses files except [
    files.read,
    io.make_folders,
    io.remove_folder_if_empty,
    io.rename_new,
    io.sync,
    io.File.sync,
  ]

  folder: Path = "{@sent()}/{id}"
  io.make_folders(folder)
  has_moved = move_if_unchanged(sent, @outgoing(), folder) catch e {
    _ = io.remove_folder_if_empty(folder)
    fail e
  }

  if not has_moved { _ = io.remove_folder_if_empty(folder) }
  has_moved
}

fn move_if_unchanged(sent: SentFile, queue: Path, folder: Path) -> Bool {
  // The file is synced, and found to be the one that was sent, before it's moved.
  claim before rename_only(expected, from, _) {
    expected == sent.opened
      and io.File.sync returned _
      and last SentFile.has_same_contents returned true
      and last io.stat_no_follow(from) returned some(found)
      and found == sent.opened
  }

  claim never uses io.rename_new except [rename_only]

  source: Path = "{queue}/{sent.name}"
  target: Path = "{folder}/{sent.name}"

  // A durable rename would wait for these syncs itself, and the file could be replaced meanwhile.
  sent.file.sync()
  if not sent.has_same_contents() or io.stat_no_follow(source) != sent.opened { return false }
  if not rename_only(sent.opened, source, target) { return false }
  io.sync(folder)
  io.sync(queue)
  true
}

// Another program can replace a file between any look at it and its rename. So this looks at what
// it has moved, and puts that back if it isn't the `expected` one.
fn rename_only(expected: io.Stat, source: Path, target: Path) -> Bool {
  io.rename_new(source, target, durable: false)
  if io.stat_no_follow(target) == expected { return true }
  io.rename_new(target, source)
  false
}
