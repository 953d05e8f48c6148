import system { FakeDisk }

with Fs, Disk, FileInfo, FileControl = FakeDisk.new()

test "a file and its history appear together, under a safe name" {
  folders = open("data")
  var draft = folders.begin_draft("1", "../../run.dat")
  draft.add("ab")
  draft.add("c")
  expect io.list_names("data/inbox").is_empty()

  draft.publish("fine")
  Disk.restart(0)
  expect io.read_text("data/inbox/1/run.dat") == "abc"
  expect io.read_text("data/inbox/1/run.dat.history.json") == "fine"
}

fn leave_draft(folders: Folders) {
  var draft = folders.begin_draft("1", "run.dat")
  draft.add("ab")
}

test "a discarded file leaves only its history" {
  folders = open("data")
  leave_draft(folders)
  folders.discard("1")
  folders.record_failure("1", "skipped")
  expect Fs.files.keys() == ["data/failed/1.history.json"]
}

test "a second server is refused, and a later one clears what was unfinished" {
  first = open("data")
  leave_draft(first)
  expect open("data") fails io.Error { reason: :busy, .. }
  expect io.list_names("data/partial") == ["1"]

  _ = take first
  _ = open("data")
  expect io.list_names("data/partial").is_empty()
}

type NamePart = slash | backslash | dots | drive | bytes(List<u8>)

test "whatever a file's name is, only its own folder of the inbox changes" (parts: List<NamePart>) {
  name = parts.flat_map(part => match part {
    :slash => concat(["/"])
    :backslash => concat([`\`])
    :dots => concat([".."])
    :drive => concat(["C:"])
    :bytes(bytes) => copy bytes
  })

  folders = open("data")
  folders.begin_draft("1", name).publish("fine")
  [file, history] = Fs.files.keys().sorted()[..] else panic("there aren't just two files")
  expect file.starts_with("data/inbox/1/") and file.count("/") == 3
  expect history == "{file}.history.json"
}

test "a second file with the same id replaces nothing" {
  folders = open("data")
  folders.begin_draft("1", "run.dat").publish("first")
  var second = folders.begin_draft("1", "run.dat")
  second.add("ab")
  expect second.publish("second") fails io.Error { reason: :exists, .. }

  folders.discard("1")
  expect io.read_text("data/inbox/1/run.dat") == ""
  expect io.read_text("data/inbox/1/run.dat.history.json") == "first"
}

test "a file that's replaced just before it's moved is put back" {
  io.save("queued", "old")
  file = io.open("queued")
  io.save("queued", "new")
  expect not rename_only(file.stat(), "queued", "sent")
  expect io.read_text("queued") == "new" and not io.exists("sent")
}
