import system { FakeDisk }

with Fs, Disk, FileInfo, FileControl = FakeDisk.new(), GivenNames = given_names.Register()

test "a file and its history appear together, under a safe name" {
  folders = open("data")
  var draft = folders.begin_draft("1", "../../run.dat")
  draft.add("ab")
  draft.add("c")
  expect io.list_names("data/inbox").is_empty()

  draft.publish("fine")
  Disk.restart(0)
  expect io.read_text("data/inbox/1/run.dat") == "abc"
  expect io.read_text("data/inbox/1/run.dat.history.json") == "fine"
}

fn leave_draft(folders: Folders) {
  var draft = folders.begin_draft("1", "run.dat")
  draft.add("ab")
}

test "a discarded file leaves only its history" {
  folders = open("data")
  leave_draft(folders)
  folders.discard("1")
  folders.record_failure("1", "skipped")
  expect Fs.files.keys() == ["data/failed/1.history.json"]
}

test "a second server is refused, and a later one clears what was unfinished" {
  first = open("data")
  leave_draft(first)
  expect open("data") fails io.Error { reason: :busy, .. }
  expect io.list_names("data/partial") == ["1"]

  _ = take first
  _ = open("data")
  expect io.list_names("data/partial").is_empty()
}

type NamePart = slash | backslash | dots | drive | bytes(List<u8>)

test "whatever a file's name is, only its own folder of the inbox changes" (parts: List<NamePart>) {
  name = parts.flat_map(part => match part {
    :slash => concat(["/"])
    :backslash => concat([`\`])
    :dots => concat([".."])
    :drive => concat(["C:"])
    :bytes(bytes) => copy bytes
  })

  folders = open("data")
  folders.begin_draft("1", name).publish("fine")
  [file, history] = Fs.files.keys().sorted()[..] else panic("there aren't just two files")
  expect file.starts_with("data/inbox/1/") and file.count("/") == 3
  expect history == "{file}.history.json"
}

test "a second file with the same id replaces nothing" {
  folders = open("data")
  folders.begin_draft("1", "run.dat").publish("first")
  var second = folders.begin_draft("1", "run.dat")
  second.add("ab")
  expect second.publish("second") fails io.Error { reason: :exists, .. }

  folders.discard("1")
  expect io.read_text("data/inbox/1/run.dat") == ""
  expect io.read_text("data/inbox/1/run.dat.history.json") == "first"
}

test "a file that's replaced just before it's moved is put back" {
  io.save("queued", "old")
  file = io.open("queued")
  io.save("queued", "new")
  expect not rename_only(file.stat(), "queued", "sent")
  expect io.read_text("queued") == "new" and not io.exists("sent")
}

// Leaves a flat delivery of "run" as a crash would, after its first `moves` renames.
fn leave_delivery(moves: Int) {
  folders = open("data", :flat)
  _ = folders.begin_draft("1", "run")
  io.save("data/partial/1/run.history.json", "mine")
  plan = Plan { instrument: none, name: "run", delivered_as: "T_run" }
  io.save(plan_path("data/partial/1"), json.encode(plan))
  if moves >= 1 {
    io.rename_new("data/partial/1/run.history.json", "data/inbox/T_run.history.json")
  }

  if moves >= 2 { io.rename_new("data/partial/1/run", "data/inbox/T_run") }
}

test "the next start takes back a history whose file didn't follow, with or without the option" {
  leave_delivery(moves: 1)
  io.save("data/inbox/S_imported.history.json", "its file was taken")
  _ = open("data", each(InboxLayout.all))
  expect Fs.files.keys() == ["data/inbox/S_imported.history.json"]
}

test "a history stays if its file was delivered, even once an importer has taken that" {
  leave_delivery(moves: 2)
  if each(false, true) { io.remove("data/inbox/T_run") }
  _ = open("data")
  expect io.read_text("data/inbox/T_run.history.json") == "mine"
}

test "a history stays if it's that of another file, which got the name first" {
  leave_delivery(moves: 0)
  io.save("data/inbox/T_run.history.json", "theirs")
  _ = open("data")
  expect io.read_text("data/inbox/T_run.history.json") == "theirs"
}

test "a damaged plan doesn't keep the server from starting" {
  leave_delivery(moves: 0)
  io.save(plan_path("data/partial/1"), "")
  _ = open("data")
  expect Fs.files.is_empty()
}
