// Keeps an incoming file in partial/ until it's published or discarded.
part of folders

type Destination = own_folder(Path) | flat_inbox(Path, instruments.Name?)

// A file that's still arriving. It has a folder of its own, so that one rename publishes it and its
// history together, unless the inbox is flat.
pub type Draft {
  id: Text,
  file: io.File,
  name: Text,
  folder: Path,
  destination: Destination,
  pub readonly written: ProofOnly<List<u8>> = proof_only([]),  // all that's been added to the file
}

pub fn Folders.begin_draft(self, id: Str, declared_name: [u8]) -> Draft {
  claim if succeeds { result.written.size == 0 }

  name = header.safe_name(declared_name).utf8_lossy()
  folder: Path = "{@partial}/{id}"
  io.make_folders(folder, durable: false)
  file = io.create_new("{folder}/{name}", replacing: none)
  destination: Destination = if @has_flat_inbox {
    :flat_inbox("{@root}/inbox", @instrument)
  } else {
    :own_folder("{@root}/inbox/{id}")
  }

  Draft { id, file, name, folder, destination }
}

pub fn Draft.add(edit self, bytes: [u8]) {
  // `written` tells the truth: exactly these bytes go to the file, once.
  claim if succeeds { io.File.add returned _ and @written == old @written + bytes }
  claim before io.File.add(_, data) { data == bytes and io.File.add never called }
  claim never uses files except [io.File.add]

  @file.add(bytes)
  @written = proof_only(@written + bytes)
}

// When this returns, the file and its history will survive a power failure.
pub fn Draft.publish(self, report: Str) {
  // The file and its history are synced before they appear, by a rename that replaces nothing.
  claim before io.rename_new(source, target, is_durable) {
    (if @destination is :own_folder(folder) { source == @folder and target == folder })
      and is_durable
      and io.File.sync returned _
      and any io.save(_, saved, was_synced) returned _ { saved == report.bytes and was_synced }
  }

  claim if succeeds { io.rename_new returned _ }
  claim if succeeds and @destination is :flat_inbox(_, _) { last Plan.carry_out returned true }
  claim if @destination is :own_folder(_) { Draft.move_into never called }
  claim never uses files except [io.File.sync, io.save, io.rename_new, Draft.move_into]

  @file.sync()
  io.save("{@folder}/{@name}.history.json", report)  // This syncs the file's name too.
  match @destination {
    :own_folder(folder) => io.rename_new(@folder, folder)
    :flat_inbox(inbox, instrument) => @move_into(inbox, instrument)
  }
}

// A `publish` that fails may have moved the file all the same.
pub fn Folders.is_published(self, id: Str) -> Bool {
  if @has_flat_inbox { return has_reached("{@partial}/{id}", "{@root}/inbox") }
  io.exists("{@root}/inbox/{id}")
}

pub fn Folders.discard(self, id: Str) {
  draft: Path = "{@partial}/{id}"
  if read_plan(draft) is some(plan) { plan.take_back(draft, "{@root}/inbox") }
  io.remove_tree(draft, durable: false)
}
