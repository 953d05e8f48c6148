// Keeps an incoming file in partial/ until it's published or discarded.
part of folders

// A file that's still arriving. It has a folder of its own, so that one rename publishes it and its
// history together, unless the inbox is flat.
pub type Draft {
  id: Text,
  file: io.File,
  name: Text,
  folder: Path,
  inbox: Path,
  layout: InboxLayout,
  instrument: instruments.Name?,                               // whose inbox it is
  pub readonly written: ProofOnly<List<u8>> = proof_only([]),  // all that's been added to the file
}

pub fn Folders.begin_draft(self, id: Str, declared_name: [u8]) -> Draft {
  claim if succeeds { result.written.size == 0 }

  name = header.safe_name(declared_name).utf8_lossy()
  folder = @draft_folder(id)
  io.make_folders(folder, durable: false)
  file = io.create_new("{folder}/{name}", replacing: none)
  Draft { id, file, name, folder, inbox: @inbox(), layout: @layout, instrument: @instrument }
}

pub fn Draft.add(edit self, bytes: [u8]) {
  // `written` tells the truth: exactly these bytes go to the file, once.
  claim if succeeds { io.File.add returned _ and @written == old @written + bytes }
  claim before io.File.add(_, data) { data == bytes and io.File.add never called }
  claim never uses files except [io.File.add]

  @file.add(bytes)
  @written = proof_only(@written + bytes)
}

// When this returns, the file and its history will survive a power failure.
pub fn Draft.publish(self, report: Str) {
  // The file and its history are synced before they appear, by a rename that replaces nothing.
  claim before io.rename_new(source, target, is_durable) {
    (if @layout is :own_folders { source == @folder and target == own_folder(@inbox, @id) })
      and is_durable
      and io.File.sync returned _
      and any io.save(_, saved, was_synced) returned _ { saved == report.bytes and was_synced }
  }

  claim if succeeds { io.rename_new returned _ }
  claim if succeeds and @layout is :flat { last Plan.carry_out returned true }
  claim if @layout is :own_folders { Draft.move_into_flat_inbox never called }
  claim never uses files except [io.File.sync, io.save, io.rename_new, Draft.move_into_flat_inbox]

  @file.sync()
  io.save(history_path(@folder, @name), report)  // This syncs the file's name too.
  match @layout {
    :own_folders => io.rename_new(@folder, own_folder(@inbox, @id))
    :flat => @move_into_flat_inbox()
  }
}

fn own_folder(inbox: Path, id: Str) -> Path { "{inbox}/{id}" }

// A `publish` that fails may have moved the file all the same.
pub fn Folders.is_published(self, id: Str) -> Bool {
  match @layout {
    :own_folders => io.exists(own_folder(@inbox(), id))
    :flat => has_reached(@draft_folder(id), @inbox())
  }
}

pub fn Folders.discard(self, id: Str) {
  match @layout {
    :own_folders => {}  // Nothing of it can be in the inbox.
    :flat => take_back_history(@draft_folder(id), @inbox())
  }

  io.remove_tree(@draft_folder(id), durable: false)
}
