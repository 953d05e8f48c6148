// Delivery straight into an inbox. No one rename can publish a file and its history there, so the
// history goes first.
part of folders

// The time in UTC, as in 20270107-075044.
fn time_stamp(at: Moment) -> Text {
  date = time.date(at)
  clock = time.time_of_day(at)
  "{date.year.zero_pad(4)}{date.month.zero_pad(2)}{date.day.zero_pad(2)}"
    + "-{clock.hour.zero_pad(2)}{clock.minute.zero_pad(2)}{clock.second.zero_pad(2)}"
}

expect time_stamp(Moment.from_ms(0)) == "19700101-000000"
expect time_stamp(Moment.from_ms(1_799_308_244_999)) == "20270107-075044"
expect time_stamp(Moment.from_ms(1_830_297_599_000)) == "20271231-235959"

// Where a draft is going. It's saved in the draft's folder before anything moves, since a history
// that's alone in an inbox may just as well be one whose file an importer has taken.
data Plan is Json { instrument: instruments.Name?, name: Text, delivered_as: Text }

// A safe name doesn't begin with a dot, so this is never the file's.
fn plan_path(draft: Path) -> Path { "{draft}/.plan.json" }

fn read_plan(draft: Path) -> Plan? {
  if not io.exists(plan_path(draft)) { return none }
  json.decode<Plan>(io.read(plan_path(draft))) catch json.Error(e) {
    Log.line("a draft's plan is damaged, so its history may stay in the inbox: {e}")
    return none
  }
}

data Move { from: Path, to: Path }

fn Plan.file_move(self, draft: Path, inbox: Path) -> Move {
  Move { from: "{draft}/{@name}", to: "{inbox}/{@delivered_as}" }
}

fn Plan.history_move(self, draft: Path, inbox: Path) -> Move {
  Move { from: history_path(draft, @name), to: history_path(inbox, @delivered_as) }
}

fn Move.make(self) {
  // It's one durable rename, which replaces nothing.
  claim before io.rename_new(from, to, is_durable) { from == @from and to == @to and is_durable }
  claim if succeeds { io.rename_new returned _ }
  claim never uses files except [io.rename_new]

  io.rename_new(@from, @to)
}

// A rename that's interrupted can leave both names.
fn Move.has_both_names(self) -> Bool { io.is_same_file(@from, @to) }

// That stays true once an importer has taken the file.
fn Move.has_happened(self) -> Bool { not io.exists(@from) or @has_both_names() }

// Whatever else has the name `to` is left alone.
fn Move.undo(self) {
  if @has_both_names() {
    io.remove(@to)
  } else if not io.exists(@from) and io.exists(@to) {
    io.rename_new(@to, @from)
  }
}

// An instrument waits about 10 seconds for its ACK, and the disk needs some of those.
const longest_wait_for_name = 5s

// If the file's name is taken in this second, it's delivered in a later one.
fn Draft.move_into_flat_inbox(self) {
  claim if succeeds {
    io.rename_new returned _ and last Plan.carry_out returned true
  }

  // Nothing goes to a name that the server has given before.
  claim before Plan.carry_out(plan, draft, folder) {
    last Plan.reserve_names(plan, draft, folder, _) returned true
  }

  claim before io.remove_tree(path, _) { path == @folder and last Plan.carry_out returned true }
  claim never uses files except [io.sync_parent, Plan.carry_out, io.remove_tree]

  io.sync_parent(@folder)  // so that a plan outlasts a power failure
  deadline = Clock.monotonic() + longest_wait_for_name
  loop {
    now = Clock.now()
    mark = if Clock.monotonic() < deadline { "" } else { "-{@id.last_bytes(8)}" }
    plan = Plan {
      instrument: @instrument,
      name: @name,
      delivered_as: "{time_stamp(now)}{mark}_{@name}",
    }

    if plan.reserve_names(@folder, @inbox, now) and plan.carry_out(@folder, @inbox) { break }

    // It's never more than a second away, unless the clock has just been set back.
    to_next_second = Moment.from_seconds(now.seconds() + 1) - Clock.now()
    if tasks.sleep(min(to_next_second, 1s)) is not :woke { fail Failure.shutdown }
  }

  // The file has arrived whatever happens here, and the next start removes what's left.
  io.remove_tree(@folder, durable: false) catch e { Log.line("a draft wasn't removed: {e}") }
}

// Returns false if the file's name or its history's has been given already.
fn Plan.reserve_names(self, draft: Path, inbox: Path, now: Moment) -> Bool {
  claim last GivenNames.reserve returned is_free and result == is_free

  (for_file, for_history) = (@file_move(draft, inbox).to, @history_move(draft, inbox).to)
  GivenNames.reserve(now.seconds(), "{for_file}", "{for_history}")
}

// Returns false, with the draft as it was, if the file's name or its history's is taken.
fn Plan.carry_out(self, draft: Path, inbox: Path) -> Bool {
  // The plan is saved first, the history goes second, and the file last.
  claim before Move.make(move) {
    io.save returned _
      and (move == @history_move(draft, inbox)
        or (move == @file_move(draft, inbox) and Move.make(@history_move(draft, inbox)) returned _))
  }

  claim if succeeds and result {
    Move.make(@file_move(draft, inbox)) returned _
      and io.rename_new returned _
      and Plan.take_back never called
  }

  claim before io.save(path, _, is_durable) { path == plan_path(draft) and is_durable }
  claim never uses files except [files.read, io.save, Move.make, Plan.take_back]

  history_move = @history_move(draft, inbox)
  file_move = @file_move(draft, inbox)
  if io.exists(history_move.to) or io.exists(file_move.to) { return false }

  io.save(plan_path(draft), json.encode(self))
  {
    history_move.make()
    file_move.make()
  } catch io.Error { reason: :exists, .. } {
    @take_back(draft, inbox)
    return false
  }

  true
}

fn has_reached(draft: Path, inbox: Path) -> Bool {
  read_plan(draft) is some(plan) and plan.file_move(draft, inbox).has_happened()
}

fn take_back_history(draft: Path, inbox: Path) {
  if read_plan(draft) is some(plan) { plan.take_back(draft, inbox) }
}

// Takes the draft's history out of the inbox again, unless its file got there too.
fn Plan.take_back(self, draft: Path, inbox: Path) {
  claim before Move.undo(move) {
    move == @history_move(draft, inbox)
      and Move.has_happened(@file_move(draft, inbox)) returned false
  }

  if not @file_move(draft, inbox).has_happened() { @history_move(draft, inbox).undo() }
  io.sync(inbox)  // A crash may have left the last rename unsynced.

  // Beside a draft that's half removed, the plan would point to another file's history.
  io.remove(plan_path(draft))
}

// Takes back the histories that a crash left without their files, in every inbox.
fn take_back_unfinished(root: Path, partial: Path) {
  if io.stat(partial)?.kind != :folder { return }
  for id in io.list_names(partial) {
    draft: Path = "{partial}/{id}"
    plan = read_plan(draft) else continue
    owner = if plan.instrument is some(name) { instrument_root(root, name) } else { root }
    plan.take_back(draft, inbox_in(owner))
  }
}
