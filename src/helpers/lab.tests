// Runs the real main for a scene, and reads what it leaves in its data folder.
import json
import server/scenarios { TestHost, connect_to, read_file, read_file_bytes, write_file }
import ../history { History }
import ../main

// `files` are in the data folder.
fn run(settings: [Str], files: [(Text, Str)], scene: fn()) {
  scenarios.run(main.main, settings: settings, files: [("list", instrument_list)], () => {
    for (path, contents) in files { write_file("data/{path}", contents) }
    scene()
  })
}

// A connection goes to port 8090 unless a scene says otherwise, so here it goes to `--receive`.
pub fn with_server(options: [Str] = [], files: [(Text, Str)] = [], scene: fn()) {
  run(["--receive", "127.0.0.1:8090"] + options, files, scene)
}

// The connections "a" and "b" go to `--send`.
pub fn with_outbox(files: [(Str, Str)], options: [Str] = [], scene: fn()) {
  with_server(["--send", "127.0.0.1:9000"] + options, inside("outbox", files), () => {
    for name in ["a", "b"] { connect_to(name, 9000) }
    scene()
  })
}

const instrument_list = """
  gc1 127.0.0.1:8090 127.0.0.1:9011
  gc2 127.0.0.1:9020 127.0.0.1:9021
  """

pub const gc1 = "instruments/gc1"
pub const gc2 = "instruments/gc2"

// The connections "a", "b" and "c" go to gc1's sending port.
pub fn with_instruments(options: [Str] = [], files: [(Text, Str)] = [], scene: fn()) {
  run(["--instruments", "list"] + options, files, () => {
    for name in ["a", "b", "c"] { connect_to(name, 9011) }
    scene()
  })
}

// The same, with these files in gc1's queue.
pub fn with_queue(files: [(Str, Str)], options: [Str] = [], scene: fn()) {
  with_instruments(options, inside("{gc1}/queue", files), scene)
}

fn inside(folder: Str, files: [(Str, Str)]) -> List<(Text, Str)> {
  files.map(((name, contents)) => ("{folder}/{name}", contents))
}

// Returns the paths of all the files below one of the server's folders, oldest transfer first.
pub fn paths_in(folder: Str) -> List<Text> {
  all = TestHost { id: 0 }.edit_disk(disk => disk.files.keys())
  all.filter(path => path.starts_with("data/{folder}/")).sorted()
}

// Returns the id of the folder's oldest transfer.
pub fn first_id_in(folder: Str) -> Text { paths_in(folder)[0].trim_prefix("data/{folder}/")[..36] }

// Returns the contents of each file that was delivered under this name.
pub fn delivered(name: Str) -> List<List<u8>> {
  paths_in("inbox")
    .filter(path => path.ends_with("/{name}"))
    .filter_map(path => read_file_bytes(path))
}

pub fn histories(folder: Str) -> List<History> {
  paths_in(folder)
    .filter(path => path.ends_with(".history.json"))
    .map(path => json.decode<History>(read_file(path) else panic("it was just listed")))
}

// Returns each error of the folder's only history, as its block and its kind.
pub fn errors_in(folder: Str) -> List<Text> {
  [history] = histories(folder)[..] else panic("there isn't exactly one history")
  history.errors.map(error => "{error.block} {error.kind.name}")
}

// Returns each failure as its file's name and its reason. An instrument has its own, as in
// `failures(gc1)`.
pub fn failures(instrument: Str? = none) -> List<Text> {
  histories(if instrument is some(folder) { "{folder}/failed" } else { "failed" })
    .map(history => "{history.name} {history.failure?.name else "none"}")
}

// Returns each file below a folder as NAME=CONTENTS, apart from histories.
pub fn files_in(folder: Str) -> List<Text> {
  paths_in(folder).filter(path => not path.ends_with(".history.json")).map(path => {
    "{path.cut_last('/').1 else path}={read_file(path) else panic("it was just listed")}"
  })
}

pub fn history_names(folder: Str) -> List<Text> { histories(folder).map(history => history.name) }
