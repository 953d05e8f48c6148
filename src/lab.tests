// Helpers for scenes with named instruments.
import server/scenarios { connect_to, read_file }
import ./instrument { ack, block, eot, header, histories, last_header, paths_in, say }
import ./main

const list = """
  gc1 127.0.0.1:8090 127.0.0.1:9011
  gc2 127.0.0.1:9020 127.0.0.1:9021
  """

pub const gc1 = "instruments/gc1"
pub const gc2 = "instruments/gc2"

// `files` are in the data folder. The connections "a", "b" and "c" go to gc1's sending port.
pub fn with_lab(options: [Str] = [], files: [(Text, Str)] = [], scene: fn()) {
  var settings: List<Str> = ["--instruments", "list"]
  settings.extend(options)
  scenarios.run(main.main, settings: settings, files: [("list", list)], () => {
    for (path, contents) in files { scenarios.write_file("data/{path}", contents) }
    for name in ["a", "b", "c"] { connect_to(name, 9011) }
    scene()
  })
}

// Asks for a batch of small files, expects exactly these, and accepts the empty header.
pub fn expect_batch(connection: Str, files: [(Str, Str)]) {
  var request: Text = "C"
  for (name, contents) in files {
    expect say(connection, request) == header(name, contents.size)
    request = "{ack}C"
    for index, data in contents.bytes.chunks(128).list() {
      expect say(connection, replace(edit request, ack)) == block(index + 1, data)
    }

    expect say(connection, request) == eot
    request = "{ack}C"
  }

  expect say(connection, request) == last_header()
  expect say(connection, ack) == ""
}

// Accepts a queued file of one block, and leaves its end for the caller to answer.
pub fn accept_until_end(connection: Str, name: Str, contents: Str) {
  expect say(connection, "C") == header(name, contents.size)
  expect say(connection, "{ack}C") == block(1, contents)
  expect say(connection, ack) == eot
}

// Returns each of gc1's failures as its file's name and its reason.
pub fn failures() -> List<Text> {
  histories("{gc1}/failed").map(history => "{history.name} {history.failure?.name else "none"}")
}

// Returns each file below a folder as NAME=CONTENTS, apart from histories.
pub fn files_in(folder: Str) -> List<Text> {
  paths_in(folder).filter(path => not path.ends_with(".history.json")).map(path => {
    "{path.cut_last('/').1 else path}={read_file(path) else panic("it was just listed")}"
  })
}

pub fn history_names(folder: Str) -> List<Text> { histories(folder).map(history => history.name) }
