// Scenes in which the server has `--flat-inbox`.
import json
import time
import server/scenarios { close, connect_to, power_loss, read_file, start, wait }
import ./history { History }
import ./instrument {
  ack, begin_file, block, end_file, errors_in, header, histories, last_header, paths_in, say,
  send_file,
}
import ./lab { expect_batch, files_in, gc1, history_names, with_lab }
import ./main

with scenarios

fn with_server(scene: fn()) {
  scenarios.run(main.main, settings: ["--receive", "127.0.0.1:8090", "--flat-inbox"], scene)
}

// A file in a flat inbox. `name` is what follows the time.
data Arrival { at: Moment, name: Text, contents: Text, history: History }

// Reads the start of a name such as 20270107-075044_RESULT.DAT.
fn time_in(name: Str) -> Moment? {
  if name.size < 15 or name[8] != '-' { return none }
  time.parse("{name[..4]}-{name[4..6]}-{name[6..8]}T{name[9..11]}:{name[11..13]}:{name[13..15]}Z")
}

fn contents_of(path: Str) -> Text { read_file(path) else panic("there's no {path}") }

// Returns an inbox's files in the order of their names. It must hold just them and their histories.
fn arrivals(inbox: Str = "inbox") -> List<Arrival> {
  paths = paths_in(inbox)
  files = paths.filter(path => not path.ends_with(".history.json"))
  expect paths.size == 2 * files.size
  files.map(path => {
    name = path.trim_prefix("data/{inbox}/")
    expect not name.has('/')
    Arrival {
      at: time_in(name) else panic("{name} doesn't begin with a time"),
      name: name[15..],
      contents: contents_of(path),
      history: json.decode<History>(contents_of("{path}.history.json")),
    }
  })
}

fn names_in(inbox: Str = "inbox") -> List<Text> { arrivals(inbox).map(file => file.name) }

test "a file is named by the time of its delivery, and has its history beside it" {
  with_server(() => {
    contents = "0123456789".repeat(30)
    begin_file("a", "RESULT.DAT", 300)
    expect say("a", block(1, contents[..128])) == ack
    expect say("a", block(2, contents[128..256])[..70]) == instrument.nak
    expect say("a", block(2, contents[128..256])) == ack
    expect say("a", block(3, contents[256..])) == ack
    wait(5s)
    first_end = Clock.now()
    end_file("a")

    [file] = arrivals()[..] else panic("there isn't just one file")
    expect first_end.seconds() <= file.at.seconds() <= Clock.now().seconds()
    expect file.name == "_RESULT.DAT" and file.contents == contents
    expect file.history.name == "RESULT.DAT" and file.history.length == 300
    expect errors_in("inbox") == ["2 damaged_block"]
    expect paths_in("partial").is_empty()
  })
}

test "each file of a batch goes straight into the inbox" {
  with_server(() => {
    files: List<(Text, Text)> = [("A.CSV", "a"), ("B.CSV", "b".repeat(5000)), ("EMPTY", "")]
    expect say("a", "") == "C"
    for (name, contents) in files {
      expect say("a", header(name, contents.size)) == "{ack}C"
      for index, data in contents.bytes.chunks(1024).list() {
        expect say("a", block(index + 1, data)) == ack
      }

      end_file("a")
    }

    expect say("a", last_header()) == ack
    expect names_in() == ["_A.CSV", "_B.CSV", "_EMPTY"]
    expect arrivals().map(file => (file.history.name, file.contents)) == files
  })
}

test "a named instrument's inbox is flat too, and holds only its own files" {
  with_lab(["--receive", "127.0.0.1:9000", "--flat-inbox"], [], () => {
    connect_to("named", 8090)
    connect_to("other", 9000)
    expect send_file("named", "one", "1") and send_file("other", "two", "2")
    expect names_in("{gc1}/inbox") == ["_one"] and names_in() == ["_two"]
    expect arrivals("{gc1}/inbox")[0].history.instrument == "gc1"
    expect arrivals()[0].history.instrument is none
  })
}

test "a name is made safe and cut before the time is added, and the history has it as sent" {
  with_server(() => {
    (sent, safe): (Text, Text) = each(("../../.x", "_x"), ("n".repeat(250), "n".repeat(200)))
    expect send_file("a", sent, "hi")
    expect names_in() == ["_{safe}"] and history_names("inbox") == [sent]
  })
}

test "a file that doesn't end never shows in a flat inbox" {
  with_server(() => {
    begin_file("a", "R", 300)
    expect say("a", block(1, "one")) == ack
    expect paths_in("inbox").is_empty()
    close("a")
    wait(1s)
    expect paths_in("inbox").is_empty() and paths_in("partial").is_empty()
    expect histories("failed").map(history => history.failure) == [:disconnected]
  })
}

test "a confirmed file still has a folder of its own in sent/" {
  with_lab(["--flat-inbox"], [("{gc1}/queue/m", "1")], () => {
    expect_batch("a", [("m", "1")])
    [report, file] = paths_in("{gc1}/sent")[..] else panic("there aren't just two files")
    expect file == "{report.trim_suffix(".history.json")}/m"
    expect files_in("{gc1}/sent") == ["m=1"] and paths_in("{gc1}/inbox").is_empty()
  })
}

test "what's in an inbox stays where it is when the option comes and goes" {
  scenarios.run(main.main, autostart: false, () => {
    for (name, option) in [("a", ""), ("b", " --flat-inbox"), ("c", "")] {
      server = scenarios.start_command("--receive 127.0.0.1:8090{option}")
      wait(1s)
      expect send_file(name, name, name)
      close(name)
      server.signal(:term)
      expect server.wait_for_exit(5s) == 0
    }

    paths = paths_in("inbox").map(path => path.trim_prefix("data/inbox/"))
    [a, a_history, c, c_history, b, b_history] = paths[..] else panic("there aren't six files")
    expect a[36..] == "/a" and c[36..] == "/c" and time_in(b) is not none and b[15..] == "_b"
    expect [a_history, b_history, c_history] == [a, b, c].map(path => "{path}.history.json")
  })
}

// This runs many times, with a crash, a power failure, a full disk or a failed sync at each step.
test "whatever fails, a file and its history are delivered both or neither" {
  with_lab(["--flat-inbox"], [], () => {
    connect_to("named", 8090)
    was_acknowledged = simulate(() => send_file("named", "run", "hi"))
    if each(false, true) { power_loss() } else { scenarios.kill() }

    // An importer may look before the server is back.
    for path in paths_in("{gc1}/inbox").filter(path => path.ends_with("_run")) {
      expect contents_of(path) == "hi"
      expect json.decode<History>(contents_of("{path}.history.json")).name == "run"
    }

    start([])
    if was_acknowledged or not paths_in("{gc1}/inbox").is_empty() {
      expect names_in("{gc1}/inbox") == ["_run"] and histories("{gc1}/failed").is_empty()
    }

    expect paths_in("partial").is_empty()
  })
}
