// Scenes in which the server has `--flat-inbox`.
import json
import tasks
import time
import server/scenarios {
  close, connect_to, kill, move_clock, power_loss, read_file, send_sigterm, set_disk_fault, start,
  wait, write_file,
}
import ./history { History }
import ./helpers/dialog { begin_file, end_file, expect_batch, say, send_file, send_until_end }
import ./helpers/framing { ack, block, cancel, eot, last_header, nak }
import ./helpers/lab {
  errors_in, failures, files_in, gc1, history_names, paths_in, with_instruments, with_queue,
  with_server,
}
import ./main

with scenarios

// A file in a flat inbox. `name` is what follows the time.
data Arrival { at: Moment, name: Text, contents: Text, history: History }

// Reads the start of a name such as 20270107-075044_RESULT.DAT.
fn time_in(name: Str) -> Moment? {
  if name.size < 15 or name[8] != '-' { return none }
  time.parse("{name[..4]}-{name[4..6]}-{name[6..8]}T{name[9..11]}:{name[11..13]}:{name[13..15]}Z")
}

fn contents_of(path: Str) -> Text { read_file(path) else panic("there's no {path}") }

// Returns an inbox's files in the order of their names. It must hold just them and their histories.
fn arrivals(inbox: Str = "inbox") -> List<Arrival> {
  paths = paths_in(inbox)
  files = paths.filter(path => not path.ends_with(".history.json"))
  expect paths.size == 2 * files.size
  files.map(path => {
    name = path.trim_prefix("data/{inbox}/")
    expect not name.has('/')
    Arrival {
      at: time_in(name) else panic("{name} doesn't begin with a time"),
      name: name[15..],
      contents: contents_of(path),
      history: json.decode<History>(contents_of("{path}.history.json")),
    }
  })
}

fn names_in(inbox: Str = "inbox") -> List<Text> { arrivals(inbox).map(file => file.name) }

test "a file is named by the time of its delivery, and has its history beside it" {
  with_server(["--flat-inbox"], () => {
    contents = "0123456789".repeat(30)
    begin_file("a", "RESULT.DAT", 300)
    expect say("a", block(1, contents[..128])) == ack
    expect say("a", block(2, contents[128..256])[..70]) == nak
    expect say("a", block(2, contents[128..256])) == ack
    expect say("a", block(3, contents[256..])) == ack
    wait(5s)
    first_end = Clock.now()
    end_file("a")

    [file] = arrivals()[..] else panic("there isn't just one file")
    expect first_end.seconds() <= file.at.seconds() <= Clock.now().seconds()
    expect file.name == "_RESULT.DAT" and file.contents == contents
    expect file.history.name == "RESULT.DAT" and file.history.length == 300
    expect errors_in("inbox") == ["2 damaged_block"]
    expect paths_in("partial").is_empty()
  })
}

test "each file of a batch goes straight into the inbox" {
  with_server(["--flat-inbox"], () => {
    files: List<(Text, Text)> = [("A.CSV", "a"), ("B.CSV", "b".repeat(5000)), ("EMPTY", "")]
    expect say("a", "") == "C"
    for (name, contents) in files {
      expect send_until_end("a", name, contents, is_invited: true, block_size: 1024)
      expect say("a", eot) == "{ack}C"
    }

    expect say("a", last_header()) == ack
    expect names_in() == ["_A.CSV", "_B.CSV", "_EMPTY"]
    expect arrivals().map(file => (file.history.name, file.contents)) == files
  })
}

test "a named instrument's inbox is flat too, and holds only its own files" {
  with_instruments(["--receive", "127.0.0.1:9000", "--flat-inbox"], () => {
    connect_to("named", 8090)
    connect_to("other", 9000)
    expect send_file("named", "one", "1") == "{ack}C"
    expect send_file("other", "two", "2") == "{ack}C"
    expect names_in("{gc1}/inbox") == ["_one"] and names_in() == ["_two"]
    expect arrivals("{gc1}/inbox")[0].history.instrument == "gc1"
    expect arrivals()[0].history.instrument is none
  })
}

test "a name is made safe and cut before the time is added, and the history has it as sent" {
  with_server(["--flat-inbox"], () => {
    (sent, safe): (Text, Text) = each(("../../.x", "_x"), ("n".repeat(250), "n".repeat(200)))
    expect send_file("a", sent, "hi") == "{ack}C"
    expect names_in() == ["_{safe}"] and history_names("inbox") == [sent]
  })
}

test "a file that doesn't end never shows in a flat inbox" {
  with_server(["--flat-inbox"], () => {
    begin_file("a", "R", 300)
    expect say("a", block(1, "one")) == ack
    expect paths_in("inbox").is_empty()
    close("a")
    wait(1s)
    expect paths_in("inbox").is_empty() and paths_in("partial").is_empty()
    expect failures() == ["R disconnected"]
  })
}

test "a confirmed file still has a folder of its own in sent/" {
  with_queue([("m", "1")], ["--flat-inbox"], () => {
    expect_batch("a", [("m", "1")])
    [history_path, file] = paths_in("{gc1}/sent")[..] else panic("there aren't just two files")
    expect file == "{history_path.trim_suffix(".history.json")}/m"
    expect files_in("{gc1}/sent") == ["m=1"] and paths_in("{gc1}/inbox").is_empty()
  })
}

test "what's in an inbox stays where it is when the option comes and goes" {
  scenarios.run(main.main, autostart: false, () => {
    for (name, option) in [("a", ""), ("b", " --flat-inbox"), ("c", "")] {
      server = scenarios.start_command("--receive 127.0.0.1:8090{option}")
      wait(1s)
      expect send_file(name, name, name) == "{ack}C"
      close(name)
      server.signal(:term)
      expect server.wait_for_exit(5s) == 0
    }

    paths = paths_in("inbox").map(path => path.trim_prefix("data/inbox/"))
    [a, a_history, c, c_history, b, b_history] = paths[..] else panic("there aren't six files")
    expect a[36..] == "/a" and c[36..] == "/c" and time_in(b) is not none and b[15..] == "_b"
    expect [a_history, b_history, c_history] == [a, b, c].map(path => "{path}.history.json")
  })
}

// This runs many times, with a crash, a power failure, a full disk or a failed sync at each step.
test "whatever fails, a file and its history are delivered both or neither" {
  with_instruments(["--flat-inbox"], () => {
    connect_to("named", 8090)
    was_acknowledged = simulate(() => send_file("named", "run", "hi")).starts_with(ack)
    if each(false, true) { power_loss() } else { kill() }

    // An importer may look before the server is back.
    for path in paths_in("{gc1}/inbox").filter(path => path.ends_with("_run")) {
      expect contents_of(path) == "hi"
      expect json.decode<History>(contents_of("{path}.history.json")).name == "run"
    }

    start([])
    if was_acknowledged or not paths_in("{gc1}/inbox").is_empty() {
      expect names_in("{gc1}/inbox") == ["_run"] and failures(gc1).is_empty()
    }

    expect paths_in("partial").is_empty()
  })
}

test "a history that a crash left alone is taken back by a start without its instrument" {
  with_instruments(["--flat-inbox"], () => {
    connect_to("named", 8090)
    expect send_until_end("named", "run", "hi")
    set_disk_fault(:slow(500ms))
    expect say("named", eot, 10ms) == ""
    scenarios.wait_for(10s, () => not paths_in("{gc1}/inbox").is_empty())
    kill()
    expect history_names("{gc1}/inbox") == ["run"] and files_in("{gc1}/inbox").is_empty()

    set_disk_fault(:ok)
    _ = scenarios.start_command("--receive 127.0.0.1:8090")
    wait(1s)
    expect paths_in("{gc1}/inbox").is_empty() and paths_in("partial").is_empty()
  })
}

// An instrument sends its end again after 10 seconds, and an ACK should come well before that.
fn is_end_acknowledged(connection: Str) -> Bool { say(connection, eot, 7s).starts_with(ack) }

test "a name that comes several times in a second is delivered each time, in order" {
  with_server(["--flat-inbox"], () => {
    contents = ["1", "22", "333", "4444"]
    expect say("a", "") == "C"
    for text in contents {
      expect send_until_end("a", "R", text, is_invited: true)
      expect say("a", eot) == "{ack}C"
      expect arrivals().last()?.at.seconds() == Clock.now().seconds()
    }

    expect names_in() == ["_R", "_R", "_R", "_R"]
    expect arrivals().all(file => file.history.length == file.contents.size)
    expect arrivals().map(file => file.contents) == ["1", "22", "333", "4444"]
  })
}

test "40 instruments that end one name at once are all acknowledged in time, and lose nothing" {
  with_server(["--flat-inbox"], () => {
    contents = List.filled_by(40, i => "x".repeat(i + 1))
    tasks.each_index(40, i => { expect send_until_end("{i}", "R", contents[i]) })
    expect tasks.map_index(40, i => is_end_acknowledged("{i}")).all(is_done => is_done)

    files = arrivals()
    expect files.map(file => file.contents).sorted() == contents
    expect files.all(file => file.history.length == file.contents.size)
    expect files.count(file => file.name == "_R") >= 5
    for file in files.filter(file => file.name != "_R") {
      expect file.name[0] == '-' and file.name[1..9].parse_digits(16) is not none
      expect file.name[9..] == "_R"
    }
  })
}

test "a file is never overwritten after the clock is set back" {
  with_server(["--flat-inbox"], () => {
    began = Clock.now()
    expect send_file("a", "R", "first") == "{ack}C"
    wait(10s)
    move_clock(began - Clock.now())
    expect send_file("b", "R", "second") == "{ack}C"
    expect arrivals().map(file => file.contents) == ["first", "second"]
  })
}

// Ends these files at the same moment, and returns which were acknowledged.
fn end_together(names: [Str]) -> List<Bool> {
  tasks.map_index(names.size, i => is_end_acknowledged("{i}"))
}

// Each file has its own length, which shows whose a history is. A name may look like a history's.
fn expect_own_histories(names: [Str], acknowledged: [Bool]) {
  paths = paths_in("inbox")
  var count = 0
  for i, name in names {
    copies = paths.filter(path => contents_of(path) == "x".repeat(i + 1))
    expect copies.size == 1 or (copies.is_empty() and not acknowledged[i])
    for path in copies {
      expect path.ends_with("_{name}")
      expect json.decode<History>(contents_of("{path}.history.json")).length == i + 1
      count += 2
    }
  }

  expect paths.size == count and paths_in("partial").is_empty()
}

test "whatever fails, files that race for a name each keep their own history" {
  with_server(["--flat-inbox"], () => {
    names: [Str; 2] = each(["R", "R"], ["R", "R.history.json"], ["R.history.json", "R"])
    for i, name in names { expect send_until_end("{i}", name, "x".repeat(i + 1)) }
    acknowledged = simulate(() => end_together(names))
    power_loss()
    start([])
    expect_own_histories(names, acknowledged)
  })
}

test "a file that's named like another's history is delivered as well, whichever comes first" {
  with_server(["--flat-inbox"], () => {
    names: [Str; 2] = each(["R", "R.history.json"], ["R.history.json", "R"])
    for i, name in names { expect send_until_end("{i}", name, "x".repeat(i + 1)) }
    acknowledged = if each(true, false) {
      simulate(only: [], () => end_together(names))
    } else {
      [is_end_acknowledged("0"), is_end_acknowledged("1")]
    }

    expect acknowledged == [true, true]
    expect_own_histories(names, acknowledged)
  })
}

// Fills the inbox with a file for each of the next seconds, as if the clock had been set back.
fn take_names(suffix: Str, seconds: Int) {
  for second in 0..seconds {
    digits = time.format(Clock.now() + 1s * second)[..19].replace("-", "").replace(":", "")
    write_file("data/inbox/{digits.replace("T", "-")}_{suffix}", "old")
  }
}

test "a file or a history that an importer has left alone keeps its name to itself" {
  with_server(["--flat-inbox"], () => {
    expect send_until_end("a", "R", "new")
    take_names(each("R", "R.history.json"), seconds: 3)
    expect is_end_acknowledged("a")
    [old_1, old_2, old_3, file, history_path] =
      paths_in("inbox")[..] else panic("there aren't five")
    expect [old_1, old_2, old_3].all(path => contents_of(path) == "old")
    expect contents_of(file) == "new" and history_path == "{file}.history.json"
  })
}

test "a name that another program takes during a delivery is left to it" {
  with_server(["--flat-inbox"], () => {
    expect send_until_end("a", "R", "new")
    set_disk_fault(:slow(100ms))
    (suffix, delay) = (each("R", "R.history.json"), 100ms * each(1..=6))
    (is_acknowledged, _) = tasks.all(
      () => is_end_acknowledged("a"),
      () => {
        wait(delay)
        if paths_in("inbox").is_empty() { take_names(suffix, seconds: 2) }
      },
    )

    expect is_acknowledged
    [file, history_path] = paths_in("inbox").filter(path => contents_of(path) != "old")[..]
      else panic("there isn't just one new file and its history")
    expect contents_of(file) == "new" and history_path == "{file}.history.json"
    expect paths_in("inbox").size is 2 | 4
  })
}

test "a name in one inbox doesn't hold up the same name in another" {
  with_instruments(["--receive", "127.0.0.1:9000", "--flat-inbox"], () => {
    connect_to("0", 8090)
    connect_to("1", 9000)
    for connection in ["0", "1"] { expect send_until_end(connection, "R", "x") }
    expect end_together(["R", "R"]) == [true, true]
    expect arrivals("{gc1}/inbox")[0].at == arrivals()[0].at
  })
}

test "a race for a name on a slow disk ends soon, even if the clock is set back during it" {
  with_server(["--flat-inbox"], () => {
    names: [Str; 2] = ["R", "R"]
    for i, name in names { expect send_until_end("{i}", name, "x".repeat(i + 1)) }
    set_disk_fault(:slow(200ms))
    (delay, shift) = (each(500ms, 1s, 1500ms, 2s), each(0s, -1h))
    (acknowledged, _) = tasks.all(
      () => end_together(names),
      () => {
        wait(delay)
        move_clock(shift)
      },
    )

    expect acknowledged == [true, true]
    expect_own_histories(names, acknowledged)
  })
}

test "a shutdown cancels a file that's waiting for a name" {
  with_server(["--flat-inbox"], () => {
    expect send_until_end("a", "R", "new")
    take_names("R", seconds: 10)
    (farewell, _) = tasks.all(
      () => say("a", eot, 7s),
      () => {
        wait(500ms)
        send_sigterm()
      },
    )

    expect farewell == cancel
    expect failures() == ["R shutdown"]
    expect paths_in("inbox").size == 10 and paths_in("partial").is_empty()
  })
}
