// These tests run the real main on a simulated network, disk and clock.
import tasks
import server/scenarios {
  checkpoint, power_loss, set_disk_fault, start, send_sigterm, write_bytes, write_bytes_until,
}

import ./helpers/dialog { begin_file, end_file, say, send_file }
import ./helpers/framing { ack, block, cancel, eot, header, last_header, nak }
import ./helpers/lab {
  delivered, failures, files_in, histories, history_names, paths_in, with_server,
}

with scenarios

test "a port is announced as it would be written in an option" {
  (host, written) = each(("127.0.0.1", "127.0.0.1:90"), ("::1", "[::1]:90"), ("", ":90"))
  expect ready_line("sending", host, 90)[..] == "sending on {written}"
}

test "a silent instrument is offered both checksums for a minute" {
  with_server(() => {
    offers = write_bytes_until("a", [], 61s, _ => false)
    expect offers.bytes() == "CCC\x15".repeat(5)
    expect offers.is_closed()
  })
}

test "a shutdown doesn't wait for an instrument that hasn't begun" {
  with_server(() => {
    expect write_bytes("a", [], 1s).bytes() == "C"
    since = checkpoint()
    send_sigterm()
    expect since.exit_codes() == [0]
    expect checkpoint().at - since.at < 1000
  })
}

test "a batch is delivered, with each file trimmed to its length" {
  with_server(() => {
    begin_file("a", "first.dat", 1026)
    expect say("a", block(1, "x".repeat(1024))) == ack
    expect say("a", block(2, "y\x1a")) == ack
    expect paths_in("inbox").is_empty()
    end_file("a")

    expect say("a", header("../empty", 0)) == "{ack}C"
    end_file("a")
    expect say("a", last_header()) == ack

    expect delivered("first.dat") == [concat(["x".repeat(1024), "y\x1a"])]
    expect delivered("empty") == [List<u8>()]
    expect histories("inbox").map(history => history.name) == ["first.dat", "../empty"]
    expect histories("inbox").all(history => history.errors.is_empty() and history.failure is none)
  })
}

test "a name loses only its folders and its drive, and its history has it as sent" {
  names: [(Text, Text)] = [
    ("GC1 2027-01-07 08:42:10.csv", "GC1 2027-01-07 08_42_10.csv"),
    ("pH 7 1:10.csv", "pH 7 1_10.csv"),
    ("1:10.csv", "1_10.csv"),
    ("C:RUN.DAT", "RUN.DAT"),
    (`c:\DATA\RUN 12:30:05.CSV`, "RUN 12_30_05.CSV"),
    ("runs/A:B", "A_B"),
    ("C:.x", "_x"),
    ("C:", "_"),
  ]

  is_flat = each(false, true)
  options: List<Str> = if is_flat { ["--flat-inbox"] } else { [] }
  with_server(options, () => {
    expect say("a", "") == "C"
    for (sent, _) in names {
      expect say("a", header(sent, 0)) == "{ack}C"
      end_file("a")
    }

    // Each name follows a time and its `_`, or an id and its `/`.
    start = "data/inbox/".size + if is_flat { 16 } else { 37 }
    history_paths = paths_in("inbox").filter(path => path.ends_with(".history.json"))
    found = List.filled_by(history_paths.size, at => {
      file = history_paths[at].trim_suffix(".history.json")
      expect paths_in("inbox").has(file)
      (histories("inbox")[at].name, Text(file[start..]))
    })

    expect found.sorted() == names.sorted()
  })
}

test "a byte that isn't UTF-8 becomes _ in a file's name, and U+FFFD in its history" {
  with_server(() => {
    expect say("a", "") == "C"
    expect say("a", block(0, concat(["m", [0xe9], "t.csv\00\0"]), padding: 0)) == "{ack}C"
    end_file("a")
    expect files_in("inbox") == ["m_t.csv="] and history_names("inbox") == ["m\u{fffd}t.csv"]
  })
}

test "a skipped block fails its file, and leaves the earlier one" {
  with_server(() => {
    begin_file("a", "good", 0)
    end_file("a")
    expect say("a", header("bad", 300)) == "{ack}C"
    expect say("a", block(1, "one")) == ack
    expect say("a", block(3, "three")) == cancel

    expect histories("inbox").map(history => history.name) == ["good"]
    expect failures() == ["bad skipped_block"]
    expect delivered("bad").is_empty() and paths_in("partial").is_empty()
  })
}

test "a shutdown cancels a file that's arriving, and records why" {
  with_server(() => {
    begin_file("a", "run", 300)
    expect say("a", block(1, "one")) == ack
    since = checkpoint()
    (farewell, _) = tasks.all(() => say("a", "", timeout: 5s), () => send_sigterm())
    expect farewell == cancel
    expect since.exit_codes() == [0]
    expect failures() == ["run shutdown"]
    expect paths_in("inbox").is_empty() and paths_in("partial").is_empty()
  })
}

test "a full disk cancels the file, and the next one arrives once there's room" {
  with_server(() => {
    begin_file("a", "run", 2)
    expect say("a", block(1, "hi")) == ack
    expect say("a", eot) == nak
    set_disk_fault(:full)
    expect say("a", eot) == cancel
    expect paths_in("inbox").is_empty() and paths_in("partial").is_empty()

    set_disk_fault(:ok)
    expect send_file("b", "run", "hi") == "{ack}C"
    expect delivered("run") == [['h', 'i']]
  })
}

test "instruments that send the same name at once each have their file delivered" {
  with_server(() => {
    contents = ["a", "b", "c"].map(letter => letter.repeat(130))
    simulate(only: [], () => {
      answers = tasks.map_index(3, i => send_file("{i}", "run", contents[i]))
      expect answers.all(answer => answer == "{ack}C")
    })

    expect delivered("run").map(file => file.utf8_lossy()).sorted() == contents
  })
}

fn expect_all_or_nothing(contents: Str, was_acknowledged: Bool) {
  power_loss()
  start([])
  if was_acknowledged or not paths_in("inbox").is_empty() {
    expect delivered("run") == [copy contents.bytes]
    expect histories("inbox").size == 1 and failures().is_empty()
  }

  expect paths_in("partial").is_empty()
}

// This runs many times, with a crash, a power failure, a full disk or a failed sync at each step.
test "whatever fails, a file is published whole or not at all, and an acknowledged one is kept" {
  with_server(() => {
    contents = "x".repeat(130)
    answer = simulate(() => send_file("a", "run", contents))
    expect_all_or_nothing(contents, was_acknowledged: answer.starts_with(ack))
  })
}

test "a file whose last sync fails after it's published isn't recorded as failed" {
  with_server(() => {
    was_acknowledged = simulate(
      replay: "error(Disk.sync_yielding, 6, failed(other))",
      () => send_file("a", "run", "hi").starts_with(ack),
    )
    expect not was_acknowledged and delivered("run").size == 1
    expect_all_or_nothing("hi", was_acknowledged)
  })
}
