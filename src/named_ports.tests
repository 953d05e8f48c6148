// Scenes in which instruments have their own ports and folders.
import tasks
import server/scenarios {
  TestHost, connect_to, read_file, run_command, send_sigterm, start, write_file,
}

import ./helpers/dialog { begin_file, expect_batch, say, send_file }
import ./helpers/framing { ack, block, cancel }
import ./helpers/lab { files_in, gc1, gc2, histories, history_names, paths_in, with_instruments }
import ./main

with scenarios

fn has_folder(path: Str) -> Bool { TestHost { id: 0 }.edit_disk(disk => disk.is_folder(path)) }

test "files with one name, from one address at once, each go to their own port's inbox" {
  with_instruments(["--receive", "127.0.0.1:9000", "--send", "127.0.0.1:9001"], () => {
    connect_to("one", 8090)
    connect_to("two", 9020)
    connect_to("three", 9000)
    simulate(only: [], () => {
      answers = tasks.map(["one", "two", "three"], word => send_file(word, "RESULT.DAT", word))
      expect answers.all(answer => answer == "{ack}C")
    })

    expect files_in("{gc1}/inbox") == ["RESULT.DAT=one"]
    expect files_in("{gc2}/inbox") == ["RESULT.DAT=two"]
    expect files_in("inbox") == ["RESULT.DAT=three"]
    expect histories("{gc1}/inbox").map(history => history.instrument) == ["gc1"]
    expect histories("{gc2}/inbox").map(history => history.instrument) == ["gc2"]
    expect read_file(paths_in("inbox")[1]) is some(report) and not report.contains("instrument")
  })
}

test "a file that fails is recorded in its own instrument's folder, and nothing else is left" {
  with_instruments(() => {
    connect_to("two", 9020)
    begin_file("two", "run", 300)
    expect say("two", block(2, "skipped")) == cancel
    expect histories("{gc2}/failed").map(history => history.instrument) == ["gc2"]
    expect ["instruments", "failed", "partial"].flat_map(folder => paths_in(folder)).size == 1
  })
}

test "each sending port sends only its own files" {
  files = [("{gc1}/queue/a", "1"), ("{gc2}/queue/d", "2"), ("outbox/e", "3")]
  with_instruments(["--send", "127.0.0.1:9001"], files, () => {
    connect_to("gc2", 9021)
    connect_to("anyone", 9001)
    simulate(only: [], () => {
      _ = tasks.all(
        () => expect_batch("a", [("a", "1")]),
        () => expect_batch("gc2", [("d", "2")]),
        () => expect_batch("anyone", [("e", "3")]),
      )
    })

    expect history_names("{gc1}/sent") == ["a"] and history_names("{gc2}/sent") == ["d"]
    expect history_names("sent") == ["e"]
    expect histories("{gc1}/sent")[0].instrument == "gc1"
  })
}

test "an instrument's folders are made at the start, and outlast its place in the list" {
  with_instruments(files: [("{gc2}/queue/d", "2")], () => {
    send_sigterm()
    write_file("list", "ms 127.0.0.1:8090")
    start([])
    for name in ["ms", "gc1", "gc2"] {
      for folder in ["inbox", "queue", "sent", "failed"] {
        expect has_folder("data/instruments/{name}/{folder}")
      }
    }

    expect files_in("{gc2}/queue") == ["d=2"]
  })
}

// Runs the server with this list, expecting it to exit at once.
fn expect_refusal(list: Str, arguments: Str, exit_code: Int, message: Str) {
  scenarios.run(main.main, autostart: false, files: [("list", list)], () => {
    outcome = run_command("{arguments} --data new")
    expect outcome.exit_code == exit_code and outcome.stderr.contains(message)
    expect not has_folder("new")
  })
}

test "a bad line exits with 2 and is named, before the data folder is made" {
  third = each(
    "../x 127.0.0.1:9020",
    "GC2 127.0.0.1:9020",
    "gc1 127.0.0.1:9020",
    "gc2 127.0.0.1:9010",
    "gc2 127.0.0.1:9020 127.0.0.1:9011",
    "gc2",
    "gc2 127.0.0.1:9020 127.0.0.1:9021 127.0.0.1:9022",
    "gc2 127.0.0.1:9000",
    "gc2 127.0.0.1:9001",
  )

  expect_refusal(
    "# lab\ngc1 127.0.0.1:9010 127.0.0.1:9011\n{third}\n",
    "--instruments list --receive 127.0.0.1:9000 --send 127.0.0.1:9001",
    2,
    "line 3",
  )
}

test "a list of nothing but comments exits with 2" {
  expect_refusal("# lab\n# gc1 :9010\n", "--instruments list", 2, "no instruments")
}

test "beside a list, --receive and --send can't repeat each other" {
  expect_refusal("gc1 :9010", "--instruments list --receive :9000 --send :9000", 2, "same address")
}

test "--receive is needed if there's no list" {
  expect_refusal("", "--send 127.0.0.1:9001", 2, "--receive")
}

test "an unreadable list exits with 1" { expect_refusal("", "--instruments lost", 1, "lost") }

test "a port that can't be opened exits with 1" {
  with_instruments(() => {
    expect run_command("--instruments list --data other").exit_code == 1
  })
}
