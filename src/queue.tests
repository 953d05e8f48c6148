// Scenes in which an instrument gets its queue, and confirms the files or doesn't.
import file_details
import io
import system
import server/scenarios {
  checkpoint, close, connect_to, main_host, power_loss, remove_file, send_sigterm, start, wait,
  write_file,
}

import ./helpers/dialog { accept_until_end, expect_batch, say }
import ./helpers/framing { ack, block, cancel, eot, header, last_header, nak }
import ./helpers/lab {
  failures, files_in, gc1, gc2, history_names, paths_in, with_instruments, with_queue,
}

with scenarios

const queue = "instruments/gc1/queue"
const sent = "instruments/gc1/sent"

test "confirmed files leave their queue for good, and the outbox's stay" {
  files: [(Text, Str)] = [
    ("{queue}/a", "1"),
    ("{queue}/b", ""),
    ("{queue}/.c", "3"),
    ("{gc2}/queue/d", "4"),
    ("outbox/e", "5"),
  ]

  with_instruments(["--send", "127.0.0.1:9001"], files, () => {
    expect_batch("a", [("a", "1"), ("b", "")])
    power_loss()
    start([])
    expect files_in(sent) == ["a=1", "b="] and files_in(queue) == [".c=3"]
    expect history_names(sent) == ["a", "b"] and failures(gc1).is_empty()
    [history, file, ..] = paths_in(sent)[..] else panic("they were just listed")
    expect file == "{history.trim_suffix(".history.json")}/a"

    expect_batch("b", [])
    connect_to("gc2", 9021)
    expect_batch("gc2", [("d", "4")])
    for name in ["first", "second"] {
      connect_to(name, 9001)
      expect_batch(name, [("e", "5")])
    }
  })
}

test "a file moves as soon as the next header is accepted, and no sooner" {
  with_queue([("a", "1"), ("b", "2")], () => {
    accept_until_end("a", "a", "1")
    expect say("a", "{ack}C") == header("b", 1)
    for answer in [nak, "\x07", "x{ack}", ""] { expect say("a", answer, 20s) == header("b", 1) }

    expect paths_in(sent).is_empty()
    expect say("a", ack, 200ms) == ""
    expect files_in(sent) == ["a=1"] and files_in(queue) == ["b=2"]
  })
}

test "a failed batch resumes at the first unconfirmed file" {
  (a, b, c) = ("a".repeat(300), "b".repeat(300), "c".repeat(300))
  with_queue([("a", a), ("b", b), ("c", c)], () => {
    for answer in ["C", "{ack}C", ack, ack] { _ = say("a", answer) }
    expect say("a", ack) == eot
    expect say("a", "{ack}C") == header("b", 300)
    expect say("a", "{ack}C") == block(1, b[..128])
    expect say("a", ack) == block(2, b[..128])
    close("a")
    wait(1s)
    expect files_in(sent) == ["a={a}"] and history_names(sent) == ["a"]
    expect failures(gc1) == ["b disconnected"]

    expect_batch("b", [("b", b), ("c", c)])
    expect files_in(queue).is_empty()
  })
}

table Stop | failure: Str {
  cancel   | "canceled"
  hang_up  | "disconnected"
  silence  | "too_many_errors"
  shutdown | "shutdown"
}

test "a file is unconfirmed, once, however the batch stops after its end" {
  stop = each(Stop.all)
  has_next = each(false, true)
  files: List<(Str, Str)> = if has_next { [("a", "1"), ("b", "2")] } else { [("a", "1")] }
  with_queue(files, () => {
    accept_until_end("a", "a", "1")
    if each(true, false) {
      expect say("a", "{ack}C") == if has_next { header("b", 1) } else { last_header() }
    } else {
      expect say("a", ack, 200ms) == ""  // The server still awaits an invitation.
    }

    match stop {
      :cancel => _ = say("a", cancel)
      :hang_up => close("a")
      :silence => wait(3m)
      :shutdown => {
        send_sigterm()
        start([])
      }
    }

    wait(1s)
    expect failures(gc1)
      == if has_next { ["a unconfirmed", "b {stop.failure}"] } else { ["a unconfirmed"] }
    expect paths_in(sent).is_empty()
    expect_batch("b", files)
  })
}

test "a file that's removed before its turn doesn't confirm the one before it" {
  with_queue([("a", "1"), ("b", "2")], () => {
    accept_until_end("a", "a", "1")
    remove_file("data/{queue}/b")
    expect say("a", "{ack}C") == last_header()
    expect paths_in(sent).is_empty()
    _ = say("a", ack)
    expect files_in(sent) == ["a=1"] and failures(gc1).is_empty()
  })
}

test "a file is unconfirmed if the one after it can't be opened" {
  with_queue([("a", "1"), ("b", "2")], () => {
    accept_until_end("a", "a", "1")
    main_host().edit_disk(disk => disk.denied.push("data/{queue}/b"))
    expect say("a", "{ack}C") == cancel
    expect failures(gc1) == ["a unconfirmed", "b disk_error"] and paths_in(sent).is_empty()
  })
}

test "with --short-blocks, a file with the longest name goes and moves under all of it" {
  name = List.filled(255, each(u8('n'), 0xe9))
  on_disk = system.decode_file_name(name)
  contents = "x".repeat(5120)
  with_queue([(on_disk, contents)], ["--short-blocks"], () => {
    expect say("a", "C") == block(0, concat([name, "\05120\0"]), padding: 0)
    expect say("a", "{ack}C") == block(1, contents[..128])
    for index in 2..=40 { expect say("a", ack) == block(index, contents[..128]) }

    expect say("a", ack) == eot
    expect say("a", "{ack}C") == last_header()
    _ = say("a", ack)
    expect files_in(sent) == ["{on_disk}={contents}"] and files_in(queue).is_empty()
  })
}

fn replace_queued(name: Str, contents: Str) {
  write_file("data/{queue}/.new", contents)
  main_host().run_function(() => io.rename("data/instruments/gc1/queue/.new", queued_path(name)))
}

fn queued_path(name: Str) -> Path { "data/instruments/gc1/queue/{name}" }

fn names_in_sent() -> List<Text> {
  main_host().run_function(() => io.list_names("data/instruments/gc1/sent"))
}

test "a file that's replaced as it goes is sent whole, and the new one stays for the next batch" {
  (x, y) = ("x".repeat(300), "y".repeat(300))
  with_queue([("m", x)], () => {
    expect say("a", "C") == header("m", 300)
    expect say("a", "{ack}C") == block(1, x[..128])
    expect say("a", ack) == block(2, x[..128])
    replace_queued("m", y)
    expect say("a", ack) == block(3, x[..44])
    expect say("a", ack) == eot
    expect say("a", "{ack}C") == last_header()
    _ = say("a", ack)
    expect history_names(sent) == ["m"] and names_in_sent().size == 1

    expect_batch("b", [("m", y)])
    expect files_in(sent) == ["m={y}"] and files_in(queue).is_empty()
  })
}

type Change = replaced | removed | grown | overwritten_with_same_time

test "if a file changes between its end and the next header, only its history goes to sent/" {
  change = each(Change.all)
  with_queue([("a", "1")], () => {
    accept_until_end("a", "a", "1")
    expect say("a", "{ack}C") == last_header()
    match change {
      :replaced => replace_queued("a", "1")
      :removed => remove_file("data/{queue}/a")
      :grown => write_file("data/{queue}/a", "12")
      :overwritten_with_same_time => main_host().run_function(() => {
        file = io.open_to_write(queued_path("a"))
        before = file.stat()
        file.write_at(0, "2")
        file_details.set_times(queued_path("a"), before.modified, before.modified)
        expect file.stat() == before
      })
    }

    left = files_in(queue)
    _ = say("a", ack)
    expect files_in(queue) == left and failures(gc1).is_empty()
    expect history_names(sent) == ["a"] and names_in_sent().size == 1
  })
}

test "a change in place before a file's end cancels it" {
  with_queue([("a", "1")], () => {
    expect say("a", "C") == header("a", 1)
    expect say("a", "{ack}C") == block(1, "1")
    write_file("data/{queue}/a", "12")
    expect say("a", ack) == cancel
    expect failures(gc1) == ["a file_changed"] and files_in(queue) == ["a=12"]
  })
}

test "a confirmed file that can't be moved stays, and the batch goes on" {
  with_queue([("a", "1"), ("b", "2")], () => {
    since = checkpoint()
    accept_until_end("a", "a", "1")
    main_host().edit_disk(disk => disk.denied.push("data/{queue}/a"))
    expect say("a", "{ack}C") == header("b", 1)
    for answer in ["{ack}C", ack, "{ack}C", ack] { _ = say("a", answer) }

    expect since.was_logged("of a couldn't be moved")
    expect files_in(queue) == ["a=1"] and files_in(sent) == ["b=2"]
    expect history_names(sent) == ["a", "b"] and failures(gc1).is_empty()
  })
}

// This runs many times, with a crash, a power failure, a full disk or a failed sync at each step.
test "whatever fails, each file is whole in the queue or in sent/, where only a confirmed one is" {
  with_queue([("a", "1"), ("b", "2")], () => {
    dialog: [(Text, List<u8>)] = [
      ("C", header("a", 1)),
      ("{ack}C", block(1, "1")),
      (ack, copy eot.bytes),
      ("{ack}C", header("b", 1)),
      ("{ack}C", block(1, "2")),
      (ack, copy eot.bytes),
      ("{ack}C", last_header()),
      (ack, []),
    ]

    // This is the last answer that the instrument gave.
    reached = simulate(() => {
      for at, (answer, expected) in dialog {
        if say("a", answer) != expected { return at }
      }

      dialog.size
    })

    power_loss()
    start([])
    for (file, confirmed_by) in [("a=1", 4), ("b=2", 7)] {
      expect files_in(queue).has(file) or (files_in(sent).has(file) and reached >= confirmed_by)
    }
  })
}
