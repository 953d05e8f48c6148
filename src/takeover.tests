// Scenes in which several connections ask for one instrument's queue.
import net
import tasks
import server/scenarios { connect_to, set_disk_fault, wait, write_bytes, write_bytes_until }
import ./helpers/dialog { accept_until_end, begin_file, end_file, expect_batch, say }
import ./helpers/framing { ack, block, cancel, header, last_header, nak }
import ./helpers/lab { failures, files_in, gc1, gc2, history_names, with_instruments, with_queue }

with scenarios

fn expect_canceled_and_closed(connection: Str) {
  farewell = write_bytes_until(connection, [], 1s, _ => false)
  expect farewell.bytes() == cancel and farewell.is_closed()
}

test "a connection takes over when it asks, and not when it connects" {
  x = "x".repeat(300)
  with_queue([("a", x)], () => {
    expect say("a", "C") == header("a", 300)
    expect say("a", "{ack}C") == block(1, x[..128])
    expect say("b", each("", "login: ")) == ""
    expect say("a", ack) == block(2, x[..128])

    expect_batch("b", [("a", x)])
    expect_canceled_and_closed("a")
    expect failures(gc1) == ["a superseded"]
    expect files_in("{gc1}/sent") == ["a={x}"] and history_names("{gc1}/sent") == ["a"]
  })
}

test "a takeover at any point of a batch resumes at the first unconfirmed file" {
  answers: [Text] = ["C", ack, "C", ack, nak, ack, "C", ack, "C", ack, ack, "C"]
  count = each(1..=answers.size)
  with_queue([("a", "1"), ("b", "2")], () => {
    for answer in answers[..count] { _ = say("a", answer, 500ms) }

    if count < 8 {
      expect_batch("b", [("a", "1"), ("b", "2")])
    } else {
      expect_batch("b", [("b", "2")])
    }

    expect_canceled_and_closed("a")
    expected: List<Text> = match count {
      1..=5 => ["a superseded"]
      6..=7 => ["a unconfirmed", "b superseded"]
      8..=10 => ["b superseded"]
      else => ["b unconfirmed"]
    }

    expect failures(gc1) == expected
    expect files_in("{gc1}/sent") == ["a=1", "b=2"] and history_names("{gc1}/sent") == ["a", "b"]
  })
}

test "a connection that never falls silent is taken over too" {
  with_queue([("a", "1")], () => {
    expect say("a", "C") == header("a", 1)
    (farewell, _) = tasks.all(
      () => {
        for _ in 0..25 {
          heard = say("a", "x", 200ms)
          if not heard.is_empty() { return heard }
        }

        List<u8>()
      },
      () => {
        wait(1s)
        expect_batch("b", [("a", "1")])
      },
    )

    expect farewell == cancel and failures(gc1) == ["a superseded"]
  })
}

test "a connection that has stopped reading is taken over too" {
  with_queue([("a", "x".repeat(200_000))], () => {
    // Its ACKs go on until the server's writes have to wait.
    deaf = net.connect("127.0.0.1", 9011)
    for answer in ["C", "{ack}C"] + List.filled(150, Text(ack)) {
      deaf.add(answer)
      wait(50ms)
    }

    expect say("b", "C", 5s) == header("a", 200_000)
    expect failures(gc1) == ["a superseded"]
  })
}

test "a takeover waits for a confirmed file to move, so it isn't sent again" {
  with_queue([("a", "1")], () => {
    accept_until_end("a", "a", "1")
    expect say("a", "{ack}C") == last_header()
    set_disk_fault(:slow(300ms))
    expect say("a", ack, 100ms) == ""
    expect say("b", "C", 5s) == last_header()
    expect files_in("{gc1}/sent") == ["a=1"] and failures(gc1).is_empty()
  })
}

test "of connections that ask at once, one gets the queue and the rest are canceled" {
  with_queue([("a", "1")], () => {
    names = ["a", "b", "c"]
    heard = simulate(only: [], () => {
      tasks.map(names, name => write_bytes_until(name, "C", 5s, _ => false))
    })

    winner = heard.find_where(reply => not reply.is_closed()) else panic("all were closed")
    expect heard.count(reply => reply.is_closed() and reply.bytes().ends_with(cancel)) == 2
    expect heard[winner].bytes() == header("a", 1)
    for answer in ["{ack}C", ack, "{ack}C", ack] { _ = say(names[winner], answer) }

    expect files_in("{gc1}/sent") == ["a=1"] and history_names("{gc1}/sent") == ["a"]
    offered_in_vain = heard.count(reply => reply.bytes() == header("a", 1) + cancel.bytes)
    expect failures(gc1) == List.filled(offered_in_vain, Text("a superseded"))
  })
}

test "a takeover doesn't disturb receiving, another instrument or the outbox" {
  files: [(Text, Str)] = [("{gc1}/queue/a", "1"), ("{gc2}/queue/a", "1"), ("outbox/a", "1")]
  with_instruments(["--send", "127.0.0.1:9001"], files, () => {
    others = ["gc2", "first", "second"]
    for at, name in others {
      connect_to(name, if at == 0 { 9021 } else { 9001 })
    }

    for name in others { accept_until_end(name, "a", "1") }
    begin_file("upload", "run", 0)

    expect say("a", "C") == header("a", 1)
    expect_batch("b", [("a", "1")])

    end_file("upload")
    for name in others { expect say(name, "{ack}C") == last_header() }
    expect failures(gc1) == ["a superseded"]
    expect failures(gc2).is_empty() and failures().is_empty()
  })
}
