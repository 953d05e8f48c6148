// Scenes in which an instrument asks for the outbox.
import system
import tasks
import server/scenarios {
  checkpoint, close, remove_file, wait, write_bytes, write_bytes_until, write_file,
}
import ./helpers/dialog { accept_until_end, begin_file, end_file, say }
import ./helpers/framing { ack, block, cancel, eot, last_header, nak }
import ./helpers/lab { errors_in, failures, first_id_in, histories, history_names, with_outbox }

with scenarios

test "each instrument gets the outbox in order, with the checksum that it asks for" {
  with_outbox([("two", ""), ("one", "hi"), (".draft", "x"), ("old/three", "x")], () => {
    for (name, request, has_crc) in [("a", "C", true), ("b", nak, false)] {
      expect say(name, request) == framing.header("one", 2, has_crc)
      expect say(name, ack) == ""
      expect say(name, request) == block(1, "hi", has_crc)
      expect say(name, ack) == eot
      expect say(name, nak) == eot
      expect say(name, ack + request) == framing.header("two", 0, has_crc)
      expect say(name, ack + request) == eot
      expect say(name, ack + request) == last_header(has_crc)
      expect write_bytes(name, ack, 1s).is_closed()
    }

    expect histories("sent").map(history => history.name) == ["one", "two", "one", "two"]
    expect histories("sent").all(history => history.errors.is_empty())
  })
}

test "a name that isn't UTF-8 is sent as it is on the disk, even the longest" {
  name = List.filled(each(1, 255), u8(0xe9))
  with_outbox([(system.decode_file_name(name), "x".repeat(100))], () => {
    expect say("a", "C") == block(0, concat([name, "\0100\0"]), padding: 0)
  })
}

test "a receiver that cancels, or refuses a block ten times, fails the file" {
  with_outbox([("run", "hi")], () => {
    for name in ["a", "b"] { expect say(name, "C") == framing.header("run", 2) }
    expect say("a", "\x18\x18") == cancel
    expect say("b", "{ack}C") == block(1, "hi")
    for _ in 0..9 { expect say("b", nak) == block(1, "hi") }

    expect say("b", nak) == cancel
    expect failures() == ["run canceled", "run too_many_errors"]
    expect histories("sent").is_empty()
  })
}

test "a file that's removed before its turn is left out" {
  with_outbox([("one", ""), ("two", "")], () => {
    expect say("a", "C") == framing.header("one", 0)
    remove_file("data/outbox/two")
    expect say("a", "{ack}C") == eot
    expect say("a", "{ack}C") == last_header()
  })
}

test "a file that changes while it's being sent is canceled" {
  with_outbox([("run", "hi")], () => {
    expect say("a", "C") == framing.header("run", 2)
    expect say("a", "{ack}C") == block(1, "hi")
    write_file("data/outbox/run", "hello")
    expect say("a", ack) == cancel
    expect failures() == ["run file_changed"]
  })
}

// After a repeat, the server waits a while for late replies before it goes on.
const late = 20s

test "a garbled, refused or lost reply gets the same block again" {
  with_outbox([("run", "hi")], () => {
    expect say("a", "C") == framing.header("run", 2)
    expect say("a", "{ack}C") == block(1, "hi")
    for answer in ["\x07", "x{ack}", "\x18", nak, ""] {
      expect say("a", answer, late) == block(1, "hi")
    }

    expect say("a", ack, late) == eot
    expect say("a", "{ack}C") == last_header()
    expect errors_in("sent") == [
      "1 garbled_reply",
      "1 garbled_reply",
      "1 garbled_reply",
      "1 rejected_block",
      "1 timeout",
    ]
  })
}

test "when noise has a block sent twice, the second ACK isn't taken for the next block's" {
  with_outbox([("run", "a".repeat(128) + "b")], () => {
    first = block(1, "a".repeat(128))
    expect say("a", "C") == framing.header("run", 129)
    expect say("a", "{ack}C") == first

    // Each copy takes three seconds to cross the serial line, and this NAK is noise.
    expect say("a", nak) == first
    wait(3s)
    expect say("a", ack, 3s) == ""
    expect say("a", ack, late) == block(2, "b")
    expect say("a", nak) == block(2, "b")
  })
}

test "blocks drop to short ones after an error, but never while one is being repeated" {
  with_outbox([("run", "x".repeat(8192))], () => {
    short = "x".repeat(128)
    long = "x".repeat(1024)
    expect say("a", "C") == framing.header("run", 8192)
    expect say("a", "{ack}C") == block(1, short)
    for index in 2..=32 { expect say("a", ack) == block(index, short) }

    expect say("a", ack) == block(33, long)
    expect say("a", ack) == block(34, long)
    for _ in 0..5 { expect say("a", nak) == block(34, long) }

    expect say("a", ack, late) == block(35, short)
  })
}

test "a file of 5 KiB ends with a long block, unless the server has --short-blocks" {
  is_short_only = each(true, false)
  options: List<Str> = if is_short_only { ["--short-blocks"] } else { [] }
  with_outbox([("run", "x".repeat(5120))], options, () => {
    short = "x".repeat(128)
    expect say("a", "C") == framing.header("run", 5120)
    expect say("a", "{ack}C") == block(1, short)
    for index in 2..=32 { expect say("a", ack) == block(index, short) }

    if is_short_only {
      for index in 33..=40 { expect say("a", ack) == block(index, short) }
    } else {
      expect say("a", ack) == block(33, "x".repeat(1024))
    }

    expect say("a", ack) == eot
    expect say("a", "{ack}C") == last_header()
    expect histories("sent").size == 1 and failures().is_empty()
  })
}

test "with --short-blocks, a header may still be long, and long blocks are still received" {
  name = "n".repeat(200)
  with_outbox([(name, "hi")], ["--short-blocks"], () => {
    expect say("a", "C") == framing.header(name, 2)

    begin_file("uploader", "run", 1024)
    expect say("uploader", block(1, "x".repeat(1024))) == ack
    end_file("uploader")
  })
}

test "a batch that noise started with sums changes to CRCs, and keeps them once they're accepted" {
  with_outbox([("run", "hi")], () => {
    expect say("a", nak) == framing.header("run", 2, has_crc: false)
    expect say("a", "C") == framing.header("run", 2)
    expect say("a", "{ack}C", late) == block(1, "hi")
    for _ in 0..5 { expect say("a", nak) == block(1, "hi") }
  })
}

test "a receiver that keeps refusing a header with a CRC is tried with a sum" {
  with_outbox([("run", "hi")], () => {
    for request in ["C", nak, nak] { expect say("a", request) == framing.header("run", 2) }

    expect say("a", nak) == framing.header("run", 2, has_crc: false)
    expect say("a", ack + nak, late) == block(1, "hi", has_crc: false)
  })
}

test "two instruments get the outbox at once" {
  with_outbox([("run", "hi")], () => {
    heard = simulate(only: [], () => tasks.map(["a", "b"], name => {
      ["C", "{ack}C", ack, "{ack}C"].map(answer => say(name, answer))
    }))

    batch = [framing.header("run", 2), block(1, "hi"), copy eot.bytes, last_header()]
    expect heard.all(packets => packets == batch)
    expect histories("sent").size == 2
  })
}

test "a batch goes on after an invitation that's garbled or lost" {
  with_outbox([("run", "hi")], () => {
    expect say("a", "C") == framing.header("run", 2)
    expect say("a", ack) == ""
    expect say("a", each("c", ""), late) == block(1, "hi")
  })
}

test "a receiver that never asks is sent nothing, and is dropped after a minute" {
  with_outbox([("run", "hi")], () => {
    reply = write_bytes("a", "login: ", 61s)
    expect reply.bytes() == "" and reply.is_closed()
    expect failures().is_empty()
  })
}

test "a file whose end is accepted was sent, even if the receiver hangs up at once" {
  with_outbox([("run", "")], () => {
    expect say("a", "C") == framing.header("run", 0)
    expect say("a", "{ack}C") == eot
    for _ in 0..each(0, 1, 2) { expect say("a", nak) == eot }

    _ = say("a", ack, 10ms)
    close("a")
    wait(1s)
    expect histories("sent").size == 1 and failures().is_empty()
  })
}

test "an empty header that's refused ten times is only logged, and its file stays sent" {
  with_outbox([("M", "hi")], () => {
    since = checkpoint()
    accept_until_end("a", "M", "hi")
    expect say("a", "{ack}C") == last_header()
    for _ in 0..9 { expect say("a", nak) == last_header() }

    farewell = write_bytes_until("a", nak, 2s, _ => false)
    expect farewell.bytes() == "" and farewell.is_closed()
    expect history_names("sent") == ["M"] and errors_in("sent").is_empty() and failures().is_empty()
    expect since.was_logged("transfer {first_id_in("sent")} of M was sent")
    expect since.log_lines().any(logged => {
      logged.ends_with("didn't confirm the end of its batch: too_many_errors")
    })
  })
}

test "if the header went with both checksums and no invitation tells which, a block settles it" {
  with_outbox([("run", "hi")], () => {
    expect say("a", nak) == framing.header("run", 2, has_crc: false)

    // This C is noise, and the ACK is the first copy's.
    expect say("a", "C") == framing.header("run", 2)
    for answer in [ack, nak, nak] { expect say("a", answer, late) == block(1, "hi") }

    expect say("a", nak) == block(1, "hi", has_crc: false)
    expect say("a", ack, late) == eot
    expect say("a", ack + nak) == last_header(has_crc: false)
    expect histories("sent").map(history => history.check) == [:sum]
  })
}

test "a cancel is heard while the server waits for an invitation or for late replies" {
  with_outbox([("run", "hi")], () => {
    expect say("a", "C") == framing.header("run", 2)
    if each(false, true) { expect say("a", "C") == framing.header("run", 2) }

    expect say("a", ack, 200ms) == ""
    expect say("a", cancel) == cancel
    expect failures() == ["run canceled"]
  })
}

test "a file that shrinks while it's being sent is canceled, and not padded" {
  with_outbox([("run", "x".repeat(200))], () => {
    expect say("a", "C") == framing.header("run", 200)
    expect say("a", "{ack}C") == block(1, "x".repeat(128))
    write_file("data/outbox/run", "x".repeat(150))
    expect say("a", ack) == cancel
    expect failures() == ["run file_changed"]
  })
}
