// Scenes in which an instrument sends files over a bad line.
import random
import server/scenarios { checkpoint, close, set_disk_fault, wait, write_bytes, write_bytes_until }
import ./helpers/dialog { begin_file, end_file, say, send_file }
import ./helpers/framing { ack, block, cancel, eot, last_header, nak }
import ./helpers/lab {
  delivered, errors_in, failures, first_id_in, histories, paths_in, with_server,
}

with scenarios

test "a file survives each kind of glitch, and its history lists them" {
  with_server(() => {
    parts = ["a", "b", "c"].map(letter => letter.repeat(128))
    begin_file("a", "run", 384)
    expect say("a", framing.header("run", 384)) == "{ack}C"
    expect say("a", concat(["\x01\x18\x18\x04", block(1, parts[0])])) == ack
    expect say("a", block(1, parts[0])) == ack
    expect say("a", block(2, parts[1])[..70]) == nak
    expect say("a", "", timeout: 11s) == nak
    expect say("a", block(2, parts[1])) == ack
    expect say("a", eot) == nak
    expect say("a", block(3, parts[2])) == ack
    end_file("a")

    expect delivered("run") == [parts.join("").into_bytes()]
    expect errors_in("inbox") == [
      "0 repeated_block",
      "1 garbage_before_block",
      "1 repeated_block",
      "2 damaged_block",
      "2 timeout",
      "3 early_end",
    ]
  })
}

test "a block is found after more garbage than the server keeps" {
  with_server(() => {
    begin_file("a", "run", 2)
    expect say("a", concat(["\x02\x01".repeat(10_000), block(1, "hi")])) == ack
    end_file("a")
    expect delivered("run") == [['h', 'i']]
  })
}

test "a block of control bytes cancels nothing, whatever part of it is lost" {
  with_server(() => {
    data = each("\x18", "\x04").repeat(128)
    frame = block(2, data)
    begin_file("a", "run", 256)
    expect say("a", block(1, data)) == ack
    for remains in [frame[1..], frame[3..], frame[3..131], frame[3..5], frame[3..4], frame[3..5]] {
      expect say("a", remains) == nak
    }

    expect say("a", frame) == ack
    end_file("a")
    expect delivered("run") == [data.repeat(2).into_bytes()]
  })
}

test "CANs that are all that's left of a block cancel nothing, however many NAKs are lost" {
  with_server(() => {
    data = "\x18".repeat(128)
    begin_file("a", "run", 256)
    expect say("a", block(1, data)) == ack
    expect say("a", block(2, data)[3..13]) == nak
    for _ in 0..each(1, 2, 8) { expect say("a", "", timeout: 11s) == nak }

    expect say("a", block(2, data)) == ack
    end_file("a")
    expect delivered("run") == [data.repeat(2).into_bytes()]
  })
}

test "CANs that are all that's left of a header don't end the batch" {
  with_server(() => {
    begin_file("a", "first", 0)
    end_file("a")
    second = framing.header("\x18".repeat(10), 0)
    expect say("a", second[3..13]) == "C"
    for _ in 0..each(1, 8) { expect say("a", "", timeout: 11s) == "C" }

    expect say("a", second) == "{ack}C"
    end_file("a")
    expect histories("inbox").size == 2
  })
}

// Returns 1,028 bytes with a whole short block 1 at bytes 200 to 333. The first 128 bytes are that
// block's data too, so it can also pass for a short repeat.
fn file_with_a_block_inside() -> List<u8> {
  concat(["x".repeat(200), block(1, "x".repeat(128)), "y".repeat(695)])
}

fn expect_rest_to_deliver(file: [u8]) {
  expect say("a", block(1, file[..1024])) == ack
  expect say("a", block(2, concat([file[1024..], "\x1a".repeat(1020)]))) == ack
  end_file("a")
  expect delivered("run") == [copy file]
}

test "a block inside a long one that lost its end is never taken" {
  with_server(() => {
    file = file_with_a_block_inside()
    begin_file("a", "run", file.size)
    for _ in 0..9 { expect say("a", block(1, file[..1024])[..336]) == "C" }

    expect_rest_to_deliver(file)
  })
}

test "a block inside a long one that lost both its ends isn't stored, or taken for a repeat" {
  with_server(() => {
    file = file_with_a_block_inside()
    outer = block(1, file[..1024])
    begin_file("a", "run", file.size)
    is_repeat = each(false, true)
    if is_repeat { expect say("a", outer) == ack }

    expect say("a", outer[each(1, 3, 202)..336]) == if is_repeat { nak } else { "C" }
    expect_rest_to_deliver(file)
  })
}

test "a file isn't delivered if a long block's ACK was taken for its short repeat's" {
  with_server(() => {
    file = List.filled_by(3072, at => u8(at % 251))
    begin_file("a", "run", file.size)
    expect say("a", block(1, file[..1024])) == ack

    // Noise came before that ACK. So the instrument drops to short blocks, then reads the ACK, and
    // goes on before the server has answered the repeat.
    expect say("a", concat([block(1, file[..128]), block(2, file[128..256])])) == nak
    for index, data in file[128..].chunks(128).list() {
      expect say("a", block(index + 2, data)) == ack
    }

    for _ in 0..9 { expect say("a", eot) == nak }

    expect say("a", eot) == cancel
    expect failures() == ["run doubled_data"]
    expect paths_in("inbox").is_empty() and paths_in("partial").is_empty()
  })
}

fn random_bytes(count: Size) -> List<u8> {
  var generator = random.new(1)
  generator.bytes(count)
}

test "a file isn't delivered if its sender went on in long blocks after a missed short repeat" {
  with_server(() => {
    file = random_bytes(3000)
    begin_file("a", "run", file.size)
    for index, start in [0, 128, 1152, 2176] {
      expect say("a", block(index + 1, file[start..].first_items(1024))) == ack
    }

    for _ in 0..9 { expect say("a", eot) == nak }

    expect say("a", eot) == cancel
    expect failures() == ["run doubled_data"]
    expect paths_in("inbox").is_empty() and paths_in("partial").is_empty()
  })
}

test "a file whose long blocks repeat, or that has a whole block of padding, is delivered" {
  with_server(() => {
    (file, blocks, padding) = each((List.filled(2049, u8(0)), 3, 0), (random_bytes(1024), 2, 0x1a))
    var padded = copy file
    padded.grow_to(blocks * 1024, u8(padding))
    begin_file("a", "run", file.size)
    for index, data in padded.chunks(1024).list() { expect say("a", block(index + 1, data)) == ack }

    end_file("a")
    expect delivered("run") == [file]
  })
}

test "a file arrives though every copy of every block follows garbage" {
  with_server(() => {
    file = List.filled_by(1280, at => u8(at % 251))
    begin_file("a", "run", file.size)
    for index, data in file.chunks(128).list() {
      noisy = concat(["\0", block(index + 1, data)])
      if index < 2 {
        expect say("a", noisy) == if index == 0 { "C" } else { nak }
      }

      expect say("a", noisy) == ack
    }

    end_file("a")
    expect delivered("run") == [file]
  })
}

test "a long block of zeros whose first byte is garbled isn't taken for a short one" {
  with_server(() => {
    begin_file("a", "run", 1024)
    var frame = block(1, "\0".repeat(1024))
    frame[0] = 1
    for piece in frame[..399].chunks(133 / 7) { expect say("a", piece, timeout: 20ms) == "" }
    expect say("a", frame[399..]) == "C"
  })
}

test "a block that trickles in is taken" {
  with_server(() => {
    begin_file("a", "run", 2)
    frame = block(1, "hi")
    for piece in frame[..130].chunks(10) { expect say("a", piece, timeout: 500ms) == "" }
    expect say("a", frame[130..]) == ack
  })
}

test "a sender that cancels, falls silent or hangs up publishes nothing" {
  with_server(() => {
    for name in ["cancels", "silent", "hangs up"] {
      begin_file(name, name, 300)
      expect say(name, block(1, "one")) == ack
      match name {
        "cancels" => {
          expect write_bytes_until(name, cancel, 92s, _ => false).bytes() == nak.repeat(9) + "C"
        }
        "silent" => {
          expect write_bytes_until(name, "", 101s, _ => false).bytes() == nak.repeat(9) + cancel
        }
        else => close(name)
      }
    }

    wait(1s)
    expect failures() == ["cancels canceled", "silent too_many_errors", "hangs up disconnected"]
    expect paths_in("inbox").is_empty() and paths_in("partial").is_empty()
  })
}

test "a file with no header, no length or too large a length is refused" {
  with_server(() => {
    for index, first in [
      block(1, "data"),
      block(0, "run", padding: 0),
      framing.header("run", (1 << 30) + 1),
    ] {
      expect say("{index}", "") == "C"
      expect say("{index}", first) == cancel
    }

    expect failures() == [" skipped_block", "run no_length", "run too_large"]
    begin_file("largest", "run", 1 << 30)
  })
}

test "a length is too large however many digits it has, and zeros before it don't count" {
  with_server(() => {
    for digits in ["9".repeat(18), "9".repeat(31), "12x"] {
      expect say(digits, "") == "C"
      expect say(digits, block(0, "run\0{digits}\0", padding: 0)) == cancel
    }

    expect failures() == ["run too_large", "run too_large", "run no_length"]
    expect histories("failed").all(history => history.length is none)

    expect say("a", "") == "C"
    expect say("a", block(0, "run\0{"0".repeat(30)}5\0", padding: 0)) == "{ack}C"
    expect say("a", block(1, "hello")) == ack
    end_file("a")
    expect delivered("run") == [copy "hello".bytes]
  })
}

type Digit = u8 where '0' <= it <= '9'
type Digits = List<Digit> where it.size <= 100

test "a header is refused as too large exactly when its length is over 1 GiB" (
  leading_zeros: u8,
  digits: Digits,
  trailing_zeros: u8,
) {
  field = concat([
    "0".repeat(1 + leading_zeros),
    digits.map(digit => u8(digit)),
    "0".repeat(Int(trailing_zeros)),
  ])

  // This compares the digits as text, so no number is too large for it.
  number = field[field.skip(0, "0")..]
  is_over = number.size > 10 or (number.size == 10 and number > "1073741824".bytes)
  with_server(() => {
    expect say("a", "") == "C"
    answer = say("a", block(0, concat(["run\0", field, "\0"]), padding: 0))
    expect answer == if is_over { cancel } else { "{ack}C" }
    expect failures() == if is_over { ["run too_large"] } else { [] }
  })
}

test "a lost reply to a file's end doesn't deliver it twice" {
  with_server(() => {
    begin_file("a", "run", 0)
    end_file("a")
    expect say("a", eot) == "{ack}C"
    expect say("a", last_header()) == ack
    expect delivered("run").size == 1
  })
}

test "the tenth repeat of a file's end closes the connection" {
  with_server(() => {
    begin_file("a", "run", 0)
    end_file("a")
    for _ in 0..9 { expect say("a", eot) == "{ack}C" }

    reply = write_bytes_until("a", eot, 2s, _ => false)
    expect reply.bytes() == ack and reply.is_closed()
  })
}

test "an end that's repeated while a slow disk saves the file gets no second ACK" {
  with_server(() => {
    begin_file("a", "first", 0)
    expect say("a", eot) == nak
    set_disk_fault(:slow(3s))
    expect say("a", eot, timeout: 10s) == ""
    expect say("a", eot, timeout: 10s) == "{ack}C"

    // The instrument would take anything more for the answer to its next header.
    expect say("a", "", timeout: 300ms) == ""
    expect say("a", framing.header("second", 0)) == "{ack}C"
  })
}

test "a header whose first byte is garbled to an EOT isn't acknowledged" {
  with_server(() => {
    begin_file("a", "first", 0)
    end_file("a")
    expect say("a", eot, timeout: 200ms) == ""
    expect say("a", framing.header("second", 0)[1..]) == "C"
  })
}

fn ignore_offers(connection: Str, offers: Str) {
  reply = write_bytes_until(connection, "", 1m, so_far => so_far.bytes().size == offers.size)
  expect reply.bytes() == offers
}

test "an instrument that ignores the offer of CRCs sends its batch with sums" {
  with_server(() => {
    ignore_offers("a", "CCC{nak}")
    for name in ["first", "second"] {
      expect say("a", framing.header(name, 2, has_crc: false)) == ack + nak
      expect say("a", block(1, "hi")) == nak
      expect say("a", block(1, "hi", has_crc: false)) == ack
      expect say("a", eot) == nak
      expect say("a", eot) == ack + nak
      expect delivered(name) == [['h', 'i']]
    }

    expect say("a", last_header(has_crc: false)) == ack
    expect histories("inbox").map(history => history.check) == [:sum, :sum]
  })
}

test "an instrument may answer an earlier offer than the latest" {
  with_server(() => {
    ignore_offers("crc", "CCC{nak}")
    expect say("crc", framing.header("run", 2)) == "{ack}C"
    ignore_offers("sum", "CCC{nak}C")
    expect say("sum", framing.header("run", 2, has_crc: false)) == ack + nak
  })
}

test "a sum isn't accepted before it's offered" {
  with_server(() => {
    expect say("a", "") == "C"
    expect say("a", framing.header("run", 2, has_crc: false)) == "C"
  })
}

test "the end of a batch is acknowledged as often as it's repeated" {
  with_server(() => {
    expect say("a", "") == "C"
    expect say("a", last_header()) == ack
    wait(10s)
    expect say("a", last_header()[5..]) == nak
    expect say("a", last_header()) == ack

    silence = write_bytes("a", "", 16s)
    expect silence.bytes() == "" and silence.is_closed()
  })
}

test "a block after the end of a batch is never acknowledged" {
  with_server(() => {
    expect say("a", "") == "C"
    expect say("a", last_header()) == ack
    expect say("a", block(1, "data")) == cancel
  })
}

test "a cancel between files ends the batch, and fails no file" {
  with_server(() => {
    begin_file("a", "run", 0)
    end_file("a")
    reply = write_bytes_until("a", cancel, 92s, _ => false)
    expect reply.bytes() == "C".repeat(9) and reply.is_closed()
    expect delivered("run").size == 1 and failures().is_empty()
  })
}

test "a sender that cancels and hangs up at once has canceled" {
  with_server(() => {
    begin_file("a", "run", 2)
    _ = say("a", cancel, timeout: 10ms)
    close("a")
    wait(1s)
    expect failures() == ["run canceled"]
  })
}

test "a hang-up confirms a cancel after silence, but not after noise" {
  (next_words, failure) = each(("", "canceled"), ("xyz", "disconnected"))
  with_server(() => {
    begin_file("a", "run", 300)
    expect say("a", block(1, "one")) == ack
    expect say("a", cancel) == nak
    expect say("a", next_words, timeout: 11s) == nak
    close("a")
    wait(1s)
    expect failures() == ["run {failure}"]
    expect paths_in("inbox").is_empty() and paths_in("partial").is_empty()
  })
}

test "a header is found after garbage, and the file's history says so" {
  with_server(() => {
    expect say("a", "") == "C"
    expect say("a", "READY\r\n") == "C"
    expect say("a", concat(["sb run\r\n", framing.header("run", 0)])) == "{ack}C"
    end_file("a")
    expect errors_in("inbox") == ["0 damaged_block", "0 garbage_before_block"]
  })
}

test "a line that never falls silent is given up on" {
  with_server(() => {
    begin_file("a", "run", 2)
    var answers = List<u8>()
    for _ in 0..800 {
      answers.extend(say("a", "x", timeout: 900ms))
      if answers.ends_with(cancel) { break }
    }

    expect answers == "C".repeat(9) + cancel
    expect failures() == ["run too_many_errors"]
  })
}

test "the log says how each file ended" {
  with_server(() => {
    since = checkpoint()
    expect send_file("a", "A", "hi") == "{ack}C"
    expect say("a", framing.header("B", 300)) == "{ack}C"
    expect say("a", block(2, "two")) == cancel
    expect since.was_logged("transfer {first_id_in("inbox")} of A was delivered")
    expect since.was_logged("transfer {first_id_in("failed")} of B failed: skipped_block")
  })
}

test "a connection that sends noise and no header is logged, and has no history" {
  with_server(() => {
    since = checkpoint()
    for words in ["", "xyz", "xyz"] { expect say("a", words) == "C" }

    expect write_bytes_until("a", "", 1m, _ => false).is_closed()
    expect since.log_lines().any(logged => logged.ends_with("sent no header, after 2 errors"))
    expect failures().is_empty() and paths_in("inbox").is_empty()
  })
}
