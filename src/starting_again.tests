// Scenes in which an instrument aborts a file and starts another, on the same connection.
import random
import server/scenarios { write_bytes_until }
import ./helpers/dialog { begin_file, end_file, say, send_until_end }
import ./helpers/framing { ack, block, cancel, eot, header, invitation, last_header, nak }
import ./helpers/lab { delivered, errors_in, failures, histories, paths_in, with_server }
import ./history { Failure }

with scenarios

// Returns all that the server says in that time.
fn say_and_wait(bytes: [u8], time: Duration) -> List<u8> {
  write_bytes_until("a", bytes, time, _ => false).bytes()
}

fn begin_first() {
  begin_file("a", "first", 1000)
  expect say("a", block(1, "old".repeat(42))) == ack
}

// The new batch has this one file, whose history owes nothing to the canceled one's.
fn expect_new_batch_to_arrive(name: Str, contents: Str, has_crc: Bool) {
  expect send_until_end("a", name, contents, is_invited: true, has_crc: has_crc, block_size: 1024)
  expect say("a", eot) == ack + invitation(has_crc)
  expect say("a", last_header(has_crc)) == ack

  expect delivered(name) == [copy contents.bytes]
  expect histories("inbox").map(history => history.check) == [if has_crc { :crc } else { :sum }]
  expect errors_in("inbox").is_empty()
}

fn expect_first_to_fail(failure: Failure) {
  expect failures() == ["first {failure.name}"]
  expect paths_in("partial").is_empty()
}

test "an instrument that cancels may take a NAK for an invitation, and start again with sums" {
  with_server(() => {
    begin_first()
    expect say_and_wait(cancel, 15s) == nak.repeat(2)
    expect_new_batch_to_arrive("second", "hello", has_crc: false)
    expect_first_to_fail(:canceled)
  })
}

test "a file that's sent again after a cancel and noise has only its new contents" {
  with_server(() => {
    begin_first()
    expect say_and_wait(cancel, 5s) == nak
    expect say_and_wait("x\0\x7f", 10s) == nak
    expect_new_batch_to_arrive("first", "new!".repeat(250), has_crc: true)
    expect_first_to_fail(:canceled)
  })
}

test "an instrument that cancels and waits for a C gets one, and no CAN" {
  with_server(() => {
    begin_first()
    expect say_and_wait(cancel, 90s) == nak.repeat(9)
    expect say("a", "") == "C"
    expect_new_batch_to_arrive("second", "hello", has_crc: true)
    expect_first_to_fail(:canceled)
  })
}

test "a header that could be the canceled file's block 256 is a skip" {
  with_server(() => {
    begin_file("a", "first", 40_000)
    for index in 1..=255 { expect say("a", block(index, "data")) == ack }

    expect say("a", cancel) == nak
    expect say("a", header("second", 5)) == cancel
    expect_first_to_fail(:skipped_block)
    expect paths_in("inbox").is_empty()
  })
}

test "after a cancel, no header is stored as block 256 or taken for its repeat" {
  with_server(() => {
    second = block(0, "second\05\0", padding: each(0, 0x1a))
    begin_file("a", "first", 40_000)
    for index in 1..=255 { expect say("a", block(index, "data")) == ack }
    if each(false, true) { expect say("a", second) == ack }

    expect say("a", cancel) == nak
    expect say("a", second) == cancel
    expect_first_to_fail(:skipped_block)
  })
}

test "a new header may be a long one, and is asked for again if it follows garbage" {
  with_server(() => {
    (name, has_crc) = ("n".repeat(each(1, 150)), each(true, false))
    begin_first()
    expect say("a", cancel) == nak
    expect say("a", concat(["sb\r\n", header(name, 5, has_crc)])) == nak
    expect failures().is_empty()
    expect_new_batch_to_arrive(name, "hello", has_crc)
    expect_first_to_fail(:canceled)
  })
}

test "a good block ends a cancel, so a header after it starts nothing" {
  with_server(() => {
    begin_first()
    expect say("a", cancel) == nak
    expect say("a", each(block(1, "old".repeat(42)), block(2, "more"))) == ack
    expect say("a", header("second", 5, has_crc: false)) == nak
    expect say("a", header("second", 5)) == cancel
    expect_first_to_fail(:skipped_block)
  })
}

test "CANs that are all that's left of a repeated header cancel nothing" {
  with_server(() => {
    name = "\x18".repeat(10)
    begin_file("a", name, 0)
    expect say("a", header(name, 0)[3..13]) == "C"
    expect say("a", header(name, 0)) == "{ack}C"
    end_file("a")
    expect histories("inbox").size == 1 and failures().is_empty()
  })
}

test "once a cancel has taken effect, the offers are a new connection's, and no end gets an ACK" {
  with_server(() => {
    begin_file("a", "earlier", 0)
    end_file("a")
    expect say("a", header("first", 0)) == "{ack}C"
    expect say_and_wait(cancel, 92s) == "C".repeat(10)

    offers = write_bytes_until("a", eot, 61s, _ => false)
    expect offers.bytes() == "CC{nak}" + "CCC{nak}".repeat(4) and offers.is_closed()
    expect_first_to_fail(:canceled)
    expect histories("inbox").size == 1
  })
}

fn begin_with_255_blocks(contents: [u8], has_crc: Bool = true) {
  for offer in (if has_crc { "C" } else { "CCC{nak}" }).bytes { expect say("a", "", 4s) == [offer] }
  expect say("a", header("first", contents.size, has_crc)) == ack + invitation(has_crc)
  for index, data in contents[..255 * 128].chunks(128).list() {
    expect say("a", block(index + 1, data, has_crc)) == ack
  }
}

test "a header that answers a NAK for block 256 is a skip, whatever fills it" {
  with_server(() => {
    has_crc = each(true, false)
    begin_with_255_blocks("a".repeat(40_000), has_crc)
    expect say("a", "", 11s) == nak
    expect say("a", block(0, "B.DAT\010000\0", has_crc, padding: each(0x1a, ' ', 0))) == cancel
    expect_first_to_fail(:skipped_block)
    expect paths_in("inbox").is_empty()
  })
}

test "a header that answers a NAK for block 256 is a skip, even if its own file is too large" {
  with_server(() => {
    begin_with_255_blocks("a".repeat(40_000))
    expect say("a", "", 11s) == nak
    expect say("a", block(0, "B.DAT\0{"9".repeat(each(10, 31))}\0")) == cancel
    expect_first_to_fail(:skipped_block)
  })
}

fn expect_last_block_to_deliver(contents: [u8]) {
  expect say("a", block(257, contents[256 * 128..])) == ack
  end_file("a")
  expect delivered("first") == [copy contents] and failures().is_empty()
}

test "block 256 may hold a header if it follows an ACK, and may then be repeated after a NAK" {
  with_server(() => {
    like_header = block(256, "B.DAT\010000\0")
    contents = concat(["a".repeat(255 * 128), like_header[3..131], "z".repeat(100)])
    begin_with_255_blocks(contents)
    expect say("a", like_header) == ack
    if each(false, true) {
      expect say("a", "", 11s) == nak
      expect say("a", like_header) == ack
    }

    expect_last_block_to_deliver(contents)
  })
}

test "a file of random bytes is delivered though its block 256 is damaged once" {
  with_server(() => {
    var generator = random.new(1)
    contents = generator.bytes(32_868)
    begin_with_255_blocks(contents)
    wrapped = block(256, contents[255 * 128..256 * 128])
    expect say("a", wrapped[1..]) == nak
    expect say("a", wrapped) == ack
    expect_last_block_to_deliver(contents)
  })
}
