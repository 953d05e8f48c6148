// Scenes in which an instrument aborts a file and starts another, on the same connection.
import server/scenarios { write_bytes_until }
import ./helpers/dialog { begin_file, end_file, say, send_until_end }
import ./helpers/framing { ack, block, cancel, eot, header, invitation, last_header, nak }
import ./helpers/lab { delivered, errors_in, failures, histories, paths_in, with_server }
import ./history { Failure }

with scenarios

// Returns all that the server says in that time.
fn say_and_wait(bytes: [u8], time: Duration) -> List<u8> {
  write_bytes_until("a", bytes, time, _ => false).bytes()
}

fn begin_first() {
  begin_file("a", "first", 1000)
  expect say("a", block(1, "old".repeat(42))) == ack
}

// The new batch has this one file, whose history owes nothing to the canceled one's.
fn expect_new_batch_to_arrive(name: Str, contents: Str, has_crc: Bool) {
  expect send_until_end("a", name, contents, is_invited: true, has_crc: has_crc, block_size: 1024)
  expect say("a", eot) == ack + invitation(has_crc)
  expect say("a", last_header(has_crc)) == ack

  expect delivered(name) == [copy contents.bytes]
  expect histories("inbox").map(history => history.check) == [if has_crc { :crc } else { :sum }]
  expect errors_in("inbox").is_empty()
}

fn expect_first_to_fail(failure: Failure) {
  expect failures() == ["first {failure.name}"]
  expect paths_in("partial").is_empty()
}

test "an instrument that cancels may take a NAK for an invitation, and start again with sums" {
  with_server(() => {
    begin_first()
    expect say_and_wait(cancel, 15s) == nak.repeat(2)
    expect_new_batch_to_arrive("second", "hello", has_crc: false)
    expect_first_to_fail(:canceled)
  })
}

test "a file that's sent again after a cancel and noise has only its new contents" {
  with_server(() => {
    begin_first()
    expect say_and_wait(cancel, 5s) == nak
    expect say_and_wait("x\0\x7f", 10s) == nak
    expect_new_batch_to_arrive("first", "new!".repeat(250), has_crc: true)
    expect_first_to_fail(:canceled)
  })
}

test "an instrument that cancels and waits for a C gets one, and no CAN" {
  with_server(() => {
    begin_first()
    expect say_and_wait(cancel, 90s) == nak.repeat(9)
    expect say("a", "") == "C"
    expect_new_batch_to_arrive("second", "hello", has_crc: true)
    expect_first_to_fail(:canceled)
  })
}

test "a new header may be a long one, and is asked for again if it follows garbage" {
  with_server(() => {
    (name, has_crc) = ("n".repeat(each(1, 150)), each(true, false))
    begin_first()
    expect say("a", cancel) == nak
    expect say("a", concat(["sb\r\n", header(name, 5, has_crc)])) == nak
    expect failures().is_empty()
    expect_new_batch_to_arrive(name, "hello", has_crc)
    expect_first_to_fail(:canceled)
  })
}

test "a header that's too large still ends a canceled file, and then fails by itself" {
  with_server(() => {
    begin_file("a", "A", 300)
    expect say("a", block(1, "one")) == ack
    expect say("a", cancel) == nak
    expect say("a", header("B", 1_073_741_825)) == cancel
    expect failures() == ["A canceled", "B too_large"]
    expect histories("failed")[1].length == 1_073_741_825
  })
}

test "a good block ends a cancel, so a header after it starts nothing" {
  with_server(() => {
    begin_first()
    expect say("a", cancel) == nak
    expect say("a", each(block(1, "old".repeat(42)), block(2, "more"))) == ack
    expect say("a", header("second", 5, has_crc: false)) == nak
    expect say("a", header("second", 5)) == cancel
    expect_first_to_fail(:skipped_block)
  })
}

test "CANs that are all that's left of a repeated header cancel nothing" {
  with_server(() => {
    name = "\x18".repeat(10)
    begin_file("a", name, 0)
    expect say("a", header(name, 0)[3..13]) == "C"
    expect say("a", header(name, 0)) == "{ack}C"
    end_file("a")
    expect histories("inbox").size == 1 and failures().is_empty()
  })
}

test "once a cancel has taken effect, the offers are a new connection's, and no end gets an ACK" {
  with_server(() => {
    begin_file("a", "earlier", 0)
    end_file("a")
    expect say("a", header("first", 0)) == "{ack}C"
    expect say_and_wait(cancel, 92s) == "C".repeat(10)

    offers = write_bytes_until("a", eot, 61s, _ => false)
    expect offers.bytes() == "CC{nak}" + "CCC{nak}".repeat(4) and offers.is_closed()
    expect_first_to_fail(:canceled)
    expect histories("inbox").size == 1
  })
}
