// Scenes in which an instrument prints text on the line, beside its replies.
import server/scenarios { connect_to, write_bytes_until }
import ./helpers/dialog { say }
import ./helpers/framing { ack, block, cancel, eot, header, last_header, nak }
import ./helpers/lab {
  failures, files_in, gc1, history_names, paths_in, with_instruments, with_queue,
}

with scenarios

const method = "m".repeat(300)

fn with_queued_method(scene: fn()) { with_queue([("M", method)], scene) }

// Leaves the file's end for the caller to answer.
fn accept_blocks() {
  expect say("a", "C") == header("M", 300)
  expect say("a", "{ack}C") == block(1, method[..128])
  expect say("a", ack) == block(2, method[..128])
  expect say("a", ack) == block(3, method[..44])
  expect say("a", ack) == eot
}

// Returns all that the server sends before it hangs up, which it has to do soon.
fn last_words_after(bytes: [u8], connection: Str = "a") -> List<u8> {
  farewell = write_bytes_until(connection, bytes, 4s, _ => false)
  expect farewell.is_closed()
  farewell.bytes()
}

fn expect_still_queued(failure: Str) {
  expect failures(gc1) == ["M {failure}"]
  expect files_in("{gc1}/queue") == ["M={method}"] and paths_in("{gc1}/sent").is_empty()
}

test "a file whose end is answered with CANs stays queued, whatever is printed beside them" {
  (first, second) = each((cancel, "Disk full\r\n"), (cancel, "C"), ("Disk full\r\n", cancel))
  with_queued_method(() => {
    accept_blocks()
    expect say("a", first, 300ms) == ""
    expect last_words_after(second) == cancel
    expect_still_queued("canceled")
  })
}

test "text after two CANs still cancels a block, but text after an ACK gets it again" {
  with_instruments(["--send", "127.0.0.1:9001"], [("outbox/M", method)], () => {
    for name in ["cancels", "accepts"] {
      connect_to(name, 9001)
      expect say(name, "C") == header("M", 300)
      expect say(name, "{ack}C") == block(1, method[..128])
    }

    expect last_words_after("\x18\x18Disk full\r\n", "cancels") == cancel
    expect say("accepts", "{ack}ok") == block(1, method[..128])
    expect failures() == ["M canceled"]
  })
}

// Any bytes at all. A long text is more than the server keeps of a burst.
data Words { bytes: List<u8> = [], is_long: Bool = false }

fn Words.printed(self) -> List<u8> {
  concat([@bytes, "x".repeat(if @is_long { 5000 } else { 0 })])
}

// Says two CANs between these texts, and pauses after `cans_before_pause` of them.
fn last_words_after_cancel(before: [u8], after: [u8], cans_before_pause: Int?) -> List<u8> {
  var rest = concat([before, "\x18\x18", after])
  if cans_before_pause is some(count) {
    expect say("a", rest[..before.size + count], 300ms) == ""
    rest.remove_range(0, before.size + count)
  }

  last_words_after(rest)
}

type Pause = Int where 1 <= it <= 2

// How many of the answers up to the file's end come before the cancel.
type Progress = Int where 1 <= it <= 5

test "a reply that begins with two CANs cancels any packet, and the file stays queued" (
  progress: Progress,
  after: Words,
  pause: Pause?,
) {
  with_queued_method(() => {
    answers: [Text] = ["C", "{ack}C", ack, ack, ack]
    for answer in answers[..progress] { _ = say("a", answer) }
    expect last_words_after_cancel("", after.printed(), pause) == cancel
    expect_still_queued("canceled")
  })
}

// What has happened to a file's end before the CANs come.
type Ending = unanswered | asked_again | acknowledged | acknowledged_when_asked_again

test "two CANs anywhere in the reply to a file's end keep it queued" (
  ending: Ending,
  before: Words,
  after: Words,
  pause: Pause?,
) {
  with_queued_method(() => {
    accept_blocks()
    if ending is :asked_again | :acknowledged_when_asked_again { expect say("a", nak) == eot }
    is_acknowledged = ending is :acknowledged | :acknowledged_when_asked_again
    if is_acknowledged { expect say("a", ack, 50ms) == "" }

    // Once its last file has ended, a batch that's canceled just hangs up.
    farewell = last_words_after_cancel(before.printed(), after.printed(), pause)
    expect farewell == if is_acknowledged { "" } else { cancel }
    expect_still_queued(if is_acknowledged { "unconfirmed" } else { "canceled" })
  })
}

test "two CANs inside the text that answers a block or a header cancel nothing" {
  with_queued_method(() => {
    noise = concat([each("x", ack), "\x18\x18", "x".repeat(each(1, 2046))])
    for request in [concat(["C"]), noise] { expect say("a", request) == header("M", 300) }
    for answer in [concat([ack, "C"]), noise] {
      expect say("a", answer, 20s) == block(1, method[..128])
    }
  })
}

test "CANs from before an instrument asks for its batch don't cancel that" {
  with_queued_method(() => {
    expect say("a", "{cancel}Disk full\r\n") == ""
    accept_blocks()
  })
}

test "a bare cancel closes a connection that hasn't asked, and fails a file even after an ACK" {
  with_queued_method(() => {
    farewell = write_bytes_until("b", "\x18\x18", 3s, _ => false)
    expect farewell.bytes() == "" and farewell.is_closed()
    expect paths_in(gc1) == ["data/{gc1}/queue/M"]

    expect say("a", "C") == header("M", 300)
    expect say("a", "{ack}C") == block(1, method[..128])
    expect last_words_after(ack + cancel + "\x08".repeat(8)) == cancel
    expect_still_queued("canceled")
  })
}

fn accept_until_empty_header() {
  accept_blocks()
  expect say("a", "{ack}C") == last_header()
}

fn expect_confirmed() {
  expect files_in("{gc1}/sent") == ["M={method}"] and history_names("{gc1}/sent") == ["M"]
  expect failures(gc1).is_empty() and paths_in("{gc1}/queue").is_empty()
}

test "text straight after the empty header's ACK doesn't keep the last file queued" {
  with_queued_method(() => {
    accept_until_empty_header()
    expect last_words_after("{ack}Done\r\n") == ""
    expect_confirmed()
  })
}

test "two CANs straight after the empty header's ACK leave the last file unconfirmed" {
  with_queued_method(() => {
    accept_until_empty_header()
    expect last_words_after("{ack}\x18\x18") == ""
    expect_still_queued("unconfirmed")
  })
}

test "whatever follows the empty header's ACK, only two CANs in a row keep the file queued" (
  first: Words,
  has_cans: Bool,
  second: Words,
  was_refused: Bool,
) {
  with_queued_method(() => {
    accept_until_empty_header()
    if was_refused { expect say("a", "C") == last_header() }

    words = concat([first.printed(), if has_cans { "\x18\x18" } else { "" }, second.printed()])
    expect last_words_after(concat([ack, words])) == ""
    if words.contains("\x18\x18") { expect_still_queued("unconfirmed") } else { expect_confirmed() }
  })
}

test "CANs that come a moment after the ACK's text still keep the file queued" {
  with_queued_method(() => {
    accept_until_empty_header()
    expect say("a", "{ack}Disk full\r\n", 300ms) == ""
    expect last_words_after(cancel) == ""
    expect_still_queued("unconfirmed")
  })
}

test "text before the empty header's ACK gets that header again" {
  with_queued_method(() => {
    accept_until_empty_header()
    expect say("a", concat(["Done", ack, "x".repeat(each(0, 2047))])) == last_header()
    expect paths_in("{gc1}/sent").is_empty()
  })
}

// Block 256 of this file is just like the empty header.
test "text after the ACK of any other packet gets that packet again" {
  zeros = "\0".repeat(256 * 128)
  with_queue([("M", zeros)], ["--short-blocks"], () => {
    packets = [header("M", zeros.size)]
      + List.filled_by(256, at => block(at + 1, zeros[..128]))
      + [copy eot.bytes]
    place = each(0, 1, 256, 257)
    for at, packet in packets[..place + 1] {
      expect say("a", if at == 0 { "C" } else if at == 1 { "{ack}C" } else { ack }) == packet
    }

    expect say("a", "{ack}Done\r\n") == packets[place]
  })
}
