// Scenes in which an instrument prints text on the line, beside its replies.
import server/scenarios { connect_to, write_bytes_until }
import ./instrument { ack, block, cancel, eot, header, histories, paths_in, say }
import ./lab { failures, files_in, gc1, with_lab }

with scenarios

const method = "m".repeat(300)

fn with_queued_method(scene: fn()) { with_lab([], [("{gc1}/queue/M", method)], scene) }

// Leaves the file's end for the caller to answer.
fn accept_blocks() {
  expect say("a", "C") == header("M", 300)
  expect say("a", "{ack}C") == block(1, method[..128])
  expect say("a", ack) == block(2, method[..128])
  expect say("a", ack) == block(3, method[..44])
  expect say("a", ack) == eot
}

// Returns all that the server sends before it hangs up, which it has to do soon.
fn last_words_after(bytes: [u8], connection: Str = "a") -> List<u8> {
  farewell = write_bytes_until(connection, bytes, 4s, _ => false)
  expect farewell.is_closed()
  farewell.bytes()
}

fn expect_still_queued(failure: Str) {
  expect failures() == ["M {failure}"]
  expect files_in("{gc1}/queue") == ["M={method}"] and paths_in("{gc1}/sent").is_empty()
}

test "a file whose end is answered with CANs stays queued, whatever is printed beside them" {
  (first, second) = each((cancel, "Disk full\r\n"), (cancel, "C"), ("Disk full\r\n", cancel))
  with_queued_method(() => {
    accept_blocks()
    expect say("a", first, 300ms) == ""
    expect last_words_after(second) == cancel
    expect_still_queued("canceled")
  })
}

test "text after two CANs still cancels a block, but text after an ACK gets it again" {
  with_lab(["--send", "127.0.0.1:9001"], [("outbox/M", method)], () => {
    for name in ["cancels", "accepts"] {
      connect_to(name, 9001)
      expect say(name, "C") == header("M", 300)
      expect say(name, "{ack}C") == block(1, method[..128])
    }

    expect last_words_after("\x18\x18Disk full\r\n", "cancels") == cancel
    expect say("accepts", "{ack}ok") == block(1, method[..128])
    expect histories("failed").map(history => history.failure) == [:canceled]
  })
}
