// An instrument's side of a transfer over a clean line, in either direction.
import server/scenarios { write_bytes }
import ./framing { ack, block, eot, header, last_header, nak }

// Sends on the named connection, and returns the answer, or nothing after `timeout`.
pub fn say(connection: Str, bytes: [u8], timeout: Duration = 2s) -> List<u8> {
  write_bytes(connection, bytes, timeout).bytes()
}

// Connects, and sends a file's header.
pub fn begin_file(connection: Str, name: Str, length: Int) {
  expect say(connection, "") == "C"
  expect say(connection, header(name, length)) == "{ack}C"
}

pub fn end_file(connection: Str) {
  expect say(connection, eot) == nak
  expect say(connection, eot) == "{ack}C"
}

// Sends a file over a clean line, and returns whether its end was acknowledged.
pub fn send_file(connection: Str, name: Str, contents: Str) -> Bool {
  if say(connection, "") != "C" or say(connection, header(name, contents.size)) != "{ack}C" {
    return false
  }

  for index, data in contents.bytes.chunks(128).list() {
    if say(connection, block(index + 1, data)) != ack { return false }
  }

  say(connection, eot) == nak and say(connection, eot).starts_with(ack)
}

// Asks for a batch of small files, expects exactly these, and accepts the empty header.
pub fn expect_batch(connection: Str, files: [(Str, Str)]) {
  var request: Text = "C"
  for (name, contents) in files {
    expect say(connection, request) == header(name, contents.size)
    request = "{ack}C"
    for index, data in contents.bytes.chunks(128).list() {
      expect say(connection, replace(edit request, ack)) == block(index + 1, data)
    }

    expect say(connection, request) == eot
    request = "{ack}C"
  }

  expect say(connection, request) == last_header()
  expect say(connection, ack) == ""
}

// Accepts a queued file of one block, and leaves its end for the caller to answer.
pub fn accept_until_end(connection: Str, name: Str, contents: Str) {
  expect say(connection, "C") == header(name, contents.size)
  expect say(connection, "{ack}C") == block(1, contents)
  expect say(connection, ack) == eot
}
