// An instrument's side of a transfer over a clean line, in either direction.
import server/scenarios { write_bytes }
import ./framing { ack, block, eot, header, invitation, last_header, nak }

// This is longer than any of the server's timeouts.
pub const patience = 16s

// Sends on the named connection, and returns the answer, or nothing after `timeout`.
pub fn say(connection: Str, bytes: [u8], timeout: Duration = 2s) -> List<u8> {
  write_bytes(connection, bytes, timeout).bytes()
}

// Connects, and lets the server's offers go by until one has this checksum.
pub fn await_offer(connection: Str, has_crc: Bool) {
  for offer in (if has_crc { "C" } else { "CCC{nak}" }).bytes {
    expect say(connection, "", 4s) == [offer]
  }
}

// Connects, and sends a file's header.
pub fn begin_file(connection: Str, name: Str, length: Int) {
  expect say(connection, "") == "C"
  expect say(connection, header(name, length)) == "{ack}C"
}

pub fn end_file(connection: Str) {
  expect say(connection, eot) == nak
  expect say(connection, eot) == "{ack}C"
}

// Sends a file over a clean line, all but its second end, and returns whether every answer was
// right. It connects first, unless the server has asked for the file already.
pub fn send_until_end(
  connection: Str,
  name: Str,
  contents: Str,
  is_invited: Bool = false,
  has_crc: Bool = true,
  block_size: Size = 128,
) -> Bool {
  if not is_invited and say(connection, "") != "C" { return false }
  if say(connection, header(name, contents.size, has_crc)) != ack + invitation(has_crc) {
    return false
  }

  for index, data in contents.bytes.chunks(block_size).list() {
    if say(connection, block(index + 1, data, has_crc)) != ack { return false }
  }

  say(connection, eot) == nak
}

// Connects and sends a whole file. Returns the answer to its second end, or nothing if an earlier
// answer was wrong.
pub fn send_file(connection: Str, name: Str, contents: Str) -> List<u8> {
  if send_until_end(connection, name, contents) { say(connection, eot) } else { [] }
}

// Asks for a batch of small files, expects exactly these, and accepts the empty header.
pub fn expect_batch(connection: Str, files: [(Str, Str)]) {
  var request: Text = "C"
  for (name, contents) in files {
    expect say(connection, request) == header(name, contents.size)
    request = "{ack}C"
    for index, data in contents.bytes.chunks(128).list() {
      expect say(connection, replace(edit request, ack)) == block(index + 1, data)
    }

    expect say(connection, request) == eot
    request = "{ack}C"
  }

  expect say(connection, request) == last_header()
  expect say(connection, ack) == ""
}

// Accepts a queued file of one block, and leaves its end for the caller to answer.
pub fn accept_until_end(connection: Str, name: Str, contents: Str) {
  expect say(connection, "C") == header(name, contents.size)
  expect say(connection, "{ack}C") == block(1, contents)
  expect say(connection, ack) == eot
}
