// Helpers for scenes that play an instrument. They're written from the protocol's description, and
// use none of the server's code to build a block.
import json
import server/scenarios { TestHost, read_file, read_file_bytes, write_bytes }
import ./history { History }

pub const eot = "\x04"
pub const ack = "\x06"
pub const nak = "\x15"
pub const cancel = "\x18\x18\x18\x18\x18\x18\x18\x18"

fn crc_of(data: [u8]) -> Int {
  var crc = 0
  for byte in data {
    crc ^= Int(byte) << 8
    for _ in 0..8 {
      crc = if crc >= 0x8000 { (crc * 2) ^ 0x11021 } else { crc * 2 }
    }
  }

  crc
}

// The data is padded to the smaller size that holds it.
pub fn block(index: Int, data: [u8], has_crc: Bool = true, padding: u8 = 0x1a) -> List<u8> {
  var padded = copy data
  padded.grow_to(if data.size <= 128 { 128 } else { 1024 }, padding)
  var frame: List<u8> = [if padded.size == 128 { 1 } else { 2 }, u8.wrap(index), ~u8.wrap(index)]
  frame.extend(padded)
  if has_crc {
    frame.put_be16(u16(crc_of(padded)))
  } else {
    frame.push(u8.wrap(padded.sum(byte => Int(byte))))
  }

  frame
}

pub fn header(name: Str, length: Int, has_crc: Bool = true) -> List<u8> {
  block(0, "{name}\0{length}\0", has_crc, padding: 0)
}

pub fn last_header(has_crc: Bool = true) -> List<u8> { block(0, [], has_crc, padding: 0) }

// Sends on the named connection, and returns the answer, or nothing after `timeout`.
pub fn say(connection: Str, bytes: [u8], timeout: Duration = 2s) -> List<u8> {
  write_bytes(connection, bytes, timeout).bytes()
}

// Connects, and sends a file's header.
pub fn begin_file(connection: Str, name: Str, length: Int) {
  expect say(connection, "") == "C"
  expect say(connection, header(name, length)) == "{ack}C"
}

pub fn end_file(connection: Str) {
  expect say(connection, eot) == nak
  expect say(connection, eot) == "{ack}C"
}

// Sends a file over a clean line, and returns whether its end was acknowledged.
pub fn send_file(connection: Str, name: Str, contents: Str) -> Bool {
  if say(connection, "") != "C" or say(connection, header(name, contents.size)) != "{ack}C" {
    return false
  }

  for index, data in contents.bytes.chunks(128).list() {
    if say(connection, block(index + 1, data)) != ack { return false }
  }

  say(connection, eot) == nak and say(connection, eot).starts_with(ack)
}

// Returns the paths of all the files below one of the server's folders, oldest transfer first.
pub fn paths_in(folder: Str) -> List<Text> {
  all = TestHost { id: 0 }.edit_disk(disk => disk.files.keys())
  all.filter(path => path.starts_with("data/{folder}/")).sorted()
}

// Returns the contents of each file that was delivered under this name.
pub fn delivered(name: Str) -> List<List<u8>> {
  paths_in("inbox")
    .filter(path => path.ends_with("/{name}"))
    .filter_map(path => read_file_bytes(path))
}

pub fn histories(folder: Str) -> List<History> {
  paths_in(folder)
    .filter(path => path.ends_with(".history.json"))
    .map(path => json.decode<History>(read_file(path) else panic("it was just listed")))
}

// Returns each error of the folder's only history, as its block and its kind.
pub fn errors_in(folder: Str) -> List<Text> {
  [history] = histories(folder)[..] else panic("there isn't exactly one history")
  history.errors.map(error => "{error.block} {error.kind.name}")
}
