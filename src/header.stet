// Block 0, which comes before each file. It holds the name, a zero byte and the length in decimal.
// Other fields may follow after a space, and are ignored.
must not panic

import ./assembly { FileSize }
import ./wire

pub data Header { name: List<u8>, length: FileSize }

pub type Announcement =
  | file(Header)
  | end_of_batch
  | no_length(name: List<u8>)
  | too_large(name: List<u8>, length: Size?)  // none if it's too large even to record

pub fn Announcement.name(self) -> [u8] {
  match self {
    :file(declared) => declared.name
    :no_length(name) | :too_large(name, _) => name
    :end_of_batch => []
  }
}

pub fn Announcement.length(self) -> Size? {
  match self {
    :file(declared) => declared.length
    :too_large(_, length) => length
    :no_length(_) | :end_of_batch => none
  }
}

const field_ends = ascii_set(" \0")

pub fn parse(data: [u8]) -> Announcement {
  (name, rest) = data.cut(0)
  if name.is_empty() { return :end_of_batch }
  fields = rest else []
  end = fields.find_in(field_ends)
  at_least = fields[..(end else fields.size)].parse_size_clamped() else return :no_length(name)

  // Digits that run to the end of the block may have been cut short.
  is_exact = end is not none and at_least < Size.largest()
  length =
    FileSize.of(at_least) else return :too_large(name, if is_exact { at_least } else { none })
  if is_exact { :file(Header { name, length }) } else { :no_length(name) }
}

// Whether a sender could begin a file with this block. One that's too large counts, since its
// blocks would follow an ACK all the same.
pub fn begins_file(block: wire.Block) -> Bool {
  block.number == 0 and parse(block.data) is :file(_) | :too_large(_, _)
}

// This leaves room for a suffix in the 255 bytes that a disk allows.
const max_name_size = 200

fn is_safe(byte: u8) -> Bool { ' ' <= byte <= '~' and byte is not '/' | '\\' | ':' }

// Whether all that comes before `start` is folders or a drive, and none of the rest is.
spec fn is_start_of_own_name(name: [u8], start: Int) -> Bool {
  has_drive = name.size >= 2 and name[0] is 'A'..='Z' | 'a'..='z' and name[1] == ':'
  0 <= start < name.size
    and (every at in start..name.size { name[at] is not '/' | '\\' })
    and (start == (if has_drive { 2 } else { 0 }) or (start > 0 and name[start - 1] is '/' | '\\'))
}

// Returns the name to deliver a file under. That's the last part of a Unix or DOS path, with `_`
// for a leading dot, for each colon and for each byte that isn't printable ASCII.
pub fn safe_name(name: [u8]) -> List<u8> {
  // It names something in the folder, and isn't hidden, "." or "..".
  claim 1 <= result.size <= 200 and result[0] != '.'
  claim every byte in result { 0x20 <= byte <= 0x7e and byte != '/' and byte != '\\' }

  // It loses only its folders and its drive. Up to 200 other bytes each stay, or become `_`.
  claim every from: Int {
    if is_start_of_own_name(name, from) {
      result.size == min(name.size - from, 200) and every at, byte in result {
        sent = name[from + at]
        is_kept = 0x20 <= sent <= 0x7e and sent != ':' and (at > 0 or sent != '.')
        byte == if is_kept { sent } else { '_' }
      }
    }
  }

  drive_size = if name is [letter, ':', ..] and letter.is_letter() { 2 } else { 0 }
  start = if name.find_last_where(byte => byte is '/' | '\\') is some(at) {
    at + 1
  } else {
    drive_size
  }

  var safe =
    name[start..].first_items(max_name_size).map(byte => if is_safe(byte) { byte } else { '_' })
  if safe.is_empty() { return ['_'] }
  if safe[0] == '.' { safe[0] = '_' }
  safe
}

// Returns the data of a file's block 0, or none if the name doesn't fit in one.
pub fn write(name: [u8], length: Size) -> wire.Payload? {
  wire.pad(concat([name, "\0{length}\0"]), filler: 0)
}
