// Uploads by an instrument that never clears its input, and takes the next byte there for the
// answer to its latest copy. So noise has it repeat a packet before the real answer comes, and go
// on before the server has answered the repeat.
import server/scenarios
import ./instrument { block, cancel, delivered, eot, nak, paths_in, say }
import ./main
import ./terminal { File, Noise }

with scenarios

// This is longer than any of the server's timeouts.
const patience = 16s

// What happens to one copy of a packet.
type Mishap = unharmed | damaged | lost | reply_lost | noise(Noise)

data Station {
  has_crc: Bool,
  drops_to_short: Bool,   // at its first error, even in a block that it's repeating
  trouble: List<Mishap>,  // for its next copies
  is_long: Bool = true,
  unread: List<u8> = [],
}

type Canceled {}

fn Station.exchange(edit self, bytes: [u8], is_reply_lost: Bool = false) {
  reply = say("a", bytes, if @unread.is_empty() { patience } else { 10ms })
  if reply.ends_with(cancel) { fail Canceled {} }
  if not is_reply_lost { @unread.extend(reply) }
}

// Sends one copy of a packet, and returns whether the next byte of its input is an ACK.
fn Station.is_accepted(edit self, packet: [u8]) -> Bool {
  mishap = if @trouble.is_empty() { Mishap.unharmed } else { @trouble.remove(0) }
  if mishap is :noise(byte) { @unread.push(byte) }
  match mishap {
    :damaged => @exchange(concat(["x", packet[1..]]))
    :lost => @exchange([])
    else => @exchange(packet, is_reply_lost: mishap is :reply_lost)
  }

  not @unread.is_empty() and @unread.remove(0) == 0x06
}

fn Station.await_invitation(edit self) {
  loop {
    if @unread.is_empty() { @exchange([]) }
    if @unread.remove(0) == (if @has_crc { "C" } else { nak }).bytes[0] { return }
  }
}

fn Station.send_file(edit self, file: File) {
  @await_invitation()
  while not @is_accepted(instrument.header(file.name, file.contents.size, @has_crc)) {}

  @await_invitation()
  var offset = 0, index = 1
  while offset < file.contents.size {
    data = file.contents[offset..].first_items(if @is_long { 1024 } else { 128 })
    if @is_accepted(block(index, data, @has_crc)) {
      offset += data.size
      index += 1
    } else if @drops_to_short {
      @is_long = false
    }
  }

  while not @is_accepted(eot) {}
}

// Each of the sizes is in units of 100 bytes.
fn expect_upload(take station: Station, sizes: [Int]) {
  files = List.filled_by(sizes.size, place => File {
    name: "run{place}",
    contents: List.filled_by(sizes[place] * 100, at => u8((at + place) % 251)),
  })

  scenarios.run(main.main, settings: ["--receive", "127.0.0.1:8090"], () => {
    {
      for file in files { station.send_file(file) }
    } catch Canceled(_) {}

    // Whatever is delivered is a file that was sent.
    for file in files {
      expect delivered(file.name).all(contents => contents == file.contents)
    }

    expect paths_in("inbox").size == 2 * files.count(file => delivered(file.name).size == 1)
  })
}

fn any_mishap() -> Mishap {
  each(Mishap.unharmed, :damaged, :lost, :reply_lost, :noise(0x15))
}

test "no two mishaps in a row make a hasty instrument's file arrive with the wrong bytes" {
  trouble = List.filled(each(0..=5), Mishap.unharmed) + [any_mishap(), any_mishap()]
  station = Station { has_crc: each(true, false), drops_to_short: each(true, false), trouble }
  expect_upload(station, [25, 0, 1])
}

// One mishap can cost two of the server's ten tries.
type Trouble = List<Mishap> where it.size <= 12 and it.count(mishap => mishap is not :unharmed) <= 4
type Sizes = List<u8> where 1 <= it.size <= 3

test "a hasty instrument's batch never arrives with the wrong bytes" (
  has_crc: Bool,
  drops_to_short: Bool,
  trouble: Trouble,
  sizes: Sizes,
) {
  expect_upload(Station { has_crc, drops_to_short, trouble }, sizes.map(size => Int(size % 40)))
}
