// Uploads by an instrument that never clears its input, and takes the next byte there for the
// answer to its latest copy. So noise has it repeat a packet before the real answer comes, and go
// on before the server has answered the repeat.
import server/scenarios
import ./helpers/dialog { patience, say }
import ./helpers/framing { block, cancel, eot, header, invitation }
import ./helpers/lab { delivered, failures, paths_in, with_server }
import ./helpers/terminal { File, Noise }

with scenarios

// What happens to one copy of a packet.
type Mishap = unharmed | damaged | lost | reply_lost | noise(Noise)

data Station {
  has_crc: Bool,
  drops_to_short: Bool,   // at its first error, even in a block that it's repeating
  trouble: List<Mishap>,  // for its next copies
  pause: Duration,        // after each reply
  is_long: Bool = true,
  unread: List<u8> = [],
  is_copy_lost: Bool = false,  // its latest one

  // If the copy after a repeat is lost whole, the repeat gets an ACK of its own, which may pass for
  // the next packet's. No server can prevent that, since it looks the same as a lost ACK.
  was_misled: Bool = false,
}

type Canceled {}

fn Station.exchange(edit self, bytes: [u8], timeout: Duration) {
  reply = say("a", bytes, timeout)
  if reply.ends_with(cancel) { fail Canceled {} }
  if reply.has(0x06) and @is_copy_lost { @was_misled = true }
  @unread.extend(reply)
}

// Sends one copy of a packet, and returns whether the next byte of its input is an ACK.
fn Station.is_accepted(edit self, packet: [u8]) -> Bool {
  mishap = if @trouble.is_empty() { Mishap.unharmed } else { @trouble.remove(0) }
  @is_copy_lost = mishap is :lost
  if mishap is :noise(byte) { @unread.push(byte) }
  arriving: List<u8> = match mishap {
    :damaged => concat(["x", packet[1..]])
    :lost => []
    else => copy packet
  }

  earlier = @unread.size
  @exchange(arriving, if earlier == 0 { patience } else { 10ms })
  if mishap is :reply_lost { @unread.truncate(earlier) }
  is_ack = not @unread.is_empty() and @unread.remove(0) == 0x06
  @exchange([], @pause)

  // A second ACK would pass for the next packet's.
  if is_ack and not @was_misled { expect not @unread.has(0x06) }
  is_ack
}

fn Station.await_invitation(edit self) {
  loop {
    if @unread.is_empty() { @exchange([], patience) }
    if @unread.remove(0) == invitation(@has_crc).bytes[0] { return }
  }
}

fn Station.send_file(edit self, file: File) {
  @await_invitation()
  while not @is_accepted(header(file.name, file.contents.size, @has_crc)) {}

  @await_invitation()
  var offset = 0, index = 1
  while offset < file.contents.size {
    data = file.contents[offset..].first_items(if @is_long { 1024 } else { 128 })
    if @is_accepted(block(index, data, @has_crc)) {
      offset += data.size
      index += 1
    } else if @drops_to_short {
      @is_long = false
    }
  }

  while not @is_accepted(eot) {}

  expect @was_misled or delivered(file.name) == [file.contents]
}

// Each of the sizes is in units of 100 bytes.
fn expect_upload(take station: Station, sizes: [Int]) {
  files = List.filled_by(sizes.size, place => File {
    name: "run{place}",
    contents: List.filled_by(sizes[place] * 100, at => u8((at + place) % 251)),
  })

  with_server(() => {
    {
      for file in files { station.send_file(file) }
    } catch Canceled(_) {
      if not station.was_misled {
        expect station.drops_to_short
        expect failures() is [failure] and failure.ends_with(" doubled_data")
      }
    }

    // Whatever is delivered is a file that was sent.
    for file in files {
      expect delivered(file.name).all(contents => contents == file.contents)
    }

    expect paths_in("inbox").size == 2 * files.count(file => delivered(file.name).size == 1)
  })
}

fn any_mishap() -> Mishap {
  each(Mishap.unharmed, :damaged, :lost, :reply_lost, :noise(0x15))
}

test "a hasty instrument's batch arrives exactly, or fails as doubled, after any two mishaps" {
  trouble = List.filled(each(0..=5), Mishap.unharmed) + [any_mishap(), any_mishap()]
  station = Station {
    has_crc: each(true, false),
    drops_to_short: each(true, false),
    trouble,
    pause: each(10ms, 500ms),
  }

  expect_upload(station, [25, 0, 1])
}

// One mishap can cost two of the server's ten tries.
type Trouble = List<Mishap> where it.size <= 12 and it.count(mishap => mishap is not :unharmed) <= 4
type Sizes = List<u8> where 1 <= it.size <= 3

test "a hasty instrument's batch arrives exactly, or fails as doubled" (
  has_crc: Bool,
  drops_to_short: Bool,
  trouble: Trouble,
  is_prompt: Bool,
  sizes: Sizes,
) {
  pause = if is_prompt { 10ms } else { 500ms }
  expect_upload(
    Station { has_crc, drops_to_short, trouble, pause },
    sizes.map(size => Int(size % 40)),
  )
}
