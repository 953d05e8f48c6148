// A model of an instrument that receives a batch, and of the serial line that leads to it. The line
// takes time to carry each packet, so those that the server sends too soon wait behind one another.
import ./dialog { say }
import ./framing { ack, block, cancel, eot, invitation, nak }

pub data File { name: Text, contents: List<u8> }

// It goes by block numbers alone, as old equipment does, and expects never to miss a block.
pub data Terminal {
  has_crc: Bool = true,
  asks_for_end_twice: Bool = true,
  files: List<File> = [],
  arriving: Arriving? = none,
  is_done: Bool = false,
}

pub data Arriving { file: File, length: Int, blocks: Int = 0, has_heard_end: Bool = false }

// Returns its reply to a packet that arrived undamaged.
pub fn Terminal.answer(edit self, packet: [u8]) -> Text {
  if packet == eot { return @answer_end() }
  size = if packet[0] == 1 { 128 } else { 1024 }
  data = packet[3..3 + size]
  if packet != block(packet[1], data, @has_crc) { return nak }  // It has the other checksum.

  edit arriving = @arriving else {
    expect packet[1] == 0
    return @answer_header(data)
  }

  if packet[1] == (arriving.blocks + 1) % 256 {
    expect arriving.file.contents.size < arriving.length
    arriving.blocks += 1
    arriving.file.contents.extend(data)
  }

  expect packet[1] == arriving.blocks % 256
  if arriving.blocks == 0 { return ack + invitation(@has_crc) }
  expect arriving.file.contents.ends_with(data)
  ack
}

fn Terminal.answer_header(edit self, data: [u8]) -> Text {
  [name, digits, ..] = data.split(0).list() else panic("a header has two zeros")
  if name.is_empty() {
    @is_done = true
    return ack
  }

  length = digits.to_int() else panic("a header has a length")
  @arriving = Arriving { file: File { name: name.utf8_lossy(), contents: [] }, length }
  ack + invitation(@has_crc)
}

fn Terminal.answer_end(edit self) -> Text {
  if edit @arriving is some(arriving) {
    if @asks_for_end_twice and not replace(edit arriving.has_heard_end, true) { return nak }
    expect arriving.file.contents.size >= arriving.length
    expect arriving.file.contents[arriving.length..].all(byte => byte == 0x1a)
    arriving.file.contents.truncate(arriving.length)
    @files.push(arriving.file)
    @arriving = none
  }

  ack + invitation(@has_crc)
}

// What happens to one copy of a packet. No protocol with one-byte replies can survive noise that's
// exactly an ACK.
pub type Noise = u8 where it != 0x06

pub type Mishap =
  | unharmed
  | damaged
  | reply_lost
  | reply_garbled(Noise)
  | noise(Noise)  // This reaches the server halfway through the copy.
  | slow_reply    // The instrument takes 20 seconds.

// `trouble` has the mishaps of a packet's first copies, by that packet's place in the batch.
pub data Line { baud: Int, trouble: Map<Int, List<Mishap>> = Map() }

type Event = arrival(packet: List<u8>, mishap: Mishap) | noise(u8)

// What's on the line, in the order that it will happen.
type Traffic {
  events: List<(MonotonicTime, Event)> = [],
  busy_until: MonotonicTime,
  packets: Int = 0,
  copies: Int = 0,  // of the latest packet
  latest_number: u8? = none,
}

fn Traffic.carry(edit self, line: Line, packet: [u8]) {
  if replace(edit @latest_number, packet.get(1)) != packet.get(1) {
    // Otherwise the reply to an earlier packet could pass for this one's.
    expect @events.is_empty()
    @packets += 1
    @copies = 0
  }

  mishap = line.trouble.get(@packets - 1)?.get(@copies) else :unharmed
  @copies += 1
  start = max(@busy_until, Clock.monotonic())
  crossing = 10s * packet.size / line.baud
  if mishap is :noise(byte) { @events.push((start + crossing / 2, :noise(byte))) }
  @busy_until = start + crossing + if mishap is :slow_reply { 20s } else { 0s }
  @events.push((@busy_until, :arrival(packet, mishap)))
}

// The simulated network takes a few milliseconds, and a shorter read would miss a prompt answer.
const shortest_read = 10ms

// Asks for the batch on the connection "a", and returns how many copies of packets it was sent.
pub fn Terminal.download(edit self, line: Line) -> Int {
  var traffic = Traffic { busy_until: Clock.monotonic() }
  var reply = copy invitation(@has_crc).bytes, timeouts = 0, copies = 0
  while not @is_done {
    next = traffic.events.first()?.0 else (traffic.busy_until + 10s * (timeouts + 1))
    heard = say("a", replace(edit reply, []), max(next - Clock.monotonic(), shortest_read))
    if not heard.is_empty() {
      expect heard != cancel

      // A repeat can follow at once, if a request crosses with the packet.
      half = heard.size / 2
      for packet in heard.chunks(if heard[..half] == heard[half..] { half } else { heard.size }) {
        traffic.carry(line, packet)
        copies += 1
      }

      timeouts = 0
    } else if traffic.events.is_empty() {
      timeouts += 1
      expect timeouts < 10
      reply.extend(if @arriving is none { invitation(@has_crc) } else { nak })
    } else {
      reply = @react(traffic.events.remove(0).1)
    }
  }

  _ = say("a", reply)
  copies
}

// Returns what reaches the server.
fn Terminal.react(edit self, event: Event) -> List<u8> {
  match event {
    :noise(byte) => [byte]
    :arrival(_, :damaged) => copy nak.bytes
    :arrival(packet, mishap) => {
      answer = @answer(packet)
      match mishap {
        :reply_lost => []
        :reply_garbled(byte) => [byte]
        else => answer.into_bytes()
      }
    }
  }
}
