// Whole transfers in each direction, over a line with generated glitches. The instrument is a plain
// model of a lockstep sender or receiver, and the file always has to arrive exactly.
import server/scenarios { connect_to, wait, write_file }
import ./instrument { ack, begin_file, block, delivered, eot, histories, last_header, nak, say }
import ./main

with scenarios

const flags = ["--receive", "127.0.0.1:8090", "--send", "127.0.0.1:9000"]

// This is longer than any of the server's timeouts.
const patience = 16s

type Filler = counting | zeros | cancels | ends

// Blocks of control bytes and of zeros are the easiest to misread.
fn filled(filler: Filler, size: Size) -> List<u8> {
  List.filled_by(size, at => match filler {
    :counting => u8(at % 251)
    :zeros => 0
    :cancels => 0x18
    :ends => 0x04
  })
}

// Places are taken modulo the packet's size.
type Glitch =
  | flip(at: u16, bit: u8)
  | lose(from: u16, count: u16)
  | noise_before(List<u8>)
  | noise_after(List<u8>)
  | stall(at: u16)
  | lose_reply

// One glitch can cost two of the server's ten tries.
type Glitches = List<Glitch> where it.size <= 4
data Part { filler: Filler, is_long: Bool, glitches: Glitches }
type Parts = List<Part> where it.size <= 6

// Returns the reply that the instrument hears.
fn send_through(glitch: Glitch, packet: [u8]) -> List<u8> {
  var bytes = copy packet
  match glitch {
    :flip(at, bit) => bytes[Int(at) % packet.size] ^= u8(1) << (bit % 8)
    :lose(from, count) => {
      first = Int(from) % packet.size
      bytes.remove_range(first, min(first + 1 + count, packet.size))
    }
    :noise_before(noise) => bytes = concat([noise, packet])
    :noise_after(noise) => bytes.extend(noise)
    :stall(at) => {
      _ = say("a", packet[..Int(at) % packet.size], 1500ms)
      bytes = copy packet[Int(at) % packet.size..]
    }
    :lose_reply => {
      _ = say("a", packet, patience)
      return []
    }
  }

  say("a", bytes, patience)
}

fn send_until_accepted(packet: [u8], glitches: [Glitch]) {
  for glitch in glitches {
    if send_through(glitch, packet).starts_with(ack) { return }
  }

  // A file's end is asked for twice.
  if packet == eot and say("a", packet).starts_with(ack) { return }
  expect say("a", packet).starts_with(ack)
}

fn expect_upload(parts: [Part], padding: u8, at_end: [Glitch]) {
  scenarios.run(main.main, settings: flags, () => {
    pieces = parts.map(part => filled(part.filler, if part.is_long { 1024 } else { 128 }))
    var file = pieces.flat_map(piece => copy piece)
    file.truncate(max(file.size - padding % 128, 0))

    begin_file("a", "run", file.size)
    for index, part in parts {
      send_until_accepted(block(index + 1, pieces[index]), part.glitches)
    }

    send_until_accepted(eot, at_end)
    expect say("a", last_header()) == ack
    expect delivered("run") == [file]
    expect histories("failed").is_empty()
  })
}

test "the server receives a file exactly" (parts: Parts, padding: u8, at_end: Glitches) {
  expect_upload(parts, padding, at_end)
}

test "errors in a block's repeats don't use up the next block's tries" {
  first = Part {
    filler: :zeros,
    is_long: false,
    glitches: [:lose_reply, :stall(1), :stall(1), :stall(1)],
  }

  second = Part { filler: :counting, is_long: false, glitches: [:stall(1), :lose(0, 0)] }
  expect_upload([first, second], 0, [])
}

type Mishap = block_damaged | ack_lost | ack_garbled(u8) | early_nak | early_noise(u8)
type Mishaps = List<Mishap> where it.size <= 4
type Trouble = List<Mishaps> where it.size <= 6

// A receiver that goes by block numbers alone, as old equipment does.
type Model { file: List<u8> = [], blocks: Int = 0 }

fn Model.keep(edit self, frame: [u8]) {
  data = frame[3..frame.size - 2]
  if frame[1] == (@blocks + 1) % 256 {
    @blocks += 1
    @file.extend(data)
  }

  expect frame == block(@blocks, data) and @file.ends_with(data)
}

// No protocol with one-byte replies can survive noise that's exactly an ACK.
fn never_ack(byte: u8) -> u8 {
  if byte == 0x06 { 0x07 } else { byte }
}

// Answers one copy of a block, and returns what the server sends next.
fn Model.answer(edit self, frame: [u8], mishap: Mishap) -> List<u8> {
  if mishap is :block_damaged { return say("a", nak, patience) }
  @keep(frame)
  match mishap {
    :ack_lost => {
      wait(10s)
      say("a", nak, patience)
    }
    :ack_garbled(byte) => say("a", [never_ack(byte)], patience)
    else => {
      // The noise arrives while the block is still on its way, and both copies are acknowledged.
      @keep(say("a", if mishap is :early_noise(byte) { [never_ack(byte)] } else { [0x15] }))
      wait(2s)
      expect say("a", ack, 2s) == ""
      say("a", ack, patience)
    }
  }
}

// The first 32 blocks are clean, so that the trouble can begin in a long block.
test "the server sends a file exactly" (filler: Filler, extra: u8, trouble: Trouble) {
  scenarios.run(main.main, settings: flags, () => {
    file = filled(filler, 5900 + Int(extra))
    write_file("data/outbox/run", file)
    connect_to("a", 9000)
    expect say("a", "C") == instrument.header("run", file.size)

    var model = Model {}, heard = say("a", "{ack}C")
    while heard != eot {
      number = heard[1]
      for mishap in trouble.get(model.blocks - 32) else [] {
        heard = model.answer(heard, mishap)
        if heard == eot or heard[1] != number { break }
      }

      if heard == eot or heard[1] != number { continue }
      model.keep(heard)
      heard = say("a", ack, patience)
    }

    expect say("a", "{ack}C") == last_header()
    expect model.file.starts_with(file) and model.file.size < file.size + 128
  })
}
