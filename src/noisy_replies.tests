// A download in which the instrument's replies are lost, garbled or overtaken by noise. Where
// slow_line.tests models the line's speed, this says exactly when each reply comes.
import server/scenarios { wait, write_file }
import ./helpers/dialog { patience, say }
import ./helpers/framing { Filler, ack, eot, filled, header, last_header, nak }
import ./helpers/lab { with_outbox }
import ./helpers/terminal { Terminal }

with scenarios

type Mishap = block_damaged | ack_lost | ack_garbled(u8) | early_nak | early_noise(u8)
type Mishaps = List<Mishap> where it.size <= 4
type Trouble = List<Mishaps> where it.size <= 6

// No protocol with one-byte replies can survive noise that's exactly an ACK.
fn never_ack(byte: u8) -> u8 {
  if byte == 0x06 { 0x07 } else { byte }
}

// Answers one copy of a block, and returns what the server sends next.
fn answer(edit terminal: Terminal, frame: [u8], mishap: Mishap) -> List<u8> {
  if mishap is :block_damaged { return say("a", nak, patience) }
  expect terminal.answer(frame) == ack
  match mishap {
    :ack_lost => {
      wait(10s)
      say("a", nak, patience)
    }
    :ack_garbled(byte) => say("a", [never_ack(byte)], patience)
    else => {
      // The noise arrives while the block is still on its way, and both copies are acknowledged.
      repeat = say("a", if mishap is :early_noise(byte) { [never_ack(byte)] } else { [0x15] })
      expect terminal.answer(repeat) == ack
      wait(2s)
      expect say("a", ack, 2s) == ""
      say("a", ack, patience)
    }
  }
}

// The first 32 blocks are clean, so that the trouble can begin in a long block.
test "the server sends a file exactly" (filler: Filler, extra: u8, trouble: Trouble) {
  with_outbox([], () => {
    file = filled(filler, 5900 + Int(extra))
    write_file("data/outbox/run", file)
    first = say("a", "C")
    expect first == header("run", file.size)

    var terminal = Terminal {}
    var heard = say("a", terminal.answer(first))
    while heard != eot {
      number = heard[1]
      for mishap in trouble.get(Int(number) - 33) else [] {
        heard = answer(edit terminal, heard, mishap)
        if heard == eot or heard[1] != number { break }
      }

      if heard == eot or heard[1] != number { continue }
      expect terminal.answer(heard) == ack
      heard = say("a", ack, patience)
    }

    expect say("a", "{ack}C") == last_header()
    received = terminal.arriving?.file.contents else panic("it never took the header")
    expect received.starts_with(file) and received.size < file.size + 128
  })
}
