// Whole uploads over a line with generated glitches. The instrument is a plain model of a lockstep
// sender, and the file always has to arrive exactly.
import server/scenarios { write_bytes }
import ./helpers/dialog { await_offer, patience, say }
import ./helpers/framing {
  Filler, ack, block, cancel, eot, filled, header, invitation, last_header, nak,
}
import ./helpers/lab { delivered, errors_in, failures, histories, paths_in, with_server }

with scenarios

// Places are taken modulo the packet's size.
pub type Glitch =
  | flip(at: u16, bit: u8)
  | lose(from: u16, count: u16)
  | noise_before(List<u8>)
  | noise_after(List<u8>)
  | stall(at: u16)
  | lose_reply
  | lose_end                           // all that follows a block in its data
  | leave_scrap(from: u16, count: u8)  // Only a few bytes arrive, and the NAK is lost too.

// One glitch can cost two of the server's ten tries.
pub type Glitches = List<Glitch> where it.size <= 4

pub data Part {
  filler: Filler,
  is_long: Bool,
  glitches: Glitches,
  holds_a_block: Bool = false,   // a short one with its own number, if it's long
  drops_to_short: Bool = false,  // if its first copy isn't acknowledged
}

pub fn clean_part() -> Part { Part { filler: :counting, is_long: false, glitches: [] } }

pub type Parts = List<Part> where it.size <= 6

// A file that `wraps` begins with clean blocks, so that its third part has the number 0.
pub data Sample {
  parts: Parts,
  wraps: Bool = false,
  padding: u8 = 0,
  at_header: Glitches = [],
  at_end: Glitches = [],
}

pub type Batch = List<Sample> where it.size <= 3

const blocks_before_wrap = 253

// Where a block in another's data ends, counting from the start of that one's frame.
const inner_end = 336

// A scene connects again by itself, which would hide a hang-up.
fn exchange(bytes: [u8], timeout: Duration) -> List<u8> {
  reply = write_bytes("a", bytes, timeout)
  expect not reply.is_closed()
  reply.bytes()
}

// Returns the reply that the instrument hears.
fn send_through(glitch: Glitch, packet: [u8]) -> List<u8> {
  var bytes = copy packet
  match glitch {
    :flip(at, bit) => bytes[Int(at) % packet.size] ^= u8(1) << (bit % 8)
    :lose(from, count) => {
      first = Int(from) % packet.size
      bytes.remove_range(first, min(first + 1 + count, packet.size))
    }
    :noise_before(noise) => bytes = concat([noise, packet])
    :noise_after(noise) => bytes.extend(noise)
    :stall(at) => {
      _ = exchange(packet[..Int(at) % packet.size], 1500ms)
      bytes = copy packet[Int(at) % packet.size..]
    }
    :lose_reply => {
      _ = exchange(packet, patience)
      return []
    }
    :lose_end => bytes.truncate(inner_end)
    :leave_scrap(from, count) => {
      _ = exchange(packet[Int(from) % packet.size..].first_items(2 + count % 16), patience)
      bytes = []
    }
  }

  exchange(bytes, patience)
}

fn send_until_accepted(packet: [u8], glitches: [Glitch]) {
  for glitch in glitches {
    if send_through(glitch, packet).starts_with(ack) { return }
  }

  // A file's end is asked for twice.
  if packet == eot and say("a", packet).starts_with(ack) { return }
  expect say("a", packet).starts_with(ack)
}

// `index` is the place of the last block that it sent, and `sent` is the file so far.
type Instrument { has_crc: Bool, index: Int = 0, sent: List<u8> = [] }

fn connect(has_crc: Bool) -> Instrument {
  await_offer("a", has_crc)
  Instrument { has_crc }
}

fn Part.size(self) -> Size {
  if @is_long { 1024 } else { 128 }
}

fn Sample.length(self) -> Int {
  size = @parts.sum(part => part.size()) + if @wraps { blocks_before_wrap * 128 } else { 0 }
  max(size - @padding % 128, 0)
}

fn Instrument.send_block(edit self, data: [u8], glitches: [Glitch]) {
  @index += 1
  @sent.extend(data)
  send_until_accepted(block(@index, data, @has_crc), glitches)
}

fn Instrument.send_part(edit self, part: Part) {
  var data = filled(part.filler, part.size())
  if part.is_long and part.holds_a_block {
    inner = block(@index + 1, data[..128], @has_crc)
    data = concat([data[..inner_end - 3 - inner.size], inner, data[inner_end - 3..]])
  }

  if not part.drops_to_short or part.glitches.is_empty() { return @send_block(data, part.glitches) }

  // Whatever the server made of the first copy, the instrument didn't hear.
  _ = send_through(part.glitches[0], block(@index + 1, data, @has_crc))
  @send_block(data[..128], part.glitches[1..])
  for piece in data[128..].chunks(128) { @send_block(piece, []) }
}

// Sends the header and the sample's blocks.
fn Instrument.begin(edit self, name: Str, length: Int, sample: Sample) {
  (@index, @sent) = (0, [])
  send_until_accepted(header(name, length, @has_crc), sample.at_header)
  if sample.wraps {
    for index in 0..blocks_before_wrap { @send_block(List.filled(128, u8(index)), []) }
  }

  for part in sample.parts { @send_part(part) }
}

fn Instrument.send_files(edit self, batch: [Sample]) {
  for place, sample in batch {
    @begin("run{place}", sample.length(), sample)
    send_until_accepted(eot, sample.at_end)
    expect delivered("run{place}") == [copy @sent[..sample.length()]]
  }
}

fn expect_upload(has_crc: Bool, batch: [Sample]) {
  with_server(() => {
    var sender = connect(has_crc)
    sender.send_files(batch)
    expect say("a", last_header(has_crc)) == ack
    expect histories("inbox").size == batch.size and failures().is_empty()
  })
}

test "the server receives a batch exactly" (has_crc: Bool, batch: Batch) {
  expect_upload(has_crc, batch)
}

test "errors in a block's repeats don't use up the next block's tries" {
  first = Part {
    filler: :zeros,
    is_long: false,
    glitches: [:lose_reply, :stall(1), :stall(1), :stall(1)],
  }

  second = Part { filler: :counting, is_long: false, glitches: [:stall(1), :lose(0, 0)] }
  expect_upload(true, [Sample { parts: [first, second] }])
}

test "errors in a file's repeated end don't use up the next header's tries" {
  scrap = Glitch.leave_scrap(0, 0)
  expect_upload(false, [
    Sample { parts: [], at_end: [:lose_reply, scrap, scrap] },
    Sample { parts: [], at_header: [scrap, scrap, scrap] },
  ])
}

test "each packet has its own tries, however many the one before it needed" {
  // Each of these costs two tries. The first packet's reply is lost, so its errors are in repeats.
  costly = each(Glitch.leave_scrap(0, 0), :stall(1))
  in_repeats = Glitches([:lose_reply] + List.filled(3, costly))
  in_copies = Glitches(List.filled(4, costly))
  place = each(0..5)
  glitches = List.filled_by(6, at => {
    if at == place { in_repeats } else if at == place + 1 { in_copies } else { Glitches([]) }
  })

  expect_upload(
    each(true, false),
    glitches.chunks(3).map(file => Sample {
      at_header: file[0],
      parts: [Part { filler: :counting, is_long: false, glitches: file[1] }],
      at_end: file[2],
    }),
  )
}

type SkipSize = Int where 1 <= it <= 600

// `count` short blocks never reach the line. With `is_at_end`, they were the file's last.
data Skip { count: SkipSize, is_at_end: Bool = false, is_after_noise: Bool = false }

fn expect_skip_to_fail(has_crc: Bool, earlier: [Sample], sample: Sample, skip: Skip) {
  with_server(() => {
    var sender = connect(has_crc)
    sender.send_files(earlier)
    more = skip.count + if skip.is_at_end { 0 } else { 1 }
    sender.begin("gapped", Sample { ..sample, padding: 0 }.length() + more * 128, sample)

    // No number shows a skip at the end, or one of a whole lap. Then it's the length that does.
    next = block(sender.index + skip.count + 1, "after the gap", has_crc)
    is_seen = not skip.is_at_end and skip.count % 256 != 0
    if not skip.is_at_end {
      if is_seen and skip.is_after_noise {
        expect say("a", concat(["x", next]))
          == if has_crc and sender.index == 0 { "C" } else { nak }
      }

      expect say("a", next) == if is_seen { cancel } else { ack }
    }

    if not is_seen {
      request = if has_crc and sender.index == 0 and skip.is_at_end { "C" } else { nak }
      for _ in 0..9 { expect say("a", eot) == request }
      expect say("a", eot) == cancel
    }

    expect failures() == [if is_seen { "gapped skipped_block" } else { "gapped ended_early" }]
    expect paths_in("inbox").size == earlier.size * 2 and paths_in("partial").is_empty()
  })
}

test "a skip fails its file, and leaves the earlier ones" (
  has_crc: Bool,
  earlier: Sample?,
  sample: Sample,
  skip: Skip,
) {
  expect_skip_to_fail(has_crc, if earlier is some(first) { [first] } else { [] }, sample, skip)
}

test "a skip of about a whole lap fails its file" {
  sample = Sample { parts: List.filled(each(0, 2), clean_part()), wraps: each(false, true) }
  expect_skip_to_fail(true, [], sample, Skip { count: each(1, 254, 255, 256, 257, 512) })
}

// How an instrument leaves a file with no cancel. With `ends`, it takes its first end for accepted.
pub type Departure = falls_silent | makes_noise | ends

pub type Fields = List<u8> where it.size <= 200

// What a header has after its length, which a zero byte or a space ends.
pub data Trailer { has_space: Bool = false, fields: Fields = [], filler: u8 = 0 }

fn Trailer.header(self, has_crc: Bool) -> List<u8> {
  block(0, concat(["next\0100", if @has_space { " " } else { "\0" }, @fields]), has_crc, @filler)
}

// The instrument leaves a file that has `missing` bytes to come, and answers the server's next
// request with another file's header.
pub fn expect_new_start_to_fail(
  has_crc: Bool,
  sample: Sample,
  missing: Int,
  departure: Departure,
  trailer: Trailer = Trailer {},
) {
  with_server(() => {
    var sender = connect(has_crc)
    sender.begin("left", Sample { ..sample, padding: 0 }.length() + missing, sample)
    last_words = match departure {
      :falls_silent => ""
      :makes_noise => "READY"
      :ends => eot
    }

    expect say("a", last_words, patience).size == 1
    expect say("a", trailer.header(has_crc)) == cancel
    expect histories("failed").map(history => history.name) == ["left"]
    expect paths_in("inbox").is_empty() and paths_in("partial").is_empty()
  })
}

test "a header is never added to an earlier file" (
  has_crc: Bool,
  sample: Sample,
  missing: u16,
  departure: Departure,
) {
  expect_new_start_to_fail(has_crc, sample, missing, departure)
}

// What the server hears between a cancel and the next header.
pub type Interlude = silence | noise(List<u8>) | another_cancel | stray_end

// Each of them costs one of the ten tries. Two ends can't be told from the old file's own.
pub type Interludes = List<Interlude>
  where it.size <= 8 and it.count(each => each is :stray_end) <= 1

// The instrument cancels a file that has `missing` bytes to come, and starts a new batch.
pub data Restart {
  missing: u16,
  has_sent_end: Bool = false,  // once, before it cancels
  interludes: Interludes = [],
  waits_it_out: Bool = false,  // until the cancel has taken effect
  has_crc: Bool,
  batch: Batch,
}

// The server asks for something, with a NAK or a C.
fn expect_request(after: [u8]) { expect say("a", after, patience) is [0x15] | ['C'] }

fn Restart.leave_file(self) {
  if @has_sent_end and @missing == 0 { expect_request(eot) }
  expect_request(cancel)
  for interlude in @interludes {
    match interlude {
      :silence => expect_request("")
      :noise(bytes) => expect_request(concat(["x", bytes]))
      :another_cancel => expect_request(cancel)
      :stray_end => expect_request(eot)
    }
  }

  if not @waits_it_out { return }
  var heard = List<u8>()
  while failures().is_empty() { heard.extend(say("a", "", patience)) }

  if not @has_crc {
    for _ in 0..3 { heard.extend(say("a", "", patience)) }
  }

  expect not heard.has(0x18) and heard.ends_with(if @has_crc { "C" } else { "CCC{nak}" })
}

pub fn expect_restart(had_crc: Bool, sample: Sample, restart: Restart) {
  with_server(() => {
    var first = connect(had_crc)
    first.begin("left", Sample { ..sample, padding: 0 }.length() + restart.missing, sample)
    restart.leave_file()

    has_crc = restart.has_crc
    answer = say("a", header("next", 2, has_crc))
    if first.index == 255 and has_crc == had_crc and not restart.waits_it_out {
      expect answer == cancel and failures() == ["left skipped_block"]
      expect paths_in("inbox").is_empty() and paths_in("partial").is_empty()
      return
    }

    expect answer == ack + invitation(has_crc)
    expect failures() == ["left canceled"]
    var second = Instrument { has_crc }
    second.send_block("hi", [])
    send_until_accepted(eot, [])
    expect delivered("next") == [['h', 'i']] and errors_in("inbox").is_empty()

    second.send_files(restart.batch)
    expect say("a", last_header(has_crc)) == ack
    expect histories("failed").size == 1 and paths_in("partial").is_empty()
    expect paths_in("inbox").size == 2 * (restart.batch.size + 1)
  })
}

test "a batch that follows a cancel arrives exactly, and nothing of the canceled file does" (
  had_crc: Bool,
  sample: Sample,
  restart: Restart,
) {
  expect_restart(had_crc, sample, restart)
}

test "a batch follows a cancel, whatever is heard between them" {
  interlude = each(Interlude.silence, :noise([]), :another_cancel, :stray_end)
  expect_restart(
    true,
    Sample { parts: List.filled(each(0, 1), clean_part()) },
    Restart {
      missing: each(0, 100),
      has_sent_end: each(false, true),
      interludes: [interlude] + List.filled(each(0, 7), Interlude.noise([])),
      waits_it_out: each(false, true),
      has_crc: each(true, false),
      batch: [],
    },
  )
}
