// Scenes about block 256, 512 and so on. The numbers wrap around there, so such a block has a
// header's number, and an instrument that has started again could pass for one that's going on.
import random
import server/scenarios
import ./helpers/dialog { await_offer, end_file, say }
import ./helpers/framing { ack, block, cancel, header, invitation, nak }
import ./helpers/lab { delivered, failures, paths_in, with_server }
import ./noisy_line {
  Departure, Restart, Sample, Trailer, clean_part, expect_new_start_to_fail, expect_restart,
}

with scenarios

fn begin_with_255_blocks(contents: [u8], has_crc: Bool = true) {
  await_offer("a", has_crc)
  expect say("a", header("first", contents.size, has_crc)) == ack + invitation(has_crc)
  for index, data in contents[..255 * 128].chunks(128).list() {
    expect say("a", block(index + 1, data, has_crc)) == ack
  }
}

fn expect_skip() {
  expect failures() == ["first skipped_block"]
  expect paths_in("inbox").is_empty() and paths_in("partial").is_empty()
}

fn expect_last_block_to_deliver(contents: [u8]) {
  expect say("a", block(257, contents[256 * 128..])) == ack
  end_file("a")
  expect delivered("first") == [copy contents] and failures().is_empty()
}

test "a file of random bytes is delivered though its block 256 is damaged once" {
  with_server(() => {
    var generator = random.new(1)
    contents = generator.bytes(32_868)
    begin_with_255_blocks(contents)
    wrapped = block(256, contents[255 * 128..256 * 128])
    expect say("a", wrapped[1..]) == nak
    expect say("a", wrapped) == ack
    expect_last_block_to_deliver(contents)
  })
}

test "block 256 may hold a header if it follows an ACK, and may then be repeated after a NAK" {
  with_server(() => {
    like_header = block(256, "B.DAT\010000\0")
    contents = concat(["a".repeat(255 * 128), like_header[3..131], "z".repeat(100)])
    begin_with_255_blocks(contents)
    expect say("a", like_header) == ack
    if each(false, true) {
      expect say("a", "", 11s) == nak
      expect say("a", like_header) == ack
    }

    expect_last_block_to_deliver(contents)
  })
}

test "block 256 is taken if it holds a header, but is a skip if it then has to be repeated" {
  with_server(() => {
    var data = concat(["run\012\0"])
    data.grow_to(128, each(0, 'x'))
    contents = List.filled(256, data).join([])
    begin_with_255_blocks(contents)
    if each(false, true) {
      expect say("a", block(256, data)[1..]) == nak
      expect say("a", block(256, data)) == cancel
      expect_skip()
    } else {
      expect say("a", block(256, data)) == ack
      end_file("a")
      expect delivered("first") == [contents]
    }
  })
}

test "a header that answers a NAK for block 256 is a skip, whatever fills it" {
  with_server(() => {
    has_crc = each(true, false)
    begin_with_255_blocks("a".repeat(40_000), has_crc)
    expect say("a", "", 11s) == nak
    expect say("a", block(0, "B.DAT\010000\0", has_crc, padding: each(0x1a, ' ', 0))) == cancel
    expect_skip()
  })
}

test "a header that answers a NAK for block 256 is a skip, even if its own file is too large" {
  with_server(() => {
    begin_with_255_blocks("a".repeat(40_000))
    expect say("a", "", 11s) == nak
    expect say("a", block(0, "B.DAT\0{"9".repeat(each(10, 31))}\0")) == cancel
    expect_skip()
  })
}

test "a header that could be the canceled file's block 256 is a skip" {
  with_server(() => {
    begin_with_255_blocks("a".repeat(40_000))
    expect say("a", cancel) == nak
    expect say("a", header("second", 5)) == cancel
    expect_skip()
  })
}

test "a new batch's header isn't taken for block 256 of a file that was canceled" {
  with_server(() => {
    begin_with_255_blocks("a".repeat(40_000), has_crc: false)

    // To an instrument that has started again, this NAK is an invitation.
    expect say("a", cancel) == nak
    expect say("a", header("second", 12_800, has_crc: false)) == cancel
    expect_skip()
  })
}

test "after a cancel, no header is stored as block 256 or taken for its repeat" {
  with_server(() => {
    second = block(0, "second\05\0", padding: each(0, 0x1a))
    begin_with_255_blocks("a".repeat(40_000))
    if each(false, true) { expect say("a", second) == ack }

    expect say("a", cancel) == nak
    expect say("a", second) == cancel
    expect_skip()
  })
}

test "a header isn't added to an earlier file as its numbers wrap around" {
  sample = Sample { parts: List.filled(each(1, 2, 3), clean_part()), wraps: true }
  expect_new_start_to_fail(each(true, false), sample, each(0, 100, 5000), each(Departure.all))
}

test "no header is taken for block 256, whatever follows its length" (
  has_crc: Bool,
  missing: u16,
  departure: Departure,
  trailer: Trailer,
) {
  sample = Sample { parts: [clean_part(), clean_part()], wraps: true }
  expect_new_start_to_fail(has_crc, sample, missing, departure, trailer)
}

test "a batch follows a cancel as the old file's numbers wrap around" {
  sample = Sample { parts: List.filled(each(1, 2, 3), clean_part()), wraps: true }
  expect_restart(each(true, false), sample, Restart {
    missing: each(0, 5000),
    waits_it_out: each(false, true),
    has_crc: each(true, false),
    batch: [],
  })
}
