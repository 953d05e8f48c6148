// These are the catalog's check values for CRC-16/XMODEM, and the sum worked out by hand.
expect checksum("123456789", :crc) == [0x31, 0xc3]
expect checksum("123456789", :sum) == [0xdd]

fn sample(size: Size) -> Block {
  Block { number: 7, data: List.filled_by(size, i => u8.wrap(i * 5)) }
}

test "a block is laid out as XMODEM's is" {
  short = encode(sample(128), :sum)
  expect short.size == 132 and short.starts_with([1, 7, 248, 0, 5, 10])

  long = encode(sample(1024), :crc)
  expect long.size == 1029 and long.starts_with([2, 7, 248, 0, 5, 10])
}

test "a block with a flipped bit or a lost byte is refused" {
  check = each(Check.all)
  block = sample(each(128, 1024))
  frame = encode(block, check)
  expect decode(frame, check) == block

  for at in 0..frame.size {
    var flipped = copy frame, shortened = copy frame
    flipped[at] ^= u8(1) << (at % 8)
    _ = shortened.remove(at)
    expect decode(flipped, check) is none
    expect decode(shortened, check) is none
  }
}
