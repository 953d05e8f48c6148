fn hear(bytes: [u8]) -> Message {
  var burst = Burst()
  burst.add(bytes)
  interpret(burst, :crc)
}

fn block_of(start: [u8], size: Size) -> Block {
  var data = copy start
  data.grow_to(size, 'x')
  Block { number: 4, data }
}

test hear {
  []                       => :silence
  [0x04]                   => :end_of_file
  [0x04, 0xfb]             => :garbage(2)
  [0x18]                   => :garbage(1)
  [0x18, 0x18]             => :cancel
  [0x18, 0x18, 0x08, 0x08] => :cancel
  [0x18, 0x18, 'x']        => :garbage(3)
  ['x', 0x18, 0x18]        => :garbage(3)
}

test "a block is found after garbage" (garbage: List<u8>, is_long: Bool) {
  block = block_of("abc", if is_long { 1024 } else { 128 })
  burst = concat([garbage, wire.encode(block, :crc)])
  may_be_inside = not is_long and any n in 0..256 { garbage.contains([2, u8(n), ~u8(n)]) }
  expect hear(burst)
    == if may_be_inside { :garbage(burst.size) } else { :block(block, garbage.size) }
}

test "a block is found after the start of an earlier copy" {
  block = block_of("abc", 128)
  frame = wire.encode(block, :crc)
  cut = each(1, 3, 70, 132)
  expect hear(concat([frame[..cut], frame])) == :block(block, cut)
}

test "control bytes in a block that lost its start or its end are garbage" {
  frame = wire.encode(block_of(List.filled(128, each(wire.can, wire.eot)), 128), :crc)
  for lost in 1..=131 {
    expect hear(frame[lost..]) == :garbage(133 - lost)
    expect hear(frame[..133 - lost]) == :garbage(133 - lost)
  }
}

test "a block inside a damaged block's data isn't taken for a real one" {
  inner = wire.encode(block_of("inner", 128), :crc)
  outer = wire.encode(block_of(inner, 1024), :crc)
  lost = each(1, 2, 3)
  expect hear(outer[lost..]) == :garbage(1029 - lost)
}

test "a block inside a long one isn't heard, wherever it is and wherever that one is cut" {
  inner = wire.encode(block_of("inner", 128), :crc)
  outer = wire.encode(block_of(concat(["x".repeat(each(0, 1, 500, 891)), inner]), 1024), :crc)
  for size in 1..outer.size { expect hear(outer[..size]) == :garbage(size) }
}
