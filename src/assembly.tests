fn block(number: Int, fill: u8, size: Size = 128) -> Block {
  Block { number: u8.wrap(number), data: List.filled(size, fill) }
}

fn start(length: FileSize) -> Assembly { Assembly(block(0, 'h').data, length) }

// Adds blocks that must all be accepted, and returns the whole file.
fn assemble(length: FileSize, blocks: [Block]) -> List<u8>? {
  var assembly = start(length), file = List<u8>()
  for each_block in blocks {
    placement = assembly.add(each_block)
    expect placement is :next(_) | :repeat
    if placement is :next(bytes) { file.extend(bytes) }
  }

  file + (try assembly.finish())
}

test "a file is trimmed to its length, even if it ends with the padding byte" {
  length = each(0, 1, 127, 128, 129, 256)
  expect assemble(length, [block(1, 0x1a), block(2, 0x1a)]) == List.filled(length, u8(0x1a))
}

expect assemble(0, []) == []
expect assemble(129, [block(1, 'a')]) is none

test "every block may be repeated, through two wraps of the numbers" {
  var blocks: List<Block> = [block(0, 'h')], file = List<u8>()
  for index in 1..=600 {
    for _ in 0..2 { blocks.push(block(index, u8(index % 251))) }
    file.grow_by(128, u8(index % 251))
  }

  expect assemble(600 * 128, blocks) == file
}

test "equal blocks in a row aren't repeats" {
  expect assemble(256, [block(1, 'a'), block(2, 'a')]) == List.filled(256, u8('a'))
}

test "a long block may be repeated as a short one" {
  file = assemble(256, [block(1, 'a', 1024), block(1, 'a'), block(2, 'b')])
  expect file == concat(["a".repeat(128), "b".repeat(128)])
}

test "a skip, a step back, or other data under the last number is out of sequence" {
  var assembly = start(1000)
  expect assembly.add(block(0, 'g')) is :out_of_sequence
  expect assembly.add(block(2, 'b')) is :out_of_sequence
  _ = assembly.add(block(1, 'a'))
  _ = assembly.add(block(2, 'b'))
  expect assembly.add(each(block(4, 'd'), block(1, 'a'), block(2 + 256, 'z'))) is :out_of_sequence
}

test "data seems doubled only after an overlap inside the file, and with 896 bytes to spare" {
  for (length, second, is_doubled) in [
    (1280, block(2, 'a'), true),
    (1281, block(2, 'a'), false),
    (1280, block(2, 'b'), false),
    (2049, block(2, 'a', 1024), false),
    (1024, block(2, 'a'), false),
  ] {
    var assembly = start(FileSize(length))
    for next in [block(1, 'a', 1024), second, block(3, 'c', 1024)] { _ = assembly.add(next) }
    expect assembly.seems_doubled() == is_doubled
  }
}

test "long blocks seem doubled only if all 896 bytes overlap, and a whole block is to spare" {
  for (length, same, is_doubled) in [
    (2048, 896, true),
    (2049, 896, false),
    (2048, 895, false),
    (1024, 896, true),
  ] {
    second = Block { number: 2, data: concat(["a".repeat(same), "b".repeat(1024 - same)]) }
    var assembly = start(FileSize(length))
    for next in [block(1, 'a', 1024), second, block(3, 'c', each(128, 1024))] {
      _ = assembly.add(next)
    }

    expect assembly.seems_doubled() == is_doubled
  }
}
