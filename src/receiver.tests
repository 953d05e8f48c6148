import random
import ./assembly { FileSize }

fn block(number: u8, garbage_before: Size = 0) -> Message {
  :block(Block { number, data: List.filled(128, number) }, garbage_before)
}

// Returns the answer to the last of the messages, in a file of 130 bytes.
fn answer(messages: [Message], check: Check = :crc) -> Action {
  var receiver = Receiver(Assembly(List.filled(128, u8(0)), 130), check)
  for message in messages[..messages.size - 1] {
    expect receiver.hear(message).action is :store(_) | :reply(_)
  }

  receiver.hear(messages[messages.size - 1]).action
}

const nak: Action = :reply([wire.nak])

test "a file is published at its second end" {
  expect answer([block(1), block(2), :end_of_file]) == nak
  expect answer([block(1), block(2), :end_of_file, :end_of_file]) == :publish([2, 2])
  expect answer([block(1), block(2), :end_of_file, block(2), :end_of_file]) == nak
}

test "the invitation is repeated until the first block" {
  expect answer([:silence]) == :reply(['C'])
  expect answer([:silence], :sum) == nak
  expect answer([block(0)]) == :reply([wire.ack, 'C'])
  expect answer([block(1), :silence]) == nak
}

test "a skip after garbage is asked for again before it's believed" {
  expect answer([block(1), block(3, garbage_before: 5)]) == nak
  expect answer([block(1), block(3, garbage_before: 5), block(3, garbage_before: 5)]) == nak
  expect answer([block(1), block(3, garbage_before: 5), block(3)]) == :give_up(:skipped_block)
}

test "with no header, a cancel counts only if the sender is silent at its last try" {
  eight = List.filled(8, Message.silence)
  expect answer([block(1), :cancel] + eight) == nak
  expect answer([block(1), :cancel] + eight + [:silence]) == :abandon(none)
  expect answer([block(1), :cancel, :garbage(9)] + eight) == :abandon(none)
  expect answer([block(1), :cancel] + eight + [:garbage(9)]) == :give_up(:too_many_errors)
  expect answer([block(1), :cancel, block(2), :silence]) == nak
}

test "ten faults in a row end the file, and a new block starts the count again" {
  fault = each(Message.silence, :garbage(9), :cancel, block(1))
  nine = List.filled(9, fault)
  expect answer([block(1)] + nine + [fault]) == :give_up(:too_many_errors)
  expect answer([block(1)] + nine + [block(2), :garbage(9)]) == nak
}

test "a file that keeps ending before its length fails" {
  expect answer([block(1)] + List.filled(10, Message.end_of_file)) == :give_up(:ended_early)
}

test "a short repeat after garbage is asked for again before it's believed" {
  noisy = block(1, garbage_before: 5)
  expect answer([block(1), noisy]) == nak
  expect answer([block(1), noisy, noisy]) == :reply([wire.ack])
}

// How a sender sends one block. It may repeat a long one as a short one, which the server hears or
// misses, and then it goes on from that block's byte 128.
type Copies = short | long | long_then_short | long_then_missed

// The sender follows the plan, and then sends the rest of the file in blocks of the last size.
fn expect_no_doubled_file(length: FileSize, plan: [Copies], ends_long: Bool) {
  var generator = random.new(1)
  file = generator.bytes(length)
  var receiver = Receiver(Assembly(List.filled(128, u8(0)), length), :crc)
  var written = List<u8>(), offset = 0, index = 0, misses = 0, last_size = 0
  while offset < length {
    copies = plan.get(index) else if ends_long { Copies.long } else { :short }
    index += 1
    var data = copy file[offset..].first_items(if copies is :short { 128 } else { 1024 })
    last_size = data.size
    data.grow_to(if copies is :short { 128 } else { 1024 }, 0x1a)
    step = receiver.hear(:block(Block { number: u8.wrap(index), data }, 0))
    :store(bytes) = step.action else panic("the block that's due is stored")
    written.extend(bytes)
    if copies is :long_then_short {
      repeat = Block { number: u8.wrap(index), data: copy data[..128] }
      expect receiver.hear(:block(repeat, 0)).action == :reply([wire.ack])
    }

    if copies is :long_then_missed { misses += 1 }
    offset += if copies is :long { 1024 } else { 128 }
  }

  _ = receiver.hear(:end_of_file)
  :publish(rest) = receiver.hear(:end_of_file).action else {
    expect misses > 0
    return
  }

  // This is the limit that README.md gives: a last block that's so full leaves no whole block over.
  may_get_through = misses == 1 and last_size > 896
  if not may_get_through { expect written + rest == file }
}

type Plan = List<Copies> where it.size <= 8

test "no file is published with a part twice" (length: u16, plan: Plan, ends_long: Bool) {
  expect_no_doubled_file(length % 8192, plan, ends_long)
}

test "no file is published with a part twice, whatever its first three blocks" {
  plan = [each(Copies.all), each(Copies.all), each(Copies.all)]
  length = each(1, 2, 3) * 1024 + each(0, 1, 128, 129)
  expect_no_doubled_file(FileSize(length), plan, ends_long: each(true, false))
}
