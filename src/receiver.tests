fn block(number: u8, garbage_before: Size = 0) -> Message {
  :block(Block { number, data: List.filled(128, number) }, garbage_before)
}

// Returns the answer to the last of the messages, in a file of 130 bytes.
fn answer(messages: [Message], check: Check = :crc) -> Action {
  var receiver = Receiver(Assembly(List.filled(128, u8(0)), 130), check)
  for message in messages[..messages.size - 1] {
    expect receiver.hear(message).action is :store(_) | :reply(_)
  }

  receiver.hear(messages[messages.size - 1]).action
}

const nak: Action = :reply([wire.nak])

test "a file is published at its second end" {
  expect answer([block(1), block(2), :end_of_file]) == nak
  expect answer([block(1), block(2), :end_of_file, :end_of_file]) == :publish([2, 2])
  expect answer([block(1), block(2), :end_of_file, block(2), :end_of_file]) == nak
}

test "the invitation is repeated until the first block" {
  expect answer([:silence]) == :reply(['C'])
  expect answer([:silence], :sum) == nak
  expect answer([block(0)]) == :reply([wire.ack, 'C'])
  expect answer([block(1), :silence]) == nak
}

test "a skip after garbage is asked for again before it's believed" {
  expect answer([block(1), block(3, garbage_before: 5)]) == nak
  expect answer([block(1), block(3, garbage_before: 5), block(3, garbage_before: 5)]) == nak
  expect answer([block(1), block(3, garbage_before: 5), block(3)]) == :give_up(:skipped_block)
}

test "a cancel counts only if the sender then stays silent to its last try" {
  eight = List.filled(8, Message.silence)
  expect answer([block(1), :cancel] + eight) == nak
  expect answer([block(1), :cancel] + eight + [:silence]) == :give_up(:canceled)
  expect answer([block(1), :cancel, :garbage(9)] + eight) == :give_up(:too_many_errors)
  expect answer([block(1), :cancel, block(2), :silence]) == nak
}

test "ten faults in a row end the file, and a new block starts the count again" {
  fault = each(Message.silence, :garbage(9), :cancel, block(1))
  nine = List.filled(9, fault)
  expect answer([block(1)] + nine + [fault]) == :give_up(:too_many_errors)
  expect answer([block(1)] + nine + [block(2), :garbage(9)]) == nak
}

test "a file that keeps ending before its length fails" {
  expect answer([block(1)] + List.filled(10, Message.end_of_file)) == :give_up(:ended_early)
}

test "a short repeat after garbage is asked for again before it's believed" {
  noisy = block(1, garbage_before: 5)
  expect answer([block(1), noisy]) == nak
  expect answer([block(1), noisy, noisy]) == :reply([wire.ack])
}
