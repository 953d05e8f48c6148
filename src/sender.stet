// Gets one message at a time across to a receiver, whose replies may be lost or garbled.
import server/listener { Connection }
import ./history { Failure, Fault, History }
import ./line
import ./reply { Reply }
import ./wire { Block, Check }

// This is longer than a receiver's usual 10 seconds, so that its NAK doesn't cross with a repeat.
const reply_timeout = 15s

const start_timeout = 60s

pub type Packet = block(Block) | end_of_file

pub type Sender {
  pub readonly check: Check,
  is_check_agreed: Bool = false,  // whether the receiver has accepted a block with it
  is_invited: Bool = true,        // whether the receiver has asked for more since its last ACK
}

fn hear(edit connection: Connection, timeout: Duration) -> Reply {
  burst = line.listen(edit connection, timeout, bytes => {
    if reply.interpret(bytes) is :accepted(_) | :request(_) { 0s } else { line.quiet_gap }
  })

  reply.interpret(burst.tail)
}

// Waits for a receiver to ask for a batch. Returns none if none does.
pub fn await_receiver(edit connection: Connection) -> Sender? {
  deadline = Clock.monotonic() + start_timeout
  while Clock.monotonic() < deadline {
    connection.mark_idle()
    match hear(edit connection, deadline - Clock.monotonic()) {
      :request(check) => return Sender { check }
      :cancel => return none
      :accepted(_) | :garbled | :silence => {}
    }
  }

  none
}

// A receiver asks for what comes after a header or a file's end. If that request is garbled or
// lost, it's safe to go on without it.
pub fn Sender.await_invitation(
  edit self,
  edit connection: Connection,
  edit history: History,
  index: Size,
) {
  if @is_invited { return }
  match hear(edit connection, reply_timeout) {
    :request(_) => {}
    :cancel => fail Failure.canceled
    :accepted(_) | :garbled => history.note(:garbled_reply, index)
    :silence => history.note(:timeout, index)
  }
}

// The request that started the batch may have been noise, or the receiver may have fallen back to
// sums since. A C is clear, but a NAK may only mean that the header was damaged. So if those go on,
// the two checksums take turns.
table check_to_try(last: Check, asked: Check, attempt: Size) -> Check {
  _    | :crc | _     => :crc
  :crc | :sum | 0..=1 => :crc
  :crc | :sum | _     => :sum
  :sum | :sum | 0..=1 => :sum
  :sum | :sum | _     => :crc
}

fn frame(packet: Packet, check: Check) -> List<u8> {
  match packet {
    :block(block) => wire.encode(block, check)
    :end_of_file => [wire.eot]
  }
}

// Sends the packet until it's accepted, and returns whether it met any error. `index` is its place
// in the file, for the history.
pub fn Sender.deliver(
  edit self,
  edit connection: Connection,
  edit history: History,
  index: Size,
  packet: Packet,
) -> Bool {
  // Every copy has the same number and data, and only an ACK lets the sender go on.
  claim before line.say(_, bytes) { bytes == frame(packet, :crc) or bytes == frame(packet, :sum) }
  claim if succeeds { hear returned :accepted(_) }

  started = Clock.monotonic()
  var errors = 0
  for attempt in 0..line.max_tries {
    line.say(edit connection, frame(packet, @check))
    fault: Fault = match hear(edit connection, reply_timeout) {
      :accepted(is_invited) => {
        @is_check_agreed = true
        @is_invited = is_invited
        if errors > 0 {
          @discard_late_replies(edit connection, errors, Clock.monotonic() - started)
        }

        return errors > 0
      }
      :cancel => fail Failure.canceled

      // It's usual to ask for a file's end twice.
      :request(:sum) if packet is :end_of_file and attempt == 0 => continue
      :request(asked) => {
        if not @is_check_agreed { @check = check_to_try(@check, asked, attempt) }
        :rejected_block
      }
      :garbled => :garbled_reply
      :silence => :timeout
    }

    history.note(fault, index)
    errors += 1
  }

  fail Failure.too_many_errors
}

// Replies have no numbers. If a packet was repeated because of noise or a delay, each copy may be
// acknowledged, and a late ACK would pass for the next packet's. So this waits for those, for as
// long as the first took, plus the silence that a receiver may wait for before it answers.
fn Sender.discard_late_replies(
  edit self,
  edit connection: Connection,
  repeats: Int,
  first_took: Duration,
) {
  patience = min(first_took + line.quiet_gap + 500ms, reply_timeout)
  var unanswered = repeats, deadline = Clock.monotonic() + patience
  while Clock.monotonic() < deadline {
    match hear(edit connection, deadline - Clock.monotonic()) {
      :cancel => fail Failure.canceled
      :accepted(_) | :garbled if unanswered > 0 => {
        unanswered -= 1
        deadline = Clock.monotonic() + patience
      }
      :accepted(_) | :garbled | :request(_) | :silence => {}
    }
  }

  @is_invited = true  // Any invitation was among those replies.
}
