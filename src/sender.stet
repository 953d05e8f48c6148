// Gets one message at a time across to a receiver, whose replies may be lost or garbled.
import server/listener { Connection }
import ./history { Failure, Fault }
import ./line
import ./negotiation { Negotiation }
import ./packet { Packet }
import ./reply { Reply }
import ./transit { Speed }
import ./turns { Turns }
import ./wire { Check }

// This is longer than a receiver's usual 10 seconds, so that its NAK doesn't cross with a repeat.
const reply_timeout = 15s

// A receiver may wait for a silence before it answers.
const answer_delay = line.quiet_gap + 500ms

// It's usual to ask for a file's end twice, so that has a shorter wait after it than an error has.
// This allows for an adapter that holds a small reply back for 200 ms, as TCP may.
const end_delay = 250ms

const start_timeout = 60s

pub type Sender {
  negotiation: Negotiation,
  speed: Speed = Speed(),
  is_invited: Bool = true,  // whether the receiver has asked for more since its last ACK
  last_sent: Packet? = none,  // which all that's heard answers, until the next packet goes
  pub readonly met_error: Bool = false,  // whether that packet did
  late: LateReplies? = none,  // to that packet, if it was sent more than once

  // The data of the blocks that have been accepted since the last header.
  pub readonly accepted: ProofOnly<List<u8>> = proof_only([]),
}

pub fn Sender.check(self) -> Check { @negotiation.check }

fn gap_after(bytes: [u8]) -> Duration {
  if reply.is_complete(bytes) { 0s } else { line.quiet_gap }
}

// Fails if another connection is taking over the queue that this one is sending.
pub fn hear(edit connection: Connection, answering: read Packet?, timeout: Duration) -> Reply {
  // It's the whole burst that's judged, and not just its first byte.
  claim if succeeds {
    last line.listen returned heard and result == reply.judge(heard, answering)
  }

  burst =
    line.listen(edit connection, timeout, gap_after, turns.changed, () => Turns.is_superseded())
  answer = reply.judge(burst, answering)

  // An ACK that came in time still counts, since it may confirm a file.
  if answer is not :accepted(_) and Turns.is_superseded() { fail Failure.superseded }
  answer
}

// Waits for a receiver to ask for a batch. Returns none if none does.
pub fn await_receiver(edit connection: Connection) -> Sender? {
  deadline = Clock.monotonic() + start_timeout
  while Clock.monotonic() < deadline {
    connection.mark_idle()
    burst = line.listen(edit connection, deadline - Clock.monotonic(), gap_after)
    match reply.judge(burst, none) {
      :request(check) => return Sender { negotiation: Negotiation(check) }
      :cancel => return none
      :accepted(_) | :garbled | :silence => {}
    }
  }

  none
}

// A receiver asks for what comes after a header or a file's end. If that request is garbled or
// lost, it's safe to go on without it.
pub fn Sender.await_invitation(self, edit connection: Connection, note: fn(Fault)) {
  if @is_invited { return }
  match hear(edit connection, @last_sent, reply_timeout) {
    :request(_) => {}
    :cancel => fail Failure.canceled
    :accepted(_) | :garbled => note(:garbled_reply)
    :silence => note(:timeout)
  }
}

// A receiver can't answer until the packet has reached it. Before the line's speed is known, a copy
// may be sent too soon, which only takes longer.
fn Sender.timeout_for(self, size: Size) -> Duration {
  if @speed.quickest is none { reply_timeout } else { @speed.crossing(size) + reply_timeout }
}

// Sends the packet until it's accepted. `note` is told of each error on the way.
pub fn Sender.deliver(
  edit self,
  edit connection: Connection,
  take packet: Packet,
  note: fn(Fault),
) {
  // Every copy has the same number and data, and only an ACK lets the sender go on.
  claim before line.say(_, bytes) { bytes == packet.frame(:crc) or bytes == packet.frame(:sum) }
  claim if succeeds { last hear returned :accepted(_) }
  claim if succeeds and packet is :header(_) { @accepted.size == 0 }
  claim if succeeds and packet is :block(block) { @accepted == old @accepted + block.data }

  // Each reply is judged as an answer to the packet that went last, and a cancel is the last word.
  claim before hear(_, answering, _) {
    answering == if line.say called { packet } else { old @last_sent }
  }

  claim before line.say(_, _) { hear never returned :cancel }
  claim if succeeds { @last_sent == packet and hear never returned :cancel }

  // If a packet goes more than once, the next one waits for its late replies.
  claim if succeeds and line.say.calls.size > 1 { @late is not none }
  claim before line.say(_, _) {
    if (old @late) is some(owed) { discard_late_replies(late: owed) returned _ }
  }

  if @late.take() is some(late) { discard_late_replies(edit connection, @last_sent, late) }
  (copies, invitation) = @repeat_until_accepted(edit connection, packet, note)

  is_file_block = packet is :header(_) | :block(_)
  @negotiation.hear_ack(is_file_block, invitation)
  if is_file_block { @speed.record(Clock.monotonic() - copies.sent[0]) }
  @late = copies.late_replies(@speed)
  @met_error = copies.met_error

  // After an error, any invitation will be among the late replies.
  @is_invited = invitation is not none or copies.met_error
  if packet is :header(_) { @accepted = proof_only([]) }
  if packet is :block(block) { @accepted = proof_only(@accepted + block.data) }
  @last_sent = packet
}

// The copies that went of one packet.
type Copies {
  sent: List<MonotonicTime> = [],
  size: Size = 0,                        // of the latest
  overdue_since: MonotonicTime? = none,  // when the first one went that met only silence
  met_error: Bool = false,
}

// Returns the copies that it took, and any invitation that came with the ACK.
fn Sender.repeat_until_accepted(
  edit self,
  edit connection: Connection,
  packet: Packet,
  note: fn(Fault),
) -> (Copies, Check?) {
  var copies = Copies {}
  for attempt in 0..line.max_tries {
    invariant copies.sent.size == attempt and line.say.calls.size == attempt

    bytes = packet.frame(@check())
    line.say(edit connection, bytes)
    copies.sent.push(Clock.monotonic())
    copies.size = bytes.size
    fault: Fault = match hear(edit connection, packet, @timeout_for(bytes.size)) {
      :accepted(invitation) => return (copies, invitation)
      :cancel => fail Failure.canceled

      // It's usual to ask for a file's end twice.
      :request(:sum) if packet is :end_of_file and attempt == 0 => continue
      :request(asked) => {
        @negotiation.hear_request(asked, attempt)
        :rejected_block
      }
      :garbled => :garbled_reply
      :silence => {
        if copies.overdue_since is none { copies.overdue_since = copies.sent.last() }
        :timeout
      }
    }

    note(fault)
    copies.met_error = true
  }

  fail Failure.too_many_errors
}

// Up to `count` more replies may come. They're awaited until `due_by`, and for `patience` after
// each one.
type LateReplies { count: Int, due_by: MonotonicTime, patience: Duration }

// Replies have no numbers, so the ACK that has just come may be the first copy's, with the others
// still on the line. Each of those may take as long as the first did, and `delay` more.
fn Copies.late_replies(self, speed: Speed) -> LateReplies? {
  if @sent.size == 1 { return none }
  delay = if @met_error { answer_delay } else { end_delay }
  now = Clock.monotonic()
  first_took = now - @sent[0]

  // Most of that time may have gone on errors. Only a timeout suggests a receiver that's so slow.
  longest = max(reply_timeout, now - (@overdue_since else now) + delay)
  LateReplies {
    count: @sent.size - 1,
    due_by: transit.last_reply_by(@sent, min(first_took, speed.crossing(@size))) + delay,
    patience: min(first_took + delay, longest),
  }
}

// Each copy of a packet may be acknowledged, and a late ACK would pass for the next packet's.
fn discard_late_replies(edit connection: Connection, answering: read Packet?, late: LateReplies) {
  // Nothing that's heard cuts the wait short.
  claim if succeeds { last Clock.monotonic returned now and now >= late.due_by }

  var unanswered = late.count, deadline = max(Clock.monotonic() + late.patience, late.due_by)
  while Clock.monotonic() < deadline {
    invariant deadline >= late.due_by

    match hear(edit connection, answering, deadline - Clock.monotonic()) {
      :cancel => fail Failure.canceled
      :accepted(_) | :garbled if unanswered > 0 => {
        unanswered -= 1
        deadline = max(Clock.monotonic() + late.patience, late.due_by)
      }
      :accepted(_) | :garbled | :request(_) | :silence => {}
    }
  }
}
