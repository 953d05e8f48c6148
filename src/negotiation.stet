// Finds the checksum that a receiver wants. The request that started its batch may have been noise,
// or it may have fallen back to sums since.
must not panic

import ./wire { Check }

pub type Negotiation {
  pub readonly check: Check,  // for the next copy of a packet
  is_agreed: Bool = false,    // whether it's known to be the receiver's
  has_changed: Bool = false,  // since the last packet was accepted
}

pub fn Negotiation.new(requested: Check) -> Negotiation { Negotiation { check: requested } }

// A C is clear, but a NAK may only mean that the header was damaged. So if those go on, the two
// checksums take turns.
table check_to_try(last: Check, asked: Check, attempt: Size) -> Check {
  _    | :crc | _     => :crc
  :crc | :sum | 0..=1 => :crc
  :crc | :sum | _     => :sum
  :sum | :sum | 0..=1 => :sum
  :sum | :sum | _     => :crc
}

// `attempt` counts the packet's copies from 0.
pub fn Negotiation.hear_request(edit self, asked: Check, attempt: Size) {
  claim if old @is_agreed { @is_agreed and @check == old @check }

  if @is_agreed { return }
  next = check_to_try(@check, asked, attempt)
  if replace(edit @check, next) != next { @has_changed = true }
}

// An ACK shows which checksum is right only if it's for a file's header or data, and every copy
// had the same one. Otherwise it may be an earlier copy's, so the invitation after it is a better
// guide, and the search goes on if they differ.
pub fn Negotiation.hear_ack(edit self, is_file_block: Bool, invitation: Check?) {
  claim if old @is_agreed { @is_agreed and @check == old @check }

  had_changed = replace(edit @has_changed, false)
  if @is_agreed or (is_file_block and not had_changed) or invitation == @check {
    @is_agreed = true
  } else if invitation is some(asked) {
    @check = asked
  }
}
