// The record of one file's transfer, with the errors that it met on the way.
import json { Json }
import ./wire { Check }

// Something that went wrong, but needn't end the transfer.
pub type Fault =
  | garbage_before_block  // the block was found all the same
  | damaged_block
  | repeated_block
  | repeated_end  // of the file before this one
  | timeout
  | rejected_block  // the receiver asked for it again
  | garbled_reply
  | early_end     // the sender ended the file before its declared length
  | late_end      // or so long after it that some data seems to have come twice
  | cancel_heard  // the sender may have canceled

// Why a transfer ended without its file.
pub type Failure =
  | skipped_block
  | ended_early
  | doubled_data
  | too_many_errors
  | no_length  // the header didn't declare one
  | too_large
  | canceled
  | disconnected
  | shutdown
  | disk_error
  | file_changed  // while it was being sent
  | unconfirmed   // its end was acknowledged, but the header after it wasn't
  | superseded    // another connection asked for its queue

// A longer history only counts its errors.
const max_listed_errors = 1000

// `block` counts from the header, which is 0, and doesn't wrap around.
pub data Incident { at: Moment, block: Size, kind: Fault }

pub type Direction = incoming | outgoing

pub data History is Json {
  direction: Direction,
  instrument: Text? = none,  // if it used a named instrument's port
  name: Text = "",           // as it was on the line, which may not be a safe name for a file
  length: Size? = none,
  peer: Text,
  check: Check? = none,
  started: Moment,
  ended: Moment? = none,
  failure: Failure? = none,
  error_counts: Map<Text, Int> = Map(),
  errors: List<Incident> = [],
}

pub fn History.note(edit self, kind: Fault, block: Size) {
  @error_counts.increment(kind.name)
  if @errors.size < max_listed_errors { @errors.push(Incident { at: Clock.now(), block, kind }) }
}

// Returns the text of the history's file, for a transfer that ends now.
pub fn History.report(self, failure: Failure?) -> Text {
  "{json.pretty(json.encode(History { ..self, ended: Clock.now(), failure }))}\n"
}

test "a long history lists its first errors, and counts them all" {
  var history = History { direction: :incoming, peer: "", started: Clock.now() }
  for block in 0..1500 { history.note(:timeout, block) }

  saved = json.decode<History>(history.report(:canceled))
  expect saved.errors.size == 1000 and saved.errors[999].block == 999
  expect saved.error_counts.get("timeout") == 1500
  expect saved.failure == :canceled
}
