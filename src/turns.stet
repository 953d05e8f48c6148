// Gives an instrument's queue to one connection at a time. The latest to ask for it takes over,
// since an adapter that loses power leaves a dead connection behind.
import tasks

// Each queue has its own.
pub shared port Turns = Waitlist { ask, is_latest, is_free, begin, is_superseded, leave }

// Connections are numbered in the order that they ask.
pub type Waitlist { latest: Int = 0, holder: Int? = none }

pub fn Waitlist.new() -> Waitlist { Waitlist {} }

pub const changed = tasks.Notify.new()

// Canceling a write resets its connection, and the instrument would get no CANs. So that's only for
// a batch that's stuck, as when its peer has stopped reading.
const time_to_stop = 2s

// It's given up however its connection ends, even by a panic.
unique type Turn { number: Int } cleanup Turns.leave(number)

fn Waitlist.ask(edit self) -> Turn {
  @latest += 1
  changed.wake_all()
  Turn { number: @latest }
}

fn Waitlist.is_latest(self, number: Int) -> Bool { number == @latest }

fn Waitlist.is_free(self) -> Bool { @holder is none }

fn Waitlist.begin(edit self, number: Int) -> Bool {
  // Only the latest to ask gets the queue, and never while another has it.
  claim result == ((old @holder) is none and number == @latest)
  claim @holder == if result { some(number) } else { old @holder }

  if not @is_free() or not @is_latest(number) { return false }
  @holder = number
  true
}

// Whether the connection that has the queue has to give it up.
fn Waitlist.is_superseded(self) -> Bool { @holder is some(number) and number != @latest }

fn Waitlist.leave(edit self, number: Int) {
  // One that gives up waiting doesn't free the queue.
  claim @holder == if old @holder == number { none } else { old @holder }

  if @holder == number {
    @holder = none
    changed.wake_all()
  }
}

// Runs `work` once every earlier connection's has ended, and returns false if a later one asks
// first. `work` should end once `Turns.is_superseded`, and its waits are canceled if it doesn't.
pub fn run<E>(work: fn() fails E) -> Bool {
  turn = Turns.ask()
  number = turn.number
  _ = changed.wait_until(forever, () => Turns.is_free() or not Turns.is_latest(number))
  if not Turns.begin(number) { return false }

  tasks.cancel_when(work, () => {
    if changed.wait_until(forever, () => Turns.is_superseded()) { _ = tasks.sleep(time_to_stop) }
  })

  true
}

// Whether `run` has canceled this task's waits. Whatever then fails, the takeover is why.
pub fn was_forced_out() -> Bool { Turns.is_superseded() and tasks.is_canceled() }
