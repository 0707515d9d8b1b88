// Decides when each neighbor may be dialed again, and whose turn it is.
import backoff
import ./message { Name }

// Jitter takes up to half off these, so that two boards that dialed each other at the same time
// don't do it again.
const first_delay = 2m
const longest_delay = 30m

data LastCall { failures: Size, ready_at: MonotonicTime }

pub type Redial { last_calls: Map<Name, LastCall> = Map() }

pub fn Redial.new() -> Redial { Redial {} }

// Returns when a board may next be dialed. Dialing the earliest first gives every board a turn.
pub fn Redial.ready_at(self, board: Name) -> MonotonicTime {
  @last_calls.get(board)?.ready_at else MonotonicTime.distant_past()
}

pub fn Redial.note_success(edit self, board: Name, now: MonotonicTime) {
  @last_calls[board] = LastCall { failures: 0, ready_at: now }
}

// Returns how long the board will be left alone. `chance` is a random number.
pub fn Redial.note_failure(edit self, board: Name, now: MonotonicTime, chance: Int) -> Duration {
  failures = (@last_calls.get(board)?.failures else 0) + 1
  delay = backoff.with_jitter(backoff.delay_after(failures, first_delay, longest_delay), chance)
  @last_calls[board] = LastCall { failures, ready_at: now + delay }
  delay
}
