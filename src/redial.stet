// Decides when each neighbor may be dialed again, and whose turn it is.
import backoff
import ./message { Name }

// Jitter takes up to half off these, so that two boards that dialed each other at the same time
// don't do it again.
const first_delay = 2m
const longest_delay = 30m

data LastCall { failures: Size, ready_at: MonotonicTime }

// A board's wait, as it's kept between runs. Within a run it doesn't go by the date, which can
// jump.
pub data Wait { phone: Text, failures: Size, until: Moment }

// Returns what a start makes of a saved wait, given the phone that the config now has.
pub fn Wait.at_start(self, phone: Text?, now: Moment) -> Wait? {
  claim (result is none) == (phone != @phone)
  claim if result is some(resumed) {
    resumed.phone == @phone
      and resumed.failures == @failures
      and resumed.until - now == min(@until - now, 30m)
  }

  if phone != @phone { return none }
  Wait { ..self, until: min(@until, now + longest_delay) }
}

pub type Redial { last_calls: Map<Name, LastCall> = Map() }

pub fn Redial.new() -> Redial { Redial {} }

// Returns when a board may next be dialed. Dialing the earliest first gives every board a turn.
pub fn Redial.ready_at(self, board: Name) -> MonotonicTime {
  @last_calls.get(board)?.ready_at else MonotonicTime.distant_past()
}

// Returns how many dials have failed since the last good call.
pub fn Redial.failures(self, board: Name) -> Size { @last_calls.get(board)?.failures else 0 }

// Carries on from an earlier run.
pub fn Redial.resume(edit self, board: Name, failures: Size, ready_at: MonotonicTime) {
  claim @ready_at(board) == ready_at and @failures(board) == failures
  claim keeps_others(old self, self, board)

  @last_calls[board] = LastCall { failures, ready_at }
}

pub fn Redial.note_success(edit self, board: Name, now: MonotonicTime) {
  claim @ready_at(board) == now and @failures(board) == 0
  claim keeps_others(old self, self, board)

  @last_calls[board] = LastCall { failures: 0, ready_at: now }
}

// Returns how long the board will be left alone. `chance` is a random number.
pub fn Redial.note_failure(edit self, board: Name, now: MonotonicTime, chance: Int) -> Duration {
  // However the calls have gone, the board gets a minute's peace, and isn't given up on.
  claim now + 1m <= @ready_at(board) <= now + 30m

  claim @ready_at(board) == now + result
  claim match (old self).failures(board) {
    0 => 1m <= result <= 2m
    1 => 2m <= result <= 4m
    2 => 4m <= result <= 8m
    3 => 8m <= result <= 16m
    else => 15m <= result <= 30m
  }

  claim @failures(board) == (old self).failures(board) + 1
  claim keeps_others(old self, self, board)

  failures = @failures(board) + 1
  delay = backoff.with_jitter(backoff.delay_after(failures, first_delay, longest_delay), chance)
  @last_calls[board] = LastCall { failures, ready_at: now + delay }
  delay
}

// A call with one board doesn't change how long any other has to wait.
spec fn keeps_others(before: Redial, after: Redial, board: Name) -> Bool {
  every other: Name {
    other == board or after.last_calls.get(other) == before.last_calls.get(other)
  }
}
