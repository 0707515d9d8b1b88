// Tracks what each modem is doing. Calls in both directions share the modems.
import ./message { Name }

// A modem is `answering` until the caller has proved who it is.
pub type Modem = idle | answering | linked(Name)

pub type Switchboard { pub readonly modems: List<Modem> }
  // No neighbor has two calls open at once.
  claim every i in 0..@modems.size {
    every j in 0..i { @modems[i] is not :linked(_) or @modems[i] != @modems[j] }
  }

  claim every method { @modems.size == old @modems.size }

pub fn Switchboard.new(modems: Size) -> Switchboard {
  claim result.modems.size == modems

  Switchboard { modems: List.filled(modems, Modem.idle) }
}

// Takes a modem for an incoming call, or returns none if they're all in use.
pub fn Switchboard.answer(edit self) -> Size? {
  claim (result is not none) == (old @modems).has(:idle)
  claim takes_only(old @modems, @modems, result, :answering)

  modem = try @modems.find(:idle)
  @modems[modem] = :answering
  modem
}

// Takes a modem for a call to `board`, unless they're all in use or the board is on a call.
pub fn Switchboard.dial(edit self, board: Name) -> Size? {
  claim (result is not none) == old (@modems.has(:idle) and not @modems.has(:linked(board)))
  claim takes_only(old @modems, @modems, result, :linked(board))

  if @modems.has(:linked(board)) { return none }
  modem = try @modems.find(:idle)
  @modems[modem] = :linked(board)
  modem
}

// Notes who is calling on a modem. Returns false if that board is already on a call.
pub fn Switchboard.admit(edit self, modem: Size, board: Name) -> Bool {
  require modem < @modems.size and @modems[modem] is :answering
  claim result == not (old @modems).has(:linked(board))
  claim every at in 0..@modems.size {
    @modems[at] == if result and at == modem { :linked(board) } else { (old @modems)[at] }
  }

  if @modems.has(:linked(board)) { return false }
  @modems[modem] = :linked(board)
  true
}

pub fn Switchboard.hang_up(edit self, modem: Size) {
  require modem < @modems.size
  claim every at in 0..@modems.size {
    @modems[at] == if at == modem { :idle } else { (old @modems)[at] }
  }

  @modems[modem] = :idle
}

// The modem that was taken, if any, was idle, and no other call was disturbed.
spec fn takes_only(before: [Modem], after: [Modem], taken: Size?, state: Modem) -> Bool {
  after.size == before.size and every at in 0..before.size {
    if taken == at { before[at] is :idle and after[at] == state } else { after[at] == before[at] }
  }
}
