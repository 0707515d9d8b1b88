// The mail as the calls see it: what's in the spool, in the order that this run's setbacks give it.
// The spool is on disk, and the setbacks are only in memory.
import error
import ./bundles { Letter }
import ./message { Message, Name, MailKey }
import ./redial { Wait }
import ./setbacks { Setbacks }
import ./spool { Spool }

pub type PostOffice { spool: Spool, setbacks: Map<Name, Setbacks> = Map() }

pub fn PostOffice.new(take spool: Spool) -> PostOffice { PostOffice { spool } }

// Returns the mail that's waiting for a board, from the front of its queue to the back.
pub fn PostOffice.letters_for(self, board: Name) -> List<Letter> {
  claim is_permutation(result, @spool.room().queue(board))
  claim @setbacks.get(board)?.has_moves() == true or result == @spool.room().queue(board)

  letters = @spool.room().letters_for(board)
  setbacks = @setbacks.get(board) else return letters
  setbacks.arrange(letters, @spool.room().known)
}

pub fn PostOffice.has_mail_for(self, board: Name, max_bytes: Size) -> Bool {
  // It's true exactly when a call would have a bundle for the board.
  claim result == not bundles.sendable(@letters_for(board), max_bytes).is_empty()

  @spool.room().has_mail_for(board, max_bytes)
}

pub fn PostOffice.suspects_for(self, board: Name) -> Set<MailKey> {
  @setbacks.get(board)?.suspects() else Set()
}

// Notes that a call ended at a bundle which the board neither confirmed nor refused.
pub fn PostOffice.note_drop(edit self, board: Name, keys: [MailKey]) {
  claim sets_back_only(old self, self, board)

  @setbacks.get_or_insert(board, Setbacks.new()).note_drop(keys, @spool.room().known)
}

pub fn PostOffice.send_to_back(edit self, board: Name, key: MailKey) {
  claim sets_back_only(old self, self, board)

  @setbacks.get_or_insert(board, Setbacks.new()).send_to_back(key, @spool.room().known)
}

spec fn sets_back_only(before: PostOffice, after: PostOffice, board: Name) -> Bool {
  identical(after.spool, before.spool) and every other: Name {
    other == board or identical(after.setbacks.get(other), before.setbacks.get(other))
  }
}

// Compacts the spool, and forgets the setbacks of the messages that have left their queues.
pub fn PostOffice.tidy(edit self) {
  claim Spool.commit never called
  claim every board: Name {
    @spool.room().queue(board) == (old @spool).room().queue(board)
  }

  @spool.compact()
  for board, edit setbacks in @setbacks {
    setbacks.retain(key => @spool.room().is_queued(key, board))
  }
}

// The rest go straight to the spool, and record nothing else in it.

pub fn PostOffice.receive(
  edit self,
  sender: Name,
  hub: Name,
  take messages: List<Message>,
) -> ignorable Int fails error.Error {
  claim Spool.commit.calls.size <= 1
  claim succeeds == Spool.receive(_, sender, hub, messages) returned _

  @spool.receive(sender, hub, messages)
}

pub fn PostOffice.confirm(edit self, receiver: Name, take keys: List<MailKey>) fails error.Error {
  claim Spool.commit.calls.size <= 1
  claim succeeds == Spool.confirm(_, receiver, keys) returned _

  @spool.confirm(receiver, keys)
}

pub fn PostOffice.saved_wait(self, board: Name) -> Wait? { @spool.saved_wait(board) }

pub fn PostOffice.save_wait(edit self, board: Name, take wait: Wait?) fails error.Error {
  claim Spool.commit.calls.size <= 1
  claim succeeds == Spool.save_wait(_, board, wait) returned _

  @spool.save_wait(board, wait)
}
