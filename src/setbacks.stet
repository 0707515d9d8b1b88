// Keeps a message that a board can't take from blocking the rest of its queue. None of this is
// saved, so a restart puts every queue back in order of arrival.
import ./bundles { Letter }
import ./message { MailKey }

// After this many calls have ended at a message, it gets a bundle of its own.
const drops_to_go_alone = 2

// At this many, and each time after, it goes to the back of the queue.
const drops_to_go_back = 3

// A queue is in order of these. The first number counts the messages that had arrived when one
// took its place, and the second counts the moves, or is 0 for a message that hasn't moved.
type Place = (Int, Int)

// One board's setbacks.
pub type Setbacks {
  drops: Map<MailKey, Int> = Map(),
  places: Map<MailKey, Place> = Map(),
  moves: Int = 0,
}

pub fn Setbacks.new() -> Setbacks { Setbacks {} }

// How many calls have ended at the message.
spec fn Setbacks.count(self, key: MailKey) -> Int { @drops.get(key) else 0 }

// Notes that a call ended with no answer to a bundle of these messages. `arrivals` has every
// message that has reached the hub, in order.
pub fn Setbacks.note_drop(edit self, keys: [MailKey], arrivals: Set<MailKey>) {
  claim every key: MailKey {
    @count(key) == (old self).count(key) + keys.count(one => one == key)
  }

  claim before Setbacks.send_to_back(setbacks, key, _) {
    keys.has(key) and setbacks.count(key) >= 3
  }

  for key in keys {
    @drops.get_or_insert(key, 0) += 1
    if @drops[key] >= drops_to_go_back { @send_to_back(key, arrivals) }
  }
}

// Puts a message behind all that have arrived, and ahead of any that are still to come.
pub fn Setbacks.send_to_back(edit self, key: MailKey, arrivals: Set<MailKey>) {
  @moves += 1
  @places[key] = (arrivals.size, @moves)
}

// Returns the messages that have to be offered in bundles of their own.
pub fn Setbacks.suspects(self) -> Set<MailKey> {
  claim every key: MailKey { result.has(key) == (@count(key) >= 2) }

  Set.of(@drops.filter((_, count) => count >= drops_to_go_alone).keys())
}

pub fn Setbacks.has_moves(self) -> Bool { not @places.is_empty() }

// Takes the board's letters in order of arrival, and returns them in the order to offer them.
pub fn Setbacks.arrange(self, take letters: List<Letter>, arrivals: Set<MailKey>) -> List<Letter> {
  claim is_permutation(result, old letters) and (@has_moves() or result == old letters)

  if @has_moves() { letters.sort_by(letter => @place(letter.key, arrivals)) }
  letters
}

fn Setbacks.place(self, key: MailKey, arrivals: Set<MailKey>) -> Place {
  @places.get(key) else ((arrivals.position(key) else panic("it has arrived")) + 1, 0)
}

// Forgets the messages that have left the queue.
pub fn Setbacks.retain(edit self, is_waiting: fn(MailKey) -> Bool) {
  @drops.retain((key, _) => is_waiting(key))
  @places.retain((key, _) => is_waiting(key))
}
