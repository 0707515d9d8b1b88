// Keeps the mailroom and the boards' waits on disk. Each change is synced to a log before it's
// applied, so whatever the hub has acted on survives a power cut.
part spool_rules, proofs/spool

import backoff
import bytes { Bytes }
import error
import server/wal
import ./mailroom { Mailroom, Notice, Subscription }
import ./message { Message, Name, Post, Private, MailKey, Request }
import ./redial { Wait }
import ./routes { Routes }

// What the config says of the neighbors, their areas and their routes.
pub data Roster {
  neighbors: Set<Name>,
  subscriptions: Set<Subscription>,
  routes: Routes = Routes {},
}

// `listed` has the subscriptions of the last roster, to tell what the operator has edited since.
data State { room: Mailroom, listed: Set<Subscription>, waits: Map<Name, Wait> = Map() }

type Record =
  | snapshot(State)
  | configured(Roster)
  | received(sender: Name, hub: Name, messages: List<Message>)
  | confirmed(receiver: Name, keys: List<MailKey>)
  | rescheduled(board: Name, wait: Wait?)

Record is Bytes { is_saved = true }

// What there is to report of a record that has been applied.
data Outcome { notices: List<Notice> = [], later_copies: Int = 0 }

fn State.new() -> State { State { room: Mailroom.new(), listed: Set() } }

fn State.apply(edit self, take record: Record) -> Outcome {
  claim has_applied(old self, self, record)

  // The messages that are accepted are the record's, with their text and in their order.
  claim before State.accept_mail(_, _, _, accepted) {
    record is :received(_, _, messages) and accepted == messages
  }

  match take record {
    :snapshot(state) => self = state
    :configured(roster) => return Outcome { notices: @configure(roster) }
    :received(sender, hub, messages) => return @unpack(sender, hub, messages)
    :confirmed(receiver, keys) => @room.confirm(receiver, keys)
    :rescheduled(board, some(wait)) => @waits[board] = wait
    :rescheduled(board, none) => _ = @waits.swap_remove(board)
  }

  Outcome {}
}

fn State.configure(edit self, take roster: Roster) -> List<Notice> {
  claim has_followed_roster(old self, self, roster)

  // Only the edits are applied, so a restart doesn't undo a board's own requests.
  @room.subscribe(roster.subscriptions.difference(@listed))
  @room.unsubscribe(@removals(roster))
  prove every key: MailKey, board: Name {
    @room.is_queued(key, board)
      == ((old self).room.is_queued(key, board) and not cancels(roster, @listed, key, board))
  }

  // A board that's missing from the roster is left as it was, in case it comes back.
  @listed.retain(subscription => not roster.neighbors.has(subscription.board))
  @listed.add_all(roster.subscriptions)
  @room.set_neighbors(roster.neighbors)
  prove every key: MailKey {
    if key.is_private() { @room.is_kept(key) == (old self).room.is_kept(key) }
  } by {
    if key.is_private() { mailroom.unmoved_mail_is_kept((old self).room, @room, key) }
  }

  prove every key: MailKey, board: Name {
    key.is_private()
      or @room.is_queued(key, board)
        == ((old self).room.is_queued(key, board)
          and not cancels(old roster, old @listed, key, board))
  }

  @room.set_routes(roster.routes)
}

// Returns the areas that the operator has taken away from boards that are still in the roster.
fn State.removals(self, roster: Roster) -> Set<Subscription> {
  claim every subscription: Subscription {
    result.has(subscription) == is_struck_out(@listed, roster, subscription)
  }

  @listed.difference(roster.subscriptions).filter(removed => roster.neighbors.has(removed.board))
}

fn State.unpack(edit self, sender: Name, hub: Name, take messages: List<Message>) -> Outcome {
  claim has_unpacked(old self, self, sender, hub, messages)

  // The requests can all go first, since a board's own posts are never queued for it.
  @follow_requests(sender, messages)
  @accept_mail(sender, hub, messages)
}

fn State.follow_requests(edit self, sender: Name, messages: [Message]) {
  claim has_followed_requests(old self, self, sender, messages)

  // An area that's left and then joined again is in both, since leaving it cancels its mail.
  var ended = Set<Subscription>(), added = Set<Subscription>()
  for at, message in messages {
    invariant every subscription: Subscription {
      is_own = subscription.board == sender
      area = subscription.area
      ended.has(subscription) == (is_own and messages[..at].has(:unsubscribe(Request { area })))
        and added.has(subscription) == (is_own and wants_area(false, messages[..at], area))
        and if is_own {
          wants_area(true, messages[..at], area)
            == (added.has(subscription) or not ended.has(subscription))
        }
    }

    match message {
      :public(_) | :private(_) => {}
      :subscribe(request) => added.add(Subscription { board: sender, area: request.area })
      :unsubscribe(request) => {
        subscription = Subscription { board: sender, area: request.area }
        added.swap_remove(subscription)
        ended.add(subscription)
      }
    }
  }

  @room.unsubscribe(ended)
  @room.subscribe(added)
}

fn State.accept_mail(edit self, sender: Name, hub: Name, take messages: List<Message>) -> Outcome {
  claim has_accepted_mail(old self, self, sender, hub, messages)

  // Each message is accepted once, in order, as coming from this sender.
  claim State.accept_message.calls.size == messages.size
  claim before State.accept_message(_, from, to, message) {
    from == sender and to == hub and messages.get(State.accept_message.calls.size) == message
  }

  var outcome = Outcome {}
  for at, message in take messages {
    invariant State.accept_message.calls.size == at

    // The state is as it would be if the bundle ended here.
    invariant has_accepted_mail(old self, self, sender, hub, (old messages)[..at])

    // This is asked as each message's turn comes, since its first copy may be in the same bundle.
    if message.key() is some(key) and @room.known.has(key) { outcome.later_copies += 1 }

    spec before = self
    outcome.notices.append(@accept_message(sender, hub, message))
    proof accepting_adds_up(
      old self,
      before,
      self,
      sender,
      hub,
      (old messages)[..at],
      (old messages)[at],
    )
  }

  outcome
}

fn State.accept_message(edit self, sender: Name, hub: Name, take message: Message) -> List<Notice> {
  claim has_accepted_mail(old self, self, sender, hub, [message])

  // What's queued is what arrived, with nothing changed but the stamp in its seen-by list.
  claim before Mailroom.accept_post(_, stamped) {
    message is :public(post)
      and stamped == Post { ..post, seen_by: stamped.seen_by }
      and every board: Name {
        stamped.seen_by.has(board) == has_seen(post, sender, hub, board)
      }
  }

  claim if message is :private(_) { Mailroom.accept_private called }
  claim before Mailroom.accept_private(_, stamped, own_name) {
    own_name == hub
      and message is :private(private)
      and stamped == Private { ..private, seen_by: stamped.seen_by }
      and every board: Name {
        stamped.seen_by.has(board)
          == (private.seen_by.has(board)
            or board == private.origin
            or board == sender
            or board == hub)
      }
  }

  match take message {
    :public(arrived) => {
      var post = arrived
      post.stamp(sender, hub)
      @room.accept_post(post)
    }
    :private(arrived) => {
      var private = arrived
      private.stamp(sender, hub)
      return @room.accept_private(private, hub)
    }
    :subscribe(_) | :unsubscribe(_) => {}
  }

  []
}

fn State.replay(edit self, saved: [u8]) -> Bool {
  claim if bytes.try_decode<Record>(saved) is some(record) {
    result and has_applied(old self, self, record)
  } else {
    not result
  }

  // Its notices were logged when the record was written.
  _ = @apply(bytes.try_decode<Record>(saved) else return false)
  true
}

const log_name = "mail"

pub type Spool { log: wal.BlockingLog, state: State }
  // Whatever method is added, the state changes only after the log has taken a record.
  claim every method except [compact] {
    wal.BlockingLog.append returned _ or identical(@state, old @state)
  }

// The number of waiting posts that a roster would cancel, for each board and area.
pub data WouldCancelMail { posts: Map<Subscription, Int> }

// Creates the folder if it's missing. Fails if another hub is using it.
pub fn Spool.open(folder: Path, take roster: Roster, may_cancel_mail: Bool = false) -> Spool {
  claim if succeeds { Spool.commit(record: :configured(roster)) returned _ }
  claim never uses Spool.commit except [Spool.configure]
  claim before Spool.configure(_, _, may_cancel) { may_cancel == may_cancel_mail }

  var state = State.new()
  log = wal.open_blocking(folder, log_name, saved => state.replay(saved))
  var spool = Spool { log, state }
  spool.configure(roster, may_cancel_mail)
  spool.compact()
  spool
}

fn Spool.configure(edit self, take roster: Roster, may_cancel_mail: Bool) {
  // Unless the operator has said otherwise, every post waits for the same boards as before.
  claim may_cancel_mail or every key: MailKey, board: Name {
    key.is_private() or @state.room.is_queued(key, board) == (old @state).room.is_queued(key, board)
  }

  // Whatever the operator has said, no private message is cancelled.
  claim every key: MailKey {
    if key.is_private() { @state.room.is_kept(key) == (old @state).room.is_kept(key) }
  }

  // A roster is only turned down to save some mail, and then nothing is recorded.
  claim if fails WouldCancelMail(_) {
    not may_cancel_mail and wal.BlockingLog.append never called and any key: MailKey, board: Name {
      @state.room.is_queued(key, board) and cancels(roster, @state.listed, key, board)
    }
  }

  removals = @state.removals(roster)
  posts = @state.room.count_waiting(removals)
  if not posts.is_empty() and not may_cancel_mail { fail WouldCancelMail { posts } }

  @commit(:configured(roster))
  for removed in removals {
    count = posts.get(removed) else 0
    Log.line("the config took {removed.board} out of {removed.area}, posts cancelled: {count}")
  }
}

// Reads the mailroom without changing it, even while a hub is running.
pub fn inspect(folder: Path) -> Mailroom {
  // The log is busy if the hub takes a snapshot during the read.
  backoff.retry(
    () => read_state(folder).room,
    e => e.cause is :busy,
  ) catch error.Error { cause: :missing, .. } {
    fail error.other("there's no spool in {folder.display()}")
  }
}

fn read_state(folder: Path) -> State {
  var state = State.new()
  wal.read(folder, log_name, saved => state.replay(saved))
  state
}

pub fn Spool.room(self) -> read Mailroom { @state.room }

// Stores all of a bundle, or fails. Returns how many of its messages were later copies.
pub fn Spool.receive(
  edit self,
  sender: Name,
  hub: Name,
  take messages: List<Message>,
) -> ignorable Int fails error.Error {
  claim before Spool.commit(_, record) { record == :received(sender, hub, messages) }
  claim if succeeds { has_unpacked(old @state, @state, sender, hub, messages) }
  claim if fails {
    wal.BlockingLog.append failed _ and identical(@state, old @state)
  }

  @commit(:received(sender, hub, messages))
}

pub fn Spool.confirm(edit self, receiver: Name, take keys: List<MailKey>) fails error.Error {
  claim if succeeds { has_confirmed(old @state, @state, receiver, keys) }
  claim if fails {
    wal.BlockingLog.append failed _ and identical(@state, old @state)
  }

  @commit(:confirmed(receiver, keys))
}

pub fn Spool.saved_wait(self, board: Name) -> Wait? { @state.waits.get(board) }

// Writes nothing if that's already the board's wait, as none usually is after a good call.
pub fn Spool.save_wait(edit self, board: Name, take wait: Wait?) fails error.Error {
  claim if succeeds { has_rescheduled(old @state, @state, board, wait) }

  if @state.waits.get(board) != wait { @commit(:rescheduled(board, wait)) }
}

// Frees the memory that delivered mail takes, and its disk space too if the log has grown enough.
pub fn Spool.compact(edit self) {
  claim has_same_books(old @state, @state)
  claim every board: Name { @state.room.queue(board) == (old @state).room.queue(board) }

  @state.room.discard_delivered()
  @log.checkpoint_if_due(put => put(bytes.encode(Record.snapshot(@state))))
}

// Saves a record, applies it and logs its notices. Returns how many later copies it had.
fn Spool.commit(edit self, take record: Record) -> ignorable Int {
  claim before State.apply(_, _) { wal.BlockingLog.append returned _ }
  claim if succeeds { wal.BlockingLog.append returned _ }

  // The record that's saved is the one that's applied.
  claim before wal.BlockingLog.append(_, saved) { saved == bytes.encode(record) }
  claim if succeeds {
    has_applied(old @state, @state, record)
  } else {
    identical(@state, old @state)
  }

  @log.append(bytes.encode(record))
  outcome = @state.apply(record)
  for notice in outcome.notices {
    match notice {
      :returned(key, obstacle) => Log.line("returned {key.describe()}: {obstacle.words}")
      :held(key, obstacle) => Log.line("holding {key.describe()}: {obstacle.words}")
    }
  }

  outcome.later_copies
}
