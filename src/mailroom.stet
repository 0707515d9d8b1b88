// Decides which neighbors each message is queued for, and keeps it until they've all confirmed it.
// It knows nothing about calls or files.
part mailroom_rules, proofs/mailroom

import bytes { Bytes }
import ./bundles { Letter }
import ./message { Name, Obstacle, Post, Private, MailKey, is_return_of }
import ./routes { Routes }

pub data Subscription { board: Name, area: Name }

// A message that's ready to send. One copy serves all the neighbors that it's queued for.
data Parcel {
  line: Text,
  queued_for: Set<Name>,
  // These are only for a private message, which is held while it can't go on.
  seen_by: List<Name> = [],
  is_held: Bool = false,
}

fn Parcel.is_owed(self) -> Bool { @is_held or not @queued_for.is_empty() }

// Returns the obstacle if the message is held, and wasn't before.
fn Parcel.route(edit self, to: Name, routes: Routes) -> Obstacle? {
  claim is_routed(self, routes.next_hop(to)) and @line == old @line and @seen_by == old @seen_by

  @queued_for.clear()
  was_held = replace(edit @is_held, false)
  match routes.way(to, @seen_by) {
    :via(hop) => @queued_for.add(hop)
    :blocked(obstacle) => {
      @is_held = true
      if not was_held { return obstacle }
    }
  }

  none
}

// What the operator is told of a private message that can't go on.
pub type Notice = returned(MailKey, Obstacle) | held(MailKey, Obstacle)

pub type Mailroom {
  pub readonly neighbors: Set<Name> = Set(),
  pub readonly subscriptions: Set<Subscription> = Set(),
  pub readonly routes: Routes = Routes {},
  // Every message that has ever arrived, in that order. None is forgotten, since a board may be off
  // the air for months and then send what it was holding.
  pub readonly known: Set<MailKey> = Set(),
  // The private messages that have been returned, or are themselves returns. An earlier build's
  // snapshot lists none, but the returns that it made are known.
  unreturnable: Set<MailKey> = Set(),
  // These are in the order that they arrived.
  parcels: Map<MailKey, Parcel> = Map(),
}
  claim every key, _ in @parcels { @known.has(key) }

  // A post only waits for a board while it subscribes to the area.
  claim every key, parcel in @parcels {
    if key.address is :area(area) {
      every board in parcel.queued_for { @subscriptions.has(Subscription { board, area }) }
    }
  }

  claim every key, parcel in @parcels { is_well_placed(key, parcel, @routes) }

  claim every method { never_queues_again(old self, self) }
  claim every method { keeps_text(old self, self) }
  claim every method except [confirm] { loses_no_private(old self, self) }
  claim every method except [confirm, set_routes] { moves_no_private(old self, self) }
  claim every method except [accept_post, accept_private, try_to_return, keep, set_routes] {
    only_takes_out(old @parcels, @parcels)
  }
  claim every method except [accept_post, accept_private, try_to_return, keep, remember_private] {
    identical(@known, old @known)
  }
  claim every method except [accept_private, try_to_return, keep, remember_private] {
    identical(@unreturnable, old @unreturnable)
  }
  claim every method except [set_neighbors] { identical(@neighbors, old @neighbors) }
  claim every method except [set_routes] { identical(@routes, old @routes) }
  claim every method except [subscribe, unsubscribe] {
    identical(@subscriptions, old @subscriptions)
  }

pub Mailroom is Bytes

pub fn Mailroom.new() -> Mailroom { Mailroom {} }

pub fn Mailroom.is_queued(self, key: MailKey, board: Name) -> Bool {
  is_queued_in(@parcels, key, board)
}

fn is_queued_in(parcels: Map<MailKey, Parcel>, key: MailKey, board: Name) -> Bool {
  parcels.get(key) is some(parcel) and parcel.queued_for.has(board)
}

// Returns the mail that's waiting for a board, oldest first.
pub fn Mailroom.letters_for(self, board: Name) -> List<Letter> {
  claim result == @queue(board)

  // It has each message that's queued for the board once, and nothing else.
  claim every letter in result { @is_queued(letter.key, board) }
  claim every key: MailKey {
    if @is_queued(key, board) { result.any(letter => letter.key == key) }
  }

  claim every j in 0..result.size {
    every i in 0..j { result[i].key != result[j].key }
  }

  @parcels.filter_map((key, parcel) => {
    if parcel.queued_for.has(board) { some(Letter { key, line: parcel.line }) } else { none }
  })
}

// Returns whether a call to the board would have a bundle to deliver.
pub fn Mailroom.has_mail_for(self, board: Name, max_bytes: Size) -> Bool {
  claim result == @queue(board).any(letter => letter.line.size <= max_bytes)

  @parcels.any((_, parcel) => parcel.line.size <= max_bytes and parcel.queued_for.has(board))
}

// Returns the boards that have any mail waiting, whether or not they're still neighbors.
pub fn Mailroom.boards_with_mail(self) -> Set<Name> {
  var boards = Set<Name>()
  for _, parcel in @parcels { boards.add_all(parcel.queued_for) }
  boards
}

// Counts the private messages that are held, by the board that they're written to.
pub fn Mailroom.count_held(self) -> Map<Name, Int> {
  var counts = Map<Name, Int>()
  for key, parcel in @parcels {
    if parcel.is_held and key.address is :board(to) { counts.increment(to) }
  }

  counts
}

// Counts the posts that are waiting under each of these subscriptions, leaving out any with none.
pub fn Mailroom.count_waiting(self, asked: Set<Subscription>) -> Map<Subscription, Int> {
  claim every key: MailKey, board: Name {
    if @is_queued(key, board) and is_under(asked, key, board) { is_counted(result, key, board) }
  }

  claim every subscription, _ in result {
    asked.has(subscription) and any key: MailKey {
      key.address == :area(subscription.area) and @is_queued(key, subscription.board)
    }
  }

  var counts = Map<Subscription, Int>()
  areas = Set.of(asked.map(subscription => subscription.area))
  for key, parcel in @parcels {
    invariant every done: MailKey, board: Name {
      if @is_queued(done, board) and is_under(asked, done, board) {
        _rest.has(done) or is_counted(counts, done, board)
      }
    }

    :area(area) = key.address else continue
    if not areas.has(area) { continue }
    spec before = counts
    for board in parcel.queued_for {
      invariant every counted, _ in before { counts.has(counted) }
      invariant every done in parcel.queued_for {
        counted = Subscription { board: done, area }
        _rest.has(done) or not asked.has(counted) or counts.has(counted)
      }

      subscription = Subscription { board, area }
      if asked.has(subscription) { counts.increment(subscription) }
    }
  }

  counts
}

// Sets the boards that new posts are queued for. One that's left out keeps the mail that it has,
// so that a slip in the config loses none of it.
pub fn Mailroom.set_neighbors(edit self, take neighbors: Set<Name>) {
  claim identical(@neighbors, neighbors) and identical(@parcels, old @parcels)

  @neighbors = neighbors
}

// Routes every waiting or held private message again, unless it's waiting for its own board.
pub fn Mailroom.set_routes(edit self, take routes: Routes) -> List<Notice> {
  claim identical(@routes, routes)

  // Every message keeps its place in the order of arrival, and none is added.
  claim @parcels.keys() == (old @parcels).keys()
  claim every key, was in old @parcels { is_rerouted(key, was, @parcels[key], routes) }
  claim every key: MailKey {
    @is_kept(key) == (old self).is_kept(key)
      and (key.is_private() or is_unmoved(old self, self, key))
  }

  var notices = List<Notice>()
  for key, edit parcel in @parcels {
    invariant every other, now in @parcels {
      (old @parcels).get(other) is some(was)
        and if _rest.has(other) {
          identical(now, was)
        } else {
          is_rerouted(other, was, now, routes)
        }
    }

    if key.address is :board(to) and parcel.is_owed() and not parcel.queued_for.has(to) {
      if parcel.route(to, routes) is some(obstacle) { notices.push(:held(key, obstacle)) }
    }
  }

  @routes = routes
  notices
}

pub fn Mailroom.subscribe(edit self, added: Set<Subscription>) {
  claim identical(@parcels, old @parcels)
  claim every subscription: Subscription {
    @subscriptions.has(subscription)
      == ((old @subscriptions).has(subscription) or added.has(subscription))
  }

  @subscriptions.add_all(added)
}

// It visits all the waiting mail, so end many subscriptions in one call.
pub fn Mailroom.unsubscribe(edit self, ended: Set<Subscription>) {
  claim every subscription: Subscription {
    @subscriptions.has(subscription)
      == ((old @subscriptions).has(subscription) and not ended.has(subscription))
  }

  // It cancels the mail that was waiting under those subscriptions, and no other.
  claim every key: MailKey, board: Name {
    @is_queued(key, board) == ((old self).is_queued(key, board) and not is_under(ended, key, board))
  }

  if not @subscriptions.has_any(ended) { return }
  areas = Set.of(ended.map(subscription => subscription.area))
  for key, edit parcel in @parcels {
    invariant every other: MailKey, board: Name {
      is_queued_in(@parcels, other, board)
        == (is_queued_in(old @parcels, other, board)
          and (_rest.has(other) or not is_under(ended, other, board)))
    }

    invariant is_narrowed(old @parcels.entry_list(), @parcels.entry_list())

    if key.address is :area(area) and areas.has(area) {
      parcel.queued_for.retain(board => not ended.has(Subscription { board, area }))
    }
  }

  @subscriptions.remove_all(ended)
  proof only_subscribers_wait(@parcels, @subscriptions)
  proof narrowing_only_takes_out(old @parcels, @parcels)
}

// Queues a new post. A second copy isn't queued, but may show that more boards have seen the first.
pub fn Mailroom.accept_post(edit self, post: Post) {
  // A new post waits for exactly the subscribed neighbors that haven't seen it.
  claim if not (old @known).has(post.key()) {
    every board: Name {
      @is_queued(post.key(), board)
        == (@neighbors.has(board)
          and @subscriptions.has(Subscription { board, area: post.area })
          and not post.seen_by.has(board))
    }
  }

  // It joins the back of their queues, with the text that arrived. A second copy joins none.
  claim if not (old @known).has(post.key()) {
    every board: Name {
      added: [Letter] = if @is_queued(post.key(), board) {
        [Letter { key: post.key(), line: post.line() }]
      } else {
        []
      }

      @queue(board) == (old self).queue(board) + added
    }
  }

  claim if (old @known).has(post.key()) { only_takes_out(old @parcels, @parcels) }

  // New or not, it's now known, and it doesn't wait for any board that has seen it.
  claim @known.has(post.key())
  claim every board in post.seen_by { not @is_queued(post.key(), board) }

  // No other post becomes known, so none that's still to come will be taken for a second copy.
  claim every key: MailKey {
    key == post.key() or @known.has(key) == (old @known).has(key)
  }

  // Nobody loses mail that they haven't seen.
  claim every key: MailKey, board: Name {
    if (old self).is_queued(key, board) {
      @is_queued(key, board) or (key == post.key() and post.seen_by.has(board))
    }
  }

  if @known.add(post.key()) {
    queued_for = @neighbors.filter(board => {
      @subscriptions.has(Subscription { board, area: post.area }) and not post.seen_by.has(board)
    })

    if not queued_for.is_empty() {
      @parcels[post.key()] = Parcel { line: post.line(), queued_for }
      proof new_parcel_goes_last(old @parcels, @parcels, post.key())
    }
  } else if edit @parcels.get(post.key()) is some(parcel) {
    parcel.queued_for.retain(board => not post.seen_by.has(board))
    proof narrowing_only_takes_out(old @parcels, @parcels)
  }
}

// Takes in a stamped private message, and returns it if it can't go on. A later copy is never kept,
// and is only returned if the message has come back.
pub fn Mailroom.accept_private(edit self, message: Private, hub: Name) -> List<Notice> {
  claim if (old @known).has(message.key()) {
    reply = message.as_return(hub, :circular)
    if is_owed_a_return(old self, message) and not (old @known).has(reply.key()) {
      has_added(old self, self, reply, reply.line())
    } else {
      identical(self, old self)
    }
  }

  // A new message is kept, or else its return is, and never both.
  claim if not (old @known).has(message.key()) {
    hop = @routes.next_hop(message.to)
    reply = message.as_return(hub, if hop is none { :no_route } else { :circular })
    if can_go(hop, message.seen_by)
        or message.returned is not none
        or (old @known).has(reply.key()) {
      has_added(old self, self, message, message.line())
    } else {
      has_added(old self, self, reply, reply.line()) and not @is_kept(message.key())
    }
  }

  // A message becomes unreturnable just when it's returned, or first arrives as a return.
  claim every key: MailKey {
    has_returned = has_made_return(old self, self, message.key())
    is_new_return = message.returned is not none and not (old @known).has(message.key())
    @unreturnable.has(key)
      == ((old @unreturnable).has(key)
        or (key == message.key() and (has_returned or is_new_return))
        or (key != message.key() and @known.has(key) and not (old @known).has(key)))
  }

  claim has_taken_in(old self, self, message.key(), hub)

  if not @known.has(message.key()) {
    @try_to_return(message, hub) else @keep(message)
  } else if @has_come_back(message) {
    @try_to_return(message, hub) else []
  } else {
    []
  }
}

// Keeps a return in place of a message that can't go on. Returns none, and changes nothing, if the
// message can go on or mustn't be returned.
fn Mailroom.try_to_return(edit self, message: Private, hub: Name) -> List<Notice>? {
  if message.returned is not none { return none }
  :blocked(obstacle) = @routes.way(message.to, message.seen_by) else return none

  // If a board has used the return's key, the return would be ignored as a later copy.
  reply = message.as_return(hub, obstacle)
  if @known.has(reply.key()) { return none }

  notices = @keep(reply)
  @remember_private(message.key(), may_return: false)
  [Notice.returned(message.key(), obstacle)] + notices
}

// Queues a new private message for its next hop, or holds it.
fn Mailroom.keep(edit self, message: Private) -> List<Notice> {
  proved require not @known.has(message.key())
  claim has_added(old self, self, message, message.line())
  claim every key: MailKey {
    @known.has(key) == (key == message.key() or (old @known).has(key))
      and (key == message.key() or is_unmoved(old self, self, key))
      and @unreturnable.has(key)
        == ((old @unreturnable).has(key) or (key == message.key() and message.returned is not none))
  }

  var parcel = Parcel { line: message.line(), queued_for: Set(), seen_by: message.seen_by }
  held_for = parcel.route(message.to, @routes)
  @remember_private(message.key(), may_return: message.returned is none)
  @parcels[message.key()] = parcel
  if held_for is some(obstacle) { [:held(message.key(), obstacle)] } else { [] }
}

fn Mailroom.remember_private(edit self, take key: MailKey, may_return: Bool) {
  if not may_return { @unreturnable.add(key) }
  @known.add(key)
}

// A known message that's neither owed nor returned has been confirmed by a next hop.
fn Mailroom.has_come_back(self, later: Private) -> Bool {
  is_owed = @parcels.get(later.key()) is some(parcel) and parcel.is_owed()
  not is_owed
    and not @unreturnable.has(later.key())
    and @routes.is_handed_back(later.to, later.seen_by)
}

// Notes that `receiver` has these messages.
pub fn Mailroom.confirm(edit self, receiver: Name, keys: [MailKey]) {
  claim every key: MailKey { @is_held(key) == (old self).is_held(key) }
  claim every key: MailKey, board: Name {
    @is_queued(key, board)
      == ((old self).is_queued(key, board) and not (board == receiver and keys.has(key)))
  }

  for at, confirmed in keys {
    invariant every key: MailKey, board: Name {
      is_queued_in(@parcels, key, board)
        == (is_queued_in(old @parcels, key, board)
          and not (board == receiver and keys[..at].has(key)))
    }

    invariant is_narrowed(old @parcels.entry_list(), @parcels.entry_list())

    if edit @parcels.get(confirmed) is some(parcel) { parcel.queued_for.swap_remove(receiver) }
  }

  proof narrowing_only_takes_out(old @parcels, @parcels)
}

// Frees the messages that are owed to nobody. It visits them all, so `confirm` doesn't call it.
pub fn Mailroom.discard_delivered(edit self) {
  claim every _, parcel in @parcels { parcel.is_held or not parcel.queued_for.is_empty() }
  claim every key: MailKey, board: Name {
    @is_queued(key, board) == (old self).is_queued(key, board)
  }

  claim every board: Name { @queue(board) == (old self).queue(board) }

  @parcels.retain((_, parcel) => parcel.is_owed())
  proof discarding_changes_no_queue(old @parcels, @parcels)
}
