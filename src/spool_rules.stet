// What each kind of record does to the state, in the words of NOTES.md.
part of spool

spec fn has_applied(before: State, after: State, record: Record) -> Bool {
  match record {
    :snapshot(state) => identical(after, state)
    :configured(roster) => has_followed_roster(before, after, roster)
    :received(sender, hub, messages) => has_unpacked(before, after, sender, hub, messages)
    :confirmed(receiver, keys) => has_confirmed(before, after, receiver, keys)
    :rescheduled(board, wait) => has_rescheduled(before, after, board, wait)
  }
}

spec fn has_followed_roster(before: State, after: State, roster: Roster) -> Bool {
  identical(after.room.neighbors, roster.neighbors)
    and identical(after.room.routes, roster.routes)
    and identical(after.waits, before.waits)
    and identical(after.room.known, before.room.known)
    and every subscription: Subscription {
      is_added = roster.subscriptions.has(subscription) and not before.listed.has(subscription)
      is_removed = is_struck_out(before.listed, roster, subscription)
      after.room.subscriptions.has(subscription)
          == (is_added or (before.room.subscriptions.has(subscription) and not is_removed))
        and after.listed.has(subscription)
          == (is_added or (before.listed.has(subscription) and not is_removed))
    }
    // A new config queues no post, and cancels only those in the areas that were struck out. It
    // may move a private message, but neither cancels nor returns one.
    and every key: MailKey, board: Name {
      if key.is_private() {
        after.room.is_kept(key) == before.room.is_kept(key)
      } else {
        after.room.is_queued(key, board)
          == (before.room.is_queued(key, board) and not cancels(roster, before.listed, key, board))
      }
    }
}

spec fn cancels(roster: Roster, listed: Set<Subscription>, key: MailKey, board: Name) -> Bool {
  key.address is :area(area) and is_struck_out(listed, roster, Subscription { board, area })
}

// The config listed this area for the board. It still has the board, but without the area.
spec fn is_struck_out(
  listed: Set<Subscription>,
  roster: Roster,
  subscription: Subscription,
) -> Bool {
  listed.has(subscription)
    and roster.neighbors.has(subscription.board)
    and not roster.subscriptions.has(subscription)
}

spec fn has_unpacked(
  before: State,
  after: State,
  sender: Name,
  hub: Name,
  messages: [Message],
) -> Bool {
  opaque
  identical(after.listed, before.listed)
    and identical(after.waits, before.waits)
    and identical(after.room.neighbors, before.room.neighbors)
    and identical(after.room.routes, before.room.routes)
    and has_taken_private(before.room, after.room, hub, messages)
    and every key: MailKey {
      key.is_private()
        or after.room.known.has(key) == (before.room.known.has(key) or has_copy(messages, key))
    }
    // A board's requests only affect its own subscriptions.
    and every subscription: Subscription {
      had = before.room.subscriptions.has(subscription)
      after.room.subscriptions.has(subscription)
        == if subscription.board == sender {
          wants_area(had, messages, subscription.area)
        } else {
          had
        }
    }
    // A new post is owed to each subscribed neighbor. What's owed waits for a board, unless some
    // copy shows that the board has seen it, or the board itself has just unsubscribed.
    and every key: MailKey, board: Name {
      is_canceled = board == sender and leaves_area(messages, key)
      key.is_private()
        or after.room.is_queued(key, board)
          == ((before.room.is_queued(key, board)
              or is_newly_owed(before.room, messages, key, board))
            and not shows_seen(messages, sender, hub, key, board)
            and not is_canceled)
    }
}

// The private mail that was here stays where it was, and each new message or its return is kept.
// Only the bundle's messages and the hub's own become known, so no other is taken for a later copy.
spec fn has_taken_private(
  before: Mailroom,
  after: Mailroom,
  hub: Name,
  messages: [Message],
) -> Bool {
  every key: MailKey {
    if key.is_private() {
      if before.known.has(key) {
        after.known.has(key) and mailroom.is_unmoved(before, after, key)
      } else if after.known.has(key) {
        (has_private(messages, key) or key.origin == hub)
          and mailroom.is_answered_for(before, after, key, hub)
      } else {
        not has_private(messages, key)
      }
    }
  }
}

spec fn has_private(messages: [Message], key: MailKey) -> Bool {
  messages.any(message => message is :private(private) and private.key() == key)
}

spec fn leaves_area(messages: [Message], key: MailKey) -> Bool {
  key.address is :area(area) and messages.has(:unsubscribe(Request { area }))
}

spec fn is_newly_owed(room: Mailroom, messages: [Message], key: MailKey, board: Name) -> Bool {
  has_copy(messages, key)
    and not room.known.has(key)
    and room.neighbors.has(board)
    and mailroom.is_under(room.subscriptions, key, board)
}

spec fn shows_seen(
  messages: [Message],
  sender: Name,
  hub: Name,
  key: MailKey,
  board: Name,
) -> Bool {
  messages.any(message => {
    message is :public(post) and is_copy_of(post, key) and has_seen(post, sender, hub, board)
  })
}

spec fn has_copy(messages: [Message], key: MailKey) -> Bool {
  messages.any(message => message is :public(post) and is_copy_of(post, key))
}

spec fn is_copy_of(post: Post, key: MailKey) -> Bool {
  key.address == :area(post.area) and post.origin == key.origin and post.id == key.id
}

spec fn has_seen(post: Post, sender: Name, hub: Name, board: Name) -> Bool {
  post.seen_by.has(board) or board == post.origin or board == sender or board == hub
}

// The last request about an area decides.
spec fn wants_area(had: Bool, messages: [Message], area: Name) -> Bool {
  last = messages.last() else return had
  match last {
    :subscribe(request) if request.area == area => true
    :unsubscribe(request) if request.area == area => false
    else => wants_area(had, messages[..messages.size - 1], area)
  }
}

spec fn has_confirmed(before: State, after: State, receiver: Name, keys: [MailKey]) -> Bool {
  has_same_books(before, after) and every key: MailKey, board: Name {
    after.room.is_queued(key, board)
      == (before.room.is_queued(key, board) and not (board == receiver and keys.has(key)))
  }
}

spec fn has_rescheduled(before: State, after: State, board: Name, wait: Wait?) -> Bool {
  identical(after.room, before.room)
    and identical(after.listed, before.listed)
    and every other: Name {
      after.waits.get(other) == if other == board { wait } else { before.waits.get(other) }
    }
}

// Everything but the queues is as it was.
spec fn has_same_books(before: State, after: State) -> Bool {
  identical(after.listed, before.listed)
    and identical(after.waits, before.waits)
    and identical(after.room.neighbors, before.room.neighbors)
    and identical(after.room.routes, before.room.routes)
    and identical(after.room.subscriptions, before.room.subscriptions)
    and identical(after.room.known, before.room.known)
    and every key: MailKey { after.room.is_held(key) == before.room.is_held(key) }
}
