// What a bundle's requests and its posts each do, and lemmas that lead from one post to them all.
part of spool

spec fn has_followed_requests(
  before: State,
  after: State,
  sender: Name,
  messages: [Message],
) -> Bool {
  opaque
  identical(after.listed, before.listed)
    and identical(after.waits, before.waits)
    and identical(after.room.neighbors, before.room.neighbors)
    and identical(after.room.known, before.room.known)
    and every subscription: Subscription {
      had = before.room.subscriptions.has(subscription)
      after.room.subscriptions.has(subscription)
        == if subscription.board == sender {
          wants_area(had, messages, subscription.area)
        } else {
          had
        }
    }
    and every key: MailKey, board: Name {
      is_canceled = board == sender and leaves_area(messages, key)
      after.room.is_queued(key, board) == (before.room.is_queued(key, board) and not is_canceled)
    }
}

spec fn has_accepted_posts(
  before: State,
  after: State,
  sender: Name,
  hub: Name,
  messages: [Message],
) -> Bool {
  opaque
  identical(after.listed, before.listed)
    and identical(after.waits, before.waits)
    and identical(after.room.neighbors, before.room.neighbors)
    and identical(after.room.subscriptions, before.room.subscriptions)
    and every key: MailKey {
      after.room.known.has(key) == (before.room.known.has(key) or has_copy(messages, key))
    }
    and every key: MailKey, board: Name {
      after.room.is_queued(key, board)
        == ((before.room.is_queued(key, board) or is_newly_owed(before.room, messages, key, board))
          and not shows_seen(messages, sender, hub, key, board))
    }
}

proof fn accepting_adds_up(
  first: State,
  second: State,
  third: State,
  sender: Name,
  hub: Name,
  earlier: [Message],
  message: Message,
) {
  require has_accepted_posts(first, second, sender, hub, earlier)
  require has_accepted_posts(second, third, sender, hub, [message])
  claim has_accepted_posts(first, third, sender, hub, earlier + [message])
}

proof fn posts_keep_their_order(messages: [Message], at: Int) {
  require 0 <= at < messages.size
  claim if messages[at] is :public(post) {
    posts_in(messages).get(posts_in(messages[..at]).size) == post
  }

  if at < messages.size - 1 { posts_keep_their_order(messages[..messages.size - 1], at) }
}
