// What a bundle's requests and its mail each do, and a lemma from one message to them all.
part of spool

spec fn has_followed_requests(
  before: State,
  after: State,
  sender: Name,
  messages: [Message],
) -> Bool {
  opaque
  identical(after.listed, before.listed)
    and identical(after.waits, before.waits)
    and identical(after.room.neighbors, before.room.neighbors)
    and identical(after.room.routes, before.room.routes)
    and identical(after.room.known, before.room.known)
    and every key: MailKey { after.room.is_held(key) == before.room.is_held(key) }
    and every subscription: Subscription {
      had = before.room.subscriptions.has(subscription)
      after.room.subscriptions.has(subscription)
        == if subscription.board == sender {
          wants_area(had, messages, subscription.area)
        } else {
          had
        }
    }
    and every key: MailKey, board: Name {
      is_canceled = board == sender and leaves_area(messages, key)
      after.room.is_queued(key, board) == (before.room.is_queued(key, board) and not is_canceled)
    }
}

spec fn has_accepted_mail(
  before: State,
  after: State,
  sender: Name,
  hub: Name,
  messages: [Message],
) -> Bool {
  opaque
  identical(after.listed, before.listed)
    and identical(after.waits, before.waits)
    and identical(after.room.neighbors, before.room.neighbors)
    and identical(after.room.subscriptions, before.room.subscriptions)
    and identical(after.room.routes, before.room.routes)
    and has_taken_private(before.room, after.room, hub, messages)
    and every key: MailKey {
      key.is_private()
        or after.room.known.has(key) == (before.room.known.has(key) or has_copy(messages, key))
    }
    and every key: MailKey, board: Name {
      key.is_private()
        or after.room.is_queued(key, board)
          == ((before.room.is_queued(key, board)
              or is_newly_owed(before.room, messages, key, board))
            and not shows_seen(messages, sender, hub, key, board))
    }
}

proof fn accepting_adds_up(
  first: State,
  second: State,
  third: State,
  sender: Name,
  hub: Name,
  earlier: [Message],
  message: Message,
) {
  require has_accepted_mail(first, second, sender, hub, earlier)
  require has_accepted_mail(second, third, sender, hub, [message])
  claim has_accepted_mail(first, third, sender, hub, earlier + [message])

  private_mail_adds_up(first.room, second.room, third.room, hub, earlier, message)
}

proof fn private_mail_adds_up(
  first: Mailroom,
  second: Mailroom,
  third: Mailroom,
  hub: Name,
  earlier: [Message],
  message: Message,
) {
  require has_taken_private(first, second, hub, earlier)
  require has_taken_private(second, third, hub, [message])
  claim has_taken_private(first, third, hub, earlier + [message])

  prove every key: MailKey {
    if key.is_private() and second.is_kept(key) { third.is_kept(key) }
  } by {
    if key.is_private() and second.is_kept(key) {
      mailroom.unmoved_mail_is_kept(second, third, key)
    }
  }
}
