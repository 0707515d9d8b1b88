// What each kind of record does to the state, in the words of NOTES.md.
part of spool

spec fn has_followed_roster(before: State, after: State, roster: Roster) -> Bool {
  identical(after.room.neighbors, roster.neighbors)
    and identical(after.room.known, before.room.known)
    and every subscription: Subscription {
      is_added = roster.subscriptions.has(subscription) and not before.listed.has(subscription)
      is_removed = is_struck_out(before.listed, roster, subscription)
      after.room.subscriptions.has(subscription)
          == (is_added or (before.room.subscriptions.has(subscription) and not is_removed))
        and after.listed.has(subscription)
          == (is_added or (before.listed.has(subscription) and not is_removed))
    }
    // A new config queues nothing, and cancels only the mail in the areas that were struck out.
    and every key: PostKey, board: Name {
      after.room.is_queued(key, board)
        == (before.room.is_queued(key, board)
          and not is_struck_out(before.listed, roster, Subscription { board, area: key.area }))
    }
}

// The config listed this area for the board. It still has the board, but without the area.
spec fn is_struck_out(
  listed: Set<Subscription>,
  roster: Roster,
  subscription: Subscription,
) -> Bool {
  listed.has(subscription)
    and roster.neighbors.has(subscription.board)
    and not roster.subscriptions.has(subscription)
}
