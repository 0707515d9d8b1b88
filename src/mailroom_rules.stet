// The terms that the mailroom's claims are written in. None of this is run.
part of mailroom

// The letters that are waiting for a board, from the front of its queue to the back.
pub spec fn Mailroom.queue(self, board: Name) -> [Letter] { queue_in(@parcels.entry_list(), board) }

spec fn queue_in(entries: [MapEntry<MailKey, Parcel>], board: Name) -> [Letter] {
  entries
    .filter(entry => entry.value.queued_for.has(board))
    .map(entry => Letter { key: entry.key, line: entry.value.line })
}

pub spec fn Mailroom.is_held(self, key: MailKey) -> Bool {
  @parcels.get(key) is some(parcel) and parcel.is_held
}

// It's held, or it's waiting for some board.
pub spec fn Mailroom.is_kept(self, key: MailKey) -> Bool {
  @parcels.get(key) is some(parcel) and (parcel.is_held or not parcel.queued_for.is_empty())
}

// It's a post, and one of these subscriptions is the board's to its area.
pub spec fn is_under(subscriptions: Set<Subscription>, key: MailKey, board: Name) -> Bool {
  key.address is :area(area) and subscriptions.has(Subscription { board, area })
}

spec fn is_counted(counts: Map<Subscription, Int>, key: MailKey, board: Name) -> Bool {
  key.address is :area(area) and counts.has(Subscription { board, area })
}

// A private message waits for one board at most, which hasn't seen it, and which is its next hop
// or its own. It's only held while it can't go on.
spec fn is_well_placed(key: MailKey, parcel: Parcel, routes: Routes) -> Bool {
  :board(to) = key.address else return not parcel.is_held
  hop = routes.next_hop(to)
  if parcel.is_held {
    parcel.queued_for.is_empty() and not can_go(hop, parcel.seen_by)
  } else {
    parcel.queued_for.size <= 1 and every board in parcel.queued_for {
      not parcel.seen_by.has(board) and (hop == board or board == to)
    }
  }
}

spec fn can_go(hop: Name?, seen_by: [Name]) -> Bool {
  hop is some(board) and not seen_by.has(board)
}

// It waits for its next hop alone if it can go on, and otherwise it's held.
spec fn is_routed(parcel: Parcel, hop: Name?) -> Bool {
  parcel.is_held == not can_go(hop, parcel.seen_by)
    and parcel.queued_for.size == (if parcel.is_held { 0 } else { 1 })
    and every board: Name {
      parcel.queued_for.has(board) == (hop == board and not parcel.is_held)
    }
}

spec fn is_rerouted(key: MailKey, was: Parcel, now: Parcel, routes: Routes) -> Bool {
  is_kept = was.is_held or not was.queued_for.is_empty()
  if key.address is :board(to) and is_kept and not was.queued_for.has(to) {
    is_routed(now, routes.next_hop(to)) and now.line == was.line and now.seen_by == was.seen_by
  } else {
    identical(now, was)
  }
}

// A message that has arrived is remembered. A post is never again added to anybody's queue, and
// nor is a private message that has been delivered or returned.
spec fn never_queues_again(before: Mailroom, after: Mailroom) -> Bool {
  every key: MailKey, board: Name {
    if before.known.has(key) {
      after.known.has(key)
        and if key.is_private() {
          before.is_kept(key) or not after.is_kept(key)
        } else {
          before.is_queued(key, board) or not after.is_queued(key, board)
        }
    }
  }
}

spec fn keeps_text(before: Mailroom, after: Mailroom) -> Bool {
  every key: MailKey {
    if before.parcels.get(key) is some(was) and after.parcels.get(key) is some(now) {
      now.line == was.line and now.seen_by == was.seen_by
    }
  }
}

spec fn loses_no_private(before: Mailroom, after: Mailroom) -> Bool {
  every key: MailKey {
    if key.is_private() and before.is_kept(key) { after.is_kept(key) }
  }
}

spec fn moves_no_private(before: Mailroom, after: Mailroom) -> Bool {
  every key: MailKey {
    if key.is_private() and before.known.has(key) { is_unmoved(before, after, key) }
  }
}

pub spec fn is_unmoved(before: Mailroom, after: Mailroom, key: MailKey) -> Bool {
  after.is_held(key) == before.is_held(key)
    and every board: Name { after.is_queued(key, board) == before.is_queued(key, board) }
}

// No queue gains a letter, and those that stay in it keep their text and their order.
spec fn only_takes_out(before: Map<MailKey, Parcel>, after: Map<MailKey, Parcel>) -> Bool {
  every board: Name {
    queue_in(after.entry_list(), board) == queue_in(before.entry_list(), board)
      .filter(letter => is_queued_in(after, letter.key, board))
  }
}

// The message is routed, and joins the back of its next hop's queue. No other queue changes.
spec fn has_added(before: Mailroom, after: Mailroom, message: Private, line: Text) -> Bool {
  key = message.key()
  after.parcels.get(key) is some(parcel)
    and parcel.line == line
    and parcel.seen_by == message.seen_by
    and is_routed(parcel, after.routes.next_hop(message.to))
    and identical(
      after.parcels.entry_list(),
      before.parcels.entry_list() + [MapEntry { key, value: parcel }],
    )
}

// The private message with this key is now known. If it's new, it's kept or its return is.
spec fn has_taken_in(before: Mailroom, after: Mailroom, arrived: MailKey, hub: Name) -> Bool {
  after.known.has(arrived) and every key: MailKey {
    if after.known.has(key) and not before.known.has(key) {
      (key == arrived or is_return_of(key, arrived, hub))
        and is_answered_for(before, after, key, hub)
    } else {
      is_unmoved(before, after, key)
    }
  }
}

// The message is kept, or the hub has made a return of it, which is.
pub spec fn is_answered_for(before: Mailroom, after: Mailroom, key: MailKey, hub: Name) -> Bool {
  after.is_kept(key) or any reply: MailKey {
    is_return_of(reply, key, hub) and not before.known.has(reply) and after.is_kept(reply)
  }
}

// Some other message has become known, which `has_taken_in` says is this one's return.
spec fn has_made_return(before: Mailroom, after: Mailroom, arrived: MailKey) -> Bool {
  any key: MailKey {
    key != arrived and after.known.has(key) and not before.known.has(key)
  }
}

// The first copy has left the hub and wasn't a return or returned, and this one can only circle.
spec fn is_owed_a_return(room: Mailroom, later: Private) -> Bool {
  room.routes.returns_later_copies
    and not room.is_kept(later.key())
    and not room.unreturnable.has(later.key())
    and later.returned is none
    and room.routes.next_hop(later.to) is some(hop)
    and later.seen_by.has(hop)
    and hop != later.to
}
