// Lemmas that lead from a change of the parcels to what it does to each board's queue.
part of mailroom

// The same posts are in the same places, and none is queued for a board that it wasn't before.
spec fn is_narrowed(
  before: [MapEntry<MailKey, Parcel>],
  after: [MapEntry<MailKey, Parcel>],
) -> Bool {
  after.size == before.size and every at in 0..before.size {
    after[at].key == before[at].key
      and after[at].value.line == before[at].value.line
      and every board: Name {
        if after[at].value.queued_for.has(board) { before[at].value.queued_for.has(board) }
      }
  }
}

proof fn narrowing_only_takes_out(before: Map<MailKey, Parcel>, after: Map<MailKey, Parcel>) {
  require is_narrowed(before.entry_list(), after.entry_list())
  claim only_takes_out(before, after)

  prove every board: Name {
    queue_in(after.entry_list(), board) == queue_in(before.entry_list(), board)
      .filter(letter => is_queued_in(after, letter.key, board))
  } by {
    narrowing_filters_queue(before.entry_list(), after.entry_list(), after, board)
  }
}

proof fn narrowing_filters_queue(
  before: [MapEntry<MailKey, Parcel>],
  after: [MapEntry<MailKey, Parcel>],
  parcels: Map<MailKey, Parcel>,
  board: Name,
) {
  require is_narrowed(before, after)
  require every entry in after {
    is_queued_in(parcels, entry.key, board) == entry.value.queued_for.has(board)
  }

  claim queue_in(after, board)
    == queue_in(before, board).filter(letter => is_queued_in(parcels, letter.key, board))

  if before.size > 0 {
    narrowing_filters_queue(before[..before.size - 1], after[..after.size - 1], parcels, board)
  }
}

proof fn empty_parcels_are_in_no_queue(entries: [MapEntry<MailKey, Parcel>], board: Name) {
  claim queue_in(entries.filter(entry => entry.value.is_owed()), board) == queue_in(entries, board)
}

proof fn discarding_changes_no_queue(before: Map<MailKey, Parcel>, after: Map<MailKey, Parcel>) {
  require identical(after.entry_list(), before.entry_list().filter(entry => entry.value.is_owed()))
  claim every board: Name {
    queue_in(after.entry_list(), board) == queue_in(before.entry_list(), board)
  } by {
    empty_parcels_are_in_no_queue(before.entry_list(), board)
  }

  claim only_takes_out(before, after) by { narrowing_only_takes_out(after, after) }
}

proof fn new_parcel_goes_last(
  before: Map<MailKey, Parcel>,
  after: Map<MailKey, Parcel>,
  key: MailKey,
) {
  require after.has(key)
  require identical(after.entry_list(), before.entry_list() + [MapEntry { key, value: after[key] }])
  claim every board: Name {
    added: [Letter] = if is_queued_in(after, key, board) {
      [Letter { key, line: after[key].line }]
    } else {
      []
    }

    queue_in(after.entry_list(), board) == queue_in(before.entry_list(), board) + added
  }
}

proof fn only_subscribers_wait(parcels: Map<MailKey, Parcel>, subscriptions: Set<Subscription>) {
  require every key: MailKey, board: Name {
    if key.address is :area(area) and is_queued_in(parcels, key, board) {
      subscriptions.has(Subscription { board, area })
    }
  }

  claim every key, parcel in parcels {
    if key.address is :area(area) {
      every board in parcel.queued_for { subscriptions.has(Subscription { board, area }) }
    }
  }
}

pub proof fn unmoved_mail_is_kept(before: Mailroom, after: Mailroom, key: MailKey) {
  require is_unmoved(before, after, key)
  claim after.is_kept(key) == before.is_kept(key)

  if before.parcels.get(key) is some(parcel) {
    prove every board in parcel.queued_for {
      before.is_queued(key, board) and after.is_queued(key, board)
    }
  }

  if after.parcels.get(key) is some(parcel) {
    prove every board in parcel.queued_for {
      after.is_queued(key, board) and before.is_queued(key, board)
    }
  }
}
