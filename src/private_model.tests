// Rules 9 and 10: the spool's private mail is compared with a slow, plain model.
import system { Disks, FakeDisk, FakeLog }
import ./message { MailKey, Message, Name, Obstacle, Private }
import ./routes { Routes }
import ./spool { Roster, Spool, inspect, set_snapshot_size }

with Fs, Disk, Disks, FileInfo, FileControl = FakeDisk.new(), Log = FakeLog.new()

// There are few of each, so that generated steps often meet.
type Board = attic | barn
type Site = attic | barn | far | hub

// The neighbors of a config, and which of them have the route to far and the default route.
data Wiring { boards: List<Board>, to_far: Board?, fallback: Board? }

fn Wiring.next_hop(self, to: Str) -> Board? {
  if to == "hub" { return none }
  for board in @boards {
    if board.name == to { return board }
  }

  if to == "far" and @to_far is some(board) and @boards.has(board) { return board }
  if @fallback is some(board) and @boards.has(board) { return board }
  none
}

fn Wiring.roster(self) -> Roster {
  var roster = Roster {
    neighbors: Set.of(@boards.map(board => Name(board.name))),
    subscriptions: Set(),
  }

  roster.routes = Routes {
    hub: "hub",
    default_route: @next_hop("anywhere")?.name,
    returns_later_copies: true,
  }

  for board in @boards { roster.routes.hops[board.name] = board.name }
  if @to_far is some(board) and @boards.has(board) { roster.routes.hops["far"] = board.name }
  roster
}

// A plain list of the private mail, which follows README.md and NOTES.md. A message with no board
// is held.
data Ledger {
  wiring: Wiring,
  arrived: List<Private> = [],
  confirmed: List<Private> = [],
  kept: List<(Private, Board?)> = [],
}

fn is_same(a: Private, b: Private) -> Bool {
  a.to == b.to and a.origin == b.origin and a.id == b.id
}

fn Ledger.is_new(edit self, private: Private) -> Bool {
  if @arrived.any(first => is_same(first, private)) { return false }
  @arrived.push(private)
  true
}

fn Ledger.has_come_back(self, later: Private) -> Bool {
  hop = @wiring.next_hop(later.to) else return false
  @confirmed.any(first => is_same(first, later) and first.returned is none)
    and later.returned is none
    and later.seen_by.has(hop.name)
    and hop.name != later.to
}

fn Ledger.confirm_oldest(edit self, board: Board) {
  if @kept.find_where(entry => entry.1 == board) is some(at) { @confirmed.push(@kept.remove(at).0) }
}

fn Wiring.place(self, private: Private) -> Board? {
  hop = try @next_hop(private.to)
  if private.seen_by.has(hop.name) { none } else { hop }
}

fn Ledger.take_in(edit self, sender: Board, take private: Private) {
  for board in [copy private.origin, Name(sender.name), "hub"] {
    if not private.seen_by.has(board) { private.seen_by.push(board) }
  }

  is_first = @is_new(private)
  if not is_first and not @has_come_back(private) { return }
  if @wiring.place(private) is none and private.returned is none {
    reply = Private {
      to: private.origin,
      origin: "hub",
      id: private.to + " " + private.id,
      seen_by: ["hub"],
      body: private.body,
      returned: if @wiring.next_hop(private.to) is none { :no_route } else { :circular },
    }

    if @is_new(reply) { private = reply } else if not is_first { return }
  }

  @kept.push((private, @wiring.place(private)))
}

fn Ledger.restart(edit self, take wiring: Wiring) {
  for edit entry in @kept {
    if entry.1?.name != entry.0.to { entry.1 = wiring.place(entry.0) }
  }

  @wiring = wiring
}

// `mimics` makes the id that of a return.
data Draft { to: Site, origin: Site, id: Bool, mimics: Site?, seen_by: Board?, returned: Obstacle? }

fn Draft.message(self, body: Str) -> Private {
  Private {
    to: @to.name,
    origin: @origin.name,
    id: if @mimics is some(site) { "{site.name} {@id}" } else { "{@id}" },
    seen_by: if @seen_by is some(board) { [board.name] } else { [] },
    body,
    returned: @returned,
  }
}

type Event =
  | send(Board, Draft)
  | send_again(Board, earlier: u8, returned: Obstacle?)
  | confirm_oldest(Board)
  | hand_back_all
  | snapshot
  | restart(Wiring, seed: u8)

type Events = List<Event> where it.size <= 30

test "private mail matches a plain list, through snapshots, power cuts and edits of the routes" (
  first: Wiring,
  events: Events,
) {
  var spool = Spool.open("spool", first.roster()), ledger = Ledger { wiring: first }
  for at, event in events {
    match event {
      :send(sender, draft) => {
        spool.receive(sender.name, "hub", [:private(draft.message("step {at}"))])
        ledger.take_in(sender, draft.message("step {at}"))
      }
      :send_again(sender, earlier, returned) => if not ledger.arrived.is_empty() {
        later = Private {
          ..ledger.arrived[earlier % ledger.arrived.size],
          body: "step {at}",
          returned,
        }

        spool.receive(sender.name, "hub", [:private(later)])
        ledger.take_in(sender, later)
      }
      :confirm_oldest(board) => {
        letters = spool.room().letters_for(board.name)
        spool.confirm(board.name, letters.first_items(1).map(letter => letter.key))
        ledger.confirm_oldest(board)
      }
      :hand_back_all => for (private, place) in copy ledger.kept {
        board = place else continue
        spool.confirm(board.name, [private.key()])
        ledger.confirm_oldest(board)
        later = Private { ..private, body: "step {at}" }
        spool.receive(board.name, "hub", [:private(later)])
        ledger.take_in(board, later)
      }
      :snapshot => {
        set_snapshot_size(edit spool, 1)
        spool.compact()
      }
      :restart(wiring, seed) => {
        Disk.restart(seed)
        spool = Spool.open("spool", wiring.roster())
        ledger.restart(wiring)
      }
    }

    var held = Map<Name, Int>()
    for (private, place) in ledger.kept {
      if place is none { held.increment(private.to) }
    }

    for room in [spool.room(), inspect("spool")] {
      expect room.count_held() == held
      for board in Board.all {
        expect room.letters_for(board.name).map(letter => letter.line)
          == ledger.kept.filter(entry => entry.1 == board).map(entry => entry.0.line())
      }
    }
  }
}

test "a message that a relay hands back ends in one return, however the routes reach that relay" {
  wiring = each(
    Wiring { boards: [:attic, :barn], to_far: :barn, fallback: each<Board?>(none, :attic) },
    Wiring { boards: [:attic, :barn], to_far: none, fallback: :barn },
  )
  var spool = Spool.open("spool", wiring.roster())
  set_snapshot_size(edit spool, each(1, 1 << 20))
  private = Private { to: "far", origin: "attic", id: "7", seen_by: [] }
  spool.receive("attic", "hub", [:private(private)])
  spool.confirm("barn", [private.key()])

  // It comes from the relay itself, or from a board that the relay passed it to.
  (sender, seen_by) = each<(Name, List<Name>)>(("barn", []), ("attic", ["barn"]))
  copies = List.filled(each(1, 2), Message.private(Private { ..private, seen_by }))
  var returns = List<MailKey>()
  for _ in 0..2 {
    spool.compact()
    spool.receive(sender, "hub", copies)
    Disk.restart(0)
    spool = Spool.open("spool", wiring.roster())
    keys = spool.room().letters_for("attic").map(letter => letter.key)
    spool.confirm("attic", keys)
    returns.extend(keys)
  }

  expect returns == [MailKey { address: :board("attic"), origin: "hub", id: "far 7" }]
  expect spool.room().letters_for("barn").is_empty()
}
