import codec
import error
import system { Disks, FakeDisk, FakeLog, OpenFile }
import ./message { Obstacle, Post, Private, Request }

with Fs, Disk, Disks, FileInfo, FileControl = FakeDisk.new(), Log = FakeLog.new()

// Opens the spool with a config that lists these areas for barn.
fn open_with(areas: [Name]) -> Spool {
  subscriptions = Set.of(areas.map(area => Subscription { board: "barn", area }))
  Spool.open("spool", Roster { neighbors: Set.of(["attic", "barn"]), subscriptions })
}

fn Spool.post(edit self, area: Name, id: Int) {
  @receive("attic", "hub", [:public(Post { area, origin: "attic", id: "{id}", seen_by: [] })])
}

fn Spool.waiting(self) -> Text {
  @state.room.letters_for("barn").map(letter => Text(letter.key.id)).join(" ")
}

test "mail, confirmations and known posts outlast a power cut, with or without a snapshot" {
  var spool = open_with(["c64"])
  spool.log.set_checkpoint_size(each(1, 1 << 20))
  for id in 1..=3 { spool.post("c64", id) }
  spool.confirm("barn", [MailKey { address: :area("c64"), origin: "attic", id: "1" }])
  spool.compact()
  Disk.restart(each(0..4))

  var restarted = open_with(["c64"])
  restarted.post("c64", 1)
  expect restarted.waiting() == "2 3"
}

test "a bundle that can't be saved is refused, and is taken once the disk has room" {
  var spool = open_with(["c64"])
  Disk.write_at.answer_next(:failed(:full))
  expect spool.post("c64", 1) fails error.Error { .. }
  expect spool.waiting() == ""
  spool.post("c64", 1)
  expect spool.waiting() == "1"
}

fn areas_after_restart(listed: [Name]) -> Text {
  open_with(listed).state.room.subscriptions
    .map(subscription => Text(subscription.area))
    .sorted()
    .join(" ")
}

fn send_requests(listed: [Name], take requests: List<Message>) {
  var spool = open_with(listed)
  spool.receive("barn", "hub", requests)
}

test "a board's requests outlast a restart, and the operator's edits still apply" {
  send_requests(
    ["c64", "pet"],
    [:unsubscribe(Request { area: "c64" }), :subscribe(Request { area: "amiga" })],
  )
  expect areas_after_restart(["c64", "pet"]) == "amiga pet"
  expect areas_after_restart(["c64", "vic"]) == "amiga vic"
}

fn post_one() {
  var spool = open_with(["c64"])
  spool.post("c64", 1)
}

test "a board that's left out of the config by mistake loses no waiting mail" {
  post_one()
  _ = Spool.open("spool", Roster { neighbors: Set(), subscriptions: Set() })
  expect open_with(["c64"]).waiting() == "1"
}

// A disk on which a running hub takes in a post, and a snapshot, just before one of the reads.
type BusyHub { spool: Spool, reads_before_snapshot: Int }

BusyHub is Disk {
  fn read_at(edit self, file: OpenFile, at: Int, edit into: [u8]) -> Disk.read_at {
    if @reads_before_snapshot == 0 {
      @spool.post("c64", 2) catch _ { panic("the disk is sound") }
      @spool.compact()
    }

    @reads_before_snapshot -= 1
    Disk.read_at(file, at, edit into)
  }

  forward open, open_like, open_to_change, open_above, save_target, create_to_replace, real_path
  forward draft, draft_in_turn, draft_like, publish, copy_range, read_at_yielding, write_at, sync
  forward sync_yielding, sync_parent, resize, reserve, truncate_and_reopen, size, stat_file
  forward lock, is_locked, unlink, keep_open, free_space, close
}

test "status reads the spool again if the hub takes a snapshot under it" {
  var spool = open_with(["c64"])
  spool.log.set_checkpoint_size(1)
  spool.post("c64", 1)

  // It takes seven reads, and the first two only choose which of the log's files to use.
  reads_before_snapshot = each(0..7)
  began = Clock.monotonic()
  room = with Disk = BusyHub { spool, reads_before_snapshot } { inspect("spool") }
  expect room.letters_for("barn").map(letter => Text(letter.key.id)) == ["1", "2"]

  has_waited_to_retry = Clock.monotonic() > began
  expect has_waited_to_retry == (reads_before_snapshot >= 2)
}

test "a record that can't be read stops the hub and status, and isn't skipped" {
  var spool = open_with(["c64"])
  spool.log.append("not a record")
  spool.post("c64", 1)
  Disk.restart(0)
  expect inspect("spool") fails error.Error { cause: :damaged, .. }
  expect open_with(["c64"]) fails error.Error { cause: :damaged, .. }
}

// The last build without private mail wrote these records: a snapshot in which barn has confirmed
// post 1 and is waiting for 2 and 3, a start, the arrival of post 4, and barn's confirmation of 3.
const old_records: List<Text> = [
  "wS6hg4cFyzYjwYTEPlmGn9cd/GODMEPYXUu6RWF0dGljQTFDYzY0gzBD2F1LukVhdHRpY0EyQ2M2NIMwQ9hdS7pF"
    + "YXR0aWNBM0NjNjRkgzBD2F1LukVhdHRpY0EyQ2M2NIL8AZXlWHZ7InR5cGUiOiJwdWJsaWMiLCJhcmVhIjoiYzY0"
    + "Iiwib3JpZ2luIjoiYXR0aWMiLCJpZCI6IjIiLCJzZWVuX2J5IjpbImF0dGljIiwiaHViIl0sImF1dGhvciI6IiIs"
    + "InN1YmplY3QiOiIiLCJib2R5IjoiIn0KYURiYXJugzBD2F1LukVhdHRpY0EzQ2M2NIL8AZXlWHZ7InR5cGUiOiJw"
    + "dWJsaWMiLCJhcmVhIjoiYzY0Iiwib3JpZ2luIjoiYXR0aWMiLCJpZCI6IjMiLCJzZWVuX2J5IjpbImF0dGljIiwi"
    + "aHViIl0sImF1dGhvciI6IiIsInN1YmplY3QiOiIiLCJib2R5IjoiIn0KYURiYXJuYkVhdHRpY0RiYXJuYYK5EUu6"
    + "RGJhcm5DYzY0YGGCuRFLukRiYXJuQ2M2NA==",
  "waoRgp/XHfxiRWF0dGljRGJhcm5hgrkRS7pEYmFybkNjNjQ=",
  "wx42RWF0dGljQ2h1YmHBEF+HMEPYXVN336JLuiz17PZFYXR0aWNBNEBAQ2M2NEBg",
  "wq5XRGJhcm6hAzBD2F1LukVhdHRpY0EzQ2M2NA==",
]

test "a spool from before private mail opens as it is" {
  var spool = open_with([])
  for record in old_records {
    spool.log.append(codec.from_base64(record) else panic("it's valid"))
  }

  Disk.restart(0)

  var upgraded = open_with(["c64"])
  for id in 1..=5 { upgraded.post("c64", id) }
  expect upgraded.waiting() == "2 4 5"
}

// There are few of each, so that generated steps often meet.
type Board = attic | barn
type Area = c64 | amiga

type Step =
  | post(from: Board, Area, id: u8)
  | subscribe(Board, Area)
  | unsubscribe(Board, Area)
  | confirm_newest(Board)
  | edit_config(Board, areas: List<Area>?)
  | reschedule(Board, failures: u8?)
  | compact
  | power_cut(seed: u8)

type Steps = List<Step> where it.size <= 30

fn roster_of(config: Map<Board, List<Area>>) -> Roster {
  var roster = Roster { neighbors: Set(), subscriptions: Set() }
  for board, areas in config {
    roster.neighbors.add(board.name)
    for area in areas {
      roster.subscriptions.add(Subscription { board: board.name, area: area.name })
    }
  }

  roster
}

fn State.apply_to_both(edit self, edit spool: Spool, take record: Record) {
  spool.commit(record)
  _ = @apply(record)
}

test "a hub that restarts keeps up with one that never stops" (steps: Steps) {
  var config = Map.of(Board.all, board => (board, Area.all.map(area => area)))
  var spool = Spool.open("spool", roster_of(config)), steady = State.new()
  _ = steady.configure(roster_of(config))
  for step in steps {
    match step {
      :post(from, area, id) => {
        post = Post { area: area.name, origin: "far", id: "{id % 8}", seen_by: [] }
        steady.apply_to_both(edit spool, :received(from.name, "hub", [:public(post)]))
      }
      :subscribe(board, area) => steady.apply_to_both(edit spool, :received(board.name, "hub", [
        :subscribe(Request { area: area.name }),
      ]))
      :unsubscribe(board, area) => steady.apply_to_both(edit spool, :received(board.name, "hub", [
        :unsubscribe(Request { area: area.name }),
      ]))
      :confirm_newest(board) => {
        keys = steady.room.letters_for(board.name).last_items(1).map(letter => letter.key)
        steady.apply_to_both(edit spool, :confirmed(board.name, keys))
      }
      :edit_config(board, areas) => {
        if areas is some(listed) { config[board] = listed } else { _ = config.swap_remove(board) }
        steady.apply_to_both(edit spool, :configured(roster_of(config)))
      }
      :reschedule(board, failures) => {
        wait =
          failures.map(count => Wait { phone: "x:1", failures: count, until: Clock.now() + 1m })
        steady.apply_to_both(edit spool, :rescheduled(board.name, wait))
      }
      :compact => {
        spool.log.set_checkpoint_size(1)
        spool.compact()
      }
      :power_cut(seed) => {
        Disk.restart(seed)
        spool = Spool.open("spool", roster_of(config))
      }
    }

    for state in [spool.state, read_state("spool")] {
      expect state.listed == steady.listed and state.room.neighbors == steady.room.neighbors
      expect state.room.subscriptions == steady.room.subscriptions
      expect state.room.known == steady.room.known and state.waits == steady.waits
      for board in Board.all {
        expect state.room.letters_for(board.name) == steady.room.letters_for(board.name)
      }
    }
  }
}

type Site = attic | barn | far | hub

// The neighbors of a config, and which of them have the route to far and the default route.
data Wiring { boards: List<Board>, to_far: Board?, fallback: Board? }

fn Wiring.next_hop(self, to: Str) -> Board? {
  if to == "hub" { return none }
  for board in @boards {
    if board.name == to { return board }
  }

  if to == "far" and @to_far is some(board) and @boards.has(board) { return board }
  if @fallback is some(board) and @boards.has(board) { return board }
  none
}

fn Wiring.roster(self) -> Roster {
  var roster = roster_of(Map.of(@boards, board => (board, List<Area>())))
  roster.routes = Routes {
    hub: "hub",
    default_route: @next_hop("anywhere")?.name,
    returns_later_copies: true,
  }

  for board in @boards { roster.routes.hops[board.name] = board.name }
  if @to_far is some(board) and @boards.has(board) { roster.routes.hops["far"] = board.name }
  roster
}

// A plain list of the private mail, in the ticket's words. A message with no board is held.
data Ledger {
  wiring: Wiring,
  arrived: List<Private> = [],
  confirmed: List<Private> = [],
  kept: List<(Private, Board?)> = [],
}

fn is_same(a: Private, b: Private) -> Bool {
  a.to == b.to and a.origin == b.origin and a.id == b.id
}

fn Ledger.is_new(edit self, private: Private) -> Bool {
  if @arrived.any(first => is_same(first, private)) { return false }
  @arrived.push(private)
  true
}

fn Ledger.has_come_back(self, later: Private) -> Bool {
  hop = @wiring.next_hop(later.to) else return false
  @confirmed.any(first => is_same(first, later) and first.returned is none)
    and later.returned is none
    and later.seen_by.has(hop.name)
    and hop.name != later.to
}

fn Ledger.confirm_oldest(edit self, board: Board) {
  if @kept.find_where(entry => entry.1 == board) is some(at) { @confirmed.push(@kept.remove(at).0) }
}

fn Wiring.place(self, private: Private) -> Board? {
  hop = try @next_hop(private.to)
  if private.seen_by.has(hop.name) { none } else { hop }
}

fn Ledger.take_in(edit self, sender: Board, take private: Private) {
  for board in [copy private.origin, Name(sender.name), "hub"] {
    if not private.seen_by.has(board) { private.seen_by.push(board) }
  }

  is_first = @is_new(private)
  if not is_first and not @has_come_back(private) { return }
  if @wiring.place(private) is none and private.returned is none {
    reply = Private {
      to: private.origin,
      origin: "hub",
      id: private.to + " " + private.id,
      seen_by: ["hub"],
      body: private.body,
      returned: if @wiring.next_hop(private.to) is none { :no_route } else { :circular },
    }

    if @is_new(reply) { private = reply } else if not is_first { return }
  }

  @kept.push((private, @wiring.place(private)))
}

fn Ledger.restart(edit self, take wiring: Wiring) {
  for edit entry in @kept {
    if entry.1?.name != entry.0.to { entry.1 = wiring.place(entry.0) }
  }

  @wiring = wiring
}

// `mimics` makes the id that of a return.
data Draft { to: Site, origin: Site, id: Bool, mimics: Site?, seen_by: Board?, returned: Obstacle? }

fn Draft.message(self, body: Str) -> Private {
  Private {
    to: @to.name,
    origin: @origin.name,
    id: if @mimics is some(site) { "{site.name} {@id}" } else { "{@id}" },
    seen_by: if @seen_by is some(board) { [board.name] } else { [] },
    body,
    returned: @returned,
  }
}

type Event =
  | send(Board, Draft)
  | send_again(Board, earlier: u8, returned: Obstacle?)
  | confirm_oldest(Board)
  | hand_back_all
  | snapshot
  | restart(Wiring, seed: u8)

type Events = List<Event> where it.size <= 30

test "private mail matches a plain list, through snapshots, power cuts and edits of the routes" (
  first: Wiring,
  events: Events,
) {
  var spool = Spool.open("spool", first.roster()), ledger = Ledger { wiring: first }
  for at, event in events {
    match event {
      :send(sender, draft) => {
        spool.receive(sender.name, "hub", [:private(draft.message("step {at}"))])
        ledger.take_in(sender, draft.message("step {at}"))
      }
      :send_again(sender, earlier, returned) => if not ledger.arrived.is_empty() {
        later = Private {
          ..ledger.arrived[earlier % ledger.arrived.size],
          body: "step {at}",
          returned,
        }

        spool.receive(sender.name, "hub", [:private(later)])
        ledger.take_in(sender, later)
      }
      :confirm_oldest(board) => {
        letters = spool.state.room.letters_for(board.name)
        spool.confirm(board.name, letters.first_items(1).map(letter => letter.key))
        ledger.confirm_oldest(board)
      }
      :hand_back_all => for (private, place) in copy ledger.kept {
        board = place else continue
        spool.confirm(board.name, [private.key()])
        ledger.confirm_oldest(board)
        later = Private { ..private, body: "step {at}" }
        spool.receive(board.name, "hub", [:private(later)])
        ledger.take_in(board, later)
      }
      :snapshot => {
        spool.log.set_checkpoint_size(1)
        spool.compact()
      }
      :restart(wiring, seed) => {
        Disk.restart(seed)
        spool = Spool.open("spool", wiring.roster())
        ledger.restart(wiring)
      }
    }

    var held = Map<Name, Int>()
    for (private, place) in ledger.kept {
      if place is none { held.increment(private.to) }
    }

    for room in [spool.state.room, inspect("spool")] {
      expect room.count_held() == held
      for board in Board.all {
        expect room.letters_for(board.name).map(letter => letter.line)
          == ledger.kept.filter(entry => entry.1 == board).map(entry => entry.0.line())
      }
    }
  }
}

test "a message that a relay hands back ends in one return, however the routes reach that relay" {
  wiring = each(
    Wiring { boards: [:attic, :barn], to_far: :barn, fallback: each<Board?>(none, :attic) },
    Wiring { boards: [:attic, :barn], to_far: none, fallback: :barn },
  )
  var spool = Spool.open("spool", wiring.roster())
  spool.log.set_checkpoint_size(each(1, 1 << 20))
  private = Private { to: "far", origin: "attic", id: "7", seen_by: [] }
  spool.receive("attic", "hub", [:private(private)])
  spool.confirm("barn", [private.key()])

  // It comes from the relay itself, or from a board that the relay passed it to.
  (sender, seen_by) = each<(Name, List<Name>)>(("barn", []), ("attic", ["barn"]))
  copies = List.filled(each(1, 2), Message.private(Private { ..private, seen_by }))
  var returns = List<MailKey>()
  for _ in 0..2 {
    spool.compact()
    spool.receive(sender, "hub", copies)
    Disk.restart(0)
    spool = Spool.open("spool", wiring.roster())
    keys = spool.room().letters_for("attic").map(letter => letter.key)
    spool.confirm("attic", keys)
    returns.extend(keys)
  }

  expect returns == [MailKey { address: :board("attic"), origin: "hub", id: "far 7" }]
  expect spool.room().letters_for("barn").is_empty()
}

// The last build that dropped every later copy wrote these records: a snapshot in which barn has
// confirmed attic's messages 1 and 2 to far and attic has confirmed the return of 3, and then barn
// handing 1 back.
const records_before_later_returns: List<Text> = [
  "wS6hg4cFyzYjwYWMFcQ+WYaf1x38g9ZCR15hgGZFYXR0aWNFYXR0aWNEYmFybkRiYXJuQ2ZhckRiYXJu4ENodWJk"
    + "hAAAOQUwQ9hdAsG5EUNmYXJFYXR0aWNBMYQAADkFMEPYXQLBuRFDZmFyRWF0dGljQTKEAAA5BTBD2F0CwbkRRWF0"
    + "dGljQ2h1YkVmYXIgM4QAADkFMEPYXQLBuRFDZmFyRWF0dGljQTNgYkVhdHRpY0RiYXJuYGBg",
  "wx42RGJhcm5DaHViYcHHb4m4BWEKMEPYXVN336J4pSz17PZAQ2ZhckVhdHRpY0ExQEDgQGA=",
]

test "an earlier build's spool opens with no new returns, and its mail can then come back" {
  var spool = open_with([])
  for record in records_before_later_returns {
    spool.log.append(codec.from_base64(record) else panic("it's valid"))
  }

  Disk.restart(0)

  wiring = Wiring { boards: [:attic, :barn], to_far: :barn, fallback: none }
  var upgraded = Spool.open("spool", wiring.roster())
  expect upgraded.room().letters_for("attic").is_empty()
  for id in 2..=3 {
    later = Private { to: "far", origin: "attic", id: "{id}", seen_by: [] }
    upgraded.receive("barn", "hub", [:private(later)])
  }

  expect upgraded.room().letters_for("attic").map(letter => Text(letter.key.id)) == ["far 2"]
}
