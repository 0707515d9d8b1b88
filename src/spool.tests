import error
import system { Disks, FakeDisk, FakeLog, OpenFile }
import ./message { Post, Request }

with Fs, Disk, Disks, FileInfo, FileControl = FakeDisk.new(), Log = FakeLog.new()

// These two let other modules' tests reach a spool's log.
pub fn set_snapshot_size(edit spool: Spool, size: Size) { spool.log.set_checkpoint_size(size) }
pub fn append_raw(edit spool: Spool, record: [u8]) { spool.log.append(record) }

// Opens the spool with a config that lists these areas for barn.
fn open_with(areas: [Name]) -> Spool {
  subscriptions = Set.of(areas.map(area => Subscription { board: "barn", area }))
  Spool.open("spool", Roster { neighbors: Set.of(["attic", "barn"]), subscriptions })
}

fn Spool.post(edit self, area: Name, id: Int) {
  @receive("attic", "hub", [:public(Post { area, origin: "attic", id: "{id}", seen_by: [] })])
}

fn Spool.waiting(self) -> Text {
  @state.room.letters_for("barn").map(letter => Text(letter.key.id)).join(" ")
}

test "mail, confirmations and known posts outlast a power cut, with or without a snapshot" {
  var spool = open_with(["c64"])
  spool.log.set_checkpoint_size(each(1, 1 << 20))
  for id in 1..=3 { spool.post("c64", id) }
  spool.confirm("barn", [MailKey { address: :area("c64"), origin: "attic", id: "1" }])
  spool.compact()
  Disk.restart(each(0..4))

  var restarted = open_with(["c64"])
  restarted.post("c64", 1)
  expect restarted.waiting() == "2 3"
}

test "a bundle that can't be saved is refused, and is taken once the disk has room" {
  var spool = open_with(["c64"])
  Disk.write_at.answer_next(:failed(:full))
  expect spool.post("c64", 1) fails error.Error { .. }
  expect spool.waiting() == ""
  spool.post("c64", 1)
  expect spool.waiting() == "1"
}

fn areas_after_restart(listed: [Name]) -> Text {
  open_with(listed).state.room.subscriptions
    .map(subscription => Text(subscription.area))
    .sorted()
    .join(" ")
}

fn send_requests(listed: [Name], take requests: List<Message>) {
  var spool = open_with(listed)
  spool.receive("barn", "hub", requests)
}

test "a board's requests outlast a restart, and the operator's edits still apply" {
  send_requests(
    ["c64", "pet"],
    [:unsubscribe(Request { area: "c64" }), :subscribe(Request { area: "amiga" })],
  )
  expect areas_after_restart(["c64", "pet"]) == "amiga pet"
  expect areas_after_restart(["c64", "vic"]) == "amiga vic"
}

fn post_one() {
  var spool = open_with(["c64"])
  spool.post("c64", 1)
}

test "a board that's left out of the config by mistake loses no waiting mail" {
  post_one()
  _ = Spool.open("spool", Roster { neighbors: Set(), subscriptions: Set() })
  expect open_with(["c64"]).waiting() == "1"
}

// A disk on which a running hub takes in a post, and a snapshot, just before one of the reads.
type BusyHub { spool: Spool, reads_before_snapshot: Int }

BusyHub is Disk {
  fn read_at(edit self, file: OpenFile, at: Int, edit into: [u8]) -> Disk.read_at {
    if @reads_before_snapshot == 0 {
      @spool.post("c64", 2) catch _ { panic("the disk is sound") }
      @spool.compact()
    }

    @reads_before_snapshot -= 1
    Disk.read_at(file, at, edit into)
  }

  forward open, open_like, open_to_change, open_above, save_target, create_to_replace, real_path
  forward draft, draft_in_turn, draft_like, publish, copy_range, read_at_yielding, write_at, sync
  forward sync_yielding, sync_parent, resize, reserve, truncate_and_reopen, size, stat_file
  forward lock, is_locked, unlink, keep_open, free_space, close
}

test "status reads the spool again if the hub takes a snapshot under it" {
  var spool = open_with(["c64"])
  spool.log.set_checkpoint_size(1)
  spool.post("c64", 1)

  // It takes seven reads, and the first two only choose which of the log's files to use.
  reads_before_snapshot = each(0..7)
  began = Clock.monotonic()
  room = with Disk = BusyHub { spool, reads_before_snapshot } { inspect("spool") }
  expect room.letters_for("barn").map(letter => Text(letter.key.id)) == ["1", "2"]

  has_waited_to_retry = Clock.monotonic() > began
  expect has_waited_to_retry == (reads_before_snapshot >= 2)
}

test "a record that can't be read stops the hub and status, and isn't skipped" {
  var spool = open_with(["c64"])
  spool.log.append("not a record")
  spool.post("c64", 1)
  Disk.restart(0)
  expect inspect("spool") fails error.Error { cause: :damaged, .. }
  expect open_with(["c64"]) fails error.Error { cause: :damaged, .. }
}

// There are few of each, so that generated steps often meet.
type Board = attic | barn
type Area = c64 | amiga

type Step =
  | post(from: Board, Area, id: u8)
  | subscribe(Board, Area)
  | unsubscribe(Board, Area)
  | confirm_newest(Board)
  | edit_config(Board, areas: List<Area>?)
  | reschedule(Board, failures: u8?)
  | compact
  | power_cut(seed: u8)

type Steps = List<Step> where it.size <= 30

fn roster_of(config: Map<Board, List<Area>>) -> Roster {
  var roster = Roster { neighbors: Set(), subscriptions: Set() }
  for board, areas in config {
    roster.neighbors.add(board.name)
    for area in areas {
      roster.subscriptions.add(Subscription { board: board.name, area: area.name })
    }
  }

  roster
}

fn State.apply_to_both(edit self, edit spool: Spool, take record: Record) {
  spool.commit(record)
  _ = @apply(record)
}

test "a hub that restarts keeps up with one that never stops" (steps: Steps) {
  var config = Map.of(Board.all, board => (board, Area.all.map(area => area)))
  var spool = Spool.open("spool", roster_of(config)), steady = State.new()
  _ = steady.configure(roster_of(config))
  for step in steps {
    match step {
      :post(from, area, id) => {
        post = Post { area: area.name, origin: "far", id: "{id % 8}", seen_by: [] }
        steady.apply_to_both(edit spool, :received(from.name, "hub", [:public(post)]))
      }
      :subscribe(board, area) => steady.apply_to_both(edit spool, :received(board.name, "hub", [
        :subscribe(Request { area: area.name }),
      ]))
      :unsubscribe(board, area) => steady.apply_to_both(edit spool, :received(board.name, "hub", [
        :unsubscribe(Request { area: area.name }),
      ]))
      :confirm_newest(board) => {
        keys = steady.room.letters_for(board.name).last_items(1).map(letter => letter.key)
        steady.apply_to_both(edit spool, :confirmed(board.name, keys))
      }
      :edit_config(board, areas) => {
        if areas is some(listed) { config[board] = listed } else { _ = config.swap_remove(board) }
        steady.apply_to_both(edit spool, :configured(roster_of(config)))
      }
      :reschedule(board, failures) => {
        wait =
          failures.map(count => Wait { phone: "x:1", failures: count, until: Clock.now() + 1m })
        steady.apply_to_both(edit spool, :rescheduled(board.name, wait))
      }
      :compact => {
        spool.log.set_checkpoint_size(1)
        spool.compact()
      }
      :power_cut(seed) => {
        Disk.restart(seed)
        spool = Spool.open("spool", roster_of(config))
      }
    }

    for state in [spool.state, read_state("spool")] {
      expect state.listed == steady.listed and state.room.neighbors == steady.room.neighbors
      expect state.room.subscriptions == steady.room.subscriptions
      expect state.room.known == steady.room.known and state.waits == steady.waits
      for board in Board.all {
        expect state.room.letters_for(board.name) == steady.room.letters_for(board.name)
      }
    }
  }
}
