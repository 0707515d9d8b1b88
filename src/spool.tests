import error
import system { Disks, FakeDisk, FakeLog }
import ./message { Post, Request }

with Fs, Disk, Disks, FileInfo, FileControl = FakeDisk.new(), Log = FakeLog.new()

// Opens the spool with a config that lists these areas for barn.
fn open_with(areas: [Name]) -> Spool {
  subscriptions = Set.of(areas.map(area => Subscription { board: "barn", area }))
  Spool.open("spool", Roster { neighbors: Set.of(["attic", "barn"]), subscriptions })
}

fn Spool.post(edit self, area: Name, id: Int) {
  @receive("attic", "hub", [:public(Post { area, origin: "attic", id: "{id}", seen_by: [] })])
}

fn Spool.waiting(self) -> Text {
  @state.room.letters_for("barn").map(letter => Text(letter.key.id)).join(" ")
}

test "mail, confirmations and known posts outlast a power cut, with or without a snapshot" {
  var spool = open_with(["c64"])
  spool.log.set_checkpoint_size(each(1, 1 << 20))
  for id in 1..=3 { spool.post("c64", id) }
  spool.confirm("barn", [PostKey { area: "c64", origin: "attic", id: "1" }])
  spool.compact()
  Disk.restart(each(0..4))

  var restarted = open_with(["c64"])
  restarted.post("c64", 1)
  expect restarted.waiting() == "2 3"
}

test "a bundle that can't be saved is refused, and is taken once the disk has room" {
  var spool = open_with(["c64"])
  Disk.write_at.answer_next(:failed(:full))
  expect spool.post("c64", 1) fails error.Error { .. }
  expect spool.waiting() == ""
  spool.post("c64", 1)
  expect spool.waiting() == "1"
}

fn areas_after_restart(listed: [Name]) -> Text {
  open_with(listed).state.room.subscriptions
    .map(subscription => Text(subscription.area))
    .sorted()
    .join(" ")
}

fn send_requests(listed: [Name], take requests: List<Message>) {
  var spool = open_with(listed)
  spool.receive("barn", "hub", requests)
}

test "a board's requests outlast a restart, and the operator's edits still apply" {
  send_requests(
    ["c64", "pet"],
    [:unsubscribe(Request { area: "c64" }), :subscribe(Request { area: "amiga" })],
  )
  expect areas_after_restart(["c64", "pet"]) == "amiga pet"
  expect areas_after_restart(["c64", "vic"]) == "amiga vic"
}

fn post_one() {
  var spool = open_with(["c64"])
  spool.post("c64", 1)
}

test "a board that's left out of the config by mistake loses no waiting mail" {
  post_one()
  _ = Spool.open("spool", Roster { neighbors: Set(), subscriptions: Set() })
  expect open_with(["c64"]).waiting() == "1"
}
