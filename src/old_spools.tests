// The spools that earlier builds wrote still open, with all their mail.
import codec
import system { Disks, FakeDisk, FakeLog }
import ./mailroom { Subscription }
import ./message { Name, Post, Private }
import ./routes { Routes }
import ./spool { Roster, Spool, append_raw }

with Fs, Disk, Disks, FileInfo, FileControl = FakeDisk.new(), Log = FakeLog.new()

fn bare_roster() -> Roster {
  Roster { neighbors: Set.of(["attic", "barn"]), subscriptions: Set() }
}

// Writes a spool that ends with these records, which are in base64, and opens it with the roster.
fn open_after(records: [Text], take roster: Roster) -> Spool {
  var earlier = Spool.open("spool", bare_roster())
  for record in records {
    append_raw(edit earlier, codec.from_base64(record) else panic("it's valid"))
  }

  Disk.restart(0)
  Spool.open("spool", roster)
}

fn waiting_ids(spool: Spool, board: Name) -> List<Text> {
  spool.room().letters_for(board).map(letter => Text(letter.key.id))
}

// The last build without private mail wrote these records: a snapshot in which barn has confirmed
// post 1 and is waiting for 2 and 3, a start, the arrival of post 4, and barn's confirmation of 3.
const records_before_private_mail: List<Text> = [
  "wS6hg4cFyzYjwYTEPlmGn9cd/GODMEPYXUu6RWF0dGljQTFDYzY0gzBD2F1LukVhdHRpY0EyQ2M2NIMwQ9hdS7pF"
    + "YXR0aWNBM0NjNjRkgzBD2F1LukVhdHRpY0EyQ2M2NIL8AZXlWHZ7InR5cGUiOiJwdWJsaWMiLCJhcmVhIjoiYzY0"
    + "Iiwib3JpZ2luIjoiYXR0aWMiLCJpZCI6IjIiLCJzZWVuX2J5IjpbImF0dGljIiwiaHViIl0sImF1dGhvciI6IiIs"
    + "InN1YmplY3QiOiIiLCJib2R5IjoiIn0KYURiYXJugzBD2F1LukVhdHRpY0EzQ2M2NIL8AZXlWHZ7InR5cGUiOiJw"
    + "dWJsaWMiLCJhcmVhIjoiYzY0Iiwib3JpZ2luIjoiYXR0aWMiLCJpZCI6IjMiLCJzZWVuX2J5IjpbImF0dGljIiwi"
    + "aHViIl0sImF1dGhvciI6IiIsInN1YmplY3QiOiIiLCJib2R5IjoiIn0KYURiYXJuYkVhdHRpY0RiYXJuYYK5EUu6"
    + "RGJhcm5DYzY0YGGCuRFLukRiYXJuQ2M2NA==",
  "waoRgp/XHfxiRWF0dGljRGJhcm5hgrkRS7pEYmFybkNjNjQ=",
  "wx42RWF0dGljQ2h1YmHBEF+HMEPYXVN336JLuiz17PZFYXR0aWNBNEBAQ2M2NEBg",
  "wq5XRGJhcm6hAzBD2F1LukVhdHRpY0EzQ2M2NA==",
]

test "a spool from before private mail opens as it is" {
  subscriptions = Set.of([Subscription { board: "barn", area: "c64" }])
  var upgraded = open_after(records_before_private_mail, Roster { ..bare_roster(), subscriptions })
  for id in 1..=5 {
    post = Post { area: "c64", origin: "attic", id: "{id}", seen_by: [] }
    upgraded.receive("attic", "hub", [:public(post)])
  }

  expect waiting_ids(upgraded, "barn") == ["2", "4", "5"]
}

// The last build that dropped every later copy wrote these records: a snapshot in which barn has
// confirmed attic's messages 1 and 2 to far and attic has confirmed the return of 3, and then barn
// handing 1 back.
const records_before_later_returns: List<Text> = [
  "wS6hg4cFyzYjwYWMFcQ+WYaf1x38g9ZCR15hgGZFYXR0aWNFYXR0aWNEYmFybkRiYXJuQ2ZhckRiYXJu4ENodWJk"
    + "hAAAOQUwQ9hdAsG5EUNmYXJFYXR0aWNBMYQAADkFMEPYXQLBuRFDZmFyRWF0dGljQTKEAAA5BTBD2F0CwbkRRWF0"
    + "dGljQ2h1YkVmYXIgM4QAADkFMEPYXQLBuRFDZmFyRWF0dGljQTNgYkVhdHRpY0RiYXJuYGBg",
  "wx42RGJhcm5DaHViYcHHb4m4BWEKMEPYXVN336J4pSz17PZAQ2ZhckVhdHRpY0ExQEDgQGA=",
]

test "an earlier build's spool opens with no new returns, and its mail can then come back" {
  routes = Routes {
    hub: "hub",
    hops: Map.of_pairs([("attic", "attic"), ("barn", "barn"), ("far", "barn")]),
    returns_later_copies: true,
  }

  var upgraded = open_after(records_before_later_returns, Roster { ..bare_roster(), routes })
  expect waiting_ids(upgraded, "attic").is_empty()
  for id in 2..=3 {
    later = Private { to: "far", origin: "attic", id: "{id}", seen_by: [] }
    upgraded.receive("barn", "hub", [:private(later)])
  }

  expect waiting_ids(upgraded, "attic") == ["far 2"]
}
