import settings
import system { FakeDisk, FakeLog }

with Fs, Disk, FileInfo, FileControl = FakeDisk.new(), Log = FakeLog.new()

const sample = `{"name": "hub", "listen": "127.0.0.1:2400", "modems": 3, "neighbors": [`
  + `{"name": "attic", "password": "a", "max_bundle_bytes": 4096, "areas": ["c64"],`
  + ` "phone": "127.0.0.1:2401", "hours": ["23:00-01:00"]},`
  + `{"name": "barn", "password": "b", "max_bundle_bytes": 512}]}`

fn load(text: Str) -> Config {
  Fs.files["hub.json"] = text.bytes
  settings.load(() => read("hub.json"))
}

test "a config names the neighbors and their areas" {
  config = load(sample)
  expect config.neighbors[0].number()?.port == 2401 and config.neighbors[1].number() is none
  expect config.roster() == Roster {
    neighbors: Set.of(["attic", "barn"]),
    subscriptions: Set.of([Subscription { board: "attic", area: "c64" }]),
    routes: Routes {
      hub: "hub",
      hops: Map.of_pairs([("attic", "attic"), ("barn", "barn")]),
      returns_later_copies: true,
    },
  }
}

test "the next hop is the board itself, or else its route, or else the default route" {
  routed = sample.replace(`512`, `512, "routes": ["far", "far"]`)
  boards: List<Name> = ["attic", "barn", "far", "moon", "hub"]
  (config, hops) = each(
    (routed, "attic barn barn - -"),
    (routed.replace(`"modems": 3`, `"default_route": "attic"`), "attic barn barn attic -"),
  )
  routes = load(config).routes()
  expect boards.map(board => Text(routes.next_hop(board) else "-")).join(" ") == hops
}

test "a mistake in the config is named" {
  (from, to, complaint) = each(
    (`"barn"`, `"attic"`, "two boards are named attic"),
    (`"barn"`, `"hub"`, "two boards are named hub"),
    (`"barn"`, `"Barn"`, "must be lower-case"),
    (`"modems": 3`, `"modems": 0`, "must be 1 to 1000"),
    (`"modems": 3`, `"silence_seconds": 0`, "must be at least 1"),
    (`"areas"`, `"arias"`, "arias"),
    (`512`, `0`, "max_bundle_bytes"),
    (`512`, `512, "baud": 0`, "baud"),
    (`512`, `512, "baud": -2400`, "baud"),
    (`512`, `512, "baud": 2400.5`, "baud"),
    (`512`, `512, "baud": "2400"`, "baud"),
    (`512`, `512, "baud": null`, "baud"),
    (`"b"`, `"b b"`, "no spaces"),
    (`:2400`, "", "listen must be HOST:PORT"),
    (`:2401`, "", "the phone of attic must be HOST:PORT"),
    (`"phone": "127.0.0.1:2401",`, "", "the hours of attic need a phone"),
    (`23:00-`, `01:00-`, "two different times"),
    (`"max_bundle`, `"routes": ["moon"], "max_bundle`, "two neighbors have moon in their routes"),
    (`512`, `512, "routes": ["far", "hub"]`, "the routes of barn can't have hub"),
    (`512`, `512, "routes": ["attic"]`, "the routes of barn can't have attic"),
    (`512`, `512, "routes": ["barn"]`, "the routes of barn can't have barn"),
    (`4096`, `4096, "routes": ["barn"]`, "the routes of attic can't have barn"),
    (`512`, `512, "routes": ["Far"]`, "must be lower-case"),
    (`"modems": 3`, `"default_route": "hub"`, "the default_route, hub, isn't a neighbor"),
    (`"modems": 3`, `"default_route": "Barn"`, "the default_route, Barn, isn't a neighbor"),
  )
  expect load(sample.replace(from, to)) fails e and "{e}".contains(complaint)
}
