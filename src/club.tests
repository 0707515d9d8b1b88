// Helpers for scenes, which run the real main on a simulated machine and play its neighbors.
import json { Json }
import net
import server/scenarios { close, listen_at, main_host, start, write_bytes_until, write_file }
import ./main

// A config file and its neighbors. They aren't the program's own types, so that a test can write
// values that those refuse, and a change to the file's format fails the tests.
pub data Setup {
  name: Text,
  listen: Text,
  modems: Int,
  max_bundle_bytes: Int,
  silence_seconds: Int? = none,
  default_route: Text? = none,
  neighbors: List<Entry>,
}

pub data Entry {
  name: Text,
  password: Text,
  max_bundle_bytes: Int,
  areas: List<Text>,
  routes: List<Text> = [],
  phone: Text? = none,
  hours: List<Text> = [],
  baud: Int? = none,
  max_messages_per_call: Int? = none,
}

pub Setup is Json
pub Entry is Json { omits_defaults = true }

// By default it takes c64, and two of `post`'s lines in a bundle.
pub fn neighbor(
  name: Str,
  max_bundle_bytes: Int = 300,
  areas: [Text] = ["c64"],
  routes: [Text] = [],
  baud: Int? = none,
) -> Entry {
  Entry { name, password: "{name}-word", max_bundle_bytes, areas, routes, baud }
}

pub fn dialed(name: Str, port: Int, hours: Str = "00:00-24:00") -> Entry {
  Entry { ..neighbor(name), phone: "127.0.0.1:{port}", hours: [hours] }
}

pub fn limited(entry: Entry, limit: Int?) -> Entry {
  Entry { ..entry, max_messages_per_call: limit }
}

pub fn config_of(neighbors: [Entry], name: Str = "hub", max_bundle_bytes: Int = 1000) -> Setup {
  Setup { name, listen: "0.0.0.0:8090", modems: 2, max_bundle_bytes, neighbors }
}

pub fn add_default_route(config: Setup, board: Str) -> Setup {
  Setup { ..config, default_route: board }
}

// Gives every neighbor these areas in place of its own.
pub fn set_areas(config: Setup, areas: [Text]) -> Setup {
  Setup { ..config, neighbors: config.neighbors.map(entry => Entry { ..entry, areas }) }
}

// Returns a config in which attic, barn and den take bundles of 4096 bytes.
pub fn roomy(barn: Entry, den: Entry = neighbor("den")) -> Setup {
  neighbors = [neighbor("attic"), barn, den].map(entry => Entry { ..entry, max_bundle_bytes: 4096 })
  config_of(neighbors, max_bundle_bytes: 16384)
}

// Returns a config in which far is reached through barn. Each board has room for one private
// message in a bundle.
pub fn routed_club() -> Setup {
  config_of([neighbor("attic"), neighbor("barn", routes: ["far"]), neighbor("den")])
}

pub fn Setup.text(self) -> Text { json.encode(self) }

// Returns the text of a config whose one neighbor has any JSON in a field, or an unknown field.
pub fn config_with_field(field: Str, value: Str) -> Text {
  var barn = json.decode<json.Tree>(json.encode(neighbor("barn")))
  var config = json.decode<json.Tree>(config_of([]).text())
  expect barn.put(field, json.decode<json.Tree>(value)) and config.push_at(["neighbors"], barn)
  config.json()
}

pub fn write_config(config: Setup) { write_file("hub.json", config.text()) }

// Stops the hub first, if it's running.
pub fn restart_with(config: Setup) {
  write_config(config)
  start([])
}

// Returns what `status` prints.
pub fn status(machine: scenarios.TestHost = main_host()) -> Text {
  machine.run_command("status --config hub.json --spool spool").stdout
}

// Returns the same on one line, without the boards' areas.
pub fn backlog(machine: scenarios.TestHost = main_host()) -> Text {
  status(machine).lines().map(line => line.cut(';').0).join("; ")
}

pub fn with_hub(neighbors: [Entry], scene: fn()) { with_config(config_of(neighbors), scene) }

pub fn with_config(config: Setup, scene: fn()) {
  settings: [Str] = ["run", "--config", "hub.json", "--spool", "spool"]
  scenarios.run(main.main, settings: settings, files: [("hub.json", config.text())], scene)
}

// Runs a hub whose three neighbors only call in.
pub fn with_club(scene: fn()) {
  with_hub([neighbor("attic"), neighbor("barn"), neighbor("cellar")], scene)
}

// Returns the line of a post that was written at attic. `seen_by` has spaces between its names.
pub fn post(id: Int, seen_by: Str = "attic", body: Str = "") -> Text {
  `{"type":"public","area":"c64","origin":"attic","id":"ID","seen_by":["SEEN"],"author":"","subject":"","body":"BODY"}`
      .replace("ID", "{id}")
      .replace("SEEN", seen_by.replace(" ", `","`))
      .replace("BODY", body)
    + "\n"
}

// Returns `post(id)` as the hub forwards it.
pub fn relayed(id: Int) -> Text { post(id, "attic hub") }

// Returns the line of a private message. `seen_by` has spaces between its names.
pub fn private(to: Str, id: Str, seen_by: Str = "", origin: Str = "attic") -> Text {
  `{"type":"private","to":"TO","origin":"ORIGIN","id":"ID","seen_by":[SEEN],"recipient":"Bob","author":"Ann","subject":"Disk","body":"Still for sale?"}`
      .replace("TO", to)
      .replace("ORIGIN", origin)
      .replace("ID", id)
      .replace("SEEN", seen_by.words().map(board => "\"{board}\"").join(","))
    + "\n"
}

// Returns a message from attic as the hub forwards it.
pub fn forwarded(to: Str, id: Str) -> Text { private(to, id, "attic hub") }

pub fn as_return(line: Str, reason: Str) -> Text {
  line.replace("}", ",\"returned\":\"{reason}\"}")
}

// Returns the hub's return of a message, where `id` has the original's `to` and id.
pub fn returned(to: Str, id: Str, reason: Str) -> Text {
  as_return(private(to, id, "hub", "hub"), reason)
}

pub fn bundle(number: Int, lines: [Text]) -> Text { "BUNDLE {number}\n{lines.join("")}END\n" }

// Sends text on the named line, and returns the hub's reply.
pub fn say(line: Str, text: Str) -> Text {
  write_bytes_until(line, text, 2s, reply => {
    reply.body.ends_with(if reply.body.starts_with("BUNDLE") { "END\n" } else { "\n" })
  }).body
}

// Calls the hub, on a line that's named after the board.
pub fn call_in(board: Str) {
  scenarios.connect_to(board, 8090)
  expect say(board, "") == "CONNECT hub\n"
  expect say(board, "HELLO {board} {board}-word\n") == "WELCOME\n"
}

// Makes a whole call that hands over one bundle, when no mail is waiting.
pub fn deliver(board: Str, lines: [Text]) {
  call_in(board)
  expect say(board, bundle(1, lines)) == "GOT 1\n"
  expect say(board, "DONE\n") == "DONE\n"
}

// Says `cue` to start the hub's turn, confirms each bundle, and returns all their lines.
pub fn take_mail(line: Str, cue: Str) -> Text {
  var reply = say(line, cue), mail = "", number = 1
  while reply != "DONE\n" {
    expect reply.starts_with("BUNDLE {number}\n") and reply.ends_with("END\n")
    mail.add(reply.trim_prefix("BUNDLE {number}\n").trim_suffix("END\n"))
    reply = say(line, "GOT {number}\n")
    number += 1
  }

  mail
}

// Makes a whole call that sends nothing, and returns the lines that were waiting.
pub fn collect(board: Str) -> Text {
  call_in(board)
  take_mail(board, "DONE\n")
}

// From the mildest to the harshest.
pub type Answer = confirm | refuse | hang_up

// Makes a call that sends nothing, and gives each bundle the answer for its ids, which have to be
// numbers. Returns the ids of each bundle.
pub fn answer_bundles(board: Str, answer: fn([Int]) -> Answer) -> List<List<Int>> {
  call_in(board)
  var heard = say(board, "DONE\n"), offers = List<List<Int>>()
  while heard != "DONE\n" {
    number = offers.size + 1
    expect heard.starts_with("BUNDLE {number}\n") and heard.ends_with("END\n")
    ids = heard.lines().filter_map(line => (try line.cut_text(`"id":"`).1).cut('"').0.to_int())
    offers.push(ids)
    heard = match answer(ids) {
      :confirm => say(board, "GOT {number}\n")
      :refuse => say(board, "REFUSED no\n")
      :hang_up => break
    }
  }

  close(board)
  offers
}

// Picks up at `port` with a greeting, and returns what the hub says. Returns none if the phone
// doesn't ring in time.
pub fn pick_up(line: Str, port: net.Port, greeting: Str, patience: Duration) -> Text? {
  listen_at(line, port)
  heard = write_bytes_until(line, greeting, patience, reply => reply.body.ends_with("\n"))
  if heard.end is :refused { none } else { heard.body }
}

pub fn answer_as(board: Str, port: net.Port, patience: Duration = 6s) {
  expect pick_up(board, port, "CONNECT {board}\n", patience) == "HELLO hub {board}-word\n"
}
