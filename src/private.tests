// Scenes with private mail.
import server/scenarios { checkpoint, kill, listen_at, run_command, send_sigterm, start }
import ./club {
  Entry, Setup, add_default_route, answer_as, as_return, backlog, bundle, call_in, collect,
  config_of, deliver, dialed, forwarded, neighbor, post, private, relayed, restart_with, returned,
  roomy, say, take_mail, with_config, write_config,
}

with scenarios

// Far is reached through barn. Each board has room for one private message in a bundle.
fn club() -> Setup {
  config_of([neighbor("attic"), neighbor("barn", routes: ["far"]), neighbor("den")])
}

fn with_areas(config: Setup, areas: [Text]) -> Setup {
  Setup { ..config, neighbors: config.neighbors.map(entry => Entry { ..entry, areas }) }
}

test "a private message waits for its next hop alone, whatever the subscriptions" {
  with_config(club(), () => {
    for _ in 0..2 {
      deliver("attic", [post(1), private("barn", "1"), private("far", "1")])
    }

    expect backlog() == "attic: 0 waiting; barn: 3 waiting; den: 1 waiting"

    call_in("barn")
    expect say("barn", bundle(1, [`{"type":"unsubscribe","area":"c64"}` + "\n"])) == "GOT 1\n"
    expect take_mail("barn", "DONE\n") == forwarded("barn", "1") + forwarded("far", "1")
    expect collect("den") == relayed(1)
  })
}

test "private mail goes among the posts in order of arrival, and isn't taken for one" {
  with_config(add_default_route(club(), "barn"), () => {
    deliver("attic", [post(1), private("c64", "1"), post(2), private("c64", "3"), post(3)])
    expect collect("barn")
      == relayed(1) + forwarded("c64", "1") + relayed(2) + forwarded("c64", "3") + relayed(3)
  })
}

test "a later copy doesn't replace the first, even if the next hop has seen it" {
  with_config(club(), () => {
    deliver("attic", [private("far", "1")])
    deliver("den", [private("far", "1", "barn").replace("Disk", "Tape")])
    expect collect("barn") == forwarded("far", "1")
    deliver("attic", [private("far", "1")])
    expect backlog() == "attic: 0 waiting; barn: 0 waiting; den: 0 waiting"
  })
}

test "a message that its next hop confirmed and hands back is returned, once" {
  with_config(club(), () => {
    sent = [private("far", "7"), private("barn", "8")]
    deliver("attic", sent)
    passed_on = [forwarded("far", "7"), forwarded("barn", "8")]
    expect collect("barn") == passed_on.join("")
    deliver("attic", sent)
    deliver("barn", passed_on)

    kill()
    start([])
    expect collect("attic") == returned("attic", "far 7", "loop")
    deliver("barn", passed_on)
    expect backlog() == "attic: 0 waiting; barn: 0 waiting; den: 0 waiting"
  })
}

test "a copy that the next hop sends while the first is still waiting isn't returned" {
  with_config(club(), () => {
    deliver("attic", [private("far", "7"), private("barn", "8")])
    passed_on = [forwarded("far", "7"), forwarded("barn", "8")]
    call_in("barn")
    expect say("barn", bundle(1, passed_on)) == "GOT 1\n"
    expect take_mail("barn", "DONE\n") == passed_on.join("")
    expect backlog() == "attic: 0 waiting; barn: 0 waiting; den: 0 waiting"
  })
}

test "a message that comes back isn't returned again by a hub with a new name" {
  with_config(club(), () => {
    deliver("attic", [private("far", "7")])
    expect collect("barn") == forwarded("far", "7")
    deliver("barn", [forwarded("far", "7")])
    expect collect("attic") == returned("attic", "far 7", "loop")

    restart_with(Setup { ..club(), name: "nexus" })
    expect say("again", "") == "CONNECT nexus\n"
    expect say("again", "HELLO barn barn-word\n") == "WELCOME\n"
    expect say("again", bundle(1, [forwarded("far", "7")])) == "GOT 1\n"
    expect backlog() == "attic: 0 waiting; barn: 0 waiting; den: 0 waiting"
  })
}

test "a return that comes back isn't returned, even if the copy doesn't say that it's one" {
  with_config(club(), () => {
    deliver("attic", [as_return(private("far", "7"), "no route")])
    passed_on = collect("barn")
    deliver("barn", [each(passed_on, forwarded("far", "7"))])
    expect backlog() == "attic: 0 waiting; barn: 0 waiting; den: 0 waiting"
  })
}

test "a private message over its next hop's limit waits, and later mail goes past it" {
  with_config(club(), () => {
    deliver("attic", [private("far", "1").replace("Disk", "x".repeat(200)), private("far", "2")])
    expect collect("barn") == forwarded("far", "2")
    size = forwarded("far", "1").size - "Disk".size + 200
    expect backlog().contains("barn: 1 waiting (1 over its size limit, up to {size} bytes)")
  })
}

test "status ends with the held mail, sorted by name" {
  with_config(club(), () => {
    stuck = [private("moon", "1"), private("far", "1", "barn"), private("moon", "2")]
    deliver("attic", stuck.map(line => as_return(line, "loop")))
    expect backlog()
      == "attic: 0 waiting; barn: 0 waiting; den: 0 waiting; "
        + "no route to far: 1 held; no route to moon: 2 held"
  })
}

test "status lists a former neighbor that has private mail and no areas" {
  with_config(with_areas(club(), []), () => {
    deliver("attic", [private("barn", "1")])
    restart_with(config_of([neighbor("attic")]))
    expect backlog() == "attic: 0 waiting; barn: 1 waiting, but it isn't in the config"
  })
}

test "a message with no route is returned on the same call, and only once" {
  with_config(club(), () => {
    call_in("attic")
    expect say("attic", bundle(1, [private("moon", "7")])) == "GOT 1\n"
    expect take_mail("attic", "DONE\n")
      == `{"type":"private","to":"attic","origin":"hub","id":"moon 7","seen_by":["hub"],"recipient":"Bob","author":"Ann","subject":"Disk","body":"Still for sale?","returned":"no route"}`
        + "\n"

    kill()
    start([])
    deliver("attic", [private("moon", "7")])
    expect backlog() == "attic: 0 waiting; barn: 0 waiting; den: 0 waiting"
  })
}

test "a message that would loop is returned, and a return that would is held" {
  with_config(add_default_route(club(), "barn"), () => {
    deliver("attic", [private("moon", "1")])
    call_in("barn")
    expect say("barn", bundle(1, [private("moon", "2", origin: "far")])) == "GOT 1\n"
    expect take_mail("barn", "DONE\n") == forwarded("moon", "1") + returned("far", "moon 2", "loop")

    deliver("barn", [as_return(private("moon", "3", origin: "far"), "no route")])
    expect backlog()
      == "attic: 0 waiting; barn: 0 waiting; den: 0 waiting; no route to moon: 1 held"
  })
}

test "a message to the hub or to its own sender is returned, even with a default route" {
  with_config(add_default_route(club(), "barn"), () => {
    call_in("attic")
    expect say("attic", bundle(1, [private("hub", "1"), private("attic", "1")])) == "GOT 1\n"
    expect take_mail("attic", "DONE\n")
      == returned("attic", "hub 1", "no route") + returned("attic", "attic 1", "loop")
  })
}

test "another hub's return is passed on, and the hub's own is held if it has no route" {
  with_config(club(), () => {
    deliver("attic", [as_return(private("far", "1"), "loop"), private("moon", "1", origin: "mars")])
    expect collect("barn") == as_return(forwarded("far", "1"), "loop")
    expect backlog().ends_with("den: 0 waiting; no route to mars: 1 held")
  })
}

test "a message isn't lost to a board that has used the key of its return" {
  with_config(club(), () => {
    deliver("den", [private("attic", "moon 7", origin: "hub")])
    expect collect("attic") == private("attic", "moon 7", "hub den", "hub")
    deliver("attic", [private("moon", "7")])
    expect backlog().ends_with("den: 0 waiting; no route to moon: 1 held")
  })
}

test "a message that comes back is dropped if a board has used the key of its return" {
  with_config(roomy(neighbor("barn", routes: ["far"])), () => {
    deliver("attic", [private("far", "7")])
    expect collect("barn") == forwarded("far", "7")
    deliver("den", [private("attic", "far 7", origin: "hub")])

    since = checkpoint()
    deliver("barn", [forwarded("far", "7")])
    expect since.was_logged("took bundle 1 from barn, messages: 1, already known: 1")
    expect not since.was_logged("returned")
    expect collect("attic") == private("attic", "far 7", "hub den", "hub")
  })
}

test "a start routes private mail again, unless it's waiting for its own board" {
  with_config(club(), () => {
    deliver("attic", [private("far", "1"), private("barn", "1")])
    restart_with(config_of([neighbor("attic"), neighbor("den")]))
    expect backlog()
      == "attic: 0 waiting; den: 0 waiting; "
        + "barn: 1 waiting, but it isn't in the config; no route to far: 1 held"

    listen_at("den", 2401)
    restart_with(add_default_route(config_of([neighbor("attic"), dialed("den", 2401)]), "den"))
    answer_as("den", 2401)
    expect take_mail("den", "WELCOME\n") == forwarded("far", "1")

    restart_with(club())
    expect collect("barn") == forwarded("barn", "1")
  })
}

test "mail that's routed again keeps its place, and is held if its new hop has seen it" {
  with_config(club(), () => {
    deliver("attic", [post(1), private("far", "1"), private("far", "2", "den"), post(2)])
    restart_with(config_of([neighbor("attic"), neighbor("den", routes: ["far"])]))
    expect collect("den") == relayed(1) + forwarded("far", "1") + relayed(2)
    expect collect("attic") == "" and backlog().ends_with("no route to far: 1 held")

    restart_with(club())
    expect collect("barn") == relayed(1) + private("far", "2", "den attic hub") + relayed(2)
  })
}

test "--cancel-mail keeps private mail, and a start that's refused doesn't route it again" {
  with_config(club(), () => {
    deliver("attic", [post(1), private("barn", "1"), private("far", "1")])
    send_sigterm()
    boards = [neighbor("attic"), neighbor("barn"), neighbor("den", routes: ["far"])]
    write_config(with_areas(config_of(boards), ["pet"]))
    expect run_command("run --config hub.json --spool spool").exit_code == 2
    expect backlog() == "attic: 0 waiting; barn: 3 waiting; den: 1 waiting"

    start(["run", "--cancel-mail", "--config", "hub.json", "--spool", "spool"])
    expect collect("barn") == forwarded("barn", "1") and collect("den") == forwarded("far", "1")
  })
}

test "a message is logged once when it's returned or becomes held, without its text" {
  with_config(club(), () => {
    since = checkpoint()
    stuck = [private("far", "1"), private("far", "2", "barn"), private("moon", "3", origin: "mars")]
    for _ in 0..2 { deliver("den", stuck) }
    for _ in 0..2 { restart_with(config_of([neighbor("attic")])) }
    expect since.log_lines().filter(line => line.contains("private")) == [
      `returned the private message to far from attic with id 2: loop`,
      `returned the private message to moon from mars with id 3: "no route"`,
      `holding the private message to mars from hub with id "moon 3": "no route"`,
      `holding the private message to far from attic with id 1: "no route"`,
    ]
    expect run_command("status --config hub.json --spool spool").stderr == ""
    expect not since.was_logged("Disk") and not since.was_logged("sale")
  })
}

test "a private message that's refused alone is kept and logged, but not a reason that quotes it" {
  with_config(club(), () => {
    deliver("attic", [private("far", "7"), post(1)])
    since = checkpoint()
    call_in("barn")
    expect say("barn", "DONE\n") == bundle(1, [forwarded("far", "7"), relayed(1)])
    expect say("barn", "REFUSED {forwarded("far", "7")}") == bundle(2, [forwarded("far", "7")])
    expect say("barn", "REFUSED nothing is for sale\n") == bundle(3, [relayed(1)])
    expect say("barn", "REFUSED rude\n") == "DONE\n"
    expect since.log_lines().filter(line => line.starts_with("kept")) == [
      "kept bundle 1, which barn refused",
      "kept bundle 2, which barn refused",
      "kept the private message to far from attic with id 7, which barn refused",
      "kept bundle 3, which barn refused",
      "kept the post in c64 from attic with id 1, which barn refused",
    ]
    expect collect("barn") == forwarded("far", "7") + relayed(1)
  })
}

test "the text of a malformed private message isn't logged" {
  body = each(`["sale"]`, `{"sale":1}`, `sale`, `"for "sale""`, `"a","sale":"b"`, `"sale\q"`)
  with_config(club(), () => {
    since = checkpoint()
    call_in("attic")
    bad = private("far", "1").replace(`"Still for sale?"`, body)
    expect say("attic", bundle(1, [bad])).starts_with("REFUSED message 1: ")
    expect since.was_logged("refused bundle 1")
    expect not since.was_logged("Disk") and not since.was_logged("sale")
  })
}
