// Scenes in which the disk, the power and the lines fail.
import net
import tasks
import server/scenarios { host, power_loss, send_sigterm, set_disk_fault, start, wait }
import ./club {
  Entry, add_default_route, as_return, backlog, bundle, call_in, collect, config_of, deliver,
  neighbor, post, private, relayed, returned, say, with_club, with_config, with_hub,
}

with scenarios

// Makes a call that may drop at any point, and returns the hub's replies to `texts`.
fn try_call(board: Str, texts: [Text]) -> List<Text> {
  scenarios.connect_to(board, 8090)
  _ = say(board, "")
  _ = say(board, "HELLO {board} {board}-word\n")
  replies = texts.map(text => say(board, text))
  scenarios.close(board)
  replies
}

test "whatever fails while two boards send the same post, it's forwarded exactly once" {
  with_club(() => {
    senders = ["attic", "barn"]
    replies = simulate(() => tasks.map(senders, board => try_call(board, [
      bundle(1, [post(1, "attic barn")]),
    ])))
    power_loss()
    start([])

    // A board only sends a bundle again if it wasn't confirmed.
    if not replies.any(reply => reply == ["GOT 1\n"]) { deliver("attic", [post(1, "attic barn")]) }
    expect collect("cellar") == post(1, "attic barn hub")
    deliver("barn", [post(1, "attic barn")])
    expect collect("cellar") == ""
  })
}

test "whatever fails during a call, the bundle that wasn't confirmed is kept" {
  with_club(() => {
    deliver("attic", [post(1), post(2), post(3)])
    replies = simulate(() => try_call("barn", ["DONE\n", "GOT 1\n"]))
    power_loss()
    start([])

    // The first bundle may come again only if the hub never got as far as the second.
    mail = collect("barn")
    went_on = replies[1] == bundle(2, [relayed(3)])
    expect mail == relayed(3) or (not went_on and mail == relayed(1) + relayed(2) + relayed(3))
  })
}

test "whatever fails while two boards send the same private mail, it's passed on or returned once" {
  with_club(() => {
    lines = [private("cellar", "1", "attic barn"), private("moon", "2", "attic barn")]
    senders = ["attic", "barn"]
    replies = simulate(() => tasks.map(senders, board => try_call(board, [bundle(1, lines)])))
    power_loss()
    start([])

    if not replies.any(reply => reply == ["GOT 1\n"]) { deliver("barn", lines) }
    expect collect("cellar") == private("cellar", "1", "attic barn hub")
    expect collect("attic") == returned("attic", "moon 2", "no route")
    deliver("barn", lines)
    expect backlog() == "attic: 0 waiting; barn: 0 waiting; cellar: 0 waiting"
  })
}

test "a bundle is refused while the disk is failing, and taken afterward" {
  with_club(() => {
    call_in("attic")
    set_disk_fault(each(:full, :error))
    expect say("attic", bundle(1, [post(1)])) == "REFUSED it can't be stored now\n"
    set_disk_fault(:ok)
    wait(5s)
    expect say("attic", bundle(2, [post(1)])) == "GOT 2\n"
    expect collect("barn") == relayed(1)
  })
}

test "stopping the hub during a call loses nothing" {
  with_club(() => {
    deliver("attic", [post(1)])
    call_in("barn")
    expect say("barn", "DONE\n") == bundle(1, [relayed(1)])
    send_sigterm()
    start([])
    expect collect("barn") == relayed(1)
  })
}

// Returns the config entry for another hub in the ring. They all share one password.
fn link_to(name: Str, machine: Str) -> Entry {
  Entry { ..neighbor(name), password: "ring", phone: "{machine}:8090", hours: ["00:00-24:00"] }
}

test "a post doesn't circle a ring of hubs that all dial each other" {
  with_hub(
    [neighbor("attic"), neighbor("barn"), link_to("east", "east"), link_to("west", "west")],
    () => {
      for (name, other) in [("east", "west"), ("west", "east")] {
        config =
          config_of([link_to("hub", "server"), link_to(other, other), neighbor("leaf")], name)
        host(name).write_file("hub.json", config.text())
        host(name).start_service("run --config hub.json --spool spool")
      }

      deliver("attic", [post(1)])
      simulate(only: [], () => wait(8m))

      expect collect("barn") == relayed(1) and collect("attic") == ""
      expect backlog() == "attic: 0 waiting; barn: 0 waiting; east: 0 waiting; west: 0 waiting"
      expect backlog(host("east")) == "hub: 0 waiting; west: 0 waiting; leaf: 1 waiting"
      expect backlog(host("west")) == "hub: 0 waiting; east: 0 waiting; leaf: 1 waiting"
    },
  )
}

test "private mail crosses a ring of hubs, and comes back in place of circling it" {
  // Each hub's default route is the next one, and no hub has heard of moon.
  ring = [neighbor("attic"), link_to("east", "east"), link_to("west", "west")]
  with_config(add_default_route(config_of(ring), "east"), () => {
    for (name, other, next) in [("east", "west", "west"), ("west", "east", "hub")] {
      links = [link_to("hub", "server"), link_to(other, other), neighbor("{name}-leaf")]
      config = config_of(links, name)
      host(name).write_file("hub.json", add_default_route(config, next).text())
      host(name).start_service("run --config hub.json --spool spool")
    }

    deliver("attic", [private("west-leaf", "1"), private("moon", "2")])
    simulate(only: [], () => wait(8m))

    expect collect("attic") == as_return(private("attic", "moon 2", "west hub", "west"), "loop")
    expect backlog() == "attic: 0 waiting; east: 0 waiting; west: 0 waiting"
    expect backlog(host("east")) == "hub: 0 waiting; west: 0 waiting; east-leaf: 0 waiting"
    expect backlog(host("west")) == "hub: 0 waiting; east: 0 waiting; west-leaf: 1 waiting"
  })
}

test "a message that's sent through two hubs, each the other's default route, is returned once" {
  config = config_of([neighbor("attic"), link_to("east", "east")])
  with_config(add_default_route(config, "east"), () => {
    east = config_of([neighbor("attic"), link_to("hub", "server")], "east")
    host("east").write_file("hub.json", add_default_route(east, "hub").text())
    host("east").start_service("run --config hub.json --spool spool")

    deliver("attic", [private("moon", "7")])
    host("east").run_function(() => {
      connection = net.connect("127.0.0.1", 8090) catch _ { panic("east is listening") }
      call = "HELLO attic attic-word\n{bundle(1, [private("moon", "7")])}"
      connection.add(call) catch _ { panic("east has answered") }
      _ = tasks.sleep(100ms)
    })

    expect backlog() == "attic: 0 waiting; east: 1 waiting"
    expect backlog(host("east")) == "attic: 0 waiting; hub: 1 waiting"
    simulate(only: [], () => wait(8m))

    // Whichever hub dials first makes the return.
    left = (backlog(), backlog(host("east")))
    expect left == ("attic: 1 waiting; east: 0 waiting", "attic: 0 waiting; hub: 0 waiting")
      or left == ("attic: 0 waiting; east: 0 waiting", "attic: 1 waiting; hub: 0 waiting")
  })
}
