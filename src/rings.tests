// Rules 2 and 9: mail doesn't circle a ring of hubs.
import net
import tasks
import server/scenarios { host, wait }
import ./club {
  Entry, add_default_route, as_return, backlog, bundle, collect, config_of, deliver, neighbor, post,
  private, relayed, with_config, with_hub,
}

with scenarios

// Returns the config entry for another hub in the ring. They all share one password.
fn link_to(name: Str, machine: Str) -> Entry {
  Entry { ..neighbor(name), password: "ring", phone: "{machine}:8090", hours: ["00:00-24:00"] }
}

test "a post doesn't circle a ring of hubs that all dial each other" {
  with_hub(
    [neighbor("attic"), neighbor("barn"), link_to("east", "east"), link_to("west", "west")],
    () => {
      for (name, other) in [("east", "west"), ("west", "east")] {
        config =
          config_of([link_to("hub", "server"), link_to(other, other), neighbor("leaf")], name)
        host(name).write_file("hub.json", config.text())
        host(name).start_service("run --config hub.json --spool spool")
      }

      deliver("attic", [post(1)])
      simulate(only: [], () => wait(8m))

      expect collect("barn") == relayed(1) and collect("attic") == ""
      expect backlog() == "attic: 0 waiting; barn: 0 waiting; east: 0 waiting; west: 0 waiting"
      expect backlog(host("east")) == "hub: 0 waiting; west: 0 waiting; leaf: 1 waiting"
      expect backlog(host("west")) == "hub: 0 waiting; east: 0 waiting; leaf: 1 waiting"
    },
  )
}

test "private mail crosses a ring of hubs, and comes back in place of circling it" {
  // Each hub's default route is the next one, and no hub has heard of moon.
  ring = [neighbor("attic"), link_to("east", "east"), link_to("west", "west")]
  with_config(add_default_route(config_of(ring), "east"), () => {
    for (name, other, next) in [("east", "west", "west"), ("west", "east", "hub")] {
      links = [link_to("hub", "server"), link_to(other, other), neighbor("{name}-leaf")]
      config = config_of(links, name)
      host(name).write_file("hub.json", add_default_route(config, next).text())
      host(name).start_service("run --config hub.json --spool spool")
    }

    deliver("attic", [private("west-leaf", "1"), private("moon", "2")])
    simulate(only: [], () => wait(8m))

    expect collect("attic") == as_return(private("attic", "moon 2", "west hub", "west"), "loop")
    expect backlog() == "attic: 0 waiting; east: 0 waiting; west: 0 waiting"
    expect backlog(host("east")) == "hub: 0 waiting; west: 0 waiting; east-leaf: 0 waiting"
    expect backlog(host("west")) == "hub: 0 waiting; east: 0 waiting; west-leaf: 1 waiting"
  })
}

test "a message that's sent through two hubs, each the other's default route, is returned once" {
  config = config_of([neighbor("attic"), link_to("east", "east")])
  with_config(add_default_route(config, "east"), () => {
    east = config_of([neighbor("attic"), link_to("hub", "server")], "east")
    host("east").write_file("hub.json", add_default_route(east, "hub").text())
    host("east").start_service("run --config hub.json --spool spool")

    deliver("attic", [private("moon", "7")])
    host("east").run_function(() => {
      connection = net.connect("127.0.0.1", 8090) catch _ { panic("east is listening") }
      call = "HELLO attic attic-word\n{bundle(1, [private("moon", "7")])}"
      connection.add(call) catch _ { panic("east has answered") }
      _ = tasks.sleep(100ms)
    })

    expect backlog() == "attic: 0 waiting; east: 1 waiting"
    expect backlog(host("east")) == "attic: 0 waiting; hub: 1 waiting"
    simulate(only: [], () => wait(8m))

    // Whichever hub dials first makes the return.
    left = (backlog(), backlog(host("east")))
    expect left == ("attic: 1 waiting; east: 0 waiting", "attic: 0 waiting; hub: 0 waiting")
      or left == ("attic: 0 waiting; east: 0 waiting", "attic: 1 waiting; hub: 0 waiting")
  })
}
