// What `status` reports.
import server/scenarios { CommandResult, run_command }
import ./club {
  as_return, backlog, config_of, deliver, neighbor, post, private, restart_with, routed_club,
  set_areas, status, with_club, with_config, write_config,
}

with scenarios

test "status lists the waiting mail while the hub runs" {
  with_club(() => {
    unsubscribe = `{"type":"unsubscribe","area":"c64"}` + "\n"
    deliver("attic", [post(1), post(2, body: "x".repeat(400)), unsubscribe])
    write_config(config_of([neighbor("attic"), neighbor("barn")]))
    expect status().lines() == [
      "attic: 0 waiting; no areas",
      "barn: 2 waiting (1 over its size limit, up to 518 bytes); areas: c64",
      "cellar: 2 waiting, but it isn't in the config",
    ]
    expect run_command("status --config hub.json --spool missing")
      == CommandResult { exit_code: 1, stderr: "mailhub: there's no spool in missing\n" }
  })
}

test "status ends with the held mail, sorted by name" {
  with_config(routed_club(), () => {
    stuck = [private("moon", "1"), private("far", "1", "barn"), private("moon", "2")]
    deliver("attic", stuck.map(line => as_return(line, "loop")))
    expect backlog()
      == "attic: 0 waiting; barn: 0 waiting; den: 0 waiting; "
        + "no route to far: 1 held; no route to moon: 2 held"
  })
}

test "status lists a former neighbor that has private mail and no areas" {
  with_config(set_areas(routed_club(), []), () => {
    deliver("attic", [private("barn", "1")])
    restart_with(config_of([neighbor("attic")]))
    expect backlog() == "attic: 0 waiting; barn: 1 waiting, but it isn't in the config"
  })
}
