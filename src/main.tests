import server/scenarios { CommandResult, run_command, write_file }
import ./club {
  Entry, Setup, add_default_route, config_of, config_with_field, dialed, limited, neighbor,
  with_club, write_config,
}

with scenarios

test "a hub that can't start says why" {
  with_club(() => {
    expect run_command("run --config none.json --spool other") == CommandResult {
      exit_code: 2,
      stderr: "mailhub: \"none.json\" can't be read: no such file or folder\n",
    }

    write_file("second.json", Setup { ..config_of([]), listen: "0.0.0.0:2400" }.text())
    expect run_command("run --config second.json --spool spool") == CommandResult {
      exit_code: 1,
      stderr: "mailhub: another process is using the journal: busy\n",
    }
  })
}

test "a neighbor may have a baud, but not one of 0" {
  with_club(() => {
    write_config(config_of([neighbor("barn", baud: 2400)]))
    expect run_command("status --config hub.json --spool data")
      == CommandResult { exit_code: 1, stderr: "mailhub: there's no spool in data\n" }

    write_config(config_of([neighbor("barn", baud: 0)]))
    refused = run_command("run --config hub.json --spool data")
    expect refused.exit_code == 2 and refused.stdout == "" and refused.stderr.contains("baud")
  })
}

test "a neighbor may have a limit on the messages in a call" {
  with_club(() => {
    write_config(config_of([limited(neighbor("barn"), 1)]))
    expect run_command("status --config hub.json --spool data")
      == CommandResult { exit_code: 1, stderr: "mailhub: there's no spool in data\n" }
  })
}

test "a limit that isn't a whole number of at least 1 is a bad config, and the error names it" {
  limit = each("0", "-1", "2.5", "null", `"2"`, "true", "[2]")
  with_club(() => {
    write_file("hub.json", config_with_field("max_messages_per_call", limit))
    for command in ["run", "status"] {
      refused = run_command("{command} --config hub.json --spool data")
      expect refused.exit_code == 2 and refused.stdout == ""
      expect refused.stderr.contains("max_messages_per_call")
    }
  })
}

test "a mistake in the config stops the command, and the error names the field" {
  (command, config, complaint) = each(
    ("run", config_with_field("baud", "null"), "the baud of barn can't be null"),
    (
      "run",
      config_with_field("max_messages_per_call", "null"),
      "the max_messages_per_call of barn can't be null",
    ),
    ("run", config_with_field("hours", `["23:30-02:00"]`), "phone"),
    ("status", config_of([dialed("barn", 2401, "02:00-02:00")]).text(), "hours"),
    ("run", config_with_field("max_message_per_call", "3"), "max_message_per_call"),
    ("run", Setup { ..config_of([neighbor("barn")]), modems: 0 }.text(), "modems"),
  )
  with_club(() => {
    write_file("hub.json", config)
    refused = run_command("{command} --config hub.json --spool data")
    expect refused.exit_code == 2 and refused.stdout == "" and refused.stderr.contains(complaint)
  })
}

test "a config may have routes and a default route" {
  with_club(() => {
    config = config_of([neighbor("attic"), neighbor("barn", routes: ["far", "moon"])])
    write_config(add_default_route(config, "attic"))
    expect run_command("status --config hub.json --spool data")
      == CommandResult { exit_code: 1, stderr: "mailhub: there's no spool in data\n" }
  })
}

test "a neighbor may have a route twice, beside a limit and a baud" {
  with_club(() => {
    barn = limited(neighbor("barn", routes: ["far", "far"], baud: 2400), 3)
    write_config(config_of([barn]))
    expect run_command("status --config hub.json --spool data")
      == CommandResult { exit_code: 1, stderr: "mailhub: there's no spool in data\n" }
  })
}

test "a bad route stops the hub, and the error names the board" {
  barn = neighbor("barn", routes: ["far", "moon"])
  (config, board) = each(
    (config_of([neighbor("attic", routes: ["moon"]), barn]), "moon"),
    (config_of([neighbor("attic"), Entry { ..barn, routes: ["far", "attic"] }]), "attic"),
    (config_of([Entry { ..barn, routes: ["far", "barn"] }]), "barn"),
    (add_default_route(config_of([neighbor("attic"), neighbor("barn")]), "cellar"), "cellar"),
  )
  with_club(() => {
    write_config(config)
    refused = run_command("run --config hub.json --spool data")
    expect refused.exit_code == 2 and refused.stdout == "" and refused.stderr.contains(board)
  })
}
