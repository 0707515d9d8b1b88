import server/scenarios {
  CommandResult, checkpoint, run_command, send_sigterm, start, start_command, write_file,
}
import ./club {
  Entry, Setup, add_default_route, collect, config_of, config_with_field, deliver, dialed, limited,
  neighbor, post, relayed, restart_with, status, with_club, with_config, with_hub, write_config,
}

with scenarios

test "a hub that can't start says why" {
  with_club(() => {
    expect run_command("run --config none.json --spool other") == CommandResult {
      exit_code: 2,
      stderr: "mailhub: \"none.json\" can't be read: no such file or folder\n",
    }

    write_file("second.json", Setup { ..config_of([]), listen: "0.0.0.0:2400" }.text())
    expect run_command("run --config second.json --spool spool") == CommandResult {
      exit_code: 1,
      stderr: "mailhub: another process is using the journal: busy\n",
    }
  })
}

test "a neighbor may have a baud, but not one of 0" {
  with_club(() => {
    write_config(config_of([neighbor("barn", baud: 2400)]))
    expect run_command("status --config hub.json --spool data")
      == CommandResult { exit_code: 1, stderr: "mailhub: there's no spool in data\n" }

    write_config(config_of([neighbor("barn", baud: 0)]))
    refused = run_command("run --config hub.json --spool data")
    expect refused.exit_code == 2 and refused.stdout == "" and refused.stderr.contains("baud")
  })
}

test "a neighbor may have a limit on the messages in a call" {
  with_club(() => {
    write_config(config_of([limited(neighbor("barn"), 1)]))
    expect run_command("status --config hub.json --spool data")
      == CommandResult { exit_code: 1, stderr: "mailhub: there's no spool in data\n" }
  })
}

test "a limit that isn't a whole number of at least 1 is a bad config, and the error names it" {
  limit = each("0", "-1", "2.5", "null", `"2"`, "true", "[2]")
  with_club(() => {
    write_file("hub.json", config_with_field("max_messages_per_call", limit))
    for command in ["run", "status"] {
      refused = run_command("{command} --config hub.json --spool data")
      expect refused.exit_code == 2 and refused.stdout == ""
      expect refused.stderr.contains("max_messages_per_call")
    }
  })
}

test "a mistake in the config stops the command, and the error names the field" {
  (command, config, complaint) = each(
    ("run", config_with_field("baud", "null"), "the baud of barn can't be null"),
    (
      "run",
      config_with_field("max_messages_per_call", "null"),
      "the max_messages_per_call of barn can't be null",
    ),
    ("run", config_with_field("hours", `["23:30-02:00"]`), "phone"),
    ("status", config_of([dialed("barn", 2401, "02:00-02:00")]).text(), "hours"),
    ("run", config_with_field("max_message_per_call", "3"), "max_message_per_call"),
    ("run", Setup { ..config_of([neighbor("barn")]), modems: 0 }.text(), "modems"),
  )
  with_club(() => {
    write_file("hub.json", config)
    refused = run_command("{command} --config hub.json --spool data")
    expect refused.exit_code == 2 and refused.stdout == "" and refused.stderr.contains(complaint)
  })
}

test "a config may have routes and a default route" {
  with_club(() => {
    config = config_of([neighbor("attic"), neighbor("barn", routes: ["far", "moon"])])
    write_config(add_default_route(config, "attic"))
    expect run_command("status --config hub.json --spool data")
      == CommandResult { exit_code: 1, stderr: "mailhub: there's no spool in data\n" }
  })
}

test "a neighbor may have a route twice, beside a limit and a baud" {
  with_club(() => {
    barn = limited(neighbor("barn", routes: ["far", "far"], baud: 2400), 3)
    write_config(config_of([barn]))
    expect run_command("status --config hub.json --spool data")
      == CommandResult { exit_code: 1, stderr: "mailhub: there's no spool in data\n" }
  })
}

test "a bad route stops the hub, and the error names the board" {
  barn = neighbor("barn", routes: ["far", "moon"])
  (config, board) = each(
    (config_of([neighbor("attic", routes: ["moon"]), barn]), "moon"),
    (config_of([neighbor("attic"), Entry { ..barn, routes: ["far", "attic"] }]), "attic"),
    (config_of([Entry { ..barn, routes: ["far", "barn"] }]), "barn"),
    (add_default_route(config_of([neighbor("attic"), neighbor("barn")]), "cellar"), "cellar"),
  )
  with_club(() => {
    write_config(config)
    refused = run_command("run --config hub.json --spool data")
    expect refused.exit_code == 2 and refused.stdout == "" and refused.stderr.contains(board)
  })
}

test "a hub that can't listen cancels no mail" {
  with_club(() => {
    deliver("attic", [post(1)])
    send_sigterm()

    // Another hub is running, and its config is given with this one's spool by mistake.
    other = config_of([neighbor("barn", areas: ["pet"])], "other")
    write_file("other.json", Setup { ..other, listen: "0.0.0.0:2400" }.text())
    scenarios.main_host().start_service("run --config other.json --spool other")
    failed = run_command("run --config other.json --spool spool")
    expect failed.exit_code == 1 and failed.stderr.contains("the address is already in use")

    start([])
    expect collect("barn") == relayed(1)
  })
}

test "status lists the waiting mail while the hub runs" {
  with_club(() => {
    unsubscribe = `{"type":"unsubscribe","area":"c64"}` + "\n"
    deliver("attic", [post(1), post(2, body: "x".repeat(400)), unsubscribe])
    write_config(config_of([neighbor("attic"), neighbor("barn")]))
    expect status().lines() == [
      "attic: 0 waiting; no areas",
      "barn: 2 waiting (1 over its size limit, up to 518 bytes); areas: c64",
      "cellar: 2 waiting, but it isn't in the config",
    ]
    expect run_command("status --config hub.json --spool missing")
      == CommandResult { exit_code: 1, stderr: "mailhub: there's no spool in missing\n" }
  })
}

// Leaves two posts waiting for barn, stops the hub, and misspells barn's area in the config.
fn with_typo(scene: fn()) {
  with_hub([neighbor("attic"), neighbor("barn")], () => {
    deliver("attic", [post(1), post(2)])
    send_sigterm()
    write_config(config_of([neighbor("attic"), neighbor("barn", areas: ["c46"])]))
    scene()
  })
}

test "a start that would cancel waiting mail is refused, and the mail is kept" {
  with_typo(() => {
    for _ in 0..2 {
      hub = start_command("run --config hub.json --spool spool")
      expect hub.wait_for_exit(5s) == 2
      expect hub.stderr().lines() == [
        "mailhub: barn would lose its mail in c64, posts: 2",
        "mailhub: correct the config, or run with --cancel-mail",
      ]
    }

    restart_with(config_of([neighbor("attic"), neighbor("barn")]))
    expect collect("barn") == relayed(1) + relayed(2)
  })
}

test "--cancel-mail goes ahead and logs what it cancels, and the next start needs no option" {
  with_typo(() => {
    since = checkpoint()
    start(["run", "--cancel-mail", "--config", "hub.json", "--spool", "spool"])
    expect since.was_logged("the config took barn out of c64, posts cancelled: 2")
    expect status().lines() == ["attic: 0 waiting; areas: c64", "barn: 0 waiting; areas: c46"]

    start(["run", "--config", "hub.json", "--spool", "spool"])
    expect collect("barn") == ""
  })
}

test "a start that's refused applies none of its config" {
  with_typo(() => {
    write_config(config_of(["attic", "barn"].map(name => neighbor(name, areas: ["c46"]))))
    refused = run_command("run --config hub.json --spool spool")
    expect refused.exit_code == 2 and not refused.stderr.contains("attic")
    expect status().lines() == ["attic: 0 waiting; areas: c64", "barn: 2 waiting; areas: c64"]
  })
}

test "removing an area with nothing waiting needs no option, but is logged" {
  with_club(() => {
    deliver("attic", [post(1)])
    since = checkpoint()
    restart_with(config_of([neighbor("attic", areas: ["pet"]), neighbor("barn")]))
    expect since.log_lines().filter(line => line.contains("the config took"))
      == ["the config took attic out of c64, posts cancelled: 0"]
  })
}

test "--cancel-mail isn't for status, and doesn't excuse a bad config" {
  with_club(() => {
    refused = run_command("status --cancel-mail --config hub.json --spool spool")
    expect refused.exit_code == 2
      and refused.stdout == ""
      and refused.stderr.contains("cancel-mail")

    write_config(config_of([neighbor("barn"), neighbor("barn")]))
    twins = run_command("run --cancel-mail --config hub.json --spool spool")
    expect twins.exit_code == 2 and twins.stdout == "" and twins.stderr.contains("barn")
  })
}

type Area = c64 | pet | amiga

// The areas that a config lists for each board, or none if it leaves the board out.
data Edit { barn: List<Area>?, cellar: List<Area>? }
type Edits = List<Edit> where it.size <= 3

fn Edit.boards(self) -> List<(Text, List<Area>?)> { [("barn", @barn), ("cellar", @cellar)] }

fn Edit.config(self) -> Setup {
  config_of(
    [neighbor("attic")] + @boards().filter_map(((board, areas)) => {
      some(neighbor(board, areas: (try areas).map(area => Text(area.name))))
    })
  )
}

test "whatever is edited, a start keeps all the mail, and is only refused to keep some" (
  edits: Edits,
) {
  full = Edit { barn: [:c64, :pet, :amiga], cellar: [:c64, :pet, :amiga] }.config()
  with_config(full, () => {
    deliver("attic", [post(1), post(2), post(3).replace("c64", "pet")])
    send_sigterm()
    for change in edits {
      var warnings = List<Text>()
      for (board, areas) in change.boards() {
        for (area, count) in [(Area.c64, 2), (Area.pet, 1)] {
          if areas is some(listed) and not listed.has(area) {
            warnings.push("mailhub: {board} would lose its mail in {area.name}, posts: {count}")
          }
        }
      }

      write_config(change.config())
      hub = start_command("run --config hub.json --spool spool")
      if hub.wait_for_exit(1s) is none { hub.signal(:term) }
      expect hub.wait_for_exit(5s) == if warnings.is_empty() { 0 } else { 2 }
      printed = hub.stderr().lines().map(line => Text(line))
      expect printed.filter(line => line.contains("would lose")).sorted() == warnings
    }

    restart_with(full)
    for board in ["barn", "cellar"] {
      expect collect(board) == relayed(1) + relayed(2) + relayed(3).replace("c64", "pet")
    }
  })
}
