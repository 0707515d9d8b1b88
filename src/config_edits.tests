// Rule 7: no edit of the config cancels waiting mail unless the operator says so.
import server/scenarios { checkpoint, run_command, send_sigterm, start, start_command, write_file }
import ./club {
  Setup, backlog, collect, config_of, deliver, forwarded, neighbor, post, private, relayed,
  restart_with, routed_club, set_areas, status, with_club, with_config, with_hub, write_config,
}

with scenarios

test "a hub that can't listen cancels no mail" {
  with_club(() => {
    deliver("attic", [post(1)])
    send_sigterm()

    // Another hub is running, and its config is given with this one's spool by mistake.
    other = config_of([neighbor("barn", areas: ["pet"])], "other")
    write_file("other.json", Setup { ..other, listen: "0.0.0.0:2400" }.text())
    scenarios.main_host().start_service("run --config other.json --spool other")
    failed = run_command("run --config other.json --spool spool")
    expect failed.exit_code == 1 and failed.stderr.contains("the address is already in use")

    start([])
    expect collect("barn") == relayed(1)
  })
}

// Leaves two posts waiting for barn, stops the hub, and misspells barn's area in the config.
fn with_typo(scene: fn()) {
  with_hub([neighbor("attic"), neighbor("barn")], () => {
    deliver("attic", [post(1), post(2)])
    send_sigterm()
    write_config(config_of([neighbor("attic"), neighbor("barn", areas: ["c46"])]))
    scene()
  })
}

test "a start that would cancel waiting mail is refused, and the mail is kept" {
  with_typo(() => {
    for _ in 0..2 {
      hub = start_command("run --config hub.json --spool spool")
      expect hub.wait_for_exit(5s) == 2
      expect hub.stderr().lines() == [
        "mailhub: barn would lose its mail in c64, posts: 2",
        "mailhub: correct the config, or run with --cancel-mail",
      ]
    }

    restart_with(config_of([neighbor("attic"), neighbor("barn")]))
    expect collect("barn") == relayed(1) + relayed(2)
  })
}

test "--cancel-mail goes ahead and logs what it cancels, and the next start needs no option" {
  with_typo(() => {
    since = checkpoint()
    start(["run", "--cancel-mail", "--config", "hub.json", "--spool", "spool"])
    expect since.was_logged("the config took barn out of c64, posts cancelled: 2")
    expect status().lines() == ["attic: 0 waiting; areas: c64", "barn: 0 waiting; areas: c46"]

    start(["run", "--config", "hub.json", "--spool", "spool"])
    expect collect("barn") == ""
  })
}

test "a start that's refused applies none of its config" {
  with_typo(() => {
    write_config(set_areas(config_of([neighbor("attic"), neighbor("barn")]), ["c46"]))
    refused = run_command("run --config hub.json --spool spool")
    expect refused.exit_code == 2 and not refused.stderr.contains("attic")
    expect status().lines() == ["attic: 0 waiting; areas: c64", "barn: 2 waiting; areas: c64"]
  })
}

test "removing an area with nothing waiting needs no option, but is logged" {
  with_club(() => {
    deliver("attic", [post(1)])
    since = checkpoint()
    restart_with(config_of([neighbor("attic", areas: ["pet"]), neighbor("barn")]))
    expect since.log_lines().filter(line => line.contains("the config took"))
      == ["the config took attic out of c64, posts cancelled: 0"]
  })
}

test "--cancel-mail keeps private mail, and a start that's refused doesn't route it again" {
  with_config(routed_club(), () => {
    deliver("attic", [post(1), private("barn", "1"), private("far", "1")])
    send_sigterm()
    boards = [neighbor("attic"), neighbor("barn"), neighbor("den", routes: ["far"])]
    write_config(set_areas(config_of(boards), ["pet"]))
    expect run_command("run --config hub.json --spool spool").exit_code == 2
    expect backlog() == "attic: 0 waiting; barn: 3 waiting; den: 1 waiting"

    start(["run", "--cancel-mail", "--config", "hub.json", "--spool", "spool"])
    expect collect("barn") == forwarded("barn", "1") and collect("den") == forwarded("far", "1")
  })
}

test "--cancel-mail isn't for status, and doesn't excuse a bad config" {
  with_club(() => {
    refused = run_command("status --cancel-mail --config hub.json --spool spool")
    expect refused.exit_code == 2
      and refused.stdout == ""
      and refused.stderr.contains("cancel-mail")

    write_config(config_of([neighbor("barn"), neighbor("barn")]))
    twins = run_command("run --cancel-mail --config hub.json --spool spool")
    expect twins.exit_code == 2 and twins.stdout == "" and twins.stderr.contains("barn")
  })
}

type Area = c64 | pet | amiga

// The areas that a config lists for each board, or none if it leaves the board out.
data Edit { barn: List<Area>?, cellar: List<Area>? }
type Edits = List<Edit> where it.size <= 3

fn Edit.boards(self) -> List<(Text, List<Area>?)> { [("barn", @barn), ("cellar", @cellar)] }

fn Edit.config(self) -> Setup {
  config_of(
    [neighbor("attic")] + @boards().filter_map(((board, areas)) => {
      some(neighbor(board, areas: (try areas).map(area => Text(area.name))))
    })
  )
}

test "whatever is edited, a start keeps all the mail, and is only refused to keep some" (
  edits: Edits,
) {
  full = Edit { barn: [:c64, :pet, :amiga], cellar: [:c64, :pet, :amiga] }.config()
  with_config(full, () => {
    deliver("attic", [post(1), post(2), post(3).replace("c64", "pet")])
    send_sigterm()
    for change in edits {
      var warnings = List<Text>()
      for (board, areas) in change.boards() {
        for (area, count) in [(Area.c64, 2), (Area.pet, 1)] {
          if areas is some(listed) and not listed.has(area) {
            warnings.push("mailhub: {board} would lose its mail in {area.name}, posts: {count}")
          }
        }
      }

      write_config(change.config())
      hub = start_command("run --config hub.json --spool spool")
      if hub.wait_for_exit(1s) is none { hub.signal(:term) }
      expect hub.wait_for_exit(5s) == if warnings.is_empty() { 0 } else { 2 }
      printed = hub.stderr().lines().map(line => Text(line))
      expect printed.filter(line => line.contains("would lose")).sorted() == warnings
    }

    restart_with(full)
    for board in ["barn", "cellar"] {
      expect collect(board) == relayed(1) + relayed(2) + relayed(3).replace("c64", "pet")
    }
  })
}
