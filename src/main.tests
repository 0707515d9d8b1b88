import server/scenarios { CommandResult, run_command }
import ./club { with_club }

with scenarios

test "a hub that can't start says why" {
  with_club(() => {
    expect run_command("run --config none.json --spool other") == CommandResult {
      exit_code: 2,
      stderr: "mailhub: \"none.json\" can't be read: no such file or folder\n",
    }

    expect run_command("run --config hub.json --spool spool") == CommandResult {
      exit_code: 1,
      stderr: "mailhub: another process is using the journal: busy\n",
    }
  })
}
