// Rule 6: the wait after a failed dial, within a run and across restarts.
import net
import tasks
import server/scenarios {
  checkpoint, close, kill, listen_at, move_clock, power_loss, run_command, send_sigterm,
  set_disk_fault, start, wait,
}
import ./club {
  Entry, answer_as, bundle, call_in, collect, config_of, deliver, dialed, neighbor, pick_up, post,
  relayed, restart_with, say, take_mail, with_hub, write_config,
}

with scenarios

test "the hub waits longer after each busy signal or wrong number" {
  greeting = each("BUSY\n", "CONNECT shed\n")
  with_hub([neighbor("attic"), dialed("barn", 2401)], () => {
    deliver("attic", [post(1)])
    expect pick_up("barn", 2401, greeting, 6s) == ""
    for shortest in [1m, 2m] {
      expect pick_up("barn", 2401, greeting, shortest - 1s) is none
      expect pick_up("barn", 2401, greeting, shortest + 7s) == ""
    }

    answer_as("barn", 2401, 8m + 6s)
    expect take_mail("barn", "WELCOME\n") == relayed(1)
  })
}

test "after a dropped call or a refusal, the hub backs off and sends the bundle again" {
  with_hub([neighbor("attic"), dialed("barn", 2401)], () => {
    deliver("attic", [post(1)])
    answer_as("barn", 2401)
    expect say("barn", "WELCOME\n") == bundle(1, [relayed(1)])
    if each(false, true) { expect say("barn", "REFUSED no room\nDONE\n") == "DONE\n" }
    expect pick_up("barn", 2401, "BUSY\n", 59s) is none
    answer_as("barn", 2401, 67s)
    expect take_mail("barn", "WELCOME\n") == relayed(1)
  })
}

test "the wait after a busy signal outlasts a change of the clock and a dropped call" {
  with_hub([neighbor("attic"), dialed("barn", 2401)], () => {
    deliver("attic", [post(1)])
    expect pick_up("barn's phone", 2401, "BUSY\n", 6s) == ""
    move_clock(each(-1h, 1h))
    call_in("barn")
    close("barn")
    deliver("attic", [post(2)])
    expect pick_up("barn's phone", 2401, "BUSY\n", 55s) is none
    answer_as("barn", 2401, 71s)
  })
}

test "a good call from the board ends its wait" {
  with_hub([neighbor("attic"), dialed("barn", 2401)], () => {
    deliver("attic", [post(1)])
    expect pick_up("barn's phone", 2401, "BUSY\n", 6s) == ""
    expect collect("barn") == relayed(1)
    deliver("attic", [post(2)])
    expect pick_up("barn's phone", 2401, "BUSY\n", 6s) == ""
  })
}

// Runs a scene from the point where barn, which has a post waiting, has given a busy signal.
fn with_busy_barn(scene: fn()) {
  with_hub([neighbor("attic"), dialed("barn", 2401)], () => {
    deliver("attic", [post(1)])
    expect pick_up("barn's phone", 2401, "BUSY\n", 6s) == ""
    scene()
  })
}

// Expects barn's phone to ring between these times from now, or at the next look, and be busy.
fn expect_ring(earliest: Duration, latest: Duration, port: net.Port = 2401) {
  if earliest > 1s {
    expect pick_up("barn's phone", port, "BUSY\n", earliest - 1s) is none
  }

  expect pick_up("barn's phone", port, "BUSY\n", latest - earliest + 7s) == ""
}

test "the wait and its doubling outlast a kill, until the board's phone is changed" {
  with_busy_barn(() => {
    kill()
    start([])
    expect_ring(1m, 2m)
    expect_ring(2m, 4m)

    listen_at("barn's phone", 2402)
    restart_with(config_of([neighbor("attic"), dialed("barn", 2402)]))
    expect_ring(0s, 0s, 2402)
    expect_ring(1m, 2m, 2402)
  })
}

type Ending = stop | kill | power_cut
type Change = nothing | good_call | new_phone | new_phone_and_back | left_out_and_back

// What happens between two busy signals. The hub is down for less than the shortest wait.
data Outage { change: Change, ending: Ending, down_seconds: Seconds }
type Seconds = Int where 0 <= it <= 50
type Outages = List<Outage> where it.size <= 4

// Returns the last wait that the hub has logged, in whole seconds.
fn logged_wait(since: scenarios.Checkpoint) -> Duration {
  waits = since.log_lines().filter_map(line => (try line.cut_text("it for ").1).cut('s').0.to_int())
  Duration.from_seconds(waits.last() else panic("a dial has failed"))
}

test "however the hub is restarted, a board is rung just when it would have been" (
  outages: Outages,
) {
  with_hub([neighbor("attic"), dialed("barn", 2401)], () => {
    since = checkpoint()
    deliver("attic", [post(0)])
    expect_ring(0s, 0s)
    var port = 2401, shortest = 1m
    for at, outage in outages {
      match outage.change {
        :nothing => {}
        :good_call => {
          _ = collect("barn")
          restart_with(config_of([neighbor("attic"), Entry { ..dialed("barn", port), hours: [] }]))
          deliver("attic", [post(at + 1)])
        }
        :new_phone => port += 1
        :new_phone_and_back =>
          restart_with(config_of([neighbor("attic"), Entry { ..dialed("barn", 2400), hours: [] }]))
        :left_out_and_back => restart_with(config_of([neighbor("attic")]))
      }

      match outage.ending {
        :stop => send_sigterm()
        :kill => kill()
        :power_cut => power_loss()
      }

      down = Duration.from_seconds(outage.down_seconds)
      wait(down)
      is_reset = outage.change is not :nothing | :left_out_and_back
      left = if is_reset { 0s } else { logged_wait(since) - down }
      listen_at("barn's phone", net.Port(port))
      restart_with(config_of([neighbor("attic"), dialed("barn", port)]))
      expect_ring(left, left, net.Port(port))

      shortest = if is_reset { 1m } else { min(2 * shortest, 15m) }
      expect shortest <= logged_wait(since) <= 2 * shortest
    }
  })
}

test "a clock that's set back leaves half an hour of the wait, and later starts don't renew it" {
  with_busy_barn(() => {
    send_sigterm()
    move_clock(each(-1h, -24h * 365))
    start([])
    expect pick_up("barn's phone", 2401, "BUSY\n", 10m) is none
    kill()
    start([])
    expect_ring(20m, 20m)
    expect_ring(2m, 4m)
  })
}

test "a wait that ran out while the hub was stopped still doubles" {
  with_busy_barn(() => {
    send_sigterm()
    wait(3m)
    start([])
    expect_ring(0s, 0s)
    expect_ring(2m, 4m)
  })
}

test "a wait that can't be saved holds for that run" {
  with_hub([neighbor("attic"), dialed("barn", 2401)], () => {
    deliver("attic", [post(1)])
    since = checkpoint()
    set_disk_fault(each(:full, :error))
    expect_ring(0s, 0s)
    expect since.was_logged("can't save the wait for barn")
    expect_ring(1m, 2m)
    set_disk_fault(:ok)
    expect_ring(2m, 4m)
  })
}

test "a start that's refused doesn't end a wait, even with a new phone" {
  with_busy_barn(() => {
    send_sigterm()
    write_config(config_of([Entry { ..dialed("barn", 2402), areas: ["c46"] }]))
    expect run_command("run --config hub.json --spool spool").exit_code == 2
    restart_with(config_of([neighbor("attic"), dialed("barn", 2401)]))
    expect_ring(1m, 2m)
  })
}

test "a good dial ends the wait for later runs too" {
  with_busy_barn(() => {
    answer_as("barn", 2401, 2m + 6s)
    expect take_mail("barn", "WELCOME\n") == relayed(1)
    expect say("barn", "DONE\n") == ""
    power_loss()
    start([])
    since = checkpoint()
    deliver("attic", [post(2)])
    expect_ring(0s, 0s)
    expect logged_wait(since) <= 2m
  })
}

test "stopping the hub during a dial starts a wait only if the board could still be busy" {
  with_hub([neighbor("attic"), dialed("barn", 2401)], () => {
    deliver("attic", [post(1)])
    answer_as("barn", 2401)
    is_accepted = each(false, true)
    if is_accepted { expect say("barn", "WELCOME\n") == bundle(1, [relayed(1)]) }
    send_sigterm()
    close("barn")
    listen_at("barn's phone", 2401)
    start([])
    if is_accepted { expect_ring(0s, 0s) } else { expect_ring(1m, 2m) }
  })
}

test "two boards that are busy at once both keep their waits" {
  with_hub([neighbor("attic"), dialed("barn", 2401), dialed("cellar", 2402)], () => {
    phones = [("barn", net.Port(2401)), ("cellar", net.Port(2402))]
    deliver("attic", [post(1)])
    rings = simulate(only: [], () => tasks.map(phones, ((board, port)) => {
      pick_up(board, port, "BUSY\n", 6s)
    }))

    expect rings.all(heard => heard == "")

    power_loss()
    since = checkpoint()
    start([])
    wait(50s)
    expect not since.was_logged("dialing")
  })
}
