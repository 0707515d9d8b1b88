// Scenes in which a board is slow to read a bundle, which may be larger than the line can buffer.
import server/scenarios { checkpoint, close, send_sigterm, start, wait, write_bytes_until }
import ./club {
  Entry, Setup, bundle, call_in, collect, config_of, deliver, dialed, neighbor, post, relayed, say,
  with_config, with_hub,
}

with scenarios

const body_bytes = 200_000
const large_limit = 1_000_000

fn large_post(seen_by: Str) -> Text { post(1, seen_by, "x".repeat(body_bytes)) }

// Runs a scene from the point where barn has asked for a large bundle, and has read none of it.
fn with_stalled_barn(last_words: Str, scene: fn()) {
  neighbors = ["attic", "barn", "cellar"].map(name => neighbor(name, max_bundle_bytes: large_limit))
  config = config_of(neighbors, max_bundle_bytes: large_limit)
  with_config(config, () => {
    deliver("attic", [large_post("attic")])
    call_in("barn")
    expect write_bytes_until("barn", last_words, 0s, _ => true).body == ""
    scene()
  })
}

test "a board that pauses in a bundle for less than the silence limit can finish it" {
  with_stalled_barn("DONE\n", () => {
    wait(4m)
    expect say("barn", "") == bundle(1, [large_post("attic hub")])
    expect say("barn", "GOT 1\n") == "DONE\n"
    expect collect("barn") == ""
  })
}

test "a board that stops reading holds up no other call, and keeps its mail when it's cut off" {
  with_stalled_barn("DONE\n", () => {
    expect collect("cellar") == large_post("attic hub")

    wait(4m)
    expect say("early", "") == "CONNECT hub\n"
    expect say("early", "HELLO barn barn-word\n") == "BUSY\n"

    // Both modems are free again, and so is barn.
    wait(90s)
    call_in("attic")
    expect collect("barn") == large_post("attic hub")
  })
}

test "a GOT for a bundle that the hub couldn't finish sending doesn't count" {
  with_stalled_barn("DONE\nGOT 1\n", () => {
    wait(6m)
    expect collect("barn") == large_post("attic hub")
  })
}

test "a bundle is kept if the board hangs up or the hub is stopped in the middle of it" {
  with_stalled_barn("DONE\n", () => {
    wait(10s)
    if each(false, true) {
      close("barn")
    } else {
      since = checkpoint()
      send_sigterm()
      expect since.exit_codes() == [0]
      start([])
    }

    expect collect("barn") == large_post("attic hub")
  })
}

// Runs a scene from the point where barn has asked for its mail, which is one post of `bytes`.
fn with_post_of(bytes: Int, silence_seconds: Int, baud: Int?, scene: fn()) {
  neighbors = [neighbor("attic", large_limit), neighbor("barn", large_limit, baud: baud)]
  config = Setup { ..config_of(neighbors, max_bundle_bytes: large_limit), silence_seconds }
  with_config(config, () => {
    deliver("attic", [post(1, body: "x".repeat(bytes - relayed(1).size))])
    call_in("barn")
    expect write_bytes_until("barn", "DONE\n", 0s, _ => true).body == ""
    scene()
  })
}

test "a board with a baud has time to take in a bundle before it answers" {
  with_post_of(2880, 1, 9600, () => {
    expect say("barn", "").starts_with("BUNDLE 1\n")
    wait(3s)
    expect say("barn", "GOT 1\n") == "DONE\n"
    expect collect("barn") == ""
  })
}

// Expects the hub to keep barn's call for this long from now, and no longer. Each step of a scene
// takes about 50 ms.
fn expect_hang_up_after(time: Duration, logged: Str = "call ended") {
  since = checkpoint()
  wait(time - 100ms)
  expect not since.was_logged(logged)
  wait(500ms)
  expect since.was_logged(logged)
}

test "a board that says nothing is cut off when its time is up, and keeps its mail" {
  (baud, time) = each<(Int?, Duration)>((9600, 4s), (none, 1s), (Int.max_value(), 1s), (1, 28801s))
  with_post_of(2880, 1, baud, () => {
    expect_hang_up_after(time)
    expect collect("barn").size == 2880
  })
}

type Silence = Int where 2 <= it <= 5
type Speed = Int where 1200 <= it <= 1_000_000
type Percent = Int where 0 <= it <= 75

test "the hub waits for the bundle's time on the line, then for the silence limit, and no more" (
  is_over_buffer: Bool,
  silence_seconds: Silence,
  baud: Speed?,
  stirs_at: Percent?,
) {
  bytes = if is_over_buffer { body_bytes } else { 2880 }
  transit = if baud is some(rate) { bytes * 10s / rate } else { 0s }
  silence = Duration.from_seconds(silence_seconds)
  with_post_of(bytes, silence_seconds, baud, () => {
    // Partway through its time, barn may read the bundle and begin an answer that it never ends.
    began = checkpoint()
    if stirs_at is some(percent) {
      wait((transit + silence) * percent / 100)
      expect say("barn", "").ends_with("END\n")
      _ = write_bytes_until("barn", "GO", 0s, _ => true)
    }

    elapsed = Duration.from_ms(checkpoint().at - began.at)
    expect_hang_up_after(max(transit - elapsed, 0s) + silence)
    expect collect("barn").size == bytes
  })
}

test "each bundle has its own time, which ends when it's answered" {
  barn = Entry { ..dialed("barn", 2401), baud: 10 }
  with_hub([neighbor("attic"), barn], () => {
    scenarios.listen_at("barn", 2401)
    deliver("attic", [post(1), post(2)])
    wait(6s)
    expect say("barn", "CONNECT barn\n") == "HELLO hub barn-word\n"
    expect say("barn", "WELCOME\n") == bundle(1, [relayed(1), relayed(2)])
    expect say("barn", "REFUSED no\n") == bundle(2, [relayed(1)])

    // A byte takes a second, and the silence limit is five minutes. `say` returns 100 ms after the
    // hub's last word.
    if each(false, true) {
      expect_hang_up_after(relayed(1).size * 1s + 5m - 100ms, "went silent")
    } else {
      expect say("barn", "GOT 2\n") == bundle(3, [relayed(2)])
      expect say("barn", "GOT 3\n") == "DONE\n"
      expect_hang_up_after(5m - 100ms, "went silent")
    }
  })
}

test "a board with a baud can read a bundle that's still being written when its time is up" {
  with_post_of(body_bytes, 5, 1_000_000, () => {
    wait(each(1s, 4s))
    expect say("barn", "")
      == bundle(1, [post(1, "attic hub", "x".repeat(body_bytes - relayed(1).size))])
    expect say("barn", "GOT 1\n") == "DONE\n"
  })
}

test "a board's time doesn't hold up a stop, or keep its modem after it hangs up" {
  with_post_of(each(2880, body_bytes), 1, 300, () => {
    since = checkpoint()
    if each(false, true) {
      close("barn")
      wait(1s)
    } else {
      send_sigterm()
      expect since.exit_codes() == [0]
      start([])
    }

    expect collect("barn") != ""
  })
}
