// Scenes in which a board is slow to read a bundle that's larger than the line can buffer.
import server/scenarios { checkpoint, close, send_sigterm, start, wait, write_bytes_until }
import ./club {
  bundle, call_in, collect, config_of, deliver, neighbor, post, relayed, say, with_config,
}

with scenarios

const body_bytes = 200_000

fn large_post(seen_by: Str) -> Text { post(1, seen_by, "x".repeat(body_bytes)) }

// Runs a scene from the point where barn has asked for a large bundle, and has read none of it.
fn with_stalled_barn(last_words: Str, scene: fn()) {
  config = config_of([neighbor("attic"), neighbor("barn"), neighbor("cellar")])
    .replace(`_bytes":1000,`, `_bytes":1000000,`)
    .replace(`_bytes":300,`, `_bytes":1000000,`)
  with_config(config, () => {
    deliver("attic", [large_post("attic")])
    call_in("barn")
    expect write_bytes_until("barn", last_words, 0s, _ => true).body == ""
    scene()
  })
}

test "a board that pauses in a bundle for less than the silence limit can finish it" {
  with_stalled_barn("DONE\n", () => {
    wait(4m)
    expect say("barn", "") == bundle(1, [large_post("attic hub")])
    expect say("barn", "GOT 1\n") == "DONE\n"
    expect collect("barn") == ""
  })
}

test "a board that stops reading holds up no other call, and keeps its mail when it's cut off" {
  with_stalled_barn("DONE\n", () => {
    expect collect("cellar") == large_post("attic hub")

    wait(4m)
    expect say("early", "") == "CONNECT hub\n"
    expect say("early", "HELLO barn barn-word\n") == "BUSY\n"

    // Both modems are free again, and so is barn.
    wait(90s)
    call_in("attic")
    expect collect("barn") == large_post("attic hub")
  })
}

test "a GOT for a bundle that the hub couldn't finish sending doesn't count" {
  with_stalled_barn("DONE\nGOT 1\n", () => {
    wait(6m)
    expect collect("barn") == large_post("attic hub")
  })
}

test "a bundle is kept if the board hangs up or the hub is stopped in the middle of it" {
  with_stalled_barn("DONE\n", () => {
    wait(10s)
    if each(false, true) {
      close("barn")
    } else {
      since = checkpoint()
      send_sigterm()
      expect since.exit_codes() == [0]
      start([])
    }

    expect collect("barn") == large_post("attic hub")
  })
}

// Runs a scene from the point where barn has asked for its mail, which is one post of `bytes`.
fn with_post_of(bytes: Int, silence_seconds: Int, baud: Int?, scene: fn()) {
  speed = if baud is some(rate) { ",\"baud\":{rate}" } else { "" }
  config = config_of([neighbor("attic"), neighbor("barn", speed)])
    .replace(`_bytes":1000,`, "_bytes\":1000000,\"silence_seconds\":{silence_seconds},")
    .replace(`_bytes":300,`, `_bytes":1000000,`)
  with_config(config, () => {
    deliver("attic", [post(1, body: "x".repeat(bytes - relayed(1).size))])
    call_in("barn")
    expect write_bytes_until("barn", "DONE\n", 0s, _ => true).body == ""
    scene()
  })
}

test "a board with a baud has time to take in a bundle before it answers" {
  with_post_of(2880, 1, 9600, () => {
    expect say("barn", "").starts_with("BUNDLE 1\n")
    wait(3s)
    expect say("barn", "GOT 1\n") == "DONE\n"
    expect collect("barn") == ""
  })
}
