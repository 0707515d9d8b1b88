// The hub refuses a bundle that's malformed or over its own size limit.
import server/scenarios { send_sigterm }
import ./club {
  bundle, call_in, collect, config_of, deliver, neighbor, post, relayed, restart_with, say,
  with_club, with_config,
}

with scenarios

test "a bad bundle is refused whole, and the call goes on" {
  filler = 1000 - 2 * post(1).size
  (bad, reason) = each(
    (post(2).replace(`"2"`, `""`), `message 2: "id": can't be empty`),
    (post(2, body: "x".repeat(filler + 1)), "it's over 1000 bytes"),
    (post(2, body: "x".repeat(5000)), "it's over 1000 bytes"),
  )
  with_club(() => {
    call_in("attic")
    expect say("attic", bundle(1, [post(1), bad])) == "REFUSED {reason}\n"

    // This one is exactly at the hub's limit, and its first post is over barn's.
    expect say("attic", bundle(2, [post(3, body: "x".repeat(filler)), post(4)])) == "GOT 2\n"
    expect collect("barn") == relayed(4)
  })
}

test "a refusal takes one line, whatever the bad message held" {
  with_club(() => {
    call_in("attic")
    reply = say("attic", bundle(1, [post(1).replace("author", `x\nGOT 1\n`)]))
    expect reply.starts_with("REFUSED message 1: ") and reply.count("\n") == 1
    expect say("attic", "DONE\n") == "DONE\n"
  })
}

test "a short message after an overlong one doesn't rescue its bundle" {
  with_club(() => {
    call_in("attic")
    lines = [post(1, body: "x".repeat(5000)), post(2)]
    expect say("attic", bundle(1, lines)) == "REFUSED it's over 1000 bytes\n"
    expect collect("barn") == ""
  })
}

test "a hub with a tiny bundle limit lets a board in, and tells it the limit" {
  with_config(config_of([neighbor("attic"), neighbor("barn")], max_bundle_bytes: 16), () => {
    call_in("attic")
    expect say("attic", bundle(1, [post(1)])) == "REFUSED it's over 16 bytes\n"
  })
}

test "whatever the hub's bundle limit, a board can log in, refuse its mail and collect it" {
  with_club(() => {
    deliver("attic", [post(1)])
    send_sigterm()
    max_bundle_bytes = each(1, 4, 20, 100, 1000)
    restart_with(config_of([neighbor("attic"), neighbor("barn")], "hub", max_bundle_bytes))

    call_in("barn")
    expect say("barn", bundle(1, [])) == "GOT 1\n"
    expect say("barn", "DONE\n") == bundle(1, [relayed(1)])
    expect say("barn", "REFUSED no room".pad_end(4095, '!') + "\n") == "DONE\n"
    expect collect("barn") == relayed(1)
  })
}
