import server/scenarios { checkpoint, close, send_sigterm }
import ./club {
  bundle, call_in, collect, config_of, deliver, neighbor, post, relayed, restart_with, say, status,
  with_club, with_config, with_hub,
}

with scenarios

test "a caller is handed its waiting mail, in bundles within its limit" {
  with_club(() => {
    deliver("attic", [post(1), post(2), post(3)])
    call_in("barn")
    expect say("barn", "DONE\n") == bundle(1, [relayed(1), relayed(2)])
    expect say("barn", "GOT 1\n") == bundle(2, [relayed(3)])
    expect say("barn", "GOT 2\n") == "DONE\n"
    expect collect("barn") == "" and collect("attic") == ""
    expect collect("cellar") == relayed(1) + relayed(2) + relayed(3)
  })
}

test "requests change the sender's subscriptions and aren't forwarded" {
  with_club(() => {
    deliver("barn", [
      `{"type":"unsubscribe","area":"c64"}` + "\n",
      `{"type":"subscribe","area":"pet"}` + "\n",
    ])
    deliver("attic", [post(1), post(2).replace("c64", "pet")])
    expect collect("barn") == relayed(2).replace("c64", "pet")
    expect collect("cellar") == relayed(1)
  })
}

test "a dropped call keeps the bundles that weren't confirmed, and only those" {
  with_club(() => {
    deliver("attic", List.filled_by(5, at => post(at + 1)))
    call_in("barn")
    _ = say("barn", "DONE\n")
    expect say("barn", "GOT 1\n") == bundle(2, [relayed(3), relayed(4)])
    expect say("barn", each("", "GOT 2", "GOT 1\n", "DONE\n", "~#%\n")) == ""
    close("barn")
    expect collect("barn") == relayed(3) + relayed(4) + relayed(5)
  })
}

test "a bundle that's cut off isn't unpacked" {
  with_club(() => {
    call_in("attic")
    expect say("attic", "BUNDLE 1\n{post(1)}") == ""
    close("attic")
    expect collect("barn") == ""
  })
}

test "a bad bundle is refused whole, and the call goes on" {
  filler = 1000 - 2 * post(1).size
  (bad, reason) = each(
    (post(2).replace(`"2"`, `""`), `message 2: "id": can't be empty`),
    (post(2, body: "x".repeat(filler + 1)), "it's over 1000 bytes"),
    (post(2, body: "x".repeat(5000)), "it's over 1000 bytes"),
  )
  with_club(() => {
    call_in("attic")
    expect say("attic", bundle(1, [post(1), bad])) == "REFUSED {reason}\n"

    // This one is exactly at the hub's limit, and its first post is over barn's.
    expect say("attic", bundle(2, [post(3, body: "x".repeat(filler)), post(4)])) == "GOT 2\n"
    expect collect("barn") == relayed(4)
  })
}

test "a bundle that the neighbor refuses is kept" {
  with_club(() => {
    deliver("attic", [post(1)])
    call_in("barn")
    _ = say("barn", "DONE\n")
    expect say("barn", "REFUSED my floppy is full\n") == "DONE\n"
    expect collect("barn") == relayed(1)
  })
}

test "a refused bundle is offered again post by post, and only the post that's refused is kept" {
  with_hub([neighbor("attic"), neighbor("barn", max_bundle_bytes: 400)], () => {
    deliver("attic", [post(1), post(2), post(3)])
    since = checkpoint()
    call_in("barn")
    expect say("barn", "DONE\n") == bundle(1, [relayed(1), relayed(2), relayed(3)])
    expect say("barn", "REFUSED rude\n") == bundle(2, [relayed(1)])
    expect say("barn", "GOT 2\n") == bundle(3, [relayed(2)])
    expect say("barn", "REFUSED rude\n") == bundle(4, [relayed(3)])
    expect say("barn", "GOT 4\n") == "DONE\n"
    expect since.log_lines().filter(line => line.starts_with("kept the post"))
      == ["kept the post in c64 from attic with id 2, which barn refused"]
    expect status().lines() == ["attic: 0 waiting; areas: c64", "barn: 1 waiting; areas: c64"]

    call_in("barn")
    expect say("barn", "DONE\n") == bundle(1, [relayed(2)])
    expect say("barn", "REFUSED rude\n") == "DONE\n"
  })
}

test "a post doesn't go back to its sender or its origin, even if they aren't in its seen-by" {
  with_club(() => {
    deliver("barn", [post(1, "far")])
    expect collect("attic") == ""
    expect collect("cellar") == post(1, "far attic barn hub")
  })
}

test "a refusal takes one line, whatever the bad message held" {
  with_club(() => {
    call_in("attic")
    reply = say("attic", bundle(1, [post(1).replace("author", `x\nGOT 1\n`)]))
    expect reply.starts_with("REFUSED message 1: ") and reply.count("\n") == 1
    expect say("attic", "DONE\n") == "DONE\n"
  })
}

test "a short message after an overlong one doesn't rescue its bundle" {
  with_club(() => {
    call_in("attic")
    lines = [post(1, body: "x".repeat(5000)), post(2)]
    expect say("attic", bundle(1, lines)) == "REFUSED it's over 1000 bytes\n"
    expect collect("barn") == ""
  })
}

test "a GOT or a noise out of turn ends the call, and confirms nothing" {
  with_club(() => {
    deliver("attic", [post(1)])
    call_in("barn")
    expect say("barn", each("GOT 1\n", "END\n", "x".repeat(5000) + "\n")) == ""
    expect collect("barn") == relayed(1)
  })
}

test "a hub with a tiny bundle limit lets a board in, and tells it the limit" {
  with_config(config_of([neighbor("attic"), neighbor("barn")], max_bundle_bytes: 16), () => {
    call_in("attic")
    expect say("attic", bundle(1, [post(1)])) == "REFUSED it's over 16 bytes\n"
  })
}

test "whatever the hub's bundle limit, a board can log in, refuse its mail and collect it" {
  with_club(() => {
    deliver("attic", [post(1)])
    send_sigterm()
    max_bundle_bytes = each(1, 4, 20, 100, 1000)
    restart_with(config_of([neighbor("attic"), neighbor("barn")], "hub", max_bundle_bytes))

    call_in("barn")
    expect say("barn", bundle(1, [])) == "GOT 1\n"
    expect say("barn", "DONE\n") == bundle(1, [relayed(1)])
    expect say("barn", "REFUSED no room".pad_end(4095, '!') + "\n") == "DONE\n"
    expect collect("barn") == relayed(1)
  })
}
