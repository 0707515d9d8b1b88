import server/scenarios { close }
import ./club { bundle, call_in, collect, deliver, post, relayed, say, with_club }

with scenarios

test "a caller is handed its waiting mail, in bundles within its limit" {
  with_club(() => {
    deliver("attic", [post(1), post(2), post(3)])
    call_in("barn")
    expect say("barn", "DONE\n") == bundle(1, [relayed(1), relayed(2)])
    expect say("barn", "GOT 1\n") == bundle(2, [relayed(3)])
    expect say("barn", "GOT 2\n") == "DONE\n"
    expect collect("barn") == "" and collect("attic") == ""
    expect collect("cellar") == relayed(1) + relayed(2) + relayed(3)
  })
}

test "requests change the sender's subscriptions and aren't forwarded" {
  with_club(() => {
    deliver("barn", [
      `{"type":"unsubscribe","area":"c64"}` + "\n",
      `{"type":"subscribe","area":"pet"}` + "\n",
    ])
    deliver("attic", [post(1), post(2).replace("c64", "pet")])
    expect collect("barn") == relayed(2).replace("c64", "pet")
    expect collect("cellar") == relayed(1)
  })
}

test "a dropped call keeps the bundles that weren't confirmed, and only those" {
  with_club(() => {
    deliver("attic", List.filled_by(5, at => post(at + 1)))
    call_in("barn")
    _ = say("barn", "DONE\n")
    expect say("barn", "GOT 1\n") == bundle(2, [relayed(3), relayed(4)])
    expect say("barn", each("", "GOT 2", "GOT 1\n", "DONE\n", "~#%\n")) == ""
    close("barn")
    expect collect("barn") == relayed(3) + relayed(4) + relayed(5)
  })
}

test "a bundle that's cut off isn't unpacked" {
  with_club(() => {
    call_in("attic")
    expect say("attic", "BUNDLE 1\n{post(1)}") == ""
    close("attic")
    expect collect("barn") == ""
  })
}

test "a post doesn't go back to its sender or its origin, even if they aren't in its seen-by" {
  with_club(() => {
    deliver("barn", [post(1, "far")])
    expect collect("attic") == ""
    expect collect("cellar") == post(1, "far attic barn hub")
  })
}

test "a GOT or a noise out of turn ends the call, and confirms nothing" {
  with_club(() => {
    deliver("attic", [post(1)])
    call_in("barn")
    expect say("barn", each("GOT 1\n", "END\n", "x".repeat(5000) + "\n")) == ""
    expect collect("barn") == relayed(1)
  })
}
