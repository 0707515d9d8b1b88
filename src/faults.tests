// Scenes in which the disk, the power and the lines fail.
import tasks
import server/scenarios { power_loss, send_sigterm, set_disk_fault, start, wait }
import ./club {
  backlog, bundle, call_in, collect, deliver, post, private, relayed, returned, say, with_club,
}

with scenarios

// Makes a call that may drop at any point, and returns the hub's replies to `texts`.
fn try_call(board: Str, texts: [Text]) -> List<Text> {
  scenarios.connect_to(board, 8090)
  _ = say(board, "")
  _ = say(board, "HELLO {board} {board}-word\n")
  replies = texts.map(text => say(board, text))
  scenarios.close(board)
  replies
}

test "whatever fails while two boards send the same post, it's forwarded exactly once" {
  with_club(() => {
    senders = ["attic", "barn"]
    replies = simulate(() => tasks.map(senders, board => try_call(board, [
      bundle(1, [post(1, "attic barn")]),
    ])))
    power_loss()
    start([])

    // A board only sends a bundle again if it wasn't confirmed.
    if not replies.any(reply => reply == ["GOT 1\n"]) { deliver("attic", [post(1, "attic barn")]) }
    expect collect("cellar") == post(1, "attic barn hub")
    deliver("barn", [post(1, "attic barn")])
    expect collect("cellar") == ""
  })
}

test "whatever fails during a call, the bundle that wasn't confirmed is kept" {
  with_club(() => {
    deliver("attic", [post(1), post(2), post(3)])
    replies = simulate(() => try_call("barn", ["DONE\n", "GOT 1\n"]))
    power_loss()
    start([])

    // The first bundle may come again only if the hub never got as far as the second.
    mail = collect("barn")
    went_on = replies[1] == bundle(2, [relayed(3)])
    expect mail == relayed(3) or (not went_on and mail == relayed(1) + relayed(2) + relayed(3))
  })
}

test "whatever fails while two boards send the same private mail, it's passed on or returned once" {
  with_club(() => {
    lines = [private("cellar", "1", "attic barn"), private("moon", "2", "attic barn")]
    senders = ["attic", "barn"]
    replies = simulate(() => tasks.map(senders, board => try_call(board, [bundle(1, lines)])))
    power_loss()
    start([])

    if not replies.any(reply => reply == ["GOT 1\n"]) { deliver("barn", lines) }
    expect collect("cellar") == private("cellar", "1", "attic barn hub")
    expect collect("attic") == returned("attic", "moon 2", "no route")
    deliver("barn", lines)
    expect backlog() == "attic: 0 waiting; barn: 0 waiting; cellar: 0 waiting"
  })
}

test "a bundle is refused while the disk is failing, and taken afterward" {
  with_club(() => {
    call_in("attic")
    set_disk_fault(each(:full, :error))
    expect say("attic", bundle(1, [post(1)])) == "REFUSED it can't be stored now\n"
    set_disk_fault(:ok)
    wait(5s)
    expect say("attic", bundle(2, [post(1)])) == "GOT 2\n"
    expect collect("barn") == relayed(1)
  })
}

test "stopping the hub during a call loses nothing" {
  with_club(() => {
    deliver("attic", [post(1)])
    call_in("barn")
    expect say("barn", "DONE\n") == bundle(1, [relayed(1)])
    send_sigterm()
    start([])
    expect collect("barn") == relayed(1)
  })
}
