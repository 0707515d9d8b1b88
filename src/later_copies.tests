// Rule 2: what becomes of a later copy of a message, and how the log counts it.
import server/scenarios { checkpoint, kill, start }
import ./club {
  Setup, as_return, backlog, bundle, call_in, collect, deliver, forwarded, neighbor, post, private,
  relayed, restart_with, returned, roomy, routed_club, say, take_mail, with_club, with_config,
}

with scenarios

test "a post that arrives by two routes is forwarded once, and goes back along neither" {
  with_club(() => {
    deliver("attic", [post(1)])
    deliver("barn", [post(1, "attic barn")])
    expect collect("cellar") == relayed(1)
    deliver("cellar", [post(1, "attic hub cellar")])
    expect collect("attic") == "" and collect("barn") == ""
  })
}

test "a later copy doesn't replace the first, even if the next hop has seen it" {
  with_config(routed_club(), () => {
    deliver("attic", [private("far", "1")])
    deliver("den", [private("far", "1", "barn").replace("Disk", "Tape")])
    expect collect("barn") == forwarded("far", "1")
    deliver("attic", [private("far", "1")])
    expect backlog() == "attic: 0 waiting; barn: 0 waiting; den: 0 waiting"
  })
}

test "a message that its next hop confirmed and hands back is returned, once" {
  with_config(routed_club(), () => {
    sent = [private("far", "7"), private("barn", "8")]
    deliver("attic", sent)
    passed_on = [forwarded("far", "7"), forwarded("barn", "8")]
    expect collect("barn") == passed_on.join("")
    deliver("attic", sent)
    deliver("barn", passed_on)

    kill()
    start([])
    expect collect("attic") == returned("attic", "far 7", "loop")
    deliver("barn", passed_on)
    expect backlog() == "attic: 0 waiting; barn: 0 waiting; den: 0 waiting"
  })
}

test "a copy that the next hop sends while the first is still waiting isn't returned" {
  with_config(routed_club(), () => {
    deliver("attic", [private("far", "7"), private("barn", "8")])
    passed_on = [forwarded("far", "7"), forwarded("barn", "8")]
    call_in("barn")
    expect say("barn", bundle(1, passed_on)) == "GOT 1\n"
    expect take_mail("barn", "DONE\n") == passed_on.join("")
    expect backlog() == "attic: 0 waiting; barn: 0 waiting; den: 0 waiting"
  })
}

test "a message that comes back isn't returned again by a hub with a new name" {
  with_config(routed_club(), () => {
    deliver("attic", [private("far", "7")])
    expect collect("barn") == forwarded("far", "7")
    deliver("barn", [forwarded("far", "7")])
    expect collect("attic") == returned("attic", "far 7", "loop")

    restart_with(Setup { ..routed_club(), name: "nexus" })
    expect say("again", "") == "CONNECT nexus\n"
    expect say("again", "HELLO barn barn-word\n") == "WELCOME\n"
    expect say("again", bundle(1, [forwarded("far", "7")])) == "GOT 1\n"
    expect backlog() == "attic: 0 waiting; barn: 0 waiting; den: 0 waiting"
  })
}

test "a return that comes back isn't returned, even if the copy doesn't say that it's one" {
  with_config(routed_club(), () => {
    deliver("attic", [as_return(private("far", "7"), "no route")])
    passed_on = collect("barn")
    deliver("barn", [each(passed_on, forwarded("far", "7"))])
    expect backlog() == "attic: 0 waiting; barn: 0 waiting; den: 0 waiting"
  })
}

test "a message that comes back is dropped if a board has used the key of its return" {
  with_config(roomy(neighbor("barn", routes: ["far"])), () => {
    deliver("attic", [private("far", "7")])
    expect collect("barn") == forwarded("far", "7")
    deliver("den", [private("attic", "far 7", origin: "hub")])

    since = checkpoint()
    deliver("barn", [forwarded("far", "7")])
    expect since.was_logged("took bundle 1 from barn, messages: 1, already known: 1")
    expect not since.was_logged("returned")
    expect collect("attic") == private("attic", "far 7", "hub den", "hub")
  })
}

const subscribe = `{"type":"subscribe","area":"amiga"}` + "\n"

fn bundles_taken(since: scenarios.Checkpoint) -> List<Text> {
  since.log_lines().filter(line => line.starts_with("took"))
}

test "a bundle's line ends with its number of later copies, if it has any" {
  with_config(roomy(neighbor("barn")), () => {
    since = checkpoint()
    deliver("attic", [private("barn", "1"), post(1)])
    deliver("attic", [post(1, body: "new"), post(2), post(2), subscribe])
    expect bundles_taken(since) == [
      "took bundle 1 from attic, messages: 2",
      "took bundle 1 from attic, messages: 4, already known: 2",
    ]
  })
}

test "a copy of a return that the hub made earlier in the same bundle is counted" {
  with_config(roomy(neighbor("barn")), () => {
    since = checkpoint()
    deliver("den", [private("moon", "7"), private("attic", "moon 7", origin: "hub")])
    expect bundles_taken(since) == ["took bundle 1 from den, messages: 2, already known: 1"]
  })
}

type Item = post | other_post | to_barn | to_moon | to_far | request

// Mail to moon is returned at once. A second copy to far is if barn has confirmed the first.
fn Item.line(self, is_second: Bool) -> Text {
  match self {
    :post => post(1)
    :other_post => post(2)
    :to_barn => private("barn", "1")
    :to_moon => private("moon", "1", origin: "den")
    :to_far => private("far", "1", if is_second { "barn" } else { "" }, "den")
    :request => subscribe
  }
}

type Gap = same_bundle | next_bundle | delivery | restart

test "every later copy is counted, and nothing else, whatever became of the first" {
  (first, gap, second) = (each(Item.all), each(Gap.all), each(Item.all))
  with_config(roomy(neighbor("barn", routes: ["far"])), () => {
    var lines: List<Text> = [first.line(false), second.line(true)]
    if gap is not :same_bundle { deliver("attic", [lines.remove(0)]) }
    if gap is :delivery { _ = collect("barn") }
    if gap is :restart {
      kill()
      start([])
    }

    since = checkpoint()
    deliver("attic", lines)
    ending = if first == second and first is not :request { ", already known: 1" } else { "" }
    expect bundles_taken(since) == ["took bundle 1 from attic, messages: {lines.size}{ending}"]
  })
}
