// Scenes about what the log says, and what it must never say.
import server/scenarios { checkpoint, close, kill, listen_at, start, wait }
import ./club {
  bundle, call_in, collect, deliver, dialed, neighbor, post, private, roomy, say, with_config,
}

with scenarios

test "a refusal is logged with its board and its message, but not with its reason" {
  with_config(roomy(neighbor("barn")), () => {
    since = checkpoint()
    long = "x".repeat(3000)
    letter = private("barn", "1").replace("Disk", long).replace("Still for sale?", "SECRET")
    deliver("attic", [letter, post(1, body: long)])
    call_in("barn")
    refusal = "REFUSED hub/barn-word stuck on: SECRET\n"
    expect say("barn", "DONE\n").starts_with("BUNDLE 1\n")
    expect say("barn", refusal).starts_with("BUNDLE 2\n")
    expect say("barn", refusal) == "DONE\n"

    expect not since.was_logged("SECRET") and not since.was_logged("barn-word")
    expect since.log_lines().filter(line => line.starts_with("kept")) == [
      "kept bundle 1, which barn refused",
      "kept the private message to barn from attic with id 1, which barn refused",
      "kept bundle 2, which barn refused",
      "kept the post in c64 from attic with id 1, which barn refused",
    ]
  })
}

test "a refusal in place of DONE is logged with its board" {
  with_config(roomy(neighbor("barn")), () => {
    since = checkpoint()
    call_in("barn")
    expect say("barn", "REFUSED stuck\n") == ""
    expect since.was_logged("call ended: out of turn, barn refused a bundle")
  })
}

// What barn says on a good call that takes one bundle, from its first line to its last.
const as_caller: List<Text> = ["HELLO barn barn-word", "DONE", "GOT 1"]
const as_answerer: List<Text> = ["CONNECT barn", "WELCOME", "GOT 1", "DONE"]

test "whatever a board says out of turn or as a reason, at any point, none of it is logged" {
  hub_dials = each(false, true)
  script = if hub_dials { as_answerer } else { as_caller }
  cue = each(0..script.size)

  // This secret would also do as a name or a number. A bundle is logged by the number that its
  // sender gives it, so this one is never finished.
  words = each("CONNECT", "HELLO", "HELLO barn", "WELCOME", "BUNDLE", "GOT", "REFUSED", "DONE", "")
  with_config(roomy(dialed("barn", 2401)), () => {
    if hub_dials { listen_at("barn", 2401) }
    since = checkpoint()
    deliver("attic", [post(1)])
    if hub_dials { wait(6s) } else { _ = say("barn", "") }
    for line in script[..cue] { _ = say("barn", "{line}\n") }
    _ = say("barn", "{words} 8675309\n")
    close("barn")
    wait(1s)
    ending = if hub_dials { "call to barn failed" } else { "call ended" }
    expect since.was_logged(ending) or since.was_logged("which barn refused")
    expect not since.was_logged("8675309") and not since.was_logged("barn-word")
  })
}

test "a malformed message's text isn't logged, whichever field it's in" {
  field = each("type", "to", "origin", "id", "seen_by", "subject", "body", "returned", "SECRET")
  value = each(`"SECRET"`, `["SECRET"]`, `{"SECRET":1}`, `SECRET`, `8675309`, `"\SECRET"`)
  with_config(roomy(neighbor("barn")), () => {
    since = checkpoint()
    call_in("attic")

    // It has no other field but its type, so it's always refused.
    rest = if field == "type" { "" } else { `"type":"private",` }
    bad = "\{{rest}\"{field}\":{value}}\n"
    expect say("attic", bundle(1, [bad])).starts_with("REFUSED message 1: ")
    expect since.was_logged("refused bundle 1 from attic")
    expect not since.was_logged("SECRET") and not since.was_logged("8675309")
  })
}

const subscribe = `{"type":"subscribe","area":"amiga"}` + "\n"

fn bundles_taken(since: scenarios.Checkpoint) -> List<Text> {
  since.log_lines().filter(line => line.starts_with("took"))
}

test "a bundle's line ends with its number of later copies, if it has any" {
  with_config(roomy(neighbor("barn")), () => {
    since = checkpoint()
    deliver("attic", [private("barn", "1"), post(1)])
    deliver("attic", [post(1, body: "new"), post(2), post(2), subscribe])
    expect bundles_taken(since) == [
      "took bundle 1 from attic, messages: 2",
      "took bundle 1 from attic, messages: 4, already known: 2",
    ]
  })
}

test "a copy of a return that the hub made earlier in the same bundle is counted" {
  with_config(roomy(neighbor("barn")), () => {
    since = checkpoint()
    deliver("den", [private("moon", "7"), private("attic", "moon 7", origin: "hub")])
    expect bundles_taken(since) == ["took bundle 1 from den, messages: 2, already known: 1"]
  })
}

type Item = post | other_post | to_barn | to_moon | to_far | request

// Mail to moon is returned at once. A second copy to far is if barn has confirmed the first.
fn Item.line(self, is_second: Bool) -> Text {
  match self {
    :post => post(1)
    :other_post => post(2)
    :to_barn => private("barn", "1")
    :to_moon => private("moon", "1", origin: "den")
    :to_far => private("far", "1", if is_second { "barn" } else { "" }, "den")
    :request => subscribe
  }
}

type Gap = same_bundle | next_bundle | delivery | restart

test "every later copy is counted, and nothing else, whatever became of the first" {
  (first, gap, second) = (each(Item.all), each(Gap.all), each(Item.all))
  with_config(roomy(neighbor("barn", routes: ["far"])), () => {
    var lines: List<Text> = [first.line(false), second.line(true)]
    if gap is not :same_bundle { deliver("attic", [lines.remove(0)]) }
    if gap is :delivery { _ = collect("barn") }
    if gap is :restart {
      kill()
      start([])
    }

    since = checkpoint()
    deliver("attic", lines)
    ending = if first == second and first is not :request { ", already known: 1" } else { "" }
    expect bundles_taken(since) == ["took bundle 1 from attic, messages: {lines.size}{ending}"]
  })
}
