// Rule 13: the log never has a password, or a private message's subject or body.
import server/scenarios {
  checkpoint, close, count_writes_containing, listen_at, run_command, wait, write_file,
}
import ./club {
  answer_as, bundle, call_in, collect, config_of, config_with_field, deliver, dialed, forwarded,
  neighbor, post, private, relayed, restart_with, roomy, routed_club, say, with_club, with_config,
  with_hub,
}

with scenarios

test "a password isn't written to the log or the spool" {
  with_club(() => {
    since = checkpoint()
    deliver("attic", [post(1, body: "public-word")])
    _ = say("stranger", "")
    _ = say("stranger", each("HELLO barn attic-word\n", "HELLO Attic attic-word\n"))
    call_in("attic")
    expect say("attic", "HELLO attic attic-word\n") == ""
    expect since.was_logged("didn't expect HELLO") and not since.was_logged("attic-word")
    expect count_writes_containing("public-word") > 0 and count_writes_containing("attic-word") == 0
  })
}

test "a password that's given in place of the name isn't logged" {
  with_club(() => {
    since = checkpoint()
    _ = say("stranger", "")
    expect say("stranger", "HELLO attic-word attic\n") == "REFUSED wrong name or password\n"
    expect since.was_logged("call ended") and not since.was_logged("attic-word")
  })
}

test "no word of a caller's own is logged before it has logged in" {
  verb = each("CONNECT", "BUSY", "HELLO", "WELCOME", "BUNDLE", "END", "GOT", "REFUSED", "DONE", "")

  // This password would also do as a name or a number.
  words = each("8675309", "8675309 attic", "attic 8675309")
  with_club(() => {
    since = checkpoint()
    _ = say("stranger", "")
    _ = say("stranger", "{verb} {words}\n")
    expect since.was_logged("call ended") and not since.was_logged("8675309")
  })
}

test "a password that isn't text is a bad config, and the error doesn't quote it" {
  with_club(() => {
    write_file("hub.json", config_with_field("password", "6502"))
    refused = run_command("run --config hub.json --spool data")
    expect refused.exit_code == 2 and refused.stdout == ""
    expect refused.stderr.contains("password") and not refused.stderr.contains("6502")
  })
}

test "a refused login is logged, but not the board's reason" {
  (reply, logged) = each(
    ("REFUSED closed for repairs", "call to barn failed: it refused the login"),
    ("REFUSED barn-word has a typo", "it refused the login"),
    ("REFUSED what is 'HELLO hub barn-word'?", "it refused the login"),
    ("HELLO hub barn-word", "call to barn failed"),
    ("hub barn-word", "call to barn failed"),
  )
  with_hub([neighbor("attic"), dialed("barn", 2401)], () => {
    since = checkpoint()
    deliver("attic", [post(1)])
    answer_as("barn", 2401)
    expect say("barn", "{reply}\n") == ""
    expect since.was_logged(logged) and not since.was_logged("barn-word")
    expect not since.was_logged("repairs")
  })
}

test "a refusal is logged with its board and its message, but not with its reason" {
  with_config(roomy(neighbor("barn")), () => {
    since = checkpoint()
    long = "x".repeat(3000)
    letter = private("barn", "1").replace("Disk", long).replace("Still for sale?", "SECRET")
    deliver("attic", [letter, post(1, body: long)])
    call_in("barn")
    refusal = "REFUSED hub/barn-word stuck on: SECRET\n"
    expect say("barn", "DONE\n").starts_with("BUNDLE 1\n")
    expect say("barn", refusal).starts_with("BUNDLE 2\n")
    expect say("barn", refusal) == "DONE\n"

    expect not since.was_logged("SECRET") and not since.was_logged("barn-word")
    expect since.log_lines().filter(line => line.starts_with("kept")) == [
      "kept bundle 1, which barn refused",
      "kept the private message to barn from attic with id 1, which barn refused",
      "kept bundle 2, which barn refused",
      "kept the post in c64 from attic with id 1, which barn refused",
    ]
  })
}

test "a private message that's refused alone is kept and logged, but not a reason that quotes it" {
  with_config(routed_club(), () => {
    deliver("attic", [private("far", "7"), post(1)])
    since = checkpoint()
    call_in("barn")
    expect say("barn", "DONE\n") == bundle(1, [forwarded("far", "7"), relayed(1)])
    expect say("barn", "REFUSED {forwarded("far", "7")}") == bundle(2, [forwarded("far", "7")])
    expect say("barn", "REFUSED nothing is for sale\n") == bundle(3, [relayed(1)])
    expect say("barn", "REFUSED rude\n") == "DONE\n"
    expect since.log_lines().filter(line => line.starts_with("kept")) == [
      "kept bundle 1, which barn refused",
      "kept bundle 2, which barn refused",
      "kept the private message to far from attic with id 7, which barn refused",
      "kept bundle 3, which barn refused",
      "kept the post in c64 from attic with id 1, which barn refused",
    ]
    expect collect("barn") == forwarded("far", "7") + relayed(1)
  })
}

test "a message is logged once when it's returned or becomes held, without its text" {
  with_config(routed_club(), () => {
    since = checkpoint()
    stuck = [private("far", "1"), private("far", "2", "barn"), private("moon", "3", origin: "mars")]
    for _ in 0..2 { deliver("den", stuck) }
    for _ in 0..2 { restart_with(config_of([neighbor("attic")])) }
    expect since.log_lines().filter(line => line.contains("private")) == [
      `returned the private message to far from attic with id 2: loop`,
      `returned the private message to moon from mars with id 3: "no route"`,
      `holding the private message to mars from hub with id "moon 3": "no route"`,
      `holding the private message to far from attic with id 1: "no route"`,
    ]
    expect run_command("status --config hub.json --spool spool").stderr == ""
    expect not since.was_logged("Disk") and not since.was_logged("sale")
  })
}

// What barn says on a good call that takes one bundle, from its first line to its last.
const as_caller: List<Text> = ["HELLO barn barn-word", "DONE", "GOT 1"]
const as_answerer: List<Text> = ["CONNECT barn", "WELCOME", "GOT 1", "DONE"]

test "whatever a board says out of turn or as a reason, at any point, none of it is logged" {
  hub_dials = each(false, true)
  script = if hub_dials { as_answerer } else { as_caller }
  cue = each(0..script.size)

  // This secret would also do as a name or a number. A bundle is logged by the number that its
  // sender gives it, so this one is never finished.
  words = each("CONNECT", "HELLO", "HELLO barn", "WELCOME", "BUNDLE", "GOT", "REFUSED", "DONE", "")
  with_config(roomy(dialed("barn", 2401)), () => {
    if hub_dials { listen_at("barn", 2401) }
    since = checkpoint()
    deliver("attic", [post(1)])
    if hub_dials { wait(6s) } else { _ = say("barn", "") }
    for line in script[..cue] { _ = say("barn", "{line}\n") }
    _ = say("barn", "{words} 8675309\n")
    close("barn")
    wait(1s)
    ending = if hub_dials { "call to barn failed" } else { "call ended" }
    expect since.was_logged(ending) or since.was_logged("which barn refused")
    expect not since.was_logged("8675309") and not since.was_logged("barn-word")
  })
}

test "a malformed message's text isn't logged, whichever field it's in" {
  field = each("type", "to", "origin", "id", "seen_by", "subject", "body", "returned", "SECRET")
  value = each(`"SECRET"`, `["SECRET"]`, `{"SECRET":1}`, `SECRET`, `8675309`, `"\SECRET"`)
  with_config(roomy(neighbor("barn")), () => {
    since = checkpoint()
    call_in("attic")

    // It has no other field but its type, so it's always refused.
    rest = if field == "type" { "" } else { `"type":"private",` }
    bad = "\{{rest}\"{field}\":{value}}\n"
    expect say("attic", bundle(1, [bad])).starts_with("REFUSED message 1: ")
    expect since.was_logged("refused bundle 1 from attic")
    expect not since.was_logged("SECRET") and not since.was_logged("8675309")
  })
}

test "the text of a malformed private message isn't logged" {
  body = each(`["sale"]`, `{"sale":1}`, `sale`, `"for "sale""`, `"a","sale":"b"`, `"sale\q"`)
  with_config(routed_club(), () => {
    since = checkpoint()
    call_in("attic")
    bad = private("far", "1").replace(`"Still for sale?"`, body)
    expect say("attic", bundle(1, [bad])).starts_with("REFUSED message 1: ")
    expect since.was_logged("refused bundle 1")
    expect not since.was_logged("Disk") and not since.was_logged("sale")
  })
}
