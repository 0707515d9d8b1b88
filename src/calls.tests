import tasks
import server/scenarios { checkpoint, count_writes_containing, wait, write_bytes_until }
import ./club { call_in, collect, deliver, post, say, with_club }

with scenarios

test "a caller needs its own password" {
  with_club(() => {
    expect say("stranger", "") == "CONNECT hub\n"
    hello = each("HELLO attic barn-word\n", "HELLO shed attic-word\n")
    reply = write_bytes_until("stranger", hello, 2s, _ => false)
    expect reply.body == "REFUSED wrong name or password\n" and reply.is_closed()
  })
}

test "the hub is busy while every modem is in use, but a silent stranger is soon dropped" {
  with_club(() => {
    call_in("attic")
    expect say("stranger", "") == "CONNECT hub\n"
    expect say("barn", "") == "BUSY\n"
    wait(31s)
    call_in("barn")
    expect say("attic", "DONE\n") == "DONE\n"
  })
}

test "of two calls at once from one board, exactly one is let in" {
  with_club(() => {
    lines = ["first", "second"]
    for line in lines { expect say(line, "") == "CONNECT hub\n" }
    replies =
      simulate(only: [], () => tasks.map(lines, line => say(line, "HELLO attic attic-word\n")))
    expect replies.sorted() == ["BUSY\n", "WELCOME\n"]
  })
}

test "a board whose call went dead can call again after the silence limit" {
  with_club(() => {
    _ = say("dead", "")
    expect say("dead", "HELLO attic attic-word\n") == "WELCOME\n"
    wait(301s)
    expect collect("attic") == ""
  })
}

test "a stranger can't hold a modem by typing slowly" {
  with_club(() => {
    call_in("attic")
    expect say("stranger", "") == "CONNECT hub\n"
    for _ in 0..3 {
      expect say("stranger", "H") == ""
      wait(9s)
    }

    call_in("barn")
  })
}

test "a password isn't written to the log or the spool" {
  with_club(() => {
    since = checkpoint()
    deliver("attic", [post(1, body: "public-word")])
    _ = say("stranger", "")
    _ = say("stranger", each("HELLO barn attic-word\n", "HELLO Attic attic-word\n"))
    call_in("attic")
    expect say("attic", "HELLO attic attic-word\n") == ""
    expect since.was_logged("didn't expect HELLO") and not since.was_logged("attic-word")
    expect count_writes_containing("public-word") > 0 and count_writes_containing("attic-word") == 0
  })
}

test "a password that's given in place of the name isn't logged" {
  with_club(() => {
    since = checkpoint()
    _ = say("stranger", "")
    expect say("stranger", "HELLO attic-word attic\n") == "REFUSED wrong name or password\n"
    expect since.was_logged("call ended") and not since.was_logged("attic-word")
  })
}

test "no word of a caller's own is logged before it has logged in" {
  verb = each("CONNECT", "BUSY", "HELLO", "WELCOME", "BUNDLE", "END", "GOT", "REFUSED", "DONE", "")

  // This password would also do as a name or a number.
  words = each("8675309", "8675309 attic", "attic 8675309")
  with_club(() => {
    since = checkpoint()
    _ = say("stranger", "")
    _ = say("stranger", "{verb} {words}\n")
    expect since.was_logged("call ended") and not since.was_logged("8675309")
  })
}
