import tasks
import server/scenarios { wait, write_bytes_until }
import ./club { call_in, collect, say, with_club }

with scenarios

test "a caller needs its own password" {
  with_club(() => {
    expect say("stranger", "") == "CONNECT hub\n"
    hello = each("HELLO attic barn-word\n", "HELLO shed attic-word\n")
    reply = write_bytes_until("stranger", hello, 2s, _ => false)
    expect reply.body == "REFUSED wrong name or password\n" and reply.is_closed()
  })
}

test "the hub is busy while every modem is in use, but a silent stranger is soon dropped" {
  with_club(() => {
    call_in("attic")
    expect say("stranger", "") == "CONNECT hub\n"
    expect say("barn", "") == "BUSY\n"
    wait(31s)
    call_in("barn")
    expect say("attic", "DONE\n") == "DONE\n"
  })
}

test "of two calls at once from one board, exactly one is let in" {
  with_club(() => {
    lines = ["first", "second"]
    for line in lines { expect say(line, "") == "CONNECT hub\n" }
    replies =
      simulate(only: [], () => tasks.map(lines, line => say(line, "HELLO attic attic-word\n")))
    expect replies.sorted() == ["BUSY\n", "WELCOME\n"]
  })
}

test "a board whose call went dead can call again after the silence limit" {
  with_club(() => {
    _ = say("dead", "")
    expect say("dead", "HELLO attic attic-word\n") == "WELCOME\n"
    wait(301s)
    expect collect("attic") == ""
  })
}

test "a stranger can't hold a modem by typing slowly" {
  with_club(() => {
    call_in("attic")
    expect say("stranger", "") == "CONNECT hub\n"
    for _ in 0..3 {
      expect say("stranger", "H") == ""
      wait(9s)
    }

    call_in("barn")
  })
}
