// Rules 11 and 12: a board has a limit on the messages that it gets on one call.
import net
import server/scenarios { checkpoint, close }
import ./club {
  Setup, answer_as, bundle, call_in, collect, deliver, dialed, forwarded, limited, neighbor,
  pick_up, post, private, relayed, restart_with, roomy, say, status, take_mail, with_config,
}

with scenarios

test "a limit cuts the last bundle short, and the rest waits for that board's next call" {
  with_config(roomy(limited(neighbor("barn"), 3)), () => {
    body = "x".repeat(1500)
    deliver("attic", List.filled_by(5, at => post(at + 1, "attic", body)))
    posts = List.filled_by(5, at => post(at + 1, "attic hub", body))
    call_in("barn")
    expect say("barn", "DONE\n") == bundle(1, posts[..2])
    expect say("barn", "GOT 1\n") == bundle(2, posts[2..3])
    expect say("barn", "GOT 2\n") == "DONE\n"
    expect status().contains("barn: 2 waiting;")

    call_in("barn")
    expect say("barn", "DONE\n") == bundle(1, posts[3..])
    expect say("barn", "GOT 1\n") == "DONE\n"
    expect collect("den") == posts.join("")
  })
}

test "private mail counts toward a limit, but not what's too large or what the board sends" {
  with_config(roomy(limited(neighbor("barn"), 2)), () => {
    deliver("attic", [post(1, body: "x".repeat(5000)), post(2), private("barn", "7"), post(3)])
    call_in("barn")
    own = List.filled_by(4, id => post(id).replace("attic", "barn"))
    expect say("barn", bundle(1, own)) == "GOT 1\n"
    expect take_mail("barn", "DONE\n") == relayed(2) + forwarded("barn", "7")
    expect collect("barn") == relayed(3)
    expect status().starts_with("attic: 4 waiting; areas: c64\nbarn: 1 waiting (1 over its size")
  })
}

test "a new limit applies to mail that's waiting, and a dropped call uses none of it" {
  with_config(roomy(neighbor("barn")), () => {
    deliver("attic", [post(1), post(2), post(3)])
    restart_with(roomy(limited(neighbor("barn"), 2)))

    call_in("barn")
    expect say("barn", "DONE\n") == bundle(1, [relayed(1), relayed(2)])
    close("barn")
    expect collect("barn") == relayed(1) + relayed(2)
    expect collect("barn") == relayed(3)
  })
}

test "two boards with limits take turns on one modem, and neither has a wait" {
  config = roomy(limited(dialed("barn", 2401), 2), limited(dialed("den", 2402), 2))
  with_config(Setup { ..config, modems: 1 }, () => {
    phones = [("barn", net.Port(2401)), ("den", net.Port(2402))]
    since = checkpoint()
    deliver("attic", [post(1), post(2), post(3)])
    for mail in [relayed(1) + relayed(2), relayed(3)] {
      for (board, port) in phones {
        answer_as(board, port)
        expect take_mail(board, "WELCOME\n") == mail
        expect say(board, "DONE\n") == ""
      }
    }

    expect pick_up("barn", 2401, "BUSY\n", 20s) is none
    expect since.log_lines().filter_map(line => line.strip_prefix("modem 1: dialing ")).join(" ")
      == "barn den barn den"
    expect not since.was_logged("failed")
  })
}
