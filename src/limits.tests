// Scenes in which a board has a limit on the messages that it gets on one call.
import net
import server/scenarios { checkpoint, close, start, write_bytes_until }
import ./club {
  Setup, answer_as, answer_bundles, bundle, call_in, collect, deliver, dialed, forwarded, limited,
  neighbor, pick_up, post, private, relayed, restart_with, roomy, say, status, take_mail,
  with_config, with_hub,
}

with scenarios

test "a limit cuts the last bundle short, and the rest waits for that board's next call" {
  with_config(roomy(limited(neighbor("barn"), 3)), () => {
    body = "x".repeat(1500)
    deliver("attic", List.filled_by(5, at => post(at + 1, "attic", body)))
    posts = List.filled_by(5, at => post(at + 1, "attic hub", body))
    call_in("barn")
    expect say("barn", "DONE\n") == bundle(1, posts[..2])
    expect say("barn", "GOT 1\n") == bundle(2, posts[2..3])
    expect say("barn", "GOT 2\n") == "DONE\n"
    expect status().contains("barn: 2 waiting;")

    call_in("barn")
    expect say("barn", "DONE\n") == bundle(1, posts[3..])
    expect say("barn", "GOT 1\n") == "DONE\n"
    expect collect("den") == posts.join("")
  })
}

test "private mail counts toward a limit, but not what's too large or what the board sends" {
  with_config(roomy(limited(neighbor("barn"), 2)), () => {
    deliver("attic", [post(1, body: "x".repeat(5000)), post(2), private("barn", "7"), post(3)])
    call_in("barn")
    own = List.filled_by(4, id => post(id).replace("attic", "barn"))
    expect say("barn", bundle(1, own)) == "GOT 1\n"
    expect take_mail("barn", "DONE\n") == relayed(2) + forwarded("barn", "7")
    expect collect("barn") == relayed(3)
    expect status().starts_with("attic: 4 waiting; areas: c64\nbarn: 1 waiting (1 over its size")
  })
}

test "a new limit applies to mail that's waiting, and a dropped call uses none of it" {
  with_config(roomy(neighbor("barn")), () => {
    deliver("attic", [post(1), post(2), post(3)])
    restart_with(roomy(limited(neighbor("barn"), 2)))

    call_in("barn")
    expect say("barn", "DONE\n") == bundle(1, [relayed(1), relayed(2)])
    close("barn")
    expect collect("barn") == relayed(1) + relayed(2)
    expect collect("barn") == relayed(3)
  })
}

test "two boards with limits take turns on one modem, and neither has a wait" {
  config = roomy(limited(dialed("barn", 2401), 2), limited(dialed("den", 2402), 2))
  with_config(Setup { ..config, modems: 1 }, () => {
    phones = [("barn", net.Port(2401)), ("den", net.Port(2402))]
    since = checkpoint()
    deliver("attic", [post(1), post(2), post(3)])
    for mail in [relayed(1) + relayed(2), relayed(3)] {
      for (board, port) in phones {
        answer_as(board, port)
        expect take_mail(board, "WELCOME\n") == mail
        expect say(board, "DONE\n") == ""
      }
    }

    expect pick_up("barn", 2401, "BUSY\n", 20s) is none
    expect since.log_lines().filter_map(line => line.strip_prefix("modem 1: dialing ")).join(" ")
      == "barn den barn den"
    expect not since.was_logged("failed")
  })
}

fn refuse_1() -> List<List<Int>> {
  answer_bundles("barn", ids => if ids.has(1) { :refuse } else { :confirm })
}

test "a message that's refused alone counts toward the limit, and goes last until a restart" {
  with_config(roomy(limited(neighbor("barn"), 2)), () => {
    deliver("attic", List.filled_by(5, at => post(at + 1)))
    expect refuse_1() == [[1, 2], [1], [2]]
    if each(false, true) {
      start([])
      expect refuse_1() == [[1, 3], [1], [3]]
    } else {
      expect refuse_1() == [[3, 4]]
      expect refuse_1() == [[5, 1], [5], [1]]
      expect status().contains("barn: 1 waiting;")
    }
  })
}

test "a message that a board keeps refusing doesn't keep the rest from it" {
  with_hub([neighbor("attic"), limited(neighbor("barn"), 1)], () => {
    deliver("attic", [post(1), post(2), post(3)])
    for id in 1..=3 { expect refuse_1() == [[id]] }
    expect collect("barn") == relayed(1)
  })
}

test "a refused message goes to the back at once, even if the call then drops" {
  with_hub([neighbor("attic"), limited(neighbor("barn"), 2)], () => {
    deliver("attic", [post(1), post(2)])
    call_in("barn")
    expect say("barn", "DONE\n") == bundle(1, [relayed(1), relayed(2)])
    expect say("barn", "REFUSED no\n") == bundle(2, [relayed(1)])
    expect say("barn", "REFUSED no\n") == bundle(3, [relayed(2)])
    deliver("attic", [post(3)])
    close("barn")
    expect collect("barn") == relayed(2) + relayed(1)
    expect collect("barn") == relayed(3)
  })
}

test "a board with a limit gets the rest even if it hangs up after each refusal" {
  with_config(roomy(limited(neighbor("barn"), 100)), () => {
    deliver("attic", [post(1), post(2), post(3), post(4)])
    for _ in 0..12 {
      var has_refused = false
      _ = answer_bundles("barn", ids => {
        if has_refused { return :hang_up }
        has_refused = ids.has(2)
        if has_refused { :refuse } else { :confirm }
      })
    }

    expect collect("barn") == relayed(2)
  })
}

test "a limit of 1 gets mail past a board that hangs up straight after each refusal" {
  with_config(roomy(limited(neighbor("barn", routes: ["far"]), 1)), () => {
    deliver("attic", [post(1), post(2), post(3), post(4)])
    for id in 1..=3 {
      call_in("barn")
      expect say("barn", "DONE\n") == bundle(1, [relayed(id)])
      _ = write_bytes_until("barn", "REFUSED no\n", 0s, _ => true)
      close("barn")
    }

    expect answer_bundles("barn", _ => :confirm) == [[4]]
    expect status().contains("barn: 3 waiting;")
  })
}

test "a dial that reaches the limit starts a wait only if a message was refused alone" {
  with_hub([neighbor("attic"), limited(dialed("barn", 2401), 2)], () => {
    deliver("attic", [post(1), post(2), post(3), post(4)])
    answer_as("barn", 2401)
    expect say("barn", "WELCOME\n") == bundle(1, [relayed(1), relayed(2)])
    expect say("barn", "REFUSED no\n") == bundle(2, [relayed(1)])
    expect say("barn", "GOT 2\n") == bundle(3, [relayed(2)])
    is_refused = each(false, true)
    expect say("barn", if is_refused { "REFUSED no\n" } else { "GOT 3\n" }) == "DONE\n"
    expect say("barn", "DONE\n") == ""
    expect (pick_up("barn", 2401, "BUSY\n", 6s) is none) == is_refused
  })
}
