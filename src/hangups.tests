// Rule 8: a board hangs up at a bundle.
import server/scenarios { close, kill, set_disk_fault, start, wait }
import ./club {
  answer_as, answer_bundles, bundle, call_in, deliver, dialed, forwarded, neighbor, post, private,
  relayed, roomy, say, status, with_config,
}

with scenarios

fn crash_at_2() -> List<List<Int>> {
  answer_bundles("barn", ids => if ids.has(2) { :hang_up } else { :confirm })
}

test "a post that crashes a board is offered alone, and then goes behind the rest" {
  with_config(roomy(neighbor("barn")), () => {
    deliver("attic", [post(1), post(2), post(3), post(4)])
    for _ in 0..2 { expect crash_at_2() == [[1, 2, 3, 4]] }
    expect crash_at_2() == [[1], [2]]

    deliver("attic", [post(5), post(6)])
    expect crash_at_2() == [[3], [4], [2]]
    expect crash_at_2() == [[5, 6], [2]]
    expect status().contains("barn: 1 waiting;")

    expect answer_bundles("barn", _ => :confirm) == [[2]]
    expect status().contains("barn: 0 waiting;")
    expect answer_bundles("den", _ => :confirm) == [[1, 2, 3, 4, 5, 6]]
  })
}

test "what's left of a dropped bundle goes alone, and newer mail and other boards' mail don't" {
  with_config(roomy(neighbor("barn", routes: ["far"])), () => {
    deliver("attic", [post(1), private("far", "2"), post(3)])
    for _ in 0..2 { expect crash_at_2() == [[1, 2, 3]] }
    deliver("attic", [post(4), post(5)])

    call_in("barn")
    expect say("barn", bundle(1, [post(1)])) == "GOT 1\n"
    expect say("barn", "DONE\n") == bundle(1, [forwarded("far", "2")])
    expect say("barn", "GOT 1\n") == bundle(2, [relayed(3)])
    expect say("barn", "GOT 2\n") == bundle(3, [relayed(4), relayed(5)])
    expect say("barn", "GOT 3\n") == "DONE\n"
    expect answer_bundles("den", _ => :confirm) == [[1, 3, 4, 5]]
  })
}

test "a call counts however it ends without an answer, but not if the answer can't be saved" {
  ending = each("noise", "wrong number", "silence", "full disk")
  with_config(roomy(neighbor("barn")), () => {
    deliver("attic", [private("barn", "1"), post(2)])
    for _ in 0..2 {
      call_in("barn")
      _ = say("barn", "DONE\n")
      match ending {
        "noise" => expect say("barn", "+++\n") == ""
        "wrong number" => expect say("barn", "GOT 2\n") == ""
        "silence" => wait(301s)
        else => {
          set_disk_fault(:full)
          expect say("barn", "GOT 1\n") == ""
          set_disk_fault(:ok)
          wait(5s)
        }
      }
    }

    offers = answer_bundles("barn", _ => :confirm)
    expect offers == if ending == "full disk" { [[1, 2]] } else { [[1], [2]] }
  })
}

test "dials count too, and a post goes behind the mail that arrived during its last call" {
  with_config(roomy(dialed("barn", 2401)), () => {
    deliver("attic", [post(2)])
    for id in 3..=5 {
      answer_as("barn", 2401, 5m)
      expect say("barn", "WELCOME\n").contains(relayed(2))
      if id == 5 { deliver("attic", [post(id)]) }
      close("barn")
    }

    deliver("attic", [post(6)])
    expect answer_bundles("barn", _ => :confirm) == [[5], [2], [6]]
  })
}

test "a restart forgets the dropped calls" {
  with_config(roomy(neighbor("barn")), () => {
    deliver("attic", [post(2), post(3)])
    for _ in 0..3 { _ = crash_at_2() }
    kill()
    start([])
    expect crash_at_2() == [[2, 3]]
  })
}
