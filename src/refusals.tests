// Rule 8: a board refuses a bundle that the hub offers. queue_model.tests mixes refusals with
// hang-ups and limits.
import server/scenarios { checkpoint, close, start, write_bytes_until }
import ./club {
  answer_as, answer_bundles, bundle, call_in, collect, deliver, dialed, limited, neighbor, pick_up,
  post, relayed, roomy, say, status, with_club, with_config, with_hub,
}

with scenarios

test "a bundle that the neighbor refuses is kept" {
  with_club(() => {
    deliver("attic", [post(1)])
    call_in("barn")
    _ = say("barn", "DONE\n")
    expect say("barn", "REFUSED my floppy is full\n") == "DONE\n"
    expect collect("barn") == relayed(1)
  })
}

test "a refused bundle is offered again post by post, and only the post that's refused is kept" {
  with_hub([neighbor("attic"), neighbor("barn", max_bundle_bytes: 400)], () => {
    deliver("attic", [post(1), post(2), post(3)])
    since = checkpoint()
    call_in("barn")
    expect say("barn", "DONE\n") == bundle(1, [relayed(1), relayed(2), relayed(3)])
    expect say("barn", "REFUSED rude\n") == bundle(2, [relayed(1)])
    expect say("barn", "GOT 2\n") == bundle(3, [relayed(2)])
    expect say("barn", "REFUSED rude\n") == bundle(4, [relayed(3)])
    expect say("barn", "GOT 4\n") == "DONE\n"
    expect since.log_lines().filter(line => line.starts_with("kept the post"))
      == ["kept the post in c64 from attic with id 2, which barn refused"]
    expect status().lines() == ["attic: 0 waiting; areas: c64", "barn: 1 waiting; areas: c64"]

    call_in("barn")
    expect say("barn", "DONE\n") == bundle(1, [relayed(2)])
    expect say("barn", "REFUSED rude\n") == "DONE\n"
  })
}

test "a refusal in place of DONE is logged with its board" {
  with_config(roomy(neighbor("barn")), () => {
    since = checkpoint()
    call_in("barn")
    expect say("barn", "REFUSED stuck\n") == ""
    expect since.was_logged("call ended: out of turn, barn refused a bundle")
  })
}

// A board that refuses the bundles that hold certain posts, and perhaps every bundle of several.
data Fussy { refuses: Verdicts, takes_only_singles: Bool }
type Verdicts = List<Bool> where 1 <= it.size <= 7

fn Fussy.takes(self, ids: [Int]) -> Bool {
  not ids.any(id => @refuses[id]) and (ids.size == 1 or not @takes_only_singles)
}

// Returns the bundles that it should be offered, where a bundle has room for two posts.
fn Fussy.offers(self) -> List<List<Int>> {
  var offers = List<List<Int>>()
  for ids in List.filled_by(@refuses.size, id => Int(id)).chunks(2) {
    offers.push(ids)
    if ids.size > 1 and not @takes(ids) { offers.append(ids.map(id => [id])) }
  }

  offers
}

test "whoever calls and whatever is refused, the board gets the rest and loses none" (
  barn: Fussy,
  hub_dials: Bool,
) {
  with_hub([neighbor("attic"), dialed("barn", 2401)], () => {
    ids = List.filled_by(barn.refuses.size, id => Int(id))
    deliver("attic", ids.map(id => post(id)))
    expect pick_up("barn's phone", 2401, "BUSY\n", 6s) == ""
    if hub_dials { answer_as("barn", 2401, 2m + 6s) } else { call_in("barn") }

    var reply = if hub_dials { "WELCOME\n" } else { "DONE\n" }
    for at, offer in barn.offers() {
      expect say("barn", reply) == bundle(at + 1, offer.map(id => relayed(id)))
      reply = if barn.takes(offer) { "GOT {at + 1}\n" } else { "REFUSED no\n" }
    }

    expect say("barn", reply) == "DONE\n"
    if hub_dials { expect say("barn", "DONE\n") == "" }

    // Only a call that left nothing behind has ended the wait.
    kept = ids.filter(id => barn.refuses[id])
    deliver("attic", [post(9)])
    expect (pick_up("barn's phone", 2401, "BUSY\n", 6s) is not none) == kept.is_empty()
    expect collect("barn") == kept.map(id => relayed(id)).join("") + relayed(9)
  })
}

fn refuse_1() -> List<List<Int>> {
  answer_bundles("barn", ids => if ids.has(1) { :refuse } else { :confirm })
}

test "a message that's refused alone counts toward the limit, and goes last until a restart" {
  with_config(roomy(limited(neighbor("barn"), 2)), () => {
    deliver("attic", List.filled_by(5, at => post(at + 1)))
    expect refuse_1() == [[1, 2], [1], [2]]
    if each(false, true) {
      start([])
      expect refuse_1() == [[1, 3], [1], [3]]
    } else {
      expect refuse_1() == [[3, 4]]
      expect refuse_1() == [[5, 1], [5], [1]]
      expect status().contains("barn: 1 waiting;")
    }
  })
}

test "a message that a board keeps refusing doesn't keep the rest from it" {
  with_hub([neighbor("attic"), limited(neighbor("barn"), 1)], () => {
    deliver("attic", [post(1), post(2), post(3)])
    for id in 1..=3 { expect refuse_1() == [[id]] }
    expect collect("barn") == relayed(1)
  })
}

test "a refused message goes to the back at once, even if the call then drops" {
  with_hub([neighbor("attic"), limited(neighbor("barn"), 2)], () => {
    deliver("attic", [post(1), post(2)])
    call_in("barn")
    expect say("barn", "DONE\n") == bundle(1, [relayed(1), relayed(2)])
    expect say("barn", "REFUSED no\n") == bundle(2, [relayed(1)])
    expect say("barn", "REFUSED no\n") == bundle(3, [relayed(2)])
    deliver("attic", [post(3)])
    close("barn")
    expect collect("barn") == relayed(2) + relayed(1)
    expect collect("barn") == relayed(3)
  })
}

test "a board with a limit that refuses one post gets the rest, even if it then hangs up" {
  with_config(roomy(limited(neighbor("barn"), 100)), () => {
    deliver("attic", [post(1), post(2), post(3), post(4)])
    for _ in 0..12 {
      var has_refused = false
      _ = answer_bundles("barn", ids => {
        if has_refused { return :hang_up }
        has_refused = ids.has(2)
        if has_refused { :refuse } else { :confirm }
      })
    }

    expect collect("barn") == relayed(2)
  })
}

test "a limit of 1 gets mail past a board that hangs up straight after each refusal" {
  with_config(roomy(limited(neighbor("barn", routes: ["far"]), 1)), () => {
    deliver("attic", [post(1), post(2), post(3), post(4)])
    for id in 1..=3 {
      call_in("barn")
      expect say("barn", "DONE\n") == bundle(1, [relayed(id)])
      _ = write_bytes_until("barn", "REFUSED no\n", 0s, _ => true)
      close("barn")
    }

    expect answer_bundles("barn", _ => :confirm) == [[4]]
    expect status().contains("barn: 3 waiting;")
  })
}

test "a dial that reaches the limit starts a wait only if a message was refused alone" {
  with_hub([neighbor("attic"), limited(dialed("barn", 2401), 2)], () => {
    deliver("attic", [post(1), post(2), post(3), post(4)])
    answer_as("barn", 2401)
    expect say("barn", "WELCOME\n") == bundle(1, [relayed(1), relayed(2)])
    expect say("barn", "REFUSED no\n") == bundle(2, [relayed(1)])
    expect say("barn", "GOT 2\n") == bundle(3, [relayed(2)])
    is_refused = each(false, true)
    expect say("barn", if is_refused { "REFUSED no\n" } else { "GOT 3\n" }) == "DONE\n"
    expect say("barn", "DONE\n") == ""
    expect (pick_up("barn", 2401, "BUSY\n", 6s) is none) == is_refused
  })
}
