// Rules 5 and 6: whom the hub dials, and when. Scenes begin just after 09:00 UTC.
import net
import time
import server/scenarios { checkpoint, close, listen_at, wait }
import ./club {
  answer_as, bundle, call_in, collect, deliver, dialed, neighbor, pick_up, post, relayed, say,
  take_mail, with_hub,
}

with scenarios

test "the hub dials when there's mail, and takes the neighbor's in the same call" {
  with_hub([neighbor("attic"), dialed("barn", 2401)], () => {
    expect pick_up("barn", 2401, "BUSY\n", 20s) is none
    deliver("attic", [post(1)])
    answer_as("barn", 2401)
    expect take_mail("barn", "WELCOME\n") == relayed(1)
    expect say("barn", bundle(1, [post(2).replace("attic", "barn")])) == "GOT 1\n"
    expect say("barn", "DONE\n") == ""
    expect collect("attic") == relayed(2).replace("attic", "barn")
  })
}

test "the hub dials only during the agreed hours, but answers at any time" {
  with_hub([neighbor("attic"), dialed("barn", 2401, "09:03-09:04")], () => {
    deliver("attic", [post(1)])
    expect pick_up("barn", 2401, "BUSY\n", 5m) == ""
    expect time.time_of_day(Moment.from_ms(checkpoint().at)).minute == 3
    expect pick_up("barn", 2401, "BUSY\n", 5m) is none
    expect collect("barn") == relayed(1)
  })
}

test "a board that has called in isn't dialed, and one that's being dialed can't call in" {
  with_hub([neighbor("attic"), dialed("barn", 2401)], () => {
    call_in("barn")
    deliver("attic", [post(1)])
    expect pick_up("barn's phone", 2401, "BUSY\n", 20s) is none

    close("barn")
    answer_as("barn", 2401)
    expect say("second", "") == "CONNECT hub\n"
    expect say("second", "HELLO barn barn-word\n") == "BUSY\n"
    expect take_mail("barn", "WELCOME\n") == relayed(1)
  })
}

test "two modems make two calls at once, and a third neighbor waits its turn" {
  with_hub(
    [neighbor("attic"), dialed("barn", 2401), dialed("cellar", 2402), dialed("den", 2403)],
    () => {
      for (board, port) in [("barn", 2401), ("cellar", 2402), ("den", 2403)] {
        listen_at(board, net.Port(port))
      }

      since = checkpoint()
      deliver("attic", [post(1)])
      wait(11s)
      expect say("barn", "CONNECT barn\n") == "HELLO hub barn-word\n"
      expect say("cellar", "CONNECT cellar\n") == "HELLO hub cellar-word\n"
      expect say("caller", "") == "BUSY\n" and not since.was_logged("dialing den")

      close("barn")
      wait(6s)
      expect say("den", "CONNECT den\n") == "HELLO hub den-word\n"
    },
  )
}

test "a board isn't dialed late if its hours end while it waits for a modem" {
  with_hub([neighbor("attic"), neighbor("cellar"), dialed("barn", 2401, "09:00-09:01")], () => {
    call_in("cellar")
    call_in("attic")
    expect say("attic", bundle(1, [post(1)])) == "GOT 1\n"
    expect pick_up("barn", 2401, "BUSY\n", 61s) is none
    close("attic")
    expect pick_up("barn", 2401, "BUSY\n", 1m) is none
  })
}
