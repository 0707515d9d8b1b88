// Rules 9 and 10: private mail is routed, returned or held.
import server/scenarios { kill, listen_at, start }
import ./club {
  add_default_route, answer_as, as_return, backlog, bundle, call_in, collect, config_of, deliver,
  dialed, forwarded, neighbor, post, private, relayed, restart_with, returned, routed_club, say,
  take_mail, with_config,
}

with scenarios

test "a private message waits for its next hop alone, whatever the subscriptions" {
  with_config(routed_club(), () => {
    for _ in 0..2 {
      deliver("attic", [post(1), private("barn", "1"), private("far", "1")])
    }

    expect backlog() == "attic: 0 waiting; barn: 3 waiting; den: 1 waiting"

    call_in("barn")
    expect say("barn", bundle(1, [`{"type":"unsubscribe","area":"c64"}` + "\n"])) == "GOT 1\n"
    expect take_mail("barn", "DONE\n") == forwarded("barn", "1") + forwarded("far", "1")
    expect collect("den") == relayed(1)
  })
}

test "private mail goes among the posts in order of arrival, and isn't taken for one" {
  with_config(add_default_route(routed_club(), "barn"), () => {
    deliver("attic", [post(1), private("c64", "1"), post(2), private("c64", "3"), post(3)])
    expect collect("barn")
      == relayed(1) + forwarded("c64", "1") + relayed(2) + forwarded("c64", "3") + relayed(3)
  })
}

test "a private message over its next hop's limit waits, and later mail goes past it" {
  with_config(routed_club(), () => {
    deliver("attic", [private("far", "1").replace("Disk", "x".repeat(200)), private("far", "2")])
    expect collect("barn") == forwarded("far", "2")
    size = forwarded("far", "1").size - "Disk".size + 200
    expect backlog().contains("barn: 1 waiting (1 over its size limit, up to {size} bytes)")
  })
}

test "a message with no route is returned on the same call, and only once" {
  with_config(routed_club(), () => {
    call_in("attic")
    expect say("attic", bundle(1, [private("moon", "7")])) == "GOT 1\n"
    expect take_mail("attic", "DONE\n")
      == `{"type":"private","to":"attic","origin":"hub","id":"moon 7","seen_by":["hub"],"recipient":"Bob","author":"Ann","subject":"Disk","body":"Still for sale?","returned":"no route"}`
        + "\n"

    kill()
    start([])
    deliver("attic", [private("moon", "7")])
    expect backlog() == "attic: 0 waiting; barn: 0 waiting; den: 0 waiting"
  })
}

test "a message that would loop is returned, and a return that would is held" {
  with_config(add_default_route(routed_club(), "barn"), () => {
    deliver("attic", [private("moon", "1")])
    call_in("barn")
    expect say("barn", bundle(1, [private("moon", "2", origin: "far")])) == "GOT 1\n"
    expect take_mail("barn", "DONE\n") == forwarded("moon", "1") + returned("far", "moon 2", "loop")

    deliver("barn", [as_return(private("moon", "3", origin: "far"), "no route")])
    expect backlog()
      == "attic: 0 waiting; barn: 0 waiting; den: 0 waiting; no route to moon: 1 held"
  })
}

test "a message to the hub or to its own sender is returned, even with a default route" {
  with_config(add_default_route(routed_club(), "barn"), () => {
    call_in("attic")
    expect say("attic", bundle(1, [private("hub", "1"), private("attic", "1")])) == "GOT 1\n"
    expect take_mail("attic", "DONE\n")
      == returned("attic", "hub 1", "no route") + returned("attic", "attic 1", "loop")
  })
}

test "another hub's return is passed on, and the hub's own is held if it has no route" {
  with_config(routed_club(), () => {
    deliver("attic", [as_return(private("far", "1"), "loop"), private("moon", "1", origin: "mars")])
    expect collect("barn") == as_return(forwarded("far", "1"), "loop")
    expect backlog().ends_with("den: 0 waiting; no route to mars: 1 held")
  })
}

test "a message isn't lost to a board that has used the key of its return" {
  with_config(routed_club(), () => {
    deliver("den", [private("attic", "moon 7", origin: "hub")])
    expect collect("attic") == private("attic", "moon 7", "hub den", "hub")
    deliver("attic", [private("moon", "7")])
    expect backlog().ends_with("den: 0 waiting; no route to moon: 1 held")
  })
}

test "a start routes private mail again, unless it's waiting for its own board" {
  with_config(routed_club(), () => {
    deliver("attic", [private("far", "1"), private("barn", "1")])
    restart_with(config_of([neighbor("attic"), neighbor("den")]))
    expect backlog()
      == "attic: 0 waiting; den: 0 waiting; "
        + "barn: 1 waiting, but it isn't in the config; no route to far: 1 held"

    listen_at("den", 2401)
    restart_with(add_default_route(config_of([neighbor("attic"), dialed("den", 2401)]), "den"))
    answer_as("den", 2401)
    expect take_mail("den", "WELCOME\n") == forwarded("far", "1")

    restart_with(routed_club())
    expect collect("barn") == forwarded("barn", "1")
  })
}

test "mail that's routed again keeps its place, and is held if its new hop has seen it" {
  with_config(routed_club(), () => {
    deliver("attic", [post(1), private("far", "1"), private("far", "2", "den"), post(2)])
    restart_with(config_of([neighbor("attic"), neighbor("den", routes: ["far"])]))
    expect collect("den") == relayed(1) + forwarded("far", "1") + relayed(2)
    expect collect("attic") == "" and backlog().ends_with("no route to far: 1 held")

    restart_with(routed_club())
    expect collect("barn") == relayed(1) + private("far", "2", "den attic hub") + relayed(2)
  })
}
