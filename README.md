# Bulletin board mail hub

This program passes mail among a club's dial-up bulletin boards. A board calls the hub and hands over what its users have written. The hub stores each message, works out which boards should get it, and delivers it when they call in or when it dials them. It keeps a message until the board has confirmed it, and it keeps mail from going round in circles.

The hub has a few modems, so it can be on several calls at once. They're simulated: a call is a TCP connection, and a phone number is HOST:PORT.

## Try it

Build the hub and start it, from the top of this project. It keeps its mail in the folder `data`, and runs until you press Ctrl-C.

    stet build
    tmp/main run --config demo/hub.json --spool data

The demo has two boards, attic and barn. In a second bash shell, in the same folder, define a function that plays a board, and call in as attic with one message for the area c64:

    $ call() { exec 3<>/dev/tcp/127.0.0.1/2400; printf '%s\n' "$@" >&3; cat <&3; exec 3>&-; }
    $ call 'HELLO attic sprite' 'BUNDLE 1' '{"type":"public","area":"c64","origin":"attic","id":"1","seen_by":[],"body":"Hello!"}' END DONE
    CONNECT hub
    WELCOME
    GOT 1
    DONE

Barn subscribes to c64, so the message is now waiting for it:

    $ tmp/main status --config demo/hub.json --spool data
    attic: 0 waiting; areas: c64
    barn: 1 waiting; areas: amiga c64

Call in as barn, and confirm the message:

    $ call 'HELLO barn raster' DONE 'GOT 1'
    CONNECT hub
    WELCOME
    BUNDLE 1
    {"type":"public","area":"c64","origin":"attic","id":"1","seen_by":["attic","hub"],"author":"","subject":"","body":"Hello!"}
    END
    DONE

Meanwhile the hub has logged this to standard error, in the first shell:

    journal: mail wasn't in data, so a new empty one was created there
    waiting for calls on 127.0.0.1:2400
    modem 1: answered attic
    took bundle 1 from attic, messages: 1
    modem 1: finished with attic
    modem 1: answered barn
    gave bundle 1 to barn, messages: 1
    modem 1: finished with barn

Between 23:30 and 02:00 UTC, the log may also show the hub dialing barn and getting no answer. To run the example again, stop the hub and remove `data`, or the hub will know the message already.

## Terms

- A **neighbor** is a board that's in the hub's config, and so can call it or be dialed. It may be another hub.
- A **post** is a public message in a discussion **area**. It goes to the neighbors that subscribe to that area. A **private message** is written to one board.
- A **bundle** is a group of messages that's sent, and then confirmed or refused, as a whole.
- A neighbor's **queue** is the mail that's waiting for it.
- A board's **wait** is the time for which the hub leaves it alone after a failed dial.
- The **spool** is the folder in which the hub saves the queues, the subscriptions, the id of every message that it has had, and each board's wait.
- A message's **origin** is the board where it was written, which also chose its id.
- Its **seen-by list** names the boards that have already had it. When a message arrives, the hub adds its origin, the neighbor that sent it and the hub itself. The hub never queues a message for a board on that list.
- A **later copy** is a message with the same origin, id and area (or, for private mail, the same `to`) as one that the hub has had before. The hub confirms it, but doesn't pass it on.
- A private message's **next hop** is the one neighbor that the hub hands it to, on the way to its board.
- A private message is **held** when it has no usable next hop and isn't returned to its writer. It's in nobody's queue until the config gives it a route.
- A message is **too large** for a board when it's over that board's `max_bundle_bytes`. It stays in the queue until that limit is raised, and later mail goes past it.

`status` shows the last two differently. It works whether or not the hub is running.

    barn: 2 waiting (1 over its size limit, up to 518 bytes); areas: c64
    no route to far: 2 held

## The config

The hub reads its config when it starts. demo/hub.json is an example.

| Field | Meaning |
|-|-|
| `name`, `listen` | The hub's name, and its own phone number |
| `modems` | Calls at once, in and out together. 2 by default |
| `max_bundle_bytes` | The largest bundle that the hub takes. 16 MiB by default |
| `silence_seconds` | How long a call is kept open while the board neither sends nor reads. 300 by default |
| `default_route` | The neighbor that's given private mail for any board that has no other route |
| `neighbors[].name`, `password` | The password is used whichever side calls. It's sent in the clear, so keep to a network that you trust |
| `neighbors[].max_bundle_bytes` | The largest bundle that it takes, counting the message lines and their newlines |
| `neighbors[].max_messages_per_call` | The most different messages that it's offered on one call, as a whole number of at least 1. Without it there's no limit |
| `neighbors[].baud` | Its speed, as a whole number of at least 1. From when the hub starts to send it a bundle until it answers, silence only begins to count after bytes × 10 ÷ `baud` seconds |
| `neighbors[].areas` | Its subscriptions, until it asks to change them |
| `neighbors[].routes` | The boards that are reached through it. None may be the hub, a neighbor or in another neighbor's `routes` |
| `neighbors[].phone`, `hours` | Where and when (UTC) it may be dialed. Without hours, it only calls in |

Set `baud` for a board that could take longer than `silence_seconds` to read a bundle. TCP buffers 128 KB or more, and the hub can't see a board reading that, so it would hang up before the board's confirmation on every call. With the default of 300 seconds, that happens to a 2400-baud board whose bundles are over about 70 KB.

Set `max_messages_per_call` to spread a board's backlog over several calls. Whichever side dials, the board is offered that many messages from the front of its queue, and then the hub's turn ends. A message that it refuses alone counts once, and goes to the back of its queue. One that's too large doesn't count, and nor does what the board sends. Reaching the limit starts no wait: the board is dialed for the rest in its usual turn, or may call in. A changed limit applies from the next start, also to mail that's already waiting.

If you take away an area in which a board has posts waiting, `run` changes nothing and exits with 2. It lists each such board and area with its number of posts. If you do mean to cancel them, start once with `run --cancel-mail`. Every area that's taken away is logged, with the number of posts that were cancelled. Private mail is never cancelled, by this or by unsubscribing.

Spools from earlier builds open as they are, but an earlier build may refuse a spool once this one has run on it. Copy it first if you may want to go back.

## A call

Everything that's said on a call is a line of UTF-8. The protocol is the same whichever side dials.

1. The answerer says `CONNECT its-name`, or `BUSY`.
2. The caller says `HELLO its-name password`, and hears `WELCOME`, `BUSY` or `REFUSED why`.
3. The caller sends each bundle as `BUNDLE n`, a line for each message, and `END`. It hears `GOT n` once the bundle is safely stored, or `REFUSED why`. After its last bundle it says `DONE`.
4. The answerer sends its own bundles in the same way, and both hang up after its `DONE`.

If a board refuses a bundle of several messages, the hub at once offers each of them in a bundle of its own, and then goes on with the later bundles. The numbers keep counting up. A message that's refused alone waits for a later call. The log says who refused and names that message, but never gives a board's reason, which could quote a password or private mail.

Once two calls have ended with a message in a bundle that its board neither confirmed nor refused, that board is offered it in a bundle of its own. At the third such call, and each later one, it goes to the back of that board's queue. A restart forgets those calls, and puts every queue back in order of arrival.

A message is one of these, or a private message. `author`, `subject` and `body` are optional. Names of boards and areas are lower-case letters, digits and `. - _ : /`.

    {"type":"public","area":"c64","origin":"attic","id":"1","seen_by":["attic"],"author":"Ann","subject":"SID","body":"Hello!"}
    {"type":"subscribe","area":"amiga"}
    {"type":"unsubscribe","area":"amiga"}

The hub remembers every id forever. **So a board that's restored from a backup needs new ids, and so does a writer who resends a returned message,** or their mail is taken for later copies. The log counts a bundle's later copies, as in `took bundle 1 from attic, messages: 2, already known: 2`.

## Private mail

In a private message, `to` is a board's name, and the last four fields are optional.

    {"type":"private","to":"barn","origin":"attic","id":"7","seen_by":[],"recipient":"Bob","author":"Ann","subject":"Disk","body":"Still for sale?"}

Its next hop is the neighbor named `to`, or else the one whose `routes` has `to`, or else the default route. It isn't encrypted, so each hub on the way can read it in its spool.

A new message can't go on if it has no next hop (`no route`), or if its next hop has already seen it (`loop`). The hub still says `GOT`, and sends a **return** to its origin. Had the message above been to moon, attic would get this:

    {"type":"private","to":"attic","origin":"hub","id":"moon 7","seen_by":["hub"],"recipient":"Bob","author":"Ann","subject":"Disk","body":"Still for sale?","returned":"no route"}

A message that comes back to the hub is returned as a `loop` too. It has come back if a later copy arrives after a next hop has confirmed the first, and that copy's next hop is in its seen-by list and isn't its `to` board. No message is returned twice, and a return is never returned.

A return that can't go on is held. Every start routes the waiting and held private mail again, and holds what can't go on, so you can correct a typo in the config and restart. A message that's waiting for its own `to` board stays there. `status` says `no route` of all held mail, even if it's held for a loop.

NOTES.md has the finer rules.

## Limits

- **Neighbors are trusted.** One that uses another board's origin and id first replaces that board's message. One can also cancel a waiting post for any board, by listing it in a later copy's seen-by list.
- **No area can be closed.** Any neighbor may subscribe to any area, and the log doesn't say so.
- **Whoever answers a board's number with its name** gets its password and its mail, so keep each `phone` current.
- **Strangers can hold every modem** by redialing, so that nobody gets in or is dialed. A neighbor keeps its modem for as long as it sends a byte now and then.
- **A misspelled neighbor misses posts for good,** namely those that arrive before its name is corrected.
- **With a default route, a typo in `routes`** sends that board's private mail to the default neighbor, and correcting it doesn't bring the mail back.
- **A board that moves behind a neighbor leaves its waiting mail behind.** Only `status` shows it.
- **A message grows by some tens of bytes at the hub,** so one that's near a board's size limit can become too large for it, even where all the limits are equal. Its writer isn't told, and only `status` shows it.
- **A board that keeps refusing one message** has a wait after each dial that reaches that message, even if it took the others.
- **A spool that's cut short,** as by an unfinished copy, can open with less mail. `run` only logs the bytes that it removes, and `status` gives no warning.
- **A full disk can't be emptied by delivering mail,** since each confirmation has to be saved. A hub that has stopped can't start until there's room.
- **A board that hangs up straight after each `REFUSED` can be kept from its other mail.** Give it a `max_messages_per_call` of 1, or mend the board so that it stays on the line. A larger limit may not help: with a limit of 100 and four posts waiting, such a board that refused three of them never got the fourth.
- **One private message that's sent through several hubs of a ring can vanish,** if the ring has three or more default routes. Each copy reaches a hub that has already had one, and is dropped there with no return.
- **Waiting mail is kept in memory as well as on disk.** A backlog of 500,000 short messages for 21 boards took 2.3 GB at its peak, and 5 seconds to restart.

## What's proved and what's tested

A rule that's proved has been checked by Stet's prover for every input. One that's only tested has been tried on examples, on generated cases or with simulated faults. The numbers are those of the rules in NOTES.md.

The proofs only go so far. Each is about one run of one hub, and takes on trust Stet's libraries for JSON, sockets, tasks and the spool's files. They believe the origin, id and seen-by list that a neighbor gives. And they allow any call to fail, so it's only tested that the hub sees a good call through.

### Proved

**Posts go to the right boards (1, 2).** A new post is queued for exactly the subscribed neighbors that haven't seen it, and a later copy is queued for nobody. A request to subscribe or unsubscribe changes only its sender's subscription.

**Mail is stored before it's confirmed (3).** The hub says `GOT` only after the whole bundle has been written to the spool. If that write fails, the queues stay as they were. Mail is queued with nothing changed but its seen-by list.

**A waiting post isn't lost (3, 7).** It leaves a board's queue only when the board confirms it, unsubscribes from its area, has that area taken out of its config, or is shown by a later copy to have seen it. A bundle counts as confirmed only if all of it was sent and the board then said `GOT` with its number. An edit of the config cancels no post without `--cancel-mail`, and a hub that can't listen cancels none at all.

**Private mail goes to one board (9).** A private message waits for one board at most, and never for one that has seen it. That board is its next hop, unless it was already waiting for its own `to` board when the config changed. It's held only while it can't go on, and it's never queued again once it has been delivered or returned.

**Private mail is kept or returned (10).** A new private message is either kept or replaced by its one return. What's kept stays in the hub until the board that it's waiting for confirms it, whatever is done to the config. Messages are returned in just the cases that are given above, unless a neighbor has already used the return's id.

**A board is offered its mail within its limits (4, 11, 12).** No bundle is over its size limit, and no call offers it more different messages than its `max_messages_per_call`. Up to that number it's offered its whole queue from the front, apart from what's too large. The queue is in order of arrival until a message is sent to the back, and such a move loses nothing. Handing one board its mail changes no other board's queue.

**A refusal loses nothing (8).** When a board refuses a bundle of several messages, each is offered again alone, for as long as the call lasts. One that's refused alone is kept, and isn't offered again on that call.

**Calls don't collide (5).** The hub never has more calls than modems, or one neighbor on two modems. It exchanges mail with a caller only after the right password, and with a board that it has dialed only after that board has answered with its name.

**Boards are dialed at the agreed times (6).** A board is dialed only after a check has found that it's within its hours, its wait is over and there's mail for it. A failed dial starts a wait of 1 to 30 minutes. A start takes up the wait that it finds in the spool, unless the board's phone has changed.

### Only tested

- Mail, routes, subscriptions, waits and the memory of ids survive restarts, power cuts and a failing disk, and earlier builds' spools open. It's proved what a saved change does once it's read back, but not that it reads back.
- A board that refuses or hangs up on one message gets the rest (8). That includes sending the message alone after two dropped calls and to the back after three, and the order of the queue after a move.
- One board's limit doesn't keep the others from their calls (12), and reaching it starts no wait.
- Private mail crosses several hubs, and comes back in place of circling them (9).
- The log has no password, subject or body (13), and the spool has no password. A message's id and a bundle's number are logged as the board gave them.
- A good password or bundle is accepted, and a malformed bundle is refused.
- A board that's due does get dialed, in its turn. A wait that has ended stays ended after a restart, and refusals and stops count as failed dials when NOTES.md says so.
- The time limits work, including the time that `baud` gives, and a call's connection closes when its modem is freed.
- The config is read correctly, and the log, `status` and the exit codes report what they should.
- Changes in bulk stay quick when much mail is waiting.

Two things are checked as the hub runs: a caller is admitted only on a modem that's being answered, and only a modem that exists is freed. A bug there would stop the hub.

## Changing the code

`stet prove --thorough` checks the proofs, and `stet test --thorough --scripts` runs the tests. These are the main modules in src/, from the outside in.

| Module | Its job |
|-|-|
| calls | It answers and dials, with a task for each call. |
| exchange | It takes a neighbor's bundles, and hands over the hub's. |
| post_office | It gives the calls the spool's mail, in the order that this run's refusals and dropped calls have left it. |
| spool | It saves each change before applying it. spool_rules.stet says exactly what each change does. |
| mailroom | It decides who each message waits for. Its claims' terms are in mailroom_rules.stet. |

Each .tests file is named for the module or the rule that it tests, and club.tests has the helpers that they share. The scripts in test/ run the built hub on the largest inputs, and share test/club.py.
