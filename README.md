# Bulletin board mail hub

Relays discussion messages and private mail among dial-up boards. It answers calls and dials out at the same time, over a few simulated modems: a call is a TCP connection, and a phone number is HOST:PORT.

## Running it

    stet build
    tmp/main run --config demo/hub.json --spool data

It logs to standard error, and Ctrl-C stops it. In another bash shell, call in as attic with a message, see that it's waiting, and collect it as barn:

    call() { exec 3<>/dev/tcp/127.0.0.1/2400; printf '%s\n' "$@" >&3; cat <&3; exec 3>&-; }
    call 'HELLO attic sprite' 'BUNDLE 1' \
      '{"type":"public","area":"c64","origin":"attic","id":"1","seen_by":[],"body":"Hello!"}' END DONE
    tmp/main status --config demo/hub.json --spool data
    call 'HELLO barn raster' DONE 'GOT 1'

## The config

It's read at startup. demo/hub.json is an example.

| Field | Meaning |
|-|-|
| `name`, `listen` | The hub's name, and its own phone number |
| `modems` | Calls at once, in and out together. 2 by default |
| `max_bundle_bytes` | The largest bundle that the hub takes. 16 MiB by default |
| `silence_seconds` | How long a call is kept open while the board neither sends nor reads. 300 by default |
| `default_route` | The neighbor that's given private mail for any board that has no other route |
| `neighbors[].name`, `password` | The password is used whichever side calls. It's sent in the clear, so keep to a network that you trust |
| `neighbors[].max_bundle_bytes` | The largest bundle that it takes, counting the message lines and their newlines |
| `neighbors[].max_messages_per_call` | The most different messages that it's offered on one call, as a whole number of at least 1. Without it there's no limit |
| `neighbors[].baud` | Its speed, as a whole number of at least 1. From when the hub starts to send it a bundle until it answers, silence only begins to count after bytes × 10 ÷ `baud` seconds |
| `neighbors[].areas` | Its subscriptions, until it asks to change them |
| `neighbors[].routes` | The boards that are reached through it. None may be the hub, a neighbor or in another neighbor's `routes` |
| `neighbors[].phone`, `hours` | Where and when (UTC) it may be dialed. Without hours, it only calls in |

Set `baud` for a board that could take longer than `silence_seconds` to read a bundle. TCP buffers 128 KB or more, and the hub can't see a board reading that, so it would hang up before the `GOT` on every call. With the default limit, that's a 2400-baud board whose bundles are over about 70 KB.

Set `max_messages_per_call` to spread a board's backlog over several calls. Whichever side dials, it's offered the posts and private messages at the front of its queue, up to that number, and then hears `DONE`. One that it refuses alone counts once, and goes to the back of its queue. One that's held for its size doesn't count, and nor does what the board sends. Reaching the limit starts no wait: the board is dialed for the rest in its usual turn, or may call in. A changed limit applies from the next start, also to mail that's already waiting.

If you take away an area in which a board has mail waiting, `run` exits with 2, and lists each such board and area with its number of posts. If that's what you meant, start once with `run --cancel-mail`. Every area that's taken away is logged, with the number of posts that were cancelled.

The spool also holds each board's wait after a failed dial. Spools from earlier builds open as they are, but those builds can't read a spool once this one has run on it. Copy it first if you may want to go back.

## A call

Everything is a line of UTF-8. The protocol is the same in both directions, so a neighbor can be another hub.

1. The answerer says `CONNECT its-name`, or `BUSY`.
2. The caller says `HELLO its-name password`, and hears `WELCOME`, `BUSY` or `REFUSED why`.
3. The caller sends each bundle as `BUNDLE n`, a line for each message, and `END`. It hears `GOT n` once the bundle is safely stored, or `REFUSED why`. After its last bundle it says `DONE`.
4. The answerer sends its own bundles in the same way, and both hang up after its `DONE`.

If a board refuses a bundle of several messages, the hub at once offers each of them in a bundle of its own, and then goes on with the later bundles. The numbers keep counting up. A message that's refused alone waits for a later call. The log says who refused and names that message, but never gives a board's reason, which could quote a password or private mail.

Once two calls have ended with a message in a bundle that its board neither confirmed nor refused, that board is offered it in a bundle of its own. At the third such call, and each later one, it goes to the back of that board's queue. A restart forgets those calls, and puts every queue back in order of arrival.

A message is one of these, or a private message. `author`, `subject` and `body` are optional. Names of boards and areas are lower-case letters, digits and `. - _ : /`.

    {"type":"public","area":"c64","origin":"attic","id":"1","seen_by":["attic"],"author":"Ann","subject":"SID","body":"Hello!"}
    {"type":"subscribe","area":"amiga"}
    {"type":"unsubscribe","area":"amiga"}

The hub remembers every id, and passes on only the first message with the same area or `to`, origin and id. **So a board that's restored from a backup needs new ids, and so does a writer who resends a returned message.** The log counts a bundle's later copies, as in `took bundle 1 from attic, messages: 2, already known: 2`.

## Private mail

`to` is a board's name, and the last four fields are optional.

    {"type":"private","to":"barn","origin":"attic","id":"7","seen_by":[],"recipient":"Bob","author":"Ann","subject":"Disk","body":"Still for sale?"}

It waits for its next hop alone: the neighbor named `to`, or else the one whose `routes` has `to`, or else the default route. It's not encrypted, so each hub on the way can read it in its spool.

A new message can't go on if it has no next hop (`no route`), or if its next hop has already seen it (`loop`). The hub still says `GOT`, and sends a return to its origin. Had the message above been to moon, attic would get:

    {"type":"private","to":"attic","origin":"hub","id":"moon 7","seen_by":["hub"],"recipient":"Bob","author":"Ann","subject":"Disk","body":"Still for sale?","returned":"no route"}

A message that comes back is returned as a `loop` too. That's a later copy that arrives after a next hop has confirmed the first, and whose next hop has seen it and isn't its `to` board. No message is returned twice, and a return never is.

A return that can't go on is held. Every start routes the waiting and held private mail again, and holds what can't go on, so you can correct a typo in the config and restart. A message that's waiting for its own `to` board stays there. `status` ends with a line such as `no route to far: 2 held` for each board with held mail, including mail that's held for a loop.

NOTES.md has the finer rules.

## Limits

- **Neighbors are trusted.** One that uses another board's origin and id first replaces that board's message. One can also cancel a waiting post for any board, by listing it in a second copy's seen-by list.
- **No area can be closed.** Any neighbor may subscribe to any area, and the log doesn't say so.
- **Whoever answers a board's number with its name** gets its password and its mail, so keep each `phone` current.
- **Strangers can hold every modem** by redialing, so that nobody gets in or is dialed. A neighbor keeps its modem for as long as it sends a byte now and then.
- **A misspelled neighbor misses posts for good,** namely those that arrive before its name is corrected.
- **With a default route, a typo in `routes`** sends that board's private mail to the default neighbor, and correcting it doesn't bring the mail back.
- **A board that moves behind a neighbor leaves its waiting mail behind.** Only `status` shows it.
- **A message grows by some tens of bytes at the hub,** so one that's near a board's size limit can be held. Its writer isn't told, and only `status` shows it.
- **A board that keeps refusing one message** has a wait after each dial that reaches that message, even if it took the others.
- **A spool that's cut short,** as by an unfinished copy, can open with less mail. `run` only logs the bytes that it removes, and `status` gives no warning.
- **A full disk can't be emptied by delivering mail,** since each confirmation has to be saved. A hub that has stopped can't start until there's room.
- **A board that hangs up straight after each `REFUSED` can be kept from its other mail.** Give it a `max_messages_per_call` of 1, or mend the board so that it stays on the line. A larger limit isn't enough.
- **One private message that's sent through several hubs of a ring can vanish,** if the ring has three or more default routes. Each copy reaches a hub that has already had one, and is dropped there with no return.

## What's proved and what's tested

The rules are numbered as in NOTES.md. src/spool_rules.stet says exactly what a bundle, a confirmation and a new config do to the mail.

Several rules share two gaps. The hub believes the origin, id and seen-by list that a neighbor gives it. And the proofs let any call fail, so it's only tested that the hub sees a good call through.

Proved:
- **Who gets a post (1, 2).** Every message of a bundle is unpacked, in order. A new post is queued for exactly the subscribed neighbors that aren't its sender, its origin or in its seen-by list, and a later copy adds it to nobody's queue. A request changes only its sender's subscription to that area, and the last one decides.
- **Who gets a private message (9).** The config gives each board the next hop that's described above. A private message waits for at most one board, and never for one that has seen it. That board is its next hop, unless it was already waiting for its own `to` board when the config changed. It's only held while it can't go on. A later copy changes nothing but for the return below, and a message that has been delivered or returned is never queued again.
- **Returns (10).** A new private message is kept, or else replaced by its one return, with the fields shown above. One that can go on is never returned. One that can't is returned, unless it's itself a return or the hub would take its return for a copy of an earlier message, and then it's held. A later copy is returned just if the message has come back as described above, it's neither a return nor already returned, and its return wouldn't be taken for a copy. What's kept stays waiting or held until the board that it's waiting for confirms it, whatever is unsubscribed or edited, even with `--cancel-mail`. A start routes it again as described above, with its text and its place in the order unchanged.
- **What a board is given (3, 4).** A message joins the back of a queue, with nothing changed but its seen-by list, and keeps its text there. A queue is in order of arrival unless a message has been sent to its back, which neither adds mail nor loses any. The order after such a move is only tested. On a call, a board is offered all that was waiting when the hub began to send, from the front, until it reaches its `max_messages_per_call`. Only a message that's over its size limit is passed over. The bundles are numbered from 1, and none is over the size limit.
- **The limit on a call (11, 12).** A call never offers a board more different messages than its limit, whatever it answers. A new bundle is as full as that limit and the size limit allow, unless a message has to go alone. Handing a board its mail changes no other board's queue. That the other boards still get their calls is only tested.
- **Refusals (8).** If a board refuses a bundle of several messages, they're offered again one at a time, in order, until each is confirmed or refused alone. One that's refused alone isn't offered again on that call, and is sent to the back just if the board has a limit. That the hub doesn't hang up at a refusal, and so keep later mail from the board, is only tested.
- **Hang-ups (8).** A bundle is noted as unanswered just if the call ends with neither its `GOT` nor a `REFUSED`. That its messages go alone after two such calls and to the back after three, so that the board gets the rest, is only tested.
- **When a post leaves a queue (3).** Only when that board confirms it, unsubscribes from its area, has that area taken out of its config, or is shown by a later copy to have seen it. A hub that can't listen cancels no mail. A bundle counts as confirmed only if all of it was written to the line, and the next thing heard was `GOT` with its number.
- **Edits of the config (7).** Without `--cancel-mail` on the command line, applying a config leaves every post waiting for the same boards. It's only turned down if it would cancel a post, and then nothing is recorded. The numbers of posts that are reported, and the exit code, are only tested.
- **When the hub says `GOT` (3).** Only after every message up to `END` has been written to the spool, under the name of the board on the call. What's queued is what was written, and if the write fails, the queues stay as they were.
- **Calls (5).** All calls share one table of modems. It has as many as the config says, never has one neighbor on two of them, and never hands out one that's in use. A caller exchanges mail only after it has given its own password and that table has admitted it, and a dialed board only after it has answered with its name. A call writes nothing after freeing its modem, and frees only its own.
- **Dialing (6).** A board is dialed, at its own number, only after a check found that it was within its hours, its wait was over and there was a bundle for it. A busy signal or any other failed dial starts a wait of 1 to 30 minutes, which doubles as NOTES.md says. Within a run, only a call with that board changes it.
- **Waits across a restart (6).** The spool is given the wait that's in force after each failed dial. Before any dial, a start takes up each board's saved wait, with its doubling and with at most 30 minutes left, unless its phone has changed.

The proofs stop at the line and the disk. They take on trust Stet's libraries for JSON, sockets, tasks and the spool's files. Each is about one run of one hub.

Only tested:
- That mail, its order, routes, subscriptions, waits and the memory of duplicates survive snapshots, kills, power cuts and a failing disk. What a record does once it's read back is proved, but not that it reads back, or that an earlier build's does.
- That private mail crosses several hubs, and comes back in place of circling them.
- What's logged about private mail, refusals and later copies, and that no password, subject or body is (13). A board's reason is dropped as its line is read. A message's id and a bundle's number are logged as the board gave them.
- Splitting what's heard into lines and phrases, and which bundles and callers are refused. So it's only tested that a good bundle or password is accepted.
- That a message which is refused alone is logged, and what that does to redialing.
- That reaching a board's limit starts no wait.
- That a wait which a good call or a new phone has ended stays ended after a restart, and which stops count as failed dials.
- That a board which is due does get dialed, in its turn, and straight after the check.
- The time limits, including the time that `baud` gives, and boards that read slowly or stop in the middle of a bundle.
- That changes in bulk stay quick when much mail is waiting.
- That a call's connection closes when its modem is freed, and that passwords stay out of the spool.
- Reading the config and its hours, which routes it refuses, and `status`, including its retry if the hub takes a snapshot under it.

Checked at run time: a caller is admitted only on a modem that's being answered, and only a modem that exists is freed. A bug there would stop the hub.

Waiting mail is held in memory as well as on disk. A backlog of 500,000 short messages for 21 boards took 2.3 GB at its peak, and 5 seconds to restart.
