# Bulletin board mail hub

Relays discussion messages among dial-up boards. It answers calls and dials out at the same time, over a few simulated modems: a call is a TCP connection, and a phone number is HOST:PORT.

## Running it

    stet build
    tmp/main run --config demo/hub.json --spool data

It logs to standard error, and Ctrl-C stops it. In another bash shell, call in as attic with a message, see that it's waiting, and collect it as barn:

    call() { exec 3<>/dev/tcp/127.0.0.1/2400; printf '%s\n' "$@" >&3; cat <&3; exec 3>&-; }
    call 'HELLO attic sprite' 'BUNDLE 1' \
      '{"type":"public","area":"c64","origin":"attic","id":"1","seen_by":[],"body":"Hello!"}' END DONE
    tmp/main status --config demo/hub.json --spool data
    call 'HELLO barn raster' DONE 'GOT 1'

## The config

It's read at startup. demo/hub.json is an example.

| Field | Meaning |
|-|-|
| `name`, `listen` | The hub's name, and its own phone number |
| `modems` | Calls at once, in and out together. 2 by default |
| `max_bundle_bytes` | The largest bundle that the hub takes. 16 MiB by default |
| `silence_seconds` | How long a call is kept open while the board neither sends nor reads. 300 by default. TCP may show a reader's progress only every 128 KB, so allow your slowest board time for that |
| `neighbors[].name`, `password` | The password is used whichever side calls. It's sent in the clear, so keep to a network that you trust |
| `neighbors[].max_bundle_bytes` | The largest bundle that it takes, counting the message lines and their newlines |
| `neighbors[].areas` | Its subscriptions, until it asks to change them |
| `neighbors[].phone`, `hours` | Where and when (UTC) it may be dialed. Without hours, it only calls in |

## A call

Everything is a line of UTF-8. The protocol is the same in both directions, so a neighbor can be another hub.

1. The answerer says `CONNECT its-name`, or `BUSY`.
2. The caller says `HELLO its-name password`, and hears `WELCOME`, `BUSY` or `REFUSED why`.
3. The caller sends each bundle as `BUNDLE n`, a line for each message, and `END`. It hears `GOT n` once the bundle is safely stored, or `REFUSED why`. After its last bundle it says `DONE`.
4. The answerer sends its own bundles in the same way, and both hang up after its `DONE`.

A message is one of these. `author`, `subject` and `body` are optional. Names of boards and areas are lower-case letters, digits and `. - _ : /`.

    {"type":"public","area":"c64","origin":"attic","id":"1","seen_by":["attic"],"author":"Ann","subject":"SID","body":"Hello!"}
    {"type":"subscribe","area":"amiga"}
    {"type":"unsubscribe","area":"amiga"}

NOTES.md has the finer rules.

## What's proved and what's tested

Proved:
- A new message is queued for exactly the subscribed neighbors that aren't in its seen-by list, and a later copy adds it to nobody's queue.
- The queues give up a message only for a board that confirms it, unsubscribes from its area, or is in the seen-by list of a later copy.
- Packing keeps each bundle within the limit that it's given, and includes every message that fits, once and in order.
- The code that sends a bundle marks it delivered only after hearing `GOT` with its number. The code that takes one says `GOT` only after the spool has accepted it.
- The table of modems never has one neighbor on two of them, and never hands out one that's in use. A caller exchanges mail only after that table has admitted it.

Only tested:
- That calls pass the right names and limits to those parts, find all the waiting mail, and hold a modem for as long as they last.
- That mail and the memory of duplicates survive dropped calls, kills, power cuts and a failing disk.
- Dialing hours, backoff, passwords, the protocol's text, the config and `status`.

Waiting mail is held in memory as well as on disk. A backlog of 500,000 short messages for 21 boards took 2.3 GB at its peak, and 5 seconds to restart.
