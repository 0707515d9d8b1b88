# Notes

README.md explains the terms that are used here.

## Rules that must always hold
1. My board is only queued posts from areas that it subscribes to, and never one that it has seen.
2. A message that reaches the hub by two routes is forwarded once.
3. No mail is lost. Once the hub confirms a post, it waits for every subscriber that hasn't seen it until that board confirms it, through dropped calls and power cuts.
4. My board is never sent a bundle over its size limit.
5. My board never has two calls open with the hub, and the hub never has more calls than modems.
6. My phone only rings during the hours that we agreed, and not straight after a busy signal, even if the hub restarts.
7. No edit of the config cancels my waiting mail unless the operator says so.
8. A message that my board refuses or hangs up on is neither lost nor keeps another from me. The exception is a board that hangs up straight after each `REFUSED`: it loses nothing, but can be kept from its other mail unless its `max_messages_per_call` is 1.
9. My private message is given to no board but its next hop, and never circles the network.
10. Once the hub confirms my private message, it or its one return is kept until a next hop confirms it, through dropped calls, power cuts and config edits.
11. One call never offers my board more different messages than its limit.
12. One board's limit changes nothing in what another board gets.
13. The log never has a password, or a private message's subject or body.

## Other rules

### Messages and subscriptions
- A bundle with a malformed message or an unknown field is refused whole, and the call goes on. A `returned` that isn't `no route` or `loop` is malformed, even if it's null.
- The hub fills in a missing author, recipient, subject or body as empty. The boards that a message is queued for aren't added to its seen-by list.
- Any neighbor may post in any area. Requests to subscribe and unsubscribe stop at the hub, and a new subscriber gets no earlier posts.
- Unsubscribing cancels the board's waiting posts in that area, even those that are too large for it or were sent on a dropped call.
- Adding an area to a neighbor's config subscribes it at the next start that succeeds, and removing one unsubscribes it, also for a board that returns to the config with fewer areas. Otherwise a restart leaves the board's own requests in force.
- A board that's taken out of the config gets no new mail, and what it had is kept for its return.

### Later copies
- A private message is never a copy of a post. The log's `already known` counts every later copy, even one that's returned or whose first copy is in the same bundle, and never a request.
- A later copy of a post, even with other text, cancels the first for its sender and for the boards in its seen-by list, unless the hub has already begun its turn on a call with them.

### Private mail
- A private message waits among its next hop's posts in order of arrival, and bundles, limits, refusals, dialing and the counts in `status` treat it as one of them.
- A message to the hub itself has no next hop, even with a default route. One to its own sender is returned as a loop. One neighbor's `routes` may name a board twice.
- A return has the text and the place in the order of the copy that it answers, and is stored before `GOT`. A return is never itself returned, whoever made it, and even if a later copy leaves out `returned`.
- A private message may give the hub as its origin. If one has used the `to`, origin and id of a return that the hub has yet to make, the hub holds a new original in place of returning it, and drops one that has come back.
- Only a start that succeeds routes mail again, and `status` shows the routes of that start. Each message keeps its place in the order, and none is returned. One that's waiting for its own `to` board stays there even if that board has left the config or is now in another's `routes`.

### Refusals and dropped calls
- A bundle whose confirmation was lost is sent again, so boards have to ignore duplicates too. Bundles are built afresh for each call, so it may then have more mail in it.
- A message that's refused alone keeps its place in the queue if the board has no limit, and otherwise goes to the back at once. Either way, later mail can reach the board before it. A message that has gone to the back, for any reason, is ahead of mail that arrives afterward.
- A call that ends at an unanswered bundle counts against its messages whichever side dialed, and whether the board hung up, went silent or said something else. It doesn't count if the board said `GOT` and the hub couldn't save that, which drops the call.

### Dialing and waits
- The hub dials only when it has something to deliver, and looks for such boards every 5 seconds. When modems are short, the one that has been free to dial for longest goes first.
- Boards may call in at any hour. A call that's under way when the hours end is finished, even one that's still connecting, which can take 10 seconds.
- After a busy signal or any other failed dial, the hub waits 1 to 2 minutes, and doubles that each time up to 15 to 30. A dial has also failed if a message was refused alone on it, or if the hub was stopped before the board said `WELCOME`. A stop after that leaves the wait as it was.
- A good call in either direction resets the wait. That's one that runs to its end with no message refused alone, even if a bundle was refused or the board's limit was reached. A start at which the board's `phone` is written differently resets it too.
- The wait and its doubling outlast a stop, a kill and a spell out of the config. Time spent stopped counts, and at most 30 minutes remain at a start. Between runs the wait goes by the date, so setting the clock forward shortens it.
- A wait is saved before it's logged, and a kill before then loses it. One that can't be saved is logged, and holds for that run.
- Logging in has to take under 30 seconds. Outside a bundle, a line ends the call if it's over both 4096 bytes and the hub's `max_bundle_bytes`, counting its newline.

### The log and exit codes
- The log gives a message's area or `to`, origin and id when it's refused alone, is returned or becomes held. One that's still held isn't logged again at the next start.
- The log says whether a board refused the login or a bundle. It names a caller that's turned away only if that name is in the config, and never gives the name or number in a phrase that it didn't expect, even the name that answers at a wrong number.
- If the log is a pipe that falls over 1 MB behind, as a huge bundle of returns could make it, lines are dropped and counted.
- The program exits with 2 for a bad command line or config, 1 if it can't use the spool or listen, and 0 when it's stopped by a signal.
