# Notes

## Open questions
- Should a board with no limit also have a message sent to the back when it refuses it alone? The ticket says that such boards stay as they are. But one that hangs up straight after each `REFUSED` seems to hang up on the next message, so the one that it refuses stays in front and blocks the rest, against rule 8. Giving that board any `max_messages_per_call` cures it.
- Should a later copy be returned when its next hop isn't in its seen-by list? The ticket says no. So a message that's sent through several hubs of a ring of three or more default routes can still vanish, as each copy reaches a hub that has already had one.

## Rules that must always hold
1. My board is only queued posts from areas that it subscribes to, and never one that it has seen.
2. A message that reaches the hub by two routes is forwarded once.
3. No mail is lost. Once the hub confirms a post, it waits for every subscriber that hasn't seen it until that board confirms it, through dropped calls and power cuts.
4. My board is never sent a bundle over its size limit.
5. My board never has two calls open with the hub, and the hub never has more calls than modems.
6. My phone only rings during the hours that we agreed, and not straight after a busy signal, even if the hub restarts.
7. No edit of the config cancels my waiting mail unless the operator says so.
8. A message that my board refuses or hangs up on is neither lost nor keeps another from me.
9. My private message is given to no board but its next hop, and never circles the network.
10. Once the hub confirms my private message, it or its one return is kept until a next hop confirms it, through dropped calls, power cuts and config edits.
11. One call never offers my board more different messages than its limit.
12. One board's limit changes nothing in what another board gets.
13. The log never has a password, or a private message's subject or body.

## Other rules
- Requests to subscribe and unsubscribe stop at the hub.
- Two posts are the same if they have the same area, origin and id. The hub remembers them forever, so a board must never reuse an id.
- When a bundle has later copies, even of a message earlier in that bundle, its line in the log ends with their number, as in `already known: 2`. That includes a copy that's returned, and never a request.
- The hub adds a message's origin, its sender and itself to the seen-by list. It doesn't add the boards that it's forwarding to, since they haven't seen it yet. It fills in a missing author, subject or body as empty.
- A second copy of a post cancels the first for its sender and for the boards in its seen-by list, unless the hub has already begun its turn on a call with them.
- Every seen-by list is believed. So a neighbor that sends a waiting post's area, origin and id, even with other text, cancels it for any board that it lists.
- A post that's over a board's size limit is held until the limit is raised, and later mail goes past it. Only `status` shows that. A post grows by some tens of bytes at the hub, so this can happen even where all the limits are equal.
- A confirmation has to be saved, even on a full disk. So while the disk is full, a call drops at the board's first `GOT`, and a hub that has stopped can't start.
- A bundle whose confirmation was lost is sent again, so boards have to ignore duplicates too. Bundles are built afresh for each call, so it may then have more mail in it.
- Any neighbor may post in, or subscribe to, any area. A new subscriber gets no earlier messages.
- Adding an area to a neighbor's config subscribes it at the next start that succeeds, and removing one unsubscribes it. Otherwise a restart leaves the board's own requests in force.
- Unsubscribing cancels the board's waiting posts in that area, even those that were sent on a dropped call. If it's the config that would do so, `run` needs `--cancel-mail`, and without it changes nothing. That includes posts that are held for their size, and a board that returns to the config with fewer areas.
- A board that's taken out of the config gets no new mail, and what it had is kept for its return.
- A bundle with a malformed message or an unknown field is refused whole, and the call goes on.
- A post that's refused alone is logged with its area, origin and id. It keeps its place in the queue, unless the board has a limit. Either way, later posts can reach the board before it.
- Once two calls have ended at a message, in a bundle that its board neither confirmed nor refused, that board is offered it in a bundle of its own, in its place. At the third such call, and each later one, it goes to the back of that board's queue, ahead of any mail that arrives afterward.
- Such a call counts whichever side dialed, and whether the board hung up, went silent or said something else. One whose `GOT` the hub couldn't save doesn't count. A restart forgets those calls, and puts every queue back in order of arrival.
- A dial on which a post was refused alone is a failed dial. Such a call from the board leaves its wait as it was. A call whose posts were all taken in the end is a good one.
- A bundle never has more messages than the board may still take on that call. A message that's refused alone counts once toward its limit, and goes to the back of its queue at once, until the next restart.
- A call that ends at the board's limit is a good one, unless a message was refused alone on it. So a board that keeps refusing one message has a wait after each dial that reaches it.
- The hub dials only when it has something to deliver. A board with mail to send calls in.
- Boards may call in at any hour. A call that's under way when the hours end is finished, even one that's still connecting, which can take 10 seconds.
- After a busy signal or any other failed dial, the hub waits 1 to 2 minutes, and doubles that each time up to 15 to 30. A good call in either direction resets it, and so does a start at which the board's `phone` is written differently.
- The wait and its doubling outlast a stop or a kill, and a spell out of the config. Time spent stopped counts, and at most 30 minutes remain at a start. Between runs the wait goes by the date, so setting the clock forward shortens it.
- A wait is saved before it's logged, and a kill before then loses it. One that can't be saved is logged, and holds for that run.
- Stopping the hub during a dial counts as a failed dial until the board has said `WELCOME`, since it could still be busy. After that it leaves the wait as it was.
- The hub looks for boards to dial every 5 seconds. When modems are short, the one that has been free to dial for longest goes first.
- Logging in has to take under 30 seconds. A caller's time on a modem has no further limit, so a board keeps its modem for as long as it sends a byte now and then, and strangers that keep calling can hold them all.
- The log names a caller that's turned away only if that name is in the config.
- The log says who refused, and whether that was the login or a bundle, but never the reason that a board gives. Nor does it give the name or number in a phrase that it didn't expect, even the name that answers at a wrong number.
- Outside a bundle, a line ends the call if it's over both 4096 bytes and the hub's `max_bundle_bytes`, counting its newline.
- The program exits with 2 for a bad command line or config or a start that would cancel mail, 1 if it can't use the spool or listen, and 0 when it's stopped by a signal.

### Private mail
- Two private messages are the same if they have the same `to`, origin and id, and none is the same as a post. A later copy is confirmed, and is never passed on.
- Once a next hop has confirmed the first copy, a later copy is returned as `loop` if its next hop is in its stamped seen-by list and isn't its `to` board. The return has that copy's text and place in the order, and is stored before `GOT`. No message is returned twice. Other later copies change nothing.
- A private message is stamped as a post is, and a missing recipient is filled in as empty too. It waits among its next hop's posts in order of arrival, and bundles, size limits, refusals, dialing and the counts in `status` treat it as one of them. Unsubscribing and `--cancel-mail` never cancel it.
- A message to the hub itself has no next hop, even with a default route. One to its own sender is returned as a loop.
- A return takes its original's place in the order of arrival. It's never itself returned, whoever made it, and even if a later copy leaves out `returned`. A `returned` that isn't `no route` or `loop` is malformed, even if it's null.
- A private message may give the hub as its origin. If one has used the `to`, origin and id of a return that the hub has yet to make, the hub holds a new original in place of returning it, and drops one that has come back.
- Each start that succeeds routes every waiting or held private message again, in its old place in the order. One that can't go on is then held, and never returned. One that's waiting for its own `to` board stays there, even if that board has left the config or is now in another's `routes`.
- `status` shows the routes of the last start, and not those of a config that has been edited since.
- The log gives `to`, origin and id when a private message is returned, becomes held or is refused alone. One that's still held isn't logged again at the next start. If the log is a pipe that falls over 1 MB behind, as a huge bundle of returns could make it, lines are dropped and counted.
- One neighbor's `routes` may name a board twice.
