# Reviews

## 2027-01-08, at 021130b

One small bug, in the log. Nothing that I tried on an undamaged spool lost or misdelivered mail against the rules.

### Bug: a board's `REFUSED` can put a private message's text in the log
- **Input:** Attic and barn subscribe to c64, and take bundles of 4096 bytes. Attic sends barn a private message with a subject of 3,000 letters and the body `SECRET`, and then a post with a body of 3,000 letters. Barn calls, and answers each of its two bundles with `REFUSED stuck on: SECRET`, as a board that repeats its last error would.
- **Right answer:** `SECRET` isn't logged. NOTES.md says "The log never has a private message's subject or body".
- **What it did:** It left out the first reason, and then logged `kept bundle 2, which barn refused: "stuck on: SECRET"`.
- **The same, out of turn:** Den is dialed, says `GOT 1` for a bundle with such a message, and then says `REFUSED cannot store SECRET` in place of its `DONE`. The log has `call to den failed: refused: "cannot store SECRET"`.
- **The same, with a password:** Barn, whose password is `pwbarn`, answers a bundle of posts with `REFUSED no write access for hub/pwbarn`. That's logged whole, though README.md says that passwords stay out of the log.

### For the owner to decide
These follow the rules as they're written, but could hurt a user. I saw each one.
1. **A neighbor can replace another board's mail.** Den sent barn a private message with origin attic and id 7. Attic's real message 7 to barn then heard `GOT 1` and was dropped as a later copy, with no return. Barn got only den's text. Den could also cancel barn's copy of a waiting post, by listing barn in a second copy's seen-by list.
2. **With a default route, a typo sends private mail to the wrong neighbor.** A message to far was waiting for barn. After a restart with barn's route misspelled `fra`, the default route, den, collected it, so correcting the typo can't bring it back. README.md said that a typo loses nothing.
3. **A misspelled neighbor misses posts for good.** With barn written as `bran`, the hub started with no warning. A post that arrived then never reached barn, even when the name was corrected and attic sent it again.
4. **A spool that's cut short can open with less mail.** With 10 confirmed posts in it, I cut mail.0 halfway through its records, as an unfinished copy would. `status` showed 4 waiting, with no warning. `run` logged that it was removing 519 bytes, and carried on. A cut inside a snapshot, or a changed byte in the middle, is refused.
5. **Refusals defeat the limit on a call** (the open question in NOTES.md). With a limit of 3 and 1,000 posts waiting, a board that refused everything was sent 1,333 bundles on one call. That's 1.4 MB, or 100 minutes at 2400 baud. A board with a limit of 2 that refused just one post got 2 others on each dial, with waits of 76 and then 236 seconds, on their way to 30 minutes.
6. **Private mail near the size limit stops without a word to its writer.** With every board's size limit at 4096, a message with a body of 4,000 letters was confirmed, grew to 4,133 bytes and was held. So was the return of another. Only `status` shows it.

### What I tried
All of it was against the built program, over real sockets.
- About 15,000 random calls, compared with a separate model: posts, private mail, returns, duplicates, requests, refusals, dropped calls, both limits, snapshots, kills and config edits.
- Two senders, two collectors and `status` at once, through 80 kills. Both collectors got all 12,000 posts, and never too many on a call.
- Three limited boards taking turns on one modem, two hubs with each other as default route, a busy signal across a kill, both edges of the hours in another time zone, `baud`, a second call from one board, and a stranger who never logs in.
- Control characters, Unicode, protocol words in a body, CR LF, malformed messages and odd config values.
- A spool that's cut short, damaged, replaced while in use, shared through a link, unable to grow, or from before private mail.
- Bundles of 16 MiB of posts, returns, requests and seen-by names, one byte over that, and a backlog of 1.2 GB. Each took seconds at most.

## 2027-01-08, a second look, at 68b5db9

No new bug. The code hasn't changed since the review above, so its bug and its six questions still stand.

### For the owner to decide
These follow the rules as they're written, but could hurt a user. I saw each one.
1. **A private message can vanish with no return, when a later copy is the only one left.** `status` then shows nothing, and the log has only ordinary bundles.
   - Hubs a and b have each other as default route. Attic sent one message to moon through both, as it might after a dropped call. Each hub passed its copy to the other, which confirmed and dropped it. Sent through a alone, it came back as `loop`.
   - Barn, the route to far, collected a message and handed it back with itself added to the seen-by list. It heard `GOT 1`, and nobody got the message or a return.
   - A message to moon was returned, and the operator added the route. Attic sent it again with the same id and heard `GOT 1`, but it was neither delivered nor returned.
2. **A board that reuses its ids loses all that mail, unseen.** Attic sent a new post and a new private message under ids that it had used before, as it would after restoring a backup. It heard `GOT 1`, and barn got neither. The log said `took bundle 1 from attic, messages: 2`, just as it does for new mail.
3. **A message that makes a board hang up blocks its whole queue.** Barn dropped the call at any bundle with post 2 in it, as a board that crashes on it would. Each of five calls began with the same bundle of nine posts, and none was delivered. Only `REFUSED` gets a bundle split, and the log says only `no carrier`. A slow board with no `baud` is stuck in the same way, once a bundle takes it longer than `silence_seconds`.
4. **Two strangers can shut the hub off.** With the default two modems, two callers with no password stayed silent and redialed when they were dropped. For the 100 seconds that I tried, all 50 other calls heard `BUSY`, and barn wasn't dialed for its mail. A neighbor that sends a space now and then also keeps its modem.
5. **A board that moves behind a neighbor leaves its mail behind.** Den was taken out of `neighbors` and put in barn's `routes`. A new private message to den went through barn, but the one that was already waiting stayed, with no return and nothing in the start's log. Only `status` shows it.
6. **Whoever answers a board's number gets its password and its mail.** A listener that knew only the name said `CONNECT barn` and `WELCOME`. It heard barn's password and collected its private message, which then left the queue. So a stale `phone` can give both away.
7. **A disk that's full can't be emptied by delivering mail.** With the spool unable to grow, barn got the same first three of its 100 posts on each call, and a stopped hub couldn't start. Nothing was lost, and a running hub carried on once there was room.
8. **No area can be closed.** Den, whose config gave it no areas, subscribed itself to c64 and got the next post. The log doesn't say that it subscribed.

### What I tried
All of it was against the built program, over real sockets, and aimed at what the first review doesn't list.
- 180 runs with a failure or a kill injected at one of the spool's writes, syncs or truncations, through starts and snapshots. No confirmed post was lost, and the hub always started again.
- Five hubs that all dial each other, with limits on their calls and 20 kills. All 778 posts, private messages and returns that were due arrived, each once.
- A spool with one of its two files missing or emptied, a spool folder with other files named `mail.*`, and a config inside the spool. The hub either had all its mail or refused to start, and changed no file that wasn't its own. With the unused file missing, `status` says that there's no spool, though `run` opens it whole.
- Mistyped passwords in the config, and malformed private messages, looking for either in an error. Neither was quoted.
- Huge numbers and repeated or misspelled fields in the config, a renamed hub, `nohup`, and the example in README.md.
- Phones by host name, by IPv6, with nobody there, and the hub's own. 1,000 calls at once, a board that's quiet for 100 seconds, one that sends a byte at a time, and one that sends 3,000 bundles without listening.
- A `baud` whose time runs out in the middle of a write or just as the answer comes, and a stop during a write that's blocked.
- A snapshot of 2.4 GB, which took 7 GB of memory, and 500,000 posts collected in bundles of 4096 bytes. With those posts waiting and 100 other boards within their hours, looking for boards to dial took 40% of a core, and held up callers for up to 2.6 seconds.
