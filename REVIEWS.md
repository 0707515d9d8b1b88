# Reviews

## 2027-01-08, at 021130b

One small bug, in the log. Nothing that I tried on an undamaged spool lost or misdelivered mail against the rules.

### Bug: a board's `REFUSED` can put a private message's text in the log
- **Input:** Attic and barn subscribe to c64, and take bundles of 4096 bytes. Attic sends barn a private message with a subject of 3,000 letters and the body `SECRET`, and then a post with a body of 3,000 letters. Barn calls, and answers each of its two bundles with `REFUSED stuck on: SECRET`, as a board that repeats its last error would.
- **Right answer:** `SECRET` isn't logged. NOTES.md says "The log never has a private message's subject or body".
- **What it did:** It left out the first reason, and then logged `kept bundle 2, which barn refused: "stuck on: SECRET"`.
- **The same, out of turn:** Den is dialed, says `GOT 1` for a bundle with such a message, and then says `REFUSED cannot store SECRET` in place of its `DONE`. The log has `call to den failed: refused: "cannot store SECRET"`.
- **The same, with a password:** Barn, whose password is `pwbarn`, answers a bundle of posts with `REFUSED no write access for hub/pwbarn`. That's logged whole, though README.md says that passwords stay out of the log.

### For the owner to decide
These follow the rules as they're written, but could hurt a user. I saw each one.
1. **A neighbor can replace another board's mail.** Den sent barn a private message with origin attic and id 7. Attic's real message 7 to barn then heard `GOT 1` and was dropped as a later copy, with no return. Barn got only den's text. Den could also cancel barn's copy of a waiting post, by listing barn in a second copy's seen-by list.
2. **With a default route, a typo sends private mail to the wrong neighbor.** A message to far was waiting for barn. After a restart with barn's route misspelled `fra`, the default route, den, collected it, so correcting the typo can't bring it back. README.md said that a typo loses nothing.
3. **A misspelled neighbor misses posts for good.** With barn written as `bran`, the hub started with no warning. A post that arrived then never reached barn, even when the name was corrected and attic sent it again.
4. **A spool that's cut short can open with less mail.** With 10 confirmed posts in it, I cut mail.0 halfway through its records, as an unfinished copy would. `status` showed 4 waiting, with no warning. `run` logged that it was removing 519 bytes, and carried on. A cut inside a snapshot, or a changed byte in the middle, is refused.
5. **Refusals defeat the limit on a call** (the open question in NOTES.md). With a limit of 3 and 1,000 posts waiting, a board that refused everything was sent 1,333 bundles on one call. That's 1.4 MB, or 100 minutes at 2400 baud. A board with a limit of 2 that refused just one post got 2 others on each dial, with waits of 76 and then 236 seconds, on their way to 30 minutes.
6. **Private mail near the size limit stops without a word to its writer.** With every board's size limit at 4096, a message with a body of 4,000 letters was confirmed, grew to 4,133 bytes and was held. So was the return of another. Only `status` shows it.

### What I tried
All of it was against the built program, over real sockets.
- About 15,000 random calls, compared with a separate model: posts, private mail, returns, duplicates, requests, refusals, dropped calls, both limits, snapshots, kills and config edits.
- Two senders, two collectors and `status` at once, through 80 kills. Both collectors got all 12,000 posts, and never too many on a call.
- Three limited boards taking turns on one modem, two hubs with each other as default route, a busy signal across a kill, both edges of the hours in another time zone, `baud`, a second call from one board, and a stranger who never logs in.
- Control characters, Unicode, protocol words in a body, CR LF, malformed messages and odd config values.
- A spool that's cut short, damaged, replaced while in use, shared through a link, unable to grow, or from before private mail.
- Bundles of 16 MiB of posts, returns, requests and seen-by names, one byte over that, and a backlog of 1.2 GB. Each took seconds at most.
