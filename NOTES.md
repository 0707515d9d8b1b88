# Notes

## Open questions
- **Is there private mail?** SPEC.md speaks of "a public message", but gives no address or route for any other kind. Here the only other messages are requests to subscribe and unsubscribe, which stop at the hub.
- **What if one message is over a neighbor's size limit?** It can't be sent, and dropping it would lose mail. So it's held until the limit is raised, and later mail goes past it.
- **Does unsubscribing cancel mail that's already waiting?** Here it does, even mail that was sent on a dropped call, since mail is to be queued only for subscribers.
- **Should the hub dial just to collect mail?** Here it dials only when it has something to deliver. A board with mail to send calls in.

## Rules that must always hold
1. My board is only queued messages from areas that it subscribes to, and never one that it has seen.
2. A message that reaches the hub by two routes is forwarded once.
3. No mail is lost. Once the hub confirms a message, it waits for every subscriber that hasn't seen it until that board confirms it, through dropped calls and power cuts.
4. My board is never sent a bundle over its size limit.
5. My board never has two calls open with the hub, and the hub never has more calls than modems.
6. My phone only rings during the hours that we agreed, and not straight after a busy signal.
