// Decides which neighbor a private message is handed to.
import ./message { Name }

// `hops` has the neighbor that each board is reached through, which for a neighbor is itself. The
// defaults are for a spool from before private mail.
pub data Routes { hub: Name? = none, hops: Map<Name, Name> = Map(), default_route: Name? = none }

pub fn Routes.next_hop(self, to: Name) -> Name? {
  if @hub == to { none } else { @hops.get(to) else @default_route }
}
