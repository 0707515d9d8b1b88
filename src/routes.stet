// Decides which neighbor a private message is handed to.
import ./message { Name, Obstacle }

// `hops` has the neighbor that each board is reached through, which for a neighbor is itself. The
// defaults are for a spool from before private mail.
pub data Routes { hub: Name? = none, hops: Map<Name, Name> = Map(), default_route: Name? = none }

pub fn Routes.next_hop(self, to: Name) -> Name? {
  if @hub == to { none } else { @hops.get(to) else @default_route }
}

pub type Way = via(Name) | blocked(Obstacle)

// Returns where a private message goes from here, given its stamped seen-by list.
pub fn Routes.way(self, to: Name, seen_by: [Name]) -> Way {
  hop = @next_hop(to) else return :blocked(:no_route)
  if seen_by.has(hop) { :blocked(:circular) } else { :via(hop) }
}
