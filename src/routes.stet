// Decides which neighbor a private message is handed to.
import ./message { Name, Obstacle }

// `hops` has the neighbor that each board is reached through, which for a neighbor is itself. The
// defaults are for a spool from before private mail.
pub data Routes {
  hub: Name? = none,
  hops: Map<Name, Name> = Map(),
  default_route: Name? = none,
  // It's false only in an earlier build's records. Reading those back mustn't make returns that the
  // build never made.
  returns_later_copies: Bool = false,
}

pub fn Routes.next_hop(self, to: Name) -> Name? {
  if @hub == to { none } else { @hops.get(to) else @default_route }
}

pub type Way = via(Name) | blocked(Obstacle)

// Returns where a private message goes from here, given its stamped seen-by list.
pub fn Routes.way(self, to: Name, seen_by: [Name]) -> Way {
  hop = @next_hop(to) else return :blocked(:no_route)
  if seen_by.has(hop) { :blocked(:circular) } else { :via(hop) }
}

// Returns whether a later copy has come back from a next hop that was only to pass it on.
pub fn Routes.is_handed_back(self, to: Name, seen_by: [Name]) -> Bool {
  @returns_later_copies and @next_hop(to) is some(hop) and hop != to and seen_by.has(hop)
}
