// The operator's config file.
import json { Json }
import net
import settings
import system
import time
import ./hours { Window }
import ./mailroom { Subscription }
import ./message { Name }
import ./routes { Routes }
import ./spool { Roster }

pub type ByteLimit = Size where it >= 1
pub type ModemCount = Int where 1 <= it <= 1000
pub type Baud = Int where it >= 1
pub type MessageLimit = Int where it >= 1
pub type Patience = time.Seconds where it >= 1s, "must be at least 1"

// It's sent as one word of a line.
pub type Password = Text
  where not it.is_empty() and it.bytes.all(byte => byte is '!'..='~'),
    "must be printable ASCII, with no spaces"

pub type Neighbor {
  pub name: Name,
  pub password: Password,
  pub max_bundle_bytes: ByteLimit,
  pub areas: List<Name> = [],
  pub routes: List<Name> = [],
  pub phone: system.Setting? = none,
  pub hours: List<Window> = [],
  // These two are as the file has them. The inner none is a null, which `problem` refuses by name.
  // Other modules ask `transit_time` and `message_limit`.
  baud: Baud?? = none,
  max_messages_per_call: MessageLimit?? = none,
}

pub Neighbor is Json

pub data Config is Json {
  name: Name,
  listen: system.Setting,
  modems: ModemCount = 2,
  max_bundle_bytes: ByteLimit = 16 << 20,
  silence_seconds: Patience = 5m,
  neighbors: List<Neighbor>,
  default_route: Text? = none,  // It isn't a Name, so that any misspelling is quoted in the error.
}

// Has to be called inside `settings.load`, which lets the program reach the addresses in the file.
pub fn read(file: Path) -> Config {
  config = settings.read_json<Config>(file)
  if config.problem() is some(problem) { fail settings.invalid("config", problem) }
  config
}

fn Config.problem(self) -> LogLine? {
  if settings.parse_address(@listen) is none { return "listen must be HOST:PORT" }
  var names = Set.of([@name])
  for neighbor in @neighbors {
    if not names.add(neighbor.name) { return "two boards are named {neighbor.name}" }
    if neighbor.baud is some(none) { return "the baud of {neighbor.name} can't be null" }
    if neighbor.max_messages_per_call is some(none) {
      return "the max_messages_per_call of {neighbor.name} can't be null"
    }

    if neighbor.phone is some(phone) {
      if settings.parse_peer(phone) is none {
        return "the phone of {neighbor.name} must be HOST:PORT"
      }
    } else if not neighbor.hours.is_empty() {
      return "the hours of {neighbor.name} need a phone"
    }
  }

  @route_problem(names)
}

// `names` are those of the hub and its neighbors.
fn Config.route_problem(self, names: Set<Name>) -> LogLine? {
  var routed = Set<Name>()
  for neighbor in @neighbors {
    for board in Set.of(neighbor.routes) {
      if names.has(board) {
        return "the routes of {neighbor.name} can't have {board}, which is the hub or a neighbor"
      }

      if not routed.add(board) { return "two neighbors have {board} in their routes" }
    }
  }

  if @default_route is some(board) and not @neighbors.any(neighbor => neighbor.name == board) {
    return "the default_route, {board}, isn't a neighbor"
  }

  none
}

pub fn Config.address(self) -> (net.Host, net.Port) {
  settings.parse_address(@listen) else panic("it was checked when the file was read")
}

// Returns none for a board that only calls in.
pub fn Neighbor.number(self) -> settings.Peer? { settings.parse_peer(try @phone) }

pub fn Neighbor.phone_text(self) -> Text? { "{try @phone}" }

// Returns how long the bytes take to reach the board, at ten bits each, rounded up.
pub fn Neighbor.transit_time(self, bytes: Size) -> Duration {
  some(some(baud)) = @baud else return 0s
  Duration.from_ms((bytes * 10 * 1000).ceil_div(baud))
}

// Returns the most different messages that the board is offered on one call, if it has a limit.
pub fn Neighbor.message_limit(self) -> MessageLimit? {
  claim every most: MessageLimit {
    (result == most) == (@max_messages_per_call == some(some(most)))
  }

  try @max_messages_per_call
}

spec fn Config.is_next_hop(self, to: Name, hop: Name?) -> Bool {
  if to == @name {
    hop is none
  } else if @neighbors.any(neighbor => neighbor.name == to) {
    hop == to
  } else if @neighbors.any(neighbor => neighbor.routes.has(to)) {
    @neighbors.any(neighbor => neighbor.routes.has(to) and hop == neighbor.name)
  } else if hop is some(board) {
    @default_route == board
  } else {
    not @neighbors.any(neighbor => @default_route == neighbor.name)
  }
}

fn Config.routes(self) -> Routes {
  claim every to: Name { @is_next_hop(to, result.next_hop(to)) }

  var hops = Map<Name, Name>()
  for at, neighbor in @neighbors {
    invariant every board: Name {
      hops.has(board) == @neighbors[..at].any(done => done.routes.has(board))
    }

    invariant every board, hop in hops {
      @neighbors.any(other => other.routes.has(board) and hop == other.name)
    }

    for board in neighbor.routes { hops[board] = neighbor.name }
  }

  spec routed = hops
  for at, neighbor in @neighbors {
    invariant every board: Name {
      hops.get(board)
        == if @neighbors[..at].any(done => done.name == board) {
          some(board)
        } else {
          routed.get(board)
        }
    }

    hops[neighbor.name] = neighbor.name
  }

  fallback = @neighbors.first_where(neighbor => @default_route == neighbor.name)
  Routes { hub: @name, hops, default_route: fallback?.name, returns_later_copies: true }
}

pub fn Config.roster(self) -> Roster {
  claim every board: Name {
    result.neighbors.has(board) == @neighbors.any(neighbor => neighbor.name == board)
  }

  claim every subscription: Subscription {
    result.subscriptions.has(subscription) == @neighbors.any(neighbor => {
      neighbor.name == subscription.board and neighbor.areas.has(subscription.area)
    })
  }

  claim every to: Name { @is_next_hop(to, result.routes.next_hop(to)) }
  claim result.routes.returns_later_copies

  subscriptions = @neighbors.flat_map(neighbor => {
    neighbor.areas.map(area => Subscription { board: neighbor.name, area })
  })

  Roster {
    neighbors: Set.of(@neighbors.map(neighbor => neighbor.name)),
    subscriptions: Set.of(subscriptions),
    routes: @routes(),
  }
}
