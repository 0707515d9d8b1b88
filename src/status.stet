// Tells the operator what's waiting for whom.
import ./config { Neighbor }
import ./mailroom { Mailroom }
import ./message { Name }

// Returns a line for each neighbor, for each former neighbor that still has mail, and for each
// board whose private mail is held.
pub fn report(room: Mailroom, neighbors: [Neighbor]) -> List<Text> {
  var lines = neighbors.map(neighbor => describe(room, neighbor))
  subscribers = Set.of(room.subscriptions.map(subscription => subscription.board))
  for board in subscribers.union(room.boards_with_mail()) {
    if neighbors.any(neighbor => neighbor.name == board) { continue }
    waiting = room.letters_for(board).size
    if waiting > 0 {
      lines.push("{board}: {waiting} waiting, but it isn't in the config")
    }
  }

  for (to, held) in room.count_held().into_list().sorted() {
    lines.push("no route to {to}: {held} held")
  }

  lines
}

fn describe(room: Mailroom, neighbor: Neighbor) -> Text {
  sizes = room.letters_for(neighbor.name).map(letter => letter.line.size)
  var line = "{neighbor.name}: {sizes.size} waiting"
  too_large = sizes.filter(size => size > neighbor.max_bundle_bytes)
  if too_large.max() is some(largest) {
    line.add(" ({too_large.size} over its size limit, up to {largest} bytes)")
  }

  "{line}; {describe_areas(room, neighbor.name)}"
}

fn describe_areas(room: Mailroom, board: Name) -> Text {
  areas = room.subscriptions
    .filter(subscription => subscription.board == board)
    .map(subscription => Text(subscription.area))
  if areas.is_empty() { "no areas" } else { "areas: {areas.sorted().join(" ")}" }
}
