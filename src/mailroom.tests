const boards: List<Name> = ["attic", "barn", "cellar"]

// All three boards subscribe to c64.
fn club() -> Mailroom {
  var room = Mailroom.new()
  room.set_neighbors(Set.of(boards))
  for board in boards {
    room.subscribe(Set.of([Subscription { board, area: "c64" }]))
  }

  room
}

fn post_seen_by(take seen_by: List<Name>) -> Post {
  Post { area: "c64", origin: "far", id: "1", seen_by }
}

fn Mailroom.recipients(self, post: Post) -> Text {
  boards.filter(board => @is_queued(post.key(), board)).join(" ")
}

test "a post is queued for the subscribers that haven't seen it" {
  var room = club()
  room.subscribe(Set.of([Subscription { board: "barn", area: "amiga" }]))
  post = post_seen_by(["attic"])
  elsewhere = Post { ..post, area: "amiga" }
  room.accept_post(post)
  room.accept_post(elsewhere)
  expect room.recipients(post) == "barn cellar"
  expect room.recipients(elsewhere) == "barn"
}

test "a second copy isn't queued, even long after the first was delivered" {
  var room = club()
  post = post_seen_by(["attic"])
  room.accept_post(post)
  for board in boards { room.confirm(board, [post.key()]) }
  room.discard_delivered()
  expect room.parcels.is_empty()

  room.accept_post(post_seen_by(["barn"]))
  expect room.recipients(post) == ""
}

test "a second copy takes the first out of the queues of the boards that it has passed" {
  var room = club()
  post = post_seen_by(["attic"])
  room.accept_post(post)
  room.accept_post(post_seen_by(["barn"]))
  expect room.recipients(post) == "cellar"
}

test "two boards may choose the same id" {
  var room = club()
  room.accept_post(post_seen_by(boards))
  other = Post { ..post_seen_by([]), origin: "farther" }
  room.accept_post(other)
  expect room.recipients(other) == "attic barn cellar"
}

test "unsubscribing cancels waiting mail, and subscribing again doesn't bring it back" {
  var room = club()
  post = post_seen_by([])
  room.accept_post(post)
  room.unsubscribe(Set.of([Subscription { board: "barn", area: "c64" }]))
  room.subscribe(Set.of([Subscription { board: "barn", area: "c64" }]))
  expect room.recipients(post) == "attic cellar"
}

test "a board that's no longer a neighbor keeps its mail, and gets no more" {
  var room = club()
  early = post_seen_by([])
  late = Post { ..early, id: "2" }
  room.accept_post(early)
  room.set_neighbors(Set.of(boards[..2]))
  room.accept_post(late)
  expect room.recipients(early) == "attic barn cellar"
  expect room.recipients(late) == "attic barn"
}

test "mail that's over a board's limit isn't a reason to call it" {
  var room = club()
  post = post_seen_by(["attic"])
  room.accept_post(post)
  size = post.line().size
  expect room.has_mail_for("barn", size)
  expect not room.has_mail_for("barn", size - 1)
  expect not room.has_mail_for("attic", size)
}

// There are few of each, so that generated steps often meet.
type Board = attic | barn | cellar
type Area = c64 | amiga
type Number = one | two | three

type Step =
  | subscribe(Board, Area)
  | unsubscribe(Board, Area)
  | arrive(Area, Number, seen_by: List<Board>)
  | confirm_oldest(Board)
  | discard

test "the queues match a plain list of deliveries" (steps: List<Step>) {
  var room = club()
  var subscribed = Board.all.map(board => (board, Area.c64))
  var arrived = List<(Area, Number)>(), owed = List<(Board, Area, Number)>()
  for step in steps {
    match step {
      :subscribe(board, area) => {
        room.subscribe(Set.of([Subscription { board: board.name, area: area.name }]))
        subscribed.push((board, area))
      }
      :unsubscribe(board, area) => {
        room.unsubscribe(Set.of([Subscription { board: board.name, area: area.name }]))
        subscribed.retain(pair => pair != (board, area))
        owed.retain(((to, of, _)) => (to, of) != (board, area))
      }
      :arrive(area, number, seen) => {
        seen_by = seen.map(board => Name(board.name))
        room.accept_post(Post { area: area.name, origin: "far", id: number.name, seen_by })
        for board in Board.all {
          if subscribed.has((board, area)) and not arrived.has((area, number)) {
            owed.push((board, area, number))
          }
        }

        for board in seen { owed.retain(delivery => delivery != (board, area, number)) }
        arrived.push((area, number))
      }
      :confirm_oldest(board) => {
        room.confirm(
          board.name,
          room.letters_for(board.name).first_items(1).map(letter => letter.key),
        )
        if owed.find_where(delivery => delivery.0 == board) is some(at) { owed.remove(at) }
      }
      :discard => room.discard_delivered()
    }

    for board in Board.all {
      expected = owed.filter(delivery => delivery.0 == board).map(((_, area, number)) => {
        MailKey { address: :area(area.name), origin: "far", id: number.name }
      })

      expect room.letters_for(board.name).map(letter => letter.key) == expected
    }
  }
}
