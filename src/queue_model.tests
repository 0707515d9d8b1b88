// Scenes in which boards refuse or hang up on any of their posts, and have any limit.
import tasks
import server/scenarios { kill, start, wait, write_bytes_until }
import ./club {
  Answer, answer_bundles, bundle, call_in, deliver, limited, neighbor, post, say, status, with_hub,
}

with scenarios

// A bundle has room for two short posts or one long one. A huge one is too large for any.
table Length | padding: Size {
  short      | 0
  long       | 100
  huge       | 200
}

data Draft { length: Length, answer: Answer }
type Drafts = List<Draft> where it.size <= 8
type Limit = Int where 1 <= it <= 5

fn Draft.line(self, id: Int, seen_by: Str = "attic") -> Text {
  post(id, seen_by, "x".repeat(@length.padding))
}

// A bundle gets the harshest answer of any of its posts. An id is a position in `drafts`.
fn answer_to(drafts: [Draft], ids: [Int]) -> Answer {
  ids.map(id => drafts[id].answer).max_by(answer => Int(answer)) else :confirm
}

// A plain list of the posts that are waiting for a board. `dropped` has an id once for each call
// that ended at it.
data Queue { limit: Limit?, waiting: List<Int> = [], dropped: List<Int> = [] }

fn Queue.drops(self, id: Int) -> Int { @dropped.count(other => other == id) }

fn Queue.send_to_back(edit self, id: Int) {
  @waiting.retain(other => other != id)
  @waiting.push(id)
}

// Returns the bundles of the next call, and changes the list as the board's answers will.
fn Queue.next_call(edit self, drafts: [Draft]) -> List<List<Int>> {
  var offers = List<List<Int>>(), offered = 0
  var rest = @waiting.filter(id => drafts[id].length != :huge)
  while not rest.is_empty() and @limit != offered {
    can_pair = rest.first_items(2).count(id => drafts[id].length == :short and @drops(id) < 2) == 2
    var ids: List<Int> = [rest.remove(0)]
    if can_pair and @limit != offered + 1 { ids.push(rest.remove(0)) }
    offered += ids.size
    var tries: List<List<Int>> = [ids]
    if ids.size > 1 and answer_to(drafts, ids) is :refuse { tries.append(ids.map(id => [id])) }
    for offer in tries {
      offers.push(offer)
      match answer_to(drafts, offer) {
        :confirm => @waiting.retain(id => not offer.has(id))
        :refuse => if offer.size == 1 and @limit is not none { @send_to_back(offer[0]) }
        :hang_up => {
          @dropped.extend(offer)
          for id in offer {
            if @drops(id) >= 3 { @send_to_back(id) }
          }

          return offers
        }
      }
    }
  }

  offers
}

// Calls in four times, and expects the bundles that the plain list gives.
fn expect_calls(board: Str, drafts: [Draft], take queue: Queue) -> Size {
  for _ in 0..4 {
    call_in(board)
    var reply: Text? = "DONE\n"
    for at, ids in queue.next_call(drafts) {
      lines = ids.map(id => drafts[id].line(id, "attic hub"))
      expect say(board, reply else panic("it has hung up")) == bundle(at + 1, lines)
      reply = match answer_to(drafts, ids) {
        :confirm => "GOT {at + 1}\n"
        :refuse => "REFUSED no\n"
        :hang_up => none
      }
    }

    // It reads until the hub hangs up, since another call before then would hear BUSY. Noise ends
    // a call as hanging up does.
    last_words = write_bytes_until(board, reply else "+++\n", 2s, _ => false).body
    expect last_words == if reply is none { "" } else { "DONE\n" }
  }

  queue.waiting.size
}

test "boards that call at once each get what their own limit allows, whatever they answer" (
  drafts: Drafts,
  barn_limit: Limit,
  den_limit: Limit?,
) {
  boards = [("barn", some(barn_limit)), ("den", den_limit)]
  with_hub(
    [neighbor("attic")] + boards.map(((board, limit)) => limited(neighbor(board), limit)),
    () => {
      for id, draft in drafts { deliver("attic", [draft.line(id)]) }
      wait(1s)  // Both modems are needed, so any earlier call has to be over.
      waiting = List.filled_by(drafts.size, id => Int(id))
      left = simulate(only: [], () => tasks.map(boards, ((board, limit)) => {
        expect_calls(board, drafts, Queue { limit, waiting })
      }))

      for at, (board, _) in boards { expect status().contains("{board}: {left[at]} waiting") }
    },
  )
}

type Calls = Int where 1 <= it <= 4
type Event = arrive(Draft) | call(Calls) | change_mind(Answer) | restart
type Events = List<Event> where it.size <= 16

test "a queue matches a plain list, as mail arrives between calls and restarts" (
  events: Events,
  limit: Limit?,
) {
  with_hub([neighbor("attic"), limited(neighbor("barn"), limit)], () => {
    var drafts = List<Draft>(), queue = Queue { limit }
    for event in events {
      match event {
        :arrive(draft) => {
          deliver("attic", [draft.line(drafts.size)])
          queue.waiting.push(drafts.size)
          drafts.push(draft)
        }
        :call(times) => for _ in 0..times {
          expect answer_bundles("barn", ids => answer_to(drafts, ids)) == queue.next_call(drafts)
        }
        :change_mind(answer) => if queue.waiting.first() is some(id) { drafts[id].answer = answer }
        :restart => {
          kill()
          start([])
          queue = Queue { limit, waiting: queue.waiting.sorted() }
        }
      }
    }

    expect status().contains("barn: {queue.waiting.size} waiting")
  })
}

test "a post that a board refuses or hangs up on isn't lost, blocks no other and breaks no limit" {
  answers = [each(Answer.all), each(Answer.all), each(Answer.all)]
  limit = each<Limit?>(none, 1, 2)
  drafts = answers.map(answer => Draft { length: :short, answer })
  ids = List.filled_by(drafts.size, id => Int(id))
  with_hub([neighbor("attic"), limited(neighbor("barn"), limit)], () => {
    deliver("attic", ids.map(id => post(id)))
    var taken = List<Int>()
    for _ in 0..3 * ids.size {
      offers = answer_bundles("barn", offer => answer_to(drafts, offer))
      expect Set.of(offers.flat_map(offer => offer)).size <= (limit else ids.size)
      for offer in offers {
        if answer_to(drafts, offer) is :confirm { taken.extend(offer) }
      }
    }

    expect taken.sorted() == ids.filter(id => answers[id] is :confirm)

    // Once the board is mended, it gets the others too.
    for _ in ids {
      taken.extend(answer_bundles("barn", _ => :confirm).flat_map(offer => offer))
    }

    expect taken.sorted() == ids
  })
}
