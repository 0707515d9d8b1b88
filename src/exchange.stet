// The two halves of a call: taking a neighbor's bundles, and handing over ours.
import error
import ./bundles { Letter }
import ./config { Config, Neighbor }
import ./line { Line, Phrase }
import ./message { Message, MailKey }
import ./post_office { PostOffice }

pub shared port Mail = PostOffice {
  receive,
  confirm,
  letters_for,
  suspects_for,
  note_drop,
  send_to_back,
  has_mail_for,
  saved_wait,
  save_wait,
  tidy,
}

// Why a bundle wasn't taken. Its sender is told, and keeps it.
data Refusal { reason: LogLine }

// Takes bundles until the neighbor has no more.
pub fn take_bundles(edit line: Line, hub: Config, neighbor: Neighbor) {
  claim before take_bundle(_, own, from, number) {
    own.name == hub.name
      and from.name == neighbor.name
      and last Line.hear returned :bundle(heard)
      and heard == number
  }

  // It only says GOT if something has been stored since the last heading.
  claim before Line.say(_, _) {
    after Line.hear returned _ { Mail.receive returned _ }
  }

  loop {
    phrase = line.hear()
    match phrase {
      :done => return
      :bundle(number) => take_bundle(edit line, hub, neighbor, number) catch Refusal(refusal) {
        Log.line("refused bundle {number} from {neighbor.name}: {refusal.reason}")
        line.refuse("{refusal.reason}")
      }
      :refused => fail error.other("out of turn, {neighbor.name} refused a bundle")
      else => fail phrase.as_error()
    }
  }
}

fn take_bundle(edit line: Line, hub: Config, neighbor: Neighbor, number: Int) {
  // The neighbor will discard its copy, so ours has to be on disk first.
  claim before Line.say(_, phrase) { phrase == :got(number) and Mail.receive returned _ }

  // What's stored is all that was read, under the name of the board that sent it.
  claim before Mail.receive(sender, own_name, stored) {
    sender == neighbor.name
      and own_name == hub.name
      and read_bundle.calls.size == 1
      and last read_bundle returned messages
      and stored == messages
  }

  claim if succeeds { Line.say returned _ }

  messages = read_bundle(edit line, hub.max_bundle_bytes)
  count = messages.size
  later_copies = Mail.receive(neighbor.name, hub.name, messages) catch e {
    Log.line("can't write to the spool: {e}")
    fail Refusal { reason: "it can't be stored now" }
  }

  var report: LogLine = "took bundle {number} from {neighbor.name}, messages: {count}"
  if later_copies > 0 { report.add(", already known: {later_copies}") }
  Log.line(report)
  line.say(:got(number))
}

// Reads to the end of the bundle even if it's refused, so that the call can go on.
fn read_bundle(edit line: Line, max_bytes: Size) -> List<Message> {
  // It returns a message for each line that it read before the first END, in order.
  claim if succeeds {
    reads = Line.read_line.calls
    reads.size == result.size + 1
      and reads[result.size].result is some(some(last_line))
      and last_line.trim() == "END"
      and every at, parsed in result {
        reads[at].result is some(some(text))
          and text.trim() != "END"
          and message.parse(text) == parsed
      }
  }

  var texts = List<List<u8>>(), room: Size? = max_bytes
  loop {
    invariant if room is not none {
      Line.read_line.calls.size == texts.size and every at, kept in texts {
        Line.read_line.calls[at].result is some(some(heard))
          and heard == kept
          and kept.trim() != "END"
      }
    }

    text = line.read_line() else {
      room = none
      continue
    }

    if text.trim() == "END" { break }
    room = if room is some(left) { Size.of(left - text.size - 1) } else { none }
    if room is not none { texts.push(text) }
  }

  if room is none { fail Refusal { reason: "it's over {max_bytes} bytes" } }
  var messages = List<Message>()
  for at, text in texts {
    invariant messages.size == at and every i in 0..at { message.parse(texts[i]) == messages[i] }

    messages.push(message.parse(text) catch e { fail Refusal { reason: "message {at + 1}: {e}" } })
  }

  messages
}

// Sends the mail that's waiting, until the neighbor has been offered as much as it takes on a call.
// Returns false if it refused a message, which is kept.
pub fn give_waiting_mail(edit line: Line, neighbor: Neighbor) -> Bool {
  // The mail is this neighbor's, packed for its size limit. It goes in order, and none is skipped.
  claim before Mail.letters_for(board) { board == neighbor.name }
  claim before bundles.sendable(letters, max_bytes) {
    max_bytes == neighbor.max_bundle_bytes
      and last Mail.letters_for returned queue
      and letters == queue
  }

  claim never uses offer_once except [offer_with_retries]
  claim before offer_with_retries(_, to, _, bundle) {
    to.name == neighbor.name
      and not bundle.is_empty()
      and bundles.bytes_in(bundle) <= neighbor.max_bundle_bytes
      and last bundles.sendable returned waiting
      and 0 <= count_offered() <= waiting.size - bundle.size
      and bundle == waiting[count_offered()..count_offered() + bundle.size]
  }

  // It's offered no more different messages than its limit, whatever it answers.
  claim before offer_with_retries(_, _, _, bundle) {
    if neighbor.message_limit() is some(most) { count_offered() + bundle.size <= most }
  }

  // A message at which calls keep ending is offered alone.
  claim before Mail.suspects_for(board) { board == neighbor.name }
  claim before offer_with_retries(_, _, _, bundle) {
    last Mail.suspects_for returned suspects
      and (bundle.size == 1 or every letter in bundle { not suspects.has(letter.key) })
  }

  // Nothing else cuts a bundle short, and only the limit leaves any mail unoffered.
  claim before offer_with_retries(_, _, _, bundle) {
    last bundles.sendable returned waiting
      and last Mail.suspects_for returned suspects
      and if waiting.get(count_offered() + bundle.size) is some(next) {
        bundles.shuts_out(bundle, next, neighbor.max_bundle_bytes, suspects)
          or is_limit(neighbor, count_offered() + bundle.size)
      }
  }

  claim if succeeds {
    last bundles.sendable returned waiting
      and (count_offered() == waiting.size or is_limit(neighbor, count_offered()))
  }

  // It changes no other board's queue.
  claim never uses Mail except [
    Mail.letters_for,
    Mail.suspects_for,
    Mail.confirm,
    Mail.note_drop,
    Mail.send_to_back,
  ]
  claim before Mail.confirm(receiver, _) { receiver == neighbor.name }
  claim before Mail.note_drop(board, _) { board == neighbor.name }
  claim before Mail.send_to_back(board, _) { board == neighbor.name }

  claim before offer_once(_, _, number, _) { number == offer_once.calls.size + 1 }
  claim if succeeds {
    result == every offer_with_retries returned refused { refused == 0 }
  }

  letters = bundles.sendable(Mail.letters_for(neighbor.name), neighbor.max_bundle_bytes)
  suspects = Mail.suspects_for(neighbor.name)
  limit = neighbor.message_limit() else letters.size
  allowed = letters.first_items(limit)
  var number = 0, offered = 0, refused = 0
  while offered < allowed.size {
    invariant offered == count_offered() and offered <= allowed.size

    bundle = bundles.fill(allowed[offered..], neighbor.max_bundle_bytes, suspects)
    refused += offer_with_retries(edit line, neighbor, edit number, bundle)
    offered += bundle.size
  }

  line.say(:done)
  refused == 0
}

// The different messages that have been offered. Each was confirmed, or was refused alone.
spec fn count_offered() -> Int {
  count_confirmed() + offer_with_retries.calls.sum(call => call.result else 0)
}

spec fn count_confirmed() -> Int { Mail.confirm.calls.sum(call => call.args.keys.size) }

spec fn is_limit(neighbor: Neighbor, count: Int) -> Bool {
  neighbor.message_limit() is some(most) and count == most
}

// Offers a bundle, and if it has several messages and is refused, then each of them alone. Returns
// how many were refused alone. `number` is that of the last bundle on this call.
fn offer_with_retries(
  edit line: Line,
  neighbor: Neighbor,
  edit number: Int,
  bundle: [Letter],
) -> Size {
  claim before offer_once(_, to, _, offered) {
    earlier = offer_once.calls.size
    to.name == neighbor.name
      and if earlier == 0 {
        offered == bundle
      } else {
        bundle.size > 1
          and offer_once.calls[0].result == false
          and offered.size == 1
          and bundle.get(earlier - 1) == offered[0]
      }
  }

  // No message is left behind unless the neighbor has refused it alone.
  claim if succeeds {
    every letter in bundle {
      any offer_once(_, _, _, offered) returned taken {
        offered.has(letter) and (taken or offered.size == 1)
      }
    }
  }

  claim if succeeds {
    count_confirmed() + result == bundle.size and (result == 0) == has_refused_none_alone()
  }

  // A message goes to the back as soon as it's refused alone, just if the neighbor has a limit.
  claim before Mail.send_to_back(_, key) {
    last offer_once(_, _, _, offered) returned false and offered.size == 1 and offered[0].key == key
  }

  claim if succeeds {
    Mail.send_to_back.calls.size == if neighbor.message_limit() is not none { result } else { 0 }
  }

  number += 1
  if offer_once(edit line, neighbor, number, bundle) { return 0 }
  if bundle is [only] {
    note_refused_alone(neighbor, only.key)
    return 1
  }

  var refused = 0
  for at, letter in bundle {
    invariant offer_once.calls.size == at + 1 and count_confirmed() == at - refused
    invariant (refused == 0) == has_refused_none_alone()

    number += 1
    if not offer_once(edit line, neighbor, number, [letter]) {
      note_refused_alone(neighbor, letter.key)
      refused += 1
    }
  }

  refused
}

fn note_refused_alone(neighbor: Neighbor, key: MailKey) {
  Log.line("kept {key.describe()}, which {neighbor.name} refused")

  // At the front it would use up the limit on every call.
  if neighbor.message_limit() is not none { Mail.send_to_back(neighbor.name, key) }
}

spec fn has_refused_none_alone() -> Bool {
  every offer_once(_, _, _, offered) returned taken { taken or offered.size != 1 }
}

// Sends one bundle, and records what became of it. Returns true if it was confirmed, and false if
// it was refused.
fn offer_once(edit line: Line, neighbor: Neighbor, number: Int, bundle: [Letter]) -> Bool {
  // Mail leaves the queue only when the neighbor has confirmed this very bundle.
  claim before Mail.confirm(receiver, keys) {
    last Line.hear returned answer
      and answer == :got(number)
      and receiver == neighbor.name
      and keys == bundle.map(letter => letter.key)
  }

  // Before it listens for that, it has written the heading, these letters and END, and no more.
  claim before Line.send(_, written) {
    match Line.send.calls.size {
      0 => written == "BUNDLE {number}\n"
      1 => written == bundles.text_of(bundle)
      2 => written == "END\n"
      else => false
    }
  }

  claim before Line.hear(_) { Line.send.calls.size == 3 and Line.send never failed }
  claim if succeeds { result == Mail.confirm returned _ }
  claim if succeeds {
    count_confirmed() == if result { bundle.size } else { 0 }
  }

  claim if succeeds and not result { last Line.hear returned :refused }

  // However the call ends, it counts against these messages just if they got no answer.
  claim before Mail.note_drop(_, keys) { keys == bundle.map(letter => letter.key) }
  claim Mail.note_drop.calls.size
    == if Line.hear returned :got(number) or Line.hear returned :refused { 0 } else { 1 }

  keys = bundle.map(letter => letter.key)
  reply = send_and_hear_reply(edit line, neighbor, number, bundle) catch e {
    Mail.note_drop(neighbor.name, keys)
    fail e
  }

  if reply is :refused {
    Log.line("kept bundle {number}, which {neighbor.name} refused")
    return false
  }

  Mail.confirm(neighbor.name, keys)
  Log.line("gave bundle {number} to {neighbor.name}, messages: {bundle.size}")
  true
}

// Returns the neighbor's GOT or REFUSED, and fails if it gives neither.
fn send_and_hear_reply(
  edit line: Line,
  neighbor: Neighbor,
  number: Int,
  bundle: [Letter],
) -> Phrase {
  text = bundles.text_of(bundle)
  line.set_grace(neighbor.transit_time(text.size))
  line.say(:bundle(number))
  line.send(text)
  line.say(:end)

  reply = line.hear()
  line.set_grace(0s)
  if reply != :got(number) and reply is not :refused { fail reply.as_error() }
  reply
}
