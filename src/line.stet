// A simulated telephone line, which is a TCP connection, and the phrases that are said on it.
import error
import net
import streams
import tasks
import ./message { Name }

const chunk_bytes = 64 << 10

pub type Phrase =
  | connect(answerer: Name)
  | busy
  | hello(caller: Name, password: Text)
  | welcome
  | bundle(number: Int)
  | end
  | got(number: Int)
  | refused  // A board's reason could quote a password or private mail, so it's never kept.
  | done

fn Phrase.spelling(self) -> Text {
  match self {
    :connect(answerer) => "CONNECT {answerer}"
    :busy => "BUSY"
    :hello(caller, password) => "HELLO {caller} {password}"
    :welcome => "WELCOME"
    :bundle(number) => "BUNDLE {number}"
    :end => "END"
    :got(number) => "GOT {number}"
    :refused => "REFUSED"
    :done => "DONE"
  }
}

pub fn Phrase.parse(line: [u8]) -> Phrase? {
  text = try line.utf8()
  match text.words().list() {
    ["CONNECT", answerer] => :connect(try Name.of(answerer))
    ["BUSY"] => :busy
    ["HELLO", caller, password] => :hello(try Name.of(caller), password)
    ["WELCOME"] => :welcome
    ["BUNDLE", number] => :bundle(try number.to_int())
    ["END"] => :end
    ["GOT", number] => :got(try number.to_int())
    ["REFUSED", ..] => :refused
    ["DONE"] => :done
    else => none
  }
}

// Describes a phrase that wasn't the one we were waiting for. That's logged, so it leaves out what
// follows the first word, which could be a password.
pub fn Phrase.as_error(self) -> error.Error {
  match self {
    :busy => error.other("busy")
    :connect(_) => error.other("didn't expect CONNECT with that name")
    :got(_) => error.other("didn't expect GOT with that number")
    else => error.other("didn't expect {@spelling().cut(' ').0}")
  }
}

// Dropping a Line hangs up.
pub type Line {
  connection: net.Conn,
  lines: streams.LineReader,
  max_silence: Duration,
  grace_ends: MonotonicTime = MonotonicTime.distant_past(),
}

pub fn Line.new(take connection: net.Conn, max_line_bytes: Size, max_silence: Duration) -> Line {
  Line { connection, lines: streams.LineReader.new(max_line_bytes), max_silence }
}

// Silence only begins to count once `grace` has passed. This replaces any earlier grace.
pub fn Line.set_grace(edit self, grace: Duration) { @grace_ends = Clock.monotonic() + grace }

pub fn Line.say(self, phrase: Phrase) { @send("{phrase.spelling()}\n") }

pub fn Line.refuse(self, reason: Str) { @send("REFUSED {reason}\n") }

pub fn Line.send(self, text: Str) {
  // It writes all of the text once: what it can during the grace, and then the rest.
  claim before net.write_counted(_, bytes, _) {
    bytes == text.bytes and net.write_counted never called and net.Conn.add never called
  }

  claim before net.Conn.add(_, rest) {
    net.Conn.add never called
      and (net.write_counted called or rest == text.bytes)
      and every net.write_counted returned outcome { rest == text.bytes[outcome.1..] }
  }

  claim if succeeds { net.Conn.add returned _ }

  var sent = 0
  grace = @grace_ends - Clock.monotonic()
  if grace > 0s {
    sent = tasks.limit_waits(grace, () => net.write_counted(@connection, text, forever)).1
  }

  // Left to itself, a write gives up on a board that takes less than 64 KB in 30 seconds.
  tasks.idle_write_timeout(@max_silence, () => @connection.add(text.bytes[sent..]))
}

pub fn Line.hear(edit self) -> Phrase {
  line = @read_line() else fail error.other("a line was too long")
  Phrase.parse(line) else fail error.other("heard something that isn't in the protocol")
}

pub fn Line.hear_exactly(edit self, expected: Phrase) {
  claim if succeeds { last Line.hear returned heard and heard == expected }

  phrase = @hear()
  if phrase != expected { fail phrase.as_error() }
}

// Returns none for a line that's too long, which is skipped. Fails if the call has dropped.
pub fn Line.read_line(edit self) -> List<u8>? {
  _ = @lines.next(
    () => some(receive(@connection, @max_silence, @grace_ends))
  ) catch streams.LineTooLong(_) {
    return none
  }

  copy @lines.line()
}

// The limit is on each silence and not on the whole line, which may be slow to arrive. A board
// isn't silent while it's still taking in what was sent to it.
fn receive(connection: net.Conn, max_silence: Duration, grace_ends: MonotonicTime) -> List<u8> {
  var chunk = List<u8>(), outcome: Net.read = :timed_out
  grace = grace_ends - Clock.monotonic()
  if grace > 0s {
    outcome = tasks.limit_waits(grace, () => Net.read(connection, edit chunk, chunk_bytes))
  }

  if outcome is :timed_out {
    outcome = net.read_or_idle(connection, edit chunk, chunk_bytes, max_silence)
  }

  match outcome {
    :ok(_) => chunk
    :closed | :malformed => fail error.other("no carrier")
    :timed_out => fail error.failed("the line went silent", :timed_out, :peer)
    :canceled => fail error.stopped("the call was stopped")
  }
}
