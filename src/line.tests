import error
import fake_net
import net

test "every phrase reads back" {
  text = each(
    "CONNECT hub",
    "BUSY",
    "HELLO attic s3cret!",
    "WELCOME",
    "BUNDLE 1",
    "END",
    "GOT 12",
    "REFUSED",
    "DONE",
  )
  expect Phrase.parse(text)?.spelling() == text
}

test "a refusal's reason is dropped" { expect Phrase.parse("REFUSED no room") == :refused }

test "noise isn't a phrase" {
  expect Phrase.parse(each("", "+++", "GOT", "GOT one", "HELLO Attic x", "DONE now")) is none
}

test "a password isn't put in an error" {
  expect not "{Phrase.hello("attic", "s3cret").as_error()}".contains("s3cret")
}

// Returns a line that allows 8 bytes and a minute's silence, and its far end.
fn connected() -> (Line, net.Conn) {
  listener = net.listen("127.0.0.1", 2400)
  far_end = net.connect("127.0.0.1", 2400)
  :ok(near_end) = listener.next_client() else panic("a client has connected")
  (Line.new(near_end, 8, 1m), far_end)
}

test "a long line is skipped, and silence ends the call" with fake_net {
  var (line, far_end) = connected()
  far_end.add("a very long line\nGOT 1\r\n")
  expect line.read_line() is none
  expect line.hear() == :got(1)
  expect line.hear() fails error.Error { cause: :timed_out, .. }
}

test "a phrase that's cut off by a dropped call isn't heard" with fake_net {
  var (line, far_end) = connected()
  far_end.add("GOT 1")
  Net.close(far_end)
  expect line.hear() fails e and "{e}" == "no carrier"
}
