// The messages that boards exchange. Each is one line of JSON in a bundle.
import bytes { Bytes }
import json { Json }

// The name of a board or an area. Capitals are ruled out so that a name has only one spelling, or
// "Attic" in a seen-by list wouldn't keep a message from going back to "attic".
pub type Name = Text where is_name(it), "must be lower-case letters, digits and . - _ : /"

fn is_name(text: Str) -> Bool {
  not text.is_empty()
    and text.bytes.all(byte => byte is 'a'..='z' | '0'..='9' | '.' | '-' | '_' | ':' | '/')
}

pub type Id = Text where not it.is_empty(), "can't be empty"

// A public message. `origin` is the board where it was written, which chose its `id`.
pub data Post {
  area: Name,
  origin: Name,
  id: Id,
  seen_by: List<Name>,
  author: Text = "",
  subject: Text = "",
  body: Text = "",
}

// Why a private message can't go on.
pub table Obstacle | words: Str {
  no_route         | "no route"
  circular         | "loop"
}

pub Obstacle is Json {
  fn written_as(self) -> Text { @words }
}

// A message for one person, on the board `to`. Only a return has `returned`.
pub data Private {
  to: Name,
  origin: Name,
  id: Id,
  seen_by: List<Name>,
  recipient: Text = "",
  author: Text = "",
  subject: Text = "",
  body: Text = "",
  returned: Obstacle? = none,
}

pub Private is Json { null_is_none = false }

// A post is written to an area, and a private message to a board.
pub type Address = area(Name) | board(Name)

// What two copies of a message have in common, whichever routes they took.
pub data MailKey { address: Address, origin: Name, id: Id }

pub MailKey is Bytes {
  version = 2

  fn upgrade(take old: PostKey) -> MailKey {
    MailKey { address: :area(old.area), origin: old.origin, id: old.id }
  }
}

// The key in a spool from before private mail.
data PostKey { area: Name, origin: Name, id: Id }

pub PostKey is Bytes

// A neighbor's request about one of its own subscriptions.
pub data Request { area: Name }

pub type Message = public(Post) | private(Private) | subscribe(Request) | unsubscribe(Request)

pub Message is Json { tag = :member("type") }

pub fn Post.key(self) -> MailKey {
  claim result.address == :area(@area) and result.origin == @origin and result.id == @id

  MailKey { address: :area(@area), origin: @origin, id: @id }
}

pub fn Post.stamp(edit self, sender: Name, hub: Name) {
  claim every board: Name {
    @seen_by.has(board)
      == ((old @seen_by).has(board) or board == @origin or board == sender or board == hub)
  }

  claim self == Post { ..old self, seen_by: @seen_by }

  add_stamp(edit @seen_by, @origin, sender, hub)
}

// Notes that a message has come from `sender` to `hub`. They and its origin have all seen it,
// whether or not the sender said so.
fn add_stamp(edit seen_by: List<Name>, origin: Name, sender: Name, hub: Name) {
  seen_by.push_unique(origin)
  seen_by.push_unique(sender)
  seen_by.push_unique(hub)
}

// Returns the post as it's sent in a bundle, with its line ending.
pub fn Post.line(self) -> Text {
  claim result.ends_with("\n") and parse(result[..result.size - 1]) == :public(self)

  json.encode(Message.public(self)) + "\n"
}

pub fn Private.key(self) -> MailKey {
  claim result.address == :board(@to) and result.origin == @origin and result.id == @id

  MailKey { address: :board(@to), origin: @origin, id: @id }
}

pub fn Private.stamp(edit self, sender: Name, hub: Name) {
  add_stamp(edit @seen_by, @origin, sender, hub)
}

// Returns what `hub` sends back in this message's place.
pub fn Private.as_return(self, hub: Name, obstacle: Obstacle) -> Private {
  claim is_return_of(result.key(), @key(), hub) and result.key() != @key()
  claim result.seen_by == [hub] and result.returned == obstacle
  claim result.recipient == @recipient and result.author == @author
  claim result.subject == @subject and result.body == @body

  Private {
    ..self,
    to: @origin,
    origin: hub,
    id: "{@to} {@id}",
    seen_by: [hub],
    returned: obstacle,
  }
}

pub spec fn is_return_of(reply: MailKey, key: MailKey, hub: Name) -> Bool {
  key.address is :board(to)
    and reply.address == :board(key.origin)
    and reply.origin == hub
    and reply.id.bytes == to.bytes + [' '] + key.id.bytes
}

pub fn Private.line(self) -> Text {
  claim result.ends_with("\n") and parse(result[..result.size - 1]) == :private(self)

  json.encode(Message.private(self)) + "\n"
}

// Returns none for a request.
pub fn Message.key(self) -> MailKey? {
  match self {
    :public(post) => post.key()
    :private(private) => private.key()
    :subscribe(_) | :unsubscribe(_) => none
  }
}

pub fn MailKey.is_private(self) -> Bool { @address is :board(_) }

// Names the message for the log.
pub fn MailKey.describe(self) -> LogLine {
  match @address {
    :area(area) => "the post in {area} from {@origin} with id {@id}"
    :board(to) => "the private message to {to} from {@origin} with id {@id}"
  }
}

// An unknown field is an error, since the hub would otherwise forward the message without it.
pub fn parse(line: [u8]) -> Message { json.decode_strict<Message>(line) }
