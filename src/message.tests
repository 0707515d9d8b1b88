import json

const sample = `{"type":"public","area":"c64","origin":"attic","id":"1","seen_by":["attic"],"author":"Ann","subject":"SID","body":"Hello\nall"}`

test "a public message is written as it was read" {
  :public(post) = parse(sample) else panic("it's public")
  expect post.body == "Hello\nall"
  expect post.line() == "{sample}\n"
}

test "requests name an area" {
  expect parse(`{"type":"subscribe","area":"c64"}`) == :subscribe(Request { area: "c64" })
  expect parse(`{"type":"unsubscribe","area":"c64"}`) == :unsubscribe(Request { area: "c64" })
}

test "a message that's incomplete or ambiguous is refused" {
  (from, to) = each(
    (`"c64"`, `"C64"`),
    (`"c64"`, `""`),
    (`["attic"]`, `["the attic"]`),
    (`"id":"1"`, `"id":""`),
    (`"seen_by":["attic"],`, ""),
    (`"author"`, `"writer"`),
    (`"public"`, `"private"`),
  )
  expect parse(sample.replace(from, to)) fails json.Error { .. }
}

test "any post takes one line, and reads back" (post: Post) {
  expect post.line().count("\n") == 1
  expect parse(post.line()) == :public(post)
}

const private_sample = `{"type":"private","to":"barn","origin":"attic","id":"7","seen_by":[],"recipient":"Bob","author":"Ann","subject":"Disk","body":"Still for sale?"}`

test "a private message or a return is written as it was read" {
  text = private_sample.replace("}", each("}", `,"returned":"no route"}`, `,"returned":"loop"}`))
  :private(private) = parse(text) else panic("it's private")
  expect private.line() == "{text}\n"
}

test "a private message needs only its address, origin, id and seen-by list" {
  expect parse(`{"type":"private","to":"barn","origin":"attic","id":"7","seen_by":[]}`)
    == :private(Private { to: "barn", origin: "attic", id: "7", seen_by: [] })
}

test "a private message that's incomplete or ambiguous is refused" {
  (from, to) = each(
    (`"to":"barn",`, ""),
    (`"barn"`, `"Barn"`),
    (`"7"`, `""`),
    (`"seen_by":[],`, ""),
    (`"recipient"`, `"area"`),
  )
  expect parse(private_sample.replace(from, to)) fails json.Error { .. }
}

test "no other value of `returned` is taken, and a post can't have one" {
  value = each(`null`, `""`, `"no_route"`, `"circular"`, `"Loop"`, `false`, `0`, `{"loop":[]}`)
  expect parse(private_sample.replace("}", `,"returned":` + value + "}")) fails json.Error { .. }
  expect parse(sample.replace("}", `,"returned":"loop"}`)) fails json.Error { .. }
}

test "any private message takes one line, and reads back" (private: Private) {
  expect private.line().count("\n") == 1
  expect parse(private.line()) == :private(private)
}

test "a stamp adds the origin, the sender and the hub, once each" {
  var post = Post { area: "c64", origin: "attic", id: "1", seen_by: ["barn"] }
  post.stamp("barn", "hub")
  expect post.seen_by == ["barn", "attic", "hub"]
}
