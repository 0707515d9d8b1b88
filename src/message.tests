import json

const sample = `{"type":"public","area":"c64","origin":"attic","id":"1","seen_by":["attic"],"author":"Ann","subject":"SID","body":"Hello\nall"}`

test "a public message is written as it was read" {
  :public(post) = parse(sample) else panic("it's public")
  expect post.body == "Hello\nall"
  expect post.line() == "{sample}\n"
}

test "requests name an area" {
  expect parse(`{"type":"subscribe","area":"c64"}`) == :subscribe(Request { area: "c64" })
  expect parse(`{"type":"unsubscribe","area":"c64"}`) == :unsubscribe(Request { area: "c64" })
}

test "a message that's incomplete or ambiguous is refused" {
  (from, to) = each(
    (`"c64"`, `"C64"`),
    (`"c64"`, `""`),
    (`["attic"]`, `["the attic"]`),
    (`"id":"1"`, `"id":""`),
    (`"seen_by":["attic"],`, ""),
    (`"author"`, `"writer"`),
    (`"public"`, `"private"`),
  )
  expect parse(sample.replace(from, to)) fails json.Error { .. }
}

test "any post takes one line, and reads back" (post: Post) {
  expect post.line().count("\n") == 1
  expect parse(post.line()) == :public(post)
}

test "a stamp adds the origin, the sender and the hub, once each" {
  var post = Post { area: "c64", origin: "attic", id: "1", seen_by: ["barn"] }
  post.stamp("barn", "hub")
  expect post.seen_by == ["barn", "attic", "hub"]
}
