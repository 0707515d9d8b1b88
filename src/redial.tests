test "the delay doubles up to half an hour, and a good call resets it" (chance: u32) {
  var redial = Redial.new()
  now = Clock.monotonic()
  for longest in [2m, 4m, 8m, 16m, 30m, 30m] {
    delay = redial.note_failure("attic", now, chance)
    expect longest / 2 <= delay <= longest
    expect redial.ready_at("attic") == now + delay
  }

  redial.note_success("attic", now)
  expect redial.ready_at("attic") == now
  expect redial.note_failure("attic", now, chance) <= 2m
}

test "a board that has had a call goes behind one that hasn't" {
  var redial = Redial.new()
  redial.note_success("attic", Clock.monotonic())
  expect redial.ready_at("barn") < redial.ready_at("attic")
}
