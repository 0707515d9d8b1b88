test "calls in both directions share the modems" {
  var switchboard = Switchboard.new(2)
  expect switchboard.answer() == 0 and switchboard.dial("attic") == 1
  expect switchboard.answer() is none and switchboard.dial("barn") is none
  switchboard.hang_up(0)
  expect switchboard.dial("barn") == 0
}

test "a board that's being dialed can't call in until that call ends" {
  var switchboard = Switchboard.new(3)
  expect switchboard.dial("attic") == 0 and switchboard.answer() == 1
  expect not switchboard.admit(1, "attic")
  switchboard.hang_up(0)
  expect switchboard.admit(1, "attic")
  expect switchboard.dial("attic") is none
}
