import time

fn is_open(windows: Str, clock: Str) -> Bool {
  now = time.parse("2027-03-01T{clock}Z") else panic("the test gives a time")
  are_open(windows.words().map(word => Window.read(word) else panic("the test gives windows")), now)
}

test is_open {
  "02:00-04:00", "01:59:59"             => false
  "02:00-04:00", "02:00:00"             => true
  "02:00-04:00", "03:59:59"             => true
  "02:00-04:00", "04:00:00"             => false
  "23:30-00:30", "23:45:00"             => true
  "23:30-00:30", "00:15:00"             => true
  "23:30-00:30", "12:00:00"             => false
  "23:00-00:00", "00:00:00"             => false
  "00:00-24:00", "23:59:59"             => true
  "14:00-15:00 02:00-03:00", "02:30:00" => true
  "", "02:30:00"                        => false
}

test "hours that are unclear are refused" {
  text =
    each("", "02:00", "2:00-4:00", "02:00-02:00", "24:00-01:00", "01:00-24:01", "01:00:30-02:00")
  expect Window.read(text) is none
}

test "a window reads back" (window: Window) { expect Window.read("{window}") == window }
