// The times of day when a neighbor has agreed to be dialed.
import time

const minutes_per_day = 24 * 60

// Minutes since midnight, UTC.
pub type Minute = Int where 0 <= it <= minutes_per_day

// Includes `from` but not `until`, and runs past midnight if `until` is the earlier. Equal ends
// could mean always or never, so they're ruled out.
pub data Window { from: Minute, until: Minute } where from != until and from < minutes_per_day

pub fn Window.has(self, minute: Minute) -> Bool {
  // Going forward from its start, the minute comes before the window has run its length.
  spec length = (@until - @from - 1).floor_mod(1440) + 1
  claim if minute < 1440 { result == ((minute - @from).floor_mod(1440) < length) }

  if @from < @until { @from <= minute < @until } else { minute >= @from or minute < @until }
}

pub fn are_open(windows: [Window], now: Moment) -> Bool {
  spec minute = time.epoch_ms(now).floor_mod(86_400_000) / 60_000
  claim result == windows.any(window => window.has(Minute(minute)))

  clock = time.time_of_day(now)
  windows.any(window => window.has(clock.hour * 60 + clock.minute))
}

pub Window is Shown {
  fn text(self) -> Text { "{format_minute(@from)}-{format_minute(@until)}" }
}

pub Window is FromText {
  misfit = "must be two different times, such as 23:30-02:00, or 00:00-24:00 for all day"

  fn read(text: Str) -> Window? {
    (start, end) = text.cut('-')
    from = try parse_minute(start)
    until = try parse_minute(try end)
    if from == until or from == minutes_per_day { none } else { Window { from, until } }
  }
}

fn format_minute(minute: Minute) -> Text {
  "{(minute / 60).zero_pad(2)}:{(minute % 60).zero_pad(2)}"
}

fn parse_minute(text: Str) -> Minute? {
  if text == "24:00" { return minutes_per_day }
  if text.size != "HH:MM".size { return none }
  clock = try time.TimeOfDay.parse(text)
  clock.hour * 60 + clock.minute
}
