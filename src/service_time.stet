// Times in a timetable. They count from the start of the service day, so a night bus that leaves
// ten minutes after midnight does so at 24:10:00.

pub type Seconds = Int where 0 <= it < 48 * 3600
pub data Time { seconds: Seconds }

pub Time is Shown {
  fn text(self) -> Text {
    (hours, minutes, seconds) = (@seconds / 3600, @seconds / 60 % 60, @seconds % 60)
    "{hours.zero_pad(2)}:{minutes.zero_pad(2)}:{seconds.zero_pad(2)}"
  }
}

pub Time is FromText {
  misfit = "must be a time from 00:00:00 to 47:59:59"

  // The seconds may be left out.
  fn read(text: Str) -> Time? {
    (hours, rest) = text.cut(':')
    (minutes, seconds) = (try rest).cut(':')
    total = (try two_digits(hours)) * 3600
      + (try two_digits(minutes)) * 60
      + (try two_digits(seconds else "00"))
    Time { seconds: try Seconds.of(total) }
  }
}

fn two_digits(text: Str) -> Int? {
  number = try text.to_u64()
  if text.size == 2 and number < 60 { Int(number) } else { none }
}

expect Time.read("24:10") == Time { seconds: 87_000 }
expect Time.read(each("48:00:00", "8:00", "08:60", "08", "08:00:", "08:00:00:00", "+8:00")) is none

test "a time reads back as it was written" (time: Time) { expect Time.read("{time}") == time }
