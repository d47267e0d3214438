// The measurements that the director enters. They're exact decimals, so sums never drift.
//
// Each way to write a time has a function that ends in `_text`, and above it the spec function that
// says what it has to return.
import unicode

pub type Meters = Decimal(2)
pub type Seconds = Decimal(1)

// The ranges are far beyond any real parade. They're there to catch a slip of the finger.
pub type Distance = Meters where 0 <= it <= 10_000, "must be 0 to 10000 m"
pub type Extent = Meters where 0.01 <= it <= 10_000, "must be 0.01 to 10000 m"
pub type Period = Seconds where 0.1 <= it <= 3600, "must be 0.1 to 3600 s"

const seconds_per_day = 24 * 60 * 60

// In whole seconds since midnight.
pub type TimeOfDay = Int where 0 <= it < seconds_per_day, "must be 0 to 86399 s after midnight"

// These are all in the same points, whose size is up to the director.
pub type Effort = Int where 0 <= it <= 100, "must be 0 to 100"
pub type SceneEffort = Int where 0 <= it <= 1_000_000, "must be 0 to 1000000"
pub type Reserve = Int where 1 <= it <= 1_000_000, "must be 1 to 1000000"

// A name is printed on the cue sheet, where a line break in it could pass for another cue.
pub type Name = Text where is_name(it), "must be one line, and not blank"

fn is_name(text: Str) -> Bool {
  not unicode.trim(text).is_empty() and text.chars.all(char => not char.is_unsafe_to_print())
}

test "a name is one line that isn't blank" {
  expect is_name("Rue de l'Église")
  expect not is_name(each("", " ", "two\nlines", "\x1b[2J"))
}

// How a length is printed, such as "12.50 m".
pub spec fn in_meters(centimeters: Int) -> [u8] { fixed_point_text(centimeters, 2) + " m" }

// A time as a stopwatch shows it, such as 12:05.5. The minutes go on past 60.
pub spec fn on_stopwatch(tenths: Int) -> [u8] {
  seconds = tenths / 10
  minutes = seconds / 60
  signed_decimal(minutes)
    + ":"
    + zero_padded(seconds - minutes * 60, 2)
    + "."
    + signed_decimal(tenths - seconds * 10)
}

pub fn stopwatch_text(time: Seconds) -> Text {
  claim result == on_stopwatch(time.units)

  "{time.units / 600}:{(time.units / 10 % 60).zero_pad(2)}.{time.units % 10}"
}

test "the stopwatch loses no tenths" {
  expect stopwatch_text(0) == "0:00.0"
    and stopwatch_text(59.9) == "0:59.9"
    and stopwatch_text(3725.5) == "62:05.5"
}

// A length of time in whole seconds, such as 12:06. The minutes go on past 60.
pub spec fn in_minutes(seconds: Int) -> [u8] {
  minutes = seconds / 60
  signed_decimal(minutes) + ":" + zero_padded(seconds - minutes * 60, 2)
}

pub fn minutes_text(seconds: Int) -> Text {
  claim result == in_minutes(seconds)

  "{seconds / 60}:{(seconds % 60).zero_pad(2)}"
}

// A time of day as a wristwatch shows it, such as 09:05:00, so many seconds after some midnight.
pub spec fn at_time_of_day(seconds: Int) -> [u8] {
  minutes = seconds / 60
  hours = minutes / 60
  zero_padded(hours % 24, 2)
    + ":"
    + zero_padded(minutes - hours * 60, 2)
    + ":"
    + zero_padded(seconds - minutes * 60, 2)
}

pub fn time_of_day_text(time: TimeOfDay) -> Text {
  claim result == at_time_of_day(time)

  "{(time / 3600).zero_pad(2)}:{(time / 60 % 60).zero_pad(2)}:{(time % 60).zero_pad(2)}"
}

// A half goes up.
pub spec fn nearest_second(tenths: Int) -> Int {
  tenths / 10 + if tenths % 10 >= 5 { 1 } else { 0 }
}

// How a moment so many tenths into the walk is written.
pub spec fn at_moment(start: TimeOfDay?, tenths: Int) -> [u8] {
  if start is some(time) {
    at_time_of_day(nearest_second(10 * time + tenths))
  } else {
    on_stopwatch(tenths)
  }
}

// A moment of the walk, by the time of day if there's a start time, and otherwise by the stopwatch.
pub fn moment_text(start: TimeOfDay?, elapsed: Seconds) -> Text {
  claim if elapsed >= 0 { result == at_moment(start, elapsed.units) }

  time = start else return stopwatch_text(elapsed)
  seconds = time + elapsed.to_int(:half_up)
  prove if elapsed >= 0 { seconds == nearest_second(10 * time + elapsed.units) }
  time_of_day_text(seconds % seconds_per_day)
}

test "a moment is the time of day to the nearest second, on whichever day" {
  expect moment_text(none, 1.5) == "0:01.5"
  expect moment_text(0, 0.4) == "00:00:00" and moment_text(0, 0.5) == "00:00:01"
  expect moment_text(0, 2.5) == "00:00:03" and moment_text(3599, 0.5) == "01:00:00"
  expect moment_text(86_399, 0.4) == "23:59:59" and moment_text(86_399, 0.5) == "00:00:00"
  expect moment_text(60, 864_000.5) == "00:01:01"
}
