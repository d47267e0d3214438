// Reads what the director types into a form. Nothing is rounded, and ranges are checked here.
import unicode
import ./route { Heading }
import ./units {
  Distance, Effort, Extent, Meters, Name, Period, Reserve, SceneEffort, Seconds, TimeOfDay,
}

pub data Field { label: Text, value: Text = "", hint: Text = "" }

// `field` is the index of the field to correct.
pub data Invalid { field: Size, message: Text }

fn typed(fields: [Field], index: Size) -> Str { unicode.trim(fields[index].value) }

pub fn is_blank(fields: [Field], index: Size) -> Bool { typed(fields, index).is_empty() }

pub fn name(fields: [Field], index: Size) -> Name {
  if is_blank(fields, index) { fail Invalid { field: index, message: "Enter a name." } }
  Name.of(typed(fields, index)) else fail Invalid {
    field: index,
    message: "That has a tab or a hidden character. Type the name afresh.",
  }
}

// Returns what `parse` makes of a field. If that's nothing, the director is given the message.
fn parsed<T>(fields: [Field], index: Size, message: Str, parse: fn(Str) -> T?) -> T {
  parse(typed(fields, index)) else fail Invalid { field: index, message }
}

pub fn distance(fields: [Field], index: Size) -> Distance {
  message = "Enter 0 to 10000 meters, with up to two decimals."
  parsed(fields, index, message, text => Distance.of(try Meters.read(text)))
}

pub fn extent(fields: [Field], index: Size) -> Extent {
  message = "Enter 0.01 to 10000 meters, with up to two decimals."
  parsed(fields, index, message, text => Extent.of(try Meters.read(text)))
}

pub fn period(fields: [Field], index: Size) -> Period {
  message = "Enter 0.1 to 3600 seconds, with up to one decimal."
  parsed(fields, index, message, text => Period.of(try Seconds.read(text)))
}

pub fn effort(fields: [Field], index: Size) -> Effort {
  message = "Enter a whole number from 0 to 100."
  parsed(fields, index, message, text => Effort.of(try text.to_int()))
}

pub fn scene_effort(fields: [Field], index: Size) -> SceneEffort {
  message = "Enter a whole number from 0 to 1000000."
  parsed(fields, index, message, text => SceneEffort.of(try text.to_int()))
}

pub fn reserve(fields: [Field], index: Size) -> Reserve {
  message = "Enter a whole number from 1 to 1000000."
  parsed(fields, index, message, text => Reserve.of(try text.to_int()))
}

pub fn heading(fields: [Field], index: Size) -> Heading {
  message = "Enter N, NE, E, SE, S, SW, W or NW."
  parsed(fields, index, message, text => Heading.from_name(text.lower_ascii()))
}

pub fn time_of_day(fields: [Field], index: Size) -> TimeOfDay {
  message = "Enter 0:00 to 23:59:59, such as 14:30, or leave it blank."
  parsed(fields, index, message, read_time_of_day)
}

fn read_time_of_day(text: Str) -> TimeOfDay? {
  (hours, some(rest)) = text.cut(':') else return none
  (minutes, given_seconds) = rest.cut(':')
  seconds = given_seconds else "00"
  if hours.size > 2 or minutes.size != 2 or seconds.size != 2 { return none }
  (try number_below(hours, 24)) * 3600
    + (try number_below(minutes, 60)) * 60
    + (try number_below(seconds, 60))
}

fn number_below(digits: Str, limit: Int) -> Int? {
  number = try digits.parse_digits(10)
  if number < limit { number } else { none }
}

// Returns the index of the pose that's named, in any capitals.
pub fn pose(fields: [Field], index: Size, names: [Name]) -> Size {
  wanted = unicode.name_key(typed(fields, index))
  keys = names.map(each => unicode.name_key(each))
  if keys.count(key => key == wanted) > 1 {
    fail Invalid { field: index, message: "Two poses have that name. Rename one first." }
  }

  keys.find(wanted)
    else fail Invalid { field: index, message: "Enter the name of a pose on the Puppet page." }
}
