// Reads what the director types into a form. Nothing is rounded, and ranges are checked here.
import unicode
import ./route { Heading }
import ./units {
  Distance, Effort, Extent, Meters, Name, Period, Reserve, SceneEffort, Seconds, TimeOfDay,
}

pub data Field { label: Text, value: Text = "", hint: Text = "" }

// `field` is the index of the field to correct.
pub data Invalid { field: Size, message: Text }

fn typed(fields: [Field], index: Size) -> Str { unicode.trim(fields[index].value) }

pub fn is_blank(fields: [Field], index: Size) -> Bool { typed(fields, index).is_empty() }

pub fn name(fields: [Field], index: Size) -> Name {
  if is_blank(fields, index) { fail Invalid { field: index, message: "Enter a name." } }
  Name.of(typed(fields, index)) else fail Invalid {
    field: index,
    message: "That has a tab or a hidden character. Type the name afresh.",
  }
}

pub fn distance(fields: [Field], index: Size) -> Distance {
  if Meters.read(typed(fields, index)) is some(meters) and Distance.of(meters) is some(valid) {
    return valid
  }

  fail Invalid { field: index, message: "Enter 0 to 10000 meters, with up to two decimals." }
}

pub fn extent(fields: [Field], index: Size) -> Extent {
  if Meters.read(typed(fields, index)) is some(meters) and Extent.of(meters) is some(valid) {
    return valid
  }

  fail Invalid { field: index, message: "Enter 0.01 to 10000 meters, with up to two decimals." }
}

pub fn period(fields: [Field], index: Size) -> Period {
  if Seconds.read(typed(fields, index)) is some(seconds) and Period.of(seconds) is some(valid) {
    return valid
  }

  fail Invalid { field: index, message: "Enter 0.1 to 3600 seconds, with up to one decimal." }
}

pub fn time_of_day(fields: [Field], index: Size) -> TimeOfDay {
  read_time_of_day(typed(fields, index)) else fail Invalid {
    field: index,
    message: "Enter 0:00 to 23:59:59, such as 14:30, or leave it blank.",
  }
}

fn read_time_of_day(text: Str) -> TimeOfDay? {
  (hours, some(rest)) = text.cut(':') else return none
  (minutes, given_seconds) = rest.cut(':')
  seconds = given_seconds else "00"
  if hours.size > 2 or minutes.size != 2 or seconds.size != 2 { return none }
  (try number_below(hours, 24)) * 3600
    + (try number_below(minutes, 60)) * 60
    + (try number_below(seconds, 60))
}

fn number_below(digits: Str, limit: Int) -> Int? {
  number = try digits.parse_digits(10)
  if number < limit { number } else { none }
}

pub fn effort(fields: [Field], index: Size) -> Effort {
  if typed(fields, index).to_int() is some(points) and Effort.of(points) is some(valid) {
    return valid
  }

  fail Invalid { field: index, message: "Enter a whole number from 0 to 100." }
}

pub fn scene_effort(fields: [Field], index: Size) -> SceneEffort {
  if typed(fields, index).to_int() is some(points) and SceneEffort.of(points) is some(valid) {
    return valid
  }

  fail Invalid { field: index, message: "Enter a whole number from 0 to 1000000." }
}

// Returns the index of the pose that's named, in any capitals.
pub fn pose(fields: [Field], index: Size, names: [Name]) -> Size {
  wanted = unicode.name_key(typed(fields, index))
  keys = names.map(each => unicode.name_key(each))
  if keys.count(key => key == wanted) > 1 {
    fail Invalid { field: index, message: "Two poses have that name. Rename one first." }
  }

  keys.find(wanted)
    else fail Invalid { field: index, message: "Enter the name of a pose on the Puppet page." }
}

pub fn reserve(fields: [Field], index: Size) -> Reserve {
  if typed(fields, index).to_int() is some(points) and Reserve.of(points) is some(valid) {
    return valid
  }

  fail Invalid { field: index, message: "Enter a whole number from 1 to 1000000." }
}

pub fn heading(fields: [Field], index: Size) -> Heading {
  Heading.from_name(typed(fields, index).lower_ascii())
    else fail Invalid { field: index, message: "Enter N, NE, E, SE, S, SW, W or NW." }
}
