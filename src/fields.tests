import ./units

fn one(value: Str) -> List<Field> { [Field { label: "Field", value }] }

test "a measurement is read exactly" {
  expect extent(one(" 6.2 "), 0) == 6.2 and distance(one("0"), 0) == 0
  expect period(one("1.5"), 0) == 1.5 and effort(one("0"), 0) == 0 and reserve(one("1"), 0) == 1
}

test "a measurement that's out of range, or would have to be rounded, is refused" {
  expect extent(one(each("", "0", "-1", "6.205", "6,2", "6 m", "10000.01")), 0) fails Invalid { .. }
  expect distance(one("-0.01"), 0) fails Invalid { .. }
  expect period(one(each("0", "1.25")), 0) fails Invalid { .. }
  expect effort(one(each("101", "1.5")), 0) fails Invalid { .. }
  expect reserve(one("0"), 0) fails Invalid { .. }
}

test "a time of day has one or two digits of hours, two of minutes, and maybe two of seconds" {
  expect time_of_day(one(each("0:00", "00:00", "0:00:00")), 0) == 0
  expect time_of_day(one(each("9:05", "09:05", " 9:05:00 ")), 0) == 9 * 3600 + 5 * 60
  expect time_of_day(one("23:59:59"), 0) == 86_399
}

test "anything else isn't a time of day" {
  text = each(
    "",
    ":",
    ":30",
    "14:",
    "14:30:",
    "14::00",
    "14:30:5",
    "014:30",
    "14:030",
    "14:30:000",
    "14:30:00:00",
    "+1:00",
    "1:+5",
    "1:05:-0",
    "14: 5",
    "14 :30",
    "1_:00",
    "a:00",
    "٣:00",
    "99:99",
  )
  expect time_of_day(one(text), 0) fails Invalid { .. }
}

test "every time of day reads back as it's shown" {
  for time in 0..86_400 {
    expect time_of_day(one(units.time_of_day_text(time)), 0) == time
  }
}

test "a name is trimmed, and can't be blank" {
  expect name(one(" Quay Road "), 0) == "Quay Road"
  expect name(one(" "), 0) fails Invalid { .. }
}

test "a pasted name that has a tab or a direction mark in it is refused with the reason" {
  expect name(one(each("Quay\tRoad", "Quay Road\u{200e}")), 0) fails Invalid {
    field: 0,
    message: "That has a tab or a hidden character. Type the name afresh.",
  }
}

test "the form asks for a name only if there isn't one" (value: Text) {
  _ = name(one(value), 0) catch invalid {
    expect (invalid.message == "Enter a name.") == value.chars.all(char => char.is_space())
  }
}

test "a heading is a point of the compass, in either case" {
  expect heading(one(each("NW", "nw")), 0) == :nw
  expect heading(one("up"), 0) fails Invalid { .. }
}
