fn one(value: Str) -> List<Field> { [Field { label: "Field", value }] }

test "a measurement is read exactly" {
  expect extent(one(" 6.2 "), 0) == 6.2 and distance(one("0"), 0) == 0
  expect period(one("1.5"), 0) == 1.5 and effort(one("0"), 0) == 0 and reserve(one("1"), 0) == 1
}

test "a measurement that's out of range, or would have to be rounded, is refused" {
  expect extent(one(each("", "0", "-1", "6.205", "6,2", "6 m", "10000.01")), 0) fails Invalid { .. }
  expect distance(one("-0.01"), 0) fails Invalid { .. }
  expect period(one(each("0", "1.25")), 0) fails Invalid { .. }
  expect effort(one(each("101", "1.5")), 0) fails Invalid { .. }
  expect reserve(one("0"), 0) fails Invalid { .. }
}

test "a name is trimmed, and can't be blank" {
  expect name(one(" Quay Road "), 0) == "Quay Road"
  expect name(one(" "), 0) fails Invalid { .. }
}

test "a pasted name that has a tab or a direction mark in it is refused with the reason" {
  expect name(one(each("Quay\tRoad", "Quay Road\u{200e}")), 0) fails Invalid {
    field: 0,
    message: "That has a tab or a hidden character. Type the name afresh.",
  }
}

test "the form asks for a name only if there isn't one" (value: Text) {
  _ = name(one(value), 0) catch invalid {
    expect (invalid.message == "Enter a name.") == value.chars.all(char => char.is_space())
  }
}

test "a heading is a point of the compass, in either case" {
  expect heading(one(each("NW", "nw")), 0) == :nw
  expect heading(one("up"), 0) fails Invalid { .. }
}
