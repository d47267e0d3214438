fn two_streets() -> List<Street> {
  wire = Obstacle { name: "wire", at: 4, length: 0.5, limit: :unmeasured }
  [
    Street { name: "Quay", length: 10, width: 8 },
    Street { name: "Lane", length: 20, width: 5, obstacles: [wire] },
  ]
}

test "hazards are measured from the start of the route" {
  expect hazards(two_streets()) == [
    Hazard { name: "Quay", start: 0, end: 10, limit: :gap(8) },
    Hazard { name: "Lane", start: 10, end: 30, limit: :gap(5) },
    Hazard { name: "wire", start: 14, end: 14.5, limit: :unmeasured },
  ]
}

test "a position is named by its street" {
  expect describe(two_streets(), 9.99) == "Quay 9.99 m"
  expect describe(two_streets(), 10) == "Lane 0.00 m"
  expect describe(two_streets(), 30.4) == "Lane 20.40 m"
  expect describe([], 0) == "0.00 m"
}
