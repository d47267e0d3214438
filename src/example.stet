// A small town to try the program on.
import ./route { Street }

pub fn streets() -> List<Street> {
  [
    Street { name: "Quay Road", length: 60, width: 12 },
    Street { name: "Rope Walk", length: 45, width: 6 },
    Street { name: "Market Street", length: 70, width: 9 },
    Street { name: "Town Square", length: 25, width: 30 },
  ]
}
