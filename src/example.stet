// A small town to try the program on.
import ./route { Obstacle, Street }
import ./show { Show }

pub fn show() -> Show { Show { ..Show.new(), streets: streets() } }

fn streets() -> List<Street> {
  [
    Street {
      name: "Quay Road",
      length: 60,
      width: 12,
      obstacles: [
        Obstacle { name: "tram wires", at: 20, length: 2, limit: :headroom(6.2) },
        Obstacle { name: "power line", at: 42, length: 0, limit: :headroom(9.5) },
      ],
    },
    Street {
      name: "Rope Walk",
      length: 45,
      width: 6,
      heading: :n,
      obstacles: [Obstacle { name: "scaffolding", at: 15, length: 12, limit: :gap(3.4) }],
    },
    Street {
      name: "Market Street",
      length: 70,
      width: 9,
      heading: :nw,
      obstacles: [
        Obstacle { name: "bunting", at: 18, length: 0, limit: :unmeasured },
        Obstacle { name: "railway bridge", at: 40, length: 9, limit: :headroom(5.8) },
      ],
    },
    Street { name: "Town Square", length: 25, width: 30, heading: :n },
  ]
}
