// The street map: the streets in the order that they're walked, and what's in the way on each.
import ./clearance { Hazard, Limit }
import ./units { Distance, Extent, Meters, Name, in_meters }

// `at` is measured from the start of its street, so it stays put when other streets change.
pub data Obstacle { name: Name, at: Distance, length: Distance, limit: Limit }

// Clockwise from north. It's only used to draw the map.
pub type Heading = n | ne | e | se | s | sw | w | nw

pub data Street {
  name: Name,
  length: Extent,
  width: Extent,
  heading: Heading = :e,
  obstacles: List<Obstacle> = [],
}
  where obstacles.all(obstacle => obstacle.at + obstacle.length <= length),
    "an obstacle is past the end of its street"

pub fn length(streets: [Street]) -> Meters { streets.sum(street => street.length) }

pub fn Obstacle.hazard(self, street_start: Meters) -> Hazard {
  claim result.start == street_start + @at and result.end - result.start == @length
  claim result.limit == @limit and result.name == @name

  start = street_start + @at
  Hazard { name: @name, start, end: start + @length, limit: @limit }
}

pub fn Street.walls(self, start: Meters) -> Hazard {
  claim result.start == start and result.end == start + @length and result.limit == :gap(@width)

  Hazard { name: @name, start, end: start + @length, limit: :gap(@width) }
}

// Whether the hazards include the street's walls and all of its obstacles.
spec fn covers(hazards: [Hazard], street: Street, start: Meters) -> Bool {
  hazards.any(hazard => is_at(hazard, start, street.length, :gap(street.width)))
    and every obstacle in street.obstacles {
      hazards.any(hazard => is_at(hazard, start + obstacle.at, obstacle.length, obstacle.limit))
    }
}

spec fn is_at(hazard: Hazard, start: Meters, extent: Meters, limit: Limit) -> Bool {
  hazard.start == start and hazard.end == start + extent and hazard.limit == limit
}

// Whether nothing on the map is missing from the hazards, or is in the wrong place there.
pub spec fn is_laid_out(streets: [Street], hazards: [Hazard]) -> Bool {
  every index, street in streets {
    covers(hazards, street, streets[..index].sum(before => before.length))
  }
}

// Lays the streets end to end, and lists everything that limits the puppet's size.
pub fn hazards(streets: [Street]) -> List<Hazard> {
  claim is_laid_out(streets, result)

  var found = List<Hazard>(), start: Meters = 0
  for index, street in streets {
    invariant start == streets[..index].sum(before => before.length)
    invariant is_laid_out(streets[..index], found)

    found.push(street.walls(start))
    found.append(street.obstacles.map(obstacle => obstacle.hazard(start)))
    start += street.length
  }

  found
}

// A position as the crew would pace it out. `street` is an index.
pub data Place { street: Size, along: Meters }

// How far along the route a street starts, in centimeters.
pub spec fn start_of(streets: [Street], index: Int) -> Int {
  streets[..index.clamp(0, streets.size)].sum(before => before.length.units)
}

// A corner belongs to the street that starts there. The last street goes on past its end.
pub spec fn is_on_street(streets: [Street], index: Int, centimeters: Int) -> Bool {
  0 <= index < streets.size
    and start_of(streets, index) <= centimeters
    and (centimeters < start_of(streets, index + 1) or index == streets.size - 1)
}

pub fn locate(streets: [Street], position: Meters) -> Place? {
  claim (result is none) == streets.is_empty()
  claim if result is some(place) {
    place.street < streets.size
      and streets[..place.street].sum(before => before.length) + place.along == position
  }

  // It names the street that the position is on, and there's only one.
  claim if position >= 0 and result is some(place) {
    is_on_street(streets, place.street, position.units)
  }

  claim every index in 0..streets.size {
    if is_on_street(streets, index, position.units) { result?.street == index }
  }

  var along = position
  for index, street in streets {
    invariant index < streets.size or streets.is_empty()

    if along < street.length or index == streets.size - 1 { return Place { street: index, along } }
    along -= street.length
  }

  none
}

pub fn describe(streets: [Street], position: Meters) -> Text {
  claim every index, street in streets {
    if is_on_street(streets, index, position.units) {
      result == street.name + " " + in_meters(position.units - start_of(streets, index))
    }
  }

  place = locate(streets, position) else return "{position} m"
  "{streets[place.street].name} {place.along} m"
}
