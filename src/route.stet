// The street map: the streets in the order that they're walked, and what's in the way on each.
import ./clearance { Hazard, Limit }
import ./units { Distance, Extent, Meters, Name }

// `at` is measured from the start of its street, so it stays put when other streets change.
pub data Obstacle { name: Name, at: Distance, length: Distance, limit: Limit }

// Clockwise from north. It's only used to draw the map.
pub type Heading = n | ne | e | se | s | sw | w | nw

pub data Street {
  name: Name,
  length: Extent,
  width: Extent,
  heading: Heading = :e,
  obstacles: List<Obstacle> = [],
}
  where obstacles.all(obstacle => obstacle.at + obstacle.length <= length),
    "an obstacle is past the end of its street"

pub fn length(streets: [Street]) -> Meters { streets.sum(street => street.length) }

pub fn Obstacle.hazard(self, street_start: Meters) -> Hazard {
  claim result.start == street_start + @at and result.end - result.start == @length
  claim result.limit == @limit and result.name == @name

  start = street_start + @at
  Hazard { name: @name, start, end: start + @length, limit: @limit }
}

pub fn Street.walls(self, start: Meters) -> Hazard {
  claim result.start == start and result.end == start + @length and result.limit == :gap(@width)

  Hazard { name: @name, start, end: start + @length, limit: :gap(@width) }
}

// Whether the hazards include the street's walls and all of its obstacles.
spec fn covers(hazards: [Hazard], street: Street, start: Meters) -> Bool {
  hazards.any(hazard => is_at(hazard, start, street.length, :gap(street.width)))
    and every obstacle in street.obstacles {
      hazards.any(hazard => is_at(hazard, start + obstacle.at, obstacle.length, obstacle.limit))
    }
}

spec fn is_at(hazard: Hazard, start: Meters, extent: Meters, limit: Limit) -> Bool {
  hazard.start == start and hazard.end == start + extent and hazard.limit == limit
}

// Whether nothing on the map is missing from the hazards, or is in the wrong place there.
pub spec fn is_laid_out(streets: [Street], hazards: [Hazard]) -> Bool {
  every index, street in streets {
    covers(hazards, street, streets[..index].sum(before => before.length))
  }
}

// Lays the streets end to end, and lists everything that limits the puppet's size.
pub fn hazards(streets: [Street]) -> List<Hazard> {
  claim is_laid_out(streets, result)

  var found = List<Hazard>(), start: Meters = 0
  for index, street in streets {
    invariant start == streets[..index].sum(before => before.length)
    invariant is_laid_out(streets[..index], found)

    found.push(street.walls(start))
    found.append(street.obstacles.map(obstacle => obstacle.hazard(start)))
    start += street.length
  }

  found
}

// A position as the crew would pace it out. `street` is an index.
pub data Place { street: Size, along: Meters }

// A corner belongs to the street that starts there. The last street goes on past its end.
pub fn locate(streets: [Street], position: Meters) -> Place? {
  claim (result is none) == streets.is_empty()
  claim if result is some(place) {
    place.street < streets.size
      and streets[..place.street].sum(before => before.length) + place.along == position
  }

  var along = position
  for index, street in streets {
    invariant index < streets.size or streets.is_empty()

    if along < street.length or index == streets.size - 1 { return Place { street: index, along } }
    along -= street.length
  }

  none
}

pub fn describe(streets: [Street], position: Meters) -> Text {
  place = locate(streets, position) else return "{position} m"
  "{streets[place.street].name} {place.along} m"
}
