// The street map: the streets in the order that they're walked, and what's in the way on each.
import ./clearance { Hazard, Limit }
import ./units { Distance, Extent, Meters, Name, Period, SceneEffort, in_meters }

// `at` is measured from the start of its street, so it stays put when other streets change. A
// no-stopping stretch is one of these too.
pub data Obstacle { name: Name, at: Distance, length: Distance, limit: Limit }

// A cue names its scene by `id`, which stays the same wherever the scene or its street is moved.
// `pose` is an index into the show's poses.
pub data Scene { id: Size, name: Name, at: Distance, pose: Size, time: Period, effort: SceneEffort }

// Clockwise from north. There's a corner wherever it changes from one street to the next.
pub type Heading = n | ne | e | se | s | sw | w | nw

pub data Street {
  name: Name,
  length: Extent,
  width: Extent,
  heading: Heading = :e,
  obstacles: List<Obstacle> = [],
  // In the order that they were entered.
  scenes: List<Scene> = [],
}
  where obstacles.all(obstacle => obstacle.at + obstacle.length <= length),
    "an obstacle is past the end of its street",
    scenes.all(scene => scene.at <= length), "a scene is past the end of its street"

pub fn length(streets: [Street]) -> Meters { streets.sum(street => street.length) }

// The index of the scene's street, and then its own.
pub fn find_scene(streets: [Street], id: Size) -> (Size, Size)? {
  claim (result is none) == every street in streets {
    every each in street.scenes { each.id != id }
  }

  claim if result is some((street, index)) {
    street < streets.size
      and index < streets[street].scenes.size
      and streets[street].scenes[index].id == id
  }

  for at, street in streets {
    if street.scenes.find_where(each => each.id == id) is some(index) { return (at, index) }
  }

  none
}

pub spec fn scene_with(streets: [Street], id: Size) -> Scene? {
  (street, index) = try find_scene(streets, id)
  streets[street].scenes[index]
}

// How far along the route a scene is, in centimeters.
pub spec fn place_of(streets: [Street], id: Size) -> Int {
  (street, index) = find_scene(streets, id) else return 0
  start_of(streets, street) + streets[street].scenes[index].at.units
}

pub fn scene(streets: [Street], id: Size) -> read Scene {
  claim scene_with(streets, id) == result

  (street, index) = find_scene(streets, id) else panic("a cue's scene is on the map")
  streets[street].scenes[index]
}

pub fn scene_position(streets: [Street], id: Size) -> Meters {
  claim result.units == place_of(streets, id) and result >= 0

  (street, index) = find_scene(streets, id) else panic("a cue's scene is on the map")
  length(streets[..street]) + streets[street].scenes[index].at
}

// A scene, and how far along the route it is.
pub data Staging { scene: Scene, position: Meters }

// Whether these are just the scenes on the map, each at its place, in route order.
pub spec fn is_staged(streets: [Street], stagings: [Staging]) -> Bool {
  (every at, street in streets {
    every each in street.scenes {
      stagings.any(staging => is_staging_of(staging, each, start_of(streets, at)))
    }
  })
    and (every staging in stagings {
      any at, street in streets {
        street.scenes.any(each => is_staging_of(staging, each, start_of(streets, at)))
      }
    })
    and every index in 1..stagings.size { stagings[index - 1].position <= stagings[index].position }
}

// Whether there are as many stagings as scenes on the map, whichever of them are left out.
pub spec fn has_each_once(streets: [Street], stagings: [Staging]) -> Bool {
  every left_out: Set<Size> {
    stagings.count(staging => not left_out.has(staging.scene.id))
      == streets.sum(street => street.scenes.count(each => not left_out.has(each.id)))
  }
}

spec fn is_staging_of(staging: Staging, staged: Scene, street_start: Int) -> Bool {
  staging.scene == staged and staging.position.units == street_start + staged.at.units
}

// The scenes in route order. Those at one place go by their streets, and then as they were entered.
pub fn stagings(streets: [Street]) -> List<Staging> {
  claim is_staged(streets, result) and has_each_once(streets, result)

  var found = List<Staging>(), start: Meters = 0
  for street in streets {
    found.append(street.scenes.map(each => Staging { scene: each, position: start + each.at }))
    start += street.length
  }

  found.sorted_by(staging => staging.position)
}

pub fn unused_scene_id(streets: [Street]) -> Size {
  var id: Size = 0
  while find_scene(streets, id) is not none { id += 1 }
  id
}

pub fn Obstacle.hazard(self, street_start: Meters) -> Hazard {
  claim result.start == street_start + @at and result.end - result.start == @length
  claim result.limit == @limit and result.name == @name and not result.is_corner

  start = street_start + @at
  Hazard { name: @name, start, end: start + @length, limit: @limit }
}

pub fn Street.walls(self, start: Meters) -> Hazard {
  claim result.start == start and result.end == start + @length and result.limit == :gap(@width)
  claim result.name == @name and not result.is_corner

  Hazard { name: @name, start, end: start + @length, limit: :gap(@width) }
}

// The corner at the start of a street, if it has one. The map doesn't give a junction's shape, so
// the room is taken to be the width of the wider street.
fn corner(streets: [Street], index: Size, start: Meters) -> Hazard? {
  before = try streets.get(index - 1)
  street = streets[index]
  if street.heading == before.heading { return none }
  limit = Limit.gap(max(before.width, street.width))
  Hazard { name: "the corner", start, end: start, limit, is_corner: true }
}

// How far along the route a street starts, in centimeters.
pub spec fn start_of(streets: [Street], index: Int) -> Int {
  streets[..index.clamp(0, streets.size)].sum(before => before.length.units)
}

spec fn is_walls(hazard: Hazard, street: Street, street_start: Int) -> Bool {
  hazard.name == street.name
    and hazard.start.units == street_start
    and hazard.end.units == street_start + street.length.units
    and hazard.limit == :gap(street.width)
    and not hazard.is_corner
}

spec fn is_obstacle(hazard: Hazard, obstacle: Obstacle, street_start: Int) -> Bool {
  hazard.name == obstacle.name
    and hazard.start.units == street_start + obstacle.at.units
    and hazard.end.units == street_start + obstacle.at.units + obstacle.length.units
    and hazard.limit == obstacle.limit
    and not hazard.is_corner
}

// The room to turn at the start of a street. It's none if the route doesn't turn there.
pub spec fn corner_room(streets: [Street], index: Int) -> Extent? {
  if not (0 < index < streets.size) or streets[index - 1].heading == streets[index].heading {
    return none
  }

  max(streets[index - 1].width, streets[index].width)
}

spec fn is_corner(hazard: Hazard, streets: [Street], index: Int) -> Bool {
  hazard.name == "the corner"
    and hazard.start.units == start_of(streets, index)
    and hazard.end == hazard.start
    and corner_room(streets, index) is some(room)
    and hazard.limit == :gap(room)
    and hazard.is_corner
}

spec fn has_corner(hazards: [Hazard], streets: [Street], index: Int) -> Bool {
  corner_room(streets, index) is none or hazards.any(hazard => is_corner(hazard, streets, index))
}

// Whether the hazards include the street's walls and all of its obstacles.
spec fn covers(hazards: [Hazard], street: Street, start: Int) -> Bool {
  hazards.any(hazard => is_walls(hazard, street, start)) and every obstacle in street.obstacles {
    hazards.any(hazard => is_obstacle(hazard, obstacle, start))
  }
}

spec fn is_part_of(hazard: Hazard, street: Street, start: Int) -> Bool {
  is_walls(hazard, street, start)
    or street.obstacles.any(obstacle => is_obstacle(hazard, obstacle, start))
}

// Whether the hazards are just what's on the map, with nothing missing, misplaced or made up.
pub spec fn is_laid_out(streets: [Street], hazards: [Hazard]) -> Bool {
  (every index, street in streets { covers(hazards, street, start_of(streets, index)) })
    and (every index in 0..streets.size { has_corner(hazards, streets, index) })
    and every hazard in hazards {
      any index, street in streets {
        is_part_of(hazard, street, start_of(streets, index)) or is_corner(hazard, streets, index)
      }
    }
}

pub spec fn unmeasured_count(streets: [Street]) -> Int {
  streets.sum(street => street.obstacles.count(obstacle => obstacle.limit is :unmeasured))
}

// Lays the streets end to end, and lists everything that limits the puppet's size, or where it
// stops.
pub fn hazards(streets: [Street]) -> List<Hazard> {
  claim is_laid_out(streets, result)
  claim result.count(hazard => hazard.limit is :unmeasured) == unmeasured_count(streets)

  var found = List<Hazard>(), start: Meters = 0
  for index, street in streets {
    invariant start.units == start_of(streets, index)
    invariant every at in 0..index { covers(found, streets[at], start_of(streets, at)) }
    invariant every at in 0..index { has_corner(found, streets, at) }
    invariant every hazard in found {
      any at, each in streets {
        is_part_of(hazard, each, start_of(streets, at)) or is_corner(hazard, streets, at)
      }
    }

    if corner(streets, index, start) is some(turn) { found.push(turn) }
    found.push(street.walls(start))
    found.append(street.obstacles.map(obstacle => obstacle.hazard(start)))
    start += street.length
  }

  found
}

// A position as the crew would pace it out. `street` is an index.
pub data Place { street: Size, along: Meters }

// A corner belongs to the street that starts there. The last street goes on past its end.
pub spec fn is_on_street(streets: [Street], index: Int, centimeters: Int) -> Bool {
  0 <= index < streets.size
    and start_of(streets, index) <= centimeters
    and (centimeters < start_of(streets, index + 1) or index == streets.size - 1)
}

pub fn locate(streets: [Street], position: Meters) -> Place? {
  claim (result is none) == streets.is_empty()
  claim if result is some(place) {
    place.street < streets.size
      and streets[..place.street].sum(before => before.length) + place.along == position
  }

  // It names the street that the position is on, and there's only one.
  claim if position >= 0 and result is some(place) {
    is_on_street(streets, place.street, position.units)
  }

  claim every index in 0..streets.size {
    if is_on_street(streets, index, position.units) { result?.street == index }
  }

  var along = position
  for index, street in streets {
    invariant index < streets.size or streets.is_empty()

    if along < street.length or index == streets.size - 1 { return Place { street: index, along } }
    along -= street.length
  }

  none
}

// A position in the sheet's words, such as "Quay Road 16.00 m".
pub spec fn place_name(streets: [Street], centimeters: Int) -> [u8] {
  index = range_list(0, streets.size).find_where(at => is_on_street(streets, at, centimeters))
    else return in_meters(centimeters)
  streets[index].name + " " + in_meters(centimeters - start_of(streets, index))
}

pub fn describe(streets: [Street], position: Meters) -> Text {
  claim if position >= 0 { result == place_name(streets, position.units) }
  claim every index, street in streets {
    if is_on_street(streets, index, position.units) {
      result == street.name + " " + in_meters(position.units - start_of(streets, index))
    }
  }

  place = locate(streets, position) else return "{position} m"
  spec indexes = range_list(0, streets.size)
  prove indexes[place.street] == place.street

  "{streets[place.street].name} {place.along} m"
}
