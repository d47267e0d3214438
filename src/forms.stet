// The things that the director can add, edit and delete, and the form for each.
import unicode { name_key }
import ./clearance { Limit, Shape }
import ./fields { Field, Invalid }
import ./route { Obstacle, Scene, Street }
import ./show { Needed, Pose, Settings, Show, Team }
import ./units { Name, time_of_day_text }

// A row on one of the pages, by its index. What's on a street has the street's index, and then its
// own.
pub type Item =
  | street(Size)
  | obstacle(Size, Size)
  | scene(Size, Size)
  | pose(Size)
  | team(Size)
  | settings

// Which form an item has. An obstacle has one of three, by its limit.
pub table Kind | title: Str {
  street       | "street"
  overhead     | "overhead obstacle"
  gap          | "narrow gap"
  stretch      | "no-stopping stretch"
  scene        | "scene"
  pose         | "pose"
  team         | "team"
  settings     | "settings"
}

// A new item goes in at the index that `item` gives.
pub type Form {
  item: Item,
  pub readonly kind: Kind,
  pub readonly is_new: Bool,
  pub fields: List<Field>,
  pub error: Text = "",
}

// Each scene goes among its street's obstacles, by its place.
pub fn map_items(show: Show) -> List<Item> {
  claim every item in result { item is not :pose(_) | :team(_) }

  var items = List<Item>()
  for index, street in show.streets {
    items.push(:street(index))
    scenes = List.filled_by(street.scenes.size, at => at).sorted_by(at => street.scenes[at].at)
    var listed: Size = 0
    for at, obstacle in street.obstacles {
      while scenes.get(listed) is some(next) and street.scenes[next].at < obstacle.at {
        items.push(:scene(index, next))
        listed += 1
      }

      items.push(:obstacle(index, at))
    }

    for next in scenes[listed..] { items.push(:scene(index, next)) }
  }

  items
}

pub fn Item.kind(self, show: Show) -> Kind {
  match self {
    :street(_) => :street
    :obstacle(street, index) => match show.streets[street].obstacles[index].limit {
      :headroom(_) | :unmeasured => :overhead
      :gap(_) => :gap
      :no_stopping => :stretch
    }
    :scene(_, _) => :scene
    :pose(_) => :pose
    :team(_) => :team
    :settings => :settings
  }
}

fn blank_fields(kind: Kind) -> List<Field> {
  name = Field { label: "Name" }
  at = Field { label: "Starts at (m)", hint: "from the start of its street" }
  length = Field { label: "Goes on for (m)", hint: "0 for a single wire" }
  match kind {
    :street => [
      name,
      Field { label: "Length (m)" },
      Field { label: "Width (m)" },
      Field { label: "Heading", hint: "N, NE, E and so on" },
    ]
    :overhead => [name, at, length, Field { label: "Height (m)", hint: "blank if unmeasured" }]
    :gap => [name, at, length, Field { label: "Width (m)" }]
    :stretch => [name, at, Field { label: length.label }]
    :scene => [
      name,
      Field { label: "Place (m)", hint: at.hint },
      Field { label: "Pose", hint: "its name on the Puppet page" },
      Field { label: "Time (s)" },
      Field { label: "Effort", hint: "0 to 1000000 points" },
    ]
    :pose => [
      name,
      Field { label: "Height (m)" },
      Field { label: "Width (m)" },
      Field { label: "Reach ahead (m)", hint: "from where the carriers stand" },
      Field { label: "Reach behind (m)" },
      Field { label: "Effort per pace", hint: "0 to 100 points" },
      Field { label: "Time per pace (s)" },
      Field { label: "Time to get into it (s)" },
    ]
    :team => [name, Field { label: "Stamina", hint: "the effort that they can spend" }]
    :settings => [
      Field { label: "Length of a pace (m)" },
      Field { label: "Safety margin (m)" },
      Field { label: "Time for a rest (s)" },
      Field { label: "Effort regained per rest" },
      Field { label: "Time for a handover (s)" },
      Field { label: "Regained per pace off duty" },
      Field { label: "Start time", hint: "such as 14:30, or blank" },
    ]
  }
}

// In the order of the item's fields.
pub fn values(show: Show, item: Item) -> List<Text> {
  match item {
    :street(index) => {
      street = show.streets[index]
      [street.name, "{street.length}", "{street.width}", street.heading.name.upper_ascii()]
    }
    :obstacle(street, index) => {
      obstacle = show.streets[street].obstacles[index]
      place: List<Text> = [obstacle.name, "{obstacle.at}", "{obstacle.length}"]
      match obstacle.limit {
        :headroom(meters) | :gap(meters) => place + ["{meters}"]
        :unmeasured => place + [""]
        :no_stopping => place
      }
    }
    :scene(street, index) => {
      scene = show.streets[street].scenes[index]
      [scene.name, "{scene.at}", show.poses[scene.pose].name, "{scene.time}", "{scene.effort}"]
    }
    :pose(index) => {
      pose = show.poses[index]
      [
        pose.name,
        "{pose.shape.height}",
        "{pose.shape.width}",
        "{pose.shape.ahead}",
        "{pose.shape.behind}",
        "{pose.effort}",
        "{pose.pace_time}",
        "{pose.change_time}",
      ]
    }
    :team(index) => [show.teams[index].name, "{show.teams[index].stamina}"]
    :settings => [
      "{show.settings.pace}",
      "{show.settings.margin}",
      "{show.settings.rest_time}",
      "{show.settings.rest_recovery}",
      "{show.settings.handover_time}",
      "{show.settings.relief_recovery}",
      if show.settings.start_time is some(time) { time_of_day_text(time) } else { "" },
    ]
  }
}

// A new street goes after the selected one, and an obstacle or a scene on it, so for those this is
// none if there's no street. Steps refer to poses and teams by index, so new ones have to go last.
pub fn Form.adding(kind: Kind, show: Show, selected_street: Size? = none) -> Form? {
  item: Item = match kind {
    :street => :street(if selected_street is some(street) { street + 1 } else { 0 })
    :overhead | :gap | :stretch => {
      street = try selected_street
      :obstacle(street, show.streets[street].obstacles.size)
    }
    :scene => {
      street = try selected_street
      :scene(street, show.streets[street].scenes.size)
    }
    :pose => :pose(show.poses.size)
    :team => :team(show.teams.size)
    :settings => :settings
  }

  Form { item, kind, is_new: true, fields: blank_fields(kind) }
}

pub fn Form.editing(item: Item, show: Show) -> Form {
  kind = item.kind(show)
  var filled = blank_fields(kind)
  for index, value in values(show, item) { filled[index].value = value }
  Form { item, kind, is_new: false, fields: filled }
}

// The show with a form filled in, and where the form's item is in it.
pub data Applied { show: Show, item: Item }

pub fn Form.apply(self, show: Show) -> Applied {
  // Every cue stays at its pace number, whatever is changed around it.
  claim if succeeds { result.show.steps == show.steps }

  // The sheet only gives names, so the crew has to be able to tell this one from all the others.
  claim if succeeds and @item is :pose(index) {
    every other, pose in result.show.poses {
      other == index or name_key(pose.name) != name_key(result.show.poses[index].name)
    }
  }

  claim if succeeds and @item is :team(index) {
    every other, team in result.show.teams {
      other == index or name_key(team.name) != name_key(result.show.teams[index].name)
    }
  }

  changed = match @item {
    :street(index) => Show { ..show, streets: @put(show.streets, index, @street(show, index)) }
    :obstacle(street, index) => return @apply_obstacle(show, street, index)
    :scene(street, index) => {
      var streets = copy show.streets
      scenes = @put(streets[street].scenes, index, @scene(show, street, index))
      streets[street] = Street { ..show.streets[street], scenes }
      Show { ..show, streets }
    }
    :pose(index) => Show { ..show, poses: @put(show.poses, index, @pose(show, index)) }
    :team(index) => Show { ..show, teams: @put(show.teams, index, @team(show, index)) }
    :settings => Show { ..show, settings: @settings() }
  }

  Applied { show: changed, item: @item }
}

// Obstacles are kept in order along their street, so this one may move. Of identical ones, it's
// taken to be the first.
fn Form.apply_obstacle(self, show: Show, street: Size, index: Size) -> Applied {
  obstacle = @obstacle(show.streets[street])
  obstacles = @put(show.streets[street].obstacles, index, obstacle).sorted_by(each => each.at)
  moved_to = obstacles.find(obstacle) else panic("it was just put there")
  var streets = copy show.streets
  streets[street] = Street { ..show.streets[street], obstacles }
  Applied { show: Show { ..show, streets }, item: :obstacle(street, moved_to) }
}

fn Form.put<T: Copy>(self, items: [T], index: Size, take item: T) -> List<T> {
  var changed = copy items
  if @is_new { changed.insert(index, item) } else { changed[index] = item }
  changed
}

fn Form.street(self, show: Show, index: Size) -> Street {
  name = fields.name(@fields, 0)
  length = fields.extent(@fields, 1)
  width = fields.extent(@fields, 2)
  heading = fields.heading(@fields, 3)
  if @is_new { return Street { name, length, width, heading } }
  Street { obstacles, scenes, .. } = show.streets[index]
  outside = obstacles.first_where(each => each.at + each.length > length)?.name
    else scenes.first_where(each => each.at > length)?.name
  if outside is some(lost) {
    fail Invalid { field: 1, message: "That would leave {lost} past the end of the street." }
  }

  Street { name, length, width, heading, obstacles, scenes }
}

fn Form.obstacle(self, street: Street) -> Obstacle {
  name = fields.name(@fields, 0)
  at = fields.distance(@fields, 1)
  length = fields.distance(@fields, 2)
  if at + length > street.length {
    field = if at > street.length { 1 } else { 2 }
    fail Invalid { field, message: "{street.name} ends at {street.length} m." }
  }

  limit: Limit = if @kind is :gap {
    :gap(fields.extent(@fields, 3))
  } else if @kind is :stretch {
    :no_stopping
  } else if fields.is_blank(@fields, 3) {
    :unmeasured
  } else {
    :headroom(fields.extent(@fields, 3))
  }

  Obstacle { name, at, length, limit }
}

fn Form.scene(self, show: Show, street_index: Size, index: Size) -> Scene {
  street = show.streets[street_index]
  name = fields.name(@fields, 0)
  at = fields.distance(@fields, 1)
  if at > street.length {
    fail Invalid { field: 1, message: "{street.name} ends at {street.length} m." }
  }

  Scene {
    id: if @is_new { route.unused_scene_id(show.streets) } else { street.scenes[index].id },
    name,
    at,
    pose: fields.pose(@fields, 2, show.poses.map(pose => pose.name)),
    time: fields.period(@fields, 3),
    effort: fields.scene_effort(@fields, 4),
  }
}

// `names` are those in the item's list. Unless it's new, the one at `index` is its own.
fn Form.unused_name(self, names: [Name], index: Size) -> Name {
  name = fields.name(@fields, 0)
  for other, taken in names {
    if (@is_new or other != index) and name_key(taken) == name_key(name) {
      fail Invalid { field: 0, message: "Another {@kind.title} has that name." }
    }
  }

  name
}

fn Form.pose(self, show: Show, index: Size) -> Pose {
  Pose {
    name: @unused_name(show.poses.map(pose => pose.name), index),
    shape: Shape {
      height: fields.extent(@fields, 1),
      width: fields.extent(@fields, 2),
      ahead: fields.distance(@fields, 3),
      behind: fields.distance(@fields, 4),
    },
    effort: fields.effort(@fields, 5),
    pace_time: fields.period(@fields, 6),
    change_time: fields.period(@fields, 7),
  }
}

fn Form.team(self, show: Show, index: Size) -> Team {
  name = @unused_name(show.teams.map(team => team.name), index)
  Team { name, stamina: fields.reserve(@fields, 1) }
}

fn Form.settings(self) -> Settings {
  Settings {
    pace: fields.extent(@fields, 0),
    margin: fields.extent(@fields, 1),
    rest_time: fields.period(@fields, 2),
    rest_recovery: fields.reserve(@fields, 3),
    handover_time: fields.period(@fields, 4),
    relief_recovery: fields.effort(@fields, 5),
    start_time: if fields.is_blank(@fields, 6) { none } else { fields.time_of_day(@fields, 6) },
  }
}

// Returns the show without the item, or fails with what needs it. A street takes all that's on it,
// and a scene its cues.
pub fn delete(show: Show, item: Item) -> Show {
  claim if item is not :pose(_) | :team(_) and succeeds { show.is_remapped_to(result) }

  var streets = copy show.streets
  match item {
    :street(index) => _ = streets.remove(index)
    :obstacle(street, index) => _ = streets[street].obstacles.remove(index)
    :scene(street, index) => _ = streets[street].scenes.remove(index)
    :pose(index) => return show.without_pose(index)
    :team(index) => return show.without_team(index)
    :settings => fail Needed.by_walk
  }

  show.with_streets(streets)
}
