// A slow, plain cue sheet, worked out from SPEC.md and NOTES.md. It calls none of the program's
// code, so keep it that way. Lengths are in centimeters and times in tenths of a second.
import unicode
import ./clearance { Limit }
import ./route { Scene }
import ./show { Pose, Show, Step }

// A corner is a gap that the puppet has to turn in.
type Thing { name: Text, from: Int, to: Int, limit: Limit, is_corner: Bool = false }

// Two things can read alike, so a warning also has the index of the one that it's about, if any.
type Warning { text: Text, thing: Int? = none }

type Row {
  step: Step,
  cells: List<Text>,
  paces: Int = 0,
  street: Int,
  warnings: List<Warning> = [],
}

// The sheet's lines, with one space between the table's cells.
pub fn lines(show: Show) -> List<Text> {
  things = things_on(show)
  length = show.streets.sum(street => street.length.units)
  var pose = show.first_pose, team = show.first_team, paces = 0, time = 0, flagged = 0
  var unplayed = scenes_on(show).sorted_by(((_, at)) => at)
  var spent = List.filled(show.teams.size, 0), times = Map<Text, Int>(), rows = List<Row>()
  for step in show.steps {
    from = paces * show.settings.pace.units
    (street, place) = place_at(show, from)
    can_go_on = step is :pace | :rest
    if not (can_go_on and rows.last()?.step == step and rows.last()?.street == street) {
      rows.push(Row {
        step,
        street,
        cells: ["{rows.size + 1}", cell_time(show, time), "", "{paces}", place, ""],
      })
    }

    edit row = rows[rows.size - 1]
    before = show.poses[pose]
    (kind, tenths) = match step {
      :pace => {
        paces += 1
        row.paces += 1
        for index in 0..spent.size {
          spent[index] += if index == team {
            before.effort
          } else {
            -min(spent[index], show.settings.relief_recovery)
          }
        }

        row.cells[5] = "{show.teams[team].name} walk {counted(row.paces, "pace")}, {before.name}"
        ("paces", before.pace_time.units)
      }
      :change(next) => {
        spent[team] += max(before.effort, show.poses[next].effort)
        ending: Text = if pose == 0 { "" } else { "END {before.name}, " }
        row.cells[5] = "{ending}{if pose != 0 and next == 0 { "back to" } else { "BEGIN" }} {show.poses[next].name}"
        if next == pose { row.cells[5] = "HOLD {before.name}" }
        pose = next
        ("changes", show.poses[next].change_time.units)
      }
      :hand_over(next) => {
        name = show.teams[next].name
        row.cells[5] = if next == team {
          "WAIT, {name} keep carrying"
        } else {
          "HAND OVER to {name}"
        }

        team = next
        ("handovers", show.settings.handover_time.units)
      }
      :rest => {
        for edit points in spent { points -= min(points, show.settings.rest_recovery) }
        row.cells[5] = "REST"
        ("rests", show.settings.rest_time.units)
      }
      :play(id) => {
        (scene, _) = scene_of(show, id)
        var left = scene.time.units
        while left >= show.settings.rest_time.units {
          left -= show.settings.rest_time.units
          for index, edit points in spent {
            if index != team { points -= min(points, show.settings.rest_recovery) }
          }
        }

        spent[team] += scene.effort
        row.cells[5] = "PLAY {scene.name}"
        ("scenes", scene.time.units)
      }
    }

    time += tenths
    times.get_or_insert(kind, 0) += tenths
    row.cells[2] = cell_time(show, time)

    to = paces * show.settings.pace.units
    var warnings = List<Warning>()
    for index, thing in things {
      text = warning(show, thing, step, [before, show.poses[pose]], from, to) else continue
      warnings.push(Warning { text, thing: index })
    }

    if step is :play(id) {
      (scene, at) = scene_of(show, id)
      if scene.pose != pose {
        warnings.push(Warning {
          text: "!! WRONG POSE: {scene.name} needs {show.poses[scene.pose].name}",
        })
      }

      if paces == due_pace(show, at) {
        unplayed.retain(((each, _)) => each.id != id)
      } else {
        warnings.push(Warning { text: "!! WRONG PLACE: {scene.name} is at {place_at(show, at).1}" })
      }
    }

    if spent[team] > show.teams[team].stamina {
      warnings.push(Warning {
        text: "!! OVERTIRED: {show.teams[team].name} are past their stamina",
      })
    }

    if step is :pace and from >= length {
      warnings.push(Warning { text: "!! PAST THE END of the route" })
    }

    if not warnings.is_empty() { flagged += 1 }
    row.warnings.append(warnings.filter(each => not row.warnings.has(each)))
  }

  position = paces * show.settings.pace.units
  unmeasured = things.filter(thing => thing.limit is :unmeasured)
  var reasons = List<Text>()
  if show.streets.is_empty() { reasons.push("no streets") }
  if position < length { reasons.push("{meters(length - position)} to go") }
  ending = if reasons.is_empty() { "Finish" } else { "Stop" }
  if flagged > 0 { reasons.push("{counted(flagged, "step")} flagged") }
  if unmeasured.size > 0 {
    reasons.push("{counted(unmeasured.size, "height")} unmeasured")
  }

  if unplayed.size > 0 { reasons.push("{counted(unplayed.size, "scene")} not played") }
  if has_namesakes(show.poses.map(each => "{each.name}"))
      or has_namesakes(show.teams.map(each => "{each.name}")) {
    reasons.push("names repeated")
  }

  parts = ["paces", "changes", "handovers", "rests", "scenes"].map(kind => times.get(kind) else 0)
  sum = if show.settings.start_time is none {
    (parts + [time]).map(tenths => in_tenths(tenths))
  } else {
    (adding_up(parts, time) + [nearest_second(time)]).map(seconds => in_whole_seconds(seconds))
  }

  var sheet: List<Text> = [
    if reasons.is_empty() {
      "CUE SHEET: READY"
    } else {
      "CUE SHEET: NOT READY ({reasons.join(", ")})"
    },
    "{meters(length)} in paces of {meters(show.settings.pace.units)}, keeping {meters(show.settings.margin.units)} clear.",
    "Paces {sum[0]} + changes {sum[1]} + handovers {sum[2]} + rests {sum[3]}",
  ]

  if not scenes_on(show).is_empty() { sheet.push("+ scenes {sum[4]}") }
  sheet[sheet.size - 1].add(" = {sum[5]}")

  for thing in unmeasured {
    sheet.push("!! UNMEASURED: {thing.name} at {place_at(show, thing.from).1}")
  }

  for (scene, at) in unplayed {
    sheet.push("!! NOT PLAYED: {scene.name} at {place_at(show, at).1}")
  }

  sheet.append(["", "Cue From To Pace Where What"])
  for row in rows {
    sheet.append([row.cells.join(" ")] + row.warnings.map(each => each.text))
  }

  sheet + [
    "{cell_time(show, time)} {paces} {place_at(show, position).1} {ending}, {show.poses[pose].name}",
  ]
}

fn has_namesakes(names: [Text]) -> Bool {
  names.any(name => names.count(other => unicode.lower(other) == unicode.lower(name)) > 1)
}

fn things_on(show: Show) -> List<Thing> {
  var things = List<Thing>(), start = 0
  for index, street in show.streets {
    if show.streets.get(index - 1) is some(before) and before.heading != street.heading {
      wider = if before.width > street.width { before.width } else { street.width }
      things.push(Thing {
        name: "the corner",
        from: start,
        to: start,
        limit: :gap(wider),
        is_corner: true,
      })
    }

    things.push(Thing {
      name: street.name,
      from: start,
      to: start + street.length.units,
      limit: :gap(street.width),
    })

    for obstacle in street.obstacles {
      from = start + obstacle.at.units
      things.push(Thing {
        name: obstacle.name,
        from,
        to: from + obstacle.length.units,
        limit: obstacle.limit,
      })
    }

    start += street.length.units
  }

  things
}

// Each scene, and how far along the route it is.
fn scenes_on(show: Show) -> List<(Scene, Int)> {
  var scenes = List<(Scene, Int)>(), start = 0
  for street in show.streets {
    for scene in street.scenes { scenes.push((scene, start + scene.at.units)) }
    start += street.length.units
  }

  scenes
}

fn scene_of(show: Show, id: Size) -> (Scene, Int) {
  scenes_on(show).first_where(((scene, _)) => scene.id == id) else panic("it's on the map")
}

fn due_pace(show: Show, place: Int) -> Int {
  var paces = 0
  while paces * show.settings.pace.units < place { paces += 1 }
  paces
}

// The last street that starts at or before the position, and the position's name.
fn place_at(show: Show, position: Int) -> (Int, Text) {
  var found = (0, meters(position)), start = 0
  for index, street in show.streets {
    if start <= position { found = (index, "{street.name} {meters(position - start)}") }
    start += street.length.units
  }

  found
}

// The puppet is grown by the margin on every side, and then only has to keep from overlapping.
fn warning(show: Show, thing: Thing, step: Step, poses: [Pose; 2], from: Int, to: Int) -> Text? {
  margin = show.settings.margin.units
  (a, b) = (poses[0].shape, poses[1].shape)
  if to + max(a.ahead, b.ahead).units + margin <= thing.from { return none }
  if from - max(a.behind, b.behind).units - margin >= thing.to { return none }

  what = "{thing.name} at {place_at(show, thing.from).1}"
  (problem, excess) = match thing.limit {
    :unmeasured => return "!! UNMEASURED: {what}"
    :no_stopping => return if step is :pace { none } else { "!! NO STOPPING for {what}" }
    :headroom(height) => ("TALL", max(a.height, b.height).units + margin - height.units)
    :gap(room) if thing.is_corner => {
      length = max(a.ahead, b.ahead).units + max(a.behind, b.behind).units
      ("BIG", diagonal(max(a.width, b.width).units, length) + 2 * margin - room.units)
    }
    :gap(width) => ("WIDE", max(a.width, b.width).units + 2 * margin - width.units)
  }

  if excess > 0 { "!! TOO {problem} by {meters(excess)} for {what}" } else { none }
}

// Counts up a centimeter at a time, until it's long enough.
fn diagonal(width: Int, length: Int) -> Int {
  var found = max(width, length)
  while found * found < width * width + length * length { found += 1 }
  found
}

fn meters(centimeters: Int) -> Text {
  "{centimeters / 100}.{centimeters / 10 % 10}{centimeters % 10} m"
}

fn in_tenths(tenths: Int) -> Text {
  "{tenths / 600}:{tenths % 600 / 100}{tenths % 100 / 10}.{tenths % 10}"
}

fn nearest_second(tenths: Int) -> Int { (tenths + 5) / 10 }

fn in_whole_seconds(seconds: Int) -> Text { "{seconds / 60}:{seconds % 60 / 10}{seconds % 10}" }

// Takes each part to the nearest second. Then, until they add up, it moves the one that's furthest
// out by a second. In a tie, that's the first if it's going up, and the last if it's going down.
fn adding_up(parts: [Int], total: Int) -> List<Int> {
  var seconds = parts.map(tenths => nearest_second(tenths))
  while seconds.sum() != nearest_second(total) {
    by = if seconds.sum() < nearest_second(total) { 1 } else { -1 }
    ranks = List.filled_by(parts.size, at => (by * (10 * seconds[at] - parts[at]), by * at))
    seconds[ranks.find_min_by(rank => rank) else panic("there are five parts")] += by
  }

  seconds
}

// With a start time, this winds a watch on from midnight, carrying as it goes.
fn cell_time(show: Show, tenths: Int) -> Text {
  start = show.settings.start_time else return in_tenths(tenths)
  var hours = 0, minutes = 0, seconds = start + nearest_second(tenths)
  while seconds >= 60 {
    seconds -= 60
    minutes = (minutes + 1) % 60
    if minutes == 0 { hours = (hours + 1) % 24 }
  }

  [hours, minutes, seconds].map(part => "{part / 10}{part % 10}").join(":")
}

fn counted(count: Int, noun: Str) -> Text { "{count} {noun}{if count == 1 { "" } else { "s" }}" }
