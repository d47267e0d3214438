// What the cue sheet has to say about a show, word for word. Only claims use these, so keep them
// apart from the code in sheet.stet that they check.
import ./route { unmeasured_count }
import ./rules {
  is_finished, is_flagged, is_ready, position_after, route_end, tenths_after, tenths_on,
}
import ./show { Show }
import ./units { in_meters, on_stopwatch }

spec fn counted(count: Int, one: [u8], many: [u8]) -> [u8] {
  decimal_with_commas(count) + " " + if count == 1 { one } else { many }
}

// Joins two parts of a list, either of which may be empty.
spec fn listed(first: [u8], second: [u8]) -> [u8] {
  if first.size > 0 and second.size > 0 { first + ", " + second } else { first + second }
}

pub spec fn flagged_count(show: Show) -> Int {
  range_list(0, show.steps.size).count(index => is_flagged(show, index))
}

pub spec fn verdict(show: Show) -> [u8] {
  if is_ready(show) { return "READY" }
  left = route_end(show) - position_after(show, show.steps.size)
  distance: [u8] = if show.streets.size == 0 {
    "no streets"
  } else if left > 0 {
    in_meters(left) + " to go"
  } else {
    ""
  }

  flagged = flagged_count(show)
  flags: [u8] = if flagged > 0 { counted(flagged, "step flagged", "steps flagged") } else { "" }
  unmeasured = unmeasured_count(show.streets)
  heights: [u8] = if unmeasured > 0 {
    counted(unmeasured, "height", "heights") + " unmeasured"
  } else {
    ""
  }

  "NOT READY (" + listed(listed(distance, flags), heights) + ")"
}

pub spec fn totals(show: Show) -> [u8] {
  all = show.steps.size
  "Paces "
    + on_stopwatch(tenths_on(show, :paces, all))
    + " + changes "
    + on_stopwatch(tenths_on(show, :changes, all))
    + " + handovers "
    + on_stopwatch(tenths_on(show, :handovers, all))
    + " + rests "
    + on_stopwatch(tenths_on(show, :rests, all))
    + " = "
    + on_stopwatch(tenths_after(show, all))
}

pub spec fn heading(show: Show) -> [u8] {
  "CUE SHEET: "
    + verdict(show)
    + "\n"
    + in_meters(route_end(show))
    + " in paces of "
    + in_meters(show.settings.pace.units)
    + ", keeping "
    + in_meters(show.settings.margin.units)
    + " clear.\n"
    + totals(show)
    + "\n"
}
