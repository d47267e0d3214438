import random
import ./helpers {
  alleys, at_time, crossing, finale, flagged, high_street, lane, long_puppet_in_alleys, planned,
  staged, starting_at, stretch, waking, wire,
}
import ./plain_sheet
import ./samples
import ./show { Show }
import ./units

test "a clean walk has a sheet that says where the bow begins and ends" {
  expect text(Rehearsal(lane([wire(8)], "5 b 7 u r blues 8"))) == """
    CUE SHEET: READY
    16.00 m in paces of 0.80 m, keeping 0.25 m clear.
    Paces 0:37.0 + changes 0:14.0 + handovers 0:20.0 + rests 0:30.0 = 1:41.0

    Cue    From      To  Pace  Where         What
      1  0:00.0  0:07.5     0  Lane 0.00 m   Reds walk 5 paces, Upright
      2  0:07.5  0:15.5     5  Lane 4.00 m   BEGIN Bow
      3  0:15.5  0:33.0     5  Lane 4.00 m   Reds walk 7 paces, Bow
      4  0:33.0  0:39.0    12  Lane 9.60 m   END Bow, back to Upright
      5  0:39.0  1:09.0    12  Lane 9.60 m   REST
      6  1:09.0  1:29.0    12  Lane 9.60 m   HAND OVER to Blues
      7  1:29.0  1:41.0    12  Lane 9.60 m   Blues walk 8 paces, Upright
         1:41.0            20  Lane 16.00 m  Finish, Upright

    """
}

test "each warning is under its cue" {
  var show = lane([wire(8), wire(15, :gap(2))], "6 b 6 s 9")
  show.teams[0].stamina = 60
  expect text(Rehearsal(show)).lines()[5..] == [
    "  1  0:00.0  0:09.0     0  Lane 0.00 m   Reds walk 6 paces, Upright",
    "  2  0:09.0  0:17.0     6  Lane 4.80 m   BEGIN Bow",
    "     !! TOO TALL by 1.75 m for wire at Lane 8.00 m",
    "  3  0:17.0  0:32.0     6  Lane 4.80 m   Reds walk 6 paces, Bow",
    "  4  0:32.0  0:37.0    12  Lane 9.60 m   END Bow, BEGIN Sideways",
    "     !! TOO TALL by 1.75 m for wire at Lane 8.00 m",
    "  5  0:37.0  0:56.8    12  Lane 9.60 m   Reds walk 9 paces, Sideways",
    "     !! TOO TALL by 1.75 m for wire at Lane 8.00 m",
    "     !! OVERTIRED: Reds are past their stamina",
    "     !! TOO WIDE by 0.50 m for wire at Lane 15.00 m",
    "     !! PAST THE END of the route",
    "     0:56.8            21  Lane 16.80 m  Finish, Sideways",
  ]
}

test "an unmeasured wire is on the sheet, whether or not the walk gets to it" {
  sheet = text(Rehearsal(lane([wire(8, :unmeasured)], each("", "2", "b 20"))))
  expect sheet.starts_with("CUE SHEET: NOT READY")
  expect sheet.lines()[3] == "!! UNMEASURED: wire at Lane 8.00 m"
}

test "the verdict says what's left to do" {
  expect verdict(Rehearsal(Show.new())) == "NOT READY (no streets)"
  expect verdict(Rehearsal(lane([], "19"))) == "NOT READY (0.80 m to go)"
  expect verdict(Rehearsal(lane([wire(8, :unmeasured)], "20")))
    == "NOT READY (4 steps flagged, 1 height unmeasured)"
}

test "two poses or two teams of one name are the verdict's last reason" {
  var show = lane([wire(8, :unmeasured)], "19")
  if each(true, false) {
    show.poses[2].name = each("Bow", "bow")
  } else {
    show.teams[1].name = "REDS"
  }

  expect verdict(Rehearsal(show))
    == "NOT READY (0.80 m to go, 4 steps flagged, 1 height unmeasured, names repeated)"
}

test "a pose and a team can have one name" {
  var show = lane([], "20")
  show.teams[0].name = "Bow"
  expect verdict(Rehearsal(show)) == "READY"
}

// The warnings under each cue.
fn cue_warnings(run: Rehearsal) -> List<Text> {
  cues.list(run).map(cue => "{warnings(run, cue).trim()}")
}

test "a corner that the puppet can't turn is flagged, whatever its angle" {
  var show = long_puppet_in_alleys("50")
  show.streets[1].heading = each(:n, :ne, :w)
  run = Rehearsal(show)
  expect text(run).starts_with("CUE SHEET: NOT READY (16 steps flagged)\n")
  expect flagged(show) == List.filled_by(16, index => 17 + index)
  too_big = "!! TOO BIG by 9.67 m for the corner at Tar Alley 0.00 m"
  expect cue_warnings(run) == [too_big, too_big]
}

test "there's no corner where the heading stays the same" {
  var show = long_puppet_in_alleys("50")
  show.streets[1].heading = :e
  expect verdict(Rehearsal(show)) == "READY"
}

test "a corner has the room of its wider street, to the centimeter" {
  var show = long_puppet_in_alleys("50")
  wider = each(0, 1)
  show.streets[wider].width = 12.67
  expect verdict(Rehearsal(show)) == "READY"

  show.streets[wider].width = 12.66
  run = Rehearsal(show)
  expect flagged(show) == List.filled_by(16, index => 17 + index)
  too_big = "!! TOO BIG by 0.01 m for the corner at Tar Alley 0.00 m"
  expect cue_warnings(run) == [too_big, too_big]
}

test "a change can be too big for a corner that both of its poses can turn" {
  run = Rehearsal(alleys(5, "25 s 25"))
  expect flagged(run.show) == [25]
  expect cue_warnings(run) == ["", "!! TOO BIG by 1.16 m for the corner at Tar Alley 0.00 m", ""]
}

test "the puppet walks through a stretch, and may stop just the margin away from it" {
  expect text(Rehearsal(high_street([crossing()], "100"))).lines()[..3] == [
    "CUE SHEET: READY",
    "80.00 m in paces of 0.80 m, keeping 0.25 m clear.",
    "Paces 2:30.0 + changes 0:00.0 + handovers 0:00.0 + rests 0:00.0 = 2:30.0",
  ]

  expect flagged(high_street([crossing()], each("25 r", "40 blues", "21 b"))).is_empty()
}

test "a stop within the margin of a stretch is flagged, and a change as its larger shape" {
  show = high_street([crossing()], each("26 r", "39 blues", "22 b", "b 22 u"))
  run = Rehearsal(show)
  expect flagged(show) == [show.steps.size - 1]
  expect cue_warnings(run).last() == "!! NO STOPPING for crossing at High Street 21.25 m"
  expect_plain_sheet(show)
}

test "a walk can start and finish in a stretch, but not rest there" {
  tunnel = stretch("tunnel", 0, 16)
  expect verdict(Rehearsal(lane([tunnel], "20"))) == "READY"
  expect verdict(Rehearsal(lane([tunnel], each("r 20", "20 r")))) == "NOT READY (1 step flagged)"
}

test "a scene is a cue of its own, and its time is on a second line of the sum" {
  show = staged([waking(), finale()], "38 b waking u 62 s finale")
  expect text(Rehearsal(show)) == """
    CUE SHEET: READY
    80.00 m in paces of 0.80 m, keeping 0.25 m clear.
    Paces 2:30.0 + changes 0:19.0 + handovers 0:00.0 + rests 0:00.0
    + scenes 2:40.0 = 5:29.0

    Cue    From      To  Pace  Where                What
      1  0:00.0  0:57.0     0  High Street 0.00 m   Reds walk 38 paces, Upright
      2  0:57.0  1:05.0    38  High Street 30.40 m  BEGIN Bow
      3  1:05.0  2:45.0    38  High Street 30.40 m  PLAY Waking
      4  2:45.0  2:51.0    38  High Street 30.40 m  END Bow, back to Upright
      5  2:51.0  4:24.0    38  High Street 30.40 m  Reds walk 62 paces, Upright
      6  4:24.0  4:29.0   100  High Street 80.00 m  BEGIN Sideways
      7  4:29.0  5:29.0   100  High Street 80.00 m  PLAY Finale
         5:29.0           100  High Street 80.00 m  Finish, Sideways

    """
}

test "a scene in the wrong pose and the wrong place has both warnings" {
  show = staged([waking()], "37 waking")
  expect cue_warnings(Rehearsal(show))[1].lines().map(line => line.trim())
    == ["!! WRONG POSE: Waking needs Bow", "!! WRONG PLACE: Waking is at High Street 30.00 m"]
  expect_plain_sheet(show)
}

test "scenes that aren't played are listed in route order, after the unmeasured heights" {
  var show = staged([finale(), waking()], "37 waking", [wire(70, :unmeasured)])
  show.teams[1].name = "reds"
  expect text(Rehearsal(show)).lines()[..8] == [
    "CUE SHEET: NOT READY (50.40 m to go, 1 step flagged, 1 height unmeasured, 2 scenes not played, names repeated)",
    "80.00 m in paces of 0.80 m, keeping 0.25 m clear.",
    "Paces 0:55.5 + changes 0:00.0 + handovers 0:00.0 + rests 0:00.0",
    "+ scenes 1:40.0 = 2:35.5",
    "!! UNMEASURED: wire at High Street 70.00 m",
    "!! NOT PLAYED: Waking at High Street 30.00 m",
    "!! NOT PLAYED: Finale at High Street 80.00 m",
    "",
  ]
}

// Each cue's From and To.
fn cue_times(show: Show) -> List<Text> {
  lines = text(Rehearsal(show)).lines().map(line => line.words().map(word => "{word}"))
  lines
    .filter(words => words.size > 5 and words[0].to_int() is not none)
    .map(words => words[1..3].join("-"))
}

test "with a start time, each cue ends at the nearest second, and rounding doesn't build up" {
  expect cue_times(starting_at(at_time(14, 30), high_street([], "1 r 1 r 1"))) == [
    "14:30:00-14:30:02",
    "14:30:02-14:30:32",
    "14:30:32-14:30:33",
    "14:30:33-14:31:03",
    "14:31:03-14:31:05",
  ]

  expect cue_times(starting_at(at_time(9, 5), high_street([], "s 2 r 2")))
    == ["09:05:00-09:05:05", "09:05:05-09:05:09", "09:05:09-09:05:39", "09:05:39-09:05:44"]
}

test "with a start time, the sheet goes on past midnight, and its sum is in whole seconds" {
  run = planned(starting_at(at_time(23, 58, 30), staged([waking(), finale()], "")))
  expect text(run) == """
    CUE SHEET: READY
    80.00 m in paces of 0.80 m, keeping 0.25 m clear.
    Paces 2:30 + changes 0:19 + handovers 0:00 + rests 0:00
    + scenes 2:40 = 5:29

    Cue      From        To  Pace  Where                What
      1  23:58:30  23:59:27     0  High Street 0.00 m   Reds walk 38 paces, Upright
      2  23:59:27  23:59:35    38  High Street 30.40 m  BEGIN Bow
      3  23:59:35  00:01:15    38  High Street 30.40 m  PLAY Waking
      4  00:01:15  00:01:21    38  High Street 30.40 m  END Bow, back to Upright
      5  00:01:21  00:02:54    38  High Street 30.40 m  Reds walk 62 paces, Upright
      6  00:02:54  00:02:59   100  High Street 80.00 m  BEGIN Sideways
      7  00:02:59  00:03:59   100  High Street 80.00 m  PLAY Finale
         00:03:59             100  High Street 80.00 m  Finish, Sideways

    """
}

fn sum_from_half_past_two(walk: Str, rest_time: units.Period) -> Text {
  var show = starting_at(at_time(14, 30), high_street([], walk))
  show.settings.rest_time = rest_time
  "{text(Rehearsal(show)).lines()[2]}"
}

test "the sum is rounded to the nearest second, and its minutes go on past a day" {
  expect sum_from_half_past_two("1 r 1 r 1", 30)
    == "Paces 0:05 + changes 0:00 + handovers 0:00 + rests 1:00 = 1:05"
  expect sum_from_half_past_two("r ".repeat(25), 3600)
    == "Paces 0:00 + changes 0:00 + handovers 0:00 + rests 1500:00 = 1500:00"
}

test "the sum still adds up where the nearest seconds of its parts wouldn't" {
  expect sum_from_half_past_two("1 r", 30.5)
    == "Paces 0:02 + changes 0:00 + handovers 0:00 + rests 0:30 = 0:32"
  expect sum_from_half_past_two("s 2 r", 30.3)
    == "Paces 0:05 + changes 0:05 + handovers 0:00 + rests 0:30 = 0:40"
}

// Reads a time such as 2:30 or 14:30:02.
fn seconds_in(word: Str) -> Int {
  var seconds = 0
  for part in word.split(':') {
    seconds = seconds * 60 + (part.to_int() else panic("{word}"))
  }

  seconds
}

test "as it's printed, the sum adds up, and leads from the start to the finish" (seed: u64) {
  var rng = random.new(seed)
  start = samples.start_time(edit rng)
  town = starting_at(start, samples.town(edit rng))
  printed = text(Rehearsal(Show { ..town, steps: samples.careless_walk(edit rng, town) }))
  lines = printed.lines()
  sum = lines.filter(line => line.starts_with("Paces ") or line.starts_with("+ scenes ")).join(" ")
  times = sum.words().filter(word => word.has(':')).map(word => seconds_in(word))
  total = times[times.size - 1]
  finish = lines[lines.size - 1].words().first() else panic("there's no last row")
  expect times[..times.size - 1].sum() == total and (start + total) % 86_400 == seconds_in(finish)
}

test "a cue can end at midnight, or start there" {
  expect cue_times(starting_at(at_time(23, 59, 58), high_street([], "1"))) == ["23:59:58-00:00:00"]
  expect cue_times(starting_at(at_time(0, 0), high_street([], "1"))) == ["00:00:00-00:00:02"]
}

fn without_padding(line: Str) -> Text { line.words().map(word => "{word}").join(" ") }

fn expect_plain_sheet(show: Show) {
  expect text(Rehearsal(show)).lines().map(line => without_padding(line))
    == plain_sheet.lines(show).map(line => without_padding(line))
}

test "the printed sheet is the plain one, for careless walks and planned ones" (seed: u64) {
  var rng = random.new(seed)
  town = samples.town(edit rng)
  expect_plain_sheet(Show { ..town, steps: samples.careless_walk(edit rng, town) })
  expect_plain_sheet(planned(town).show)
}

test "the printed sheet is the plain one, whatever the start time" (seed: u64) {
  var rng = random.new(seed)
  town = starting_at(samples.start_time(edit rng), samples.town(edit rng))
  expect_plain_sheet(Show { ..town, steps: samples.careless_walk(edit rng, town) })
  expect_plain_sheet(planned(town).show)
}

test "two wires that read alike each get a warning" {
  show = lane([wire(8), wire(8)], "20")
  expect text(Rehearsal(show)).lines().count(line => line.contains("TOO TALL")) == 2
  expect_plain_sheet(show)
}

test "the generated shows reach every kind of line" {
  var sheets = ""
  for seed in 0..100 {
    var rng = random.new(seed)
    town = samples.town(edit rng)
    sheets.add(text(Rehearsal(Show { ..town, steps: samples.careless_walk(edit rng, town) })))
    sheets.add(text(planned(town)))
  }

  for words in [
    "SHEET: READY", "no streets", "to go", "Stop,", "back to", ", BEGIN", "REST", "HAND OVER",
    "TOO TALL", "TOO WIDE", "by 0.01 m", " !! UNMEASURED", "OVERTIRED", "PAST THE END", "HOLD",
    "WAIT", "TOO BIG", "names repeated", "NO STOPPING", "PLAY", "+ scenes", "WRONG POSE",
    "WRONG PLACE", "NOT PLAYED",
  ] {
    expect sheets.contains(words)
  }
}
