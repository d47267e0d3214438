#!/usr/bin/env python3
# Plans a route as long as a marathon in the built program, edits it, and checks the sheet's sums.
# Each street has a scene, and a tunnel that the puppet has to bow before. It then gives the
# walk, which lasts more than a day, a start time.
import datetime, re, time
from terminal import END, REHEARSE_TO_SETTINGS, REHEARSE_TO_SHEET, SETTINGS_TO_SHEET
from terminal import Terminal, saved_steps, write_show

street = {"length": 105, "width": 9, "obstacles": [
    {"name": "wire", "at": 10, "length": 0, "limit": {"headroom": 6}},
    {"name": "cable", "at": 30, "length": 0, "limit": {"headroom": 9}},
    {"name": "gate", "at": 50, "length": 3, "limit": {"gap": 3}},
    {"name": "bridge", "at": 80, "length": 8, "limit": {"headroom": 5.8}},
    {"name": "tunnel", "at": 76, "length": 16, "limit": "no_stopping"},
]}
scene = {"name": "Greeting", "at": 65, "pose": 3, "time": 45.3, "effort": 150}
poses = [("Upright", 7.5, 4, 1, 2), ("Bow", 5.2, 4, 3.5, 6), ("Sideways", 7.5, 2, 2, 4)]
poses += [(f"Wave {n}", 8 + n, 5, 1, 3) for n in range(6)]
write_show("parade", {
    "streets": [
        dict(street, name=f"Street {n}", heading="en"[n % 2], scenes=[dict(scene, id=n)])
        for n in range(400)
    ],
    "poses": [
        {"name": name, "effort": effort, "pace_time": 1.7, "change_time": 6.1,
         "shape": {"height": height, "width": width, "ahead": ahead, "behind": 1}}
        for name, height, width, ahead, effort in poses
    ],
    "teams": [{"name": f"Team {n}", "stamina": 200} for n in range(3)],
})


# Opens the show, presses the keys and quits. Returns the sheet that's left.
def sheet_after(*presses):
    with Terminal("parade") as terminal:
        for keys, expected in [("", "Poses"), *presses]:
            started = time.monotonic()
            terminal.press(keys, expected)
            print(f"{keys!r}: {time.monotonic() - started:.2f} s")
        assert terminal.quit() == 0

    with open("parade/cue-sheet.txt") as file:
        return file.read()


def cue_times(sheet):
    return re.findall(r"^ *\d+ +(\d+:\S+) +(\d+:\S+)", sheet, re.MULTILINE)


sheet = sheet_after(
    ("a", "Planned"), (END, "pace 52500"), ("r", "REST"), (REHEARSE_TO_SHEET, "CUE")
)
steps = saved_steps("parade")

assert sheet.startswith("CUE SHEET: READY\n")
assert sheet.count("BEGIN Bow") == sheet.count("END Bow") == 800
assert sheet.count("PLAY Greeting") == 400
tenths = {"pace": 17, "change": 61, "rest": 300, "hand_over": 200, "play": 453}
total = sum(tenths[step if isinstance(step, str) else next(iter(step))] for step in steps)
clock = "0:00.0"
for start, end in cue_times(sheet):
    assert start == clock, f"a cue starts at {start}, but the last ended at {clock}"
    clock = end
assert clock == f"{total // 600}:{total // 10 % 60:02}.{total % 10}"


def time_of_day(stopwatch):
    minutes, seconds = stopwatch.split(":")
    elapsed = datetime.timedelta(minutes=int(minutes), seconds=float(seconds) + 0.5)
    return f"{datetime.datetime(2027, 1, 1, 23, 58, 30) + elapsed:%H:%M:%S}"


timed = sheet_after(
    (REHEARSE_TO_SETTINGS + "\r" * 7, "such"), ("23:58:30\r" + SETTINGS_TO_SHEET, "CUE")
)
assert timed.startswith("CUE SHEET: READY\n") and total > 24 * 36_000
assert cue_times(timed) == [tuple(map(time_of_day, times)) for times in cue_times(sheet)]
sum_times = re.findall(r"(\d+):(\d\d)\s", timed.split("\n\n")[0] + "\n")
*parts, whole = [int(minutes) * 60 + int(seconds) for minutes, seconds in sum_times]
assert len(parts) == 5 and sum(parts) == whole == (total + 5) // 10
