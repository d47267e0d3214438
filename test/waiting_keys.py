#!/usr/bin/env python3
# Sends the built program 100 rests at once on a planned 40 km walk, and watches show.json.
import time
from terminal import Terminal, saved_steps, write_show

wires = [
    {"name": "wire", "at": at, "length": 0, "limit": {"headroom": 6}} for at in (20, 70, 120, 170)
]
write_show("parade", {
    "streets": [
        {"name": f"Street {n}", "length": 200, "width": 9, "obstacles": wires}
        for n in range(200)
    ],
    "poses": [
        {"name": name, "effort": effort, "pace_time": 1.5, "change_time": 6,
         "shape": {"height": height, "width": 4, "ahead": ahead, "behind": 1}}
        for name, height, ahead, effort in [("Upright", 7.5, 1, 2), ("Bow", 5.2, 3.5, 6)]
    ],
    "teams": [{"name": "Reds", "stamina": 240}, {"name": "Blues", "stamina": 200}],
})


# Returns the saved steps once they're no longer these, and meanwhile takes what the program draws.
def next_save(terminal, old_steps):
    deadline = time.monotonic() + 120
    while time.monotonic() < deadline:
        terminal.read(0.01)
        steps = saved_steps("parade")
        if steps != old_steps:
            return steps
    raise AssertionError("it wasn't saved")


with Terminal("parade") as terminal:
    terminal.wait_for("Poses")
    terminal.type("a")
    planned = next_save(terminal, [])
    assert planned.count("pace") == 50_000

    started = time.monotonic()
    terminal.type("r" * 100)
    steps = next_save(terminal, planned)
    seconds = time.monotonic() - started

rests = len(steps) - len(planned)
print(f"the first save had {rests} of the rests, after {seconds:.2f} s")
assert steps == ["rest"] * rests + planned
assert rests < 100 or seconds <= 0.5, f"nothing was saved for {seconds:.1f} s"
