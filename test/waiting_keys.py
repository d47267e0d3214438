#!/usr/bin/env python3
# Sends the built program 100 rests at once on a planned 40 km walk, and watches show.json.
import fcntl, json, os, pty, select, struct, subprocess, termios, time

wires = [
    {"name": "wire", "at": at, "length": 0, "limit": {"headroom": 6}} for at in (20, 70, 120, 170)
]
os.mkdir("parade")
with open("parade/show.json", "w") as file:
    json.dump({
        "streets": [
            {"name": f"Street {n}", "length": 200, "width": 9, "obstacles": wires}
            for n in range(200)
        ],
        "poses": [
            {"name": name, "effort": effort, "pace_time": 1.5, "change_time": 6,
             "shape": {"height": height, "width": 4, "ahead": ahead, "behind": 1}}
            for name, height, ahead, effort in [("Upright", 7.5, 1, 2), ("Bow", 5.2, 3.5, 6)]
        ],
        "teams": [{"name": "Reds", "stamina": 240}, {"name": "Blues", "stamina": 200}],
    }, file)

keyboard, terminal = pty.openpty()
fcntl.ioctl(terminal, termios.TIOCSWINSZ, struct.pack("HHHH", 24, 80, 0, 0))
program = subprocess.Popen(
    [os.environ["PROGRAM"], "parade"], stdin=terminal, stdout=terminal, start_new_session=True
)


# Yields the saved steps over and over, and meanwhile takes what the program draws.
def saved_steps():
    deadline = time.monotonic() + 120
    while time.monotonic() < deadline:
        if select.select([keyboard], [], [], 0.01)[0]:
            os.read(keyboard, 65536)
        with open("parade/show.json") as file:
            yield json.load(file).get("steps", [])
    raise AssertionError("it wasn't saved")


try:
    assert select.select([keyboard], [], [], 60)[0], "it drew nothing"
    os.write(keyboard, b"a")
    planned = next(steps for steps in saved_steps() if steps)
    assert planned.count("pace") == 50_000

    started = time.monotonic()
    os.write(keyboard, b"r" * 100)
    steps = next(steps for steps in saved_steps() if steps != planned)
    seconds = time.monotonic() - started
finally:
    program.kill()

rests = len(steps) - len(planned)
print(f"the first save had {rests} of the rests, after {seconds:.2f} s")
assert steps == ["rest"] * rests + planned
assert rests < 100 or seconds <= 0.5, f"nothing was saved for {seconds:.1f} s"
