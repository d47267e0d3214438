# Runs the built program on a terminal of its own, for the scripts beside this file.
import fcntl, json, os, pty, select, struct, subprocess, termios

TAB, SHIFT_TAB, END = "\t", "\x1b[Z", "\x1b[F"
REHEARSE_TO_MAP = SETTINGS_TO_SHEET = TAB
REHEARSE_TO_SHEET = SHIFT_TAB
REHEARSE_TO_SETTINGS = SHIFT_TAB * 2

# The program writes this as it gives the screen back.
LEAVE_SCREEN = "\x1b[?1049l"

SECONDS_TO_WAIT = 60


def write_show(folder, show):
    os.mkdir(folder)
    with open(f"{folder}/show.json", "w") as file:
        json.dump(show, file)


def saved_steps(folder):
    with open(f"{folder}/show.json") as file:
        return json.load(file).get("steps", [])


class Terminal:
    """Use it in a `with`, which kills the program at the end if it's still running."""

    def __init__(self, *arguments):
        self.keyboard, self.terminal = pty.openpty()
        fcntl.ioctl(self.terminal, termios.TIOCSWINSZ, struct.pack("HHHH", 24, 80, 0, 0))
        self.first_mode = termios.tcgetattr(self.terminal)
        self.program = subprocess.Popen(
            [os.environ["PROGRAM"], *arguments], start_new_session=True,
            stdin=self.terminal, stdout=self.terminal, stderr=self.terminal,
        )

    def __enter__(self):
        return self

    def __exit__(self, *_):
        self.program.kill()

    def type(self, keys):
        os.write(self.keyboard, keys.encode())

    def read(self, seconds):
        """Returns what the program writes next, which is nothing if it takes longer than that."""
        is_ready = select.select([self.keyboard], [], [], seconds)[0]
        return os.read(self.keyboard, 65536) if is_ready else b""

    def wait_for(self, expected):
        """Returns what's written until then. Only the cells that change are drawn again."""
        output = b""
        while expected.encode() not in output:
            more = self.read(SECONDS_TO_WAIT)
            assert more, f"{expected!r} didn't show, after {output[-2000:]!r}"
            output += more
        return output

    def press(self, keys, expected):
        self.type(keys)
        return self.wait_for(expected)

    def exit_code(self):
        code = self.program.wait(SECONDS_TO_WAIT)
        assert termios.tcgetattr(self.terminal) == self.first_mode, "the terminal wasn't put back"
        return code

    def quit(self):
        self.press("q", LEAVE_SCREEN)
        return self.exit_code()
