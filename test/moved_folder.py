#!/usr/bin/env python3
# Renames or deletes an open show's folder on a real disk, and starts a new show under its name.
import fcntl, os, pathlib, pty, select, shutil, struct, subprocess, termios, time


class Terminal:
    def __init__(self, *arguments):
        self.keyboard, self.terminal = pty.openpty()
        fcntl.ioctl(self.terminal, termios.TIOCSWINSZ, struct.pack("HHHH", 24, 80, 0, 0))
        self.program = subprocess.Popen(
            [os.environ["PROGRAM"], *arguments], start_new_session=True,
            stdin=self.terminal, stdout=self.terminal, stderr=self.terminal,
        )

    def __enter__(self):
        return self

    def __exit__(self, *_):
        self.program.kill()

    def press(self, keys, expected):
        os.write(self.keyboard, keys.encode())
        output = b""
        while expected.encode() not in output:
            assert select.select([self.keyboard], [], [], 60)[0], f"{expected} didn't show"
            output += os.read(self.keyboard, 65536)
        return output

    def quit(self, expected="\x1b[?1049l"):
        output = self.press("q", expected)
        return self.program.wait(60), output


def files_in(folder):
    return {file.name: file.read_bytes() for file in pathlib.Path(folder).iterdir()}


def wait_for_first_save(folder):
    deadline = time.monotonic() + 60
    while not os.path.exists(f"{folder}/cue-sheet.txt"):
        assert time.monotonic() < deadline, "it wasn't saved"
        time.sleep(0.01)


for folder in ["renamed", "deleted"]:
    with Terminal(folder, "--example") as first:
        first.press("", "Poses")
        wait_for_first_save(folder)
        if folder == "renamed":
            os.rename(folder, "old")
        else:
            shutil.rmtree(folder)

        with Terminal(folder) as second:
            second.press("", "Poses")
            second.press("\tsHigh Street\r80\r9\re\r", "80.00")
            assert second.quit()[0] == 0
        new_show = files_in(folder)

        if folder == "renamed":
            first.press("r", "REST")
            assert first.quit()[0] == 0 and b'"rest"' in files_in("old")["show.json"]
        else:
            first.press("r", "SAVED")
            exit_code, printed = first.quit("printed above")
            assert exit_code == 1 and b'"rest"' in printed

    assert files_in(folder) == new_show and b"High Street" in new_show["show.json"]
