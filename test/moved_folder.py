#!/usr/bin/env python3
# Renames or deletes an open show's folder on a real disk, and starts a new show under its name.
import os, pathlib, shutil, time
from terminal import REHEARSE_TO_MAP, Terminal


def files_in(folder):
    return {file.name: file.read_bytes() for file in pathlib.Path(folder).iterdir()}


def wait_for_first_save(folder):
    deadline = time.monotonic() + 60
    while not os.path.exists(f"{folder}/cue-sheet.txt"):
        assert time.monotonic() < deadline, "it wasn't saved"
        time.sleep(0.01)


for folder in ["renamed", "deleted"]:
    with Terminal(folder, "--example") as first:
        first.wait_for("Poses")
        wait_for_first_save(folder)
        if folder == "renamed":
            os.rename(folder, "old")
            with Terminal("old") as locked_out:
                locked_out.wait_for("giant: that show is already open somewhere else")
                assert locked_out.exit_code() == 1
        else:
            shutil.rmtree(folder)

        with Terminal(folder) as second:
            second.wait_for("Poses")
            second.press(REHEARSE_TO_MAP + "sHigh Street\r80\r9\re\r", "80.00")
            assert second.quit() == 0
        new_show = files_in(folder)

        if folder == "renamed":
            first.press("r", "REST")
            assert first.quit() == 0 and b'"rest"' in files_in("old")["show.json"]
        else:
            first.press("r", "SAVED")
            printed = first.press("q", "printed above")
            assert first.exit_code() == 1 and b'"rest"' in printed

    assert files_in(folder) == new_show and b"High Street" in new_show["show.json"]
