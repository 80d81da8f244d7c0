#!/usr/bin/env python3
"""Takes the plan's file away from the built program, $PROGRAM, and ends it in each way.

The plan is in another folder, and its first rescue names are taken by real links and a folder."""
import json
import os
import signal
import time

from terminal import Program


def names_in(path):
    with open(path) as file:
        return [piece["name"] for piece in json.load(file)["pieces"]]


def wait_until_saved(path):
    deadline = time.monotonic() + 60
    while not os.path.exists(path) or names_in(path) != ["Router"]:
        assert time.monotonic() < deadline, "it wasn't saved"
        time.sleep(0.05)


os.mkdir("elsewhere")
os.chdir("elsewhere")
for ending, expected in [("quit", 1), ("term", -signal.SIGTERM), ("close", -signal.SIGHUP)]:
    os.mkdir(f"../{ending}")
    path = f"../{ending}/room.json"
    os.symlink("nowhere", f"{path}.rescued")
    os.symlink("room.json", f"{path}.rescued-2")
    os.mkdir(f"{path}.rescued-3")
    with Program(path) as program:
        program.wait_for("hazards")
        program.type("c\rRouter\r")
        wait_until_saved(path)
        with open(path, "w") as file:
            file.write("shopping")

        if ending == "quit":
            program.type("q")
        if ending == "term":
            program.send_signal(signal.SIGTERM)
        if ending == "close":
            program.close_terminal()
        else:
            program.wait_for(f"rescued to {path}.rescued-4")

        assert program.wait_for_exit() == expected, ending

    assert names_in(f"{path}.rescued-4") == ["Router"]
    assert len(os.listdir(f"../{ending}")) == 5
    with open(path) as file:
        assert file.read() == "shopping"

# The file is replaced by a named pipe or a device, which a read would never get to the end of.
for path, replace in [("pipe", os.mkfifo), ("device", lambda at: os.symlink("/dev/ptmx", at))]:
    with Program(path) as program:
        program.wait_for("hazards")
        program.type("c\rRouter\r")
        wait_until_saved(path)
        os.remove(path)
        replace(path)
        program.type("c\r\r")
        program.wait_for("Not")
        time.sleep(1)  # The save is tried again.
        program.type("q")
        program.wait_for(f"rescued to {path}.rescued")
        assert program.wait_for_exit() == 1

    assert names_in(f"{path}.rescued") == ["Router", "Cable"]

# In the largest room each change takes a while, and the terminal is closed with many still to do.
with open("hall.json", "w") as file:
    room = dict(width=300, depth=300, ceiling=500)
    rabbit = dict(x=0, y=0, jump_height=100, jump_length=100, smallest_gap=9)
    json.dump(dict(room=room, rabbit=rabbit, panel_width=60, pieces=[]), file)
with Program("hall.json") as program:
    program.wait_for("hazards")
    started = time.monotonic()
    program.type("c\rRouter\r")
    program.wait_for("reaches")
    changes = int(10 / (time.monotonic() - started)) + 1  # about 10 s of work
    wait_until_saved("hall.json")
    os.remove("hall.json")
    program.type("c\r\r" * changes)
    time.sleep(0.3)
    program.close_terminal()
    assert program.wait_for_exit() == -signal.SIGHUP

assert names_in("hall.json.rescued")[0] == "Router"
