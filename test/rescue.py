#!/usr/bin/env python3
"""Takes the plan's file away from the built program, $PROGRAM, and ends it in each way.

The plan is in another folder, and its first rescue names are taken by real links and a folder."""
import fcntl
import json
import os
import pty
import select
import signal
import struct
import termios
import time


def start(path):
    pid, keyboard = pty.fork()
    if pid == 0:
        fcntl.ioctl(0, termios.TIOCSWINSZ, struct.pack("4H", 24, 80, 0, 0))
        os.execv(os.environ["PROGRAM"], ["rabbitproof", path])
    return pid, keyboard


def wait_for(keyboard, text):
    output = b""
    while text.encode() not in output:
        if not select.select([keyboard], [], [], 60)[0]:
            os.kill(pid, signal.SIGKILL)
            raise AssertionError(f"it didn't show {text}")
        output += os.read(keyboard, 65536)


def names_in(path):
    with open(path) as file:
        return [piece["name"] for piece in json.load(file)["pieces"]]


def wait_until_saved(path):
    deadline = time.monotonic() + 60
    while not os.path.exists(path) or names_in(path) != ["Router"]:
        assert time.monotonic() < deadline, "it wasn't saved"
        time.sleep(0.05)


os.mkdir("elsewhere")
os.chdir("elsewhere")
for ending, expected in [("quit", 1), ("term", -signal.SIGTERM), ("close", -signal.SIGHUP)]:
    os.mkdir(f"../{ending}")
    path = f"../{ending}/room.json"
    os.symlink("nowhere", f"{path}.rescued")
    os.symlink("room.json", f"{path}.rescued-2")
    os.mkdir(f"{path}.rescued-3")
    pid, keyboard = start(path)
    wait_for(keyboard, "hazards")
    os.write(keyboard, b"c\rRouter\r")
    wait_until_saved(path)
    with open(path, "w") as file:
        file.write("shopping")

    if ending == "quit":
        os.write(keyboard, b"q")
    if ending == "term":
        os.kill(pid, signal.SIGTERM)
    if ending == "close":
        os.close(keyboard)
    else:
        wait_for(keyboard, f"rescued to {path}.rescued-4")

    assert os.waitstatus_to_exitcode(os.waitpid(pid, 0)[1]) == expected, ending
    assert names_in(f"{path}.rescued-4") == ["Router"]
    assert len(os.listdir(f"../{ending}")) == 5
    with open(path) as file:
        assert file.read() == "shopping"

# The file is replaced by a named pipe or a device, which a read would never get to the end of.
for path, replace in [("pipe", os.mkfifo), ("device", lambda at: os.symlink("/dev/ptmx", at))]:
    pid, keyboard = start(path)
    wait_for(keyboard, "hazards")
    os.write(keyboard, b"c\rRouter\r")
    wait_until_saved(path)
    os.remove(path)
    replace(path)
    os.write(keyboard, b"c\r\r")
    wait_for(keyboard, "Not")
    time.sleep(1)  # The save is tried again.
    os.write(keyboard, b"q")
    wait_for(keyboard, f"rescued to {path}.rescued")
    assert os.waitstatus_to_exitcode(os.waitpid(pid, 0)[1]) == 1
    assert names_in(f"{path}.rescued") == ["Router", "Cable"]

# In the largest room each change takes a while, and the terminal is closed with many still to do.
with open("hall.json", "w") as file:
    room = dict(width=300, depth=300, ceiling=500)
    rabbit = dict(x=0, y=0, jump_height=100, jump_length=100, smallest_gap=9)
    json.dump(dict(room=room, rabbit=rabbit, panel_width=60, pieces=[]), file)
pid, keyboard = start("hall.json")
wait_for(keyboard, "hazards")
started = time.monotonic()
os.write(keyboard, b"c\rRouter\r")
wait_for(keyboard, "reaches")
changes = int(10 / (time.monotonic() - started)) + 1  # about 10 s of work
wait_until_saved("hall.json")
os.remove("hall.json")
os.write(keyboard, b"c\r\r" * changes)
time.sleep(0.3)
os.close(keyboard)
assert os.waitstatus_to_exitcode(os.waitpid(pid, 0)[1]) == -signal.SIGHUP
assert names_in("hall.json.rescued")[0] == "Router"
