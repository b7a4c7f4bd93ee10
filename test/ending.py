#!/usr/bin/env python3
"""Ends the built program, $PROGRAM, in ways that a simulated terminal can't, and looks for her work."""
import fcntl
import json
import os
import pty
import shutil
import signal
import struct
import subprocess
import termios
import time

LEAVE_SCREEN = "\x1b[?1049l"


class Window:
    """A terminal with the program in it, whose shop has a side that has been saved."""

    def __init__(self, folder):
        self.keyboard, terminal = pty.openpty()
        fcntl.ioctl(terminal, termios.TIOCSWINSZ, struct.pack("4H", 24, 80, 0, 0))
        self.program = subprocess.Popen(
            [os.environ["PROGRAM"], "--shop", folder],
            stdin=terminal,
            stdout=terminal,
            stderr=terminal,
            start_new_session=True,
            preexec_fn=lambda: fcntl.ioctl(0, termios.TIOCSCTTY, 0),
        )
        os.close(terminal)
        self.press("", "My project")
        self.press("aside\r72\r11\r\r\r\r", "A side")
        while not os.path.exists(f"{folder}/shop.json"):
            time.sleep(0.01)

    def press(self, keys, expected):
        os.write(self.keyboard, keys.encode())
        screen = b""
        while expected.encode() not in screen:
            screen += os.read(self.keyboard, 65536)

    def close(self):
        os.close(self.keyboard)
        assert self.program.wait() == -signal.SIGHUP

    def close_and_keep_signaling(self):
        """A shell passes the hangup on."""
        os.close(self.keyboard)
        while self.program.poll() is None:
            self.program.send_signal(signal.SIGHUP)
            time.sleep(0.0001)

    def quit_and_close(self):
        self.press("q", LEAVE_SCREEN)
        os.close(self.keyboard)
        self.program.wait()

    def press_ctrl_c_twice(self):
        """Once the screen has gone, the terminal turns that key into a signal."""
        self.press("\x03", LEAVE_SCREEN)
        while self.program.poll() is None:
            self.program.send_signal(signal.SIGINT)
            time.sleep(0.0001)


def parts_in(path):
    with open(path) as file:
        return [part["design"]["name"] for part in json.load(file)["project"]["parts"]]


signal.alarm(60)  # This ends the script if something that it waits for never comes.
for end in [
    Window.close,
    Window.close_and_keep_signaling,
    Window.quit_and_close,
    Window.press_ctrl_c_twice,
]:
    folder = end.__name__
    window = Window(folder)
    with open(f"{folder}/shop.json", "w") as file:
        file.write("shopping list")

    # A name that's taken by a folder or a link isn't free either.
    os.mkdir(f"{folder}/shop unsaved 1.json")
    os.symlink("../elsewhere", f"{folder}/shop unsaved 2.json")
    window.press("ashelf\r30\r11\r\r\r\r", "B shelf")
    end(window)
    assert parts_in(f"{folder}/shop unsaved 3.json") == ["side", "shelf"]
    assert len(os.listdir(folder)) == 4 and not os.path.exists("elsewhere")

# The whole folder is deleted, with or without a change after that.
for keys, parts in [("", ["side"]), ("ashelf\r30\r11\r\r\r\r", ["side", "shelf"])]:
    folder = f"deleted{len(parts)}"
    window = Window(folder)
    time.sleep(1)  # The save has to be over.
    shutil.rmtree(folder)
    window.press(keys, "B shelf" if keys else "")
    window.close()
    assert os.listdir(folder) == ["shop.json"] and parts_in(f"{folder}/shop.json") == parts
