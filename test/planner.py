"""Runs the built program, $PROGRAM, on a terminal of its own, for the scripts in this folder."""
import fcntl
import json
import os
import pty
import struct
import subprocess
import termios
import threading

ROWS, COLUMNS = 50, 200


class Planner:
    def __init__(self, folder, plan, seconds):
        """Opens the plan in a new folder. The program is killed if it runs for over `seconds`."""
        os.mkdir(folder)
        with open(f"{folder}/plan.json", "w") as file:
            json.dump(plan, file)

        self.keyboard, terminal = pty.openpty()
        fcntl.ioctl(terminal, termios.TIOCSWINSZ, struct.pack("4H", ROWS, COLUMNS, 0, 0))
        command = [os.environ["PROGRAM"], folder]
        self.program = subprocess.Popen(command, stdin=terminal, stdout=terminal)
        os.close(terminal)
        watchdog = threading.Timer(seconds, self.program.kill)
        watchdog.daemon = True
        watchdog.start()

    def press(self, keys, until):
        """Types the keys, and waits until the program has drawn `until`."""
        os.write(self.keyboard, keys)
        screen = b""
        while until not in screen:
            screen += os.read(self.keyboard, 65536)

    def finish(self, keys):
        """Types the last keys, which have to make the program quit cleanly."""
        os.write(self.keyboard, keys)
        try:
            while os.read(self.keyboard, 65536):
                pass
        except OSError:
            pass  # Linux reports the closed terminal as an error.

        assert self.program.wait() == 0
