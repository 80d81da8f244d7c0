"""Runs the built program, $PROGRAM, on a pseudo-terminal, for the scripts in this folder."""
import fcntl
import os
import pty
import select
import signal
import struct
import termios


class Program:
    """Use this in a `with`, which kills the program if it's still running at the end."""

    def __init__(self, plan_path, columns=80, rows=24):
        self.exit_code = None
        self.pid, self.keyboard = pty.fork()
        if self.pid == 0:
            fcntl.ioctl(0, termios.TIOCSWINSZ, struct.pack("4H", rows, columns, 0, 0))
            os.execv(os.environ["PROGRAM"], ["rabbitproof", plan_path])

    def __enter__(self):
        return self

    def __exit__(self, *_):
        if self.exit_code is None:
            self.send_signal(signal.SIGKILL)
            self.wait_for_exit()

    def type(self, keys):
        os.write(self.keyboard, keys.encode())

    def send_signal(self, number):
        os.kill(self.pid, number)

    def close_terminal(self):
        os.close(self.keyboard)

    def wait_for(self, *texts, seconds=60):
        """Reads until all the texts have been shown, and fails after `seconds` of silence."""
        output = b""
        while not all(text.encode() in output for text in texts):
            assert select.select([self.keyboard], [], [], seconds)[0], f"it didn't show {texts}"
            output += os.read(self.keyboard, 65536)

    def read_to_end(self):
        try:
            while os.read(self.keyboard, 65536):
                pass
        except OSError:
            pass  # On Linux, this is how a read says that the program has closed the terminal.

    def wait_for_exit(self):
        """Returns the exit code, or minus the signal that ended the program."""
        self.exit_code = os.waitstatus_to_exitcode(os.waitpid(self.pid, 0)[1])
        return self.exit_code
