# Shared by the scripts here that need a real terminal.
import contextlib, fcntl, os, pty, signal, termios, time

JOB_SIGNALS = "SIGHUP SIGINT SIGPIPE SIGTSTP SIGTTIN SIGTTOU".split()


class Terminal:
    """Programs use its `device`, and the test types and reads the screen at its `window`."""

    def __init__(self, patience):
        """A wait gives up after `patience` seconds."""
        self.window, self.device = pty.openpty()
        os.set_blocking(self.window, False)
        self.screen = b""
        self.patience = patience

    def start_session(self):
        """Puts this process at the head of a new session that has this terminal."""
        os.setsid()
        fcntl.ioctl(self.device, termios.TIOCSCTTY, 0)

    def type(self, keys):
        os.write(self.window, keys.encode())

    def wait_until(self, is_done, what):
        deadline = time.monotonic() + self.patience
        while not is_done():
            assert time.monotonic() < deadline, f"gave up waiting for {what}: {self.screen}"
            with contextlib.suppress(BlockingIOError):
                self.screen += os.read(self.window, 4096)
            time.sleep(0.001)

    def wait_for_text(self, text):
        self.wait_until(lambda: text.encode() in self.screen, text)


def reset_signals():
    """Keeps a program that's about to start from inheriting signals that are ignored here."""
    for name in JOB_SIGNALS:
        signal.signal(getattr(signal, name), signal.SIG_DFL)
