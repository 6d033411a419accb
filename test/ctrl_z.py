#!/usr/bin/env python3
# Whenever Ctrl-Z is pressed, the run goes on as it would have, and says why.
import contextlib, fcntl, os, pty, shutil, signal, sys, termios, time
from pathlib import Path

NOTICE = "whydiffer: can't be suspended, since builds have a time limit. Ctrl-C stops it\n"
CTRL_C, CTRL_Z = b"\x03", b"\x1a"

# Carry on as a shell would, at the head of a session that has a terminal.
if os.fork():
    sys.exit(os.waitstatus_to_exitcode(os.wait()[1]))
os.setsid()
keyboard, terminal = pty.openpty()
fcntl.ioctl(terminal, termios.TIOCSCTTY, 0)
signal.signal(signal.SIGHUP, signal.SIG_IGN)
signal.signal(signal.SIGTTOU, signal.SIG_IGN)
modes = termios.tcgetattr(terminal)
modes[3] &= ~termios.ECHO
termios.tcsetattr(terminal, termios.TCSANOW, modes)

os.mkdir("app")
Path("app/a").touch()
started = Path("started").absolute()
os.environ["STARTED"] = str(started)


def wait_until(is_done, what):
    deadline = time.monotonic() + 30
    while not is_done():
        assert time.monotonic() < deadline, f"gave up waiting for {what}"
        time.sleep(0.001)


@contextlib.contextmanager
def running(line, *options, errors="err"):
    """Runs whydiffer as the foreground job, and gives its pid once the first build has begun."""
    shutil.rmtree("scratch", ignore_errors=True)
    os.mkdir("scratch")
    started.write_text("")
    pid = os.fork()
    if pid == 0:
        os.setpgid(0, 0)
        os.tcsetpgrp(terminal, os.getpid())
        for name in "SIGHUP SIGINT SIGPIPE SIGTSTP SIGTTOU".split():
            signal.signal(getattr(signal, name), signal.SIG_DFL)
        for stream, path in [(1, "out"), (2, errors)]:
            os.dup2(os.open(path, os.O_WRONLY | os.O_CREAT | os.O_TRUNC), stream)
        build = ["app", "sh", "-c", f'echo $$ >> "$STARTED"; {line}']
        os.execv(os.environ["PROGRAM"], ["whydiffer", "--scratch", "scratch", *options, *build])

    try:
        wait_until(started.read_text, "the first build")
        yield pid
    except BaseException:
        with contextlib.suppress(ProcessLookupError):
            os.kill(pid, signal.SIGKILL)
        raise


def finish(pid, keys=b""):
    """Types `keys` over and over until the run ends, and returns its exit code."""

    def has_ended():
        os.write(keyboard, keys)
        return os.waitid(os.P_PID, pid, os.WEXITED | os.WSTOPPED | os.WNOHANG | os.WNOWAIT)

    wait_until(has_ended, "the run to end")
    status = os.waitpid(pid, os.WUNTRACED)[1]
    assert not os.WIFSTOPPED(status), "Ctrl-Z suspended the run"
    return os.waitstatus_to_exitcode(status)


def outcome(line, options, keys):
    with running(line, "--pause", "100ms", *options) as pid:
        code = finish(pid, keys)
    report, errors = Path("out").read_text(), Path("err").read_text()
    assert (NOTICE in errors) == bool(keys), errors
    kept = os.listdir("scratch")
    for name in kept:
        report = report.replace(name, "KEPT")
    return code, report, errors.replace(NOTICE, ""), len(kept)


# With the key held down, it lands in builds, as they start and end, and between them. The last
# build's message shows which signals it blocks and ignores.
for line, *options in [
    ("umask 022; sleep 0.1; touch made",),
    ("sleep 0.1; touch made", "--rounds", "1"),
    ("sleep 0.1; touch made", "--replay", "umask"),
    ("sleep 60", "--timeout", "1s"),
    ("touch made; [ $(umask) = 0022 ] || sleep 60", "--timeout", "2s", "--replay", "umask"),
    ("sleep 0.1; grep -E '^Sig(Blk|Ign)' /proc/self/status; exit 1",),
]:
    expected, got = outcome(line, options, b""), outcome(line, options, CTRL_Z)
    assert got == expected, f"{line}: expected {expected}, but got {got}"

# Each press is answered while the build runs, and Ctrl-C does stop it.
with running("sleep 60") as pid:
    for presses in [1, 2]:
        os.write(keyboard, CTRL_Z)
        wait_until(lambda: Path("err").read_text().count(NOTICE) == presses, "the notice")
    os.write(keyboard, CTRL_C)
    assert finish(pid) == -signal.SIGINT and not os.listdir("scratch")

# Ctrl-Z does suspend the rest of a pipeline, so there may be no room for the notice.
os.mkfifo("pipe")
pipe = os.open("pipe", os.O_RDWR | os.O_NONBLOCK)
with running("exec sleep 60", "--timeout", "2s", errors="pipe") as pid:
    with contextlib.suppress(BlockingIOError):
        while True:
            os.write(pipe, b".")
    os.write(keyboard, CTRL_Z)
    build = Path("/proc", started.read_text().strip())
    wait_until(lambda: not build.exists(), "the build to be stopped")
    os.read(pipe, 1 << 20)
    assert finish(pid) == 2
