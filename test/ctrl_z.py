#!/usr/bin/env python3
# Whenever Ctrl-Z is pressed, the run goes on as it would have, and says why.
import contextlib, os, shutil, signal, sys, termios
from pathlib import Path
from terminals import Terminal, reset_signals

NOTICE = "whydiffer: can't be suspended, since builds have a time limit. Ctrl-C stops it\n"
CTRL_C, CTRL_Z = "\x03", "\x1a"

# Carry on as a shell would, at the head of a session that has a terminal.
if os.fork():
    sys.exit(os.waitstatus_to_exitcode(os.wait()[1]))
terminal = Terminal(patience=30)
terminal.start_session()
signal.signal(signal.SIGHUP, signal.SIG_IGN)
signal.signal(signal.SIGTTOU, signal.SIG_IGN)
modes = termios.tcgetattr(terminal.device)
modes[3] &= ~termios.ECHO
termios.tcsetattr(terminal.device, termios.TCSANOW, modes)

os.mkdir("app")
Path("app/a").touch()
started = Path("started").absolute()
os.environ["STARTED"] = str(started)


@contextlib.contextmanager
def running(line, *options, errors="err"):
    """Runs whydiffer as the foreground job, and gives its pid once the first build has begun."""
    shutil.rmtree("scratch", ignore_errors=True)
    os.mkdir("scratch")
    started.write_text("")
    pid = os.fork()
    if pid == 0:
        os.setpgid(0, 0)
        os.tcsetpgrp(terminal.device, os.getpid())
        reset_signals()
        for stream, path in [(1, "out"), (2, errors)]:
            os.dup2(os.open(path, os.O_WRONLY | os.O_CREAT | os.O_TRUNC), stream)
        build = ["app", "sh", "-c", f'echo $$ >> "$STARTED"; {line}']
        os.execv(os.environ["PROGRAM"], ["whydiffer", "--scratch", "scratch", *options, *build])

    try:
        terminal.wait_until(started.read_text, "the first build")
        yield pid
    except BaseException:
        with contextlib.suppress(ProcessLookupError):
            os.kill(pid, signal.SIGKILL)
        raise


def finish(pid, keys=""):
    """Types `keys` over and over until the run ends, and returns its exit code."""

    def has_ended():
        terminal.type(keys)
        return os.waitid(os.P_PID, pid, os.WEXITED | os.WSTOPPED | os.WNOHANG | os.WNOWAIT)

    terminal.wait_until(has_ended, "the run to end")
    status = os.waitpid(pid, os.WUNTRACED)[1]
    assert not os.WIFSTOPPED(status), "Ctrl-Z suspended the run"
    return os.waitstatus_to_exitcode(status)


def outcome(line, options, keys):
    with running(line, "--pause", "100ms", *options) as pid:
        code = finish(pid, keys)
    report, errors = Path("out").read_text(), Path("err").read_text()
    assert (NOTICE in errors) == bool(keys), errors
    kept = os.listdir("scratch")
    for name in kept:
        report = report.replace(name, "KEPT")
    return code, report, errors.replace(NOTICE, ""), len(kept)


# With the key held down, it lands in builds, as they start and end, and between them. The last
# build's message shows which signals it blocks and ignores.
for line, *options in [
    ("umask 022; sleep 0.1; touch made",),
    ("sleep 0.1; touch made", "--rounds", "1"),
    ("sleep 0.1; touch made", "--replay", "umask"),
    ("sleep 60", "--timeout", "1s"),
    ("touch made; [ $(umask) = 0022 ] || sleep 60", "--timeout", "2s", "--replay", "umask"),
    ("sleep 0.1; grep -E '^Sig(Blk|Ign)' /proc/self/status; exit 1",),
]:
    expected, got = outcome(line, options, ""), outcome(line, options, CTRL_Z)
    assert got == expected, f"{line}: expected {expected}, but got {got}"

# Each press is answered while the build runs, and Ctrl-C does stop it.
with running("sleep 60") as pid:
    for presses in [1, 2]:
        terminal.type(CTRL_Z)
        terminal.wait_until(lambda: Path("err").read_text().count(NOTICE) == presses, "a notice")
    terminal.type(CTRL_C)
    assert finish(pid) == -signal.SIGINT and not os.listdir("scratch")

# Ctrl-Z does suspend the rest of a pipeline, so there may be no room for the notice.
os.mkfifo("pipe")
pipe = os.open("pipe", os.O_RDWR | os.O_NONBLOCK)
with running("exec sleep 60", "--timeout", "2s", errors="pipe") as pid:
    with contextlib.suppress(BlockingIOError):
        while True:
            os.write(pipe, b".")
    terminal.type(CTRL_Z)
    build = Path("/proc", started.read_text().strip())
    terminal.wait_until(lambda: not build.exists(), "the build to be stopped")
    os.read(pipe, 1 << 20)
    assert finish(pid) == 2
