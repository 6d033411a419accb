#!/usr/bin/env python3
# Whatever the terminal does to whydiffer's job, a build is stopped at its time limit and no sooner.
import os, signal, time
from pathlib import Path
from terminals import Terminal, reset_signals

os.mkdir("app")
Path("app/a").touch()
started, suspended, code = (Path(name).absolute() for name in ["started", "suspended", "code"])
os.environ.update(STARTED=str(started), SUSPENDED=str(suspended))
os.environ.update(TMPDIR=os.getcwd(), HISTFILE="", PS1="ready> ", TERM="dumb")


class Shell(Terminal):
    """An interactive bash, on a terminal of its own."""

    def __init__(self):
        super().__init__(patience=15)  # A slow build would end by itself after 30 seconds.

    def __enter__(self):
        for path in [started, suspended, code]:
            path.write_text("")
        self.pid = os.fork()
        if self.pid == 0:
            self.start_session()
            for stream in range(3):
                os.dup2(self.device, stream)
            reset_signals()
            os.execvp("bash", ["bash", "--norc", "--noediting", "-i"])
        os.close(self.device)
        self.wait_for_text("ready> ")
        return self

    def __exit__(self, *_):
        os.close(self.window)
        os.waitpid(self.pid, 0)

    def wait_for_build(self):
        """Returns a path that exists for as long as the first build does."""
        self.wait_until(started.read_text, "the first build")
        return Path("/proc", started.read_text().split()[0])


def replay(line):
    """Returns a shell command that replays `line`, and writes the exit code to a file."""
    build = f"""sh -c 'touch o; echo $$ >> "$STARTED"; {line}'"""
    return f'{{ "$PROGRAM" --pause 0s --timeout 2s --replay nothing app {build}; echo $? > code; }}'


# In each of these, the job uses the terminal from the background, and all of it is suspended.
# Setting the modes is what a pager does when it's continued.
PAGER = "{ until [ -e continued ]; do sleep 0.1; done; stty sane < /dev/tty; cat; }"
PROMPT = "{ until [ -s started ]; do sleep 0.1; done; read x < /dev/tty; cat; }"
slow = replay("exec sleep 30")
for script, command, steps in [
    (f"{slow} 2>&1 | {PAGER}", "sh check.sh", ["\x1a", "bg; touch continued\n"]),
    (slow, "stty tostop; sh check.sh", ["\x1a"]),
    (f"{slow} & read x; wait", "sh check.sh", ["\x1a", "bg\n"]),
    (f"{slow} | {PROMPT}", "sh check.sh &", []),
]:
    Path("check.sh").write_text(script)
    with Shell() as shell:
        shell.type(f"{command}\n")
        build = shell.wait_for_build()
        for keys in steps:
            shell.type(keys)
            shell.wait_for_text("Stopped")
        shell.wait_until(lambda: not build.exists(), f"the build to be stopped in {script}")
        shell.type("fg\nanswer\n")
        shell.wait_for_text("the first build ran out of time")
        shell.wait_until(lambda: code.read_text() == "2\n", "exit code 2")

# These are all the signals that a terminal can suspend a job with. While it stays that way, a slow
# build ends as it would have, with all that it started, and a quick one isn't taken for a slow one.
DAEMON = 'setsid sleep 30 & echo $! >> "$STARTED"'
UNTIL_SUSPENDED = 'until [ -s "$SUSPENDED" ]; do sleep 0.05; done'
for name in ["SIGTSTP", "SIGTTIN", "SIGTTOU"]:
    for line, words, exit_code in [
        (f'trap "" TERM; {DAEMON}; exec sleep 30', "the first build ran out of time", 2),
        (f"{DAEMON}; {UNTIL_SUSPENDED}", "No difference with nothing changed", 0),
    ]:
        Path("check.sh").write_text(replay(line))
        with Shell() as shell:
            shell.type("sh check.sh\n")
            shell.wait_for_build()
            began = time.monotonic()
            os.killpg(os.tcgetpgrp(shell.window), getattr(signal, name))
            shell.wait_for_text("Stopped")
            suspended.write_text("yes")
            time.sleep(2.2)
            processes = [Path("/proc", pid) for pid in started.read_text().split()]
            shell.wait_until(lambda: not any(map(Path.exists, processes)), f"the end after {name}")
            assert time.monotonic() - began < 6, f"{line}: it was stopped late after {name}"
            shell.type("fg\n")
            shell.wait_for_text(words)
            shell.wait_until(lambda: code.read_text() == f"{exit_code}\n", f"exit code {exit_code}")
