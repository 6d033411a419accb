import exec { FakeExec, FakeStreams, Script, Scripts }

with Exec, Scripts = FakeExec.new(), Net = FakeStreams.new()

const make = Job { program: "make", arguments: ["-j4"], time_limit: 1m }

fn run_make(script: Script) -> Run {
  Exec.register("/proc/self/exe", script)
  supervise(make)
}

test "tells how a build ended" {
  expect run_make(Script { steps: [:sleep(59s), :stdout("ok")] })
    == Run { ending: :succeeded, log_tail: copy "ok".bytes, left_processes: false }
  expect Exec.calls == [["/proc/self/exe", "make", "-j4"]]
}

test "keeps the end of what a failed build printed" {
  failed = run_make(Script { code: 2, steps: [:stdout("cc\n".repeat(5000)), :stderr("no rule")] })
  expect failed.ending == :exited(2)
  expect failed.log_tail.size == log_tail_bytes and failed.log_tail.ends_with("cc\nno rule")
}

test "passes on why the launcher couldn't start the command" {
  refusal = Script { code: 1, steps: [:stdout("{not_started_mark}: access is denied\n")] }
  expect run_make(refusal)
    == Run { ending: :not_started("make: access is denied"), log_tail: [], left_processes: false }
}

test "stops a build at its time limit, even if it ignores signals" {
  started = Clock.now()
  expect run_make(Script { steps: [:sleep(1h)], ignores_signals: true }).ending == :timed_out
  expect Clock.now() - started < 65s
}

test "stops a process that escaped the build's tree" {
  Exec.orphans = [exec.Orphan { pid: 77, is_running: true, ignores_signals: true }]
  _ = run_make(Script {})
  expect not Exec.orphans.any(orphan => orphan.is_running)
}
