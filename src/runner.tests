import exec { FakeExec, FakeStreams, Script, Scripts }

with Exec, Scripts = FakeExec.new(), Net = FakeStreams.new()

const make = Job { program: "make", arguments: ["-j4"], time_limit: 1m }

// A keeper whose build succeeds after `time`.
pub fn keeper_taking(time: Duration) -> Script {
  ran = Run { ending: :succeeded, log_tail: [], left_processes: false }
  Script { steps: [:sleep(time), :stdout(json.encode(Reply.ran(ran)))] }
}

fn run_with_keeper(script: Script) -> Run {
  Exec.register("/proc/self/exe", script)
  run(make, "/scratch/app", "/scratch/tmp")
}

test "the keeper is given the job, and its reply counts however late it's read" {
  expect run_with_keeper(keeper_taking(1h)).ending == :succeeded
  expect Job.from_words(Exec.calls[0][1..]) == make
}

test "a keeper's trouble is passed on" {
  reply = json.encode(Reply.trouble("can't stop them"))
  expect run_with_keeper(Script { steps: [:stdout(reply)] }) fails Problem {
    message: "can't stop them",
  }
}

test "a keeper that ends with no reply is trouble, and not the build's failure" {
  (code, words) = each((0, "succeeded"), (101, "failed with exit code 101"))
  expect run_with_keeper(Script { code }) fails Problem {
    message: "the process that keeps a build's time limit {words}",
  }
}
