// Runs the build command once, within its time limit, and leaves none of its processes behind.
//
// That takes three processes. Each is this program, and has a module of its own:
//
//     the run       src/runner.stet     starts a new keeper for each build, and reads its reply
//     a keeper      src/keeper.stet     starts a launcher, keeps the time limit and stops leftovers
//     a launcher    src/launcher.stet   becomes the build command
import exec
import json
import system
import unix { ProcessControl }
import ./job { Job, Reply, Run, not_runnable }
import ./keeper
import ./problem { Problem }

// The user asked us to stop.
pub data Interrupted {}

// Runs `f`, and any build that it starts, under the umask `mask`.
pub fn with_umask<T: Owned, E>(mask: Int, f: fn() -> T fails E) -> T {
  require 0 <= mask <= 0o777

  before = ProcessControl.umask(mask)
  answer = f() catch e {
    _ = ProcessControl.umask(before)
    fail e
  }

  _ = ProcessControl.umask(before)
  answer
}

// `folder` and `temp` are absolute paths.
pub fn run(job: Job, folder: Str, temp: Str) -> Run {
  // The keeper is given this job, and a build that has started only counts if the keeper says so.
  claim before exec.run(command, _, _, _, _, _) {
    identical(command, exec.any_program("/proc/self/exe", job.words()))
  }

  claim if succeeds and result.ending is not :not_started(_) {
    any json.try_decode<Reply> returned reply { reply == some(Reply.ran(result)) }
  }

  start = exec.Start {
    folder: system.any_path(folder),
    group: :tree(0s),
    env: [exec.Variable { name: "TMPDIR", value: temp }],
    settings: [exec.unset("OLDPWD")],  // It may name the source.
    argv0: keeper.process_name,
  }

  // A time limit here would also count the time for which we're suspended.
  outcome = exec.run(exec.any_program("/proc/self/exe", job.words()), start) catch e { e.result }

  // This is about the keeper itself. Only its reply says how a build ended.
  keeper_exit: Text = match outcome.status {
    :exited(0) => "succeeded"
    :exited(code) => "failed with exit code {code}"
    :killed(signal) => "was killed by signal {signal}"
    :needs_terminal => "tried to use the terminal"
    :canceled | :failed(:canceled) => fail Interrupted {}
    :timed_out | :too_large => panic("a keeper is started with no limits")

    // It's started in the command's folder and with its arguments, so this is the command's
    // failure.
    :not_runnable => return Run.not_started(job, not_runnable)
    :failed(reason) => return Run.not_started(job, ": {reason}")
  }

  reply = json.try_decode<Reply>(outcome.unchecked_output.utf8_lossy())
    else fail Problem { message: "the process that keeps a build's time limit {keeper_exit}" }

  match reply {
    :ran(ran) => ran
    :trouble(message) => fail Problem { message }
  }
}
