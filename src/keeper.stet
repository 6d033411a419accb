// The *keeper* process, which keeps one build's time limit and stops all that it leaves behind.
//
// The run's own process can't do that. The terminal can suspend it with signals that Stet can't
// catch, and it may have been given children that no build started. A keeper is outside the
// terminal's job, and all that's below it is the build's.
import exec { Exec }
import io
import json
import sockets
import ./job { Ending, Job, Reply, Run, not_runnable }
import ./launcher { not_started_mark }
import ./problem { Problem }

// This program is a keeper when it's started under this name.
pub const process_name = "whydiffer-keeper"

// How much of the end of a build's output is kept, to show why it failed.
const log_tail_bytes = 2000

// Runs the job in `words`, and prints a Reply. Returns an exit code.
pub fn keep(words: [Text]) -> u8 {
  claim before supervise(job) {
    any Job.from_words returned given { given == job }
  }

  claim before json.encode<Reply>(reply) {
    if reply is :ran(ran) { supervise returned ran }
  }

  job = Job.from_words(words) else panic("a keeper is started with a job")

  // When a run is interrupted, its whole tree gets SIGTERM. If that ended us, the build would lose
  // its second to clean up.
  reply = sockets.ignore_signals([:term], () => Reply.ran(supervise(job))) catch problem {
    Reply.trouble(problem.message)
  }

  io.write_stdout(json.encode(reply)) catch _ { return 1 }
  0
}

fn supervise(job: Job) -> Run {
  claim before exec.run_streaming(_, _, timeout, _, _, _) { timeout == job.time_limit }
  claim if succeeds { exec.stop_adopted returned _ }

  // Strays are tracked from before the build starts, and are stopped once it has ended in any way.
  claim before exec.run_streaming(_, start, _, _, _, _) {
    start.group is :tree(_) and any Exec.adopt_orphans returned answer { answer is not :failed(_) }
  }

  claim after exec.run_streaming returned _ { exec.stop_adopted called }
  claim after exec.run_streaming failed _ { exec.stop_adopted called }
  claim if succeeds { exec.stop_adopted never failed }

  // A tree kills all of a build's descendants, even daemons. But a build can kill the process that
  // tracks the tree, so whatever escapes that way is made our own child and stopped below.
  if Exec.adopt_orphans() is :failed(reason) {
    fail Problem { message: "can't keep track of a build's processes: {reason}" }
  }

  start = exec.Start { error: :same_as_output, group: :tree(0s), argv0: launcher.process_name }
  var log_tail = List<u8>()
  command = exec.any_program("/proc/self/exe", [job.program] + job.arguments)
  outcome = exec.run_streaming(command, start, timeout: job.time_limit, on_output: piece => {
    log_tail.extend(piece)
    if log_tail.size > log_tail_bytes { log_tail.remove_range(0, log_tail.size - log_tail_bytes) }
  }) catch e {
    e.result
  }

  exec.stop_adopted(:kill, 0s) catch reason {
    fail Problem { message: "can't stop the processes that a build left behind: {reason}" }
  }

  while Exec.reap() is :exited(_, _) | :killed(_, _) {}

  if outcome.status == :exited(1) and log_tail.cut_bytes(not_started_mark) is (_, some(why)) {
    return Run.not_started(job, why.utf8_lossy().trim_end())
  }

  ending: Ending = match outcome.status {
    :exited(0) => :succeeded
    :exited(code) => :exited(code)
    :killed(signal) => :killed(signal)
    :timed_out => :timed_out
    :needs_terminal => :needed_terminal
    :not_runnable => return Run.not_started(job, not_runnable)
    :canceled | :failed(:canceled) => panic("nothing cancels a keeper's task")
    :failed(reason) => return Run.not_started(job, ": {reason}")
    :too_large => panic("a build's output has no limit")
  }

  Run { ending, log_tail, left_processes: ending == :succeeded and not outcome.complete }
}
