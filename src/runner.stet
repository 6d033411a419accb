// Runs the build command once, within its time limit, and leaves none of its processes behind.
//
// Both are the job of a *keeper*, which is this program under another name, started afresh for each
// build. Our own process can't do it. The terminal can suspend us with signals that Stet can't
// catch, and we may have been given children that no build started. A keeper is outside the
// terminal's job, and all that's below it is the build's.
//
// When Stet starts a program in another folder, it makes a relative path such as ./build.sh
// absolute, and a script would see the copy's path in its $0. So the keeper starts a *launcher*,
// which is this program too, and that replaces itself with the command as it was typed.
import exec { Exec }
import io
import json { Json }
import sockets
import system
import unix { FileInfo, Process, ProcessControl }
import ./problem { Problem }

// How much of the end of a build's output is kept, to show why it failed.
const log_tail_bytes = 2000

const keeper_name = "whydiffer-keeper"
const launcher_name = "whydiffer-launcher"

// A launcher that can't start the command prints this, and then the words that follow the command's
// name in the message. Its exit code won't do, since a build could exit with any.
const not_started_mark = "\0not started"

const not_runnable = " isn't a program, or a script with a #! line"

pub data Job { program: Text, arguments: List<Text>, time_limit: Duration }

pub type Ending =
  | succeeded
  | exited(Int)
  | killed(Int)
  | timed_out
  | needed_terminal
  | not_started(Text)

pub fn Ending.describe(self) -> Text {
  match self {
    :succeeded => "succeeded"
    :exited(code) => "failed with exit code {code}"
    :killed(signal) => "was killed by signal {signal}"
    :timed_out => "ran out of time"
    :needed_terminal => "tried to use the terminal"
    :not_started(why) => "couldn't be started ({why})"
  }
}

pub data Run { ending: Ending, log_tail: List<u8>, left_processes: Bool }

// What a keeper prints as it ends.
type Reply = ran(Run) | trouble(Text)

Reply is Json

// The user asked us to stop.
pub data Interrupted {}

// Runs `f`, and any build that it starts, under the umask `mask`.
pub fn with_umask<T: Owned, E>(mask: Int, f: fn() -> T fails E) -> T {
  require 0 <= mask <= 0o777

  before = ProcessControl.umask(mask)
  answer = f() catch e {
    _ = ProcessControl.umask(before)
    fail e
  }

  _ = ProcessControl.umask(before)
  answer
}

// `folder` and `temp` are absolute paths.
pub fn run(job: Job, folder: Str, temp: Str) -> Run {
  // The keeper is given this job, and a build that has started only counts if the keeper says so.
  claim before exec.run(command, _, _, _, _, _) {
    identical(command, exec.any_program("/proc/self/exe", job.words()))
  }

  claim if succeeds and result.ending is not :not_started(_) {
    any json.try_decode<Reply> returned reply { reply == some(Reply.ran(result)) }
  }

  start = exec.Start {
    folder: system.any_path(folder),
    group: :tree(0s),
    env: [exec.Variable { name: "TMPDIR", value: temp }],
    settings: [exec.unset("OLDPWD")],  // It may name the source.
    argv0: keeper_name,
  }

  // A time limit here would also count the time for which we're suspended.
  outcome = exec.run(exec.any_program("/proc/self/exe", job.words()), start) catch e { e.result }
  ending = ending_of(job.program, outcome.status)
  if ending is :not_started(_) { return Run { ending, log_tail: [], left_processes: false } }

  reply = json.try_decode<Reply>(outcome.unchecked_output.utf8_lossy())
    else fail Problem { message: "the process that keeps a build's time limit {ending.describe()}" }

  match reply {
    :ran(ran) => ran
    :trouble(message) => fail Problem { message }
  }
}

// Returns a keeper's arguments.
fn Job.words(self) -> List<Text> { ["{@time_limit.micros()}", @program] + @arguments }

fn Job.from_words(words: [Text]) -> Job? {
  [micros, program, ..] = words else return none
  time_limit = try Duration.checked_from_micros(try micros.to_int())
  Job { program, arguments: words[2..], time_limit }
}

claim every job: Job { Job.from_words(job.words()) == job }

pub fn is_keeper() -> Bool { is_named(keeper_name) }

// Runs the job in this program's arguments, and prints a Reply. Returns an exit code.
pub fn keep() -> u8 {
  claim before supervise(job) {
    any Job.from_words returned given { given == job }
  }

  claim before json.encode<Reply>(reply) {
    if reply is :ran(ran) { supervise returned ran }
  }

  job = Job.from_words(own_words()) else panic("a keeper is started with a job")

  // When a run is interrupted, its whole tree gets SIGTERM. If that ended us, the build would lose
  // its second to clean up.
  reply = sockets.ignore_signals([:term], () => Reply.ran(supervise(job))) catch e {
    match e {
      Problem(problem) => Reply.trouble(problem.message)
      Interrupted(_) => panic("nothing cancels a keeper's task")
    }
  }

  io.write_stdout(json.encode(reply)) catch _ { return 1 }
  0
}

fn supervise(job: Job) -> Run {
  claim before exec.run_streaming(_, _, timeout, _, _, _) { timeout == job.time_limit }
  claim if succeeds { exec.stop_adopted returned _ }

  // Strays are tracked from before the build starts, and are stopped once it has ended in any way.
  claim before exec.run_streaming(_, start, _, _, _, _) {
    start.group is :tree(_) and any Exec.adopt_orphans returned answer { answer is not :failed(_) }
  }

  claim after exec.run_streaming returned _ { exec.stop_adopted called }
  claim after exec.run_streaming failed _ { exec.stop_adopted called }
  claim if succeeds { exec.stop_adopted never failed }

  // A tree kills all of a build's descendants, even daemons. But a build can kill the process that
  // tracks the tree, so whatever escapes that way is made our own child and stopped below.
  if Exec.adopt_orphans() is :failed(reason) {
    fail Problem { message: "can't keep track of a build's processes: {reason}" }
  }

  start = exec.Start { error: :same_as_output, group: :tree(0s), argv0: launcher_name }
  var log_tail = List<u8>()
  command = exec.any_program("/proc/self/exe", [job.program] + job.arguments)
  outcome = exec.run_streaming(command, start, timeout: job.time_limit, on_output: piece => {
    log_tail.extend(piece)
    if log_tail.size > log_tail_bytes { log_tail.remove_range(0, log_tail.size - log_tail_bytes) }
  }) catch e {
    e.result
  }

  exec.stop_adopted(:kill, 0s) catch reason {
    fail Problem { message: "can't stop the processes that a build left behind: {reason}" }
  }

  while Exec.reap() is :exited(_, _) | :killed(_, _) {}

  if outcome.status == :exited(1) and log_tail.cut_bytes(not_started_mark) is (_, some(why)) {
    ending = Ending.not_started("{job.program}{why.utf8_lossy().trim_end()}")
    return Run { ending, log_tail: [], left_processes: false }
  }

  ending = ending_of(job.program, outcome.status)
  Run { ending, log_tail, left_processes: ending == :succeeded and not outcome.complete }
}

fn ending_of(program: Str, status: exec.ExitStatus) -> Ending {
  match status {
    :exited(0) => :succeeded
    :exited(code) => :exited(code)
    :killed(signal) => :killed(signal)
    :timed_out => :timed_out
    :needs_terminal => :needed_terminal
    :not_runnable => :not_started("{program}{not_runnable}")
    :canceled | :failed(:canceled) => fail Interrupted {}
    :failed(reason) => :not_started("{program}: {reason}")
    :too_large => panic("a build's output has no limit")
  }
}

fn is_named(role: Str) -> Bool { Process.program_name() is :ok(name) and name == role }

fn own_words() -> List<Text> { Env.args().map(word => Text(word[..])) }

pub fn is_launcher() -> Bool { is_named(launcher_name) }

// Replaces this program with the command in its arguments. Returns an exit code if it can't.
pub fn launch() -> u8 {
  words = own_words()
  [program, ..] = words else panic("a launcher is started with a command")
  reason = exec.replace(exec.any_program(program, words[1..]))

  // The system also calls a path invalid if it's too long, or a loop of links.
  cause = FileInfo.take_cause(reason)?.name()
  is_not_runnable = reason == :invalid and (cause is none or cause == "ENOEXEC")
  Console.print(not_started_mark + if is_not_runnable { not_runnable } else { ": {reason}" })
  1
}
