// What the three processes of a build share: the job that's handed down, and how it went.
// src/runner.stet says how they fit together.
import json { Json }

pub data Job { program: Text, arguments: List<Text>, time_limit: Duration }

// Returns a keeper's arguments.
pub fn Job.words(self) -> List<Text> { ["{@time_limit.micros()}", @program] + @arguments }

pub fn Job.from_words(words: [Text]) -> Job? {
  [micros, program, ..] = words else return none
  time_limit = try Duration.checked_from_micros(try micros.to_int())
  Job { program, arguments: words[2..], time_limit }
}

claim every job: Job { Job.from_words(job.words()) == job }

// How the build command ended.
pub type Ending =
  | succeeded
  | exited(Int)
  | killed(Int)
  | timed_out
  | needed_terminal
  | not_started(Text)

pub fn Ending.describe(self) -> Text {
  match self {
    :succeeded => "succeeded"
    :exited(code) => "failed with exit code {code}"
    :killed(signal) => "was killed by signal {signal}"
    :timed_out => "ran out of time"
    :needed_terminal => "tried to use the terminal"
    :not_started(why) => "couldn't be started ({why})"
  }
}

pub data Run { ending: Ending, log_tail: List<u8>, left_processes: Bool }

// In a message, `why` comes right after the program's name.
pub fn Run.not_started(job: Job, why: Str) -> Run {
  Run { ending: :not_started("{job.program}{why}"), log_tail: [], left_processes: false }
}

pub const not_runnable = " isn't a program, or a script with a #! line"

// What a keeper prints as it ends.
pub type Reply = ran(Run) | trouble(Text)

pub Reply is Json
