// Answers Ctrl-Z, in place of being suspended by it. A build and its keeper are outside the
// terminal's job, so a suspended run would only look paused. The build would run on and use up its
// time limit, and the keeper would stop it then.
import cores { Crew }
import io
import sockets { SignalQueue }

const notice = "whydiffer: can't be suspended, since builds have a time limit. Ctrl-C stops it"

// The notice has a thread of its own. Otherwise it would wait for a long copy to end. And Ctrl-Z
// does suspend the rest of a pipeline, so a print that nobody reads could block the run's own
// thread, which is the one that stops the build and removes the copies after a signal.
locked port Answerer = Crew<()>

// Failing with this is what ends that thread's wait.
data Finished { exit_code: u8 }

// Returns the exit code from `work`, and meanwhile prints the notice for each signal in `requests`.
pub fn refuse_during(requests: SignalQueue, work: concurrent fn() -> u8) -> u8 {
  with Answerer = Crew<()>.new(max_threads: 1) {
    cores.with_threads(
      Answerer,
      () => {
        _ = Answerer.start(())
        fail Finished { exit_code: work() }
      },
      _ => {
        while requests.next() is not none { io.print_error(notice) }
      },
    ) catch Finished(finished) {
      // The thread may have missed a last one, or the system may have refused to start it.
      if requests.next(wait: 0s) is not none { io.print_error(notice) }
      finished.exit_code
    }
  }
}
