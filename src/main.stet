// whydiffer [OPTIONS] SOURCE COMMAND...
import cli
import exec { Exec }
import io
import sockets { Signals }
import system { FileTime }
import tasks
import unix { Process, ProcessControl }
import ./blame { Rounds }
import ./builder { Builder, Plan }
import ./command
import ./conditions { Changes, Factor, baseline }
import ./findings
import ./job { Job }
import ./keeper
import ./lab { Lab }
import ./launcher
import ./problem { Problem }
import ./report
import ./runner { Interrupted }
import ./scratch { Scratch }
import ./search
import ./selection { Selection }
import ./source { Source }
import ./suspend

const default_timeout = 1h
const default_pause = 2s

const trouble = 2

// How long we have after a signal to stop the build and remove the copies.
const cleanup_time = 5m

type TimeLimit = Duration where it > 0s, "has to be more than 0s"
type Pause = Duration where it >= 0s, "can't be negative"

// Builds copies of SOURCE with COMMAND under varied conditions, and says why their outputs differ.
// Options go before SOURCE. Exits with 0 if the build is reproducible, 1 if it differs, 2 for
// trouble, and 3 if nothing differed but some variation didn't take hold.
data Options {
  source: cli.File,
  command: cli.Rest,
  only: List<Text>,  // compare just this file or folder of the build's
  ignore: List<Text>,  // leave this file, link or folder out of the comparison
  timeout: TimeLimit = default_timeout,  // the time limit for each build
  rounds: Rounds = 3,  // how many times a difference has to come and go to be blamed
  pause: Pause = default_pause,  // the wait between the first two builds, so that the clock moves
  // build once as usual and once with these changed, and keep both: nothing, or any of
  // order,timestamps,umask,path
  replay: Text?,
  scratch: cli.File?,  // where to build, in place of $TMPDIR or /tmp
}

Options is cli.Cli {
  source as "SOURCE",
  command as "COMMAND",
  only as "--only PATH",
  ignore as "--ignore PATH",
  scratch as "--scratch FOLDER"
}

// No build gets past the time limit, or past the checks that a Builder makes around it, and each
// one is either the first or is compared with it.
claim never uses programs except [runner.run, keeper.keep, launcher.launch]
claim never uses runner.run except [Builder.build]
claim never uses Builder.build except [Lab.start, Lab.build]

fn read_job(options: Options, source: Source) -> Job {
  claim if succeeds { result.time_limit == options.timeout }

  given = options.command.texts()
  words = if given.first() == "--" { given[1..] } else { given[..] }
  program = words.first() else fail Problem { message: "a build command is needed after SOURCE" }
  if program.starts_with("-") {
    fail Problem { message: "options such as {program} go before SOURCE" }
  }

  command.check(words, Env.get("PATH") else "", source)
  Job { program, arguments: words[1..], time_limit: options.timeout }
}

fn Options.scratch_place(self) -> Path { @scratch?.path() else io.temp_folder() }

// Returns the arguments that set up the same builds again, from any folder and with any TMPDIR.
fn repeat_arguments(options: Options, source: Source, job: Job) -> List<Text> {
  var words: List<Text> = ["--scratch", io.real_path(options.scratch_place())]
  if options.timeout != default_timeout { words += ["--timeout", "{options.timeout}"] }
  if options.pause != default_pause { words += ["--pause", "{options.pause}"] }
  for path in options.only { words += ["--only", "./{path}"] }
  for path in options.ignore { words += ["--ignore", "./{path}"] }
  words + [source.path, job.program] + job.arguments
}

data Answer { text: Text, exit_code: u8 }

fn announce(number: Int, changes: Changes) {
  io.print_error("build {number}: {report.titles(changes)} changed")
}

fn investigate(options: Options, source: Source, scratch: Scratch, plan: Plan) -> Answer {
  claim before report.render(_, setup) { setup.rounds == options.rounds }
  claim if succeeds {
    any findings.outcome returned found { result.exit_code == found.exit_code }
  }

  claim if succeeds and result.exit_code != 1 { Lab.check_pass returned _ }

  builder = Builder.new(source, scratch, plan)
  announce(1, baseline)
  var lab = Lab.start(builder), count = 1
  seen = search.investigate(options.rounds, lab.first_trial, changes => {
    count += 1
    announce(count, changes)
    lab.build(changes)
  })

  outcome = findings.outcome(seen)
  if outcome != :differs { lab.check_pass() }

  setup = report.Setup {
    selection: plan.selection,
    rounds: options.rounds,
    variations: Map.of(Factor.all, factor => {
      (factor, report.describe_variation(factor, scratch.time_shift))
    }),
    notes: report.describe_copies(source),
    tally: lab.tally,
    program: if Process.program_name() is :ok(name) { name } else { "whydiffer" },
    arguments: repeat_arguments(options, source, plan.job),
  }

  Answer { text: report.render(seen, setup), exit_code: outcome.exit_code }
}

// Shows one difference again, and keeps both builds for the user's own tools.
fn replay(changes: Changes, source: Source, scratch: Scratch, plan: Plan) -> Answer {
  claim if succeeds and result.exit_code != 1 { Lab.check_pass returned _ }

  var lab = Lab.start(Builder.new(source, scratch, plan))
  trial = lab.build(changes)
  outcome = findings.replay_outcome(trial)
  if outcome != :differs { lab.check_pass() }

  scratch.keep_as(changes, "second")
  kept = ["first", "second"].map(name => "{scratch.path}/{name}/{source.name}")
  Answer { text: report.render_replay(trial, plan.selection, kept), exit_code: outcome.exit_code }
}

fn read_changes(names: Str) -> Changes {
  Changes.parse(names) else fail Problem {
    message: "--replay takes the word nothing, or any of order,timestamps,umask,path",
  }
}

// Leftover copies are worth a warning, but not the loss of a report that may have taken hours.
fn clean_up(scratch: Scratch) {
  tasks.uncanceled(cleanup_time, () => scratch.remove()) catch e {
    io.print_error("whydiffer: can't remove the scratch copies: {e}")
  }
}

fn run(options: Options) -> u8 {
  // This process may have had children before it became whydiffer. So it only stops or waits for a
  // process through the handle that it got by starting it.
  claim never uses Exec.adopt_orphans
  claim never uses Exec.signal_adopted
  claim never uses Exec.take_adopted
  claim never uses Exec.reap
  claim never uses ProcessControl.signal
  claim never uses ProcessControl.wait_for_exit

  replayed = if options.replay is some(names) { some(read_changes(names)) } else { none }
  source = Source.open(options.source.path())
  job = read_job(options, source)
  selection = Selection.new(source.name, options.only, options.ignore)
  plan = Plan { job, selection, pause: options.pause }
  scratch = Scratch.create(options.scratch_place(), source, FileTime.of(Clock.now()))
  answer = {
    if replayed is some(changes) {
      replay(changes, source, scratch, plan)
    } else {
      investigate(options, source, scratch, plan)
    }
  } catch e {
    clean_up(scratch)
    fail e
  }

  if replayed is none { clean_up(scratch) }
  io.write_stdout(system.raw_name_bytes(answer.text))
  answer.exit_code
}

fn run_or_explain(options: Options) -> u8 {
  run(options) catch e {
    match e {
      Problem(problem) => io.print_error("whydiffer: {problem.message}")
      io.Error(failure) => if failure.reason != :canceled { io.print_error("whydiffer: {failure}") }
      Interrupted(_) => {}
    }

    trouble
  }
}

fn was_started_as(role: Str) -> Bool { Process.program_name() is :ok(name) and name == role }

fn own_words() -> List<Text> { Env.args().map(word => Text(word[..])) }

fn main() -> u8 {
  if was_started_as(keeper.process_name) { return keeper.keep(own_words()) }
  if was_started_as(launcher.process_name) { return launcher.launch(own_words()) }

  options = cli.read<Options>("whydiffer") catch e { return cli.report(e) }
  sockets.receive_signals([:tstp], ctrl_z => {
    (exit_code, received) = sockets.until_signal([:int, :term, :hup], cleanup_time, () => {
      suspend.refuse_during(ctrl_z, () => run_or_explain(options))
    })

    if received is some(signal) { Signals.exit_with_signal(signal) }

    // After a return, a last Ctrl-Z could still suspend us.
    tasks.quit(exit_code)
  })
}
