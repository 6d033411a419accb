// The *launcher* process, which a keeper starts, and which becomes the build command.
//
// When Stet starts a program in another folder, it makes a relative path such as ./build.sh
// absolute, and a script would see the copy's path in its $0. A launcher is already in the copy,
// and replaces itself with the command as it was typed.
import exec
import unix { FileInfo }
import ./job { not_runnable }

// This program is a launcher when it's started under this name.
pub const process_name = "whydiffer-launcher"

// A launcher that can't start the command prints this, and then the words that follow the command's
// name in the message. Its exit code won't do, since a build could exit with any.
pub const not_started_mark = "\0not started"

// Replaces this program with the command in `words`. Returns an exit code if it can't.
pub fn launch(words: [Text]) -> u8 {
  [program, ..] = words else panic("a launcher is started with a command")
  reason = exec.replace(exec.any_program(program, words[1..]))

  // The system also calls a path invalid if it's too long, or a loop of links.
  cause = FileInfo.take_cause(reason)?.name()
  is_not_runnable = reason == :invalid and (cause is none or cause == "ENOEXEC")
  Console.print(not_started_mark + if is_not_runnable { not_runnable } else { ": {reason}" })
  1
}
