// Words the lines that show a difference.
import printf
import system { FileKind }
import ./aspects { Aspect }
import ./excerpt
import ./job { Run }
import ./scratch { Built }
import ./span { Span }

pub table kind_name(kind: FileKind?) -> Str {
  none                => "missing"
  some(:file)         => "a file"
  some(:folder)       => "a folder"
  some(:link)         => "a link"
  some(:pipe)         => "a pipe"
  some(:socket)       => "a socket"
  some(:char_device)  => "a character device"
  some(:block_device) => "a block device"
  some(:unknown)      => "of an unknown kind"
}

// Describes a difference that `comparison.compare` found between two builds.
pub fn describe(was: Built, now: Built, path: Str, aspect: Aspect) -> List<Text> {
  match aspect {
    :contents => excerpt.describe(Span.of(was.folder.open(path)), Span.of(now.folder.open(path)))
    :kind =>
      describe_kinds(kind_name(was.entries.get(path)?.kind), kind_name(now.entries.get(path)?.kind))
    :mode => describe_modes(was.entries[path].mode, now.entries[path].mode)
    :target if was.entries[path].target == now.entries[path].target => [
      "link target reads the same, but leads elsewhere",
    ]
    :target => describe_targets(was.entries[path].target, now.entries[path].target)
    :time | :order | :packing => panic("`comparison.compare` doesn't look inside archives")
  }
}

pub fn describe_kinds(was: Str, now: Str) -> List<Text> { ["was {was}, is {now}"] }

pub fn describe_modes(was: Int, now: Int) -> List<Text> {
  ["mode was {was.to_radix(8, 4)}, is {now.to_radix(8, 4)}"]
}

pub fn describe_targets(was: Str, now: Str) -> List<Text> {
  ["link target differs", "- {excerpt.quote_name(was)}", "+ {excerpt.quote_name(now)}"]
}

// Returns how the build ended, and then the last lines that it printed.
pub fn describe_failure(run: Run) -> List<Text> {
  log = run.log_tail.utf8_lossy()
  lines = log.lines()
  [run.ending.describe()]
    + lines.last_items(10).map(line => "| {printf.replace_control_chars(line.replace("\t", " "))}")
}
