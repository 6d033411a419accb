import file_details
import io
import ./conditions { Changes }
import ./scratch { Scratch, disk, now, sample_source }
import ./source { Source }

with Fs, Disk, FileInfo, FileControl = disk()

// Adds two files whose times can only keep their order if all move the same way.
fn straddle_1982(top: io.Folder) {
  for seconds in [Era.new_year.seconds - 1, Era.new_year.seconds] {
    top.save("{seconds}", "")
    file_details.set_metadata(top, "{seconds}", modified: FileTime.from_seconds(seconds))
  }
}

test "a time that can't move any further stays where it is" {
  _ = sample_source()
  earliest = FileTime.from_seconds(Int.min_value() + 1000)
  top = io.Folder.open_to_edit("/home/app")
  file_details.set_metadata(top, "run", modified: earliest)
  straddle_1982(top)
  source = Source.open("/home/app")
  copied = Scratch.create("/scratch", source, now).make_copy(source, Changes { timestamps: true })
  expect copied["run"].stamp.modified == earliest
}

test "each time moves by the whole shift, or not at all if there's no room" (offset: u32) {
  top = io.Folder.open_or_create("/home/app")
  top.save("a", "")
  straddle_1982(top)
  for path in ["", "a"] {
    seconds = each(Int.min_value() + offset, -Int(offset), Int(offset), Int.max_value() - offset)
    file_details.set_metadata(top, path, modified: FileTime.from_seconds(seconds))
  }

  source = Source.open("/home/app")
  scratch = Scratch.create("/tmp", source, now)
  shift = if scratch.time_shift == :forward { shift_seconds } else { -shift_seconds }
  for path, entry in scratch.make_copy(source, Changes { timestamps: true }) {
    was = i128(source.entries[path].stamp.modified.seconds)
    has_room = was + shift >= Int.min_value()
    expect entry.stamp.modified.seconds - was == if has_room { shift } else { 0 }
  }
}

// `new_year` is the start of 1982, and `meeting` and `clear` are two shifts to either side of it.
table Era   | seconds: Int {
  epoch     | 0
  first_zip | 315_532_800
  meeting   | 310_082_278
  new_year  | 378_691_200
  spring    | 386_467_200
  clear     | 447_300_122
  recent    | 1_799_999_000
}

type Nudge = Int where -1 <= it <= 1
data Date { era: Era, nudge: Nudge, has_fraction: Bool }

// The source has a file for each of `dates`, in a folder that's new.
fn check_times(dates: [Date]) {
  top = io.Folder.open_or_create("/home/app")
  for at, date in dates {
    time =
      FileTime.from_seconds(date.era.seconds + date.nudge, if date.has_fraction { 1 } else { 0 })
    top.save("{at}", "")
    file_details.set_metadata(top, "{at}", modified: time)
  }

  file_details.set_metadata(top, modified: now)
  source = Source.open("/home/app")
  copied = Scratch.create("/tmp", source, now).make_copy(source, Changes { timestamps: true })
  was = source.entries.values().map(entry => entry.stamp.modified)
  got = copied.values().map(entry => entry.stamp.modified)
  expect is_in_same_order(was, got)

  back = was.map(time => later(time, -shift_seconds))
  spared = was.map(
    time => later(
      time,
      if time.seconds < Era.new_year.seconds { shift_seconds } else { -shift_seconds },
    )
  )
  expect got == if is_in_same_order(was, spared) { spared } else { back }
}

fn later(time: FileTime, seconds: Int) -> FileTime {
  FileTime { ..time, seconds: time.seconds + seconds }
}

fn is_in_same_order(was: [FileTime], moved: [FileTime]) -> Bool {
  was.map(time => was.count(other => other < time))
    == moved.map(time => moved.count(other => other < time))
}

test "times keep their order, and an old one only gets older if it has to" (dates: [Date; 3]) {
  check_times(dates)
}

test "a nanosecond decides whether two times would tie or cross" {
  (earlier, newer) = each((Era.meeting, Era.new_year), (Era.new_year, Era.clear))
  check_times([earlier, newer].map(era => Date {
    era,
    nudge: each(-1, 0, 1),
    has_fraction: each(false, true),
  }))
}

test "the earliest and the latest times move toward each other" {
  top = io.Folder.open_or_create("/home/app")
  top.save("a", "")
  file_details.set_metadata(top, "a", modified: FileTime.from_seconds(Int.min_value()))
  file_details.set_metadata(top, modified: FileTime.from_seconds(Int.max_value()))
  source = Source.open("/home/app")
  copied = Scratch.create("/tmp", source, now).make_copy(source, Changes { timestamps: true })
  expect copied["a"].stamp.modified.seconds == Int.min_value() + shift_seconds
  expect copied[""].stamp.modified.seconds == Int.max_value() - shift_seconds
}

test "times move forward only if they stay in the past" {
  source = sample_source()
  entries = source.entries
  expect Shift.choose(entries, now) == :back_except_old
  expect Shift.choose(entries, FileTime.from_seconds(1_900_000_000)) == :forward
}
