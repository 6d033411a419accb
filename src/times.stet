// Moves the source's modification times, for a copy whose timestamps are varied.
//
// Times keep their order and none moves into the future, so that make sees the same files as out of
// date. Forward is preferred, since formats such as zip can't tell very old times apart.
import system { FileTime }
import ./source { is_copied }
import ./tree { Tree }

pub const shift_days = 397

// A little over 13 months, so that every field of a date and a time moves.
const shift_seconds = shift_days * 86_400 + 3661

// Moving back could take an earlier time to before 1980, which a zip can't hold.
const start_of_1982 = 378_691_200

// Which way the times move. Each goes by `shift_seconds`.
pub type Shift =
  | forward
  | back
  | back_except_old  // Those before 1982 move forward.

pub fn Shift.choose(entries: Tree, now: FileTime) -> Shift {
  if entries.all((_, entry) => entry.stamp.modified.seconds < now.seconds - shift_seconds) {
    return :forward
  }

  times = entries.filter_map((_, entry) => if is_copied(entry) {
    some(entry.stamp.modified)
  } else {
    none
  })

  if can_move_old_forward(times) { :back_except_old } else { :back }
}

// A time with no room to move stays, and the variation has then only partly taken hold.
pub fn Shift.apply(self, time: FileTime) -> FileTime {
  seconds = match self {
    :forward => shift_seconds
    :back => -shift_seconds
    :back_except_old => if is_old(time) { shift_seconds } else { -shift_seconds }
  }

  FileTime { ..time, seconds: time.seconds.checked_add(seconds) else time.seconds }
}

fn is_old(time: FileTime) -> Bool { time.seconds < start_of_1982 }

// Whether the old times would all stay before the rest, if they moved forward and the rest back.
fn can_move_old_forward(times: [FileTime]) -> Bool {
  claim result == every a in times {
    every b in times {
      if a.seconds < start_of_1982 <= b.seconds { stays_before(a, b) }
    }
  }

  last_old = times.filter(is_old).max() else return true
  first_other = times.filter(time => not is_old(time)).min() else return true
  FileTime { ..last_old, seconds: last_old.seconds + 2 * shift_seconds } < first_other
}

spec fn stays_before(a: FileTime, b: FileTime) -> Bool {
  gap = (b.seconds - shift_seconds) - (a.seconds + shift_seconds)
  gap > 0 or (gap == 0 and a.subsecond_nanos < b.subsecond_nanos)
}
