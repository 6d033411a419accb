// What an archive says about a member, besides its name and contents.
must not panic

import system { FileKind, FileTime }
import time { Date }

pub type Kind = plain(FileKind) | hard_link

pub type Time =
  | utc(FileTime)
  | zip(u16, u16)  // a date and a time of day, in no known zone

// `target` is a link's or a hard link's.
pub data Header { kind: Kind = :plain(:file), mode: Int = 0, time: Time, target: Text = "" }

const seconds_per_day = 86_400
const days_in_400_years = 146_097

pub fn Time.describe(self) -> Text {
  match self {
    :utc(moment) => describe_utc(moment)
    :zip(date, clock) => {
      day = describe_date(1980 + Int(date >> 9), (date >> 5) & 15, date & 31)
      "{day} {describe_clock(clock >> 11, (clock >> 5) & 63, (clock & 31) * 2)}"
    }
  }
}

// An archive can hold years that a Date can't, but the calendar repeats every 400.
fn describe_utc(moment: FileTime) -> Text {
  days = moment.seconds.floor_div(seconds_per_day)
  date = Date.from_day_number(days.floor_mod(days_in_400_years))
  year = date.year + days.floor_div(days_in_400_years) * 400

  second = moment.seconds.floor_mod(seconds_per_day)
  clock = describe_clock(second / 3600, second / 60 % 60, second % 60)
  var fraction = ".{moment.subsecond_nanos.zero_pad(9)}"
  while fraction.ends_with("0") or fraction == "." { _ = fraction.pop() }
  "{describe_date(year, date.month, date.day)} {clock}{fraction}"
}

fn describe_date(year: Int, month: Int, day: Int) -> Text {
  "{year.zero_pad(4)}-{month.zero_pad(2)}-{day.zero_pad(2)}"
}

fn describe_clock(hour: Int, minute: Int, second: Int) -> Text {
  "{hour.zero_pad(2)}:{minute.zero_pad(2)}:{second.zero_pad(2)}"
}
