// Decides which day a batch is sealed with, and what its folder of receipts is called.
import time { Date }

// The value of `seal --day`.
pub type Choice = given(Date) | folder

pub Choice is Shown {
  fn text(self) -> Text {
    match self {
      :given(day) => "{day}"
      :folder => "folder"
    }
  }
}

pub Choice is FromText {
  misfit = "must be a real date, as YYYY-MM-DD, or the word folder"

  fn read(text: Str) -> Choice? {
    if text == "folder" { :folder } else { :given(try Date.parse(text)) }
  }
}

pub type DayError = names_none | names_another(named: Date, given: Date) | too_late(day: Date)

pub DayError is Shown {
  fn text(self) -> LogLine {
    match self {
      :names_none => "the folder names no day: its real path has to end in YYYY-MM-DD or YYYY/MM/DD"
      :names_another(named, given) => "the folder names the day {named}, but --day is {given}"
      :too_late(day) => "the day {day} is later than tomorrow in UTC"
    }
  }
}

// Returns the day that a real path ends in, as YYYY-MM-DD or YYYY/MM/DD.
fn named_by(real_path: Str) -> Date? {
  names = real_path.split('/').list()
  Date.parse(try names.last()) else Date.parse(names.last_items(3).join("-"))
}

spec fn is_allowed(day: Date, today: Date) -> Bool { day.day_number() <= today.day_number() + 1 }

// `today` is in UTC. It's already tomorrow in some offices east of Greenwich.
pub fn of_batch(real_path: Str, choice: Choice?, today: Date) -> Date? {
  claim if choice is none { succeeds and result is none }
  claim if choice is some(:given(day)) {
    succeeds
        == (is_allowed(day, today) and (named_by(real_path) is none or named_by(real_path) == day))
      and if succeeds { result == day }
  }

  claim if choice is some(:folder) {
    succeeds == (named_by(real_path) is some(day) and is_allowed(day, today))
      and if succeeds { result == named_by(real_path) }
  }

  named = named_by(real_path)
  day = match try choice {
    :given(given) => given
    :folder => named else fail DayError.names_none
  }

  if named is some(other) and other != day { fail DayError.names_another(other, day) }
  if time.days_between(today, day) > 1 { fail DayError.too_late(day) }
  day
}

pub fn receipt_folder_name(real_path: Str, day: Date?) -> Text {
  (_, some(name)) = real_path.cut_last('/') else panic("a real path is absolute")
  sealed = day else return name
  if named_by(real_path) == sealed { "{sealed}" } else { "{sealed}_{name}" }
}
