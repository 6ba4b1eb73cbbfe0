// The two kinds of day, and which of them a train or a connection is for.
import json { Json }

pub table DayKind | label: Str {
  school          | "School days"
  holidays        | "Holidays"
}

pub fn DayKind.other(self) -> DayKind {
  if self == :school { :holidays } else { :school }
}

pub table Days  | label: Str {
  every_day     | "Every day"
  school_only   | "School days only"
  holidays_only | "Holidays only"
}

pub Days is Json

pub fn Days.has(self, kind: DayKind) -> Bool {
  match self {
    :every_day => true
    :school_only => kind == :school
    :holidays_only => kind == :holidays
  }
}

// Returns none for every day.
pub fn Days.only_day(self) -> DayKind? {
  claim every kind: DayKind { (result == kind) == (@has(kind) and not @has(kind.other())) }

  match self {
    :every_day => none
    :school_only => DayKind.school
    :holidays_only => DayKind.holidays
  }
}
