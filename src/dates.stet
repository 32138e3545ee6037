// Dates of birth and death, which may be lunar, and may give only a year or a month.
import time

pub type Calendar = solar | lunar

pub type MonthNumber = Int where 1 <= it <= 12

// A leap month is the second lunar month with its number in one year.
pub data Month { number: MonthNumber, is_leap: Bool }

pub data Date { written: Text, calendar: Calendar, year: i32, month: Month?, day: Int? }
  where year != 0 and (day is none or month is not none)

// Reads a date such as "1850", "1850-03", "1850-03-02", "lunar 1851-08L-30" or "-57".
pub fn Date.parse(written: Str) -> Date? {
  calendar: Calendar = if written.starts_with("lunar ") { :lunar } else { :solar }
  signed = written.trim_prefix("lunar ")
  parts = signed.trim_prefix("-").split('-').list()
  if not 1 <= parts.size <= 3 or parts[0].size > 4 { return none }

  digits = try i32.of(try parts[0].parse_digits(10))
  if digits == 0 { return none }

  year = if signed.starts_with("-") { -digits } else { digits }
  var date = Date { written, calendar, year, month: none, day: none }
  if parts.get(1) is some(month) {
    number = try MonthNumber.of(try month.trim_suffix("L").parse_digits(10))
    date.month = Month { number, is_leap: month.ends_with("L") }
  }

  if parts.get(2) is some(day) { date.day = try Int.of(try day.parse_digits(10)) }

  if date.could_exist() { date } else { none }
}

fn Date.could_exist(self) -> Bool {
  month = @month else return true
  day = @day else 1
  match @calendar {
    :solar => not month.is_leap and time.Date.of(@year, month.number, day) is not none
    :lunar => 1 <= day <= 30
  }
}

pub data Day { calendar: Calendar, year: i32, month: Month, day: Int }

// Returns none if the date gives only a year or a month.
pub fn Date.exact_day(self) -> Day? {
  Day { calendar: @calendar, year: @year, month: try @month, day: try @day }
}

// Whether both name one day, in the same calendar.
pub fn Date.is_same_day(self, other: Date) -> Bool {
  @exact_day() is some(day) and other.exact_day() == day
}

// README.md's rule for dates that contradict each other. A leap month differs from the month whose
// number it has.
pub spec fn differ(first: Date, second: Date) -> Bool {
  if first.calendar == second.calendar {
    return first.year != second.year
      or (first.month is not none and second.month is not none and first.month != second.month)
      or (first.day is not none and second.day is not none and first.day != second.day)
  }

  every month: Int {
    not (may_fall_in(first, month) and may_fall_in(second, month))
  }
}

// Whether every day that `first` could be comes before every day that `second` could be.
pub spec fn is_earlier(first: Date, second: Date) -> Bool {
  if first.calendar != second.calendar {
    return every ours: Int {
      every theirs: Int {
        if may_fall_in(first, ours) and may_fall_in(second, theirs) { ours < theirs }
      }
    }
  }

  if first.year != second.year { return first.year < second.year }

  (some(ours), some(theirs)) = (first.month, second.month) else return false
  if ours.number != theirs.number { return ours.number < theirs.number }
  if ours.is_leap != theirs.is_leap { return theirs.is_leap }

  first.day is some(our_day) and second.day is some(their_day) and our_day < their_day
}

// Whether the date may fall in this solar month, where 1 is January of AD 1, and 0 is December of
// 1 BC. A lunar month, leap or not, may fall in the month of its number or either of the next two.
spec fn may_fall_in(date: Date, solar_month: Int) -> Bool {
  opaque

  years_before = if date.year > 0 { date.year - 1 } else { date.year }
  any number in 1..=12 {
    (date.month is none or date.month?.number == number)
      and 0
        <= solar_month - (12 * years_before + number)
        <= if date.calendar == :lunar { 2 } else { 0 }
  }
}

// Whether the two can't be the same day. Calendars aren't converted, so between a lunar date and a
// solar one, all that's known is which months each may fall in.
pub fn Date.contradicts(self, other: Date) -> Bool {
  claim result == differ(self, other)

  // Whatever the calendars, dates in different years can only be one day around the new year.
  claim if not result and @year < other.year {
    (@month?.number else 12) >= 11 and (other.month?.number else 1) <= 2
  }

  if @calendar != other.calendar { return @ends_before(other) or other.ends_before(self) }

  @year != other.year
    or (@month is some(ours) and other.month is some(theirs) and ours != theirs)
    or (@day is some(ours) and other.day is some(theirs) and ours != theirs)
}

// In one calendar, two dates that can't be one day are in the order that they're written in.
pub fn Date.is_surely_before(self, other: Date) -> Bool {
  claim result == is_earlier(self, other)

  if @calendar != other.calendar { return @ends_before(other) }

  @contradicts(other) and @sort_key() < other.sort_key()
}

fn Date.sort_key(self) -> (i32, Int, Bool, Int) {
  month = @month else return (@year, 0, false, 0)
  (@year, month.number, month.is_leap, @day else 0)
}

// Whether every solar month that this date may fall in comes before all of the other's.
fn Date.ends_before(self, other: Date) -> Bool { @solar_months().last < other.solar_months().first }

// Both ends are included, and are counted as in `may_fall_in`.
data Months { first: Int, last: Int }

fn Date.solar_months(self) -> Months {
  claim every month: Int {
    may_fall_in(self, month) == (result.first <= month <= result.last)
  }

  claim may_fall_in(self, result.first) and may_fall_in(self, result.last)

  year = Int(@year)
  start = 12 * if year > 0 { year - 1 } else { year }
  lag = if @calendar == :lunar { 2 } else { 0 }
  Months { first: start + (@month?.number else 1), last: start + (@month?.number else 12) + lag }
}
