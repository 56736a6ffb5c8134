// A repeat rule as it's written in an RRULE (RFC 5545, 3.3.10). The pattern module expands it.
import ./times { Stamp }

pub table Frequency | unit: Str {
  daily             | "day"
  weekly            | "week"
  monthly           | "month"
  yearly            | "year"
}

pub type Weekday = Int where 1 <= it <= 7  // Monday is 1.
pub type Positive = Int where it >= 1

// A rule's times of day are in order, since COUNT and BYSETPOS count them.
pub type Hours = List<Int> where rises_below(it, 24)
pub type Sixtieths = List<Int> where rises_below(it, 60)

fn rises_below(numbers: [Int], limit: Int) -> Bool {
  every b in 0..numbers.size {
    0 <= numbers[b] < limit and every a in 0..b { numbers[a] < numbers[b] }
  }
}

// An item of BYDAY. FR is every Friday, 2FR the second one and -1FR the last.
pub data NthWeekday { weekday: Weekday, nth: Int? = none }

// Each list is a BY part, and is empty if that wasn't given. Negative numbers count from the end.
pub data Rule {
  frequency: Frequency,
  interval: Positive = 1,
  count: Positive? = none,
  until: Stamp? = none,
  week_start: Weekday = 1,
  months: List<Int> = [],
  weeks: List<Int> = [],
  year_days: List<Int> = [],
  month_days: List<Int> = [],
  weekdays: List<NthWeekday> = [],
  hours: Hours = [],
  minutes: Sixtieths = [],
  seconds: Sixtieths = [],
  positions: List<Int> = [],
}

pub data BadRule { message: Text }

const weekday_codes: [Str; 7] = ["MO", "TU", "WE", "TH", "FR", "SA", "SU"]

// Fails for a part that it doesn't know, since ignoring one could give the wrong dates.
// allow(slow-guard): the lists that it tests are empty.
pub fn Rule.parse(text: Str) -> Rule {
  var rule = Rule { frequency: :daily }, seen = Set<Text>()
  for part in text.split(';') {
    upper = part.upper_ascii()
    if upper.is_empty() or upper.starts_with("X-") { continue }
    (name, some(value)) = upper.cut('=') else fail BadRule { message: "{part} has no value" }
    if seen.has(name) { fail BadRule { message: "{name} is given twice" } }
    seen.add(name)
    rule = rule.with_part(name, value)
      else fail BadRule { message: "{part} is invalid or not supported" }
  }

  if not seen.has("FREQ") { fail BadRule { message: "FREQ is missing" } }
  if rule.conflict() is some(message) { fail BadRule { message } }
  rule
}

// allow(slow-guard): a list of hours, minutes or seconds has at most 60 items.
fn Rule.with_part(take self, name: Str, value: Str) -> Rule? {
  match name {
    "FREQ" => @frequency = try Frequency.from_name(value.lower_ascii())
    "INTERVAL" => @interval = try Positive.of(try value.to_int())
    "COUNT" => @count = try Positive.of(try value.to_int())
    "UNTIL" => @until = try Stamp.parse(value)
    "WKST" => @week_start = try parse_weekday(value)
    "BYMONTH" => @months = try parse_numbers(value, 1, 12)
    "BYWEEKNO" => @weeks = try parse_positions(value, 53)
    "BYYEARDAY" => @year_days = try parse_positions(value, 366)
    "BYMONTHDAY" => @month_days = try parse_positions(value, 31)
    "BYDAY" => for item in value.split(',') { @weekdays.push_unique(try parse_nth(item.trim())) }
    "BYHOUR" => @hours = try parse_numbers(value, 0, 23)
    "BYMINUTE" => @minutes = try parse_numbers(value, 0, 59)
    "BYSECOND" => @seconds = try parse_numbers(value, 0, 59)
    "BYSETPOS" => @positions = try parse_positions(value, 366)
    else => return none
  }

  self
}

// Says why these parts can't be used together, if they can't.
fn Rule.conflict(self) -> Text? {
  if @frequency != :yearly and not (@weeks.is_empty() and @year_days.is_empty()) {
    return "BYWEEKNO and BYYEARDAY need FREQ=YEARLY"
  }

  if @frequency == :weekly and not @month_days.is_empty() {
    return "BYMONTHDAY can't be used with FREQ=WEEKLY"
  }

  can_number = @frequency == :monthly or (@frequency == :yearly and @weeks.is_empty())
  if not can_number and @weekdays.any(day => day.nth is not none) {
    return "a numbered BYDAY needs FREQ=MONTHLY, or FREQ=YEARLY without BYWEEKNO"
  }

  none
}

// Returns the numbers in order, without repeats.
fn parse_numbers(text: Str, low: Int, high: Int) -> List<Int>? {
  claim if result is some(sorted) {
    every b in 0..sorted.size {
      low <= sorted[b] <= high and every a in 0..b { sorted[a] < sorted[b] }
    }
  }

  var numbers = List<Int>()
  for item in text.split(',') {
    invariant numbers.all_distinct(number => number)

    number = try item.trim().to_int()
    if not (low <= number <= high) { return none }
    numbers.push_unique(number)
  }

  numbers.sorted()
}

// Positions count from either end, so there's no 0.
fn parse_positions(text: Str, limit: Positive) -> List<Int>? {
  positions = try parse_numbers(text, -limit, limit)
  if positions.has(0) { none } else { positions }
}

fn parse_weekday(code: Str) -> Weekday? { Weekday.of((try weekday_codes.find(code)) + 1) }

fn parse_nth(text: Str) -> NthWeekday? {
  code = text.last_bytes(2)
  weekday = try parse_weekday(code)
  if text == code { return NthWeekday { weekday } }
  [nth] = (try parse_positions(text.trim_suffix(code), 53)) else return none
  NthWeekday { weekday, nth }
}
