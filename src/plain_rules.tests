// A slow, plain reading of RFC 5545's repeat rules, for tests to compare with. It shares no code
// with the program. Its times are seconds since 1970, on a wall clock unless they're called
// instants.
import random { Rng }
import time { Date, YearMonth }
import zone

pub const minute = 60
pub const hour = 3600
pub const day = 86_400

pub fn date_at(wall: Int) -> Date { time.date(Moment.from_seconds(wall)) }

pub fn midnight_of(date: Date) -> Int { date.day_number() * day }

pub fn written(format: Str, wall: Int) -> Text { zone.format(format, Moment.from_seconds(wall)) }

pub type Unit = day | week | month | year

// An item of BYDAY, where an `nth` of 0 stands for every one.
pub data PlainDay { nth: Int, weekday: Int }

pub data PlainRule {
  unit: Unit,
  interval: Int = 1,
  week_start: Int = 1,
  months: List<Int> = [],
  weeks: List<Int> = [],
  year_days: List<Int> = [],
  month_days: List<Int> = [],
  weekdays: List<PlainDay> = [],
  hours: List<Int> = [],
  minutes: List<Int> = [],
  seconds: List<Int> = [],
  positions: List<Int> = [],
}

pub fn one_of<T: Copy>(edit rng: Rng, items: [T]) -> T { rng.choice(items) else panic("no items") }

// Returns a few of the items, in any order, or more often none.
fn maybe_some(edit rng: Rng, items: [Int], chance: F64 = 0.25) -> List<Int> {
  if not rng.chance(chance) { return [] }
  count = rng.between(1, min(items.size, 4))
  rng.sample(items, count)
}

// Draws any rule that RFC 5545 allows, with numbers that are often at the ends of their ranges.
pub fn PlainRule.draw(edit rng: Rng) -> PlainRule {
  var rule = PlainRule {
    unit: one_of(edit rng, Unit.all),
    interval: one_of(edit rng, [1, 1, 1, 2, 3]),
    week_start: rng.between(1, 7),
    months: maybe_some(edit rng, [1, 2, 3, 4, 12]),
    hours: maybe_some(edit rng, [0, 2, 23]),
    minutes: maybe_some(edit rng, [0, 59], chance: 0.15),
    seconds: maybe_some(edit rng, [0, 59], chance: 0.1),
    positions: maybe_some(edit rng, [1, 2, 5, -1, -3], chance: 0.2),
  }

  if rule.unit != :week {
    rule.month_days = maybe_some(edit rng, [1, 14, 28, 29, 31, -1, -2, -31])
  }

  if rule.unit == :year {
    rule.weeks = maybe_some(edit rng, [1, 10, 12, 52, 53, -1, -40, -53], chance: 0.35)
    rule.year_days = maybe_some(edit rng, [1, 60, 87, 366, -1, -306, -366])
  }

  can_number = rule.unit is :month | :year and rule.weeks.is_empty()
  for weekday in maybe_some(edit rng, [1, 2, 3, 4, 5, 6, 7], chance: 0.5) {
    nth = if can_number { one_of(edit rng, [0, 0, 0, 1, 2, 5, 12, 53, -1, -1, -2, -5]) } else { 0 }
    rule.weekdays.push(PlainDay { nth, weekday })
  }

  rule
}

const codes: [Str; 7] = ["MO", "TU", "WE", "TH", "FR", "SA", "SU"]
const frequencies: [Str; 4] = ["DAILY", "WEEKLY", "MONTHLY", "YEARLY"]

fn by_part(name: Str, numbers: [Int]) -> Text {
  if numbers.is_empty() { "" } else { ";BY{name}={numbers.map(number => "{number}").join(",")}" }
}

pub fn PlainRule.text(self) -> Text {
  days = @weekdays.map(it => "{if it.nth == 0 { "" } else { "{it.nth}" }}{codes[it.weekday - 1]}")
  "FREQ={frequencies[Int(@unit)]};INTERVAL={@interval};WKST={codes[@week_start - 1]}"
    + (if days.is_empty() { "" } else { ";BYDAY={days.join(",")}" })
    + by_part("MONTH", @months)
    + by_part("WEEKNO", @weeks)
    + by_part("YEARDAY", @year_days)
    + by_part("MONTHDAY", @month_days)
    + by_part("HOUR", @hours)
    + by_part("MINUTE", @minutes)
    + by_part("SECOND", @seconds)
    + by_part("SETPOS", @positions)
}

// Fills in what the rule leaves to the series' first start.
pub fn PlainRule.completed(take self, first: Int) -> PlainRule {
  date = date_at(first)
  if @year_days.is_empty() and @month_days.is_empty() and @weekdays.is_empty() {
    match @unit {
      :day => {}
      :month => @month_days = [date.day]
      :year if @weeks.is_empty() => {
        @month_days = [date.day]
        if @months.is_empty() { @months = [date.month] }
      }
      :week | :year => @weekdays = [PlainDay { nth: 0, weekday: date.weekday() }]
    }
  }

  if @hours.is_empty() { @hours = [first % day / hour] }
  if @minutes.is_empty() { @minutes = [first % hour / minute] }
  if @seconds.is_empty() { @seconds = [first % minute] }
  self
}

fn shifted(date: Date, days: Int) -> Date { date_at(midnight_of(date) + days * day) }

// A run of dates, including both of its ends.
data Run { from: Date, to: Date }

fn month_of(date: Date) -> Run { Run { from: date.with_day(1), to: date.with_day(31) } }

fn year_of(date: Date) -> Run {
  Run {
    from: Date { year: date.year, month: 1, day: 1 },
    to: Date { year: date.year, month: 12, day: 31 },
  }
}

// Steps out to each end of the run, `step` days at a time, to see if the date has such a position.
fn Run.has_at(self, positions: [Int], date: Date, step: Int) -> Bool {
  positions.any(position => {
    outward = if position > 0 { -step } else { step }
    @from <= shifted(date, outward * (position.abs() - 1)) <= @to
      and not (@from <= shifted(date, outward * position.abs()) <= @to)
  })
}

fn PlainRule.week_of(self, date: Date) -> Run {
  var from = date
  while from.weekday() != @week_start { from = shifted(from, -1) }
  Run { from, to: shifted(from, 6) }
}

// A numbered week belongs to the year that has most of it, and so has its middle day.
fn PlainRule.middle_of_week(self, date: Date) -> Date { shifted(@week_of(date).from, 3) }

fn PlainRule.cycle_around(self, date: Date) -> Run {
  match @unit {
    :day => Run { from: date, to: date }
    :week => @week_of(date)
    :month => month_of(date)
    :year if @weeks.is_empty() => year_of(date)
    :year => {
      year = year_of(@middle_of_week(date))
      Run { from: @week_of(shifted(year.from, 3)).from, to: @week_of(shifted(year.to, -3)).to }
    }
  }
}

pub type DatePart = months | weeks | year_days | month_days | weekdays

pub fn PlainRule.allows(self, part: DatePart, date: Date) -> Bool {
  match part {
    :months => @months.is_empty() or @months.has(date.month)
    :weeks =>
      @weeks.is_empty() or year_of(@middle_of_week(date)).has_at(@weeks, @middle_of_week(date), 7)
    :year_days => @year_days.is_empty() or year_of(date).has_at(@year_days, date, 1)
    :month_days => @month_days.is_empty() or month_of(date).has_at(@month_days, date, 1)
    :weekdays => @weekdays.is_empty() or @weekdays.any(it => {
      scope = if @unit == :year and @months.is_empty() { year_of(date) } else { month_of(date) }
      it.weekday == date.weekday() and (it.nth == 0 or scope.has_at([it.nth], date, 7))
    })
  }
}

pub fn PlainRule.times_on(self, date: Date) -> List<Int> {
  var times = List<Int>()
  for h in @hours {
    for m in @minutes {
      for s in @seconds { times.push(midnight_of(date) + h * hour + m * minute + s) }
    }
  }

  times.sorted()
}

// Lists the days, weeks, months or years that INTERVAL doesn't skip.
fn PlainRule.cycles(self, first: Int, horizon: Date) -> List<Run> {
  var cycles = List<Run>(), cycle = @cycle_around(date_at(first))
  while cycle.from <= horizon {
    cycles.push(cycle)
    for _ in 0..@interval { cycle = @cycle_around(shifted(cycle.to, 1)) }
  }

  cycles
}

pub fn PlainRule.skips(self, first: Int, date: Date) -> Bool {
  not @cycles(first, date).any(cycle => cycle.from <= date <= cycle.to)
}

// Lists a completed rule's starts up to the horizon, beginning with the first, with no COUNT or
// UNTIL.
pub fn PlainRule.starts(self, first: Int, horizon: Date) -> List<Int> {
  var starts: List<Int> = [first]
  for cycle in @cycles(first, horizon) {
    times = cycle.from.through(cycle.to)
      .filter(date => DatePart.all.all(part => @allows(part, date)))
      .flat_map(date => @times_on(date))
    for at, wall in times {
      is_picked = @positions.is_empty() or @positions.has(at + 1) or @positions.has(at - times.size)
      if is_picked and wall > first and date_at(wall) <= horizon { starts.push(wall) }
    }
  }

  starts
}
