// Works out the local dates and times that a repeat rule gives. It knows nothing of time zones or
// exceptions, so neither a clock change nor an excluded date can shift a series or its count.
//
// A *cycle* is one day, week, month or year, by the rule's frequency. Cycles are numbered in order.
import time { Date, DayNumber, TimeOfDay }
import zone { LocalTime }
import ./rule { NthWeekday, Rule, Weekday }
import ./times { is_after }

// A rule and the start of its series. Here the rule has all the parts that the start implies.
pub type Pattern { pub readonly rule: Rule, pub readonly first: LocalTime }

// The part of a rule that leaves a date out.
pub type Mismatch = interval | month | week | year_day | month_day | weekday | nth_weekday

pub fn Pattern.new(take rule: Rule, first: LocalTime) -> Pattern {
  if rule.year_days.is_empty() and rule.month_days.is_empty() and rule.weekdays.is_empty() {
    if rule.frequency == :weekly or not rule.weeks.is_empty() {
      rule.weekdays = [NthWeekday { weekday: first.date.weekday() }]
    } else if rule.frequency != :daily {
      rule.month_days = [first.date.day]
      if rule.frequency == :yearly and rule.months.is_empty() { rule.months = [first.date.month] }
    }
  }

  if rule.hours.is_empty() { rule.hours = [first.time.hour] }
  if rule.minutes.is_empty() { rule.minutes = [first.time.minute] }
  if rule.seconds.is_empty() { rule.seconds = [first.time.second] }
  Pattern { rule, first }
}

// Says why the rule leaves this date out, if it does. BYSETPOS and the series' ends come on top.
pub fn Pattern.mismatch(self, date: Date) -> Mismatch? {
  if not allows(@rule.months, date.month, 12) { return :month }
  if not @rule.weeks.is_empty() and not @allows_week(date) { return :week }
  if not allows(@rule.year_days, date.day_of_year(), year_size(date)) { return :year_day }
  if not allows(@rule.month_days, date.day, month_size(date)) { return :month_day }
  if not @rule.weekdays.is_empty() {
    weekday = date.weekday()
    if not @rule.weekdays.any(day => day.weekday == weekday) { return :weekday }
    if not @rule.weekdays.any(day => day.weekday == weekday and @is_nth(date, day.nth)) {
      return :nth_weekday
    }
  }

  if @is_on_interval(@cycle_of(date)) { none } else { :interval }
}

// Whether a BY part allows the item that's at `place` among `size` of them, counting from 1.
fn allows(positions: [Int], place: Int, size: Int) -> Bool {
  positions.is_empty() or positions.has(place) or positions.has(place - size - 1)
}

pub fn month_size(date: Date) -> Int { time.days_in_month(date.year, date.month) }

fn year_size(date: Date) -> Int {
  if time.days_in_month(date.year, 2) == 29 { 366 } else { 365 }
}

fn Pattern.allows_week(self, date: Date) -> Bool {
  year = @cycle_of(date)
  start = @cycle_start(year)
  allows(@rule.weeks, (date.day_number() - start) / 7 + 1, (@cycle_start(year + 1) - start) / 7)
}

// Whether "the second Friday" is that of the year, and not of the month.
pub fn Pattern.numbers_weekdays_by_year(self) -> Bool {
  @rule.frequency == :yearly and @rule.months.is_empty()
}

fn Pattern.is_nth(self, date: Date, nth: Int?) -> Bool {
  wanted = nth else return true
  by_year = @numbers_weekdays_by_year()
  place: Int = if by_year { date.day_of_year() } else { date.day }
  size = if by_year { year_size(date) } else { month_size(date) }
  wanted == (place - 1) / 7 + 1 or wanted == -((size - place) / 7 + 1)
}

fn Pattern.is_on_interval(self, cycle: Int) -> Bool {
  (cycle - @cycle_of(@first.date)) % @rule.interval == 0
}

fn Pattern.cycle_of(self, date: Date) -> Int {
  day = date.day_number()
  match @rule.frequency {
    :daily => day
    :weekly => week_of(day, @rule.week_start)
    :monthly => date.year * 12 + date.month - 1
    :yearly if day < @cycle_start(date.year) => date.year - 1
    :yearly if day >= @cycle_start(date.year + 1) => date.year + 1
    :yearly => date.year
  }
}

// Returns the number of a cycle's first day. With BYWEEKNO, a year is made of whole weeks, and
// starts with the one that has January 4.
fn Pattern.cycle_start(self, cycle: Int) -> Int {
  match @rule.frequency {
    :daily => cycle
    :weekly => start_of_week(cycle, @rule.week_start)
    :monthly => start_of_month(cycle.floor_div(12), cycle.floor_mod(12) + 1)
    :yearly if @rule.weeks.is_empty() => start_of_month(cycle, 1)
    :yearly => {
      first_week = week_of(start_of_month(cycle, 1) + 3, @rule.week_start)
      start_of_week(first_week, @rule.week_start)
    }
  }
}

const weekday_of_day_zero = 4  // January 1, 1970 was a Thursday.

fn week_of(day: Int, week_start: Weekday) -> Int {
  (day + weekday_of_day_zero - week_start).floor_div(7)
}

fn start_of_week(week: Int, week_start: Weekday) -> Int {
  week * 7 + week_start - weekday_of_day_zero
}

// The cycles at the calendar's ends reach into years that a Date can't hold, so this relies on the
// calendar repeating every 400 years.
fn start_of_month(year: Int, month: time.Month) -> Int {
  Date { year: year.floor_mod(400), month, day: 1 }.day_number() + year.floor_div(400) * 146_097
}

// The starts that the rule gives in one cycle. They're worked out on demand, because a year can
// have millions.
type Cycle {
  days: List<Date>,
  times_per_day: Int,
  // With BYSETPOS, the indexes that it picks from all the times of all the days, in order.
  picks: List<Int>?,
}

fn Cycle.size(self) -> Int { @picks?.size else @days.size * @times_per_day }

fn Pattern.start_in(self, cycle: Cycle, at: Int) -> LocalTime {
  index = if cycle.picks is some(picks) { picks[at] } else { at }
  LocalTime {
    date: cycle.days[index / cycle.times_per_day],
    time: @time_of_day(index % cycle.times_per_day),
  }
}

fn Pattern.time_of_day(self, index: Int) -> TimeOfDay {
  minute_index = index / @rule.seconds.size
  TimeOfDay.of(
    @rule.hours[minute_index / @rule.minutes.size],
    @rule.minutes[minute_index % @rule.minutes.size],
    @rule.seconds[index % @rule.seconds.size],
  ) else panic("a rule's times are checked as it's read")
}

fn Pattern.times_per_day(self) -> Int { @rule.hours.size * @rule.minutes.size * @rule.seconds.size }

// The rule's own times of day may differ from that of the series' first start.
pub fn Pattern.earliest_and_latest_times(self) -> List<TimeOfDay> {
  [@time_of_day(0), @time_of_day(@times_per_day() - 1)]
}

fn Pattern.cycle(self, number: Int) -> Cycle {
  days = if @is_on_interval(number) { @matching_days(number) } else { List<Date>() }
  times_per_day = @times_per_day()
  if @rule.positions.is_empty() { return Cycle { days, times_per_day, picks: none } }

  size = days.size * times_per_day
  var picks = @rule.positions
    .map(position => if position > 0 { position - 1 } else { size + position })
    .filter(index => 0 <= index < size)
  picks.sort()
  picks.dedup()
  Cycle { days, times_per_day, picks }
}

fn Pattern.matching_days(self, cycle: Int) -> List<Date> {
  claim every date in result { @mismatch(date) is none }

  var days = List<Date>(), next = @cycle_start(cycle)
  end = @cycle_start(cycle + 1)
  while next < end {
    day = DayNumber.of(next)
    next += 1
    date = Date.from_day_number(day else continue)
    match @mismatch(date) {
      none => days.push(date)
      some(:month) => next += month_size(date) - date.day  // The rest of it can't match either.
      some(_) => {}
    }
  }

  days
}

// Lists the starts after the series' first, on the dates from `from` to `to`, in order. It carries
// on past COUNT and UNTIL, so that the caller can say what those cut off.
pub fn Pattern.starts(self, from: Date, to: Date) -> List<LocalTime> {
  claim every start in result { @mismatch(start.date) is none }

  var starts = List<LocalTime>()
  for number in max(@cycle_of(from), @cycle_of(@first.date))..=@cycle_of(to) {
    cycle = @cycle(number)
    for at in 0..cycle.size() {
      start = @start_in(cycle, at)
      if is_after(start, @first) and from <= start.date <= to { starts.push(start) }
    }
  }

  starts
}

// Returns the start that uses up COUNT. Returns none if there's no COUNT, or if some of it is left
// after the cycle that has the date `horizon`.
pub fn Pattern.last_counted(self, horizon: Date) -> LocalTime? {
  var left = (try @rule.count) - 1  // The first start counts, even if the rule doesn't give it.
  if left == 0 { return @first }

  first_number = @cycle_of(@first.date)
  for number in first_number..=@cycle_of(horizon) {
    cycle = @cycle(number)
    var at = 0
    while number == first_number
        and at < cycle.size()
        and not is_after(@start_in(cycle, at), @first) {
      at += 1
    }

    if left <= cycle.size() - at { return @start_in(cycle, at + left - 1) }
    left -= cycle.size() - at
  }

  none
}

// A plain monthly series falls on its own day of every month that has that day, and on no other. So
// one on the 31st skips shorter months, and doesn't slide to the 30th or the 1st.
pub proof fn monthly_keeps_its_day(first: LocalTime, date: Date) {
  claim (Pattern.new(Rule { frequency: :monthly }, first).mismatch(date) is none)
    == (date.day == first.date.day)
}

// A series on the last Friday of every month, or any other weekday, falls on just those Fridays
// whose month ends within the week.
pub proof fn last_weekday_is_last(first: LocalTime, weekday: Weekday, date: Date) {
  spec rule = Rule { frequency: :monthly, weekdays: [NthWeekday { weekday, nth: -1 }] }
  claim (Pattern.new(rule, first).mismatch(date) is none)
    == (date.weekday() == weekday and date.day + 7 > time.month_length(date.year, date.month))
}
