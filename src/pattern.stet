// Works out the local dates and times that a repeat rule gives. It knows nothing of time zones or
// exceptions, so neither a clock change nor an excluded date can shift a series or its count.
//
// A *cycle* is one day, week, month or year, by the rule's frequency. Cycles are numbered in order.
part proofs/counting, proofs/cycles, proofs/lists, proofs/starts

import time { Date, DayNumber, TimeOfDay }
import zone { LocalTime }
import ./rule { Frequency, NthWeekday, Positive, Rule, Weekday }
import ./times { is_after }

// A rule and the start of its series. Here the rule has all the parts that the start implies.
pub type Pattern { pub readonly rule: Rule, pub readonly first: LocalTime }

// The part of a rule that leaves a date out.
pub type Mismatch = interval | month | week | year_day | month_day | weekday | nth_weekday

pub fn Pattern.new(take rule: Rule, first: LocalTime) -> Pattern {
  if rule.year_days.is_empty() and rule.month_days.is_empty() and rule.weekdays.is_empty() {
    if rule.frequency == :weekly or not rule.weeks.is_empty() {
      rule.weekdays = [NthWeekday { weekday: first.date.weekday() }]
    } else if rule.frequency != :daily {
      rule.month_days = [first.date.day]
      if rule.frequency == :yearly and rule.months.is_empty() { rule.months = [first.date.month] }
    }
  }

  if rule.hours.is_empty() { rule.hours = [first.time.hour] }
  if rule.minutes.is_empty() { rule.minutes = [first.time.minute] }
  if rule.seconds.is_empty() { rule.seconds = [first.time.second] }
  Pattern { rule, first }
}

// BYDAY is the only part that's kept in the order in which it was written.
pub fn Pattern.is_same_as(self, other: Pattern) -> Bool {
  @first == other.first
    and Rule { ..other.rule, weekdays: @rule.weekdays } == @rule
    and Set.of(@rule.weekdays) == Set.of(other.rule.weekdays)
}

// Says why the rule leaves this date out, if it does. BYSETPOS and the series' ends come on top.
pub fn Pattern.mismatch(self, date: Date) -> Mismatch? {
  if not allows(@rule.months, date.month, 12) { return :month }
  if not @rule.weeks.is_empty() and not @allows_week(date) { return :week }
  if not allows(@rule.year_days, date.day_of_year(), year_size(date)) { return :year_day }
  if not allows(@rule.month_days, date.day, month_size(date)) { return :month_day }
  if not @rule.weekdays.is_empty() {
    weekday = date.weekday()
    if not @rule.weekdays.any(day => day.weekday == weekday) { return :weekday }
    if not @rule.weekdays.any(day => day.weekday == weekday and @is_nth(date, day.nth)) {
      return :nth_weekday
    }
  }

  if @is_on_interval(@cycle_of(date)) { none } else { :interval }
}

// Whether a BY part allows the item that's at `place` among `size` of them, counting from 1.
fn allows(positions: [Int], place: Int, size: Int) -> Bool {
  positions.is_empty() or positions.has(place) or positions.has(place - size - 1)
}

pub fn month_size(date: Date) -> Int { time.days_in_month(date.year, date.month) }

fn year_size(date: Date) -> Int {
  if time.days_in_month(date.year, 2) == 29 { 366 } else { 365 }
}

fn Pattern.allows_week(self, date: Date) -> Bool {
  year = @cycle_of(date)
  start = @cycle_start(year)
  allows(@rule.weeks, (date.day_number() - start) / 7 + 1, (@cycle_start(year + 1) - start) / 7)
}

// Whether "the second Friday" is that of the year, and not of the month.
pub fn Pattern.numbers_weekdays_by_year(self) -> Bool {
  @rule.frequency == :yearly and @rule.months.is_empty()
}

fn Pattern.is_nth(self, date: Date, nth: Int?) -> Bool {
  wanted = nth else return true
  by_year = @numbers_weekdays_by_year()
  place: Int = if by_year { date.day_of_year() } else { date.day }
  size = if by_year { year_size(date) } else { month_size(date) }
  wanted == (place - 1) / 7 + 1 or wanted == -((size - place) / 7 + 1)
}

fn Pattern.is_on_interval(self, cycle: Int) -> Bool {
  (cycle - @cycle_of(@first.date)) % @rule.interval == 0
}

fn Pattern.cycle_of(self, date: Date) -> Int {
  day = date.day_number()
  match @rule.frequency {
    :daily => day
    :weekly => week_of(day, @rule.week_start)
    :monthly => date.year * 12 + date.month - 1
    :yearly if day < @cycle_start(date.year) => date.year - 1
    :yearly if day >= @cycle_start(date.year + 1) => date.year + 1
    :yearly => date.year
  }
}

// Returns the number of a cycle's first day. With BYWEEKNO, a year is made of whole weeks, and
// starts with the one that has January 4.
fn Pattern.cycle_start(self, cycle: Int) -> Int {
  match @rule.frequency {
    :daily => cycle
    :weekly => start_of_week(cycle, @rule.week_start)
    :monthly => start_of_month(cycle.floor_div(12), cycle.floor_mod(12) + 1)
    :yearly if @rule.weeks.is_empty() => start_of_month(cycle, 1)
    :yearly => {
      first_week = week_of(start_of_month(cycle, 1) + 3, @rule.week_start)
      start_of_week(first_week, @rule.week_start)
    }
  }
}

// The calendar has fewer days than this, so no cycle's number is larger.
const most_cycles = 4_000_000

spec fn Pattern.first_day(self, cycle: Int) -> Int {
  opaque
  @cycle_start(max(-most_cycles, min(cycle, most_cycles)))
}

const weekday_of_day_zero = 4  // January 1, 1970 was a Thursday.

fn week_of(day: Int, week_start: Weekday) -> Int {
  (day + weekday_of_day_zero - week_start).floor_div(7)
}

fn start_of_week(week: Int, week_start: Weekday) -> Int {
  week * 7 + week_start - weekday_of_day_zero
}

// The cycles at the calendar's ends reach into years that a Date can't hold, so this relies on the
// calendar repeating every 400 years.
fn start_of_month(year: Int, month: time.Month) -> Int {
  Date { year: year.floor_mod(400), month, day: 1 }.day_number() + year.floor_div(400) * 146_097
}

// In claims, a local time is a *tick*, which is its seconds since 1970 on the same clock.
pub spec fn tick_of(wall: LocalTime) -> Int {
  time.epoch_day(wall.date) * 86_400
    + wall.time.hour * 3600
    + wall.time.minute * 60
    + wall.time.second
}

spec fn Pattern.first_tick(self, cycle: Int) -> Int { @first_day(cycle) * 86_400 }

spec fn Pattern.accepts(self, day: Int) -> Bool {
  opaque

  claim if result { -719_528 <= day <= 2_932_896 }

  DayNumber.of(day) is not none and @mismatch(time.date_of_epoch_day(day)) is none
}

spec fn Pattern.has_time(self, seconds: Int) -> Bool {
  @rule.hours.has(seconds / 3600)
    and @rule.minutes.has(seconds / 60 % 60)
    and @rule.seconds.has(seconds % 60)
}

spec fn Pattern.fits(self, tick: Int) -> Bool {
  @accepts(tick.floor_div(86_400)) and @has_time(tick.floor_mod(86_400))
}

spec fn Pattern.is_picked(self, index: Int, size: Int) -> Bool {
  @rule.positions.is_empty() or @rule.positions.has(index + 1) or @rule.positions.has(index - size)
}

// What a rule means. It gives a time if it accepts the date, has that time of day, and with
// BYSETPOS, picks it from among all such times in its cycle.
pub spec fn Pattern.gives(self, tick: Int) -> Bool {
  opaque

  claim if result { @fits(tick) }

  cycle = @cycle_of(time.date_of_epoch_day(tick.floor_div(86_400)))
  index = range_list(@first_tick(cycle), tick).count(other => @fits(other))
  size = range_list(@first_tick(cycle), @first_tick(cycle + 1)).count(other => @fits(other))
  @fits(tick) and @is_picked(index, size)
}

// Whether the series has a start at this time besides its first, if COUNT and UNTIL are left aside.
pub spec fn Pattern.repeats_at(self, wall: LocalTime) -> Bool {
  wall.time.ms == 0 and tick_of(wall) > tick_of(@first) and @gives(tick_of(wall))
}

// How many starts the series has had by this tick. The first counts, even if the rule doesn't give
// it.
pub spec fn Pattern.place(self, tick: Int) -> Int {
  opaque

  claim if tick <= tick_of(@first) { result == 1 }

  1 + range_list(tick_of(@first) + 1, tick + 1).count(other => @gives(other))
}

pub spec fn Pattern.is_within_count(self, wall: LocalTime) -> Bool {
  if @rule.count is some(count) { @place(tick_of(wall)) <= count } else { true }
}

spec fn is_in_order(walls: [LocalTime]) -> Bool {
  every b in 0..walls.size {
    every a in 0..b { tick_of(walls[a]) < tick_of(walls[b]) }
  }
}

// The starts that the rule gives in one cycle. They're worked out on demand, because a year can
// have millions.
type Cycle {
  days: List<Date>,
  times_per_day: Int,
  // With BYSETPOS, the indexes that it picks from all the times of all the days, in order.
  picks: List<Int>?,
}

fn Cycle.size(self) -> Int { @picks?.size else @days.size * @times_per_day }

fn Pattern.start_in(self, cycle: Cycle, at: Int) -> LocalTime {
  proved require @is_well_formed(cycle) and 0 <= at < @ticks_in(cycle).size
  claim tick_of(result) == @ticks_in(cycle)[at] and result.time.ms == 0
  claim is_after(result, @first) == (tick_of(result) > tick_of(@first))

  index = if cycle.picks is some(picks) { picks[at] } else { at }
  proof combined_at(day_numbers(cycle.days), @clock_seconds(), 86_400, index)
  LocalTime {
    date: cycle.days[index / cycle.times_per_day],
    time: @time_of_day(index % cycle.times_per_day),
  }
}

fn Pattern.time_of_day(self, index: Int) -> TimeOfDay {
  claim result.ms == 0
  claim if 0 <= index < @clock_seconds().size {
    result.hour * 3600 + result.minute * 60 + result.second == @clock_seconds()[index]
  }

  minute_index = index / @rule.seconds.size
  proof if 0 <= index < @clock_seconds().size {
    combined_at(@clock_minutes(), @rule.seconds, 60, index)
    combined_at(@rule.hours, @rule.minutes, 60, minute_index)
  }

  TimeOfDay.of(
    @rule.hours[minute_index / @rule.minutes.size],
    @rule.minutes[minute_index % @rule.minutes.size],
    @rule.seconds[index % @rule.seconds.size],
  ) else panic("a rule's times are checked as it's read")
}

fn Pattern.times_per_day(self) -> Int { @rule.hours.size * @rule.minutes.size * @rule.seconds.size }

// The rule's own times of day may differ from that of the series' first start.
pub fn Pattern.earliest_and_latest_times(self) -> List<TimeOfDay> {
  [@time_of_day(0), @time_of_day(@times_per_day() - 1)]
}

fn Pattern.cycle(self, number: Int) -> Cycle {
  proved require -most_cycles <= number < most_cycles
  claim @is_well_formed(result) and @lists(result, number)

  days = @matching_days(number)
  times_per_day = @times_per_day()
  picks = if @rule.positions.is_empty() { none } else { some(@picks(days.size * times_per_day)) }
  cycle = Cycle { days, times_per_day, picks }
  proof @cycle_lists_its_starts(cycle, number)
  cycle
}

fn Pattern.picks(self, size: Int) -> List<Int> {
  proved require not @rule.positions.is_empty()
  claim is_listing(result, 0, size, at => @is_picked(at, size))

  var picks = @rule.positions
    .map(position => if position > 0 { position - 1 } else { size + position })
    .filter(index => 0 <= index < size)
  picks.sort()
  picks.dedup()
  picks
}

fn Pattern.matching_days(self, cycle: Int) -> List<Date> {
  proved require -most_cycles <= cycle < most_cycles
  claim every date in result { @mismatch(date) is none }
  claim is_listing(
    day_numbers(result),
    @first_day(cycle),
    @first_day(cycle + 1),
    day => @accepts(day),
  )

  var days = List<Date>()
  if not @is_on_interval(cycle) {
    prove every day in @first_day(cycle)..@first_day(cycle + 1) { not @accepts(day) } by {
      @day_has_one_cycle(time.date_of_epoch_day(day), cycle)
    }

    return days
  }

  var next = @cycle_start(cycle)
  end = @cycle_start(cycle + 1)
  while next < end {
    invariant next >= @first_day(cycle)
    invariant is_ascending(day_numbers(days))
    invariant every day in day_numbers(days) {
      @first_day(cycle) <= day < min(next, end) and @accepts(day)
    }

    invariant every day in @first_day(cycle)..next {
      if @accepts(day) { day_numbers(days).has(day) }
    }

    day = DayNumber.of(next)
    proof time.date_round_trip_from_day(next)
    next += 1
    date = Date.from_day_number(day else continue)
    prove @accepts(next - 1) == (@mismatch(date) is none)
    match @mismatch(date) {
      none => days.push(date)
      some(:month) => {
        // The rest of it can't match either.
        prove every later in next..next + month_size(date) - date.day { not @accepts(later) } by {
          @month_is_left_out(date, later)
        }

        next += month_size(date) - date.day
      }
      some(_) => {}
    }
  }

  days
}

// Lists the starts after the series' first, on the dates from `from` to `to`, in order. It carries
// on past COUNT and UNTIL, so that the caller can say what those cut off.
pub fn Pattern.starts(self, from: Date, to: Date) -> List<LocalTime> {
  claim every start in result { @mismatch(start.date) is none }
  claim is_in_order(result)
  claim every wall: LocalTime {
    result.has(wall) == (@repeats_at(wall) and from <= wall.date <= to)
  }

  var starts = List<LocalTime>()
  first_number = max(@cycle_of(from), @cycle_of(@first.date))
  end_number = @cycle_of(to) + 1
  prove every wall: LocalTime {
    if @repeats_at(wall) and from <= wall.date <= to {
      @first_tick(first_number) <= tick_of(wall) < @first_tick(end_number)
    }
  } by {
    @cycle_bounds(wall, from)
    @cycle_bounds(wall, to)
  }

  for number in first_number..end_number {
    invariant @has_repeats(starts, from, to, @first_tick(number))

    cycle = @cycle(number)
    for at in 0..cycle.size() {
      invariant @has_repeats(starts, from, to, @reached(cycle, number, at))

      start = @start_in(cycle, at)

      if is_after(start, @first) and from <= start.date <= to { starts.push(start) }
    }

    proof @nothing_is_passed_over(cycle, number, @ticks_in(cycle).size)
  }

  prove every start in starts { @mismatch(start.date) is none } by {
    time.epoch_day_round_trip(start.date)
  }

  starts
}

// Returns the start that uses up COUNT. Returns none if there's no COUNT, or if some of it is left
// after the cycle that has the date `horizon`.
pub fn Pattern.last_counted(self, horizon: Date) -> LocalTime? {
  claim if result is some(last) {
    (last == @first or @repeats_at(last))
      and @rule.count is some(count)
      and @place(tick_of(last)) == count
  }

  // So it cuts off just the starts that are beyond the count.
  claim every wall: LocalTime {
    if @repeats_at(wall) and (wall.date <= horizon or result is not none) {
      @is_within_count(wall) == not (result is some(last) and is_after(wall, last))
    }
  }

  count = try @rule.count
  var left = count - 1  // The first start counts, even if the rule doesn't give it.
  proof @place_tells_order(@first)
  if left == 0 { return @first }

  first_number = @cycle_of(@first.date)
  end_number = @cycle_of(horizon) + 1
  proof @cycle_bounds(@first, @first.date)
  for number in first_number..end_number {
    invariant left >= 1 and left == count - @place(@first_tick(number) - 1)

    cycle = @cycle(number)
    var at = 0
    while number == first_number
        and at < cycle.size()
        and not is_after(@start_in(cycle, at), @first) {
      invariant 0 <= at <= @ticks_in(cycle).size
      invariant every index in 0..at { @ticks_in(cycle)[index] <= tick_of(@first) }

      at += 1
    }

    proof if number > first_number { @cycles_are_in_order(first_number + 1, number) }
    proof @places_in_cycle(cycle, number, at)
    if left <= cycle.size() - at {
      last = @start_in(cycle, at + left - 1)
      proof @place_tells_order(last)
      return last
    }

    left -= cycle.size() - at
  }

  prove every wall: LocalTime {
    if wall.date <= horizon { @is_within_count(wall) }
  } by {
    @cycle_bounds(wall, horizon)
  }

  none
}

// A plain monthly series falls on its own day of every month that has that day, and on no other. So
// one on the 31st skips shorter months, and doesn't slide to the 30th or the 1st.
pub proof fn monthly_keeps_its_day(first: LocalTime, date: Date) {
  claim (Pattern.new(Rule { frequency: :monthly }, first).mismatch(date) is none)
    == (date.day == first.date.day)
}

// A series on the last Friday of every month, or any other weekday, falls on just those Fridays
// whose month ends within the week.
pub proof fn last_weekday_is_last(first: LocalTime, weekday: Weekday, date: Date) {
  spec rule = Rule { frequency: :monthly, weekdays: [NthWeekday { weekday, nth: -1 }] }
  claim (Pattern.new(rule, first).mismatch(date) is none)
    == (date.weekday() == weekday and date.day + 7 > time.month_length(date.year, date.month))
}

// A rule with no BY parts repeats at its first time of day, a whole number of intervals later. This
// doesn't go by `mismatch`, so a slip there can't change it too.
pub proof fn plain_rules_repeat(
  frequency: Frequency,
  interval: Positive,
  first: LocalTime,
  wall: LocalTime,
) {
  require first.time.ms == 0

  spec (from, to) = (first.date, wall.date)
  spec days = time.epoch_day(to) - time.epoch_day(from)
  spec years = to.year - from.year
  spec is_a_repeat = match frequency {
    :daily => days % interval == 0
    :weekly => days % 7 == 0 and days / 7 % interval == 0
    :monthly => to.day == from.day and (years * 12 + to.month - from.month) % interval == 0
    :yearly => to.day == from.day and to.month == from.month and years % interval == 0
  }

  spec pattern = Pattern.new(Rule { frequency, interval }, first)
  claim pattern.repeats_at(wall) == (days > 0 and wall.time == first.time and is_a_repeat)

  time.epoch_day_round_trip(to)
  date_is_in_its_year(from)
  date_is_in_its_year(to)
  prove (pattern.mismatch(to) is none) == is_a_repeat
}
