// Ties the starts that a Cycle works out on demand to those that `Pattern.gives` describes.
part of pattern

spec fn day_numbers(dates: [Date]) -> [Int] { dates.map(date => time.epoch_day(date)) }

spec fn Pattern.clock_minutes(self) -> [Int] { combined(@rule.hours, @rule.minutes, 60) }

spec fn Pattern.clock_seconds(self) -> [Int] { combined(@clock_minutes(), @rule.seconds, 60) }

// All the times of all the days.
spec fn Pattern.ticks_on(self, days: [Date]) -> [Int] {
  combined(day_numbers(days), @clock_seconds(), 86_400)
}

spec fn Pattern.ticks_in(self, cycle: Cycle) -> [Int] {
  all = @ticks_on(cycle.days)
  if cycle.picks is some(picks) { picks.map(index => all.get(index) else 0) } else { all }
}

spec fn Pattern.is_well_formed(self, cycle: Cycle) -> Bool {
  cycle.times_per_day == @clock_seconds().size
    and if cycle.picks is some(picks) {
      every index in picks { 0 <= index < @ticks_on(cycle.days).size }
    } else {
      true
    }
}

proof fn Pattern.clock_is_listed(self) {
  claim is_ascending(@clock_seconds())
  claim every n in @clock_seconds() { 0 <= n < 86_400 }
  claim every n in 0..86_400 { @clock_seconds().has(n) == @has_time(n) }

  prove is_ascending(@rule.hours), is_ascending(@rule.minutes), is_ascending(@rule.seconds)

  combined_ascends(@rule.hours, @rule.minutes, 60)
  prove every n in @clock_seconds() { 0 <= n < 86_400 } by {
    combined_members(@clock_minutes(), @rule.seconds, 60, n)
    combined_members(@rule.hours, @rule.minutes, 60, n.floor_div(60))
  }

  prove every n in 0..86_400 { @clock_seconds().has(n) == @has_time(n) } by {
    combined_members(@clock_minutes(), @rule.seconds, 60, n)
    combined_members(@rule.hours, @rule.minutes, 60, n.floor_div(60))
  }
}

proof fn Pattern.days_give_fitting_ticks(self, days: [Date], cycle: Int) {
  require is_listing(
    day_numbers(days),
    @first_day(cycle),
    @first_day(cycle + 1),
    day => @accepts(day),
  )
  claim is_listing(@ticks_on(days), @first_tick(cycle), @first_tick(cycle + 1), tick => @fits(tick))

  @clock_is_listed()
  combined_ascends(day_numbers(days), @clock_seconds(), 86_400)
  prove every tick in @ticks_on(days) {
    @first_tick(cycle) <= tick < @first_tick(cycle + 1) and @fits(tick)
  } by {
    combined_members(day_numbers(days), @clock_seconds(), 86_400, tick)
  }

  prove every tick in @first_tick(cycle)..@first_tick(cycle + 1) {
    if @fits(tick) { @ticks_on(days).has(tick) }
  } by {
    combined_members(day_numbers(days), @clock_seconds(), 86_400, tick)
  }
}

proof fn Pattern.gives_by_index(self, all: [Int], cycle: Int, at: Int) {
  require is_listing(all, @first_tick(cycle), @first_tick(cycle + 1), tick => @fits(tick))
  require 0 <= at < all.size
  claim @gives(all[at]) == @is_picked(at, all.size)

  spec day = all[at].floor_div(86_400)
  @day_has_one_cycle(time.date_of_epoch_day(day), cycle)
  listing_size(all, @first_tick(cycle), @first_tick(cycle + 1), tick => @fits(tick))
  listing_index(all, @first_tick(cycle), @first_tick(cycle + 1), tick => @fits(tick), at)
}

proof fn Pattern.cycle_lists_its_starts(self, cycle: Cycle, number: Int) {
  require is_listing(
    day_numbers(cycle.days),
    @first_day(number),
    @first_day(number + 1),
    day => @accepts(day),
  )
  require if cycle.picks is some(picks) {
    is_listing(
      picks,
      0,
      @ticks_on(cycle.days).size,
      at => @is_picked(at, @ticks_on(cycle.days).size),
    )
  } else {
    @rule.positions.is_empty()
  }

  claim @lists(cycle, number)

  spec all = @ticks_on(cycle.days)
  @days_give_fitting_ticks(cycle.days, number)
  prove every at in 0..all.size { @gives(all[at]) == @is_picked(at, all.size) } by {
    @gives_by_index(all, number, at)
  }

  if cycle.picks is some(picks) {
    prove every at in 0..picks.size { @ticks_in(cycle)[at] == all[picks[at]] }
    prove every at in 0..all.size {
      if @gives(all[at]) { @ticks_in(cycle).has(all[at]) }
    }
  }
}

// Whether the Cycle has just the starts that the rule gives in the cycle with this number.
spec fn Pattern.lists(self, cycle: Cycle, number: Int) -> Bool {
  is_listing(@ticks_in(cycle), @first_tick(number), @first_tick(number + 1), tick => @gives(tick))
}

// A time lies between the cycles of any dates that it lies between.
proof fn Pattern.cycle_bounds(self, wall: LocalTime, date: Date) {
  claim if date <= wall.date { @first_tick(@cycle_of(date)) <= tick_of(wall) }
  claim if wall.date <= date { tick_of(wall) < @first_tick(@cycle_of(date) + 1) }

  @date_is_in_its_cycle(date)
}

// Whether `starts` has just the repeats on these dates that come before the tick `end`, in order.
spec fn Pattern.has_repeats(self, starts: [LocalTime], from: Date, to: Date, end: Int) -> Bool {
  is_in_order(starts)
    and every start in starts {
      @repeats_at(start) and from <= start.date <= to and tick_of(start) < end
    }
    and every wall: LocalTime {
      if @repeats_at(wall) and from <= wall.date <= to and tick_of(wall) < end { starts.has(wall) }
    }
}

// The tick up to which a cycle is done, when the start at `at` is next.
spec fn Pattern.reached(self, cycle: Cycle, number: Int, at: Int) -> Int {
  if at == 0 { @first_tick(number) } else { (@ticks_in(cycle).get(at - 1) else 0) + 1 }
}

proof fn Pattern.nothing_is_passed_over(self, cycle: Cycle, number: Int, at: Int) {
  require @lists(cycle, number), 0 <= at <= @ticks_in(cycle).size

  spec next = @ticks_in(cycle).get(at) else @first_tick(number + 1)
  claim @reached(cycle, number, at) <= next
  claim every tick in @reached(cycle, number, at)..next { not @gives(tick) }

  @next_cycle_is_later(number)
}
