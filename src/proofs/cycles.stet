// Shows that a rule's cycles share out the calendar's days, in order and with none left over.
part of pattern

proof fn month_starts_on_its_first(date: Date) {
  claim start_of_month(date.year, date.month) + date.day - 1 == time.epoch_day(date)
}

proof fn month_has_its_length(year: Int, month: time.Month) {
  require -most_cycles <= year <= most_cycles
  claim start_of_month(year, month) + time.month_length(year, month)
    == if month == 12 { start_of_month(year + 1, 1) } else { start_of_month(year, month + 1) }
}

proof fn date_is_in_its_year(date: Date) {
  claim start_of_month(date.year, 1) <= time.epoch_day(date) < start_of_month(date.year + 1, 1)
}

proof fn year_has_its_length(year: Int) {
  require -most_cycles <= year <= most_cycles
  claim 365 <= start_of_month(year + 1, 1) - start_of_month(year, 1) <= 366
}

proof fn Pattern.next_cycle_is_later(self, cycle: Int) {
  claim @first_day(cycle) <= @first_day(cycle + 1)
}

proof fn Pattern.cycles_are_in_order(self, a: Int, b: Int) {
  require a <= b
  claim @first_day(a) <= @first_day(b)
  decreases b - a

  if a < b {
    @cycles_are_in_order(a, b - 1)
    @next_cycle_is_later(b - 1)
  }
}

proof fn Pattern.date_is_in_its_cycle(self, date: Date) {
  claim @first_day(@cycle_of(date)) <= time.epoch_day(date) < @first_day(@cycle_of(date) + 1)

  month_starts_on_its_first(date)
  month_has_its_length(date.year, date.month)
  date_is_in_its_year(date)
  year_has_its_length(date.year - 1)
}

proof fn Pattern.day_has_one_cycle(self, date: Date, cycle: Int) {
  claim (@cycle_of(date) == cycle)
    == (@first_day(cycle) <= time.epoch_day(date) < @first_day(cycle + 1))

  @date_is_in_its_cycle(date)
  if cycle < @cycle_of(date) { @cycles_are_in_order(cycle + 1, @cycle_of(date)) }
  if cycle > @cycle_of(date) { @cycles_are_in_order(@cycle_of(date) + 1, cycle) }
}

// Once a month is left out, so is the rest of it.
proof fn Pattern.month_is_left_out(self, date: Date, day: Int) {
  require @mismatch(date) == :month
  require time.epoch_day(date) <= day <= time.epoch_day(date) + month_size(date) - date.day
  claim not @accepts(day)

  spec later = Date { ..date, day: date.day + day - time.epoch_day(date) }
  prove time.epoch_day(later) == day
}
