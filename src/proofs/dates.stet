// Shows that the dates which a schedule expands are enough for its period.
part of schedule

proof fn date_bounds(wall: LocalTime, moment: Moment) {
  claim if moment <= wall.date.at(wall.time) { time.date(moment) <= wall.date }
  claim if wall.date.at(wall.time) <= moment { wall.date <= time.date(moment) }

  time.epoch_day_round_trip(wall.date)
  time.date_round_trip_from_day((moment.ms() + 62_167_219_200_000) / 86_400_000 - 719_528)
  time.epoch_day_is_monotonic(wall.date, time.date(moment))
  time.epoch_day_is_monotonic(time.date(moment), wall.date)
}

proof fn Schedule.dates_are_enough(self, period: Span, wall: LocalTime) {
  require is_near_utc(@home.value), @length.from(@home.value, wall).is_in(period)
  claim @dates_for(period).0 <= wall.date <= @dates_for(period).1

  time.date_round_trip_from_day(time.epoch_day(wall.date) + @length.days)
  date_bounds(wall, period.start - 24h * @length.days - @length.exact - 24h)
  date_bounds(wall, period.end + 24h)
}

proof fn Schedule.until_bounds_dates(self, wall: LocalTime, limit: Stamp) {
  require is_near_utc(@home.value), @is_within_until(wall, limit)
  claim if limit.wall().date.plus_days(1) is some(next) { wall.date <= next }

  time.date_round_trip_from_day(time.epoch_day(limit.wall().date) + 1)
  time.epoch_day_is_monotonic(limit.wall().date, wall.date)
  if limit.wall().date.plus_days(1) is some(next) { time.epoch_day_is_monotonic(next, wall.date) }
}
