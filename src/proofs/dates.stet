// Shows that the dates which a schedule expands are enough for its period.
part of schedule

proof fn date_bounds(wall: LocalTime, moment: Moment) {
  claim if moment <= wall.date.at(wall.time) { time.date(moment) <= wall.date }
  claim if wall.date.at(wall.time) <= moment { wall.date <= time.date(moment) }
}

proof fn Schedule.dates_are_enough(self, period: Span, wall: LocalTime) {
  require is_near_utc(@home.value), @length.from(@home.value, wall).is_in(period)
  claim @dates_for(period).0 <= wall.date <= @dates_for(period).1

  time.date_round_trip_from_day(time.epoch_day(wall.date) + @length.days)

  // A local time is less than a day from its instant, so a day's margin on each side is enough.
  date_bounds(wall, period.start - 24h * @length.days - @length.exact - 24h)
  date_bounds(wall, period.end + 24h)
}
