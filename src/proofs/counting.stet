// Shows that counting a cycle at a time gives each start its place in the series.
part of pattern

// Whether the starts before `at` in the cycle are just those that aren't after the series' first.
spec fn Pattern.repeats_begin_at(self, cycle: Cycle, at: Int) -> Bool {
  ticks = @ticks_in(cycle)
  0 <= at <= ticks.size
    and every index in 0..ticks.size { (index < at) == (ticks[index] <= tick_of(@first)) }
}

proof fn Pattern.places_in_cycle(self, cycle: Cycle, number: Int, at: Int) {
  require @lists(cycle, number), @repeats_begin_at(cycle, at), number >= @cycle_of(@first.date)

  spec ticks = @ticks_in(cycle)
  spec before = @place(@first_tick(number) - 1)
  claim @place(@first_tick(number + 1) - 1) == before + ticks.size - at
  claim every index in at..ticks.size { @place(ticks[index]) == before + index - at + 1 }

  spec from = max(@first_tick(number), tick_of(@first) + 1)
  spec to = @first_tick(number + 1)
  @next_cycle_is_later(number)
  listing_size(ticks[at..], from, to, tick => @gives(tick))
  prove every index in at..ticks.size { @place(ticks[index]) == before + index - at + 1 } by {
    listing_index(ticks[at..], from, to, tick => @gives(tick), index - at)
  }
}

proof fn Pattern.places_add_up(self, from: Int, to: Int) {
  require from <= to
  claim @place(to - 1)
    == @place(from - 1) + range_list(max(from, tick_of(@first) + 1), to).count(tick => @gives(tick))
}

proof fn Pattern.places_rise(self, earlier: Int, later: Int) {
  require earlier <= later
  claim @place(earlier) <= @place(later)
  claim if earlier < later and tick_of(@first) < later and @gives(later) {
    @place(earlier) < @place(later)
  }

  if earlier < later { @places_add_up(later, later + 1) }
}

// The starts that come after one are those with a higher place.
proof fn Pattern.place_tells_order(self, last: LocalTime) {
  claim every wall: LocalTime {
    if @repeats_at(wall) {
      is_after(wall, last) == (@place(tick_of(wall)) > @place(tick_of(last)))
    }
  } by {
    if tick_of(last) < tick_of(wall) { @places_rise(tick_of(last), tick_of(wall)) }
  }
}
