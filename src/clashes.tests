import tasks
import ./series { Details }
import ./times { Span }

type Hour = Int where 0 <= it <= 6
data Booking { from: Hour, hours: Hour, is_busy: Bool }

fn Booking.holds(self, hour: Int) -> Bool { @is_busy and @from <= hour < @from + @hours }

fn Booking.shares_an_hour_with(self, other: Booking) -> Bool {
  any hour in 0..12 { @holds(hour) and other.holds(hour) }
}

fn Booking.occurrence(self) -> Occurrence {
  start = Moment.epoch() + 1h * @from
  details = Details { title: "", is_busy: @is_busy }
  Occurrence {
    series_line: 0,
    details,
    span: Span { start, end: start + 1h * @hours },
    original: start,
    is_edited: false,
  }
}

test "bookings clash exactly when they hold the same hour" (unsorted: List<Booking>) {
  bookings = unsorted.sorted_by(booking => booking.from)
  found = find(bookings.map(booking => booking.occurrence()))
  for at, booking in bookings {
    var others = List<Int>()
    for other_at, other in bookings {
      for hour in 0..12 {
        if other_at != at and booking.holds(hour) and other.holds(hour) {
          others.push_unique(other_at)
        }
      }
    }

    expect found[at] == Clashes { count: others.size, named: others.first_items(3) }
  }
}

test "a crowd of any shape is counted without comparing every pair" (kinds: [Booking; 3]) {
  copies = 5000
  bookings = kinds.sorted_by(booking => booking.from)
  crowd = bookings.flat_map(booking => List.filled(copies, booking.occurrence()))
  found = tasks.isolated(limits: tasks.Limits { cpu: :total(50ms) }, () => find(crowd))
  for at, booking in bookings {
    others = bookings.count(other => booking.shares_an_hour_with(other))
    expect found[at * copies].count == max(others * copies - 1, 0)
  }
}
