import tasks
import ./people { Answer, People }
import ./series { Details }
import ./times { Span }

type Hour = Int where 0 <= it <= 6
type Name = ann | bob | cy | stranger
data Booking { from: Hour, hours: Hour, is_busy: Bool, answers: [Answer?; 3] }

fn Booking.is_attended_by(self, name: Name) -> Bool {
  @answers.all(answer => answer is none)
    or (name != :stranger and @answers[Int(name)] is some(:organizes | :invited))
}

fn address_of(person: Name?) -> Text? { (try person).name }

fn Booking.holds(self, hour: Int) -> Bool { @is_busy and @from <= hour < @from + @hours }

fn Booking.double_books(self, other: Booking, person: Name?) -> Bool {
  Name.all.any(
    name => name == (person else name) and @is_attended_by(name) and other.is_attended_by(name)
  ) and any hour in 0..12 { @holds(hour) and other.holds(hour) }
}

fn Booking.occurrence(self) -> Occurrence {
  start = Moment.epoch() + 1h * @from
  var lines = List<(Text, Answer)>()
  for at, answer in @answers {
    if answer is some(given) { lines.push((Name.all[at].name, given)) }
  }

  details = Details { title: "", is_busy: @is_busy, people: People.of(lines) else :everyone }
  Occurrence {
    series_line: 0,
    details,
    span: Span { start, end: start + 1h * @hours },
    original: start,
    is_edited: false,
  }
}

test "bookings clash exactly when they hold the same hour of somebody's" (
  unsorted: List<Booking>,
  person: Name?,
) {
  bookings = unsorted.sorted_by(booking => booking.from)
  found = find(bookings.map(booking => booking.occurrence()), address_of(person))
  for at, booking in bookings {
    var others = List<Int>()
    for other_at, other in bookings {
      if other_at != at and booking.double_books(other, person) { others.push(other_at) }
    }

    expect found[at] == Clashes { count: others.size, shown: others.first_items(3) }
  }
}

test "a crowd of any shape is counted without comparing every pair" (
  kinds: [Booking; 3],
  person: Name?,
) {
  copies = 5000
  bookings = kinds.sorted_by(booking => booking.from)
  crowd = bookings.flat_map(booking => List.filled(copies, booking.occurrence()))
  found = tasks.isolated(
    limits: tasks.Limits { cpu: :total(50ms) },
    () => find(crowd, address_of(person)),
  )
  for at, booking in bookings {
    others = bookings.count(other => booking.double_books(other, person))
    expect found[at * copies].count == max(others * copies - 1, 0)
  }
}
