// Checks the agenda and the explanations together, from a file's text, on generated calendars.
import random
import tasks
import ./explain { AskedDate }
import ./plain_agendas
import ./plain_calendars { PlainCalendar, earliest, latest }
import ./plain_people { addresses }
import ./plain_replies { Mailbox }
import ./plain_rules { one_of }
import ./samples { calendar_of, date_of, ics, parse_for_berlin }
import ./ical

// Days are counted from January 28, 2027, so that series start near a month's end, and cross a
// short month and a clock change.
const last_day = 70

type Day = Int where 0 <= it <= last_day
type Few = Int where 1 <= it <= 4
type Repeat = daily | weekly | monthly | yearly
type Change = keep | exclude | cancel | move(Day)

// Each change applies to the occurrence with its position.
data Plan { first: Few, repeat: Repeat, interval: Few, count: Few?, changes: List<Change> }

fn date_at(day: Int) -> Date {
  date_of("20270128").plus_days(day) else panic("it's in 2027")
}

fn stamp_at(day: Int) -> Text {
  ";TZID=Europe/Berlin:{date_at(day).text().replace("-", "")}T090000"
}

fn Plan.planned_days(self) -> List<Int> {
  var days = List<Int>()
  first = date_at(@first)
  for day in @first..=last_day {
    date = date_at(day)
    fits = match @repeat {
      :daily => (day - @first) % @interval == 0
      :weekly => (day - @first) % (7 * @interval) == 0
      :monthly => date.day == first.day and (date.month - first.month) % @interval == 0
      :yearly => date == first
    }

    if fits and days.size != @count { days.push(day) }
  }

  days
}

// Returns the plan as a calendar, and the days on which it should have a meeting.
fn Plan.build(self) -> (Calendar, List<Int>) {
  var master = "UID:a | DTSTART{stamp_at(@first)} | RRULE:FREQ={@repeat.name};INTERVAL={@interval}"
  if @count is some(count) { master.add(";COUNT={count}") }

  var entries = List<Text>(), days = List<Int>()
  for at, day in @planned_days() {
    id = "UID:a | RECURRENCE-ID{stamp_at(day)}"
    match @changes.get(at) else Change.keep {
      :keep => days.push(day)
      :exclude => master.add(" | EXDATE{stamp_at(day)}")
      :cancel => entries.push("{id} | STATUS:CANCELLED")
      :move(to) => {
        entries.push("{id} | DTSTART{stamp_at(to)}")
        days.push(to)
      }
    }
  }

  entries.push(master)
  (calendar_of(entries.map(entry => entry[..])), days.sorted())
}

fn explanation(calendar: Calendar, date: Date, words: Text? = none) -> Text {
  explain.answer(
    calendar,
    AskedDate { month: date.year_month(), day: date.day },
    Selection { words },
  )
}

test "the agenda for any period matches a plain model" (plan: Plan, a: Day, b: Day) {
  (calendar, days) = plan.build()
  (from, to) = (min(a, b), max(a, b))
  viewer = calendar.viewer.value
  found = listing.all_rows(calendar, Span.of_dates(viewer, date_at(from), date_at(to)))
  expect found.map(row => viewer.format("%F %H:%M", row.occurrence.span.start))
    == days.filter(day => from <= day <= to).map(day => "{date_at(day)} 09:00")
}

test "each date's explanation lists its meetings, or else gives a reason" (plan: Plan) {
  (calendar, days) = plan.build()
  for day in 0..=last_day {
    text = explanation(calendar, date_at(day))
    expect text.count("On the agenda: 09:00") == days.count(other => other == day)
    if not days.has(day) { expect text.contains("Missing: ") }
  }
}

test "a drawn calendar's agenda is the plain model's, word for word" (seed: u64) {
  var rng = random.new(seed)
  plain = PlainCalendar.draw(edit rng)
  calendar = plain_agendas.parse(plain)
  expect calendar.unreadable.map(it => it.uid).sorted() == plain.unreadable.map(it => it.uid)

  for from in earliest.through(latest) {
    to = if rng.chance(0.9) { from } else { one_of(edit rng, from.through(latest)) }
    expect render(calendar, from, to) == plain_agendas.agenda(plain, from, to, none)

    person = one_of(edit rng, addresses)
    expect render(calendar, from, to, Selection { person })
      == plain_agendas.agenda(plain, from, to, person)
  }
}

// These find series, edits, older versions, everything or nothing in a drawn calendar.
const drawn_words: List<Text> = ["A", "b", " c ", "d0", "0", "1", "2", "z", "", "nothing"]

test "a drawn calendar's agenda for chosen events is the plain model's, with all their clashes" (
  seed: u64,
) {
  var rng = random.new(seed)
  plain = PlainCalendar.draw(edit rng, spoil_chance: 0.2)
  calendar = plain_agendas.parse(plain)
  for words in drawn_words {
    from = one_of(edit rng, earliest.through(latest))
    to = one_of(edit rng, from.through(latest))
    person: Text? = if rng.chance(0.5) { one_of(edit rng, addresses) } else { none }
    expect render(calendar, from, to, Selection { words, person })
      == plain_agendas.agenda(plain, from, to, person, words)
  }
}

test "the same words choose the same events in the agenda and in an explanation" (seed: u64) {
  var rng = random.new(seed)
  calendar = plain_agendas.parse(PlainCalendar.draw(edit rng, spoil_chance: 0.2))
  date = one_of(edit rng, earliest.through(latest))
  period = Span.of_dates(calendar.viewer.value, earliest, latest)
  all = listing.all_rows(calendar, period)
  for words in drawn_words {
    explained = explanation(calendar, date, words)

    // Each of a drawn series' titles begins with its UID, and no other entry's does.
    lines = calendar.series
      .filter(
        series => explained.lines().any(it => it.starts_with(series.uid) and it.contains(" (line "))
      )
      .map(series => series.line)
    expect listing.selected_rows(calendar, period, Selection { words })
      == all.filter(row => lines.has(row.occurrence.series_line))
    expect render(calendar, date, date, Selection { words }).contains("No event matches")
      == explained.contains("No event matches")
  }
}

test "all that a drawn calendar loses is reported, under a title of its own" (seed: u64) {
  var rng = random.new(seed)
  plain = PlainCalendar.draw(edit rng, spoil_chance: 0.5)
  reports = plain_agendas.parse(plain).unreadable
  expect reports.size == plain.unreadable.size
  for left_out in plain.unreadable {
    expect reports.count(it => it.uid == left_out.uid and left_out.titles.has(it.title())) == 1
  }
}

test "replies to a file's invitations change no answer, and any others are read" (seed: u64) {
  var rng = random.new(seed)
  plain = PlainCalendar.draw(edit rng, spoil_chance: 0.2)
  mailbox = Mailbox.draw(edit rng, plain)
  viewer = plain_agendas.parse(plain).viewer
  (calendar, without) =
    (Calendar.parse(mailbox.text, viewer), Calendar.parse(mailbox.plain, viewer))
  expect calendar.unreadable == without.unreadable and calendar.addresses == without.addresses

  expect render(calendar, earliest, latest) == plain_agendas.agenda(plain, earliest, latest, none)
  for person in addresses {
    expect render(calendar, earliest, latest, Selection { person })
      == plain_agendas.agenda(plain, earliest, latest, person)
  }

  date = one_of(edit rng, earliest.through(latest))
  for words in ["", "accepted"] {
    expect explanation(calendar, date, words) == explanation(without, date, words)
  }
}

test "a series' edits are quick to read and to list, however it's planned and they're named" {
  days = date_at(0).through(date_at(4999)).map(date => date.text().replace("-", ""))
  plan = each(
    "RRULE:FREQ=DAILY;COUNT=5000",
    "RRULE:FREQ=WEEKLY;BYDAY=MO,TU,WE,TH,FR,SA,SU;COUNT=5000",
    "RRULE:FREQ=DAILY | DURATION:P5000D",
    "RDATE:{days.join(",")}",
  )
  clock = each("", "T090000")
  edits =
    days.map(day => "UID:a | RECURRENCE-ID:{day}{clock} | DTSTART:{day}T100000 | DURATION:PT1H")
  entries = ["UID:a | DTSTART:20270128T090000 | {plan}"] + edits
  input = ics(entries.map(entry => entry[..]))
  text = tasks.isolated(limits: tasks.Limits { cpu: :total(1s) }, () => {
    render(parse_for_berlin(input), date_at(0), date_at(4999))
  })

  expect text.count(" 09:00)\n") == 5000 and text.ends_with("\n5,000 events.\n")
}

test "--event's words are repeated as they were given, but for control characters" {
  calendar = calendar_of([])
  (words, shown) = each((" Café ", " Café "), ("", ""), ("a\n\u{1b}[31m", "a\u{fffd}\u{fffd}[31m"))
  expect render(calendar, date_at(0), date_at(0), Selection { words })
    == "Agenda for 2027-01-28 to 2027-01-28 (Europe/Berlin), matching \"{shown}\"\n\n"
      + "No event matches \"{shown}\".\n"
}

const team: [u8] = embed "../examples/team.ics"

test "a damaged file is refused or listed, without a crash or a hang" (
  position: u16,
  new_byte: u8,
) {
  var input = copy team
  input[Int(position) % input.size] = new_byte
  _ = tasks.isolated(limits: tasks.Limits { cpu: :total(5s), memory: 1 << 28 }, () => {
    calendar = parse_for_berlin(input) catch _ { return 0 }
    render(calendar, date_at(0), date_at(last_day)).size + explanation(calendar, date_at(4)).size
  })
}

test "a file that's cut short anywhere is refused" {
  for size in 0..team.trim_end().size {
    expect parse_for_berlin(team[..size]) fails ical.Problem { .. }
  }
}
