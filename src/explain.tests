import random
import ./plain_agendas
import ./plain_calendars { PlainCalendar, earliest, latest }
import ./plain_people { addresses }
import ./plain_reasons { Question, sections_on }
import ./plain_rules { one_of }
import ./samples { calendar_of, date_of }

fn explain(entries: [Str], date: Str, words: Text? = none) -> Text {
  render(calendar_of(entries), date_of(date), Selection { words })
}

// Returns the last line about the event whose UID is "a".
fn verdict(entries: [Str], date: Str) -> Text {
  text = explain(entries, date, "a")
  (text.lines().last() else "").trim()
}

const start = "UID:a | DTSTART:20270201T090000"

test "each part of a rule is put in words" {
  (rule, reason) = each(
    ("DAILY;COUNT=2", "its count of 2 ran out on Tue 2027-02-02 09:00"),
    ("DAILY;UNTIL=20270203T100000Z", "the series only runs until Wed 2027-02-03 11:00"),
    ("DAILY;UNTIL=20270203", "the series only runs until Wed 2027-02-03 23:59:59"),
    ("DAILY;INTERVAL=2", "it repeats every 2 days from Mon 2027-02-01, which skips this day"),
    ("WEEKLY;BYDAY=MO,TU,FR", "it only falls on Mondays, Tuesdays and Fridays"),
    ("MONTHLY;BYDAY=-1WE", "it only falls on the last Wednesday of the month"),
    (
      "MONTHLY;BYMONTHDAY=-2,11,23",
      "it only falls on the 11th, 23rd and 2nd-to-last day of the month",
    ),
    ("MONTHLY;BYDAY=WE;BYSETPOS=1", "the rule keeps only the 1st match in each month"),
    ("YEARLY;BYMONTH=3", "it only falls in March"),
    ("YEARLY;BYDAY=20WE", "it only falls on the 20th Wednesday of the year"),
    ("YEARLY;BYWEEKNO=2", "it only falls in the 2nd week of the year"),
    ("YEARLY;BYYEARDAY=112", "it only falls on the 112th day of the year"),
  )
  expect verdict(["{start} | RRULE:FREQ={rule}"], "20270210") == "Missing: {reason}."
}

test "an event with no rule, or a canceled one, is explained as that" {
  expect verdict([start], "20270210") == "Missing: it happens only once, on Mon 2027-02-01 09:00."
  expect verdict(["{start} | RDATE:20270301"], "20270210").contains("only on a list of dates")
  expect verdict(["{start} | STATUS:CANCELLED"], "20270201") == "Missing: it was canceled."
  expect verdict(["{start} | RECURRENCE-ID:20270201T090000 | STATUS:CANCELLED"], "20270201")
    == "Missing: the occurrence on Mon 2027-02-01 09:00 was canceled."
}

test "a rule with a count and an end date is ended by the earlier one" {
  daily = "{start} | RRULE:FREQ=DAILY;UNTIL=20270203T090000"
  expect verdict(["{daily};COUNT=5"], "20270210")
    == "Missing: the series only runs until Wed 2027-02-03 09:00."
  expect verdict(["{daily};COUNT=2"], "20270210")
    == "Missing: its count of 2 ran out on Tue 2027-02-02 09:00."
}

test "an occurrence that was cut short isn't said to have moved" {
  shorter = "UID:a | RECURRENCE-ID:20270201T090000 | DURATION:PT1H"
  expect verdict(["{start} | DURATION:P2D", shorter], "20270202")
    == "Missing: the occurrence on Mon 2027-02-01 09:00 was shortened."
}

test "nothing is said to happen at a time that it has moved from" {
  moved = "UID:a | RECURRENCE-ID:20270201T090000 | DTSTART:20270301T090000"
  expect verdict([start, moved], "20270210")
    == "Missing: it was planned only once, for Mon 2027-02-01 09:00."

  late = "UID:a | DTSTART:20270301T223000Z | RRULE:FREQ=DAILY | EXDATE:20270327T223000Z"
  expect verdict([late], "20270328")
    == "Missing: in this time zone, it was planned for Sat 2027-03-27 23:30."
}

test "an occurrence that began earlier says so" {
  expect verdict(["{start} | DURATION:P2D"], "20270202")
    == "On the agenda: 09:00-09:00 since Mon 2027-02-01 (ends Wed 2027-02-03)."
}

test "a date that differs in the series' own zone is given" {
  expect verdict(["UID:a | DTSTART:20270201T233000Z | RRULE:FREQ=WEEKLY"], "20270208")
    == "Missing: in its own time zone that would be Sun 2027-02-07, and it only falls on Mondays."
}

test "a single event on another date is only explained if it's asked for" {
  lunch = "{start} | SUMMARY:Team Café"
  expect explain([lunch], "20270210").ends_with("Nothing is on this date, and no event repeats.\n")
  expect explain([lunch], "20270210", "CAFÉ").contains("Team Café (line 2)")
  expect explain([lunch], "20270201", "tea room").ends_with("No event matches \"tea room\".\n")
}

// Returns the lines of each readable event's section, of which the first is its heading.
fn readable_sections(text: Str) -> List<List<Text>> {
  text.split_text("\n\n")
    .filter(part => part.contains(" (line ") and not part.contains("Unknown"))
    .map(part => part.lines().map(line => "{line.trim()}"))
}

// All but the heading and what the sections say.
fn outline(text: Str) -> List<Str> { text.lines()[1..].filter(line => not line.starts_with(" ")) }

fn check_lines(question: Question, lines: [Text], listed: [Text]) {
  expect lines.first_items(listed.size) == listed
  reasons = lines[listed.size..].map(line => {
    expect line.starts_with("Missing: ") and line.ends_with(".")
    "{line.trim_prefix("Missing: ").trim_suffix(".")}"
  })

  removals = question.removals()
  if not listed.is_empty() or not removals.is_empty() {
    expect reasons.sorted() == removals.sorted()
    return
  }

  // Two rules that are the same share a reason.
  choices = question.true_reasons()
  expect reasons.size <= choices.size
  for reason in reasons { expect choices.join([]).has(reason) }
  for true_ones in choices { expect reasons.any(reason => true_ones.has(reason)) }
}

test "a drawn calendar's explanations agree with the plain model, and each reason is true" (
  seed: u64,
) {
  var rng = random.new(seed)
  plain = PlainCalendar.draw(edit rng)
  (calendar, all) = (plain_agendas.parse(plain), plain.meetings())
  for date in earliest.through(latest) {
    wanted = if rng.chance(0.3) { rng.choice(plain.series)?.title } else { none }
    person: Text? = if rng.chance(0.5) { one_of(edit rng, addresses) } else { none }
    text = render(calendar, date, Selection { words: wanted, person })
    expect outline(text) == outline(render(calendar, date, Selection { words: wanted }))
    expect text.contains("may be incomplete") == not plain.unreadable.is_empty()

    (sections, expected) = (readable_sections(text), sections_on(plain, date, wanted))
    expect sections.map(lines => lines[0])
      == expected.map(it => "{it.title} (line {plain.winning_line(it.title)})")
    for at, section in expected {
      question = Question { series: section.series, viewer: plain.viewer, date }
      check_lines(question, sections[at][1..], question.listed(all, person))
    }
  }
}

test "a meeting that's made all-day, or given hours, says where it really moved from" {
  all_day = "UID:a | RECURRENCE-ID:20270201T090000 | DTSTART:20270201"
  expect verdict([start, all_day], "20270201")
    == "On the agenda: all day (moved from Mon 2027-02-01 09:00)."

  timed = "UID:a | RECURRENCE-ID:20270201 | DTSTART:20270201T090000"
  expect verdict(["UID:a | DTSTART:20270201", timed], "20270201")
    == "On the agenda: 09:00 (moved from Mon 2027-02-01)."
}

test "each left-out entry that's asked for has a section, last, and none is denied" (seed: u64) {
  var rng = random.new(seed)
  plain = PlainCalendar.draw(edit rng, spoil_chance: 0.5)
  calendar = plain_agendas.parse(plain)
  date = one_of(edit rng, earliest.through(latest))
  var questions: List<Text?> = [none, "B", "z", "1", "nothing"]
  for left_out in plain.unreadable {
    questions.push(left_out.uid)
    questions.push(one_of(edit rng, left_out.titles).lower_ascii())
  }

  for wanted in questions {
    // The reports give the order and the headings, and the model says which of them match.
    unknown = calendar.unreadable.filter_map(report => {
      left_out = plain.unreadable.first_where(
        it => it.uid == report.uid and it.titles.has(report.title())
      ) else panic("the model has it")
      if wanted is some(words)
          and left_out.uid != words
          and not left_out.titles.any(title => title.contains(words.upper_ascii())) {
        return none
      }

      "{report.title()} (line {report.problem.line})\n  Unknown: it couldn't be read."
    })

    text = render(calendar, date, Selection { words: wanted })
    sections = text.split_text("\n\n").filter(part => part.contains(" (line "))
    expect sections.last_items(unknown.size).map(part => "{part}") == unknown
    expect text.count("Unknown") == unknown.size
    expect (text.contains("No event matches") or text.contains("no event repeats"))
      == sections.is_empty()
  }
}

test "a left-out event is found like any other, with no title or whatever its case" {
  expect explain(["UID:a"], "20270201", "no title").contains("(no title) (line 2)")
  expect explain(["SUMMARY:Team Café"], "20270201", "CAFÉ").contains("Team Café (line 2)")
}

test "an edit may be outdated however far its occurrence is from the series, or the period" {
  (named, is_outdated) = each(
    ("00000101T090000", true),
    ("20270201T090000", false),
    ("20270201T090001", true),
    ("99990201T090000", false),
    ("99990201", false),
    ("99991231", true),
  )
  moved = "UID:a | RECURRENCE-ID:{named} | DTSTART:20270210T090000"
  expect verdict(["{start} | RRULE:FREQ=YEARLY", moved], "20270210")
      .ends_with("; may be outdated).")
    == is_outdated
}
