import ./samples { berlin, date_of, ics }

fn explain(entries: [Str], date: Str, wanted: Text? = none) -> Text {
  render(Calendar.parse(ics(entries), Frozen.of(berlin())), date_of(date), wanted)
}

// Returns the last line about the event whose UID is "a".
fn verdict(entries: [Str], date: Str) -> Text {
  text = explain(entries, date, "a")
  (text.lines().last() else "").trim()
}

const start = "UID:a | DTSTART:20270201T090000"

test "each part of a rule is put in words" {
  (rule, reason) = each(
    ("DAILY;COUNT=2", "its count of 2 ran out on Tue 2027-02-02 09:00"),
    ("DAILY;UNTIL=20270203T100000Z", "the series only runs until Wed 2027-02-03 11:00"),
    ("DAILY;UNTIL=20270203", "the series only runs until Wed 2027-02-03 23:59:59"),
    ("DAILY;INTERVAL=2", "it repeats every 2 days from Mon 2027-02-01, which skips this day"),
    ("WEEKLY;BYDAY=MO,TU,FR", "it only falls on Mondays, Tuesdays and Fridays"),
    ("MONTHLY;BYDAY=-1WE", "it only falls on the last Wednesday of the month"),
    (
      "MONTHLY;BYMONTHDAY=-2,11,23",
      "it only falls on the 11th, 23rd and 2nd-to-last day of the month",
    ),
    ("MONTHLY;BYDAY=WE;BYSETPOS=1", "the rule keeps only the 1st match in each month"),
    ("YEARLY;BYMONTH=3", "it only falls in March"),
    ("YEARLY;BYDAY=20WE", "it only falls on the 20th Wednesday of the year"),
    ("YEARLY;BYWEEKNO=2", "it only falls in the 2nd week of the year"),
    ("YEARLY;BYYEARDAY=112", "it only falls on the 112th day of the year"),
  )
  expect verdict(["{start} | RRULE:FREQ={rule}"], "20270210") == "Missing: {reason}."
}

test "events with no rule, and canceled ones" {
  expect verdict([start], "20270210") == "Missing: it happens only once, on Mon 2027-02-01 09:00."
  expect verdict(["{start} | RDATE:20270301"], "20270210").contains("only on a list of dates")
  expect verdict(["{start} | STATUS:CANCELLED"], "20270201") == "Missing: it was canceled."
  expect verdict(["{start} | RECURRENCE-ID:20270201T090000 | STATUS:CANCELLED"], "20270201")
    == "Missing: the occurrence on Mon 2027-02-01 09:00 was canceled."
}

test "an occurrence that began earlier says so" {
  expect verdict(["{start} | DURATION:P2D"], "20270202")
    == "On the agenda: 09:00-09:00 since Mon 2027-02-01 (ends Wed 2027-02-03)."
}

test "a date that differs in the series' own zone is given" {
  expect verdict(["UID:a | DTSTART:20270201T233000Z | RRULE:FREQ=WEEKLY"], "20270208")
    == "Missing: in its own time zone that would be Sun 2027-02-07, and it only falls on Mondays."
}

test "a single event on another date is only explained if it's asked for" {
  lunch = "{start} | SUMMARY:Team Café"
  expect explain([lunch], "20270210").ends_with("Nothing is on this date, and no event repeats.\n")
  expect explain([lunch], "20270210", "CAFÉ").contains("Team Café (line 2)")
  expect explain([lunch], "20270201", "tea room").ends_with("No event matches \"tea room\".\n")
}
