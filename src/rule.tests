test "each part of a rule is read" {
  expect Rule.parse("freq=monthly;interval=2;count=5;byday=-1fr,MO,+2TU;wkst=SU;X-A=1;") == Rule {
    frequency: :monthly,
    interval: 2,
    count: 5,
    week_start: 7,
    weekdays: [
      NthWeekday { weekday: 5, nth: -1 },
      NthWeekday { weekday: 1 },
      NthWeekday { weekday: 2, nth: 2 },
    ],
  }

  rule = Rule.parse("BYMONTH=3,1,3;BYWEEKNO=-1;BYYEARDAY=100;BYMONTHDAY=31,-2;FREQ=YEARLY")
  expect rule == Rule {
    frequency: :yearly,
    months: [1, 3],
    weeks: [-1],
    year_days: [100],
    month_days: [-2, 31],
  }

  expect Rule.parse("FREQ=DAILY;BYHOUR=9;BYMINUTE=30,0;BYSECOND=5;BYSETPOS=-1")
    == Rule { frequency: :daily, hours: [9], minutes: [0, 30], seconds: [5], positions: [-1] }
  expect Rule.parse("FREQ=WEEKLY;UNTIL=20270301").until == Stamp.parse("20270301")
}

test "a bad part is refused by name" {
  part = each(
    "INTERVAL=0",
    "COUNT=0",
    "COUNT=99999999999999999999",
    "UNTIL=soon",
    "BYMONTH=13",
    "BYMONTH=",
    "BYMONTHDAY=0",
    "BYMONTHDAY=-32",
    "BYDAY=0MO",
    "BYDAY=54MO",
    "BYDAY=☕",
    "BYHOUR=24",
    "WKST=1",
    "RSCALE=HEBREW",
  )
  message = "{part} is invalid or not supported"
  _ = Rule.parse("FREQ=YEARLY;{part}") catch e {
    expect e.message == message
    return
  }

  expect false
}

test "a rule needs one frequency, of a day or more" {
  expect Rule.parse(
    each("", "COUNT=1", "FREQ", "FREQ=HOURLY", "FREQ=DAILY;FREQ=WEEKLY")
  ) fails BadRule { .. }
}

test "parts that have no meaning together are refused" {
  text = each(
    "MONTHLY;BYWEEKNO=1",
    "DAILY;BYYEARDAY=1",
    "WEEKLY;BYMONTHDAY=1",
    "WEEKLY;BYDAY=1MO",
    "YEARLY;BYWEEKNO=1;BYDAY=1MO",
  )
  expect Rule.parse("FREQ={text}") fails BadRule { .. }
}
