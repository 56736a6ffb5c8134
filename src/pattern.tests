import ./samples { date_of, wall_of }

fn pattern_of(first: Str, text: Str) -> Pattern {
  Pattern.new(Rule.parse("FREQ={text}"), wall_of(first))
}

fn why(first: Str, text: Str, date: Str) -> Mismatch? {
  pattern_of(first, text).mismatch(date_of(date))
}

test "the start supplies what the rule leaves unsaid" {
  expect why("20270104", "WEEKLY", "20270111") is none
  expect why("20270104", "WEEKLY", "20270112") == :weekday
  expect why("20270131", "MONTHLY", "20270228") == :month_day
  expect why("20270131", "YEARLY", "20270331") == :month
  expect why("20270104", "YEARLY;BYWEEKNO=1", "20270105") == :weekday
}

test "each part says when it leaves a date out" {
  expect why("20270104", "DAILY;INTERVAL=2", "20270105") == :interval
  expect why("20270104", "YEARLY;BYWEEKNO=1", "20270111") == :week
  expect why("20270104", "YEARLY;BYYEARDAY=-1", "20281230") == :year_day
  expect why("20270129", "MONTHLY;BYDAY=-1FR", "20270219") == :nth_weekday
  expect why("20270129", "MONTHLY;BYDAY=-1FR", "20270226") is none
}

test "weeks that start on Monday are ISO 8601's" (date: Date) {
  text = "YEARLY;BYDAY=MO,TU,WE,TH,FR,SA,SU;BYWEEKNO={date.iso_week().1}"
  expect why("20270104", text, date.text().replace("-", "")) is none
}
