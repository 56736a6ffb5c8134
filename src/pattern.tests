import random
import ./plain_rules { PlainRule, date_at, day, midnight_of, one_of, written }
import ./samples { date_of, wall_of }

fn pattern_of(first: Str, text: Str) -> Pattern {
  Pattern.new(Rule.parse("FREQ={text}"), wall_of(first))
}

fn why(first: Str, text: Str, date: Str) -> Mismatch? {
  pattern_of(first, text).mismatch(date_of(date))
}

test "the start supplies what the rule leaves unsaid" {
  expect why("20270104", "WEEKLY", "20270111") is none
  expect why("20270104", "WEEKLY", "20270112") == :weekday
  expect why("20270131", "MONTHLY", "20270228") == :month_day
  expect why("20270131", "YEARLY", "20270331") == :month
  expect why("20270104", "YEARLY;BYWEEKNO=1", "20270105") == :weekday
}

test "each part says when it leaves a date out" {
  expect why("20270104", "DAILY;INTERVAL=2", "20270105") == :interval
  expect why("20270104", "YEARLY;BYWEEKNO=1", "20270111") == :week
  expect why("20270104", "YEARLY;BYYEARDAY=-1", "20281230") == :year_day
  expect why("20270129", "MONTHLY;BYDAY=-1FR", "20270219") == :nth_weekday
  expect why("20270129", "MONTHLY;BYDAY=-1FR", "20270226") is none
}

test "weeks that start on Monday are ISO 8601's" (date: Date) {
  text = "YEARLY;BYDAY=MO,TU,WE,TH,FR,SA,SU;BYWEEKNO={date.iso_week().1}"
  expect why("20270104", text, date.text().replace("-", "")) is none
}

// Lists the dates after the first, up to `to`, as MMDD.
fn dates(first: Str, text: Str, to: Str) -> Text {
  pattern_of(first, text)
    .starts(date_of(first), date_of(to))
    .map(start => "{start.date.month.zero_pad(2)}{start.date.day.zero_pad(2)}")
    .join(" ")
}

test "a date that doesn't exist is skipped, and doesn't use up the count" {
  expect dates("20270131", "MONTHLY", "20271231") == "0331 0531 0731 0831 1031 1231"
  expect pattern_of("20270131", "MONTHLY;COUNT=3").last_counted(date_of("20991231"))
    == wall_of("20270531")
  expect pattern_of("20960229", "YEARLY;COUNT=2").last_counted(date_of("21991231"))
    == wall_of("21040229")
}

test "the first start uses one of the count, even if the rule doesn't give it" {
  horizon = date_of("20271231")
  expect pattern_of("20270104", "WEEKLY;BYDAY=TU;COUNT=2").last_counted(horizon)
    == wall_of("20270105")
  expect pattern_of("20270104", "WEEKLY;BYDAY=TU;COUNT=1").last_counted(horizon)
    == wall_of("20270104")
  expect pattern_of("20270104", "WEEKLY;COUNT=99").last_counted(horizon) is none
}

test "examples from RFC 5545, 3.8.5.3" {
  expect dates("19970902", "DAILY;INTERVAL=10", "19971012") == "0912 0922 1002 1012"
  expect dates("19970805", "WEEKLY;INTERVAL=2;BYDAY=TU,SU;WKST=MO", "19970831") == "0810 0819 0824"
  expect dates("19970805", "WEEKLY;INTERVAL=2;BYDAY=TU,SU;WKST=SU", "19970831") == "0817 0819 0831"
  expect dates("19970907", "MONTHLY;INTERVAL=2;BYDAY=1SU,-1SU", "19980131")
    == "0928 1102 1130 0104 0125"
  expect dates("19970928", "MONTHLY;BYMONTHDAY=-3", "19980228") == "1029 1128 1229 0129 0226"
  expect dates("19970902", "MONTHLY;BYDAY=FR;BYMONTHDAY=13", "19991231") == "0213 0313 1113 0813"
  expect dates("19970929", "MONTHLY;BYDAY=MO,TU,WE,TH,FR;BYSETPOS=-2", "19971231")
    == "1030 1127 1230"
  expect dates("19970101", "YEARLY;INTERVAL=3;BYYEARDAY=1,100", "20001231") == "0410 0101 0409"
  expect dates("19970519", "YEARLY;BYDAY=20MO", "19991231") == "0518 0517"
  expect dates("19970512", "YEARLY;BYWEEKNO=20;BYDAY=MO", "19991231") == "0511 0517"
}

test "a numbered week belongs to its own year, even where it starts in the one before" {
  expect dates("20241230", "YEARLY;INTERVAL=2;BYWEEKNO=1", "20311231") == "0104 0101 1230"
}

test "BYSETPOS picks among a day's times too, and picks each once" {
  pattern = pattern_of("20270104T090000", "DAILY;BYHOUR=9,17;BYMINUTE=0,30;BYSETPOS=2,-1,4,5")
  expect pattern.starts(date_of("20270105"), date_of("20270105"))
    == [wall_of("20270105T093000"), wall_of("20270105T173000")]
}

test "a series may reach either end of the calendar" {
  expect dates("00000101", "WEEKLY;BYDAY=FR,SU", "00000107") == "0102 0107"
  expect dates("00000101", "YEARLY;BYWEEKNO=-1;BYDAY=SU", "00000131") == "0102"
  expect dates("99991224", "WEEKLY;BYDAY=FR,SA", "99991231") == "1225 1231"
}

test "any rule gives the plain model's starts, and its count ends at the same one" (seed: u64) {
  var rng = random.new(seed)
  for _ in 0..5 {
    // Years start on each weekday in this time, and 2100 isn't a leap year.
    new_year = Date { year: 2090 + rng.below(16), month: 1, day: 1 }
    days = if rng.chance(0.3) { rng.between(-4, 4) } else { rng.below(365) }
    first = midnight_of(new_year) + days * day + rng.below(day)
    rule = PlainRule.draw(edit rng)
    count = one_of(edit rng, [1, 2, 3, 5, 20, 100])
    from = date_at(first + rng.between(-10, 100) * day)
    to = date_at(first + rng.below(if rule.unit == :year { 2500 } else { 500 }) * day)

    // The rule's text is in each comparison, so that a failure shows it.
    (start, text) = (written("%Y%m%dT%H%M%S", first), "{rule.text()};COUNT={count}")
    pattern = Pattern.new(Rule.parse(text), wall_of(start))
    plain =
      rule.completed(first).starts(first, to).map(wall => wall_of(written("%Y%m%dT%H%M%S", wall)))
    expect (start, text, pattern.starts(from, to))
      == (start, text, plain[1..].filter(wall => wall.date >= from))

    last = pattern.last_counted(to)
    expect (start, text, if last is some(wall) and wall.date <= to { last } else { none })
      == (start, text, plain.get(count - 1))
  }
}
