import tasks
import ./samples { berlin, utc }

// Central European time, as Outlook defines it.
const outlook_observances = """
  BEGIN:STANDARD
  DTSTART:16010101T030000
  TZOFFSETFROM:+0200
  TZOFFSETTO:+0100
  RRULE:FREQ=YEARLY;INTERVAL=1;BYDAY=-1SU;BYMONTH=10
  END:STANDARD
  BEGIN:DAYLIGHT
  DTSTART:16010101T020000
  TZOFFSETFROM:+0100
  TZOFFSETTO:+0200
  RRULE:FREQ=YEARLY;INTERVAL=1;BYDAY=-1SU;BYMONTH=3
  END:DAYLIGHT
  """

fn zones_with(name: Str, observances: Str) -> Zones {
  text =
    "BEGIN:VCALENDAR\nBEGIN:VTIMEZONE\nTZID:{name}\n{observances}\nEND:VTIMEZONE\nEND:VCALENDAR"
  Zones.new(ical.parse(text)[0])
}

fn Zones.moment(take self, name: Str, value: Str) -> Moment {
  property = Property { line: 99, name: "DTSTART", parameters: [("TZID", name)], value }
  @read_time(property, value, Frozen.of(berlin())).moment()
}

test "a zone that the file defines changes its clocks when the database's does" {
  var zones = zones_with("W. Europe Standard Time", outlook_observances)
  defined = zones.find("W. Europe Standard Time") else panic("it's defined")
  real = berlin()
  var at = utc("20000101")
  while at < utc("21000101") {
    at = real.next_change(at) else panic("Berlin's clocks keep changing")
    for moment in [at - 1s, at] {
      expect defined.value.offset_at(moment).seconds == real.offset_at(moment).seconds
    }
  }
}

test "the database wins for a full name, and the file for a bare one" {
  noon = "20270701T120000"
  expect zones_with("Asia/Tokyo", outlook_observances).moment("Asia/Tokyo", noon)
    == utc("20270701T030000")
  expect zones_with("EST", outlook_observances).moment("EST", noon) == utc("20270701T100000")
}

test "a zone's rule may end, and have extra dates" {
  ended = "BYMONTH=3;UNTIL=20260329T010000Z\nRDATE:20280401T020000"
  zones = zones_with("Z", outlook_observances.replace("BYMONTH=3", ended))
  expect zones.moment("Z", "20260701T120000") == utc("20260701T100000")
  expect zones.moment("Z", "20270701T120000") == utc("20270701T110000")
  expect zones.moment("Z", "20280701T120000") == utc("20280701T100000")
}

test "an offset from UTC is read, unless it's malformed or a whole day" {
  expect parse_offset("-0330")?.seconds == -12_600
  expect parse_offset("+010005")?.seconds == 3605
  expect parse_offset(each("", "0100", "+1", "+2400")) is none
}

test "a zone that's unknown or broken isn't guessed" {
  expect zones_with("Z", "").moment("Mars", "20270701T120000") fails Problem { line: 99, .. }
  expect zones_with("Z", "").moment("Z", "20270701T120000") fails Problem { line: 2, .. }
  daily = zones_with("Z", outlook_observances.replace("YEARLY;INTERVAL=1;BYDAY=-1SU", "DAILY"))
  expect daily.moment("Z", "20270701T120000") fails Problem { line: 8, .. }
}

// Looks a zone up for each of many events, and returns how many of them couldn't be read.
fn failures_among_many(observances: Str) -> Int {
  tasks.isolated(limits: tasks.Limits { cpu: :total(5s) }, () => {
    var zones = zones_with("Z", observances), failures = 0
    for _ in 0..20_000 {
      _ = zones.find("Z") catch _ {
        failures += 1
        continue
      }
    }

    failures
  })
}

test "a broken zone is quick to report for each of its events" {
  expect failures_among_many(outlook_observances.replace("TO:+0200", "TO:+02")) == 20_000
}

test "a zone is quick to look up again, whichever of its lines is missing or bad" {
  var lines = outlook_observances.lines().map(line => "{line}")
  at = each(0..lines.size)
  if lines[at].starts_with("BEGIN:") or lines[at].starts_with("END:") { return }
  lines[at] = each("", "oops", "{lines[at]}?")
  failures = failures_among_many(lines.join("\n"))
  expect failures is 0 | 20_000
}
