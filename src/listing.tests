import tasks
import ./samples { berlin, calendar_of, date_of }
import ./wording { clash_text }

// Says what the event "A" clashes with, in the agenda for one date.
fn clash_on(date: Str, events: [Str], enough: Int = enough_outside) -> Text? {
  calendar = calendar_of(events)
  day = Span.of_dates(berlin(), date_of(date), date_of(date))
  listed = all_rows(calendar, day, enough: enough)
  expect listed.all(row => row.occurrence.span.is_in(day))
  clash_text(listed.first_where(row => row.occurrence.details.title == "A") else panic("no A"))
}

const all_year = "SUMMARY:A | DTSTART:20270101T120000 | DTEND:20271231T120000"
const hour_long = "SUMMARY:B | DURATION:PT1H"

test "an event has the same clashes on each of its days" {
  events: [Str] = [
    all_year,
    "SUMMARY:Before | DTSTART:20270101T110000 | DURATION:PT1H",
    "SUMMARY:First | DTSTART:20270101T110000 | DURATION:PT1H1S",
    "SUMMARY:Last | DTSTART:20271231T115959 | DURATION:PT1H",
    "SUMMARY:After | DTSTART:20271231T120000 | DURATION:PT1H",
  ]
  expect clash_on(each("20270101", "20270615", "20271231"), events) == "clashes with First, Last"
}

test "clashes outside the period are counted" {
  monthly = "{hour_long} | DTSTART:20200115T090000 | RRULE:FREQ=MONTHLY"
  expect clash_on(each("20270101", "20270615"), [all_year, monthly])
    == "clashes with B, B, B and 9 more"
}

test "a series that's free or has no length can still clash by an edit or an extra date" {
  start = "UID:b | SUMMARY:B | DTSTART:20271001T090000"
  edit_of_start = "UID:b | RECURRENCE-ID:20271001T090000"
  free = "{start} | DURATION:PT1H | TRANSP:TRANSPARENT"
  expect clash_on("20270101", [all_year, each(copy start, copy free)]) is none
  expect clash_on("20270101", [all_year, free, "{edit_of_start} | TRANSP:OPAQUE"]) is not none
  expect clash_on("20270101", [all_year, start, "{edit_of_start} | DURATION:PT1H"]) is not none
  expect clash_on("20270101", [all_year, "{start} | RDATE:20271002T090000/PT1H"]) is not none
}

test "a search that grows too large says that there may be more clashes" {
  daily = "{hour_long} | DTSTART:20270101T150000 | RRULE:FREQ=DAILY"
  expect clash_on("20270101", [all_year, daily], enough: 3)
    == "clashes with at least B, B, B and 2 more"
}

test "a search doesn't give up on an event that hasn't clashed" {
  forever = "SUMMARY:A | DTSTART:20270101T120000 | DURATION:P3652425DT87658200H"
  expect clash_on("20270101", [forever], enough: 0) is none
  expect clash_on("20270101", [forever, "{hour_long} | DTSTART:99991231T090000"], enough: 0)
    is not none
}

test "a mistyped year, which makes each of a series' occurrences last for ages, is cheap" {
  typo = "SUMMARY:A | DTSTART:20260925T150000 | DTEND:30260925T160000 | RRULE:FREQ=MONTHLY"
  text =
    tasks.isolated(limits: tasks.Limits { cpu: :total(5s) }, () => clash_on("20270201", [typo]))
  expect text is some(clash) and clash.starts_with("clashes with at least A, A, A and ")
}

test "a mistyped year in a series' start, which puts all its occurrences on the agenda, is cheap" {
  typo = "SUMMARY:A | DTSTART:00260925T150000Z | DTEND:20260925T160000Z | RRULE:FREQ=WEEKLY"
  text =
    tasks.isolated(limits: tasks.Limits { cpu: :total(5s) }, () => clash_on("20270201", [typo]))
  expect text is some(clash) and clash.starts_with("clashes with at least A, A, A and 104")
}

const anns_ages = "SUMMARY:A | DTSTART:20270101T120000 | DTEND:99991231T120000 | ATTENDEE:ann"
const bobs_daily = "UID:b | {hour_long} | DTSTART:20270101T150000 | RRULE:FREQ=DAILY | ATTENDEE:bob"

fn quick_clash(events: [Str]) -> Text? {
  tasks.isolated(limits: tasks.Limits { cpu: :total(1s) }, () => clash_on("20270101", events))
}

test "one person's endless event doesn't have other people's series expanded to its end" {
  other = each(
    "SUMMARY:C | DTSTART:20270101",
    "{bobs_daily} | ATTENDEE;PARTSTAT=DECLINED:ann",
    "SUMMARY:C | DTSTART:20270101T120000 | DTEND:99991231T120000 | ATTENDEE:bob",
    "UID:b | RECURRENCE-ID:20270101T150000 | DTSTART:20270101T090000 | ATTENDEE:ann",
    "UID:b | RECURRENCE-ID:20270601T150000 | TRANSP:TRANSPARENT | ATTENDEE:ann",
  )
  expect quick_clash([anns_ages, bobs_daily, other]) is none
}

test "an endless edit, or an endless event that nobody attends, has no series expanded to its end" {
  expect quick_clash(["{anns_ages} | UID:b | RECURRENCE-ID:20270101T150000", bobs_daily]) is none

  declined = anns_ages.replace("ATTENDEE", "ATTENDEE;PARTSTAT=DECLINED")
  expect quick_clash([declined, bobs_daily.trim_suffix(" | ATTENDEE:bob")]) is none
}

test "an endless event's one real clash is found, years away and among other people's meetings" {
  far = each(
    "DTSTART:20400601T150000 | DURATION:PT1H",
    "DTSTART:20400601T150000 | DURATION:PT1H | ATTENDEE:ann",
    "UID:b | RECURRENCE-ID:20400601T150000 | ATTENDEE:ann",
  )
  expect quick_clash([anns_ages, bobs_daily, "SUMMARY:Far | {far}"]) is some(text)
    and text.contains("Far")
}
