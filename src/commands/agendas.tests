// What `list` prints, and the clashes that it marks.
import server/scenarios { CommandResult, run_command }
import ../samples { ics }
import ./meetings { at, meeting, standup, standup_edit }
import ./tool { explain_on, february_heading, list_february, with_tool }

test "list prints a month's agenda, however its dates are given" with scenarios {
  stdout = """
    {february_heading}

    Mon 2027-02-01
    ! 09:00-10:00  Training
                     clashes with Sprint demo
    ! 09:30-10:30  Sprint demo (moved from Fri 2027-01-29 15:00)
                     clashes with Training

    Mon 2027-02-15
      09:00-10:00  Training

    Wed 2027-02-17
      all day      Offsite (through Thu 2027-02-18)

    Fri 2027-02-26
      15:00-16:00  Sprint demo @ Room 4

    5 events, of which 2 clash (!).

    """
  with_tool(() => {
    period = each("--month 2027-02", "--from 2027-02-01 --to 2027-02-28")
    expect run_command("list team.ics {period} --zone Europe/Berlin") == CommandResult { stdout }
  })
}

test "an edit whose occurrence is gone says that it may be outdated" with scenarios {
  input = ics([
    "{standup("0201T1000")} | EXDATE{at("0215T1000")}",
    standup_edit("0201T1000", to: "0202T1000"),
    standup_edit("0208T0900", to: "0209T1400"),
    standup_edit("0215T1000", to: "0216T1000"),
    standup_edit("0222T1000", to: "0222T1000"),
    "{meeting("g", "Guest talk", "0209T1400")} | RECURRENCE-ID{at("0209T1300")}",
  ])
  listed = """
    {february_heading}

    Tue 2027-02-02
      10:00-10:30  Standup (moved from Mon 2027-02-01 10:00)

    Mon 2027-02-08
      10:00-10:30  Standup

    Tue 2027-02-09
    ! 14:00-14:30  Standup (moved from Mon 2027-02-08 09:00; may be outdated)
                     clashes with Guest talk
    ! 14:00-15:00  Guest talk (moved from Tue 2027-02-09 13:00)
                     clashes with Standup

    Tue 2027-02-16
      10:00-10:30  Standup (moved from Mon 2027-02-15 10:00; may be outdated)

    Mon 2027-02-22
      10:00-10:30  Standup (edited; may be outdated)

    6 events, of which 2 clash (!).

    """
  explained = """
    Mon 2027-02-22 (Europe/Berlin)

    Standup (line 2)
      On the agenda: 10:00-10:30 (edited; may be outdated).

    """
  with_tool(() => {
    expect run_command(list_february, input) == CommandResult { stdout: listed }
    expect run_command("{explain_on("2027-02-22")} --event standup", input)
      == CommandResult { stdout: explained }
  })
}

test "only the first three clashes are named" with scenarios {
  entries = ["A", "B", "C", "D", "E"].map(
    title => "SUMMARY:{title} | DTSTART:20270201T090000 | DURATION:PT1H"
  )
  input = ics(entries.map(entry => entry[..]))
  with_tool(() => {
    expect run_command("list - --month 2027-02", input).stdout.contains("with B, C, D and 1 more\n")
  })
}

test "a clash just outside the period is marked, in the agenda and in an explanation"
    with scenarios {
  input = ics([
    "SUMMARY:Release | DTSTART:20270331T230000 | DTEND:20270401T020000",
    "SUMMARY:Backup | DTSTART:20270401T010000 | DTEND:20270401T020000",
  ])
  stdout = """
    Agenda for 2027-03-01 to 2027-03-31 (UTC)

    Wed 2027-03-31
    ! 23:00-02:00  Release (ends Thu 2027-04-01)
                     clashes with Backup

    1 event, of which 1 clashes (!).

    """
  with_tool(() => {
    expect run_command("list - --month 2027-03 --zone UTC", input) == CommandResult { stdout }
    expect run_command("explain - 2027-03-31 --zone UTC", input).stdout
      .ends_with("23:00-02:00 (ends Thu 2027-04-01). It clashes with Backup.\n")
  })
}

test "short months, excluded and extra dates and a skipped hour are all followed" with scenarios {
  input = ics([
    "{meeting("a", "Invoices", "0131T1600")} | RRULE:FREQ=MONTHLY;COUNT=2",
    "{meeting("b", "Demo\\, then\n  drinks", "0129T1500")} | RRULE:FREQ=MONTHLY;BYDAY=-1FR;COUNT=3"
      + " | EXDATE{at("0226T1500")} | RDATE;VALUE=PERIOD;TZID=Europe/Berlin:20270415T100000/PT2H",
    "{meeting("c", "Backup", "0321T0230", "PT15M")} | RRULE:FREQ=WEEKLY;UNTIL=20270404T003000Z",
  ])
  stdout = """
    Agenda for 2027-02-01 to 2027-04-30 (Europe/Berlin)

    Sun 2027-03-21
      02:30-02:45  Backup

    Fri 2027-03-26
      15:00-16:00  Demo, then drinks

    Sun 2027-03-28
      03:30-03:45  Backup

    Wed 2027-03-31
      16:00-17:00  Invoices

    Sun 2027-04-04
      02:30-02:45  Backup

    Thu 2027-04-15
      10:00-12:00  Demo, then drinks

    6 events.

    """
  with_tool(() => {
    expect run_command("list - --from 2027-02-01 --to 2027-04-30 --zone Europe/Berlin", input)
      == CommandResult { stdout }
  })
}

const central_european = "BEGIN:STANDARD | DTSTART:16010101T030000 | TZOFFSETFROM:+0200"
  + " | TZOFFSETTO:+0100 | RRULE:FREQ=YEARLY;BYDAY=-1SU;BYMONTH=10 | END:STANDARD"
  + " | BEGIN:DAYLIGHT | DTSTART:16010101T020000 | TZOFFSETFROM:+0100"
  + " | TZOFFSETTO:+0200 | RRULE:FREQ=YEARLY;BYDAY=-1SU;BYMONTH=3 | END:DAYLIGHT"

const japanese = "BEGIN:STANDARD | DTSTART:19700101T000000 | TZOFFSETFROM:+0900"
  + " | TZOFFSETTO:+0900 | END:STANDARD"

// A VCALENDAR with one event, and a zone called Office that has these observances.
fn from_office(observances: Str, event: Str) -> Text {
  definition = "BEGIN:VTIMEZONE | TZID:Office | {observances} | END:VTIMEZONE"
  ics([event]).replace("BEGIN:VEVENT", "{definition} | BEGIN:VEVENT".replace(" | ", "\r\n"))
}

test "each of several joined calendars is read with its own zones" with scenarios {
  sync = "UID:a | SUMMARY:Berlin sync | DTSTART;TZID=Office:20270308T150000 | DURATION:PT1H"
    + " | RRULE:FREQ=WEEKLY;COUNT=4"
  call = "UID:b | SUMMARY:Tokyo call | DTSTART;TZID=Office:20270315T233000 | DURATION:PT1H"
  moved = "UID:a | RECURRENCE-ID;TZID=Office:20270322T150000 | DTSTART;TZID=Office:20270323T150000"
  input = from_office(central_european, sync)
    + from_office(japanese, call)
    + from_office(central_european, moved)
  stdout = """
    Agenda for 2027-03-01 to 2027-03-31 (America/New_York)

    Mon 2027-03-08
      09:00-10:00  Berlin sync

    Mon 2027-03-15
    ! 10:00-11:00  Berlin sync
                     clashes with Tokyo call
    ! 10:30-11:30  Tokyo call
                     clashes with Berlin sync

    Tue 2027-03-23
      10:00-11:00  Berlin sync (moved from Mon 2027-03-22 10:00)

    Mon 2027-03-29
      09:00-10:00  Berlin sync

    5 events, of which 2 clash (!).

    """
  with_tool(() => {
    expect run_command("list - --month 2027-03 --zone America/New_York", input)
      == CommandResult { stdout }
  })
}
