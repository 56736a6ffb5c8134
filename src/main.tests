// These tests run the real main on a simulated machine.
import random
import server/scenarios { CommandResult, run_command, start_command, write_file }
import ./commands/meetings {
  ann, at, bob, cy, drill_and_audit, drill_left_out, interview, meeting, night_work, standup,
  standup_edit,
}
import ./commands/tool {
  explain_on, february_heading, list_february, list_march, march_heading, one_unread, with_tool,
}
import ./plain_rules { one_of }
import ./samples { date_of, ics, sent_as }

test "list prints a month's agenda, however its dates are given" with scenarios {
  stdout = """
    {february_heading}

    Mon 2027-02-01
    ! 09:00-10:00  Training
                     clashes with Sprint demo
    ! 09:30-10:30  Sprint demo (moved from Fri 2027-01-29 15:00)
                     clashes with Training

    Mon 2027-02-15
      09:00-10:00  Training

    Wed 2027-02-17
      all day      Offsite (through Thu 2027-02-18)

    Fri 2027-02-26
      15:00-16:00  Sprint demo @ Room 4

    5 events, of which 2 clash (!).

    """
  with_tool(() => {
    period = each("--month 2027-02", "--from 2027-02-01 --to 2027-02-28")
    expect run_command("list team.ics {period} --zone Europe/Berlin") == CommandResult { stdout }
  })
}

test "explain says why each series is missing from a date" with scenarios {
  stdout = """
    Mon 2027-02-08 (Europe/Berlin)

    Training (line 19)
      Missing: Mon 2027-02-08 09:00 is excluded from the series.

    Sprint demo (line 4)
      Missing: it only falls on the last Friday of the month.

    Send invoices (line 27)
      Missing: it only falls on the 31st day of the month. February 2027 has only 28 days, and a date that doesn't exist is skipped, not moved.

    """
  with_tool(() => {
    expect run_command("explain team.ics 2027-02-08 --zone Europe/Berlin")
      == CommandResult { stdout }
  })
}

test "both ends of a move are explained, and so is a count with an excluded date" with scenarios {
  (question, ending) = each(
    ("2027-01-29 --event demo", "Missing: it was moved to Mon 2027-02-01 09:30.\n"),
    ("2027-02-01 --event demo", "(moved from Fri 2027-01-29 15:00). It clashes with Training.\n"),
    ("2027-02-22 --event train", "2027-02-15 09:00. Excluded dates still use up the count.\n"),
  )
  with_tool(() => {
    expect run_command("explain team.ics {question} --zone Europe/Berlin").stdout.ends_with(ending)
  })
}

test "a date that doesn't exist can be asked about" with scenarios {
  stdout = "Nothing falls on 2027-04-31. April 2027 has only 30 days, "
    + "and a date that doesn't exist is skipped, not moved.\n"
  with_tool(() => {
    expect run_command("explain team.ics 2027-04-31") == CommandResult { stdout }
  })
}

test "only the first three clashes are named" with scenarios {
  entries = ["A", "B", "C", "D", "E"].map(
    title => "SUMMARY:{title} | DTSTART:20270201T090000 | DURATION:PT1H"
  )
  input = ics(entries.map(entry => entry[..]))
  with_tool(() => {
    expect run_command("list - --month 2027-02", input).stdout.contains("with B, C, D and 1 more\n")
  })
}

test "a clash just outside the period is marked, in the agenda and in an explanation"
    with scenarios {
  input = ics([
    "SUMMARY:Release | DTSTART:20270331T230000 | DTEND:20270401T020000",
    "SUMMARY:Backup | DTSTART:20270401T010000 | DTEND:20270401T020000",
  ])
  stdout = """
    Agenda for 2027-03-01 to 2027-03-31 (UTC)

    Wed 2027-03-31
    ! 23:00-02:00  Release (ends Thu 2027-04-01)
                     clashes with Backup

    1 event, of which 1 clashes (!).

    """
  with_tool(() => {
    expect run_command("list - --month 2027-03 --zone UTC", input) == CommandResult { stdout }
    expect run_command("explain - 2027-03-31 --zone UTC", input).stdout
      .ends_with("23:00-02:00 (ends Thu 2027-04-01). It clashes with Backup.\n")
  })
}

test "the period is next month unless it's given" {
  options = ListOptions {
    month: none,
    from: none,
    to: none,
    event: none,
    person: none,
    zone_name: none,
  }

  expect options.dates(date_of("20270131")) == (date_of("20270201"), date_of("20270228"))
  expect options.dates(date_of("20271201")) == (date_of("20280101"), date_of("20280131"))
}

test "times are in the machine's zone unless one is given" with scenarios {
  with_tool(() => {
    stdout = run_command("TZ=ACST-9:30 list team.ics --month 2027-02").stdout
    expect stdout.contains("23:30-00:30  Sprint demo @ Room 4 (ends Sat 2027-02-27)")
    expect stdout.contains("Wed 2027-02-17\n  all day      Offsite (through Thu 2027-02-18)")
  })
}

test "an unreadable event is reported, and the rest are listed" with scenarios {
  input =
    ics(["SUMMARY:Ping | DTSTART:20270201T090000Z | RRULE:FREQ=HOURLY", "DTSTART:20270202T090005Z"])
  stdout = """
    Agenda for 2027-02-01 to 2027-02-28 (UTC)

    Tue 2027-02-02
      09:00:05     (no title)

    1 event.
    {one_unread}
    """
  stderr = "agenda: -:5: left out \"Ping\": RRULE: FREQ=HOURLY is invalid or not supported\n"
  with_tool(() => {
    expect run_command("list - --month 2027-02 --zone UTC", input)
      == CommandResult { exit_code: 1, stdout, stderr }
  })
}

test "a calendar can't send control characters to the terminal" with scenarios {
  input = ics(["SUMMARY:a\u{1b}[31m | DTSTART:20270202", "SUMMARY:b\u{1b}[31m"])
  with_tool(() => {
    ran = run_command("list - --month 2027-02", input)
    for printed in [ran.stdout, ran.stderr] {
      expect printed.contains("[31m") and not printed.has(27)
    }
  })
}

test "bad input ends with 2, and prints no agenda" with scenarios {
  (arguments, message) = each(
    ("list missing.ics", "no such file or folder"),
    ("list -", "-:1: expected BEGIN:VCALENDAR"),
    ("explain team.ics 2027-02-32", "must be a date"),
    ("list team.ics --zone Mars", "unknown time zone Mars"),
    ("TZ=Mars/Olympus list team.ics", "Mars/Olympus"),
    ("list team.ics --person ann", "no event names \"ann\""),
    ("list team.ics --person mailto:", "no event names \"\""),
    ("list team.ics --month 2027-13", "--month"),
    ("list team.ics --from 2027-02-01", "--from and --to go together"),
    ("list team.ics --from 2027-02-02 --to 2027-02-01", "--from is after --to"),
    ("list team.ics --month 2027-02 --from 2027-02-01 --to 2027-02-01", "give either"),
  )
  with_tool(() => {
    ran = run_command(arguments)
    expect ran.exit_code == 2 and ran.stdout == "" and ran.stderr.contains(message)
  })
}

test "a reader that goes away ends the tool with 141" with scenarios {
  with_tool(() => {
    process = start_command("list team.ics")
    process.close_output()
    expect process.wait_for_exit(1m) == 141
  })
}

test "an event that loses to another with its UID is reported" with scenarios {
  stdout = """
    {february_heading}

    Wed 2027-02-10
      09:00-10:00  Audit

    1 event.
    {one_unread}
    """
  with_tool(() => {
    expect run_command(list_february, drill_and_audit())
      == CommandResult { exit_code: 1, stdout, stderr: drill_left_out }
  })
}

test "an older version goes quietly if it has the same title or start, or was canceled"
    with scenarios {
  input = ics([
    "{meeting("1", "Audit", "0203T0900")} | SEQUENCE:0",
    "{meeting("1", "Audit", "0210T0900")} | SEQUENCE:1",
    "UID:2 | SEQUENCE:0 | SUMMARY:Lunch | DTSTART:20270211T110000Z | DURATION:PT1H",
    "{meeting("2", "Team lunch", "0211T1200")} | SEQUENCE:1",
    "{meeting("3", "Party", "0205T1800", "PT2H")} | SEQUENCE:0 | STATUS:CANCELLED",
    "{meeting("3", "Dinner", "0212T1900", "PT2H")} | SEQUENCE:1",
  ])
  stdout = """
    {february_heading}

    Wed 2027-02-10
      09:00-10:00  Audit

    Thu 2027-02-11
      12:00-13:00  Team lunch

    Fri 2027-02-12
      19:00-21:00  Dinner

    3 events.

    """
  with_tool(() => {
    expect run_command(list_february, input) == CommandResult { stdout }
  })
}

test "a guest's badly written name doesn't drop a series" with scenarios {
  guests =
    `ATTENDEE;CN=Doe; John:mailto:john@example.com | ORGANIZER;CN="Ann:mailto:ann@example.com`
  input = ics(["{standup("0201T0900")} | {guests} | EXDATE{at("0208T0900")}"])
  stdout = """
    {february_heading}

    Mon 2027-02-01
      09:00-09:30  Standup

    Mon 2027-02-15
      09:00-09:30  Standup

    2 events.

    """
  with_tool(() => {
    expect run_command(list_february, input) == CommandResult { stdout }
  })
}

test "an unreadable event is explained as unknown, unless another is asked for" with scenarios {
  input = ics([
    "{standup("0201T0900")} | EXDATE;TZID:20270208T090000",
    meeting("r", "Review", "0208T1500"),
  ])
  unknown = "Standup (line 8)\n  Unknown: it couldn't be read.\n"
  (option, sections) = each(
    ("", "Review (line 10)\n  On the agenda: 15:00-16:00.\n\n{unknown}"),
    (" --event standup", copy unknown),
    (" --event retro", "No event matches \"retro\".\n"),
  )
  stdout = "Mon 2027-02-08 (Europe/Berlin)\n\n{sections}\n{one_unread}"
  stderr = "agenda: -:8: left out \"Standup\": expected NAME:VALUE\n"
  with_tool(() => {
    expect run_command("{explain_on("2027-02-08")}{option}", input)
      == CommandResult { exit_code: 1, stdout, stderr }
  })
}

test "an event that lost to another with its UID is explained as unknown" with scenarios {
  stdout = "Wed 2027-02-03 (Europe/Berlin)\n\n"
    + "Fire drill (line 2)\n  Unknown: it couldn't be read.\n\n{one_unread}"
  with_tool(() => {
    expect run_command("{explain_on("2027-02-03")} --event fire", drill_and_audit())
      == CommandResult { exit_code: 1, stdout, stderr: drill_left_out }
  })
}

test "an edit whose occurrence is gone says that it may be outdated" with scenarios {
  input = ics([
    "{standup("0201T1000")} | EXDATE{at("0215T1000")}",
    standup_edit("0201T1000", to: "0202T1000"),
    standup_edit("0208T0900", to: "0209T1400"),
    standup_edit("0215T1000", to: "0216T1000"),
    standup_edit("0222T1000", to: "0222T1000"),
    "{meeting("g", "Guest talk", "0209T1400")} | RECURRENCE-ID{at("0209T1300")}",
  ])
  listed = """
    {february_heading}

    Tue 2027-02-02
      10:00-10:30  Standup (moved from Mon 2027-02-01 10:00)

    Mon 2027-02-08
      10:00-10:30  Standup

    Tue 2027-02-09
    ! 14:00-14:30  Standup (moved from Mon 2027-02-08 09:00; may be outdated)
                     clashes with Guest talk
    ! 14:00-15:00  Guest talk (moved from Tue 2027-02-09 13:00)
                     clashes with Standup

    Tue 2027-02-16
      10:00-10:30  Standup (moved from Mon 2027-02-15 10:00; may be outdated)

    Mon 2027-02-22
      10:00-10:30  Standup (edited; may be outdated)

    6 events, of which 2 clash (!).

    """
  explained = """
    Mon 2027-02-22 (Europe/Berlin)

    Standup (line 2)
      On the agenda: 10:00-10:30 (edited; may be outdated).

    """
  with_tool(() => {
    expect run_command(list_february, input) == CommandResult { stdout: listed }
    expect run_command("{explain_on("2027-02-22")} --event standup", input)
      == CommandResult { stdout: explained }
  })
}

test "a clash needs somebody in both, and says who" with scenarios {
  input = ics([
    "{meeting("a", "Planning", "0301T0900")} | ORGANIZER:{bob} | ATTENDEE:{ann} | ATTENDEE:{cy}"
      + " | LOCATION:Online",
    "{meeting("b", "Interview", "0301T0900", "PT45M")} | ORGANIZER:mailto:dee@example.com"
      + " | ATTENDEE;CUTYPE=ROOM:mailto:room1@example.com | LOCATION:Online",
    "{meeting("c", "Review", "0301T0930")} | ORGANIZER:MAILTO:Bob@Example.com"
      + " | ATTENDEE;CN=\"Lee, Ann\";PARTSTAT=TENTATIVE:{ann}"
      + " | ATTENDEE;CUTYPE=ROOM:mailto:room1@example.com",
    meeting("d", "All hands", "0301T1015", "PT30M"),
    "{meeting("e", "Support", "0301T0900", "PT30M")} | ATTENDEE:mailto:eli@example.com"
      + " | LOCATION:Online | BEGIN:VALARM | ACTION:EMAIL | TRIGGER:-PT5M | ATTENDEE:{ann}"
      + " | END:VALARM",
  ])
  stdout = """
    {march_heading}

    Mon 2027-03-01
      09:00-09:30  Support @ Online
    ! 09:00-09:45  Interview @ Online
                     clashes with Review [room1@example.com]
    ! 09:00-10:00  Planning @ Online
                     clashes with Review [ann@example.com +1]
    ! 09:30-10:30  Review
                     clashes with Interview [room1@example.com], Planning [ann@example.com +1], All hands
    ! 10:15-10:45  All hands
                     clashes with Review

    5 events, of which 4 clash (!).

    """
  with_tool(() => {
    expect run_command(list_march, input) == CommandResult { stdout }
  })
}

test "those who declined, or are only in a losing version, make no clash" with scenarios {
  input = ics([
    "{meeting("a", "Budget", "0302T0900")} | ORGANIZER:{ann} | ATTENDEE;PARTSTAT=DECLINED:{ann}"
      + " | ATTENDEE:{bob}",
    "{meeting("b", "Dentist", "0302T0930")} | ORGANIZER:{ann}",
    "{meeting("c", "Retro", "0303T0900")} | ATTENDEE;PARTSTAT=DECLINED:{ann}"
      + " | ATTENDEE;PARTSTAT=declined:{bob}",
    meeting("d", "Fire drill", "0303T0930"),
    "{meeting("e", "Audit", "0304T0900")} | SEQUENCE:0 | ATTENDEE:{bob}",
    "{meeting("e", "Audit", "0304T0900")} | SEQUENCE:1 | ATTENDEE;PARTSTAT=DECLINED:{cy}",
    "{meeting("e", "Audit", "0304T0900")} | SEQUENCE:1 | ATTENDEE:{cy}"
      + " | ATTENDEE;PARTSTAT=DECLINED;CN=Doe; John:mailto:john@example.com",
    "{meeting("f", "Demo", "0304T0930")} | ATTENDEE:{bob} | ATTENDEE:{cy}"
      + " | ATTENDEE:mailto:john@example.com | ATTENDEE;x",
  ])
  stdout = """
    {march_heading}

    Tue 2027-03-02
      09:00-10:00  Budget
      09:30-10:30  Dentist

    Wed 2027-03-03
      09:00-10:00  Retro
      09:30-10:30  Fire drill

    Thu 2027-03-04
    ! 09:00-10:00  Audit
                     clashes with Demo [cy@example.com +1]
    ! 09:30-10:30  Demo
                     clashes with Audit [cy@example.com +1]

    6 events, of which 2 clash (!).

    """
  with_tool(() => {
    expect run_command(list_march, input) == CommandResult { stdout }
  })
}

test "only real clashes are named and counted" with scenarios {
  input = ics([
    "{meeting("w", "Workshop", "0305T0900", "PT8H")} | ATTENDEE:{ann} | ATTENDEE:{bob}",
    "{meeting("0", "Support", "0305T0900", "PT30M")} | ATTENDEE:{cy}",
    "{meeting("1", "Call", "0305T1000", "PT30M")} | RRULE:FREQ=DAILY;BYHOUR=10,11,12,13;COUNT=4"
      + " | ATTENDEE:{bob} | ATTENDEE:{ann}",
  ])
  stdout = """
    {march_heading}

    Fri 2027-03-05
      09:00-09:30  Support
    ! 09:00-17:00  Workshop
                     clashes with Call [ann@example.com +1], Call [ann@example.com +1], Call [ann@example.com +1] and 1 more
    ! 10:00-10:30  Call
                     clashes with Workshop [ann@example.com +1]
    ! 11:00-11:30  Call
                     clashes with Workshop [ann@example.com +1]
    ! 12:00-12:30  Call
                     clashes with Workshop [ann@example.com +1]
    ! 13:00-13:30  Call
                     clashes with Workshop [ann@example.com +1]

    6 events, of which 5 clash (!).

    """
  with_tool(() => {
    expect run_command(list_march, input) == CommandResult { stdout }
  })
}

test "outside the period too, a clash needs somebody in both" with scenarios {
  stdout = """
    Wed 2027-03-31 (Europe/Berlin)

    Night deploy (line 2)
      On the agenda: 23:00-02:00 (ends Thu 2027-04-01). It clashes with Migration [bob@example.com].

    """
  with_tool(() => {
    expect run_command(explain_on("2027-03-31"), night_work()) == CommandResult { stdout }
  })
}

fn anns_month() -> Text {
  ics([
    "{standup("0301T0900", count: 4)} | ORGANIZER:{bob} | ATTENDEE:{ann}",
    "{standup_edit("0308T0900", to: "0308T0900")} | ORGANIZER:{bob}"
      + " | ATTENDEE;PARTSTAT=DECLINED:{ann}",
    standup_edit("0315T0900", to: "0316T0900"),
    "{standup_edit("0322T0900", to: "0322T0900")} | ORGANIZER:{bob} | ATTENDEE:{cy}",
    "UID:l | SUMMARY:Leave | DTSTART;VALUE=DATE:20270301 | DTEND;VALUE=DATE:20270309"
      + " | TRANSP:OPAQUE | ORGANIZER:{bob}",
    meeting("h", "All hands", "0308T0915"),
    "{meeting("r", "Review", "0316T0915")} | ORGANIZER:{ann} | ATTENDEE:{cy}",
  ])
}

test "a person's agenda has what they attend, and their own clashes" with scenarios {
  stdout = """
    {march_heading}, for ann@example.com

    Mon 2027-03-01
      09:00-09:30  Standup

    Mon 2027-03-08
      09:15-10:15  All hands

    Tue 2027-03-16
    ! 09:00-09:30  Standup (moved from Mon 2027-03-15 09:00)
                     clashes with Review
    ! 09:15-10:15  Review
                     clashes with Standup

    4 events, of which 2 clash (!).

    """
  with_tool(() => {
    expect run_command("{list_march} --person Ann@Example.com", anns_month())
      == CommandResult { stdout }
  })
}

test "a person may be named only in an entry that's left out" with scenarios {
  input = ics([
    "{meeting("p", "Patrol", "0301T0900", "PT10M")} | RRULE:FREQ=HOURLY"
      + " | ATTENDEE:mailto:dee@example.com",
    meeting("h", "All hands", "0308T0915"),
    "{meeting("r", "Review", "0308T0900")} | ORGANIZER:{ann}",
  ])
  stdout = """
    {march_heading}, for dee@example.com

    Mon 2027-03-08
      09:15-10:15  All hands

    1 event.
    {one_unread}
    """
  stderr = "agenda: -:7: left out \"Patrol\": RRULE: FREQ=HOURLY is invalid or not supported\n"
  with_tool(() => {
    expect run_command("{list_march} --person mailto:dee@example.com", input)
      == CommandResult { exit_code: 1, stdout, stderr }
  })
}

test "a person may be named only in a canceled, replaced or declined event" with scenarios {
  event = "UID:a | DTSTART:20270301T090000"
  input = each(
    ics(["{event} | STATUS:CANCELLED | ATTENDEE:ann"]),
    ics(["{event} | ATTENDEE;x:mailto:ann", "{event} | SEQUENCE:1 | ATTENDEE:bob"]),
    ics(["{event} | ATTENDEE;PARTSTAT=DECLINED:ann"]),
  )
  stdout = "{march_heading}, for ann\n\n0 events.\n"
  with_tool(() => {
    expect run_command("{list_march} --person ann", input) == CommandResult { stdout }
  })
}

test "a mistyped address doesn't look like a free month" with scenarios {
  stderr = "agenda: -: no event names \"anne@example.com\"\n"
  command = each(
    list_march,
    "list - --event deploy",
    "list - --event typo",
    "explain - 2027-03-31",
    "explain - 2027-02-31",
  )
  with_tool(() => {
    expect run_command("{command} --person anne@example.com", night_work())
      == CommandResult { exit_code: 2, stderr }
  })
}

test "a person's explanation says what they declined, or aren't invited to" with scenarios {
  stdout = """
    Mon 2027-03-08 (Europe/Berlin), for ann@example.com

    Standup (line 2)
      Missing: ann@example.com declined Mon 2027-03-08 09:00.

    Leave (line 30)
      Missing: ann@example.com isn't invited to Mon 2027-03-01.

    All hands (line 38)
      On the agenda: 09:15-10:15.

    """
  with_tool(() => {
    expect run_command("{explain_on("2027-03-08")} --person ann@example.com", anns_month())
      == CommandResult { stdout }
  })
}

// A calendar with these events, and a standup that's never asked for.
fn with_standup(events: [Str]) -> Text {
  weekdays = "{meeting("s", "Standup", "0301T0900")} | RRULE:FREQ=WEEKLY;BYDAY=MO,TU,WE,TH,FR"
  ics([weekdays[..]] + events)
}

test "a series is chosen whole, by part of its title in any case" with scenarios {
  input = with_standup([
    "{meeting("p", "Sprint planning", "0222T1400")} | RRULE:FREQ=WEEKLY;COUNT=5"
      + " | EXDATE{at("0308T1400")} | LOCATION:Room 2",
    "{meeting("p", "Kickoff", "0303T1100")} | RECURRENCE-ID{at("0222T1400")}",
  ])
  stdout = """
    {march_heading}, matching "PLAN"

    Mon 2027-03-01
      14:00-15:00  Sprint planning @ Room 2

    Wed 2027-03-03
      11:00-12:00  Kickoff (moved from Mon 2027-02-22 14:00)

    Mon 2027-03-15
      14:00-15:00  Sprint planning @ Room 2

    Mon 2027-03-22
      14:00-15:00  Sprint planning @ Room 2

    4 events.

    """
  with_tool(() => {
    expect run_command("{list_march} --event PLAN", input) == CommandResult { stdout }
  })
}

test "a series is chosen by its whole UID, and not by part of it" with scenarios {
  input = with_standup([
    "{meeting("inv-1", "Invoices", "0131T1600")} | RRULE:FREQ=MONTHLY",
    meeting("inv-12", "Payroll", "0325T1600"),
  ])
  stdout = """
    Agenda for 2027-02-01 to 2027-04-30 (Europe/Berlin), matching "inv-1"

    Wed 2027-03-31
      16:00-17:00  Invoices

    1 event.

    """
  command = "list - --from 2027-02-01 --to 2027-04-30 --event inv-1 --zone Europe/Berlin"
  with_tool(() => {
    expect run_command(command, input) == CommandResult { stdout }
  })
}

test "a series is chosen by the title of an edit, even outside the period" with scenarios {
  input = with_standup([
    "{meeting("d", "Demo", "0226T1500")} | RRULE:FREQ=MONTHLY;BYDAY=-1FR",
    "{meeting("d", "Demo and retro", "0430T1500")} | RECURRENCE-ID{at("0430T1500")}",
  ])
  stdout =
    "{march_heading}, matching \"retro\"\n\nFri 2027-03-26\n  15:00-16:00  Demo\n\n1 event.\n"
  with_tool(() => {
    expect run_command("{list_march} --event retro", input) == CommandResult { stdout }
  })
}

fn reviews_and_lunch(lunch_start: Str) -> Text {
  with_standup([
    "{meeting("a", "Design review", "0310T1300")} | ATTENDEE:{ann}",
    "{meeting("b", "Code review", "0310T1330")} | ATTENDEE:{ann} | ATTENDEE:{bob}",
    meeting("c", "Lunch", lunch_start),
  ])
}

test "chosen events clash with each other" with scenarios {
  stdout = """
    {march_heading}, matching "review"

    Wed 2027-03-10
    ! 13:00-14:00  Design review
                     clashes with Code review [ann@example.com]
    ! 13:30-14:30  Code review
                     clashes with Design review [ann@example.com]

    2 events, of which 2 clash (!).

    """
  with_tool(() => {
    expect run_command("{list_march} --event review", reviews_and_lunch("0310T1200"))
      == CommandResult { stdout }
  })
}

test "a chosen event clashes with others, which are named but not listed or counted"
    with scenarios {
  input = reviews_and_lunch("0310T1230")
  stdout = """
    {march_heading}, matching "lunch"

    Wed 2027-03-10
    ! 12:30-13:30  Lunch
                     clashes with Design review

    1 event, of which 1 clashes (!).

    """
  with_tool(() => {
    expect run_command("{list_march} --event lunch", input) == CommandResult { stdout }
    expect run_command("{explain_on("2027-03-10")} --event lunch", input).stdout
      .ends_with("12:30-13:30. It clashes with Design review.\n")
  })
}

test "with --event and --person, an occurrence has to be chosen and attended" with scenarios {
  designs: List<Text> = [
    "{meeting("a", "Design review", "0302T1300")} | RRULE:FREQ=WEEKLY;COUNT=2 | ATTENDEE:{ann}"
      + " | ATTENDEE:{bob}",
    "{meeting("a", "Design review", "0309T1300")} | RECURRENCE-ID{at("0309T1300")}"
      + " | ATTENDEE;PARTSTAT=DECLINED:{ann} | ATTENDEE:{bob}",
  ]
  code = "{meeting("b", "Code review", "0304T1300")} | ATTENDEE:{bob}"
  lunch = "{meeting("c", "Lunch", "0305T1200")} | ATTENDEE:{ann}"
  (input, body) = each(
    (
      with_standup([designs[0], designs[1], code, lunch]),
      "Tue 2027-03-02\n  13:00-14:00  Design review\n\n1 event.\n",
    ),
    (with_standup([code, lunch]), "0 events.\n"),
  )
  stdout = "{march_heading}, matching \"review\", for ann@example.com\n\n{body}"
  with_tool(() => {
    expect run_command("{list_march} --event review --person ann@example.com", input)
      == CommandResult { stdout }
  })
}

test "a chosen event may have nothing to list" with scenarios {
  rest = each("RRULE:FREQ=WEEKLY;COUNT=4", "RRULE:FREQ=WEEKLY | STATUS:CANCELLED")
  input = with_standup(["{meeting("t", "Training", "0201T1400")} | {rest}"])
  stdout = "{march_heading}, matching \"training\"\n\n0 events.\n"
  with_tool(() => {
    expect run_command("{list_march} --event training", input) == CommandResult { stdout }
  })
}

test "a mistyped title doesn't look like a free month, and isn't an error" with scenarios {
  input = with_standup(["{meeting("t", "Training", "0201T1400")} | RRULE:FREQ=WEEKLY"])
  stdout = "{march_heading}, matching \"trianing\"\n\nNo event matches \"trianing\".\n"
  with_tool(() => {
    expect run_command("{list_march} --event trianing", input) == CommandResult { stdout }
  })
}

test "what's left out is reported whatever is chosen, and isn't said not to match" with scenarios {
  (words, body) = each(
    ("audit", "Wed 2027-02-10\n  09:00-10:00  Audit\n\n1 event.\n"),
    ("fire", "0 events.\n"),
    ("retro", "No event matches \"retro\".\n"),
  )
  stdout = "{february_heading}, matching \"{words}\"\n\n{body}{one_unread}"
  with_tool(() => {
    expect run_command("{list_february} --event {words}", drill_and_audit())
      == CommandResult { exit_code: 1, stdout, stderr: drill_left_out }
  })
}

// Gives the machine a zone file with this name, which has the rules of the zone `like`.
fn install_zone(name: Str, like: Str) {
  write_file("/usr/share/zoneinfo/{name}", tzdata.tzif(like) else panic("it's in the database"))
}

test "a meeting keeps its hour in the machine's zone, even if the machine's rules are old"
    with scenarios {
  input = ics([
    "UID:s | SUMMARY:Standup | DTSTART;TZID=America/Vancouver:20270301T090000 | DURATION:PT1H"
      + " | RRULE:FREQ=WEEKLY;COUNT=3",
  ])
  with_tool(() => {
    install_zone("America/Vancouver", like: "America/Los_Angeles")  // They agreed until 2026.
    stdout = run_command("TZ=America/Vancouver list - --month 2027-03", input).stdout
    expect stdout.contains("(America/Vancouver)\n") and stdout.count("09:00-10:00  Standup") == 3
  })
}

test "a heading with a built-in zone means the same answer, whatever the machine's rules for it" (
  seed: u64,
) with scenarios {
  var rng = random.new(seed)
  names = tzdata.names()
  (name, like) = (one_of(edit rng, names), one_of(edit rng, names))
  setting = one_of(edit rng, ["", ":", "/usr/share/zoneinfo/"].map(prefix => "TZ={prefix}{name}"))
  with_tool(() => {
    install_zone(name, like)
    for command in [
      "list team.ics",
      "list team.ics --month 2027-02",
      "explain team.ics 2027-02-01",
    ] {
      ran = run_command("{setting} {command}")
      expect ran.stdout.contains(" ({name})\n") and ran == run_command("{command} --zone {name}")
    }
  })
}

test "a zone of the machine's that isn't built in has the machine's rules" with scenarios {
  (setting, heading) = each(("Office/Tokyo", "(Office/Tokyo)"), ("JST-9", "(local time)"))
  with_tool(() => {
    install_zone("Office/Tokyo", like: "Asia/Tokyo")
    tokyo = run_command("list team.ics --month 2027-02 --zone Asia/Tokyo").stdout
    expect run_command("TZ={setting} list team.ics --month 2027-02")
      == CommandResult { stdout: tokyo.replace("(Asia/Tokyo)", heading) }
  })
}

test "a colon in a guest's parameters hides neither their meeting nor their clash" with scenarios {
  input = ics([
    "{meeting("a", "Budget", "0201T0900")} | ATTENDEE;CN=Sales: Ann:{ann}",
    "{meeting("b", "Review", "0201T0900")} | ATTENDEE:{ann}",
    "{meeting("c", "Hiring", "0202T0900")}"
      + " | ORGANIZER;SENT-BY=mailto:desk@example.com:MAILTO:Ann@example.com",
    "{meeting("d", "Lunch", "0203T1200")} | ATTENDEE;PARTSTAT=DECLINED;CN=Sales: Ann:{ann}",
    "{meeting("e", "Demo", "0204T0900")} | ATTENDEE;CN=\"Sales: Ann\";PARTSTAT=DECLINED:{ann}",
    "{meeting("f", "Audit", "0205T0900")} | ATTENDEE;SENT-BY=\"{ann}\":urn:uuid:17 | UID:f",
  ]).replace("BEGIN:VCALENDAR", "BEGIN:VCALENDAR\nUID:team-calendar")
  full = """
    {february_heading}

    Mon 2027-02-01
    ! 09:00-10:00  Budget
                     clashes with Review [ann@example.com]
    ! 09:00-10:00  Review
                     clashes with Budget [ann@example.com]

    Tue 2027-02-02
      09:00-10:00  Hiring

    Wed 2027-02-03
      12:00-13:00  Lunch

    Thu 2027-02-04
      09:00-10:00  Demo

    Fri 2027-02-05
      09:00-10:00  Audit

    6 events, of which 2 clash (!).

    """
  anns = """
    {february_heading}, for ann@example.com

    Mon 2027-02-01
    ! 09:00-10:00  Budget
                     clashes with Review
    ! 09:00-10:00  Review
                     clashes with Budget

    Tue 2027-02-02
      09:00-10:00  Hiring

    Wed 2027-02-03
      12:00-13:00  Lunch

    4 events, of which 2 clash (!).

    """
  (option, stdout) = each(("", full), (" --person ann@example.com", anns))
  with_tool(() => {
    expect run_command("{list_february}{option}", input) == CommandResult { stdout }
  })
}

const both_invited = "DTSTAMP:20270104T090000Z | ORGANIZER:{ann} | ATTENDEE:{bob} | ATTENDEE:{cy}"

fn bob_says(answer: Str) -> Text {
  "DTSTAMP:20270105T090000Z | ORGANIZER:{ann} | ATTENDEE;PARTSTAT={answer}:{bob}"
}

test "one guest's reply doesn't take the meeting from the others" with scenarios {
  input = sent_as("REQUEST", ["{meeting("a", "Budget", "0201T0900")} | {both_invited}"])
    + sent_as("REPLY", ["{meeting("a", "Accepted: Budget", "0201T0900")} | {bob_says("ACCEPTED")}"])
  stdout =
    "{february_heading}, for cy@example.com\n\nMon 2027-02-01\n  09:00-10:00  Budget\n\n1 event.\n"
  with_tool(() => {
    expect run_command("{list_february} --person cy@example.com", input) == CommandResult { stdout }
  })
}

test "a reply is only read if the file has nothing else of its event" with scenarios {
  second = "RECURRENCE-ID{at("0208T0900")}"
  input = sent_as("reply", ["UID:s | SEQUENCE:1 | {bob_says("ACCEPTED")}"])
    + ics(["{meeting("s", "Standup", "0201T0900")} | RRULE:FREQ=WEEKLY;COUNT=2 | {both_invited}"])
    + sent_as("REPLY", [
      "{meeting("s", "Declined: Standup", "0208T0900")} | {second} | {bob_says("DECLINED")}",
    ])
    + sent_as("REPLY", [
      "{meeting("t", "Accepted: Training", "0210T1400")} | {bob_says("ACCEPTED")}",
    ])
  stdout = """
    {february_heading}, for bob@example.com

    Mon 2027-02-01
      09:00-10:00  Standup

    Mon 2027-02-08
      09:00-10:00  Standup

    Wed 2027-02-10
      14:00-15:00  Accepted: Training

    3 events.

    """
  with_tool(() => {
    expect run_command("{list_february} --person bob@example.com", input)
      == CommandResult { stdout }
  })
}

test "with no main entry, each edit is explained under its own title" with scenarios {
  input = ics([
    interview("Alice", planned: "0201T0900", start: "0201T0900"),
    interview("Di", planned: "0208T1600", start: "0209T1600"),
    interview("Bob", planned: "0208T0900", start: "0208T0900"),
    interview("Cy", planned: "0208T1400", start: "0208T1400"),
  ])
  stdout = """
    Mon 2027-02-08 (Europe/Berlin)

    Interview Bob (line 16)
      On the agenda: 09:00-10:00 (edited).

    Interview Cy (line 23)
      On the agenda: 14:00-15:00 (edited).

    Interview Di (line 9)
      Missing: it was moved to Tue 2027-02-09 16:00.

    """
  option = each("", " --event alice")
  with_tool(() => {
    expect run_command("{explain_on("2027-02-08")}{option}", input) == CommandResult { stdout }
  })
}

test "a series is explained under the line of its winning main entry" with scenarios {
  input = ics([
    meeting("1", "Fire drill", "0201T1100"),
    "{meeting("1", "Audit", "0202T1100")} | SEQUENCE:1",
    "{standup_edit("0209T1400", to: "0209T1500")} | DURATION:PT1H",
    "{meeting("s", "Standup", "0202T1400")} | RRULE:FREQ=WEEKLY",
  ])
  stdout = """
    Tue 2027-02-02 (Europe/Berlin)

    Audit (line 8)
      On the agenda: 11:00-12:00.

    Standup (line 21)
      On the agenda: 14:00-15:00.

    Fire drill (line 2)
      Unknown: it couldn't be read.

    {one_unread}
    """
  with_tool(() => {
    expect run_command(explain_on("2027-02-02"), input)
      == CommandResult { exit_code: 1, stdout, stderr: drill_left_out }
  })
}

test "a cancellation that has lost its BEGIN or its END has the file refused" with scenarios {
  weekly = "{meeting("s", "Standup", "0201T0900")} | RRULE:FREQ=WEEKLY"
  canceled = "UID:s | RECURRENCE-ID{at("0208T0900")} | STATUS:CANCELLED"
  (input, problem) = each(
    (ics(["{weekly} | {canceled}"]), "8: UID: another event begins with no BEGIN:VEVENT"),
    (
      ics([weekly]).replace("END:VCALENDAR", "{canceled.replace(" | ", "\n")}\nEND:VCALENDAR"),
      "10: RECURRENCE-ID: it isn't in a VEVENT",
    ),
  )
  with_tool(() => {
    expect run_command(list_february, input)
      == CommandResult { exit_code: 2, stderr: "agenda: -:{problem}\n" }
  })
}
