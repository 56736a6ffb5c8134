// How what can't be read is reported, and when the whole file is refused.
import server/scenarios { CommandResult, run_command }
import ../samples { ics }
import ./meetings { ann, at, bob, cy, drill_and_audit, drill_left_out, meeting, standup }
import ./tool { explain_on, february_heading, list_february, one_unread, with_tool }

test "an unreadable event is reported, and the rest are listed" with scenarios {
  input =
    ics(["SUMMARY:Ping | DTSTART:20270201T090000Z | RRULE:FREQ=HOURLY", "DTSTART:20270202T090005Z"])
  stdout = """
    Agenda for 2027-02-01 to 2027-02-28 (UTC)

    Tue 2027-02-02
      09:00:05     (no title)

    1 event.
    {one_unread}
    """
  stderr = "agenda: -:5: left out \"Ping\": RRULE: FREQ=HOURLY is invalid or not supported\n"
  with_tool(() => {
    expect run_command("list - --month 2027-02 --zone UTC", input)
      == CommandResult { exit_code: 1, stdout, stderr }
  })
}

test "an event that loses to another with its UID is reported" with scenarios {
  stdout = """
    {february_heading}

    Wed 2027-02-10
      09:00-10:00  Audit

    1 event.
    {one_unread}
    """
  with_tool(() => {
    expect run_command(list_february, drill_and_audit())
      == CommandResult { exit_code: 1, stdout, stderr: drill_left_out }
  })
}

test "an older version goes quietly if it has the same title or start, or was canceled"
    with scenarios {
  input = ics([
    "{meeting("1", "Audit", "0203T0900")} | SEQUENCE:0",
    "{meeting("1", "Audit", "0210T0900")} | SEQUENCE:1",
    "UID:2 | SEQUENCE:0 | SUMMARY:Lunch | DTSTART:20270211T110000Z | DURATION:PT1H",
    "{meeting("2", "Team lunch", "0211T1200")} | SEQUENCE:1",
    "{meeting("3", "Party", "0205T1800", "PT2H")} | SEQUENCE:0 | STATUS:CANCELLED",
    "{meeting("3", "Dinner", "0212T1900", "PT2H")} | SEQUENCE:1",
  ])
  stdout = """
    {february_heading}

    Wed 2027-02-10
      09:00-10:00  Audit

    Thu 2027-02-11
      12:00-13:00  Team lunch

    Fri 2027-02-12
      19:00-21:00  Dinner

    3 events.

    """
  with_tool(() => {
    expect run_command(list_february, input) == CommandResult { stdout }
  })
}

test "an unreadable event is explained as unknown, unless another is asked for" with scenarios {
  input = ics([
    "{standup("0201T0900")} | EXDATE;TZID:20270208T090000",
    meeting("r", "Review", "0208T1500"),
  ])
  unknown = "Standup (line 8)\n  Unknown: it couldn't be read.\n"
  (option, sections) = each(
    ("", "Review (line 10)\n  On the agenda: 15:00-16:00.\n\n{unknown}"),
    (" --event standup", copy unknown),
    (" --event retro", "No event matches \"retro\".\n"),
  )
  stdout = "Mon 2027-02-08 (Europe/Berlin)\n\n{sections}\n{one_unread}"
  stderr = "agenda: -:8: left out \"Standup\": expected NAME:VALUE\n"
  with_tool(() => {
    expect run_command("{explain_on("2027-02-08")}{option}", input)
      == CommandResult { exit_code: 1, stdout, stderr }
  })
}

test "an event that lost to another with its UID is explained as unknown" with scenarios {
  stdout = "Wed 2027-02-03 (Europe/Berlin)\n\n"
    + "Fire drill (line 2)\n  Unknown: it couldn't be read.\n\n{one_unread}"
  with_tool(() => {
    expect run_command("{explain_on("2027-02-03")} --event fire", drill_and_audit())
      == CommandResult { exit_code: 1, stdout, stderr: drill_left_out }
  })
}

test "a cancellation that has lost its BEGIN or its END has the file refused" with scenarios {
  weekly = "{meeting("s", "Standup", "0201T0900")} | RRULE:FREQ=WEEKLY"
  canceled = "UID:s | RECURRENCE-ID{at("0208T0900")} | STATUS:CANCELLED"
  (input, problem) = each(
    (ics(["{weekly} | {canceled}"]), "8: UID: another event begins with no BEGIN:VEVENT"),
    (
      ics([weekly]).replace("END:VCALENDAR", "{canceled.replace(" | ", "\n")}\nEND:VCALENDAR"),
      "10: RECURRENCE-ID: it isn't in a VEVENT",
    ),
  )
  with_tool(() => {
    expect run_command(list_february, input)
      == CommandResult { exit_code: 2, stderr: "agenda: -:{problem}\n" }
  })
}

test "versions that tie are merged, or have their series left out if they disagree" with scenarios {
  input = ics([
    "{meeting("a", "Review", "0201T0900")} | RRULE:FREQ=WEEKLY;COUNT=2 | TRANSP:TRANSPARENT"
      + " | ATTENDEE:{ann}",
    "{meeting("a", "Review", "0201T0900")} | RRULE:FREQ=WEEKLY;COUNT=2 | LOCATION:Room 4"
      + " | ATTENDEE:{bob}",
    "{meeting("a", "Review", "0209T0900")} | RECURRENCE-ID{at("0208T0900")} | TRANSP:TRANSPARENT",
    "{meeting("a", "Review", "0209T0900")} | RECURRENCE-ID{at("0208T0900")} | TRANSP:OPAQUE"
      + " | LOCATION:Room 2",
    "{meeting("b", "Budget", "0201T0930")} | ATTENDEE:{ann} | ATTENDEE:{bob} | ATTENDEE:{cy}",
    "{meeting("c", "Hiring", "0209T0930")} | ATTENDEE:{bob}",
    "{meeting("d", "Lunch", "0202T1200")} | RRULE:FREQ=WEEKLY;COUNT=2",
    "{meeting("d", "Lunch", "0210T1200")} | RECURRENCE-ID{at("0209T1200")}",
    "{meeting("d", "Lunch", "0211T1200")} | RECURRENCE-ID{at("0209T1200")}",
  ])
  stdout = """
    {february_heading}

    Mon 2027-02-01
    ! 09:00-10:00  Review @ Room 4
                     clashes with Budget [ann@example.com +1]
    ! 09:30-10:30  Budget
                     clashes with Review [ann@example.com +1]

    Tue 2027-02-09
    ! 09:00-10:00  Review @ Room 2 (moved from Mon 2027-02-08 09:00)
                     clashes with Hiring [bob@example.com]
    ! 09:30-10:30  Hiring
                     clashes with Review [bob@example.com]

    4 events, of which 4 clash (!).
    {one_unread}
    """
  stderr = "agenda: -:67: left out \"Lunch\": this version differs from the one on line 60, "
    + "and it isn't clear which is later\n"
  with_tool(() => {
    expect run_command(list_february, input) == CommandResult { exit_code: 1, stdout, stderr }
  })
}

test "a left-out series is chosen by its edit's title, and explained under its own" with scenarios {
  input = ics([
    "{meeting("s", "Standup", "0201T0900")} | RRULE:FREQ=WEEKLY",
    "{meeting("s", "Retro", "0208T1000")} | RECURRENCE-ID;RANGE=THISANDFUTURE{at("0208T0900")}",
    meeting("r", "Review", "0208T1500"),
  ])
  stdout = """
    Mon 2027-02-08 (Europe/Berlin)

    Standup (line 14)
      Unknown: it couldn't be read.

    {one_unread}
    """
  stderr =
    "agenda: -:14: left out \"Standup\": RECURRENCE-ID: RANGE=THISANDFUTURE isn't supported\n"
  with_tool(() => {
    expect run_command("{explain_on("2027-02-08")} --event retro", input)
      == CommandResult { exit_code: 1, stdout, stderr }
  })
}
