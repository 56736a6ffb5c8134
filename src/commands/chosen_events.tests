// The option `--event`.
import server/scenarios { CommandResult, run_command }
import ../samples { ics }
import ./meetings { ann, at, bob, drill_and_audit, drill_left_out, meeting }
import ./tool {
  explain_on, february_heading, list_february, list_march, march_heading, one_unread, with_tool,
}

// A calendar with these events, and a standup that's never asked for.
fn with_standup(events: [Str]) -> Text {
  weekdays = "{meeting("s", "Standup", "0301T0900")} | RRULE:FREQ=WEEKLY;BYDAY=MO,TU,WE,TH,FR"
  ics([weekdays[..]] + events)
}

fn reviews_and_lunch(lunch_start: Str) -> Text {
  with_standup([
    "{meeting("a", "Design review", "0310T1300")} | ATTENDEE:{ann}",
    "{meeting("b", "Code review", "0310T1330")} | ATTENDEE:{ann} | ATTENDEE:{bob}",
    meeting("c", "Lunch", lunch_start),
  ])
}

test "a series is chosen whole, by part of its title in any case" with scenarios {
  input = with_standup([
    "{meeting("p", "Sprint planning", "0222T1400")} | RRULE:FREQ=WEEKLY;COUNT=5"
      + " | EXDATE{at("0308T1400")} | LOCATION:Room 2",
    "{meeting("p", "Kickoff", "0303T1100")} | RECURRENCE-ID{at("0222T1400")}",
  ])
  stdout = """
    {march_heading}, matching "PLAN"

    Mon 2027-03-01
      14:00-15:00  Sprint planning @ Room 2

    Wed 2027-03-03
      11:00-12:00  Kickoff (moved from Mon 2027-02-22 14:00)

    Mon 2027-03-15
      14:00-15:00  Sprint planning @ Room 2

    Mon 2027-03-22
      14:00-15:00  Sprint planning @ Room 2

    4 events.

    """
  with_tool(() => {
    expect run_command("{list_march} --event PLAN", input) == CommandResult { stdout }
  })
}

test "a series is chosen by its whole UID, and not by part of it" with scenarios {
  input = with_standup([
    "{meeting("inv-1", "Invoices", "0131T1600")} | RRULE:FREQ=MONTHLY",
    meeting("inv-12", "Payroll", "0325T1600"),
  ])
  stdout = """
    Agenda for 2027-02-01 to 2027-04-30 (Europe/Berlin), matching "inv-1"

    Wed 2027-03-31
      16:00-17:00  Invoices

    1 event.

    """
  command = "list - --from 2027-02-01 --to 2027-04-30 --event inv-1 --zone Europe/Berlin"
  with_tool(() => {
    expect run_command(command, input) == CommandResult { stdout }
  })
}

test "a series is chosen by the title of an edit, even outside the period" with scenarios {
  input = with_standup([
    "{meeting("d", "Demo", "0226T1500")} | RRULE:FREQ=MONTHLY;BYDAY=-1FR",
    "{meeting("d", "Demo and retro", "0430T1500")} | RECURRENCE-ID{at("0430T1500")}",
  ])
  stdout =
    "{march_heading}, matching \"retro\"\n\nFri 2027-03-26\n  15:00-16:00  Demo\n\n1 event.\n"
  with_tool(() => {
    expect run_command("{list_march} --event retro", input) == CommandResult { stdout }
  })
}

test "chosen events clash with each other" with scenarios {
  stdout = """
    {march_heading}, matching "review"

    Wed 2027-03-10
    ! 13:00-14:00  Design review
                     clashes with Code review [ann@example.com]
    ! 13:30-14:30  Code review
                     clashes with Design review [ann@example.com]

    2 events, of which 2 clash (!).

    """
  with_tool(() => {
    expect run_command("{list_march} --event review", reviews_and_lunch("0310T1200"))
      == CommandResult { stdout }
  })
}

test "a chosen event clashes with others, which are named but not listed or counted"
    with scenarios {
  input = reviews_and_lunch("0310T1230")
  stdout = """
    {march_heading}, matching "lunch"

    Wed 2027-03-10
    ! 12:30-13:30  Lunch
                     clashes with Design review

    1 event, of which 1 clashes (!).

    """
  with_tool(() => {
    expect run_command("{list_march} --event lunch", input) == CommandResult { stdout }
    expect run_command("{explain_on("2027-03-10")} --event lunch", input).stdout
      .ends_with("12:30-13:30. It clashes with Design review.\n")
  })
}

test "with --event and --person, an occurrence has to be chosen and attended" with scenarios {
  designs: List<Text> = [
    "{meeting("a", "Design review", "0302T1300")} | RRULE:FREQ=WEEKLY;COUNT=2 | ATTENDEE:{ann}"
      + " | ATTENDEE:{bob}",
    "{meeting("a", "Design review", "0309T1300")} | RECURRENCE-ID{at("0309T1300")}"
      + " | ATTENDEE;PARTSTAT=DECLINED:{ann} | ATTENDEE:{bob}",
  ]
  code = "{meeting("b", "Code review", "0304T1300")} | ATTENDEE:{bob}"
  lunch = "{meeting("c", "Lunch", "0305T1200")} | ATTENDEE:{ann}"
  (input, body) = each(
    (
      with_standup([designs[0], designs[1], code, lunch]),
      "Tue 2027-03-02\n  13:00-14:00  Design review\n\n1 event.\n",
    ),
    (with_standup([code, lunch]), "0 events.\n"),
  )
  stdout = "{march_heading}, matching \"review\", for ann@example.com\n\n{body}"
  with_tool(() => {
    expect run_command("{list_march} --event review --person ann@example.com", input)
      == CommandResult { stdout }
  })
}

test "a chosen event may have nothing to list" with scenarios {
  rest = each("RRULE:FREQ=WEEKLY;COUNT=4", "RRULE:FREQ=WEEKLY | STATUS:CANCELLED")
  input = with_standup(["{meeting("t", "Training", "0201T1400")} | {rest}"])
  stdout = "{march_heading}, matching \"training\"\n\n0 events.\n"
  with_tool(() => {
    expect run_command("{list_march} --event training", input) == CommandResult { stdout }
  })
}

test "a mistyped title doesn't look like a free month, and isn't an error" with scenarios {
  input = with_standup(["{meeting("t", "Training", "0201T1400")} | RRULE:FREQ=WEEKLY"])
  stdout = "{march_heading}, matching \"trianing\"\n\nNo event matches \"trianing\".\n"
  with_tool(() => {
    expect run_command("{list_march} --event trianing", input) == CommandResult { stdout }
  })
}

test "what's left out is reported whatever is chosen, and isn't said not to match" with scenarios {
  (words, body) = each(
    ("audit", "Wed 2027-02-10\n  09:00-10:00  Audit\n\n1 event.\n"),
    ("fire", "0 events.\n"),
    ("retro", "No event matches \"retro\".\n"),
  )
  stdout = "{february_heading}, matching \"{words}\"\n\n{body}{one_unread}"
  with_tool(() => {
    expect run_command("{list_february} --event {words}", drill_and_audit())
      == CommandResult { exit_code: 1, stdout, stderr: drill_left_out }
  })
}

test "a person's chosen event clashes with an edit of theirs, months outside the period"
    with scenarios {
  input = ics([
    "UID:a | SUMMARY:Parental leave | DTSTART;VALUE=DATE:20270215 | DTEND;VALUE=DATE:20271001"
      + " | TRANSP:OPAQUE | ATTENDEE:{ann}",
    "UID:b | SUMMARY:Leave | DTSTART;VALUE=DATE:20270308 | TRANSP:OPAQUE | ATTENDEE:{bob}",
    "{meeting("c", "Standup", "0104T0900")} | RRULE:FREQ=WEEKLY | ATTENDEE:{bob}"
      + " | ATTENDEE;PARTSTAT=DECLINED:{ann}",
    "{meeting("c", "Handover", "0927T0900")} | RECURRENCE-ID{at("0927T0900")} | ATTENDEE:{ann}"
      + " | ATTENDEE:{bob}",
    "{meeting("d", "Welcome back", "1001T0900")} | ATTENDEE:{ann}",
  ])
  stdout = """
    {march_heading}, matching "leave", for ann@example.com

    Mon 2027-02-15
    ! all day      Parental leave (through Thu 2027-09-30)
                     clashes with Handover

    1 event, of which 1 clashes (!).

    """
  with_tool(() => {
    expect run_command("{list_march} --event leave --person ann@example.com", input)
      == CommandResult { stdout }
  })
}
