// The option `--person`.
import server/scenarios { CommandResult, run_command }
import ../samples { ics }
import ./meetings { ann, bob, cy, meeting, night_work, standup, standup_edit }
import ./tool { explain_on, list_march, march_heading, one_unread, with_tool }

fn anns_month() -> Text {
  ics([
    "{standup("0301T0900", count: 4)} | ORGANIZER:{bob} | ATTENDEE:{ann}",
    "{standup_edit("0308T0900", to: "0308T0900")} | ORGANIZER:{bob}"
      + " | ATTENDEE;PARTSTAT=DECLINED:{ann}",
    standup_edit("0315T0900", to: "0316T0900"),
    "{standup_edit("0322T0900", to: "0322T0900")} | ORGANIZER:{bob} | ATTENDEE:{cy}",
    "UID:l | SUMMARY:Leave | DTSTART;VALUE=DATE:20270301 | DTEND;VALUE=DATE:20270309"
      + " | TRANSP:OPAQUE | ORGANIZER:{bob}",
    meeting("h", "All hands", "0308T0915"),
    "{meeting("r", "Review", "0316T0915")} | ORGANIZER:{ann} | ATTENDEE:{cy}",
  ])
}

test "a person's agenda has what they attend, and their own clashes" with scenarios {
  stdout = """
    {march_heading}, for ann@example.com

    Mon 2027-03-01
      09:00-09:30  Standup

    Mon 2027-03-08
      09:15-10:15  All hands

    Tue 2027-03-16
    ! 09:00-09:30  Standup (moved from Mon 2027-03-15 09:00)
                     clashes with Review
    ! 09:15-10:15  Review
                     clashes with Standup

    4 events, of which 2 clash (!).

    """
  with_tool(() => {
    expect run_command("{list_march} --person Ann@Example.com", anns_month())
      == CommandResult { stdout }
  })
}

test "a person's explanation says what they declined, or aren't invited to" with scenarios {
  stdout = """
    Mon 2027-03-08 (Europe/Berlin), for ann@example.com

    Standup (line 2)
      Missing: ann@example.com declined Mon 2027-03-08 09:00.

    Leave (line 30)
      Missing: ann@example.com isn't invited to Mon 2027-03-01.

    All hands (line 38)
      On the agenda: 09:15-10:15.

    """
  with_tool(() => {
    expect run_command("{explain_on("2027-03-08")} --person ann@example.com", anns_month())
      == CommandResult { stdout }
  })
}

test "a person may be named only in an entry that's left out" with scenarios {
  input = ics([
    "{meeting("p", "Patrol", "0301T0900", "PT10M")} | RRULE:FREQ=HOURLY"
      + " | ATTENDEE:mailto:dee@example.com",
    meeting("h", "All hands", "0308T0915"),
    "{meeting("r", "Review", "0308T0900")} | ORGANIZER:{ann}",
  ])
  stdout = """
    {march_heading}, for dee@example.com

    Mon 2027-03-08
      09:15-10:15  All hands

    1 event.
    {one_unread}
    """
  stderr = "agenda: -:7: left out \"Patrol\": RRULE: FREQ=HOURLY is invalid or not supported\n"
  with_tool(() => {
    expect run_command("{list_march} --person mailto:dee@example.com", input)
      == CommandResult { exit_code: 1, stdout, stderr }
  })
}

test "a person may be named only in a canceled, replaced or declined event" with scenarios {
  event = "UID:a | DTSTART:20270301T090000"
  input = each(
    ics(["{event} | STATUS:CANCELLED | ATTENDEE:ann"]),
    ics(["{event} | ATTENDEE;x:mailto:ann", "{event} | SEQUENCE:1 | ATTENDEE:bob"]),
    ics(["{event} | ATTENDEE;PARTSTAT=DECLINED:ann"]),
  )
  stdout = "{march_heading}, for ann\n\n0 events.\n"
  with_tool(() => {
    expect run_command("{list_march} --person ann", input) == CommandResult { stdout }
  })
}

test "a mistyped address doesn't look like a free month" with scenarios {
  stderr = "agenda: -: no event names \"anne@example.com\"\n"
  command = each(
    list_march,
    "list - --event deploy",
    "list - --event typo",
    "explain - 2027-03-31",
    "explain - 2027-02-31",
  )
  with_tool(() => {
    expect run_command("{command} --person anne@example.com", night_work())
      == CommandResult { exit_code: 2, stderr }
  })
}
