// Who attends a meeting, and so which meetings clash.
import server/scenarios { CommandResult, run_command }
import ../samples { ics }
import ./meetings { ann, at, bob, cy, meeting, night_work, standup }
import ./tool { explain_on, february_heading, list_february, list_march, march_heading, with_tool }

test "a clash needs somebody in both, and says who" with scenarios {
  input = ics([
    "{meeting("a", "Planning", "0301T0900")} | ORGANIZER:{bob} | ATTENDEE:{ann} | ATTENDEE:{cy}"
      + " | LOCATION:Online",
    "{meeting("b", "Interview", "0301T0900", "PT45M")} | ORGANIZER:mailto:dee@example.com"
      + " | ATTENDEE;CUTYPE=ROOM:mailto:room1@example.com | LOCATION:Online",
    "{meeting("c", "Review", "0301T0930")} | ORGANIZER:MAILTO:Bob@Example.com"
      + " | ATTENDEE;CN=\"Lee, Ann\";PARTSTAT=TENTATIVE:{ann}"
      + " | ATTENDEE;CUTYPE=ROOM:mailto:room1@example.com",
    meeting("d", "All hands", "0301T1015", "PT30M"),
    "{meeting("e", "Support", "0301T0900", "PT30M")} | ATTENDEE:mailto:eli@example.com"
      + " | LOCATION:Online | BEGIN:VALARM | ACTION:EMAIL | TRIGGER:-PT5M | ATTENDEE:{ann}"
      + " | END:VALARM",
  ])
  stdout = """
    {march_heading}

    Mon 2027-03-01
      09:00-09:30  Support @ Online
    ! 09:00-09:45  Interview @ Online
                     clashes with Review [room1@example.com]
    ! 09:00-10:00  Planning @ Online
                     clashes with Review [ann@example.com +1]
    ! 09:30-10:30  Review
                     clashes with Interview [room1@example.com], Planning [ann@example.com +1], All hands
    ! 10:15-10:45  All hands
                     clashes with Review

    5 events, of which 4 clash (!).

    """
  with_tool(() => {
    expect run_command(list_march, input) == CommandResult { stdout }
  })
}

test "those who declined, or are only in a losing version, make no clash" with scenarios {
  input = ics([
    "{meeting("a", "Budget", "0302T0900")} | ORGANIZER:{ann} | ATTENDEE;PARTSTAT=DECLINED:{ann}"
      + " | ATTENDEE:{bob}",
    "{meeting("b", "Dentist", "0302T0930")} | ORGANIZER:{ann}",
    "{meeting("c", "Retro", "0303T0900")} | ATTENDEE;PARTSTAT=DECLINED:{ann}"
      + " | ATTENDEE;PARTSTAT=declined:{bob}",
    meeting("d", "Fire drill", "0303T0930"),
    "{meeting("e", "Audit", "0304T0900")} | SEQUENCE:0 | ATTENDEE:{bob}",
    "{meeting("e", "Audit", "0304T0900")} | SEQUENCE:1 | ATTENDEE;PARTSTAT=DECLINED:{cy}",
    "{meeting("e", "Audit", "0304T0900")} | SEQUENCE:1 | ATTENDEE:{cy}"
      + " | ATTENDEE;PARTSTAT=DECLINED;CN=Doe; John:mailto:john@example.com",
    "{meeting("f", "Demo", "0304T0930")} | ATTENDEE:{bob} | ATTENDEE:{cy}"
      + " | ATTENDEE:mailto:john@example.com | ATTENDEE;x",
  ])
  stdout = """
    {march_heading}

    Tue 2027-03-02
      09:00-10:00  Budget
      09:30-10:30  Dentist

    Wed 2027-03-03
      09:00-10:00  Retro
      09:30-10:30  Fire drill

    Thu 2027-03-04
    ! 09:00-10:00  Audit
                     clashes with Demo [cy@example.com +1]
    ! 09:30-10:30  Demo
                     clashes with Audit [cy@example.com +1]

    6 events, of which 2 clash (!).

    """
  with_tool(() => {
    expect run_command(list_march, input) == CommandResult { stdout }
  })
}

test "only real clashes are named and counted" with scenarios {
  input = ics([
    "{meeting("w", "Workshop", "0305T0900", "PT8H")} | ATTENDEE:{ann} | ATTENDEE:{bob}",
    "{meeting("0", "Support", "0305T0900", "PT30M")} | ATTENDEE:{cy}",
    "{meeting("1", "Call", "0305T1000", "PT30M")} | RRULE:FREQ=DAILY;BYHOUR=10,11,12,13;COUNT=4"
      + " | ATTENDEE:{bob} | ATTENDEE:{ann}",
  ])
  stdout = """
    {march_heading}

    Fri 2027-03-05
      09:00-09:30  Support
    ! 09:00-17:00  Workshop
                     clashes with Call [ann@example.com +1], Call [ann@example.com +1], Call [ann@example.com +1] and 1 more
    ! 10:00-10:30  Call
                     clashes with Workshop [ann@example.com +1]
    ! 11:00-11:30  Call
                     clashes with Workshop [ann@example.com +1]
    ! 12:00-12:30  Call
                     clashes with Workshop [ann@example.com +1]
    ! 13:00-13:30  Call
                     clashes with Workshop [ann@example.com +1]

    6 events, of which 5 clash (!).

    """
  with_tool(() => {
    expect run_command(list_march, input) == CommandResult { stdout }
  })
}

test "outside the period too, a clash needs somebody in both" with scenarios {
  stdout = """
    Wed 2027-03-31 (Europe/Berlin)

    Night deploy (line 2)
      On the agenda: 23:00-02:00 (ends Thu 2027-04-01). It clashes with Migration [bob@example.com].

    """
  with_tool(() => {
    expect run_command(explain_on("2027-03-31"), night_work()) == CommandResult { stdout }
  })
}

test "a guest's badly written name doesn't drop a series" with scenarios {
  guests =
    `ATTENDEE;CN=Doe; John:mailto:john@example.com | ORGANIZER;CN="Ann:mailto:ann@example.com`
  input = ics(["{standup("0201T0900")} | {guests} | EXDATE{at("0208T0900")}"])
  stdout = """
    {february_heading}

    Mon 2027-02-01
      09:00-09:30  Standup

    Mon 2027-02-15
      09:00-09:30  Standup

    2 events.

    """
  with_tool(() => {
    expect run_command(list_february, input) == CommandResult { stdout }
  })
}

test "a colon in a guest's parameters hides neither their meeting nor their clash" with scenarios {
  input = ics([
    "{meeting("a", "Budget", "0201T0900")} | ATTENDEE;CN=Sales: Ann:{ann}",
    "{meeting("b", "Review", "0201T0900")} | ATTENDEE:{ann}",
    "{meeting("c", "Hiring", "0202T0900")}"
      + " | ORGANIZER;SENT-BY=mailto:desk@example.com:MAILTO:Ann@example.com",
    "{meeting("d", "Lunch", "0203T1200")} | ATTENDEE;PARTSTAT=DECLINED;CN=Sales: Ann:{ann}",
    "{meeting("e", "Demo", "0204T0900")} | ATTENDEE;CN=\"Sales: Ann\";PARTSTAT=DECLINED:{ann}",
    "{meeting("f", "Audit", "0205T0900")} | ATTENDEE;SENT-BY=\"{ann}\":urn:uuid:17 | UID:f",
  ]).replace("BEGIN:VCALENDAR", "BEGIN:VCALENDAR\nUID:team-calendar")
  full = """
    {february_heading}

    Mon 2027-02-01
    ! 09:00-10:00  Budget
                     clashes with Review [ann@example.com]
    ! 09:00-10:00  Review
                     clashes with Budget [ann@example.com]

    Tue 2027-02-02
      09:00-10:00  Hiring

    Wed 2027-02-03
      12:00-13:00  Lunch

    Thu 2027-02-04
      09:00-10:00  Demo

    Fri 2027-02-05
      09:00-10:00  Audit

    6 events, of which 2 clash (!).

    """
  anns = """
    {february_heading}, for ann@example.com

    Mon 2027-02-01
    ! 09:00-10:00  Budget
                     clashes with Review
    ! 09:00-10:00  Review
                     clashes with Budget

    Tue 2027-02-02
      09:00-10:00  Hiring

    Wed 2027-02-03
      12:00-13:00  Lunch

    4 events, of which 2 clash (!).

    """
  (option, stdout) = each(("", full), (" --person ann@example.com", anns))
  with_tool(() => {
    expect run_command("{list_february}{option}", input) == CommandResult { stdout }
  })
}
