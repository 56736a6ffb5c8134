// What `explain` prints, and how its sections are headed.
import server/scenarios { CommandResult, run_command }
import ../samples { ics }
import ./meetings { at, drill_left_out, interview, meeting, standup_edit }
import ./tool { explain_on, one_unread, with_tool }

test "explain says why each series is missing from a date" with scenarios {
  stdout = """
    Mon 2027-02-08 (Europe/Berlin)

    Training (line 19)
      Missing: Mon 2027-02-08 09:00 is excluded from the series.

    Sprint demo (line 4)
      Missing: it only falls on the last Friday of the month.

    Send invoices (line 27)
      Missing: it only falls on the 31st day of the month. February 2027 has only 28 days, and a date that doesn't exist is skipped, not moved.

    """
  with_tool(() => {
    expect run_command("explain team.ics 2027-02-08 --zone Europe/Berlin")
      == CommandResult { stdout }
  })
}

test "both ends of a move are explained, and so is a count with an excluded date" with scenarios {
  (question, ending) = each(
    ("2027-01-29 --event demo", "Missing: it was moved to Mon 2027-02-01 09:30.\n"),
    ("2027-02-01 --event demo", "(moved from Fri 2027-01-29 15:00). It clashes with Training.\n"),
    ("2027-02-22 --event train", "2027-02-15 09:00. Excluded dates still use up the count.\n"),
  )
  with_tool(() => {
    expect run_command("explain team.ics {question} --zone Europe/Berlin").stdout.ends_with(ending)
  })
}

test "a date that doesn't exist can be asked about" with scenarios {
  (date, month) =
    each(("2027-04-31", "April 2027 has only 30"), ("2027-02-31", "February 2027 has only 28"))
  stdout = "Nothing falls on {date}. {month} days, "
    + "and a date that doesn't exist is skipped, not moved.\n"
  with_tool(() => {
    expect run_command("explain team.ics {date}") == CommandResult { stdout }
  })
}

test "with no main entry, each edit is explained under its own title" with scenarios {
  input = ics([
    interview("Alice", planned: "0201T0900", start: "0201T0900"),
    interview("Di", planned: "0208T1600", start: "0209T1600"),
    interview("Bob", planned: "0208T0900", start: "0208T0900"),
    interview("Cy", planned: "0208T1400", start: "0208T1400"),
  ])
  stdout = """
    Mon 2027-02-08 (Europe/Berlin)

    Interview Bob (line 16)
      On the agenda: 09:00-10:00 (edited).

    Interview Cy (line 23)
      On the agenda: 14:00-15:00 (edited).

    Interview Di (line 9)
      Missing: it was moved to Tue 2027-02-09 16:00.

    """
  option = each("", " --event alice")
  with_tool(() => {
    expect run_command("{explain_on("2027-02-08")}{option}", input) == CommandResult { stdout }
  })
}

test "a series is explained under the line of its winning main entry" with scenarios {
  input = ics([
    meeting("1", "Fire drill", "0201T1100"),
    "{meeting("1", "Audit", "0202T1100")} | SEQUENCE:1",
    "{standup_edit("0209T1400", to: "0209T1500")} | DURATION:PT1H",
    "{meeting("s", "Standup", "0202T1400")} | RRULE:FREQ=WEEKLY",
  ])
  stdout = """
    Tue 2027-02-02 (Europe/Berlin)

    Audit (line 8)
      On the agenda: 11:00-12:00.

    Standup (line 21)
      On the agenda: 14:00-15:00.

    Fire drill (line 2)
      Unknown: it couldn't be read.

    {one_unread}
    """
  with_tool(() => {
    expect run_command(explain_on("2027-02-02"), input)
      == CommandResult { exit_code: 1, stdout, stderr: drill_left_out }
  })
}

test "what's on the date comes first, then what was taken off it, and then the rest"
    with scenarios {
  input = ics([
    "{meeting("a", "Planning", "0203T1000")} | RRULE:FREQ=WEEKLY;INTERVAL=2",
    "{meeting("b", "Payroll", "0129T0900")} | RRULE:FREQ=MONTHLY;BYDAY=MO,TU,WE,TH,FR;BYSETPOS=-1",
    "{meeting("c", "Invoices", "0131T1600")} | RRULE:FREQ=MONTHLY",
    "{meeting("d", "Training", "0120T1400")} | RRULE:FREQ=WEEKLY;COUNT=3 | EXDATE{at("0127T1400")}",
    "{meeting("e", "Onboarding", "0303T1100")} | RRULE:FREQ=WEEKLY",
    "{meeting("f", "Retro", "0203T1500")} | RRULE:FREQ=WEEKLY | EXDATE;VALUE=DATE:20270210",
    "{meeting("g", "Standup", "0201T0900")} | RRULE:FREQ=DAILY",
  ])
  stdout = """
    Wed 2027-02-10 (Europe/Berlin)

    Standup (line 46)
      On the agenda: 09:00-10:00.

    Retro (line 38)
      Missing: Wed 2027-02-10 15:00 is excluded from the series.

    Planning (line 2)
      Missing: it repeats every 2 weeks from Wed 2027-02-03, which skips this week.

    Payroll (line 9)
      Missing: the rule keeps only the last match in each month.

    Invoices (line 16)
      Missing: it only falls on the 31st day of the month. February 2027 has only 28 days, and a date that doesn't exist is skipped, not moved.

    Training (line 23)
      Missing: its count of 3 ran out on Wed 2027-02-03 14:00. Excluded dates still use up the count.

    Onboarding (line 31)
      Missing: the series doesn't begin until Wed 2027-03-03 11:00.

    """
  with_tool(() => {
    expect run_command(explain_on("2027-02-10"), input) == CommandResult { stdout }
  })
}

test "a chosen series with no main entry, and nothing on the date, has one section" with scenarios {
  input = ics([
    interview("Al", planned: "0201T0900", start: "0201T0900"),
    interview("Bob", planned: "0208T0900", start: "0208T0900"),
    "{interview("Alice", planned: "0201T0900", start: "0202T0900")} | SEQUENCE:1",
    "SUMMARY:Bob's birthday | DTSTART;VALUE=DATE:20270210",
    "SUMMARY:Lunch with Bob | DTSTART{at("0211T1200")}",
  ])
  stdout = """
    Wed 2027-02-10 (Europe/Berlin)

    Bob's birthday (line 24)
      On the agenda: all day.

    Interview Alice (line 16)
      Missing: the file has only single occurrences of it, on other dates.

    Lunch with Bob (line 28)
      Missing: it happens only once, on Thu 2027-02-11 12:00.

    """
  with_tool(() => {
    expect run_command("{explain_on("2027-02-10")} --event bob", input) == CommandResult { stdout }
  })
}
