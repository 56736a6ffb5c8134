// What `explain` prints, and how its sections are headed.
import server/scenarios { CommandResult, run_command }
import ../samples { ics }
import ./meetings { drill_left_out, interview, meeting, standup_edit }
import ./tool { explain_on, one_unread, with_tool }

test "explain says why each series is missing from a date" with scenarios {
  stdout = """
    Mon 2027-02-08 (Europe/Berlin)

    Training (line 19)
      Missing: Mon 2027-02-08 09:00 is excluded from the series.

    Sprint demo (line 4)
      Missing: it only falls on the last Friday of the month.

    Send invoices (line 27)
      Missing: it only falls on the 31st day of the month. February 2027 has only 28 days, and a date that doesn't exist is skipped, not moved.

    """
  with_tool(() => {
    expect run_command("explain team.ics 2027-02-08 --zone Europe/Berlin")
      == CommandResult { stdout }
  })
}

test "both ends of a move are explained, and so is a count with an excluded date" with scenarios {
  (question, ending) = each(
    ("2027-01-29 --event demo", "Missing: it was moved to Mon 2027-02-01 09:30.\n"),
    ("2027-02-01 --event demo", "(moved from Fri 2027-01-29 15:00). It clashes with Training.\n"),
    ("2027-02-22 --event train", "2027-02-15 09:00. Excluded dates still use up the count.\n"),
  )
  with_tool(() => {
    expect run_command("explain team.ics {question} --zone Europe/Berlin").stdout.ends_with(ending)
  })
}

test "a date that doesn't exist can be asked about" with scenarios {
  stdout = "Nothing falls on 2027-04-31. April 2027 has only 30 days, "
    + "and a date that doesn't exist is skipped, not moved.\n"
  with_tool(() => {
    expect run_command("explain team.ics 2027-04-31") == CommandResult { stdout }
  })
}

test "with no main entry, each edit is explained under its own title" with scenarios {
  input = ics([
    interview("Alice", planned: "0201T0900", start: "0201T0900"),
    interview("Di", planned: "0208T1600", start: "0209T1600"),
    interview("Bob", planned: "0208T0900", start: "0208T0900"),
    interview("Cy", planned: "0208T1400", start: "0208T1400"),
  ])
  stdout = """
    Mon 2027-02-08 (Europe/Berlin)

    Interview Bob (line 16)
      On the agenda: 09:00-10:00 (edited).

    Interview Cy (line 23)
      On the agenda: 14:00-15:00 (edited).

    Interview Di (line 9)
      Missing: it was moved to Tue 2027-02-09 16:00.

    """
  option = each("", " --event alice")
  with_tool(() => {
    expect run_command("{explain_on("2027-02-08")}{option}", input) == CommandResult { stdout }
  })
}

test "a series is explained under the line of its winning main entry" with scenarios {
  input = ics([
    meeting("1", "Fire drill", "0201T1100"),
    "{meeting("1", "Audit", "0202T1100")} | SEQUENCE:1",
    "{standup_edit("0209T1400", to: "0209T1500")} | DURATION:PT1H",
    "{meeting("s", "Standup", "0202T1400")} | RRULE:FREQ=WEEKLY",
  ])
  stdout = """
    Tue 2027-02-02 (Europe/Berlin)

    Audit (line 8)
      On the agenda: 11:00-12:00.

    Standup (line 21)
      On the agenda: 14:00-15:00.

    Fire drill (line 2)
      Unknown: it couldn't be read.

    {one_unread}
    """
  with_tool(() => {
    expect run_command(explain_on("2027-02-02"), input)
      == CommandResult { exit_code: 1, stdout, stderr: drill_left_out }
  })
}
