// The command line, its exit codes and its terminal. What the commands answer is tested in
// commands/.
import server/scenarios { run_command, start_command }
import ./samples { date_of, ics }
import ./commands/tool { with_tool }

test "the period is next month unless it's given" {
  options = ListOptions {
    month: none,
    from: none,
    to: none,
    event: none,
    person: none,
    zone_name: none,
  }

  expect options.dates(date_of("20270131")) == (date_of("20270201"), date_of("20270228"))
  expect options.dates(date_of("20271201")) == (date_of("20280101"), date_of("20280131"))
}

test "bad input ends with 2, and prints no agenda" with scenarios {
  (arguments, message) = each(
    ("list missing.ics", "no such file or folder"),
    ("list -", "-:1: expected BEGIN:VCALENDAR"),
    ("explain team.ics 2027-02-32", "must be a date"),
    ("list team.ics --zone Mars", "unknown time zone Mars"),
    ("TZ=Mars/Olympus list team.ics", "Mars/Olympus"),
    ("list team.ics --person ann", "no event names \"ann\""),
    ("list team.ics --person mailto:", "no event names \"\""),
    ("list team.ics --month 2027-13", "--month"),
    ("list team.ics --from 2027-02-01", "--from and --to go together"),
    ("list team.ics --from 2027-02-02 --to 2027-02-01", "--from is after --to"),
    ("list team.ics --month 2027-02 --from 2027-02-01 --to 2027-02-01", "give either"),
  )
  with_tool(() => {
    ran = run_command(arguments)
    expect ran.exit_code == 2 and ran.stdout == "" and ran.stderr.contains(message)
  })
}

test "a calendar can't send control characters to the terminal" with scenarios {
  input = ics(["SUMMARY:a\u{1b}[31m | DTSTART:20270202", "SUMMARY:b\u{1b}[31m"])
  with_tool(() => {
    ran = run_command("list - --month 2027-02", input)
    for printed in [ran.stdout, ran.stderr] {
      expect printed.contains("[31m") and not printed.has(27)
    }
  })
}

test "a reader that goes away ends the tool with 141" with scenarios {
  with_tool(() => {
    process = start_command("list team.ics")
    process.close_output()
    expect process.wait_for_exit(1m) == 141
  })
}
