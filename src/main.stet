// The command line. This is the only module that reads files, the clock or the machine's zone.
import cli
import io
import system
import time { Date, YearMonth }
import tzdata
import zone { Zone }
import ./agenda
import ./calendar { Calendar }
import ./choice { Selection }
import ./explain { AskedDate }
import ./people { address_of }

// Shows what an iCalendar file really holds.
type Command =
  | list(file: cli.FileOrDash, ListOptions)  // print the agenda, by default for next month
  // say why events are on a date, or not
  | explain(file: cli.FileOrDash, date: AskedDate, ExplainOptions)

data ListOptions {
  month: YearMonth?,  // list this month, as in 2027-02
  from: Date?,        // list from this date, as in 2027-02-08
  to: Date?,          // list up to and including this date
  event: Text?,       // list only events with this in their title, or with this UID
  person: Text?,      // list only what this person attends, as in ann@example.com
  zone_name: Text?,   // show times in this zone, as in Europe/Berlin, and not the machine's
}
  where (from is none) == (to is none), "--from and --to go together",
    month is none or from is none, "give either --month, or --from and --to",
    not (from is some(first) and to is some(last) and first > last), "--from is after --to"

data ExplainOptions {
  event: Text?,      // explain only events with this in their title, or with this UID
  person: Text?,     // explain this person's agenda, as in ann@example.com
  zone_name: Text?,  // show times in this zone, as in Europe/Berlin, and not the machine's
}

Command is cli.Cli

ExplainOptions is cli.Cli {
  event as "--event TEXT", person as "--person ADDRESS", zone_name as "--zone ZONE"
}

ListOptions is cli.Cli {
  month as "--month MONTH",
  from as "--from DATE",
  to as "--to DATE",
  event as "--event TEXT",
  person as "--person ADDRESS",
  zone_name as "--zone ZONE"
}

table Exit    | code: u8 {
  complete    | 0
  incomplete  | 1
  bad_input   | 2
  output_lost | 3
}

data Failure { exit: Exit = :bad_input, message: Text }

fn viewer_zone(name: Text?) -> Zone {
  if name is some(given) {
    return tzdata.load(given) else fail Failure { message: "unknown time zone {given}" }
  }

  local = zone.local(system.time_zone()) catch e { fail Failure { message: "{e}" } }
  known = system.time_zone_name() else return local

  // Events are read with the built-in rules, which the machine's may disagree with.
  tzdata.load(known) else local.named(known)
}

fn ListOptions.dates(self, today: Date) -> (Date, Date) {
  if @from is some(from) and @to is some(to) { return (from, to) }

  month = @month else today.year_month().plus_months(1) else panic("the year 10000 is far off")
  (month.first_day(), month.last_day())
}

fn read_calendar(file: cli.FileOrDash, viewer: Zone) -> Calendar {
  input = io.reader_or_stdin(file.path()).read_all() catch e { fail Failure { message: "{e}" } }
  Calendar.parse(input, Frozen.of(viewer)) catch problem {
    fail Failure { message: "{file.text()}:{problem.line}: {problem.message}" }
  }
}

// An address that's in no event is refused, since a typo would look like a free month.
fn known_person(given: Text?, file: cli.FileOrDash, calendar: Calendar) -> Text? {
  address = address_of(try given)
  if not calendar.addresses.has(address) {
    fail Failure { message: "{file.text()}: no event names \"{address}\"" }
  }

  address
}

fn complain(message: Str) { Log.line("agenda: {system.unquoted_line(message)}") }

// Prints the answer, and then what it leaves out.
fn print_answer(output: Str, file: cli.FileOrDash, calendar: Calendar) -> Exit {
  io.with_stdout(add => add(output)) catch e {
    fail Failure { exit: :output_lost, message: "the output is incomplete: {e.text()}" }
  }

  for entry in calendar.unreadable {
    complain(
      "{file.text()}:{entry.problem.line}: left out \"{entry.title()}\": {entry.problem.message}"
    )
  }

  if calendar.unreadable.is_empty() { :complete } else { :incomplete }
}

fn run(command: Command) -> Exit {
  match command {
    :list(file, options) => {
      viewer = viewer_zone(options.zone_name)
      (from, to) = options.dates(today: viewer.to_local(Clock.now()).date)
      calendar = read_calendar(file, viewer)
      person = known_person(options.person, file, calendar)
      selection = Selection { words: options.event, person }
      print_answer(agenda.render(calendar, from, to, selection), file, calendar)
    }
    :explain(file, date, options) => {
      calendar = read_calendar(file, viewer_zone(options.zone_name))
      person = known_person(options.person, file, calendar)
      selection = Selection { words: options.event, person }
      print_answer(explain.answer(calendar, date, selection), file, calendar)
    }
  }
}

fn main() -> u8 {
  command = cli.read<Command>("agenda") catch e { return cli.report(e) }
  exit = run(command) catch failure {
    complain(failure.message)
    failure.exit
  }

  exit.code
}
