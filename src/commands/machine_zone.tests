// The zone that's used without `--zone`.
import random
import tzdata
import server/scenarios { CommandResult, run_command, write_file }
import ../plain_rules { one_of }
import ../samples { ics }
import ./tool { with_tool }

// Gives the machine a zone file with this name, which has the rules of the zone `like`.
fn install_zone(name: Str, like: Str) {
  write_file("/usr/share/zoneinfo/{name}", tzdata.tzif(like) else panic("it's in the database"))
}

test "times are in the machine's zone unless one is given" with scenarios {
  with_tool(() => {
    stdout = run_command("TZ=ACST-9:30 list team.ics --month 2027-02").stdout
    expect stdout.contains("23:30-00:30  Sprint demo @ Room 4 (ends Sat 2027-02-27)")
    expect stdout.contains("Wed 2027-02-17\n  all day      Offsite (through Thu 2027-02-18)")
  })
}

test "a meeting keeps its hour in the machine's zone, even if the machine's rules are old"
    with scenarios {
  input = ics([
    "UID:s | SUMMARY:Standup | DTSTART;TZID=America/Vancouver:20270301T090000 | DURATION:PT1H"
      + " | RRULE:FREQ=WEEKLY;COUNT=3",
  ])
  with_tool(() => {
    install_zone("America/Vancouver", like: "America/Los_Angeles")  // They agreed until 2026.
    stdout = run_command("TZ=America/Vancouver list - --month 2027-03", input).stdout
    expect stdout.contains("(America/Vancouver)\n") and stdout.count("09:00-10:00  Standup") == 3
  })
}

test "a heading with a built-in zone means the same answer, whatever the machine's rules for it" (
  seed: u64,
) with scenarios {
  var rng = random.new(seed)
  names = tzdata.names()
  (name, like) = (one_of(edit rng, names), one_of(edit rng, names))
  setting = one_of(edit rng, ["", ":", "/usr/share/zoneinfo/"].map(prefix => "TZ={prefix}{name}"))
  with_tool(() => {
    install_zone(name, like)
    for command in [
      "list team.ics",
      "list team.ics --month 2027-02",
      "explain team.ics 2027-02-01",
    ] {
      ran = run_command("{setting} {command}")
      expect ran.stdout.contains(" ({name})\n") and ran == run_command("{command} --zone {name}")
    }
  })
}

test "a zone of the machine's that isn't built in has the machine's rules" with scenarios {
  (setting, heading) = each(("Office/Tokyo", "(Office/Tokyo)"), ("JST-9", "(local time)"))
  with_tool(() => {
    install_zone("Office/Tokyo", like: "Asia/Tokyo")
    tokyo = run_command("list team.ics --month 2027-02 --zone Asia/Tokyo").stdout
    expect run_command("TZ={setting} list team.ics --month 2027-02")
      == CommandResult { stdout: tokyo.replace("(Asia/Tokyo)", heading) }
  })
}
