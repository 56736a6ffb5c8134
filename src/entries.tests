import ./sample_files { invitation, start_days }
import ./samples { parse_for_berlin }

test "joined files may give one name to different zones" {
  joined = invitation("+0100", "20270205")
    + invitation("+0900", "20270215")
    + invitation("+0100", "20270225")
  expect start_days(parse_for_berlin(joined)) == "0205 0214 0225"
}

test "a damaged copy of a zone loses only its own calendar's events, whichever comes first" {
  sound = invitation("+0100", "20270205")
  damaged = invitation("+0100", "20270215").replace("END:STANDARD", "oops\nEND:STANDARD")
  calendar = parse_for_berlin(each(sound + damaged, damaged + sound))
  expect start_days(calendar) == "0205" and calendar.unreadable.size == 1
}

test "two copies that are written alike, but in different zones, aren't silently merged" {
  joined = invitation("+0100", "20270205") + invitation("+0900", "20270205")
  calendar = parse_for_berlin(joined.replace("BEGIN:VEVENT", "BEGIN:VEVENT\nUID:a"))
  expect calendar.unreadable.size == 1
}
