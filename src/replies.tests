import ./sample_files { moved, start_days, weekly }
import ./samples { ics, parse_for_berlin, sent_as }

test "a reply gives way to any other entry of its own event, and to nothing else" {
  reply = sent_as("REPLY", [weekly])
  (other, starts, left_out) = each(
    (ics([moved]), "0209", 0),
    (ics(["UID:a"]), "", 1),
    (sent_as("REPLY", [moved]), "0201 0209", 0),
    (ics([moved]).replace("VEVENT", "VTODO"), "0201 0208", 0),
    (ics(["UID:A | DTSTART:20270301T090000Z"]), "0201 0208 0301", 0),
  )
  calendar = parse_for_berlin(each(reply + other, other + reply))
  expect start_days(calendar) == starts and calendar.unreadable.size == left_out
}

test "a reply with no UID answers nothing, and is read" {
  text = ics(["DTSTART:20270201T090000Z"]) + sent_as("REPLY", ["DTSTART:20270202T090000Z"])
  expect start_days(parse_for_berlin(text)) == "0201 0202"
}
