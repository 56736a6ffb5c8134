import ./samples { ics, parameter_texts }

// Says which of "ann" and "bob" attend an event with these lines.
fn attending(lines: Str) -> Text {
  people = People.of(mentions(ical.parse(ics([lines]))[0].children[0])) else return "names nobody"
  ["ann", "bob"].filter(address => people.includes(address)).join(" ")
}

test "a line names its address, however that's written" {
  line = each(
    "ORGANIZER:mailto:ann",
    "attendee:MAILTO:Ann",
    "ATTENDEE:ann",
    "ATTENDEE: mailto: ann ",
    "ATTENDEE;CUTYPE=ROOM;PARTSTAT=TENTATIVE:mailto:ann",
    `ATTENDEE;DELEGATED-FROM="mailto:bob";CN="PARTSTAT=DECLINED":mailto:ann`,
    "ORGANIZER;PARTSTAT=DECLINED:mailto:ann",
  )
  expect attending(line) == "ann"
}

expect address_of("MailTo:Émile@Example.com") == "Émile@example.com"

test "somebody has declined if all their ATTENDEE lines say so, in any order" {
  declines = each("ATTENDEE;PARTSTAT=DECLINED:mailto:ann", `ATTENDEE;partstat="Declined":ANN`)
  (other, expected) = each(
    ("LOCATION:bob", ""),
    ("ORGANIZER:ann", ""),
    ("ORGANIZER;x:mailto:ann", ""),
    ("ATTENDEE;PARTSTAT=DECLINED:ann", ""),
    ("ATTENDEE:bob", "bob"),
    ("ATTENDEE:ann", "ann"),
    ("ATTENDEE;PARTSTAT=DECLINED;x:mailto:ann", "ann"),
  )
  expect attending(each("{declines} | {other}", "{other} | {declines}")) == expected
}

test "a malformed line names whoever follows its last mailto:" {
  line = each(
    "ATTENDEE;CN=Lee; Ann:mailto:ann",
    `organizer;CN="Ann:MAILTO:Ann `,
    `ATTENDEE;x;SENT-BY="mailto:bob":mailto:ann`,
  )
  expect attending(line) == "ann"
}

test "a line with no address names nobody, and nor does any other kind of line" {
  lines = each(
    "ATTENDEE:",
    "ORGANIZER;CN=Ann:mailto:",
    "ATTENDEE;x:ann",
    "ATTENDEE;x:mailto:ann mailto: ",
    "CONTACT:mailto:ann",
    "CONTACT;x:mailto:ann",
    "BEGIN:VALARM | ATTENDEE:mailto:ann | ATTENDEE;x:mailto:bob | END:VALARM",
  )
  expect attending(lines) == "names nobody"
}

test "however its parameters are written, a line names just the address that ends it" {
  name = each("ATTENDEE", "ORGANIZER")
  pieces: [Str] = ["CN=a", ";", ":", "\"", "MailTo:bob", "PARTSTAT=DECLINED"]
  for text in parameter_texts(pieces) {
    found = mentions(ical.parse(ics(["{name};{text}:mailto:ann"]))[0].children[0])
    expect found is [(address, _)] and address == "ann"
  }
}

test "a line declines only if it's clear where its parameters end" {
  (rest, expected) = each(
    (`;CN="Sales: Ann":mailto:ann`, ""),
    (`;SENT-BY="mailto:bob": MAILTO:ann`, ""),
    (";CN=Sales: Ann:mailto:ann", "ann"),
    (";SENT-BY=mailto:bob:MAILTO:ann", "ann"),
    (":mailto:bob,mailto:ann", "ann"),
    (":mailto:mailto:ann", "ann"),
    (";CN=Sales: Ann:mailto:", "names nobody"),
  )
  expect attending("ATTENDEE;PARTSTAT=DECLINED{rest}") == expected
}
