fn component_of(body: [u8]) -> Component {
  parse(concat(["BEGIN:VCALENDAR\r\n", body, "\r\nEND:VCALENDAR\r\n"]))[0]
}

test "a quoted parameter may hold colons and semicolons" {
  start = component_of(`dtstart;tzid="(UTC+01:00) A; B";X=1:20270101T090000`).required("DTSTART")
  expect start.parameter("TZID") == "(UTC+01:00) A; B"
  expect start.parameter("VALUE") is none
  expect (start.line, start.value) == (2, "20270101T090000")
}

test "a line may be folded anywhere, even inside a character" {
  line = "SUMMARY:Café ☕ time".bytes
  at = each(1..line.size)
  folded = concat([line[..at], each("\r\n ", "\n\t"), line[at..]])
  expect component_of(folded).text_of("SUMMARY") == "Café ☕ time"
}

test "a byte that isn't UTF-8 is read as Latin-1" {
  expect component_of(concat(["SUMMARY:☕ Caf", [0xE9]])).text_of("SUMMARY") == "☕ Café"
}

test "text loses its escapes" {
  expect component_of(`SUMMARY:a\, b\; c\nd \\n`).text_of("SUMMARY") == `a, b; c d \n`
}

test "a line that isn't a property spoils only its own component" {
  calendar =
    component_of("BEGIN:VEVENT\n{each("oops", "see also: this", "A;B:c", ":")}\nEND:VEVENT")
  calendar.check_undamaged(_ => true)
  expect calendar.children[0].check_undamaged(_ => true) fails Problem { line: 3, .. }
}

test "a single property may be repeated, but not contradicted" {
  expect component_of("A:1\nA:1").required("A").value == "1"
  expect component_of("A:1\nA:2").single("A") fails Problem { line: 3, .. }
  expect component_of("A:1").required("B") fails Problem { line: 1, .. }
}

test "files may be joined, each with a byte order mark" {
  file = concat([byte_order_mark, "BEGIN:VCALENDAR\nEND:VCALENDAR\n\n"])
  expect parse(file + file).size == 2
}

test "a file with the wrong structure is refused" {
  expect parse(each("", "hello", "BEGIN:VEVENT\nEND:VEVENT")) fails Problem { line: 1, .. }
  expect parse("BEGIN:VCALENDAR\nBEGIN:VEVENT\nUID:a") fails Problem { line: 2, .. }
  expect component_of("BEGIN:VEVENT") fails Problem { line: 3, .. }
  expect component_of("BEGIN:A\nBEGIN:VEVENT\nEND:VEVENT\nEND:A") fails Problem { line: 3, .. }
}

test "a first line that's indented is refused" {
  indent = each("  ", "\t\t", "\r")
  expect parse("{indent}BEGIN:VCALENDAR\nEND:VCALENDAR") fails Problem { line: 1, .. }
}
