// Reads iCalendar's syntax (RFC 5545, 3.1): folded lines, properties and nested components. It
// gives no meaning to any of them.

// Something in the file that can't be used, and the line on which it begins.
pub data Problem { line: Int, message: Text }

// Names are in upper case, for parameters too. The value still has its escapes.
pub data Property { line: Int, name: Text, parameters: List<(Text, Text)>, value: Text }

pub data Component {
  line: Int,
  name: Text,
  properties: List<Property> = [],
  children: List<Component> = [],
  damaged_lines: List<DamagedLine> = [],
}

// A line that isn't a property. It may spoil its component, but not the whole file. It has a name,
// in upper case, if it only goes wrong after that and a semicolon.
pub data DamagedLine { line: Int, name: Text?, text: Text }

// A calendar holds time zones, which hold their observances. Nothing deeper matters to an agenda.
const deepest_kept = 3
const byte_order_mark: [u8; 3] = [0xEF, 0xBB, 0xBF]
const name_bytes = ascii_set_where(c => c is 'A'..='Z' | 'a'..='z' | '0'..='9' | '-' | '_' | '.')

pub fn Property.parameter(self, name: Str) -> Str? {
  for (key, value) in @parameters {
    if key == name { return value }
  }

  none
}

// Splits a list of dates or times at its commas.
pub fn Property.values(self) -> List<Str> { @value.split(',').filter(text => not text.is_blank()) }

pub fn Property.problem(self, message: Str) -> Problem {
  Problem { line: @line, message: "{@name}: {message}" }
}

// Returns the value without its escapes, and with a space for each line break.
pub fn Property.one_line_text(self) -> Text {
  var text = "", is_escaped = false
  for c in @value.chars {
    if c == '\\' and not is_escaped {
      is_escaped = true
      continue
    }

    text.push_char(if c == '\t' or (is_escaped and c is 'n' | 'N') { ' ' } else { c })
    is_escaped = false
  }

  text.trim()
}

// Finds a property that may be given only once. It fails if there are two that disagree.
pub fn Component.single(self, name: Str) -> Property? {
  var found: Property? = none
  for property in @properties {
    if property.name != name { continue }
    if found is some(earlier)
        and (earlier.value != property.value or earlier.parameters != property.parameters) {
      fail property.problem("it's given twice")
    }

    found = property
  }

  found
}

pub fn Component.required(self, name: Str) -> Property {
  @single(name) else fail Problem { line: @line, message: "{@name} has no {name}" }
}

pub fn Component.all(self, name: Str) -> List<Property> {
  @properties.filter(property => property.name == name)
}

// Returns the text of the first property with this name, or none if it's missing or blank.
pub fn Component.text_of(self, name: Str) -> Text? {
  text = (try @properties.first_where(property => property.name == name)).one_line_text()
  if text.is_empty() { none } else { text }
}

// Fails for the first damaged line, apart from those with a name that isn't needed.
pub fn Component.check_undamaged(self, is_needed: fn(Str) -> Bool) {
  for damaged in @damaged_lines {
    if damaged.name is some(name) and not is_needed(name) { continue }
    fail Problem { line: damaged.line, message: "expected NAME:VALUE" }
  }
}

// Reads a byte that isn't UTF-8 as Latin-1. With one stand-in for all of them, two UIDs or two
// zones' names could become the same.
fn decode(bytes: [u8]) -> Text {
  if bytes.utf8() is some(valid) { return valid }

  var text = "", at = 0
  while at < bytes.size {
    (c, size) = bytes.decode_char(at) else (Char(bytes[at]), 1)
    text.push_char(c)
    at += size
  }

  text
}

// Joins folded lines, and passes each on with its number. This works on bytes, because a fold may
// fall in the middle of a character.
fn each_unfolded_line<E>(input: [u8], handle: fn(Int, Str) fails E) {
  var pending = List<u8>(), began_at = 1, number = 0
  for raw in input.split('\n') {
    number += 1
    line = raw.strip_suffix("\r") else raw
    if line.is_empty() { continue }
    if line[0] is ' ' | '\t' {
      pending.extend(line[1..])
      continue
    }

    if not pending.trim().is_empty() { handle(began_at, decode(pending)) }
    pending.clear()
    pending.extend(line.strip_prefix(byte_order_mark) else line)
    began_at = number
  }

  if not pending.trim().is_empty() { handle(began_at, decode(pending)) }
}

// Returns the position of the first colon or semicolon that's outside quotes.
fn find_separator(text: Str) -> Int? {
  var is_quoted = false
  for at, byte in text.bytes {
    if byte == '"' { is_quoted = not is_quoted }
    if not is_quoted and byte is ':' | ';' { return at }
  }

  none
}

fn parse_name(text: Str) -> Text? {
  if text.is_empty() or text.skip(0, name_bytes) < text.size { none } else { text.upper_ascii() }
}

fn parse_property(line: Int, text: Str) -> Property? {
  var at = try find_separator(text)
  name = try parse_name(text[..at])

  var parameters = List<(Text, Text)>()
  while text[at] == ';' {
    rest = text[at + 1..]
    size = try find_separator(rest)
    (key, value) = rest[..size].cut('=')
    parameters.push((key.upper_ascii(), (try value).replace("\"", "")))
    at += size + 1
  }

  Property { line, name, parameters, value: text[at + 1..].trim() }
}

fn begins_calendar(property: Property) -> Bool {
  property.name == "BEGIN" and property.value.equals_no_case_ascii("VCALENDAR")
}

// Returns each VCALENDAR in the input. It fails unless every BEGIN has its END, since a file that
// was cut short may have lost the exceptions to the events that are left.
pub fn parse(input: [u8]) -> List<Component> {
  claim never panics

  var calendars = List<Component>(), open = List<Component>()
  each_unfolded_line(input, (line, text) => {
    parsed = parse_property(line, text)
    if open.is_empty() and not (parsed is some(first) and begins_calendar(first)) {
      fail Problem { line, message: "expected BEGIN:VCALENDAR" }
    }

    property = parsed else {
      name = if text.cut(';') is (before, some(_)) { parse_name(before) } else { none }
      open[open.size - 1].damaged_lines.push(DamagedLine { line, name, text })
      return
    }

    match property.name {
      "BEGIN" => open.push(Component { line, name: property.value.upper_ascii() })
      "END" => close(edit open, edit calendars, property)
      else => open[open.size - 1].properties.push(property)
    }
  })

  if open.last() is some(unclosed) {
    fail Problem { line: unclosed.line, message: "the file ends inside this {unclosed.name}" }
  }

  if calendars.is_empty() {
    fail Problem { line: 1, message: "expected BEGIN:VCALENDAR" }
  }

  calendars
}

// Moves the innermost open component into its parent, or into `calendars` if it has none.
fn close(edit open: List<Component>, edit calendars: List<Component>, end: Property) {
  closed = open.pop() else panic("an END is only read inside a component")
  if end.value.upper_ascii() != closed.name {
    fail Problem { line: end.line, message: "expected END:{closed.name}" }
  }

  if closed.name == "VEVENT" and open.size != 1 {
    fail Problem { line: closed.line, message: "this VEVENT is inside another component" }
  }

  if open.is_empty() {
    calendars.push(closed)
  } else if open.size < deepest_kept {
    open[open.size - 1].children.push(closed)
  }
}
