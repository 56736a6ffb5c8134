// Finds the time zone that each of a calendar's times is in.
import time
import tzdata
import zone { LocalTime, Offset, Zone }
import ./ical { Component, Problem, Property }
import ./pattern { Pattern }
import ./rule { Rule }
import ./schedule { Schedule }
import ./times { Length, Span, Stamp, instant }

// A date or a time from the file, with its zone. A date is at its midnight.
pub data ZonedTime { wall: LocalTime, home: Frozen<Zone>, is_date: Bool }

pub fn ZonedTime.moment(self) -> Moment { instant(@home.value, @wall) }

// The zones of one VCALENDAR. Each is built just once, when it's first used, even if that fails.
pub type Zones {
  definitions: Map<Text, Component>,
  built: Map<Text, Frozen<Zone>> = Map(),
  broken: Map<Text, Problem> = Map(),
  utc: Frozen<Zone>,
}

pub fn Zones.new(calendar: Component) -> Zones {
  var definitions = Map<Text, Component>()
  for child in calendar.children {
    if child.name == "VTIMEZONE" and child.text_of("TZID") is some(name) {
      definitions[name] = child
    }
  }

  Zones { definitions, utc: Frozen.of(Zone.new_utc()) }
}

// Returns the same text for two VCALENDARs only if they define the same zones, so that they can
// share one `Zones`.
pub fn fingerprint_of_zones(calendar: Component) -> Text {
  calendar.children
    .map(child => if child.name == "VTIMEZONE" { fingerprint(child) } else { "" })
    .join("")
}

// Spells out a VTIMEZONE with its STANDARDs and DAYLIGHTs, wherever in the file it stands.
fn fingerprint(component: Component) -> Text {
  // A malformed line isn't among the properties, but it can make a zone unreadable. Without this, a
  // damaged copy and a sound one would look alike, and both would be read as the first of them.
  is_sound = component.damaged_lines.is_empty()
  var text = "BEGIN:{component.name}:{is_sound}\n"
  for property in component.properties { text.add("{property.name}:{property.value}\n") }
  for child in component.children { text.add(fingerprint(child)) }
  text
}

// Reads `text`, which is one of the property's values. If it names no zone, it's in `floating`.
pub fn Zones.read_time(
  edit self,
  property: Property,
  text: Str,
  floating: Frozen<Zone>,
) -> ZonedTime {
  stamp = read_stamp(property, text)
  home = match (stamp, property.parameter("TZID")) {
    (:utc(_), _) => @utc
    (:local(_), some(name)) => @find(name) else fail property.problem("unknown time zone {name}")
    else => floating
  }

  ZonedTime { wall: stamp.wall(), home, is_date: stamp is :date(_) }
}

// For a name such as Europe/Berlin, the tz database is more complete than an export's own copy. But
// a bare name such as EST may mean something else there, so the file's definition comes first.
fn Zones.find(edit self, name: Str) -> Frozen<Zone>? {
  if @built.get(name) is some(known) { return known }
  if @broken.get(name) is some(problem) { fail problem }

  var found = tzdata.load(name)
  if (found is none or not name.contains("/")) and @definitions.get(name) is some(definition) {
    defined = build_zone(definition) catch problem {
      @broken[name] = problem
      fail problem
    }

    // This name is never printed. `clocks_agree` takes zones with one name to be the same, and
    // files may give one TZID to different zones, so only the whole definition can name one.
    found = defined.named(fingerprint(definition))
  }

  home = Frozen.of(try found)
  @built[name] = home
  home
}

fn read_stamp(property: Property, text: Str) -> Stamp {
  Stamp.parse(text) else fail property.problem("\"{text}\" isn't a date or a time")
}

pub fn read_rule(property: Property) -> Rule {
  Rule.parse(property.value) catch e { fail property.problem(e.message) }
}

// Reads an offset from UTC, such as -0500 or +053328.
fn parse_offset(text: Str) -> Offset? {
  digits = try (text.strip_prefix("+") else text.strip_prefix("-"))
  clock = try times.parse_clock(if digits.size == 4 { "{digits}00" } else { "{digits}" })
  seconds = clock.ms_since_midnight() / 1000
  Offset { seconds: if text.starts_with("-") { -seconds } else { seconds }, name: text }
}

fn read_offset(property: Property) -> Offset {
  parse_offset(property.value) else fail property.problem("expected an offset such as +0100")
}

// Lists when a STANDARD or DAYLIGHT part takes effect. Its times have the offset from before that.
fn read_onsets(observance: Component, before: Offset) -> List<Moment> {
  start = observance.required("DTSTART")
  first = read_stamp(start, start.value).wall()
  home = Frozen.of(Zone.from_changes(before, []))
  var schedule = Schedule { home, first }
  for property in observance.all("RRULE") {
    rule = read_rule(property)
    if rule.frequency != :yearly
        or rule.hours.size > 1
        or rule.minutes.size > 1
        or rule.seconds.size > 1 {
      fail property.problem("a time zone's rule has to be yearly, at one time of day")
    }

    schedule.patterns.push(Pattern.new(rule, first))
  }

  for property in observance.all("RDATE") {
    for text in property.values() {
      schedule.extras.push(Length {}.from(home.value, read_stamp(property, text).wall()))
    }
  }

  all_time = Span {
    start: Moment.from_ms(time.min_millis) - 24h,
    end: Moment.from_ms(time.max_millis),
  }

  schedule.spans(all_time).map(span => span.start)
}

data ClockChange { at: Moment, before: Offset, after: Offset }

fn build_zone(definition: Component) -> Zone {
  if definition.all("DTSTART").first() is some(stray) {
    fail stray.problem("it isn't in a STANDARD or DAYLIGHT")
  }

  var changes = List<ClockChange>()
  for observance in definition.children {
    observance.check_undamaged(_ => true)
    before = read_offset(observance.required("TZOFFSETFROM"))
    after = read_offset(observance.required("TZOFFSETTO"))
    for at in read_onsets(observance, before) { changes.push(ClockChange { at, before, after }) }
  }

  earliest = changes.min_by(change => change.at)
    else fail Problem { line: definition.line, message: "VTIMEZONE has no STANDARD or DAYLIGHT" }
  Zone.from_changes(earliest.before, changes.map(change => (change.at, change.after)))
}
