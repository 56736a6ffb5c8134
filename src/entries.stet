// A file's entries. An *entry* is one VEVENT: the master of a series, or an edit to one of its
// occurrences. A file may have several versions of each.
import zone { Zone }
import ./events { EventReader }
import ./ical { Component }
import ./zones { Zones }

// Only `Readers` makes these, and knows which of its readers each one needs.
pub type Entry { pub readonly event: Component, reader: Int }

// A file may join many VCALENDARs, and each entry has to be read with the time zones of its own.
pub type Readers { viewer: Frozen<Zone>, by_zones: Map<Text, EventReader> = Map() }

pub fn Readers.new(viewer: Frozen<Zone>) -> Readers { Readers { viewer } }

// Takes the entries out of a VCALENDAR, and keeps its zones.
pub fn Readers.take_entries(edit self, take calendar: Component) -> List<Entry> {
  // Joined invitations each repeat the same zones, which are slow to build, so they share a reader.
  key = zones.fingerprint_of_zones(calendar)
  reader = @by_zones.position(key) else @by_zones.position_or_insert(key, EventReader {
    zones: Zones.new(calendar),
    viewer: @viewer,
  })

  var entries = List<Entry>()
  for event in take calendar.children {
    if event.name == "VEVENT" { entries.push(Entry { event, reader }) }
  }

  entries
}

pub fn Readers.of(self, entry: Entry) -> edit EventReader { @by_zones.value_at(entry.reader) }

// Which series an entry belongs to. One with no UID is a series of its own.
pub type SeriesKey = uid(Text) | lone(line: Int)

pub fn SeriesKey.of(event: Component) -> SeriesKey {
  if event.text_of("UID") is some(uid) { :uid(uid) } else { :lone(event.line) }
}

pub fn SeriesKey.uid_or_empty(self) -> Str {
  match self {
    :uid(uid) => uid
    :lone(_) => ""
  }
}
