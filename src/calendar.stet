// Gathers a file's events into series, and keeps a list of those that can't be read.
import zone { Zone }
import ./assembly { read_series }
import ./edges { check_event_edges }
import ./entries { Entry, Readers, SeriesKey }
import ./events { untitled }
import ./ical { Problem }
import ./people { mentions }
import ./replies { pass_over_replies }
import ./series { Series }
import ./versions { displaced_titles }

pub data Calendar {
  viewer: Frozen<Zone>,  // The zone that the agenda is shown in.
  series: List<Series> = [],
  unreadable: List<Unreadable> = [],
  addresses: Set<Text> = Set(),  // All that any event names, except a reply that's passed over.
}

// A series that's left out, or an event that lost its UID to another. All of a series goes, since
// without one of its edits, the rest would show a meeting at a time that it has moved from.
pub data Unreadable { uid: Text, titles: Titles, problem: Problem }

// Those of all the entries that are left out together, in the file's order.
pub type Titles = List<Text> where it.size > 0

// The title that it's reported under.
pub fn Unreadable.title(self) -> Str { @titles[0] }

// Fails only if the file as a whole isn't iCalendar.
pub fn Calendar.parse(input: [u8], viewer: Frozen<Zone>) -> Calendar {
  var components = ical.parse(input)
  for component in components { check_event_edges(component) }
  pass_over_replies(edit components)

  var calendar = Calendar { viewer }, readers = Readers.new(viewer)
  var by_series = Map<SeriesKey, List<Entry>>()
  for component in take components {
    for entry in readers.take_entries(component) {
      for (address, _) in mentions(entry.event) { calendar.addresses.add(address) }
      by_series.get_or_insert(SeriesKey.of(entry.event), []).push(entry)
    }
  }

  for key, entries in by_series {
    calendar.add_series(key.uid_or_empty(), entries, edit readers)
  }

  calendar
}

// Adds the series that these entries make, and a report of each thing that's left out.
fn Calendar.add_series(edit self, uid: Str, entries: [Entry], edit readers: Readers) {
  displaced = displaced_titles(entries, edit readers)
  for line, title in displaced {
    problem = Problem { line, message: "it shares its UID with a later entry" }
    @unreadable.push(Unreadable { uid, titles: [title], problem })
  }

  series = read_series(uid, entries, edit readers) catch problem {
    own = entries.filter(entry => not displaced.has(entry.event.line))
    var titles = own.filter_map(entry => entry.event.text_of("SUMMARY"))
    if titles.is_empty() { titles.push(untitled) }
    @unreadable.push(Unreadable { uid, titles, problem })
    return
  }

  @series.push(series)
}
