// Decides among the versions of one entry: the latest wins, and those that tie are merged.
import ./entries { Entry, Readers }
import ./events { is_canceled, is_edit, untitled }
import ./ical { Component, Problem }
import ./people { People, mentions }
import ./series { Version }
import ./times { Stamp }

// Every name that's read in a VEVENT, by any module. A malformed line with any other loses no
// event, so a property that comes into use has to be added. ORGANIZER and ATTENDEE aren't here,
// since `mentions` makes what it can of those.
const used_names: [Str; 18] = [
  "BEGIN", "END", "UID", "RECURRENCE-ID", "SEQUENCE", "LAST-MODIFIED", "DTSTAMP", "SUMMARY",
  "LOCATION", "STATUS", "TRANSP", "DTSTART", "DTEND", "DURATION", "RRULE", "RDATE", "EXDATE",
  "EXRULE",
]

// Picks out those of a series' entries that aren't edits.
pub fn master_versions(entries: [Entry]) -> List<read Entry> {
  var versions = List<read Entry>()
  for entry in entries {
    if not is_edit(entry.event) { versions.push(entry) }
  }

  versions
}

// Returns the versions of one entry that aren't known to have been replaced by a later one. It
// fails if a malformed line spoils any of them.
pub fn latest(take versions: List<read Entry>) -> List<read Entry> {
  for version in versions { version.event.check_undamaged(name => used_names.has(name)) }
  if versions.size == 1 { return versions }  // That's the usual case, and needs no ranks.

  top_sequence = highest(versions, sequence) else return versions
  versions.retain(version => sequence(version.event) == top_sequence)
  last_modified = highest(versions, modified_at) else return versions
  versions.retain(version => modified_at(version.event) == last_modified)
  versions
}

// Returns none if any version's rank can't be read, since that one may be the latest.
fn highest(versions: [read Entry], rank: fn(Component) -> Int?) -> Int? {
  ranks = versions.filter_map(version => rank(version.event))
  if ranks.size < versions.size { none } else { ranks.max() }
}

fn sequence(event: Component) -> Int? { (event.text_of("SEQUENCE") else "0").to_int() }

// A stamp that's missing counts as the oldest. One may be written as 2027-01-31T09:00:00Z.
fn modified_at(event: Component) -> Int? {
  text = event.text_of("LAST-MODIFIED") else event.text_of("DTSTAMP") else return Int.min_value()
  wall = (try Stamp.parse(text.replace("-", "").replace(":", ""))).wall()
  wall.date.at(wall.time).seconds()
}

// Reads the versions that tie for latest as one, and fails if they disagree. `read_one` is given
// all the people that they name between them, or none if they name nobody.
pub fn read_tied<T: Version + Owned>(
  tied: [read Entry],
  read_one: fn(Entry, People?) -> T fails Problem,
) -> T {
  people = People.of(tied.flat_map(entry => mentions(entry.event)))
  var merged = read_one(tied[0], people)
  for entry in tied[1..] {
    merged = merged.merged_with(read_one(entry, people)) else fail disagreement(tied[0], entry)
  }

  merged
}

fn disagreement(first: Entry, other: Entry) -> Problem {
  Problem {
    line: other.event.line,
    message: "this version differs from the one on line {first.event.line}, and it isn't clear which is later",
  }
}

// Finds the losing versions of a master that look like other events, and returns their titles by
// their lines. Some generators reuse a UID, and the file can't tell that from a revision.
pub fn displaced_titles(entries: [Entry], edit readers: Readers) -> Map<Int, Text> {
  var displaced = Map<Int, Text>()
  versions = master_versions(entries)
  if versions.size < 2 { return displaced }

  winners = latest(versions) catch _ { return displaced }  // The whole series is reported.

  // Each winner has one of these titles, so only a loser can get past them.
  titles = Set.of(winners.map(entry => title_of(entry.event)))
  starts = Set.of(winners.filter_map(entry => first_start(entry, edit readers)))
  for entry in versions {
    title = title_of(entry.event)
    if is_canceled(entry.event) or titles.has(title) { continue }
    if first_start(entry, edit readers) is some(start) and starts.has(start) { continue }
    displaced[entry.event.line] = title
  }

  displaced
}

fn title_of(event: Component) -> Text { event.text_of("SUMMARY") else untitled }

// Returns none if it can't be read.
fn first_start(entry: Entry, edit readers: Readers) -> Moment? {
  readers.of(entry).read_start(entry.event).moment() catch _ { none }
}
