// Puts one series together from all its entries.
import ./entries { Entry, Readers }
import ./events { StartsByDate, is_edit, named_date }
import ./series { Edit, Master, Series }
import ./versions { latest, master_versions, read_tied }

// Fails if any entry that matters can't be read.
pub fn read_series(uid: Str, entries: [Entry], edit readers: Readers) -> Series {
  master = read_master(entries, edit readers)
  Series.new(uid, master, read_edits(entries, master, edit readers))
}

fn read_master(entries: [Entry], edit readers: Readers) -> Master? {
  versions = master_versions(entries)
  if versions.is_empty() { return none }
  read_tied(latest(versions), (entry, people) => readers.of(entry).read_master(entry.event, people))
}

// Returns the edits by the starts that they replace, in the order that the file first has them.
fn read_edits(entries: [Entry], master: Master?, edit readers: Readers) -> Map<Moment, Edit> {
  by_date = StartsByDate.new(master, entries.filter_map(entry => named_date(entry.event)))

  // Only reading an edit shows which start it replaces, and so which others are versions of it.
  // All of it is read, since even a version that loses leaves the series out if it's unreadable.
  var by_original = Map<Moment, List<read Entry>>()
  for entry in entries {
    if not is_edit(entry.event) { continue }
    (original, _) = readers.of(entry).read_edit(entry.event, master, by_date)
    by_original.get_or_insert(original, []).push(entry)
  }

  // The winners are read again, because it's only now known whose people they pool.
  var edits = Map<Moment, Edit>()
  for original, versions in take by_original {
    edits[original] = read_tied(latest(versions), (entry, people) => {
      readers.of(entry).read_edit(entry.event, master, by_date, people).1
    })
  }

  edits
}
