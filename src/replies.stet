// A reply is one guest's partial copy of an event, so it's only read for want of any other entry.
import ./entries { SeriesKey }
import ./ical { Component }

// Removes each reply whose series has an entry that isn't one, in any of these VCALENDARs.
pub fn pass_over_replies(edit calendars: List<Component>) {
  if not calendars.any(holds_replies) { return }  // Most files have none, and needn't pay for this.

  invited = series_outside_replies(calendars)
  for edit calendar in calendars {
    if not holds_replies(calendar) { continue }
    calendar.children.retain(
      child => child.name != "VEVENT" or not invited.has(SeriesKey.of(child))
    )
  }
}

fn holds_replies(calendar: Component) -> Bool {
  calendar.all("METHOD").any(method => method.value.equals_no_case_ascii("REPLY"))
}

fn series_outside_replies(calendars: [Component]) -> Set<SeriesKey> {
  var keys = Set<SeriesKey>()
  for calendar in calendars {
    if holds_replies(calendar) { continue }
    for event in calendar.children {
      if event.name == "VEVENT" { keys.add(SeriesKey.of(event)) }
    }
  }

  keys
}
