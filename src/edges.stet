// Notices entries that have lost their BEGIN:VEVENT or END:VEVENT.
import ./events { is_edit, says_canceled }
import ./ical { Component }

// Fails if an event is outside any VEVENT, or two have run together. What's lost may be an edit to
// any series, so it's the whole file that can't be trusted.
pub fn check_event_edges(calendar: Component) {
  for name in ["DTSTART", "RECURRENCE-ID"] {
    if calendar.all(name).first() is some(stray) { fail stray.problem("it isn't in a VEVENT") }
  }

  for event in calendar.children {
    if event.name != "VEVENT" { continue }
    uids = event.all("UID")
    [first, second, ..] = uids else continue

    // One event may just repeat its UID. But an edit or a cancellation needs no DTSTART of its own.
    if uids.any(uid => uid.one_line_text() != first.one_line_text())
        or event.all("DTSTART").size > 1
        or is_edit(event)
        or event.all("STATUS").any(status => says_canceled(status.one_line_text())) {
      fail second.problem("another event begins with no BEGIN:VEVENT")
    }
  }
}
