// Writes out plainly what the program should print for a drawn calendar.
import time { Date }
import tzdata
import ./calendar { Calendar }
import ./plain_calendars { Meeting, PlainCalendar, PlainZone }
import ./plain_people { addresses, attends }
import ./samples { ics }

// Has the program read the calendar's text, which is logged for a failing test to show.
pub fn parse(plain: PlainCalendar) -> Calendar {
  for entry in plain.entries { Console.print(entry) }
  viewer = tzdata.load(plain.viewer.name) else panic("it's in the database")
  Calendar.parse(ics(plain.entries.map(entry => entry[..])), Frozen.of(viewer))
}

pub fn hours_text(meeting: Meeting, viewer: PlainZone) -> Text {
  if meeting.is_all_day { return "all day" }
  start = viewer.clock_text(meeting.span.start)
  if meeting.span.start == meeting.span.end {
    start
  } else {
    "{start}-{viewer.clock_text(meeting.span.end)}"
  }
}

pub fn remarks(meeting: Meeting, viewer: PlainZone) -> Text {
  var notes = List<Text>()
  last = viewer.date_text(max(meeting.span.start, meeting.span.end - 1))
  if last != viewer.date_text(meeting.span.start) {
    notes.push(
      if meeting.is_all_day {
        "through {last}"
      } else {
        "ends {viewer.date_text(meeting.span.end)}"
      }
    )
  }

  if meeting.is_edit {
    is_moved = meeting.original != meeting.span.start
    notes.push(if is_moved { "moved from {meeting.original_text}" } else { "edited" })
  }

  if meeting.may_be_outdated { notes.push("may be outdated") }
  if notes.is_empty() { "" } else { " ({notes.join("; ")})" }
}

// `all` is every meeting in the calendar, so the answer can't depend on a period.
pub fn clash_text(meeting: Meeting, all: [Meeting], person: Text?) -> Text? {
  others = all.filter_map(it => {
    if not (meeting.is_busy and it.is_busy and it.span.overlaps(meeting.span)) or it == meeting {
      return none
    }

    if person is not none {
      return if meeting.is_for(person) and it.is_for(person) { "{it.title}" } else { none }
    }

    both = addresses.filter(who => attends(meeting.mentions, who) and attends(it.mentions, who))
    first = try both.first()
    if meeting.mentions.is_empty() or it.mentions.is_empty() { return "{it.title}" }
    "{it.title} [{first}{if both.size > 1 { " +{both.size - 1}" } else { "" }}]"
  })

  if others.is_empty() { return none }
  "clashes with {others.first_items(3).join(", ")}"
    + if others.size > 3 { " and {others.size - 3} more" } else { "" }
}

// The drawn titles are all in capitals.
fn is_chosen(uid: Str, titles: [Text], wanted: Text?) -> Bool {
  words = wanted else return true
  uid == words or titles.any(title => title.contains(words.trim().upper_ascii()))
}

pub fn agenda(
  plain: PlainCalendar,
  from: Date,
  to: Date,
  person: Text?,
  wanted: Text? = none,
) -> Text {
  all = plain.meetings()
  chosen = plain.series.filter(it => is_chosen(it.title, it.titles(), wanted))
  listed = PlainCalendar { viewer: plain.viewer, series: chosen }.meetings()
    .filter(it => it.span.is_in(plain.viewer.dates(from, to)) and it.is_for(person))
  which = wanted.map(words => ", matching \"{words}\"") else ""
  whose = person.map(address => ", for {address}") else ""
  var text = "Agenda for {from} to {to} ({plain.viewer.name}){which}{whose}\n", clashing = 0
  for group in listed.chunks_by(it => plain.viewer.date_text(it.span.start)) {
    text.add("\n{plain.viewer.date_text(group[0].span.start)}\n")
    for it in group {
      line = "{hours_text(it, plain.viewer).pad_end(11)}  {it.title}{remarks(it, plain.viewer)}"
      if clash_text(it, all, person) is some(clash) {
        clashing += 1
        text.add("! {line}\n                 {clash}\n")
      } else {
        text.add("  {line}\n")
      }
    }
  }

  is_found =
    not chosen.is_empty() or plain.unreadable.any(it => is_chosen(it.uid, it.titles, wanted))
  if wanted is some(words) and not is_found {
    text.add("\nNo event matches \"{words}\"")
  } else {
    text.add("\n{listed.size.with_noun("event", "events")}")
  }

  if clashing > 0 {
    text.add(", of which {clashing.with_noun("clashes", "clash")} (!)")
  }

  text.add(".\n")
  if not plain.unreadable.is_empty() {
    count = plain.unreadable.size.with_noun("entry", "entries")
    text.add("This agenda may be incomplete: {count} couldn't be read.\n")
  }

  text
}
