// Draws calendars for tests, and works out plainly what's in them. It shares no code with the
// program.
import random { Rng }
import time { Date }
import ./plain_people { Mention, attends, draw_mentions }
import ./plain_rules { PlainRule, date_at, day, hour, midnight_of, minute, one_of, written }

// Series start and are asked about between these dates, which have a short month and clock changes.
// They're in the past, so that a newer tz database won't have other rules for them.
pub const earliest = Date { year: 2021, month: 2, day: 20 }
pub const latest = Date { year: 2021, month: 4, day: 10 }
const horizon = Date { year: 2021, month: 4, day: 30 }  // All that starts by `latest` has ended.

// A zone's offsets in the spring of 2021, before and after the instant `change`.
pub data PlainZone { name: Text, before: Int, after: Int, change: Int = 0 }

fn in_2021(month: time.Month, date: time.Day, hours: Int) -> Int {
  midnight_of(Date { year: 2021, month, day: 1 }.with_day(date)) + hours * hour
}

const zones: List<PlainZone> = [
  PlainZone { name: "UTC", before: 0, after: 0 },
  PlainZone { name: "Pacific/Kiritimati", before: 14 * hour, after: 14 * hour },
  PlainZone { name: "Pacific/Pago_Pago", before: -11 * hour, after: -11 * hour },
  PlainZone { name: "Europe/Berlin", before: hour, after: 2 * hour, change: in_2021(3, 28, 1) },
  PlainZone {
    name: "America/New_York",
    before: -5 * hour,
    after: -4 * hour,
    change: in_2021(3, 14, 7),
  },
  // Havana skips midnight, and Lord Howe's clocks go back by half an hour.
  PlainZone {
    name: "America/Havana",
    before: -5 * hour,
    after: -4 * hour,
    change: in_2021(3, 14, 5),
  },
  PlainZone {
    name: "Australia/Lord_Howe",
    before: 11 * hour,
    after: 630 * minute,
    change: in_2021(4, 3, 15),
  },
]

pub fn PlainZone.wall(self, instant: Int) -> Int {
  instant + if instant < @change { @before } else { @after }
}

// The earlier offset is used for a time that's shown twice, and for one that's skipped.
pub fn PlainZone.instant(self, wall: Int) -> Int {
  is_after = wall - @before >= @change and wall - @after >= @change
  wall - if is_after { @after } else { @before }
}

pub fn PlainZone.date_text(self, instant: Int) -> Text { written("%a %F", @wall(instant)) }

pub fn PlainZone.clock_text(self, instant: Int) -> Text {
  written(if instant % 60 == 0 { "%H:%M" } else { "%H:%M:%S" }, @wall(instant))
}

pub fn PlainZone.start_text(self, instant: Int, is_all_day: Bool) -> Text {
  if is_all_day { @date_text(instant) } else { "{@date_text(instant)} {@clock_text(instant)}" }
}

// The instants from `start` up to `end`.
pub data PlainSpan { start: Int, end: Int }

pub fn PlainSpan.has(self, instant: Int) -> Bool { @start <= instant < @end }

pub fn PlainSpan.overlaps(self, other: PlainSpan) -> Bool {
  max(@start, other.start) < min(@end, other.end)
}

pub fn PlainSpan.is_in(self, period: PlainSpan) -> Bool { period.has(@start) or @overlaps(period) }

pub fn PlainZone.dates(self, from: Date, to: Date) -> PlainSpan {
  PlainSpan { start: @instant(midnight_of(from)), end: @instant(midnight_of(to) + day) }
}

// How an entry's times are written and read. All-day and floating ones are in the agenda's zone.
pub data Timing { zone: PlainZone, is_all_day: Bool, is_floating: Bool, days: Int, seconds: Int }

fn Timing.draw(edit rng: Rng, viewer: PlainZone) -> Timing {
  is_all_day = rng.chance(0.25)
  is_floating = is_all_day or rng.chance(0.15)
  Timing {
    zone: if is_floating { viewer } else { one_of(edit rng, zones) },
    is_all_day,
    is_floating,
    days: if is_all_day {
      one_of(edit rng, [1, 1, 3])
    } else {
      one_of(edit rng, [0, 0, 0, 0, 1, 9])
    },
    seconds: if is_all_day {
      0
    } else {
      one_of(edit rng, [0, 30 * minute, hour, 3 * hour, 26 * hour])
    },
  }
}

fn Timing.draw_start(self, edit rng: Rng) -> Int {
  midnight = midnight_of(one_of(edit rng, earliest.through(latest)))
  if @is_all_day {
    midnight
  } else {
    midnight + 30 * minute * one_of(edit rng, [0, 3, 5, 18, 19, 47])
  }
}

fn Timing.span(self, wall: Int) -> PlainSpan {
  PlainSpan { start: @zone.instant(wall), end: @zone.instant(wall + @days * day) + @seconds }
}

fn in_utc(instant: Int) -> Text { written("%Y%m%dT%H%M%SZ", instant) }

fn Timing.stamp(self, wall: Int) -> Text {
  if @is_all_day { return written(";VALUE=DATE:%Y%m%d", wall) }
  (if @is_floating { "" } else { ";TZID={@zone.name}" }) + written(":%Y%m%dT%H%M%S", wall)
}

// Names a start in its own way, or in UTC.
fn Timing.draw_name(self, edit rng: Rng, wall: Int) -> Text {
  if rng.chance(0.5) { @stamp(wall) } else { ":{in_utc(@zone.instant(wall))}" }
}

fn Timing.draw_lines(self, edit rng: Rng, wall: Int) -> Text {
  length = if @is_all_day and rng.chance(0.5) {
    "DTEND{@stamp(wall + @days * day)}"
  } else if @days == 0 and @seconds > 0 and rng.chance(0.5) {
    "DTEND:{in_utc(@span(wall).end)}"
  } else {
    "DURATION:P{@days}DT{@seconds}S"
  }

  "DTSTART{@stamp(wall)} | {length}"
}

// A rule of a series. `starts` go on past its count and past `until`, which is an instant.
pub data Repeat { rule: PlainRule, starts: List<Int>, count: Int? = none, until: Int? = none }

// Returns the rule, and its line in the file.
fn Repeat.draw(edit rng: Rng, timing: Timing, first: Int) -> (Repeat, Text) {
  var rule = PlainRule.draw(edit rng)
  if rng.chance(0.4) {
    rule = PlainRule { unit: one_of(edit rng, [:day, :week]), interval: rule.interval }
  }

  if rule.hours.size > 1 { rule.minutes.clear() }  // That keeps a day's starts to a few.
  rule.seconds.truncate(1)

  var line = "RRULE:{rule.text()}"
  if timing.is_all_day {
    rule = PlainRule { ..rule, hours: [], minutes: [], seconds: [] }
  }

  rule = rule.completed(first)
  var repeat = Repeat { rule, starts: rule.starts(first, horizon) }
  if rng.chance(0.4) {
    count = one_of(edit rng, [1, 2, 4, 15])
    repeat.count = count
    line.add(";COUNT={count}")
  }

  if rng.chance(0.4) {
    wall = one_of(edit rng, repeat.starts.first_items(15)) + one_of(edit rng, [-1, 0, 0, hour])
    instant = timing.zone.instant(wall)
    is_date = timing.is_all_day or rng.chance(0.3)
    repeat.until = if is_date {
      timing.zone.dates(date_at(wall), date_at(wall)).end - 1
    } else {
      instant
    }

    line.add(";UNTIL={if is_date { written("%Y%m%d", wall) } else { in_utc(instant) }}")
    if timing.is_all_day { line.add(one_of(edit rng, ["", "T000000Z", "T235959Z"])) }
  }

  (repeat, line)
}

// Lists the starts after the first that come before both of the rule's ends.
pub fn Repeat.running(self, zone: PlainZone) -> List<Int> {
  @starts.first_items(@count else @starts.size)[1..]
    .filter(wall => not (@until is some(limit) and zone.instant(wall) > limit))
}

// An occurrence, as it's planned or as an edit has it. `original` is its planned start.
pub data Meeting {
  title: Text,
  span: PlainSpan,
  original: Int,
  original_text: Text = "",  // For an edit, how the agenda would have shown that start.
  is_all_day: Bool,
  is_busy: Bool,
  is_edit: Bool = false,
  may_be_outdated: Bool = false,
  is_canceled: Bool = false,
  mentions: List<Mention> = [],
}

pub fn Meeting.is_for(self, person: Text?) -> Bool { attends(@mentions, person else return true) }

pub data PlainSeries {
  title: Text,
  timing: Timing,
  first: Int,
  mentions: List<Mention>,
  repeats: List<Repeat> = [],
  has_master: Bool = true,
  has_extras: Bool = false,
  is_canceled: Bool = false,
  planned: List<Meeting> = [],
  excluded: List<Int> = [],
  edits: List<Meeting> = [],
}

// Adds a start to the plan and to `walls`, unless it's there already.
fn PlainSeries.plan(edit self, edit walls: List<Int>, wall: Int, timing: Timing, is_busy: Bool) {
  span = timing.span(wall)
  if @planned.any(meeting => meeting.original == span.start) { return }
  walls.push(wall)
  @planned.push(Meeting {
    title: @title,
    span,
    original: span.start,
    is_all_day: timing.is_all_day,
    is_busy,
  })
}

// Returns the series, and its entries in the file, of which the master is the last.
fn PlainSeries.draw(edit rng: Rng, title: Str, viewer: PlainZone) -> (PlainSeries, List<Text>) {
  timing = Timing.draw(edit rng, viewer)
  first = timing.draw_start(edit rng)
  is_busy = rng.chance(if timing.is_all_day { 0.3 } else { 0.8 })
  (mentions, guests) = draw_mentions(edit rng)
  var series = PlainSeries { title, timing, first, mentions, is_canceled: rng.chance(0.05) }
  var master = "UID:{title} | SUMMARY:{title} | {timing.draw_lines(edit rng, first)}{guests}"
  if is_busy == timing.is_all_day { master.add(transparency(is_busy)) }
  if series.is_canceled { master.add(" | STATUS:CANCELLED") }

  // Extra dates are planned first, since their own lengths win.
  var walls = List<Int>()
  while rng.chance(0.25) {
    series.has_extras = true
    wall = if rng.chance(0.3) { first + 7 * day } else { timing.draw_start(edit rng) }
    is_period = not timing.is_all_day and rng.chance(0.5)
    master.add(" | RDATE{timing.stamp(wall)}{if is_period { "/PT5H" } else { "" }}")
    own = if is_period { Timing { ..timing, days: 0, seconds: 5 * hour } } else { timing }
    series.plan(edit walls, wall, own, is_busy)
  }

  series.plan(edit walls, first, timing, is_busy)
  for _ in 0..one_of(edit rng, [0, 1, 1, 1, 1, 2]) {
    (repeat, line) = Repeat.draw(edit rng, timing, first)
    master.add(" | {line}")
    for wall in repeat.running(timing.zone) { series.plan(edit walls, wall, timing, is_busy) }
    series.repeats.push(repeat)
  }

  var entries = List<Text>()
  odds = one_of(edit rng, [0.0, 0.1, 0.3])
  for wall in walls {
    if rng.chance(odds) { master.add(series.draw_exclusion(edit rng, wall)) }
    if rng.chance(odds) { entries.push(series.draw_edit(edit rng, wall, viewer)) }
  }

  // Edits that are left over from another time of day, or from before or after the series.
  while rng.chance(0.3) {
    usual = one_of(edit rng, series.repeats.flat_map(repeat => repeat.starts) + walls)
    wall =
      usual + one_of(edit rng, [0, 0, -day, day] + if timing.is_all_day { [] } else { [-hour, 1] })
    if date_at(wall) < horizon and not series.is_edited(timing.zone.instant(wall)) {
      entries.push(series.draw_edit(edit rng, wall, viewer))
    }
  }

  entries.push(master)
  (series, entries)
}

fn transparency(is_busy: Bool) -> Text {
  " | TRANSP:{if is_busy { "OPAQUE" } else { "TRANSPARENT" }}"
}

// Excludes this start, or its whole date, and returns the line that says so.
fn PlainSeries.draw_exclusion(edit self, edit rng: Rng, wall: Int) -> Text {
  if rng.chance(0.7) {
    @excluded.push(@timing.zone.instant(wall))
    return " | EXDATE{@timing.draw_name(edit rng, wall)}"
  }

  whole = @timing.zone.dates(date_at(wall), date_at(wall))
  @excluded.append(@planned.map(meeting => meeting.original).filter(start => whole.has(start)))
  written(" | EXDATE;VALUE=DATE:%Y%m%d", wall)
}

// A start that has its date to itself may also be named by that, and so may the usual time of day
// on a date that has none. But that takes a master.
fn PlainSeries.draw_id(self, edit rng: Rng, wall: Int) -> Text {
  if not @has_master { return @timing.stamp(wall) }

  whole = @timing.zone.dates(date_at(wall), date_at(wall))
  starts = @planned.map(meeting => meeting.original).filter(start => whole.has(start))
  is_meant =
    starts == [@timing.zone.instant(wall)] or (starts.is_empty() and (wall - @first) % day == 0)
  if is_meant and rng.chance(0.3) {
    written(";VALUE=DATE:%Y%m%d", wall)
  } else {
    @timing.draw_name(edit rng, wall)
  }
}

// Moves, resizes or cancels the occurrence with this start, and returns the entry that says so.
fn PlainSeries.draw_edit(edit self, edit rng: Rng, wall: Int, viewer: PlainZone) -> Text {
  var timing = Timing.draw(edit rng, viewer)
  var start = timing.draw_start(edit rng)
  if timing.is_all_day == @timing.is_all_day and rng.chance(0.5) {
    timing = Timing { ..@timing, days: timing.days, seconds: timing.seconds }
    start = wall + one_of(edit rng, [0, 0, -day, if timing.is_all_day { day } else { hour }])
  }

  (mentions, guests) = draw_mentions(edit rng)
  meeting = Meeting {
    title: "{@title}{@edits.size}",
    span: timing.span(start),
    original: @timing.zone.instant(wall),
    original_text: viewer.start_text(@timing.zone.instant(wall), @timing.is_all_day),
    is_all_day: timing.is_all_day,
    is_busy: rng.chance(0.7),
    is_edit: true,
    is_canceled: rng.chance(0.3),
    mentions,
  }

  @edits.push(meeting)
  "UID:{@title} | SUMMARY:{meeting.title} | RECURRENCE-ID{@draw_id(edit rng, wall)}"
    + " | {timing.draw_lines(edit rng, start)}{transparency(meeting.is_busy)}{guests}"
    + if meeting.is_canceled { " | STATUS:CANCELLED" } else { "" }
}

// Returns copies of some of the series' entries, which tie with them but name other people.
fn PlainSeries.draw_ties(edit self, edit rng: Rng, entries: [Text]) -> List<Text> {
  var copies = List<Text>()
  for at, entry in entries {
    if rng.chance(0.8) { continue }
    (mentions, guests) = draw_mentions(edit rng)
    kept = entry.split_text(" | ")
      .filter(line => not line.starts_with("ATTENDEE") and not line.starts_with("ORGANIZER"))
    copies.push(kept.join(" | ") + guests)
    if at < @edits.size { @edits[at].mentions.append(mentions) } else { @mentions.append(mentions) }
  }

  copies
}

pub fn PlainSeries.titles(self) -> List<Text> { [copy @title] + @edits.map(it => it.title) }

pub fn PlainSeries.is_edited(self, start: Int) -> Bool { @edits.any(it => it.original == start) }

// Lists all that really happens.
pub fn PlainSeries.meetings(self) -> List<Meeting> {
  if @is_canceled { return [] }
  kept = @planned.filter(it => not @excluded.has(it.original))
  kept.filter(it => not @is_edited(it.original)).map(it => Meeting { ..it, mentions: @mentions })
    + @edits.filter(it => not it.is_canceled).map(it => Meeting {
      ..it,
      may_be_outdated: @has_master and not kept.any(other => other.original == it.original),
      mentions: if it.mentions.is_empty() { @mentions } else { it.mentions },
    })
}

// Every version that loses has this line, and no other does.
const stale = " | DTSTAMP:20200101T000000Z"

// A version of a series' master that loses to it. `start` is none if it can't be read.
data OlderVersion { title: Text, start: Int?, is_canceled: Bool }

// Returns the version, and its entry in the file.
fn OlderVersion.draw(
  edit rng: Rng,
  series: PlainSeries,
  other_title: Str,
  viewer: PlainZone,
) -> (OlderVersion, Text) {
  title = if rng.chance(0.3) { series.title[..] } else { other_title }
  var older = OlderVersion { title, start: none, is_canceled: rng.chance(0.2) }
  var entry = "UID:{series.title} | SUMMARY:{title}{stale}{draw_mentions(edit rng).1}"
  if rng.chance(0.2) {
    entry.add(one_of(edit rng, ["", " | DTSTART:soon", " | DTSTART;TZID=Mars:20210301T090000"]))
  } else {
    is_same = rng.chance(0.4)
    timing = if is_same { series.timing } else { Timing.draw(edit rng, viewer) }
    wall = if is_same { series.first } else { timing.draw_start(edit rng) }
    older.start = timing.zone.instant(wall)
    entry.add(" | DTSTART{timing.draw_name(edit rng, wall)}")
  }

  if older.is_canceled { entry.add(" | STATUS:CANCELLED") }
  if rng.chance(0.2) { entry.add(" | RRULE:FREQ=HOURLY") }  // Its other values don't matter.
  (older, entry)
}

// Something that has to be reported, and the titles that go missing with it.
pub data LeftOut { uid: Text, titles: List<Text> }

pub data PlainCalendar {
  viewer: PlainZone,
  entries: List<Text> = [],  // Each VEVENT's lines, with " | " between them.
  series: List<PlainSeries> = [],
  unreadable: List<LeftOut> = [],
}

pub fn PlainCalendar.draw(edit rng: Rng, spoil_chance: F64 = 0.05) -> PlainCalendar {
  var calendar = PlainCalendar { viewer: one_of(edit rng, zones) }
  for title in ["A", "B", "C", "D"].first_items(rng.between(1, 4)) {
    calendar.draw_series(edit rng, title, spoil_chance)
  }

  if rng.chance(0.5) { calendar.draw_single_occurrences(edit rng, "E") }
  rng.shuffle(edit calendar.entries)
  calendar
}

fn PlainCalendar.draw_series(edit self, edit rng: Rng, title: Str, spoil_chance: F64) {
  var (series, entries) = PlainSeries.draw(edit rng, title, @viewer)
  master_at = entries.size - 1
  entries[master_at].add(one_of(edit rng, [" | SEQUENCE:1", " | DTSTAMP:20200101T000001Z"]))

  var start: Int? = series.timing.zone.instant(series.first)
  is_spoiled = rng.chance(spoil_chance)
  if is_spoiled {
    at = rng.below(entries.size)
    line = one_of(edit rng, ["DTEND:soon", "DTSTART:20210230", "oops"])
    entries[at].add(" | {line}")
    if at == master_at and line.starts_with("DTSTART") { start = none }
  }

  if not is_spoiled { entries.append(series.draw_ties(edit rng, entries)) }

  has_winner = not entries[master_at].ends_with("oops")
  var titles = series.titles()
  while rng.chance(0.3) {
    (older, entry) = OlderVersion.draw(edit rng, series, "Z{entries.size}", @viewer)
    entries.push(entry)
    is_same_start = start is not none and older.start == start
    if has_winner and not older.is_canceled and older.title != title and not is_same_start {
      @unreadable.push(LeftOut { uid: title, titles: [older.title] })
    } else {
      titles.push(older.title)
    }
  }

  if is_spoiled { @unreadable.push(LeftOut { uid: title, titles }) } else { @series.push(series) }
  @entries.append(entries)
}

// Draws a series with no master, whose edits often share a date, and may have older versions.
fn PlainCalendar.draw_single_occurrences(edit self, edit rng: Rng, title: Str) {
  timing = Timing.draw(edit rng, @viewer)
  first = timing.draw_start(edit rng)
  var series = PlainSeries { title, timing, first, mentions: [], has_master: false }
  var entries = List<Text>()
  for step in 0..rng.between(1, 6) {
    wall = first + step * if timing.is_all_day { day } else { 5 * hour }
    entry = series.draw_edit(edit rng, wall, @viewer)
    entries.push("{entry} | SEQUENCE:1")
    if rng.chance(0.4) {
      own = "SUMMARY:{series.edits[step].title}"
      @entries.push(entry.replace(own, own + one_of(edit rng, ["", "x"])) + stale)
    }
  }

  @entries.append(series.draw_ties(edit rng, entries))
  @entries.append(entries)
  @series.push(series)
}

// The line of the file on which the first entry with this text begins, even if it was replaced.
pub fn PlainCalendar.first_line(self, text: Str) -> Int {
  @line_where(entry => entry.contains(text))
}

// The line of the first entry with this title that wasn't replaced.
pub fn PlainCalendar.winning_line(self, title: Str) -> Int {
  @line_where(entry => entry.contains("SUMMARY:{title} | ") and not entry.contains(stale))
}

fn PlainCalendar.line_where(self, is_meant: fn(Text) -> Bool) -> Int {
  at = @entries.find_where(is_meant) else panic("the calendar has it")
  2 + @entries[..at].sum(entry => entry.count(" | ") + 3)
}

// Lists every meeting, whatever the period, in the agenda's order.
pub fn PlainCalendar.meetings(self) -> List<Meeting> {
  @series
    .flat_map(series => series.meetings())
    .sorted_by(it => (it.span.start, not it.is_all_day, it.span.end, it.title[..]))
}
