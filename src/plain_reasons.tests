// Works out plainly what may be said about a drawn series on a date.
import time { Date }
import ./plain_agendas { clash_text, hours_text, remarks }
import ./plain_calendars { Meeting, PlainCalendar, PlainSeries, PlainSpan, PlainZone, Repeat }
import ./plain_people { declined }
import ./plain_rules { DatePart, PlainRule, date_at, day, midnight_of, written }

pub data Question { series: read PlainSeries, viewer: read PlainZone, date: Date }

fn Question.span(self) -> PlainSpan { @viewer.dates(@date, @date) }

fn Question.when(self, instant: Int) -> Text {
  @viewer.start_text(instant, @series.timing.is_all_day)
}

fn Question.first(self) -> Int { @series.timing.zone.instant(@series.first) }

fn Question.repeats(self) -> Bool { @series.has_extras or not @series.repeats.is_empty() }

// Whether anything is on the date, or was meant to be.
fn Question.is_touched(self) -> Bool {
  (@series.planned + @series.edits).any(it => it.span.is_in(@span()))
    or @series.edits.any(it => @span().has(it.original))
}

// A section is about a whole series, or one edit of a series that has no master.
pub data PlainSection { title: Text, series: PlainSeries }

// Lists the readable events' sections, in order. `wanted` is a series' UID.
pub fn sections_on(plain: PlainCalendar, date: Date, wanted: Text?) -> List<PlainSection> {
  var sections = List<PlainSection>()
  for series in plain.series.sorted_by(it => plain.first_line("UID:{it.title} ")) {
    if wanted is not none and wanted != series.title { continue }
    question = Question { series, viewer: plain.viewer, date }
    if series.has_master {
      if wanted is not none or question.repeats() or question.is_touched() {
        sections.push(PlainSection { title: series.title, series })
      }
    } else if question.is_touched() {
      for it in series.edits.sorted_by(it => plain.winning_line(it.title)) {
        single = PlainSeries { ..series, title: it.title, edits: [it] }
        if Question { series: single, viewer: plain.viewer, date }.is_touched() {
          sections.push(PlainSection { title: it.title, series: single })
        }
      }
    } else if wanted is not none {
      first = series.edits.min_by(it => plain.first_line("SUMMARY:{it.title}"))
      sections.push(PlainSection { title: first?.title else panic("it has an edit"), series })
    }
  }

  sections.sorted_by(it => Question { series: it.series, viewer: plain.viewer, date }.kind())
}

// What's on the date comes first, and then what was taken off it.
fn Question.kind(self) -> Int {
  if @series.meetings().any(it => it.span.is_in(@span())) { return 0 }
  if @is_touched() { 1 } else { 2 }
}

// The lines for what's on the date. `all` is every meeting in the calendar.
pub fn Question.listed(self, all: [Meeting], person: Text?) -> List<Text> {
  all.filter(it => it.title.starts_with(@series.title) and it.span.is_in(@span())).map(it => {
    if person is some(address) and not it.is_for(person) {
      start = @viewer.start_text(it.span.start, it.is_all_day)
      if declined(it.mentions, address) { return "Missing: {address} declined {start}." }
      return "Missing: {address} isn't invited to {start}."
    }

    var line = "On the agenda: {hours_text(it, @viewer)}"
    if it.span.start < @span().start { line.add(" since {@viewer.date_text(it.span.start)}") }
    line.add(remarks(it, @viewer))
    if clash_text(it, all, person) is some(clash) { "{line}. It {clash}." } else { "{line}." }
  })
}

// The reasons for what was taken off the date. All of them have to be given.
pub fn Question.removals(self) -> List<Text> {
  if @series.is_canceled {
    return [if @repeats() { "the whole series was canceled" } else { "it was canceled" }]
  }

  planned = @series.planned.filter(it => it.span.is_in(@span())).map(it => it.original)
  var reasons = planned
    .filter(start => @series.excluded.has(start) and not @series.is_edited(start))
    .map(start => "{@when(start)} is excluded from the series")
  for it in @series.edits {
    was_here = planned.has(it.original) or @span().has(it.original)
    is_here = it.span.is_in(@span())
    start = @viewer.start_text(it.span.start, it.is_all_day)
    if it.is_canceled {
      if was_here or is_here { reasons.push("the occurrence on {start} was canceled") }
    } else if was_here and not is_here {
      is_moved = it.span.start != it.original
      reasons.push(
        if is_moved { "it was moved to {start}" } else { "the occurrence on {start} was shortened" }
      )
    }
  }

  reasons
}

// Where nothing was planned, several reasons may be true. This has a list of them for each reason
// that has to be given, which is one for each rule.
pub fn Question.true_reasons(self) -> List<List<Text>> {
  if not @series.has_master {
    return [["the file has only single occurrences of it, on other dates"]]
  }

  first = @when(@first())
  if @series.has_extras and @series.repeats.is_empty() {
    return [["it repeats only on a list of dates, which doesn't have this one"]]
  }

  if @series.repeats.is_empty() {
    is_kept = @series.excluded.is_empty() and @series.edits.is_empty()
    return [
      [
        if is_kept {
          "it happens only once, on {first}"
        } else {
          "it was planned only once, for {first}"
        },
      ],
    ]
  }

  if @first() >= @span().end { return [["the series doesn't begin until {first}"]] }
  @series.repeats.map(repeat => @own_dates(repeat.rule).flat_map(date => @reasons_on(repeat, date)))
}

// The times at which the series might start on a date of its own zone.
fn Question.usual_instants(self, rule: PlainRule, date: Date) -> List<Int> {
  rule.times_on(date).map(wall => @series.timing.zone.instant(wall))
}

// The dates, in the series' own zone, on which it would start if it fell on the date that's asked.
fn Question.own_dates(self, rule: PlainRule) -> List<Date> {
  (home, span) = (@series.timing.zone, @span())
  dates = date_at(home.wall(span.start)).through(date_at(home.wall(span.end - 1)))
  usual = dates.filter(date => @usual_instants(rule, date).any(instant => span.has(instant)))
  if usual.is_empty() { dates } else { usual }
}

fn Question.reasons_on(self, repeat: Repeat, date: Date) -> List<Text> {
  (home, rule) = (@series.timing.zone, repeat.rule)
  var reasons = DatePart.all
    .filter(part => not rule.allows(part, date))
    .map(part => "it only falls {part_text(rule, part, date)}")
  if rule.skips(@series.first, date) {
    (unit, from) = (rule.unit.name, written("%a %F", @series.first))
    reasons.push("it repeats every {rule.interval} {unit}s from {from}, which skips this {unit}")
  }

  if reasons.is_empty() and not repeat.starts.any(wall => date_at(wall) == date) {
    reasons.push(
      "the rule keeps only the {ordinals(rule.positions)} match in each {rule.unit.name}"
    )
  }

  if date != @date {
    own = written("%a %F", midnight_of(date))
    reasons = reasons.map(reason => "in its own time zone that would be {own}, and {reason}")
  }

  for wall in [@series.first] + repeat.running(home) {
    if date_at(wall) != date { continue }
    start = home.instant(wall)
    is_kept = not @series.excluded.has(start) and not @series.is_edited(start)
    reasons.push(
      "in this time zone, it {if is_kept { "falls on" } else { "was planned for" }} {@when(start)}"
    )
  }

  reasons + @endings(repeat, date)
}

// A rule with both a count and an end date is only ended by the earlier one.
fn Question.endings(self, repeat: Repeat, date: Date) -> List<Text> {
  var reasons = List<Text>()
  home = @series.timing.zone
  running = [@series.first] + repeat.running(home)
  last = home.instant(running[running.size - 1])
  if repeat.count == running.size and last < @span().start {
    reminder = if @series.excluded.is_empty() {
      ""
    } else {
      ". Excluded dates still use up the count"
    }

    reasons.push("its count of {running.size} ran out on {@when(last)}{reminder}")
  }

  if repeat.until is some(limit)
      and repeat.running(home) == Repeat { ..repeat, count: none }.running(home)
      and (limit < @span().start or @usual_instants(repeat.rule, date).any(at => at > limit)) {
    reasons.push("the series only runs until {@when(limit)}")
  }

  reasons
}

fn part_text(rule: PlainRule, part: DatePart, date: Date) -> Text {
  match part {
    :months =>
      "in {joined(rule.months.sorted().map(month => written("%B", (month - 1) * 31 * day)))}"
    :weeks => "in the {ordinals(rule.weeks)} week of the year"
    :year_days => "on the {ordinals(rule.year_days)} day of the year"
    :month_days => {
      usual = "on the {ordinals(rule.month_days)} day of the month"
      size = date.with_day(31).day
      if rule.month_days.all(position => position.abs() <= size) { return usual }
      "{usual}. {written("%B %Y", midnight_of(date))} has only {size} days, "
        + "and a date that doesn't exist is skipped, not moved"
    }
    :weekdays => "on " + joined(rule.weekdays.map(it => {
      name = written("%A", (it.weekday + 3) * day)  // January 5, 1970 was a Monday.
      scope = if rule.unit == :year and rule.months.is_empty() { "year" } else { "month" }
      if it.nth == 0 { "{name}s" } else { "the {ordinals([it.nth])} {name} of the {scope}" }
    }))
  }
}

// No rule is drawn with a larger number that ends in 1, 2 or 3.
table suffix(number: Int) -> Str {
  1 or 21 or 31 => "st"
  2 or 22 or 52 => "nd"
  3 or 23 or 53 => "rd"
  else          => "th"
}

fn ordinals(positions: [Int]) -> Text {
  sorted = positions.sorted()
  joined(
    sorted.filter(n => n > 0).map(n => "{n}{suffix(n)}")
      + sorted
        .filter(n => n < 0)
        .map(n => if n == -1 { "last" } else { "{-n}{suffix(-n)}-to-last" })
  )
}

fn joined(words: [Text]) -> Text {
  match words {
    [] => ""
    [only] => only
    [a, b] => "{a} and {b}"
    else => "{words[0]}, {joined(words[1..])}"
  }
}
