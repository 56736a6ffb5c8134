import zone { Zone }
import ./pattern { Pattern }
import ./rule { Rule }
import ./samples { utc, wall_of }

// Mondays, from January 25 to February 15.
fn four_mondays() -> Master {
  first = wall_of("20270125")
  patterns: List<Pattern> = [Pattern.new(Rule.parse("FREQ=WEEKLY;COUNT=4"), first)]
  schedule = Schedule { home: Frozen.of(Zone.new_utc()), first, patterns }
  Master { details: Details { title: "Sync" }, schedule }
}

fn Series.move(edit self, from: Str, to: Str, is_canceled: Bool = false) {
  span = Span { start: utc(to), end: utc(to) + 1h }
  @edits[utc(from)] = Edit { details: Details { title: "Sync", is_canceled }, span }
}

fn Series.days_in_february(self) -> Text {
  @occurrences(Span { start: utc("20270201"), end: utc("20270301") })
    .map(found => zone.format("%d", found.span.start))
    .sorted()
    .join(" ")
}

test "excluded dates still use up the count" {
  var master = four_mondays()
  master.excluded_starts = Set.of([utc("20270125"), utc("20270208")])
  expect Series { uid: "a", master }.days_in_february() == "01 15"
  master.excluded_days = [Span { start: utc("20270215"), end: utc("20270216") }]
  expect Series { uid: "a", master }.days_in_february() == "01"
}

test "occurrences move into, within and out of the period" {
  var series = Series { uid: "a", master: four_mondays() }
  series.move("20270125", "20270203")
  series.move("20270208", "20270209")
  series.move("20270215", "20270301")
  expect series.days_in_february() == "01 03 09"
}

test "an occurrence may move onto another, or onto an excluded date" {
  master = Master { ..four_mondays(), excluded_starts: Set.of([utc("20270215")]) }
  var series = Series { uid: "a", master }
  series.move("20270125", "20270215")
  series.move("20270201", "20270208")
  expect series.days_in_february() == "08 08 15"
}

test "an edit is shown if its original is excluded, or its master is missing" {
  excluding = Master { ..four_mondays(), excluded_starts: Set.of([utc("20270201")]) }
  var series = Series { uid: "a", master: excluding }
  series.move("20270201", "20270202")
  expect series.days_in_february() == "02 08 15"
  series.master = none
  expect series.days_in_february() == "02"
}

test "an occurrence or a whole series may be canceled" {
  var series = Series { uid: "a", master: four_mondays() }
  series.move("20270201", "20270201", is_canceled: true)
  series.move("20270208", "20270209")
  expect series.days_in_february() == "09 15"
  series.master = Master { ..four_mondays(), details: Details { title: "", is_canceled: true } }
  expect series.days_in_february() == ""
}
