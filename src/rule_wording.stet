// Puts in words the part of a repeat rule that leaves a date out.
import time { Date, YearMonth }
import ./pattern { Mismatch, Pattern, month_size }
import ./wording { date_text }

const weekday_names: [Str; 7] = [
  "Monday", "Tuesday", "Wednesday", "Thursday", "Friday", "Saturday", "Sunday",
]

pub fn mismatch_text(pattern: Pattern, date: Date, mismatch: Mismatch) -> Text {
  rule = pattern.rule
  match mismatch {
    :interval => {
      unit = rule.frequency.unit
      "it repeats every {rule.interval} {unit}s from {date_text(pattern.first.date)}, which skips this {unit}"
    }
    :month =>
      "it only falls in {join_words(rule.months.map(month => "{time.month_names[month - 1]}"))}"
    :week => "it only falls in the {ordinals(rule.weeks)} week of the year"
    :year_day => "it only falls on the {ordinals(rule.year_days)} day of the year"
    :month_day => {
      usual = "it only falls on the {ordinals(rule.month_days)} day of the month"
      is_short = rule.month_days.any(day => day.abs() > month_size(date))
      if is_short { "{usual}. {short_month_text(date.year_month())}" } else { usual }
    }
    :weekday | :nth_weekday => {
      scope = if pattern.numbers_weekdays_by_year() { "year" } else { "month" }
      days = rule.weekdays.map(day => {
        name = weekday_names[day.weekday - 1]
        if day.nth is some(nth) { "the {ordinal(nth)} {name} of the {scope}" } else { "{name}s" }
      })

      "it only falls on {join_words(days)}"
    }
  }
}

// For a date that fits the rule's other parts, but that BYSETPOS passes over.
pub fn not_picked_text(pattern: Pattern) -> Text {
  rule = pattern.rule
  "the rule keeps only the {ordinals(rule.positions)} match in each {rule.frequency.unit}"
}

pub fn short_month_text(month: YearMonth) -> Text {
  name = "{time.month_names[month.month - 1]} {month.year}"
  "{name} has only {month.last_day().day} days, and a date that doesn't exist is skipped, not moved"
}

// Negative positions count from the end.
fn ordinal(position: Int) -> Text {
  if position == -1 { return "last" }

  n = position.abs()
  suffix = match (n / 10 % 10, n % 10) {
    (1, _) => "th"
    (_, 1) => "st"
    (_, 2) => "nd"
    (_, 3) => "rd"
    else => "th"
  }

  if position < 0 { "{n}{suffix}-to-last" } else { "{n}{suffix}" }
}

fn ordinals(positions: [Int]) -> Text {
  join_words(positions.sorted_by(position => (position < 0, position)).map(ordinal))
}

fn join_words(words: [Text]) -> Text {
  if words.size < 2 { return words.join("") }
  "{words[..words.size - 1].join(", ")} and {words[words.size - 1]}"
}
