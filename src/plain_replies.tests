// Draws a mailbox for tests: a calendar's entries as separate messages, with replies among them.
import random { Rng }
import ./plain_calendars { PlainCalendar }
import ./plain_people { draw_mentions }
import ./plain_rules { one_of }
import ./samples { sent_as }

// Lines by which a reply would win, tie, cancel, add somebody or be unreadable.
const reply_lines: List<Text> = [
  "SEQUENCE:9", "SEQUENCE:x", "DTSTAMP:20300101T000000Z", "SUMMARY:Accepted", "STATUS:CANCELLED",
  "RECURRENCE-ID:20210301T090000Z", "ATTENDEE:mailto:delegate@x.org", "oops",
]

// Repeats some of the entry's lines, after some of its own.
fn draw_reply(edit rng: Rng, entry: Str) -> Text {
  var lines = reply_lines.filter(_ => rng.chance(0.25))
  for line in entry.split_text(" | ") {
    if line.starts_with("UID:") or rng.chance(0.8) { lines.push(line) }
  }

  lines.join(" | ") + draw_mentions(edit rng).1
}

// `plain` is the same file with no replies. It has empty lines in place of those that should be
// passed over, so that the rest keep their numbers.
pub data Mailbox { text: Text = "", plain: Text = "" }

// One of the calendar's series may be known only from replies.
pub fn Mailbox.draw(edit rng: Rng, calendar: PlainCalendar) -> Mailbox {
  only_replied = one_of(edit rng, ["UID:A ", "UID:D "])
  invited = calendar.entries.filter(entry => not entry.starts_with(only_replied))
  var mailbox = Mailbox {}
  mailbox.add_replies(edit rng, invited)
  for entry in calendar.entries {
    method = if invited.has(entry) {
      one_of(edit rng, ["REQUEST", "PUBLISH", "CANCEL", "COUNTER", "X-REPLY"])
    } else {
      "REPLY"
    }

    mailbox.text.add(sent_as(method, [entry]))
    mailbox.plain.add(sent_as("PUBLISH", [entry]))
    mailbox.add_replies(edit rng, invited)
  }

  mailbox
}

fn Mailbox.add_replies(edit self, edit rng: Rng, invited: [Text]) {
  while not invited.is_empty() and rng.chance(0.5) {
    entry = one_of(edit rng, invited)
    reply = sent_as(one_of(edit rng, ["REPLY", "reply", "Reply "]), [draw_reply(edit rng, entry)])
    @text.add(reply)
    @plain.add("\n".repeat(reply.count("\n")))
  }
}
