// Files that join invitations and the replies to them.
import server/scenarios { CommandResult, run_command }
import ../samples { ics, sent_as }
import ./meetings { ann, at, bob, cy, meeting }
import ./tool { february_heading, list_february, with_tool }

const both_invited = "DTSTAMP:20270104T090000Z | ORGANIZER:{ann} | ATTENDEE:{bob} | ATTENDEE:{cy}"

fn bob_says(answer: Str) -> Text {
  "DTSTAMP:20270105T090000Z | ORGANIZER:{ann} | ATTENDEE;PARTSTAT={answer}:{bob}"
}

test "one guest's reply doesn't take the meeting from the others" with scenarios {
  input = sent_as("REQUEST", ["{meeting("a", "Budget", "0201T0900")} | {both_invited}"])
    + sent_as("REPLY", ["{meeting("a", "Accepted: Budget", "0201T0900")} | {bob_says("ACCEPTED")}"])
  stdout =
    "{february_heading}, for cy@example.com\n\nMon 2027-02-01\n  09:00-10:00  Budget\n\n1 event.\n"
  with_tool(() => {
    expect run_command("{list_february} --person cy@example.com", input) == CommandResult { stdout }
  })
}

test "a reply is only read if the file has nothing else of its event" with scenarios {
  second = "RECURRENCE-ID{at("0208T0900")}"
  input = sent_as("reply", ["UID:s | SEQUENCE:1 | {bob_says("ACCEPTED")}"])
    + ics(["{meeting("s", "Standup", "0201T0900")} | RRULE:FREQ=WEEKLY;COUNT=2 | {both_invited}"])
    + sent_as("REPLY", [
      "{meeting("s", "Declined: Standup", "0208T0900")} | {second} | {bob_says("DECLINED")}",
    ])
    + sent_as("REPLY", [
      "{meeting("t", "Accepted: Training", "0210T1400")} | {bob_says("ACCEPTED")}",
    ])
  stdout = """
    {february_heading}, for bob@example.com

    Mon 2027-02-01
      09:00-10:00  Standup

    Mon 2027-02-08
      09:00-10:00  Standup

    Wed 2027-02-10
      14:00-15:00  Accepted: Training

    3 events.

    """
  with_tool(() => {
    expect run_command("{list_february} --person bob@example.com", input)
      == CommandResult { stdout }
  })
}
