// The tests in this folder run the real main on a simulated machine. This has what they share.
import server/scenarios
import ../main

const team: [u8] = embed "../../examples/team.ics"

// The machine has the file team.ics.
pub fn with_tool(scene: fn()) {
  scenarios.run(main.main, autostart: false, files: [("team.ics", team)], scene)
}

// These commands read standard input.
pub const list_february = "list - --month 2027-02 --zone Europe/Berlin"
pub const list_march = "list - --month 2027-03 --zone Europe/Berlin"

pub fn explain_on(date: Str) -> Text { "explain - {date} --zone Europe/Berlin" }

pub const february_heading = "Agenda for 2027-02-01 to 2027-02-28 (Europe/Berlin)"
pub const march_heading = "Agenda for 2027-03-01 to 2027-03-31 (Europe/Berlin)"
pub const one_unread = "This agenda may be incomplete: 1 entry couldn't be read.\n"
