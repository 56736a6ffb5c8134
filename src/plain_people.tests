// Draws ORGANIZER and ATTENDEE lines, and works out plainly who attends.
import random { Rng }
import ./plain_rules { one_of }

// These are in byte order.
pub const addresses: List<Text> = ["ann.lee@x.org", "ann@x.org", "zoe@x.org", "émile@x.org"]

const bad_parameters: List<Text> = [
  ";CN=Doe; J",
  `;CN="mailto:j`,
  ";CN=Sales: J",
  ";SENT-BY=mailto:zoe@x.org",
]

// What one line means.
pub data Mention { address: Text, is_attendee: Bool, says_declined: Bool }

// Returns what some lines mean, and the lines, each after " | ".
pub fn draw_mentions(edit rng: Rng) -> (List<Mention>, Text) {
  var mentions = List<Mention>(), lines = ""
  for _ in 0..one_of(edit rng, [0, 0, 1, 2, 3, 6]) {
    address = one_of(edit rng, addresses)
    (is_attendee, is_malformed, has_declined) = (rng.chance(0.7), rng.chance(0.15), rng.chance(0.3))
    mentions.push(Mention {
      address,
      is_attendee,
      says_declined: has_declined and not is_malformed,
    })

    lines.add(if is_attendee { " | ATTENDEE" } else { " | ORGANIZER" })
    if has_declined {
      lines.add(one_of(edit rng, [";PARTSTAT=DECLINED", ";partstat=declined"]))
    }

    if is_malformed { lines.add(one_of(edit rng, bad_parameters)) }
    lines.add(
      if is_malformed or rng.chance(0.8) { one_of(edit rng, [":mailto:", ":MAILTO:"]) } else { ":" }
    )
    lines.add(if rng.chance(0.3) { address.upper_ascii() } else { address })
  }

  if rng.chance(0.1) {
    lines.add(one_of(edit rng, [" | ATTENDEE;x", " | ORGANIZER:mailto:"]))
  }

  (mentions, lines)
}

pub fn declined(mentions: [Mention], address: Str) -> Bool {
  own = mentions.filter(it => it.address == address and it.is_attendee)
  not own.is_empty() and own.all(it => it.says_declined)
}

pub fn attends(mentions: [Mention], address: Str) -> Bool {
  mentions.is_empty()
    or (mentions.any(it => it.address == address) and not declined(mentions, address))
}
