// Who attends an event, as its ORGANIZER and ATTENDEE lines say.
import ./ical { Component }

// An event that names nobody is everyone's. Any other's occurrences share one copy of its guests.
pub type People = everyone | only(Frozen<Guests>)

// `attending` is in byte order. Somebody who declines in one line may still attend by another.
pub type Guests { attending: List<Text>, declining: List<Text> }
  claim @attending.all_distinct(address => address)

// What one line says of somebody.
pub type Answer = organizes | declined | invited

const mailto = "mailto:"

pub fn address_of(value: Str) -> Text { value.lower_ascii().trim().trim_prefix(mailto).trim() }

// Lists the address and the answer in each of the event's lines that names somebody.
pub fn mentions(event: Component) -> List<(Text, Answer)> {
  var found = List<(Text, Answer)>()
  for property in event.properties {
    answer = answer_in(property.name, property.parameter("PARTSTAT")) else continue
    address = address_of(property.value)

    // A mailto: that's still in it is malformed, as when a parameter has an unquoted colon.
    guess = if address.contains(mailto) { guessed_mention(property.name, address) } else { none }
    found.push(guess else (address, answer))
  }

  for damaged in event.damaged_lines {
    name = damaged.name else continue
    found.push(guessed_mention(name, damaged.text) else continue)
  }

  found.retain(((address, _)) => not address.is_empty())
  found
}

// There's no telling where a malformed line's parameters end, so it never declines, and its address
// is taken to follow the last mailto: in the text. Returns none if there isn't one.
fn guessed_mention(line_name: Str, text: Str) -> (Text, Answer)? {
  answer = try answer_in(line_name, status: none)
  lower = text.lower_ascii()
  [_, .., last] = lower.split_text(mailto).list() else return none
  (last.trim(), answer)
}

// Returns none for a line that isn't about people.
fn answer_in(line_name: Str, status: Str?) -> Answer? {
  match line_name {
    "ORGANIZER" => :organizes
    "ATTENDEE" if status is some(given) and given.equals_no_case_ascii("DECLINED") => :declined
    "ATTENDEE" => :invited
    else => none
  }
}

// Returns none if nobody is named.
pub fn People.of(mentioned: [(Text, Answer)]) -> People? {
  claim (result is none) == mentioned.is_empty()

  // Whoever is named attends, unless they have an ATTENDEE line, and all of those decline.
  claim if result is some(people) {
    every address: Text {
      people.includes(address)
        == (mentioned.has((address, :invited))
          or (mentioned.has((address, :organizes)) and not mentioned.has((address, :declined))))
    }
  }

  if mentioned.is_empty() { return none }

  var declining = Set<Text>(), attending = List<Text>()
  for at, (address, answer) in mentioned {
    invariant every other: Text {
      declining.has(other) == mentioned[..at].has((other, :declined))
    }

    if answer == :declined { declining.add(address) }
  }

  for at, (address, answer) in mentioned {
    invariant every other: Text {
      attending.has(other)
        == (mentioned[..at].has((other, :invited))
          or (mentioned[..at].has((other, :organizes)) and not declining.has(other)))
    }

    if answer == :invited or not declining.has(address) { attending.push(address) }
  }

  attending.sort()
  attending.dedup()
  :only(Frozen.of(Guests { attending, declining: declining.keys() }))
}

pub fn People.includes(self, address: Str) -> Bool {
  match self {
    :everyone => true
    :only(guests) => guests.attending.has(address)
  }
}

pub fn People.has_declined(self, address: Str) -> Bool {
  self is :only(guests) and guests.declining.has(address) and not @includes(address)
}

// Whether somebody attends both. If there's a person, it has to be them.
pub spec fn People.meets(self, other: People, person: Text?) -> Bool {
  if person is some(address) { return @includes(address) and other.includes(address) }
  any address: Text { @includes(address) and other.includes(address) }
}

// Of those who attend two events, the first address in byte order, and how many others there are.
pub data Shared { first: Text, others: Int }

// Returns none if either event is everyone's, or nobody attends both.
pub fn People.shared_with(self, other: People) -> Shared? {
  :only(ours) = self else return none
  :only(theirs) = other else return none
  if ours.attending.size > theirs.attending.size { return other.shared_with(self) }

  is_theirs = ours.attending.map(address => theirs.has(address))
  Shared { first: ours.attending[try is_theirs.find(true)], others: is_theirs.count(it => it) - 1 }
}

fn Guests.has(self, address: Str) -> Bool {
  @attending.get(@attending.partition_point(other => other < address)) is some(found)
    and found == address
}

// A kind of event, by who attends. Rosters let a search skip the events that share nobody with
// another. One person's agenda uses only `attended`, for what that person attends.
pub type Roster =
  | attended     // Every event, unless all its guests have declined.
  | guestless    // Those that name nobody, and so are everyone's.
  | guest(Text)  // Those that name this person, who attends.

pub spec fn People.is_on(self, roster: Roster, person: Text?) -> Bool {
  if person is some(address) { return roster == :attended and @includes(address) }
  match roster {
    :attended => any address: Text { @includes(address) }
    :guestless => self is :everyone
    :guest(address) => self is :only(_) and @includes(address)
  }
}

// Whether an event with these people has to look for its clashes on this roster. One that's
// everyone's may clash with anything that's attended. One with guests may only clash with those
// guests' events, and with guestless ones. `rosters_find_who_meets` proves that that's enough.
pub spec fn People.has_rivals_on(self, roster: Roster, person: Text?) -> Bool {
  if person is not none or self is :everyone {
    return roster == :attended and @is_on(roster, person)
  }

  match roster {
    :attended => false
    :guestless => @is_on(:attended, person)
    :guest(_) => @is_on(roster, person)
  }
}

// The rosters that an event with these people is on.
pub fn People.rosters(self, person: Text?) -> List<Roster> {
  claim every roster: Roster { result.has(roster) == @is_on(roster, person) }
  claim result.all_distinct(roster => roster)

  if person is some(address) {
    return if @includes(address) { [:attended] } else { [] }
  }

  :only(guests) = self else return [:attended, :guestless]
  guests.rosters(along_with: :attended)
}

// The rosters that have, between them, just the events that share somebody with these people.
pub fn People.rival_rosters(self, person: Text?) -> List<Roster> {
  claim every roster: Roster { result.has(roster) == @has_rivals_on(roster, person) }

  if person is not none { return @rosters(person) }
  :only(guests) = self else return [:attended]
  guests.rosters(along_with: :guestless)
}

pub proof fn rosters_find_who_meets(a: People, b: People, person: Text?) {
  claim a.meets(b, person)
    == any roster: Roster { a.has_rivals_on(roster, person) and b.is_on(roster, person) }

  prove every address: Text {
    if person is none and a.includes(address) and b.includes(address) {
      (a.has_rivals_on(:attended, person) and b.is_on(:attended, person))
        or (a.has_rivals_on(:guestless, person) and b.is_on(:guestless, person))
        or (a.has_rivals_on(:guest(address), person) and b.is_on(:guest(address), person))
    }
  }

  prove if person is not none and a.meets(b, person) {
    a.has_rivals_on(:attended, person) and b.is_on(:attended, person)
  }
}

// There are none at all if nobody attends.
fn Guests.rosters(self, along_with: Roster) -> List<Roster> {
  var found = @attending.map(address => Roster.guest(address))
  if not found.is_empty() { found.push(along_with) }
  found
}
