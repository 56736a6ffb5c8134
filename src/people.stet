// Who attends an event, as its ORGANIZER and ATTENDEE lines say.
import ./ical { Component }

// An event that names nobody is everyone's. Any other's occurrences share one copy of its guests.
pub type People = everyone | named(Frozen<Guests>)

// `attending` is in byte order. Somebody who declines in one line may still attend by another.
pub type Guests { attending: List<Text>, declining: List<Text> }
  claim @attending.all_distinct(address => address)

// What one line says of somebody.
pub type Answer = organizes | declined | invited

const mailto = "mailto:"

pub fn address_of(value: Str) -> Text { value.lower_ascii().trim().trim_prefix(mailto).trim() }

// Lists the address and the answer in each of the event's lines that names somebody.
pub fn mentions(event: Component) -> List<(Text, Answer)> {
  var found = List<(Text, Answer)>()
  for property in event.properties {
    answer = answer_in(property.name, property.parameter("PARTSTAT")) else continue
    address = address_of(property.value)

    // A mailto: that's still in it is malformed, as when a parameter has an unquoted colon.
    guess = if address.contains(mailto) { guessed_mention(property.name, address) } else { none }
    found.push(guess else (address, answer))
  }

  for damaged in event.damaged_lines {
    name = damaged.name else continue
    found.push(guessed_mention(name, damaged.text) else continue)
  }

  found.retain(((address, _)) => not address.is_empty())
  found
}

// There's no telling where a malformed line's parameters end, so it never declines, and its address
// is taken to follow the last mailto: in the text. Returns none if there isn't one.
fn guessed_mention(line_name: Str, text: Str) -> (Text, Answer)? {
  answer = try answer_in(line_name, status: none)
  lower = text.lower_ascii()
  [_, .., last] = lower.split_text(mailto).list() else return none
  (last.trim(), answer)
}

// Returns none for a line that isn't about people.
fn answer_in(line_name: Str, status: Str?) -> Answer? {
  match line_name {
    "ORGANIZER" => :organizes
    "ATTENDEE" if status is some(given) and given.equals_no_case_ascii("DECLINED") => :declined
    "ATTENDEE" => :invited
    else => none
  }
}

// Returns none if nobody is named.
pub fn People.of(mentioned: [(Text, Answer)]) -> People? {
  claim (result is none) == mentioned.is_empty()

  // Whoever is named attends, unless they have an ATTENDEE line, and all of those decline.
  claim if result is some(people) {
    every address: Text {
      people.includes(address)
        == (mentioned.has((address, :invited))
          or (mentioned.has((address, :organizes)) and not mentioned.has((address, :declined))))
    }
  }

  if mentioned.is_empty() { return none }

  var declining = Set<Text>(), attending = List<Text>()
  for at, (address, answer) in mentioned {
    invariant every other: Text {
      declining.has(other) == mentioned[..at].has((other, :declined))
    }

    if answer == :declined { declining.add(address) }
  }

  for at, (address, answer) in mentioned {
    invariant every other: Text {
      attending.has(other)
        == (mentioned[..at].has((other, :invited))
          or (mentioned[..at].has((other, :organizes)) and not declining.has(other)))
    }

    if answer == :invited or not declining.has(address) { attending.push(address) }
  }

  attending.sort()
  attending.dedup()
  :named(Frozen.of(Guests { attending, declining: declining.keys() }))
}

pub fn People.includes(self, address: Str) -> Bool {
  match self {
    :everyone => true
    :named(guests) => guests.attending.has(address)
  }
}

pub fn People.has_declined(self, address: Str) -> Bool {
  self is :named(guests) and guests.declining.has(address) and not @includes(address)
}

// Whether somebody attends both. If there's a person, it has to be them.
pub spec fn People.meets(self, other: People, person: Text?) -> Bool {
  if person is some(address) { return @includes(address) and other.includes(address) }
  any address: Text { @includes(address) and other.includes(address) }
}

// Of those who attend two events, the first address in byte order, and how many others there are.
pub data Shared { first: Text, others: Int }

// Returns none if either event is everyone's, or nobody attends both.
pub fn People.shared_with(self, other: People) -> Shared? {
  :named(ours) = self else return none
  :named(theirs) = other else return none
  if ours.attending.size > theirs.attending.size { return other.shared_with(self) }

  is_theirs = ours.attending.map(address => theirs.has(address))
  Shared { first: ours.attending[try is_theirs.find(true)], others: is_theirs.count(it => it) - 1 }
}

fn Guests.has(self, address: Str) -> Bool {
  @attending.get(@attending.partition_point(other => other < address)) is some(found)
    and found == address
}

// A kind of event, by who attends: those that anybody does, those that are everyone's, or those
// that name one person who does. They let a search skip the events that share nobody with another.
pub type Roster = anybody | everybody | person(Text)

pub spec fn People.is_on(self, roster: Roster, person: Text?) -> Bool {
  if person is some(address) { return roster == :anybody and @includes(address) }
  match roster {
    :anybody => any address: Text { @includes(address) }
    :everybody => self is :everyone
    :person(address) => self is :named(_) and @includes(address)
  }
}

pub spec fn People.looks_at(self, roster: Roster, person: Text?) -> Bool {
  if person is not none or self is :everyone {
    return roster == :anybody and @is_on(roster, person)
  }

  match roster {
    :anybody => false
    :everybody => @is_on(:anybody, person)
    :person(_) => @is_on(roster, person)
  }
}

// The rosters that an event with these people is on. One person's agenda needs only one.
pub fn People.rosters(self, person: Text?) -> List<Roster> {
  claim every roster: Roster { result.has(roster) == @is_on(roster, person) }
  claim result.all_distinct(roster => roster)

  if person is some(address) {
    return if @includes(address) { [:anybody] } else { [] }
  }

  :named(guests) = self else return [:anybody, :everybody]
  guests.rosters(along_with: :anybody)
}

// The rosters that have, between them, just the events that share somebody with these people.
pub fn People.rival_rosters(self, person: Text?) -> List<Roster> {
  claim every roster: Roster { result.has(roster) == @looks_at(roster, person) }

  if person is not none { return @rosters(person) }
  :named(guests) = self else return [:anybody]
  guests.rosters(along_with: :everybody)
}

pub proof fn rosters_find_who_meets(a: People, b: People, person: Text?) {
  claim a.meets(b, person)
    == any roster: Roster { a.looks_at(roster, person) and b.is_on(roster, person) }

  prove every address: Text {
    if person is none and a.includes(address) and b.includes(address) {
      (a.looks_at(:anybody, person) and b.is_on(:anybody, person))
        or (a.looks_at(:everybody, person) and b.is_on(:everybody, person))
        or (a.looks_at(:person(address), person) and b.is_on(:person(address), person))
    }
  }

  prove if person is not none and a.meets(b, person) {
    a.looks_at(:anybody, person) and b.is_on(:anybody, person)
  }
}

// There are none at all if nobody attends.
fn Guests.rosters(self, along_with: Roster) -> List<Roster> {
  var found = @attending.map(address => Roster.person(address))
  if not found.is_empty() { found.push(along_with) }
  found
}
