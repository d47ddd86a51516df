// The parts of a trip that need consent. A trip's plan, what a slip accepts, what was withdrawn and
// what's still missing are all Parts, so the rules about consent are arithmetic on sets.
import json { Json }
import sql { Row }
import time { Date }
import ./names { Name }

pub data Parts {
  dates: List<Date> = [],
  destinations: List<Name> = [],
  transportation: List<Name> = [],
  activities: List<Name> = [],
}

pub Parts is Json

// One part. A name is given by its key.
pub type Part = date(Date) | destination(Text) | transportation(Text) | activity(Text)

// The kinds of part that have names.
pub type Kind = destinations | transportation | activities
pub Kind is Json
pub Kind is Row

pub fn Kind.part(self, name: Name) -> Part {
  match self {
    :destinations => :destination(name.key)
    :transportation => :transportation(name.key)
    :activities => :activity(name.key)
  }
}

pub fn Parts.names(self, kind: Kind) -> edit List<Name> {
  match kind {
    :destinations => @destinations
    :transportation => @transportation
    :activities => @activities
  }
}

pub spec fn Parts.has(self, part: Part) -> Bool {
  match part {
    :date(date) => @dates.has(date)
    :destination(key) => any name in @destinations { name.key == key }
    :transportation(key) => any name in @transportation { name.key == key }
    :activity(key) => any name in @activities { name.key == key }
  }
}

pub spec fn Parts.has_no_repeats(self) -> Bool {
  every date: Date { @dates.count(other => other == date) <= 1 }
    and names_differ(@destinations)
    and names_differ(@transportation)
    and names_differ(@activities)
}

spec fn names_differ(names: [Name]) -> Bool {
  every key: Text { names.count(name => name.key == key) <= 1 }
}

pub fn Parts.includes(self, part: Part) -> Bool {
  claim result == @has(part)

  match part {
    :date(date) => @dates.has(date)
    :destination(key) => @destinations.any(name => name.key == key)
    :transportation(key) => @transportation.any(name => name.key == key)
    :activity(key) => @activities.any(name => name.key == key)
  }
}

pub fn Parts.is_empty(self) -> Bool {
  claim result == every part: Part { not @has(part) }

  prove every date in @dates { @has(:date(date)) }
  prove every name in @destinations { @has(:destination(name.key)) }
  prove every name in @transportation { @has(:transportation(name.key)) }
  prove every name in @activities { @has(:activity(name.key)) }
  @dates.is_empty()
    and @destinations.is_empty()
    and @transportation.is_empty()
    and @activities.is_empty()
}

fn is_among(name: Name, others: [Name]) -> Bool { others.any(other => other.key == name.key) }

pub fn Parts.without(self, other: Parts) -> Parts {
  claim every part: Part { result.has(part) == (@has(part) and not other.has(part)) }

  Parts {
    dates: @dates.filter(date => not other.dates.has(date)),
    destinations: @destinations.filter(name => not is_among(name, other.destinations)),
    transportation: @transportation.filter(name => not is_among(name, other.transportation)),
    activities: @activities.filter(name => not is_among(name, other.activities)),
  }
}

pub fn Parts.shared_with(self, other: Parts) -> Parts {
  claim every part: Part { result.has(part) == (@has(part) and other.has(part)) }

  @without(@without(other))
}

// This one's parts, and then the other's.
pub fn Parts.with_all(take self, other: Parts) -> Parts {
  claim every part: Part { result.has(part) == (@has(part) or other.has(part)) }

  Parts {
    dates: @dates + copy other.dates,
    destinations: @destinations + copy other.destinations,
    transportation: @transportation + copy other.transportation,
    activities: @activities + copy other.activities,
  }
}

pub fn Parts.list(self) -> List<Part> {
  claim every part: Part { result.has(part) == @has(part) }

  @dates.map(date => Part.date(date))
    + @destinations.map(name => Part.destination(name.key))
    + @transportation.map(name => Part.transportation(name.key))
    + @activities.map(name => Part.activity(name.key))
}

pub fn Parts.filter(self, keeps: pure fn(Part) -> Bool) -> Parts {
  claim every part: Part { result.has(part) == (@has(part) and keeps(part)) }

  Parts {
    dates: @dates.filter(date => keeps(:date(date))),
    destinations: @destinations.filter(name => keeps(:destination(name.key))),
    transportation: @transportation.filter(name => keeps(:transportation(name.key))),
    activities: @activities.filter(name => keeps(:activity(name.key))),
  }
}

// Has `to` wherever this has `from`.
pub fn Parts.respelled(self, kind: Kind, from: Name, to: Name) -> Parts {
  claim every part: Part {
    result.has(part)
      == ((@has(part) and part != kind.part(from))
        or (@has(kind.part(from)) and part == kind.part(to)))
  }

  var respelled = self
  respelled.names(kind) = @names(kind).map(name => if name.key == from.key { to } else { name })
  respelled
}

// As in "2030-05-03, Lake, Swim".
pub fn Parts.in_words(self) -> Text {
  names = @destinations + @transportation + @activities
  (@dates.map(date => "{date}") + names.map(name => "{name}")).join(", ")
}

fn first_dates(dates: [Date]) -> List<Date> {
  claim every date: Date { result.count(other => other == date) <= 1 }
  claim every date: Date { result.has(date) == dates.has(date) }

  var firsts = List<Date>()
  for date in dates { firsts.push_unique(date) }
  firsts
}

fn first_spellings(names: [Name]) -> List<Name> {
  claim names_differ(result)
  claim every name in result { names.has(name) }
  claim every name in names { result.any(first => first.key == name.key) }

  var firsts = List<Name>()
  for name in names {
    if not is_among(name, firsts) { firsts.push(name) }
  }

  firsts
}

// Keeps each part once, in its first spelling and place.
pub fn Parts.distinct(self) -> Parts {
  claim result.has_no_repeats()
  claim every part: Part { result.has(part) == @has(part) }

  Parts {
    dates: first_dates(@dates),
    destinations: first_spellings(@destinations),
    transportation: first_spellings(@transportation),
    activities: first_spellings(@activities),
  }
}

const max_of_a_kind = 50

// What a request may name.
pub type SentParts = Parts
  where not it.is_empty(), "must name at least one part",
    max(max(it.dates.size, it.destinations.size), max(it.transportation.size, it.activities.size))
      <= max_of_a_kind, "may have at most 50 parts of each kind"

// A trip goes somewhere on some day, so there's always something to consent to.
pub type Plan = SentParts
  where not it.dates.is_empty() and not it.destinations.is_empty(),
    "must have a date and a destination"
