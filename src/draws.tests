// Draws bookings at random, for the tests that compare the library with src/model.tests.
import random
import ./bookings { Booking, Interpreter, Participant, SoloMinutes }
import ./languages { Direction, Language }
import ./names { Name }
import ./samples { asl, bsl, english, meeting, spanish, tactile_asl, tactile_bsl }

// Lists the languages that anyone in the booking has.
pub fn languages_in(booking: Booking) -> List<Language> {
  worked = booking.interpreters.flat_map(interpreter => interpreter.directions.flat_map(way => [
    way.from,
    way.to,
  ]))
  Set.of(booking.participants.flat_map(each => each.expresses + each.understands) + worked).keys()
}

const world: List<Language> = [english, asl, spanish, tactile_asl, bsl]

pub fn all_directions(known: [Language] = world) -> List<Direction> {
  known.flat_map(from => known.filter(to => to != from).map(to => Direction { from, to }))
}

// Draws a small booking over a few languages, so that relays, refusals and rests often interact.
pub fn random_booking(edit rng: random.Rng) -> Booking {
  known = world[..3 + rng.below(3)]
  var booking = meeting([], random_interpreters(edit rng, known))
  for i in 0..[2, 2, 2, 3, 3, 4, 5, 6][rng.below(8)] {
    expresses = some_languages(edit rng, known)
    understands = if rng.below(3) == 0 { some_languages(edit rng, known) } else { expresses }
    declines = some_of(edit rng, booking.team, 4)
    booking.participants.push(Participant { name: "P{i}", expresses, understands, declines })
  }

  booking.team = some_of(edit rng, booking.team, 90)
  rng.shuffle(edit booking.team)
  if rng.below(2) == 0 {
    booking.required_pairs = random_pairs(edit rng, booking.participants)
  }

  booking.minutes = [1, 30, 31, 60, 61, 120, 121, Int.max_value()][rng.below(8)]
  booking.rules.solo_minutes = SoloMinutes {
    signed: random_limit(edit rng),
    spoken: random_limit(edit rng),
    tactile: random_limit(edit rng),
  }

  booking.rules.max_relay = [1, 2, 2, 3, 4, Int.max_value()][rng.below(6)]
  if rng.below(2) == 0 { booking.subject = "medical" }
  booking
}

// Draws a booking in which most pairs have a chain, but the team is stretched to work them at once.
pub fn busy_booking(edit rng: random.Rng) -> Booking {
  var known = world + [tactile_bsl]
  rng.shuffle(edit known)
  known.truncate(3 + rng.below(2))

  percent = [20, 30, 45][rng.below(3)]
  interpreters = interpreter_names[..3 + rng.below(4)].map(name => Interpreter {
    name,
    directions: some_of(edit rng, all_directions(known), percent),
  })

  var booking = meeting([], interpreters)
  for i in 0..3 + rng.below(3) {
    expresses = some_of(edit rng, known, 5) + [known[i % known.size]]
    understands = if rng.below(4) == 0 { some_languages(edit rng, known) } else { expresses }
    booking.participants.push(Participant { name: "P{i}", expresses, understands })
  }

  if rng.below(3) == 0 {
    booking.required_pairs = random_pairs(edit rng, booking.participants)
  }

  booking.minutes = [30, 45, 90, 150][rng.below(4)]

  // A larger team would have too many long chains for the model to try.
  longest = if interpreters.size <= 4 { Int.max_value() } else { 3 }
  booking.rules.max_relay = [1, 2, longest][rng.below(3)]
  booking
}

// Draws a busy booking in even rounds, and a random one in odd rounds.
pub fn busy_or_random(edit rng: random.Rng, round: Int) -> Booking {
  if round % 2 == 0 { busy_booking(edit rng) } else { random_booking(edit rng) }
}

// Draws a booking with a short team, from a roster in which several have the same directions.
pub fn roster_booking(edit rng: random.Rng) -> Booking {
  var booking = if rng.below(3) == 0 { random_booking(edit rng) } else { busy_booking(edit rng) }
  for i in 0..min(booking.interpreters.size, 3) {
    var twin = booking.interpreters[rng.below(booking.interpreters.size)]
    twin.name = "Twin {i}"
    rng.shuffle(edit twin.directions)
    booking.interpreters.push(twin)
  }

  rng.shuffle(edit booking.interpreters)
  roster = booking.interpreters.map(interpreter => interpreter.name)
  booking.team = some_of(edit rng, roster, [0, 30, 60][rng.below(3)])
  rng.shuffle(edit booking.team)
  booking.take_turns = rng.below(4) == 0

  // The whole roster would have too many long chains for the model to try.
  booking.rules.max_relay = min(booking.rules.max_relay, if roster.size <= 6 { 3 } else { 2 })
  booking
}

// Has the participants ask for anyone on the roster, in any order, and now and then twice.
pub fn with_requests(edit rng: random.Rng, take booking: Booking) -> Booking {
  roster = booking.interpreters.map(interpreter => interpreter.name)
  percent = [3, 8, 25][rng.below(3)]
  var asking = booking
  for edit participant in asking.participants {
    participant.requests = some_of(edit rng, roster, percent)
    participant.requests += some_of(edit rng, participant.requests, 20)
    rng.shuffle(edit participant.requests)
  }

  asking
}

// Gives some of the participants the name of someone on the roster, now and then in capitals.
pub fn with_interpreters_present(edit rng: random.Rng, take booking: Booking) -> Booking {
  var mixed = booking, names = Map<Name, Name>()
  for at, edit participant in mixed.participants {
    var name = participant.name
    if mixed.interpreters.get(at) is some(interpreter) and rng.below(4) == 0 {
      name = if rng.below(2) == 0 { interpreter.name } else { Name(interpreter.name.upper_ascii()) }
    }

    names[participant.name] = name
    participant.name = name
  }

  mixed.required_pairs =
    mixed.required_pairs.map(pairs => pairs.map(pair => (names[pair.0], names[pair.1])))
  mixed
}

// Some have the names that the library gives the newcomer whom it imagines.
const interpreter_names: List<Name> = ["Ana", "newcomer", "Bo", "newcomer+", "Cy", "Dee"]

fn random_interpreters(edit rng: random.Rng, known: [Language]) -> List<Interpreter> {
  interpreter_names[..rng.below(7)].map(name => Interpreter {
    name,
    directions: some_of(edit rng, all_directions(known), 25),
    credentials: some_of<Name>(edit rng, ["certified", "medical", "legal"], 85),
  })
}

// A pair may be written either way around, or more than once.
fn random_pairs(edit rng: random.Rng, people: [Participant]) -> List<(Name, Name)> {
  List.filled_by(1 + rng.below(people.size), _ => {
    first = rng.below(people.size)
    second = (first + 1 + rng.below(people.size - 1)) % people.size
    (people[first].name, people[second].name)
  })
}

fn random_limit(edit rng: random.Rng) -> Size { [0, 30, 60, 60, 120, 120][rng.below(6)] }

fn some_languages(edit rng: random.Rng, known: [Language]) -> List<Language> {
  some_of(edit rng, known, 10) + [known[rng.below(known.size)]]
}

pub fn some_of<T: Copy>(edit rng: random.Rng, items: [T], percent: Int) -> List<T> {
  items.filter(_ => rng.below(100) < percent)
}
