// A slow, plain reading of the spec, which tries every sequence of interpreters. It shares only
// types with the library.
import random
import ./bookings { Booking, Interpreter, Participant, SoloMinutes }
import ./chains { Chain, Link }
import ./languages { Direction, Language }
import ./names { Name }
import ./samples { asl, bsl, english, meeting, spanish, tactile_asl, tactile_bsl }
import ./staffing { SetAside }
import ./suggestions { Lineup, Recruit, Request, UnmetRequest }

pub fn all_chains(booking: Booking, speaker: Participant, listener: Participant) -> List<Chain> {
  speaker.expresses.flat_map(language => chains_after(booking, [], language, listener))
}

fn chains_after(
  booking: Booking,
  begun: [Link],
  language: Language,
  listener: Participant,
) -> List<Chain> {
  var found = List<Chain>()
  if listener.understands.has(language) { found.push(begun) }
  if begun.size == booking.rules.max_relay { return found }

  for interpreter in booking.interpreters {
    is_busy = begun.any(link => link.interpreter == interpreter.name)
    if is_busy or not may_work(booking, interpreter) { continue }
    for direction in interpreter.directions {
      if direction.from != language { continue }
      longer = begun + [Link { interpreter: interpreter.name, direction }]
      found += chains_after(booking, longer, direction.to, listener)
    }
  }

  found
}

fn may_work(booking: Booking, interpreter: Interpreter) -> Bool {
  booking.team.has(interpreter.name)
    and not takes_part(booking, interpreter.name)
    and booking.participants.all(participant => not participant.declines.has(interpreter.name))
    and booking.rules.subjects[booking.subject].all(needed => interpreter.credentials.has(needed))
}

// Drawn names that stand for one person differ only in case.
fn takes_part(booking: Booking, name: Name) -> Bool {
  booking.participants.any(participant => participant.name.equals_no_case_ascii(name))
}

// True if the chain has this interpreter work in a language for longer than they may alone.
pub fn tires(booking: Booking, chain: [Link], name: Name) -> Bool {
  chain.any(link => {
    sides = [link.direction.from, link.direction.to]
    link.interpreter == name and sides.any(language => is_too_long(booking, language))
  })
}

fn is_too_long(booking: Booking, language: Language) -> Bool {
  match language.modality {
    :signed => booking.minutes > booking.rules.solo_minutes.signed
    :spoken => booking.minutes > booking.rules.solo_minutes.spoken
    :tactile => booking.minutes > booking.rules.solo_minutes.tactile
  }
}

pub fn needs_link(speaker: Participant, listener: Participant) -> Bool {
  not speaker.expresses.any(language => listener.understands.has(language))
}

// True if the chains to two different listeners can be worked at once.
pub fn go_together(first: [Link], second: [Link]) -> Bool {
  for i, a in first {
    for j, b in second {
      if a.interpreter != b.interpreter { continue }
      if a.direction != b.direction { return false }
      if a.direction.to.modality is not :tactile { continue }
      next = first.get(i + 1) else return false
      if second.get(j + 1)?.interpreter != next.interpreter { return false }
    }
  }

  true
}

// True if one of each listener's chains can be chosen so that they all go together.
pub fn can_choose(choices: [List<Chain>]) -> Bool {
  at = choices.find_min_by(chains => chains.size) else return true
  others = choices[..at] + choices[at + 1..]
  choices[at].any(
    chosen => can_choose(others.map(chains => chains.filter(chain => go_together(chosen, chain))))
  )
}

pub fn listeners_of(booking: Booking, speaker: Participant) -> List<Participant> {
  booking.participants.filter(
    listener => listener != speaker and is_required(booking, [speaker.name, listener.name])
  )
}

// Lists every chain to each of the speaker's required listeners.
pub fn choices_of(booking: Booking, speaker: Participant) -> List<List<Chain>> {
  listeners_of(booking, speaker).map(listener => all_chains(booking, speaker, listener))
}

pub fn sparing(booking: Booking, choices: [List<Chain>], name: Name) -> List<List<Chain>> {
  choices.map(chains => chains.filter(chain => not tires(booking, chain, name)))
}

// Lists whose rests leave the speaker with no plan. If they never have one, it has just none.
pub fn too_much_for(booking: Booking, speaker: Participant) -> List<Name?> {
  choices = choices_of(booking, speaker)
  if choices.any(chains => chains.is_empty()) { return [] }
  if not can_choose(choices) { return [none] }
  stuck = booking.team.filter(name => not can_choose(sparing(booking, choices, name)))
  stuck.sorted().map(name => name)
}

pub fn has_all_plans(booking: Booking) -> Bool {
  booking.participants.all(
    speaker => can_choose(choices_of(booking, speaker)) and too_much_for(booking, speaker) == []
  )
}

pub data Verdict {
  unsupported: List<(Name, Name)> = [],
  overloaded: Set<Name> = Set(),
  too_much: List<(Name, Name?)> = [],
}

pub fn verdict(booking: Booking) -> Verdict {
  var found = Verdict {}
  for i, speaker in booking.participants {
    for j, listener in booking.participants {
      if i == j or not is_required(booking, [speaker.name, listener.name]) { continue }
      possible = all_chains(booking, speaker, listener)
      if possible.is_empty() {
        found.unsupported.push((speaker.name, listener.name))
        continue
      }

      for name in booking.team {
        if possible.all(chain => tires(booking, chain, name)) { found.overloaded.add(name) }
      }
    }
  }

  if booking.take_turns { return found }
  for speaker in booking.participants {
    for resting in too_much_for(booking, speaker) {
      if resting is some(name) and found.overloaded.has(name) { continue }
      found.too_much.push((speaker.name, resting))
    }
  }

  found
}

pub fn passes(booking: Booking) -> Bool {
  if booking.take_turns { verdict(booking) == Verdict {} } else { has_all_plans(booking) }
}

pub fn passes_with(booking: Booking, team: [Name]) -> Bool { passes(Booking { ..booking, team }) }

pub fn bookable(booking: Booking) -> List<Name> {
  booking.interpreters
    .filter(
      each => not booking.team.has(each.name)
        and may_work(Booking { ..booking, team: [each.name] }, each)
    )
    .map(each => each.name)
}

// Lists the ways to choose this many, with those whose first people are earliest coming first.
fn choices_among(people: [Name], size: Int) -> List<List<Name>> {
  if size == 0 { return [[]] }
  first = people.first() else return []
  choices_among(people[1..], size - 1).map(others => [first] + others)
    + choices_among(people[1..], size)
}

// True if someone asked for this interpreter, and they may work.
fn is_wanted(booking: Booking, name: Name) -> Bool {
  booking.participants.any(participant => participant.requests.has(name))
    and bookable(Booking { ..booking, team: [] }).has(name)
}

pub fn to_book(booking: Booking) -> List<Name>? {
  people = bookable(booking)
  for size in 0..=people.size {
    for further in choices_among(people.filter(name => not is_wanted(booking, name)), size) {
      choice = people.filter(name => is_wanted(booking, name) or further.has(name))
      if passes_with(booking, booking.team + choice) { return choice }
    }
  }

  none
}

pub fn lineup_for(booking: Booking) -> Lineup? {
  booked = try to_book(booking)
  var kept = copy booking.team
  for at in reverse 0..booking.team.size {
    if is_wanted(booking, kept[at]) { continue }
    if passes_with(booking, kept[..at] + kept[at + 1..] + booked) { kept.remove(at) }
  }

  recruits = booked.map(name => {
    staying = kept + booked.filter(other => other != name)
    able = bookable(booking)
      .filter(other => not booked.has(other) and passes_with(booking, staying + [other]))
    Recruit { name, stand_ins: able.first_items(if is_wanted(booking, name) { 0 } else { 3 }) }
  })

  var requests = List<Request>()
  for interpreter in booking.interpreters {
    if not (kept + booked).has(interpreter.name) { continue }
    var requested_by = List<Name>()
    for participant in booking.participants {
      if participant.requests.has(interpreter.name) { requested_by.push(participant.name) }
    }

    if requested_by != [] {
      requests.push(Request { interpreter: interpreter.name, requested_by })
    }
  }

  Lineup { proposed: booking.team, kept, booked: recruits, requests }
}

pub fn unmet_requests(booking: Booking) -> List<UnmetRequest> {
  var found = List<UnmetRequest>()
  for interpreter in booking.interpreters {
    name = interpreter.name
    askers = booking.participants.filter(each => each.requests.has(name))
    if askers == [] or is_wanted(booking, name) { continue }
    needed = booking.rules.subjects[booking.subject]
    reasons = SetAside {
      interpreter: name,
      is_participant: takes_part(booking, name),
      declined_by: booking.participants
        .filter(each => each.declines.has(name))
        .map(each => each.name),
      missing_credentials: needed.filter(each => not interpreter.credentials.has(each)),
    }

    request = Request { interpreter: name, requested_by: askers.map(each => each.name) }
    found.push(UnmetRequest { request, reasons })
  }

  found
}

// True if two people are to be described when no one person would do.
pub fn may_advise_two(booking: Booking) -> Bool {
  booking.take_turns or booking.participants.all(speaker => {
    linked = listeners_of(booking, speaker).filter(listener => needs_link(speaker, listener))
    kinds = linked.map(listener => Set.of(listener.understands))
    is_touched = kinds.any(kind => kind.any(language => language.modality is :tactile))
    linked.size <= 1 or not is_touched and kinds.all(kind => kind == kinds[0])
  })
}

fn is_required(booking: Booking, both: [Name]) -> Bool {
  pairs = booking.required_pairs else return true
  pairs.any(pair => both.has(pair.0) and both.has(pair.1))
}

// Lists the languages that anyone in the booking has.
pub fn languages_in(booking: Booking) -> List<Language> {
  worked = booking.interpreters.flat_map(interpreter => interpreter.directions.flat_map(way => [
    way.from,
    way.to,
  ]))
  Set.of(booking.participants.flat_map(each => each.expresses + each.understands) + worked).keys()
}

const world: List<Language> = [english, asl, spanish, tactile_asl, bsl]

pub fn all_directions(known: [Language] = world) -> List<Direction> {
  known.flat_map(from => known.filter(to => to != from).map(to => Direction { from, to }))
}

// Draws a small booking over a few languages, so that relays, refusals and rests often interact.
pub fn random_booking(edit rng: random.Rng) -> Booking {
  known = world[..3 + rng.below(3)]
  var booking = meeting([], random_interpreters(edit rng, known))
  for i in 0..[2, 2, 2, 3, 3, 4, 5, 6][rng.below(8)] {
    expresses = some_languages(edit rng, known)
    understands = if rng.below(3) == 0 { some_languages(edit rng, known) } else { expresses }
    declines = some_of(edit rng, booking.team, 4)
    booking.participants.push(Participant { name: "P{i}", expresses, understands, declines })
  }

  booking.team = some_of(edit rng, booking.team, 90)
  rng.shuffle(edit booking.team)
  if rng.below(2) == 0 {
    booking.required_pairs = random_pairs(edit rng, booking.participants)
  }

  booking.minutes = [1, 30, 31, 60, 61, 120, 121, Int.max_value()][rng.below(8)]
  booking.rules.solo_minutes = SoloMinutes {
    signed: random_limit(edit rng),
    spoken: random_limit(edit rng),
    tactile: random_limit(edit rng),
  }

  booking.rules.max_relay = [1, 2, 2, 3, 4, Int.max_value()][rng.below(6)]
  if rng.below(2) == 0 { booking.subject = "medical" }
  booking
}

// Draws a booking in which most pairs have a chain, but the team is stretched to work them at once.
pub fn busy_booking(edit rng: random.Rng) -> Booking {
  var known = world + [tactile_bsl]
  rng.shuffle(edit known)
  known.truncate(3 + rng.below(2))

  percent = [20, 30, 45][rng.below(3)]
  interpreters = interpreter_names[..3 + rng.below(4)].map(name => Interpreter {
    name,
    directions: some_of(edit rng, all_directions(known), percent),
  })

  var booking = meeting([], interpreters)
  for i in 0..3 + rng.below(3) {
    expresses = some_of(edit rng, known, 5) + [known[i % known.size]]
    understands = if rng.below(4) == 0 { some_languages(edit rng, known) } else { expresses }
    booking.participants.push(Participant { name: "P{i}", expresses, understands })
  }

  if rng.below(3) == 0 {
    booking.required_pairs = random_pairs(edit rng, booking.participants)
  }

  booking.minutes = [30, 45, 90, 150][rng.below(4)]

  // A larger team would have too many long chains for the model to try.
  longest = if interpreters.size <= 4 { Int.max_value() } else { 3 }
  booking.rules.max_relay = [1, 2, longest][rng.below(3)]
  booking
}

// Draws a booking with a short team, from a roster in which several have the same directions.
pub fn roster_booking(edit rng: random.Rng) -> Booking {
  var booking = if rng.below(3) == 0 { random_booking(edit rng) } else { busy_booking(edit rng) }
  for i in 0..min(booking.interpreters.size, 3) {
    var twin = booking.interpreters[rng.below(booking.interpreters.size)]
    twin.name = "Twin {i}"
    rng.shuffle(edit twin.directions)
    booking.interpreters.push(twin)
  }

  rng.shuffle(edit booking.interpreters)
  roster = booking.interpreters.map(interpreter => interpreter.name)
  booking.team = some_of(edit rng, roster, [0, 30, 60][rng.below(3)])
  rng.shuffle(edit booking.team)
  booking.take_turns = rng.below(4) == 0

  // The whole roster would have too many long chains for the model to try.
  booking.rules.max_relay = min(booking.rules.max_relay, if roster.size <= 6 { 3 } else { 2 })
  booking
}

// Has the participants ask for anyone on the roster, in any order, and now and then twice.
pub fn with_requests(edit rng: random.Rng, take booking: Booking) -> Booking {
  roster = booking.interpreters.map(interpreter => interpreter.name)
  percent = [3, 8, 25][rng.below(3)]
  var asking = booking
  for edit participant in asking.participants {
    participant.requests = some_of(edit rng, roster, percent)
    participant.requests += some_of(edit rng, participant.requests, 20)
    rng.shuffle(edit participant.requests)
  }

  asking
}

// Gives some of the participants the name of someone on the roster, now and then in capitals.
pub fn with_interpreters_present(edit rng: random.Rng, take booking: Booking) -> Booking {
  var mixed = booking, names = Map<Name, Name>()
  for at, edit participant in mixed.participants {
    var name = participant.name
    if mixed.interpreters.get(at) is some(interpreter) and rng.below(4) == 0 {
      name = if rng.below(2) == 0 { interpreter.name } else { Name(interpreter.name.upper_ascii()) }
    }

    names[participant.name] = name
    participant.name = name
  }

  mixed.required_pairs =
    mixed.required_pairs.map(pairs => pairs.map(pair => (names[pair.0], names[pair.1])))
  mixed
}

// Some have the names that the library gives the newcomer whom it imagines.
const interpreter_names: List<Name> = ["Ana", "newcomer", "Bo", "newcomer+", "Cy", "Dee"]

fn random_interpreters(edit rng: random.Rng, known: [Language]) -> List<Interpreter> {
  interpreter_names[..rng.below(7)].map(name => Interpreter {
    name,
    directions: some_of(edit rng, all_directions(known), 25),
    credentials: some_of<Name>(edit rng, ["certified", "medical", "legal"], 85),
  })
}

// A pair may be written either way around, or more than once.
fn random_pairs(edit rng: random.Rng, people: [Participant]) -> List<(Name, Name)> {
  List.filled_by(1 + rng.below(people.size), _ => {
    first = rng.below(people.size)
    second = (first + 1 + rng.below(people.size - 1)) % people.size
    (people[first].name, people[second].name)
  })
}

fn random_limit(edit rng: random.Rng) -> Size { [0, 30, 60, 60, 120, 120][rng.below(6)] }

fn some_languages(edit rng: random.Rng, known: [Language]) -> List<Language> {
  some_of(edit rng, known, 10) + [known[rng.below(known.size)]]
}

pub fn some_of<T: Copy>(edit rng: random.Rng, items: [T], percent: Int) -> List<T> {
  items.filter(_ => rng.below(100) < percent)
}
