// A slow, plain reading of the spec, which tries every sequence of interpreters. It shares only
// types with the library.
import ./bookings { Booking, Interpreter, Participant }
import ./chains { Chain, Link }
import ./languages { Language }
import ./names { Name }
import ./staffing { SetAside }
import ./suggestions { Lineup, Recruit, Request, UnmetRequest }

pub fn all_chains(booking: Booking, speaker: Participant, listener: Participant) -> List<Chain> {
  speaker.expresses.flat_map(language => chains_after(booking, [], language, listener))
}

fn chains_after(
  booking: Booking,
  begun: [Link],
  language: Language,
  listener: Participant,
) -> List<Chain> {
  var found = List<Chain>()
  if listener.understands.has(language) { found.push(begun) }
  if begun.size == booking.rules.max_relay { return found }

  for interpreter in booking.interpreters {
    is_busy = begun.any(link => link.interpreter == interpreter.name)
    if is_busy or not may_work(booking, interpreter) { continue }
    for direction in interpreter.directions {
      if direction.from != language { continue }
      longer = begun + [Link { interpreter: interpreter.name, direction }]
      found += chains_after(booking, longer, direction.to, listener)
    }
  }

  found
}

fn may_work(booking: Booking, interpreter: Interpreter) -> Bool {
  booking.team.has(interpreter.name)
    and not takes_part(booking, interpreter.name)
    and booking.participants.all(participant => not participant.declines.has(interpreter.name))
    and booking.rules.subjects[booking.subject].all(needed => interpreter.credentials.has(needed))
}

// Drawn names that stand for one person differ only in case.
fn takes_part(booking: Booking, name: Name) -> Bool {
  booking.participants.any(participant => participant.name.equals_no_case_ascii(name))
}

// True if the chain has this interpreter work in a language for longer than they may alone.
pub fn tires(booking: Booking, chain: [Link], name: Name) -> Bool {
  chain.any(link => {
    sides = [link.direction.from, link.direction.to]
    link.interpreter == name and sides.any(language => is_too_long(booking, language))
  })
}

fn is_too_long(booking: Booking, language: Language) -> Bool {
  match language.modality {
    :signed => booking.minutes > booking.rules.solo_minutes.signed
    :spoken => booking.minutes > booking.rules.solo_minutes.spoken
    :tactile => booking.minutes > booking.rules.solo_minutes.tactile
  }
}

pub fn needs_link(speaker: Participant, listener: Participant) -> Bool {
  not speaker.expresses.any(language => listener.understands.has(language))
}

// True if the chains to two different listeners can be worked at once.
pub fn go_together(first: [Link], second: [Link]) -> Bool {
  for i, a in first {
    for j, b in second {
      if a.interpreter != b.interpreter { continue }
      if a.direction != b.direction { return false }
      if a.direction.to.modality is not :tactile { continue }
      next = first.get(i + 1) else return false
      if second.get(j + 1)?.interpreter != next.interpreter { return false }
    }
  }

  true
}

// True if one of each listener's chains can be chosen so that they all go together.
pub fn can_choose(choices: [List<Chain>]) -> Bool {
  at = choices.find_min_by(chains => chains.size) else return true
  others = choices[..at] + choices[at + 1..]
  choices[at].any(
    chosen => can_choose(others.map(chains => chains.filter(chain => go_together(chosen, chain))))
  )
}

pub fn listeners_of(booking: Booking, speaker: Participant) -> List<Participant> {
  booking.participants.filter(
    listener => listener != speaker and is_required(booking, [speaker.name, listener.name])
  )
}

// Lists every chain to each of the speaker's required listeners.
pub fn choices_of(booking: Booking, speaker: Participant) -> List<List<Chain>> {
  listeners_of(booking, speaker).map(listener => all_chains(booking, speaker, listener))
}

pub fn sparing(booking: Booking, choices: [List<Chain>], name: Name) -> List<List<Chain>> {
  choices.map(chains => chains.filter(chain => not tires(booking, chain, name)))
}

// Lists whose rests leave the speaker with no plan. If they never have one, it has just none.
pub fn too_much_for(booking: Booking, speaker: Participant) -> List<Name?> {
  choices = choices_of(booking, speaker)
  if choices.any(chains => chains.is_empty()) { return [] }
  if not can_choose(choices) { return [none] }
  stuck = booking.team.filter(name => not can_choose(sparing(booking, choices, name)))
  stuck.sorted().map(name => name)
}

pub fn has_all_plans(booking: Booking) -> Bool {
  booking.participants.all(
    speaker => can_choose(choices_of(booking, speaker)) and too_much_for(booking, speaker) == []
  )
}

pub data Verdict {
  unsupported: List<(Name, Name)> = [],
  overloaded: Set<Name> = Set(),
  too_much: List<(Name, Name?)> = [],
}

pub fn verdict(booking: Booking) -> Verdict {
  var found = Verdict {}
  for i, speaker in booking.participants {
    for j, listener in booking.participants {
      if i == j or not is_required(booking, [speaker.name, listener.name]) { continue }
      possible = all_chains(booking, speaker, listener)
      if possible.is_empty() {
        found.unsupported.push((speaker.name, listener.name))
        continue
      }

      for name in booking.team {
        if possible.all(chain => tires(booking, chain, name)) { found.overloaded.add(name) }
      }
    }
  }

  if booking.take_turns { return found }
  for speaker in booking.participants {
    for resting in too_much_for(booking, speaker) {
      if resting is some(name) and found.overloaded.has(name) { continue }
      found.too_much.push((speaker.name, resting))
    }
  }

  found
}

pub fn passes(booking: Booking) -> Bool {
  if booking.take_turns { verdict(booking) == Verdict {} } else { has_all_plans(booking) }
}

pub fn passes_with(booking: Booking, team: [Name]) -> Bool { passes(Booking { ..booking, team }) }

pub fn bookable(booking: Booking) -> List<Name> {
  booking.interpreters
    .filter(
      each => not booking.team.has(each.name)
        and may_work(Booking { ..booking, team: [each.name] }, each)
    )
    .map(each => each.name)
}

// Lists the ways to choose this many, with those whose first people are earliest coming first.
fn choices_among(people: [Name], size: Int) -> List<List<Name>> {
  if size == 0 { return [[]] }
  first = people.first() else return []
  choices_among(people[1..], size - 1).map(others => [first] + others)
    + choices_among(people[1..], size)
}

// True if someone asked for this interpreter, and they may work.
fn is_wanted(booking: Booking, name: Name) -> Bool {
  booking.participants.any(participant => participant.requests.has(name))
    and bookable(Booking { ..booking, team: [] }).has(name)
}

pub fn to_book(booking: Booking) -> List<Name>? {
  people = bookable(booking)
  for size in 0..=people.size {
    for further in choices_among(people.filter(name => not is_wanted(booking, name)), size) {
      choice = people.filter(name => is_wanted(booking, name) or further.has(name))
      if passes_with(booking, booking.team + choice) { return choice }
    }
  }

  none
}

pub fn lineup_for(booking: Booking) -> Lineup? {
  booked = try to_book(booking)
  var kept = copy booking.team
  for at in reverse 0..booking.team.size {
    if is_wanted(booking, kept[at]) { continue }
    if passes_with(booking, kept[..at] + kept[at + 1..] + booked) { kept.remove(at) }
  }

  recruits = booked.map(name => {
    staying = kept + booked.filter(other => other != name)
    able = bookable(booking)
      .filter(other => not booked.has(other) and passes_with(booking, staying + [other]))
    Recruit { name, stand_ins: able.first_items(if is_wanted(booking, name) { 0 } else { 3 }) }
  })

  var requests = List<Request>()
  for interpreter in booking.interpreters {
    if not (kept + booked).has(interpreter.name) { continue }
    var requested_by = List<Name>()
    for participant in booking.participants {
      if participant.requests.has(interpreter.name) { requested_by.push(participant.name) }
    }

    if requested_by != [] {
      requests.push(Request { interpreter: interpreter.name, requested_by })
    }
  }

  Lineup { proposed: booking.team, kept, booked: recruits, requests }
}

pub fn unmet_requests(booking: Booking) -> List<UnmetRequest> {
  var found = List<UnmetRequest>()
  for interpreter in booking.interpreters {
    name = interpreter.name
    askers = booking.participants.filter(each => each.requests.has(name))
    if askers == [] or is_wanted(booking, name) { continue }
    needed = booking.rules.subjects[booking.subject]
    reasons = SetAside {
      interpreter: name,
      is_participant: takes_part(booking, name),
      declined_by: booking.participants
        .filter(each => each.declines.has(name))
        .map(each => each.name),
      missing_credentials: needed.filter(each => not interpreter.credentials.has(each)),
    }

    request = Request { interpreter: name, requested_by: askers.map(each => each.name) }
    found.push(UnmetRequest { request, reasons })
  }

  found
}

// True if two people are to be described when no one person would do.
pub fn may_advise_two(booking: Booking) -> Bool {
  booking.take_turns or booking.participants.all(speaker => {
    linked = listeners_of(booking, speaker).filter(listener => needs_link(speaker, listener))
    kinds = linked.map(listener => Set.of(listener.understands))
    is_touched = kinds.any(kind => kind.any(language => language.modality is :tactile))
    linked.size <= 1 or not is_touched and kinds.all(kind => kind == kinds[0])
  })
}

fn is_required(booking: Booking, both: [Name]) -> Bool {
  pairs = booking.required_pairs else return true
  pairs.any(pair => both.has(pair.0) and both.has(pair.1))
}
