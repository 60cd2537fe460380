// Works out what one more interpreter would need for a team to pass.
//
// Nobody is in a chain twice, so each missing chain or relief takes just one of the newcomer's
// directions. Trying the directions one at a time therefore finds every way to fill each gap.
import ./bookings { Booking, Languages, Participant }
import ./chains { Link }
import ./languages { Direction }
import ./names { Name }
import ./routes { Route, trace_route }

// Describes someone whom no participant has declined, and with whom the team would pass.
pub data Newcomer {
  credentials: List<Name>,
  needs: List<Need>,
  needs_partner: Bool,  // If so, no one person is enough, but two who fit this description are.
}

// The newcomer has to work in at least one of these directions.
pub type Need = List<Direction>

// How a route would fare if the newcomer worked in just this direction, which gives it a chain.
data Trial { direction: Direction, overloaded: List<Name> }

// Returns none if no route fails the team.
pub fn newcomer_for(booking: Booking, links: [Link], traced: [Route]) -> Newcomer? {
  failing = failing_pairs(booking, traced)
  if failing.is_empty() { return none }

  newcomer = unused_name(booking.team)
  var team_needs = Set<Need>(), solo_needs = Set<Need>()
  for (speaker, listener) in failing {
    trials = try_directions(booking, links, newcomer, speaker, listener)
    team_needs.add(trials.map(trial => trial.direction))
    for member in booking.team { team_needs.add(sparing(member, trials)) }
    solo_needs.add(sparing(newcomer, trials))
  }

  needs_partner = solo_needs.any(need => need.is_empty())
  needs = if needs_partner { team_needs } else { team_needs.union(solo_needs) }
  Newcomer {
    credentials: booking.credentials(),
    needs: without_implied(needs.keys()),
    needs_partner,
  }
}

// Routes between the same languages fail in the same way, so this keeps one of each kind.
fn failing_pairs(booking: Booking, traced: [Route]) -> List<(Participant, Participant)> {
  people = Map.of(booking.participants, participant => (participant.name, participant))
  var pairs = Map<(Languages, Languages), (Participant, Participant)>()
  for route in traced {
    if not route.fails_team() { continue }
    speaker = people[route.speaker]
    listener = people[route.listener]
    pairs[(speaker.expresses, listener.understands)] = (speaker, listener)
  }

  pairs.values()
}

fn unused_name(team: [Name]) -> Name {
  var name = "newcomer"
  while team.has(Name(name)) { name += "+" }
  name
}

fn try_directions(
  booking: Booking,
  links: [Link],
  newcomer: Name,
  speaker: Participant,
  listener: Participant,
) -> List<Trial> {
  var trials = List<Trial>(), extended = copy links
  for direction in candidates(links, speaker, listener) {
    extended.push(Link { interpreter: newcomer, direction })
    route = trace_route(booking, extended, speaker, listener)
    if route.chain is not none {
      trials.push(Trial { direction, overloaded: route.overloaded() })
    }

    extended.truncate(links.size)
  }

  trials
}

// The newcomer takes the message from the speaker or a colleague, and passes it to the listener or
// a colleague.
fn candidates(links: [Link], speaker: Participant, listener: Participant) -> List<Direction> {
  sources = Set.of(speaker.expresses + links.map(link => link.direction.to)).keys()
  targets = Set.of(listener.understands + links.map(link => link.direction.from)).keys()
  sources.flat_map(from => targets.filter(to => to != from).map(to => Direction { from, to }))
}

// Lists the directions that leave this interpreter with the rest that they need.
fn sparing(interpreter: Name, trials: [Trial]) -> Need {
  trials.filter(trial => not trial.overloaded.has(interpreter)).map(trial => trial.direction)
}

// Drops each need that's met by anyone who meets a narrower one.
fn without_implied(needs: [Need]) -> List<Need> {
  var kept = List<Need>()
  for need in needs.sorted_by(each => each.size) {
    is_implied = kept.any(narrower => narrower.all(direction => need.has(direction)))
    if not is_implied { kept.push(need) }
  }

  kept
}
