// Fits one speaker's routes together, so that the team can work them all at once.
import ./bookings { Booking, Languages, Participant }
import ./chains { Chain, Goal, Link }
import ./names { Name }
import ./planning { plan_around }
import ./plans { Plan, Speech }
import ./routes { Rest, Route, plan_rest, tired_by, while_resting }

// The speaker has no plan, or has one but none that lets this interpreter rest.
pub data TooMuch { speaker: Name, resting: Name? }

// What happens while one participant speaks.
pub data Turn {
  routes: List<Route>,  // There's one to each participant, in the booking's order.
  too_much: List<TooMuch>,
}

pub fn speech_of(booking: Booking, speaker: Participant) -> Speech {
  audience = booking.participants.map(listener => targets_for(booking, speaker, listener))
  Speech { sources: speaker.expresses, audience, max_links: booking.rules.max_relay }
}

fn targets_for(booking: Booking, speaker: Participant, listener: Participant) -> Languages? {
  if speaker.expresses.any(language => listener.understands.has(language)) { return none }
  if is_listening(booking, speaker, listener) { listener.understands } else { none }
}

fn is_listening(booking: Booking, speaker: Participant, listener: Participant) -> Bool {
  speaker.name != listener.name and booking.requires(speaker.name, listener.name)
}

// The plans for one speech. Anyone whom the usual plan doesn't tire can already rest in it.
pub data Plans {
  usual: Plan,
  reliefs: Map<Name, Plan>,
  restless: List<Name>,  // These are tired by every plan.
}

// What has been found for each speech so far, since many speakers may have the same one.
pub type KnownPlans = Map<Speech, Plans?>

// Starts from routes that were each traced alone, and keeps them where they fit together.
pub fn plan_turn(
  booking: Booking,
  links: [Link],
  speaker: Participant,
  take alone: List<Route>,
  edit known: KnownPlans,
) -> Turn {
  speech = speech_of(booking, speaker)
  for at, route in alone {
    if speech.audience[at] is not none and route.chain is none {
      return Turn { routes: alone, too_much: [] }
    }
  }

  if not known.has(speech) { known[speech] = find_plans(booking, links, speech, alone) }
  plans = known[speech]
    else return Turn { routes: alone, too_much: [TooMuch { speaker: speaker.name, resting: none }] }

  routes = List.filled_by(alone.size, at => {
    if is_listening(booking, speaker, booking.participants[at]) {
      planned_route(booking, links, speaker, at, plans)
    } else {
      alone[at]
    }
  })

  too_much = plans.restless.map(name => TooMuch { speaker: speaker.name, resting: name })
  Turn { routes, too_much }
}

fn find_plans(booking: Booking, links: [Link], speech: Speech, alone: [Route]) -> Plans? {
  wanted: List<Chain?> = List.filled_by(alone.size, at => if speech.audience[at] is none {
    none
  } else {
    alone[at].chain
  })

  usual = try plan_around(wanted, links, speech)

  var reliefs = Map<Name, Plan>(), restless = List<Name>()
  for name in Set.of(usual.flat_map(chain => tired_by(booking, chain))).keys().sorted() {
    shown = List.filled_by(usual.size, at => relief_shown(booking, alone[at], usual[at], name))
    if plan_around(shown, while_resting(booking, links, name), speech) is some(relief) {
      reliefs[name] = relief
    } else {
      restless.push(name)
    }
  }

  Plans { usual, reliefs, restless }
}

// Finds the route's relief for the interpreter, if it would still be shown under the planned chain.
fn relief_shown(booking: Booking, route: Route, planned: [Link], interpreter: Name) -> Chain? {
  is_tired =
    planned.any(link => link.interpreter == interpreter and booking.needs_partner(link.direction))
  if not is_tired { return none }
  (try route.rests.first_where(rest => rest.interpreter == interpreter)).relief
}

fn planned_route(
  booking: Booking,
  links: [Link],
  speaker: Participant,
  at: Size,
  plans: Plans,
) -> Route {
  listener = booking.participants[at]
  goal = Goal {
    sources: speaker.expresses,
    targets: listener.understands,
    max_links: booking.rules.max_relay,
  }

  rests = tired_by(booking, plans.usual[at]).map(interpreter => {
    if plans.reliefs.get(interpreter) is some(relief) {
      Rest { interpreter, relief: relief[at] }
    } else {
      plan_rest(booking, links, goal, interpreter)
    }
  })

  Route {
    speaker: speaker.name,
    listener: listener.name,
    is_required: true,
    chain: plans.usual[at],
    rests,
  }
}
