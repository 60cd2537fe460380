// Fits one speaker's routes together, so that the team can work them all at once.
import ./bookings { Booking, Languages, Participant }
import ./chains { Chain, Goal, Link }
import ./names { Name }
import ./planning { plan_around }
import ./plans { Plan, Speech }
import ./routes { Rest, Route, plan_rest, tired_by, while_resting }

// The speaker has no plan, or has one but none that lets this interpreter rest.
pub data TooMuch { speaker: Name, resting: Name? }

// What happens while one participant speaks.
pub data Turn {
  routes: List<Route>,  // There's one to each participant, in the booking's order.
  too_much: List<TooMuch>,
}

pub fn speech_of(booking: Booking, speaker: Participant) -> Speech {
  audience = booking.participants.map(listener => targets_for(booking, speaker, listener))
  Speech { sources: speaker.expresses, audience, max_links: booking.rules.max_relay }
}

fn targets_for(booking: Booking, speaker: Participant, listener: Participant) -> Languages? {
  if speaker.expresses.any(language => listener.understands.has(language)) { return none }
  if is_listening(booking, speaker, listener) { listener.understands } else { none }
}

fn is_listening(booking: Booking, speaker: Participant, listener: Participant) -> Bool {
  speaker.name != listener.name and booking.requires(speaker.name, listener.name)
}

// Starts from routes that were each traced alone, and keeps them where they fit together.
pub fn plan_turn(
  booking: Booking,
  links: [Link],
  speaker: Participant,
  take alone: List<Route>,
) -> Turn {
  speech = speech_of(booking, speaker)
  var wanted = List<Chain?>()
  for at, route in alone {
    if speech.audience[at] is none {
      wanted.push(none)
    } else {
      wanted.push(route.chain else return Turn { routes: alone, too_much: [] })
    }
  }

  plan = plan_around(wanted, links, speech)
    else return Turn { routes: alone, too_much: [TooMuch { speaker: speaker.name, resting: none }] }

  // Anyone whom this plan doesn't tire can already rest in it.
  var reliefs = Map<Name, Plan>(), too_much = List<TooMuch>()
  for name in Set.of(plan.flat_map(chain => tired_by(booking, chain))).keys().sorted() {
    shown = List.filled_by(plan.size, at => relief_shown(booking, alone[at], plan[at], name))
    if plan_around(shown, while_resting(booking, links, name), speech) is some(relief) {
      reliefs[name] = relief
    } else {
      too_much.push(TooMuch { speaker: speaker.name, resting: name })
    }
  }

  routes = List.filled_by(alone.size, at => {
    if is_listening(booking, speaker, booking.participants[at]) {
      planned_route(booking, links, speaker, at, plan, reliefs)
    } else {
      alone[at]
    }
  })

  Turn { routes, too_much }
}

// Finds the route's relief for the interpreter, if it would still be shown under the planned chain.
fn relief_shown(booking: Booking, route: Route, planned: [Link], interpreter: Name) -> Chain? {
  is_tired =
    planned.any(link => link.interpreter == interpreter and booking.needs_partner(link.direction))
  if not is_tired { return none }
  (try route.rests.first_where(rest => rest.interpreter == interpreter)).relief
}

fn planned_route(
  booking: Booking,
  links: [Link],
  speaker: Participant,
  at: Size,
  plan: Plan,
  reliefs: Map<Name, Plan>,
) -> Route {
  listener = booking.participants[at]
  goal = Goal {
    sources: speaker.expresses,
    targets: listener.understands,
    max_links: booking.rules.max_relay,
  }

  rests = tired_by(booking, plan[at]).map(interpreter => {
    if reliefs.get(interpreter) is some(relief) {
      Rest { interpreter, relief: relief[at] }
    } else {
      plan_rest(booking, links, goal, interpreter)
    }
  })

  Route {
    speaker: speaker.name,
    listener: listener.name,
    is_required: true,
    chain: plan[at],
    rests,
  }
}
