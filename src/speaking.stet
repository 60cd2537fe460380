// Fits one speaker's routes together, so that the team can work them all at once.
part proofs/speaking

import ./bookings { Booking, Participant }
import ./chains { Chain, Link, is_chain }
import ./goals { route_goal }
import ./names { Name }
import ./planning { plan_around }
import ./plans { Plan, Speech, is_chain_for, is_plan_for, is_solvable, uses_only }
import ./promises {
  are_all_allowed_links, can_rest, gives_rest, has_plan, has_plan_to_rest, is_in_the_way, is_plan,
  is_qualified, is_required_pair, lacks_plan, must_reach, reaches_everyone, spares,
}
import ./relieving { are_usable, can_relieve, moves_few, plan_for_rest }
import ./routes {
  Change, Rest, Route, has_right_changes, has_right_rests, is_right, is_right_rest, plan_rest,
  tired_by, tires,
}
import ./speeches { is_speech_of, speech_of }

// The speaker has no plan, or has one but none that lets this interpreter rest.
pub data TooMuch { speaker: Name, resting: Name? }

// What happens while one participant speaks. There's a route to each participant, in the booking's
// order, so that a listener has the same position here as in a speech and in a plan. That takes a
// placeholder from the speaker to themselves. Without it the positions would depend on who speaks,
// and speakers with the same speech couldn't share their plans.
pub data Turn { routes: List<Route>, too_much: List<TooMuch> }

// There's a right route to each participant.
pub spec fn are_routes_from(booking: Booking, speaker: Participant, routes: [Route]) -> Bool {
  routes.size == booking.participants.size and every at, listener in booking.participants {
    is_right(booking, speaker, listener, routes[at])
  }
}

pub spec fn is_right_turn(booking: Booking, speaker: Participant, turn: Turn) -> Bool {
  are_routes_from(booking, speaker, turn.routes)
    and shows_plans(booking, speaker, turn.routes)
    and every entry: TooMuch {
      turn.too_much.has(entry)
        == (entry.speaker == speaker.name and lacks_plan(booking, speaker, entry.resting))
    }
}

// The speaker's chains form a plan, and what's shown for each interpreter's rest forms one that
// rests them, wherever there is such a plan.
pub spec fn shows_plans(booking: Booking, speaker: Participant, routes: [Route]) -> Bool {
  (if has_plan(booking, speaker) {
    any plan: Plan {
      is_plan(booking, speaker, plan) and shows(booking, speaker, routes, plan, none)
    }
  })
    and every name: Name {
      if has_plan_to_rest(booking, speaker, name) {
        any plan: Plan {
          is_plan(booking, speaker, plan)
            and gives_rest(booking, plan, name)
            and shows(booking, speaker, routes, plan, name)
        }
      }
    }
}

// The speaker's required routes have the plan's chains, as usual or while this person rests.
pub spec fn shows(
  booking: Booking,
  speaker: Participant,
  routes: [Route],
  plan: [Chain],
  resting: Name?,
) -> Bool {
  plan.size == booking.participants.size and every route in routes {
    every at, listener in booking.participants {
      if route.speaker == speaker.name
          and route.listener == listener.name
          and must_reach(booking, speaker, listener) {
        if resting is some(name) {
          shows_rest(route, name, plan, at)
        } else {
          route.chain == plan[at]
        }
      }
    }
  }
}

// The route has the plan's chain as a relief, as a change that's needed, or else as its usual one.
pub spec fn shows_rest(route: Route, resting: Name, plan: [Chain], at: Int) -> Bool {
  0 <= at < plan.size
    and (every rest in route.rests {
      if rest.interpreter == resting { rest.relief == plan[at] }
    })
    and (every change in route.changes {
      if change.resting == resting {
        change.chain == plan[at] and route.chain is some(usual) and is_in_the_way(usual, plan, at)
      }
    })
    and (route.has_rest_for(resting) or route.has_change_for(resting) or route.chain == plan[at])
}

// The plans for one speech. Anyone whom the usual plan doesn't tire can already rest in it.
pub data Plans {
  usual: Plan,
  during_rest: Map<Name, Plan>,  // These are in the order of the names.
  restless: List<Name>,          // These are tired by every plan.
}

// What has been found for each speech so far, since many speakers may have the same one.
pub type KnownPlans = Map<Speech, Plans?>

// Starts from routes that were each traced alone, and keeps them where they fit together.
pub fn plan_turn(
  booking: Booking,
  links: [Link],
  speaker: Participant,
  take alone: List<Route>,
  edit known: KnownPlans,
) -> Turn {
  proved require are_all_allowed_links(booking, links), are_routes_from(booking, speaker, alone)
  proved require booking.participants.all_distinct(participant => participant.name)
  proved require are_all_right(booking, links, known)
  proved require not booking.take_turns
  claim is_right_turn(booking, speaker, result) and are_all_right(booking, links, known)

  if leaves_someone_out(speaker, alone) { return Turn { routes: alone, too_much: [] } }

  speech = speech_of(booking, speaker)
  proof routes_can_be_wanted(booking, links, speaker, speech, alone)
  if not known.has(speech) { known[speech] = find_plans(booking, links, speech, alone) }
  turn_from(booking, links, speaker, speech, alone, known[speech])
}

// True if a required listener has no chain at all, which is reported as an unsupported pair. The
// placeholder doesn't count. It can lack a chain too, as for someone who signs but can't see signs.
fn leaves_someone_out(speaker: Participant, alone: [Route]) -> Bool {
  alone.any(route => route.listener != speaker.name and route.is_unsupported())
}

fn turn_from(
  booking: Booking,
  links: [Link],
  speaker: Participant,
  speech: Speech,
  take alone: List<Route>,
  found: Plans?,
) -> Turn {
  proved require are_all_allowed_links(booking, links), are_routes_from(booking, speaker, alone)
  proved require booking.participants.all_distinct(participant => participant.name)
  proved require is_speech_of(booking, speaker, speech), are_right(booking, links, speech, found)
  proved require reaches_everyone(booking, speaker), not booking.take_turns
  claim is_right_turn(booking, speaker, result)

  proof plans_match(booking, links, speaker, speech)
  plans = found
    else return Turn { routes: alone, too_much: [TooMuch { speaker: speaker.name, resting: none }] }

  proof plans_are_the_speakers(booking, links, speaker, speech, plans)
  var routes = alone
  for at, listener in booking.participants {
    // A planned route is right for its pair, as the one that it replaces was.
    invariant are_routes_from(booking, speaker, routes)

    if booking.is_listening(speaker, listener) {
      routes[at] = planned_route(booking, links, speaker, at, plans)
    }
  }

  proof plans_are_shown(booking, links, speaker, speech, plans, routes)
  Turn { routes, too_much: rests_missed(speaker.name, plans.restless) }
}

fn rests_missed(speaker: Name, restless: [Name]) -> List<TooMuch> {
  claim every entry: TooMuch {
    result.has(entry)
      == (entry.speaker == speaker and entry.resting is some(name) and restless.has(name))
  }

  restless.map(name => TooMuch { speaker, resting: name })
}

fn find_plans(booking: Booking, links: [Link], speech: Speech, alone: [Route]) -> Plans? {
  proved require are_usable(booking, links, speech, alone)
  claim are_right(booking, links, speech, result)

  shortest: List<Chain?> = List.filled_by(alone.size, at => if speech.audience[at] is none {
    none
  } else {
    alone[at].chain
  })

  usual = try plan_around(shortest, links, speech)

  var during_rest = Map<Name, Plan>(), restless = List<Name>()
  tired = all_tired_by(booking, usual)
  for done, name in tired {
    invariant every earlier in tired[..done] { during_rest.has(earlier) or restless.has(earlier) }

    if plan_for_rest(booking, links, speech, alone, usual, name) is some(plan) {
      during_rest[name] = plan
    } else {
      restless.push(name)
    }
  }

  Plans { usual, during_rest, restless }
}

pub fn all_tired_by(booking: Booking, plan: [Chain]) -> List<Name> {
  claim every name: Name { result.has(name) or gives_rest(booking, plan, name) }

  Set.of(plan.flat_map(chain => tired_by(booking, chain))).keys().sorted()
}

// Lists the rests that move a listener to another chain, apart from those that have a relief there.
fn changes_for(booking: Booking, plans: Plans, at: Size) -> List<Change> {
  proved require at < plans.usual.size, every _, plan in plans.during_rest { at < plan.size }
  claim are_changes(booking, plans, at, result)

  var changes = List<Change>()
  for resting, plan in plans.during_rest {
    if plan[at] != plans.usual[at] and not tires(booking, plans.usual[at], resting) {
      changes.push(Change { resting, chain: plan[at] })
    }
  }

  changes
}

fn planned_route(
  booking: Booking,
  links: [Link],
  speaker: Participant,
  at: Size,
  plans: Plans,
) -> Route {
  require at < booking.participants.size
  proved require are_all_allowed_links(booking, links)
  proved require must_reach(booking, speaker, booking.participants[at])
  proved require are_plans_of(booking, speaker, plans), not booking.take_turns
  claim is_right(booking, speaker, booking.participants[at], result)
    and is_planned(booking, result, plans, at)

  listener = booking.participants[at]
  goal = route_goal(booking, speaker, listener)

  rests = tired_by(booking, plans.usual[at]).map(interpreter => {
    if plans.during_rest.get(interpreter) is some(plan) {
      Rest { interpreter, relief: plan[at] }
    } else {
      plan_rest(booking, links, goal, interpreter)
    }
  })

  route = Route {
    speaker: speaker.name,
    listener: listener.name,
    is_required: true,
    chain: plans.usual[at],
    rests,
    changes: changes_for(booking, plans, at),
  }

  prove every other: Chain {
    is_chain(other, links, goal) == is_qualified(booking, speaker, listener, other)
  }

  prove every rest in route.rests { is_right_rest(booking, links, goal, rest) }
  prove has_right_rests(booking, speaker, listener, route)
  prove has_right_changes(booking, speaker, route)
  proof rests_make_route_right(booking, speaker, listener, route)
  route
}
