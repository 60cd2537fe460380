// Lemmas that carry what the search finds for a speech over to the booking's own terms.
part of speaking

// A plan might give links to someone who needs none, but it can do without them.
pub proof fn plan_can_be_found(
  booking: Booking,
  links: [Link],
  speaker: Participant,
  speech: Speech,
  plan: Plan,
) {
  require is_speech_of(booking, speaker, speech), is_plan(booking, speaker, plan)
  require uses_only(plan, links), has_trimmed_form(plan, speech)
  claim is_solvable(links, speech)
  claim every name: Name {
    if gives_rest(booking, plan, name) { can_relieve(booking, links, speech, name) }
  }

  prove every trimmed: Plan {
    if is_trimmed(trimmed, plan, speech) {
      is_plan_for(trimmed, links, speech) and every name: Name {
        if gives_rest(booking, plan, name) { gives_rest(booking, trimmed, name) }
      }
    }
  }
}

spec fn is_trimmed(trimmed: [Chain], plan: [Chain], speech: Speech) -> Bool {
  trimmed.size == plan.size == speech.audience.size and every at, chain in trimmed {
    if speech.audience[at] is none { chain.size == 0 } else { chain == plan[at] }
  }
}

pub spec fn has_trimmed_form(plan: [Chain], speech: Speech) -> Bool {
  any trimmed: Plan { is_trimmed(trimmed, plan, speech) }
}

// This only covers values that code can hold, so it's kept apart from the lemma above, which is
// given lists that a proof has built.
pub proof fn can_be_trimmed(plan: Plan, speech: Speech) {
  require plan.size == speech.audience.size
  claim has_trimmed_form(plan, speech)

  empty: Chain = []
  chains =
    range_list(0, plan.size).map(at => if speech.audience[at] is none { empty } else { plan[at] })
  prove is_trimmed(chains, plan, speech)
}

pub proof fn plans_match(booking: Booking, links: [Link], speaker: Participant, speech: Speech) {
  require are_all_allowed_links(booking, links), is_speech_of(booking, speaker, speech)
  claim has_plan(booking, speaker) == is_solvable(links, speech)
  claim every name: Name {
    has_plan_to_rest(booking, speaker, name) == can_relieve(booking, links, speech, name)
  }

  prove every plan: Plan {
    if is_plan_for(plan, links, speech) { is_plan(booking, speaker, plan) }
  }

  prove every plan: Plan {
    if is_plan(booking, speaker, plan) {
      is_solvable(links, speech) and every name: Name {
        if gives_rest(booking, plan, name) { can_relieve(booking, links, speech, name) }
      }
    }
  } by {
    can_be_trimmed(plan, speech)
    plan_can_be_found(booking, links, speaker, speech, plan)
  }
}

spec fn are_plans_for_rests(
  booking: Booking,
  links: [Link],
  speech: Speech,
  usual: Plan,
  during_rest: Map<Name, Plan>,
) -> Bool {
  every name, plan in during_rest {
    is_plan_for(plan, links, speech)
      and gives_rest(booking, plan, name)
      and moves_few(booking, usual, name, plan)
  }
}

spec fn are_right(booking: Booking, links: [Link], speech: Speech, found: Plans?) -> Bool {
  plans = found else return not is_solvable(links, speech)
  is_plan_for(plans.usual, links, speech)
    and are_plans_for_rests(booking, links, speech, plans.usual, plans.during_rest)
    and (every name in plans.restless { not can_relieve(booking, links, speech, name) })
    and every name: Name {
      gives_rest(booking, plans.usual, name)
        or plans.during_rest.has(name)
        or plans.restless.has(name)
    }
}

pub spec fn are_all_right(booking: Booking, links: [Link], known: KnownPlans) -> Bool {
  every speech, found in known { are_right(booking, links, speech, found) }
}

proof fn routes_can_be_wanted(
  booking: Booking,
  links: [Link],
  speaker: Participant,
  speech: Speech,
  routes: [Route],
) {
  require are_all_allowed_links(booking, links), is_speech_of(booking, speaker, speech)
  require are_routes_from(booking, speaker, routes)
  claim are_usable(booking, links, speech, routes)

  prove every at, route in routes {
    every chain: Chain {
      if speech.audience[at] is not none and route.shows(chain) {
        is_chain_for(chain, links, speech, at)
      }
    }
  }
}

spec fn are_plans_of(booking: Booking, speaker: Participant, plans: Plans) -> Bool {
  is_plan(booking, speaker, plans.usual) and every name, plan in plans.during_rest {
    is_plan(booking, speaker, plan) and gives_rest(booking, plan, name)
  }
}

proof fn plans_are_the_speakers(
  booking: Booking,
  links: [Link],
  speaker: Participant,
  speech: Speech,
  plans: Plans,
) {
  require are_all_allowed_links(booking, links), is_speech_of(booking, speaker, speech)
  require are_right(booking, links, speech, plans)
  claim are_plans_of(booking, speaker, plans)
  claim every name: Name {
    plans.restless.has(name) == not can_relieve(booking, links, speech, name)
  }

  prove every plan: Plan {
    if is_plan_for(plan, links, speech) { is_plan(booking, speaker, plan) }
  }
}

spec fn are_changes(booking: Booking, plans: Plans, at: Int, changes: [Change]) -> Bool {
  0 <= at < plans.usual.size
    and (every change in changes {
      plans.during_rest.get(change.resting) is some(plan)
        and at < plan.size
        and change.chain == plan[at]
        and change.chain != plans.usual[at]
        and spares(booking, plans.usual[at], change.resting)
    })
    and every name, plan in plans.during_rest {
      at < plan.size
        and if plan[at] != plans.usual[at] and spares(booking, plans.usual[at], name) {
          any change in changes { change.resting == name }
        }
    }
}

spec fn is_planned(booking: Booking, route: Route, plans: Plans, at: Int) -> Bool {
  are_changes(booking, plans, at, route.changes)
    and route.chain == plans.usual[at]
    and every rest in route.rests {
      if plans.during_rest.get(rest.interpreter) is some(plan) {
        at < plan.size and rest.relief == plan[at]
      }
    }
}

proof fn plans_are_shown(
  booking: Booking,
  links: [Link],
  speaker: Participant,
  speech: Speech,
  plans: Plans,
  routes: [Route],
) {
  require booking.participants.all_distinct(participant => participant.name)
  require are_right(booking, links, speech, plans), are_plans_of(booking, speaker, plans)
  require every name in plans.restless { not has_plan_to_rest(booking, speaker, name) }
  require are_routes_from(booking, speaker, routes)
  require every at, listener in booking.participants {
    if must_reach(booking, speaker, listener) { is_planned(booking, routes[at], plans, at) }
  }

  claim shows_plans(booking, speaker, routes)

  prove shows(booking, speaker, routes, plans.usual, none)
  prove every name, plan in plans.during_rest { shows(booking, speaker, routes, plan, name) }

  // Nobody is shown a plan if the usual plan rests them.
  prove every name: Name {
    if gives_rest(booking, plans.usual, name) and not plans.during_rest.has(name) {
      shows(booking, speaker, routes, plans.usual, name)
    }
  }
}

proof fn rests_make_route_right(
  booking: Booking,
  speaker: Participant,
  listener: Participant,
  route: Route,
) {
  require route.speaker == speaker.name, route.listener == listener.name, route.is_required
  require is_required_pair(booking, speaker.name, listener.name)
  require route.chain is some(chain) and is_qualified(booking, speaker, listener, chain)
  require has_right_rests(booking, speaker, listener, route)
  require every rest in route.rests {
    if rest.relief is some(relief) { is_qualified(booking, speaker, listener, relief) }
  }

  require has_right_changes(booking, speaker, route)
  require every change in route.changes { is_qualified(booking, speaker, listener, change.chain) }
  claim is_right(booking, speaker, listener, route)

  prove if route.has_every_relief() {
    every member in booking.team { can_rest(booking, speaker, listener, member) }
  }
}
