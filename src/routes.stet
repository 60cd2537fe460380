// Traces how one participant's words reach another.
import ./bookings { Booking, Participant }
import ./chains { Chain, Goal, Link, is_chain, shortest_chain }
import ./goals { goal_for, route_goal }
import ./names { Name }
import ./promises {
  are_all_allowed_links, can_rest, has_plan_to_rest, is_qualified, is_required_pair, is_served,
  is_supported, is_tiring, spares,
}

// One direction of a pair. The speaker may be signing, and the listener watching or touching.
pub data Route {
  speaker: Name,
  listener: Name,
  is_required: Bool,
  chain: Chain?,  // This is none if the team has no qualified chain.
  rests: List<Rest>,  // There's one for each interpreter in the chain who needs a rest partner.
  changes: List<Change> = [],  // These are sorted by who rests.
}

// The chain that a route moves to during the rest of someone whom its usual chain doesn't tire.
pub data Change { resting: Name, chain: Chain }

// How a route carries on while one interpreter is off all the work that needs a rest partner.
pub data Rest {
  interpreter: Name,
  relief: Chain?,  // This is none if nobody can take over.
}

// Everything that the route shows is qualified, and it fails the team just when it should.
pub spec fn is_right(
  booking: Booking,
  speaker: Participant,
  listener: Participant,
  route: Route,
) -> Bool {
  is_required = is_required_pair(booking, speaker.name, listener.name)
  route.speaker == speaker.name
    and route.listener == listener.name
    and route.is_required == is_required
    and (route.chain is not none) == is_supported(booking, speaker, listener)
    and has_right_rests(booking, speaker, listener, route)
    and has_right_changes(booking, speaker, route)
    and route.fails_team() == (is_required and not is_served(booking, speaker, listener))
    and every chain: Chain {
      if route.shows(chain) { is_qualified(booking, speaker, listener, chain) }
    }
}

// Just those whom the chain tires have a rest. Its relief spares them, and is missing only if no
// qualified chain would.
pub spec fn has_right_rests(
  booking: Booking,
  speaker: Participant,
  listener: Participant,
  route: Route,
) -> Bool {
  chain = route.chain else return route.rests.size == 0
  (every name: Name { route.has_rest_for(name) == not spares(booking, chain, name) })
    and every rest in route.rests {
      if rest.relief is some(relief) {
        spares(booking, relief, rest.interpreter)
      } else {
        not can_rest(booking, speaker, listener, rest.interpreter)
      }
    }
}

// A change is only shown for a rest that has a plan, and never beside a relief for the same person.
pub spec fn has_right_changes(booking: Booking, speaker: Participant, route: Route) -> Bool {
  every change in route.changes {
    route.is_required
      and not booking.take_turns
      and has_plan_to_rest(booking, speaker, change.resting)
      and not route.has_rest_for(change.resting)
  }
}

pub spec fn Route.has_rest_for(self, interpreter: Name) -> Bool {
  any rest in @rests { rest.interpreter == interpreter }
}

pub spec fn Route.shows(self, chain: Chain) -> Bool {
  @chain == chain
    or (any rest in @rests { rest.relief == chain })
    or any change in @changes { change.chain == chain }
}

pub spec fn Route.has_change_for(self, resting: Name) -> Bool {
  any change in @changes { change.resting == resting }
}

// Someone who follows the report would use this chain while that person rests, or while nobody
// does.
pub spec fn Route.shows_while(self, resting: Name?, chain: Chain) -> Bool {
  name = resting else return @chain == chain
  (any rest in @rests { rest.interpreter == name and rest.relief == chain })
    or (any change in @changes { change.resting == name and change.chain == chain })
    or @chain == chain and not @has_rest_for(name) and not @has_change_for(name)
}

pub spec fn is_right_for_links(booking: Booking, links: [Link], goal: Goal, route: Route) -> Bool {
  if route.chain is none {
    return not any chain: Chain { is_chain(chain, links, goal) }
  }

  (any chain: Chain { is_chain(chain, links, goal) }) and every name: Name {
    route.overloads(name) == not any chain: Chain {
      is_chain(chain, links, goal) and spares(booking, chain, name)
    }
  }
}

pub fn trace_route(
  booking: Booking,
  links: [Link],
  speaker: Participant,
  listener: Participant,
) -> Route {
  claim if are_all_allowed_links(booking, links) { is_right(booking, speaker, listener, result) }

  // This holds for any links, so that a route can be tried with someone who isn't on the team.
  claim if is_required_pair(booking, speaker.name, listener.name) {
    is_right_for_links(booking, links, goal_for(booking, speaker, listener), result)
  }

  goal = route_goal(booking, speaker, listener)

  chain = shortest_chain(links, goal)
  route = Route {
    speaker: speaker.name,
    listener: listener.name,
    is_required: booking.requires(speaker.name, listener.name),
    rests: if chain is some(found) { plan_rests(booking, links, goal, found) } else { [] },
    chain,
  }

  // These steps restate what the search found among the links in the booking's own terms.
  spec has_links = are_all_allowed_links(booking, links)
  prove if has_links {
    every other: Chain {
      is_chain(other, links, goal) == is_qualified(booking, speaker, listener, other)
    }
  }

  prove if has_links {
    every rest in route.rests {
      (rest.relief is not none) == can_rest(booking, speaker, listener, rest.interpreter)
    }
  }

  prove if has_links and route.chain is not none and route.has_every_relief() {
    every member in booking.team { can_rest(booking, speaker, listener, member) }
  }

  prove if has_links {
    every rest in route.rests {
      rest.relief is not none or booking.team.has(rest.interpreter)
    }
  }

  route
}

// Someone who can't be relieved is in every chain, so it doesn't matter which one is given.
pub fn plan_rests(booking: Booking, links: [Link], goal: Goal, chain: [Link]) -> List<Rest> {
  claim every rest in result { is_right_rest(booking, links, goal, rest) }
  claim every name: Name {
    spares(booking, chain, name) == not any rest in result { rest.interpreter == name }
  }

  tired_by(booking, chain).map(interpreter => plan_rest(booking, links, goal, interpreter))
}

pub spec fn is_right_rest(booking: Booking, links: [Link], goal: Goal, rest: Rest) -> Bool {
  if rest.relief is some(relief) {
    return is_chain(relief, links, goal) and spares(booking, relief, rest.interpreter)
  }

  every other: Chain {
    not (is_chain(other, links, goal) and spares(booking, other, rest.interpreter))
  }
}

pub fn plan_rest(booking: Booking, links: [Link], goal: Goal, interpreter: Name) -> Rest {
  claim result.interpreter == interpreter and is_right_rest(booking, links, goal, result)

  Rest { interpreter, relief: shortest_chain(while_resting(booking, links, interpreter), goal) }
}

// Lists the links that can still be worked while the interpreter rests.
pub fn while_resting(booking: Booking, links: [Link], interpreter: Name) -> List<Link> {
  claim are_left_by(booking, links, interpreter, result)

  links.filter(link => link.interpreter != interpreter or not booking.needs_partner(link.direction))
}

pub spec fn are_left_by(booking: Booking, links: [Link], resting: Name, remaining: [Link]) -> Bool {
  every link: Link {
    remaining.has(link)
      == (links.has(link) and not (link.interpreter == resting and is_tiring(booking, link)))
  }
}

// Lists the interpreters in the chain who need a rest partner.
pub fn tired_by(booking: Booking, chain: [Link]) -> List<Name> {
  claim every name: Name { result.has(name) == not spares(booking, chain, name) }

  chain.filter(link => booking.needs_partner(link.direction)).map(link => link.interpreter)
}

pub fn tires(booking: Booking, chain: [Link], interpreter: Name) -> Bool {
  claim result == not spares(booking, chain, interpreter)

  chain.any(link => link.interpreter == interpreter and booking.needs_partner(link.direction))
}

pub fn Route.is_unsupported(self) -> Bool { @is_required and @chain is none }

// Lists the interpreters who can't rest without cutting this route, if it's required.
pub fn Route.overloaded(self) -> List<Name> {
  claim every name: Name { result.has(name) == @overloads(name) }

  @rests.filter(rest => @is_required and rest.relief is none).map(rest => rest.interpreter)
}

pub spec fn Route.overloads(self, interpreter: Name) -> Bool {
  @is_required and any rest in @rests { rest.interpreter == interpreter and rest.relief is none }
}

pub fn Route.fails_team(self) -> Bool {
  claim result == (@is_required and (@chain is none or not @has_every_relief()))

  @is_unsupported() or not @overloaded().is_empty()
}

pub spec fn Route.has_every_relief(self) -> Bool {
  every rest in @rests { rest.relief is not none }
}
