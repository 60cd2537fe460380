// Traces how one participant's words reach another.
import ./bookings { Booking, Participant }
import ./chains { Chain, Goal, Link, shortest_chain }
import ./names { Name }

// One direction of a pair. The speaker may be signing, and the listener watching or touching.
pub data Route {
  speaker: Name,
  listener: Name,
  is_required: Bool,
  chain: Chain?,      // This is none if the team has no qualified chain.
  rests: List<Rest>,  // There's one for each interpreter in the chain who needs a rest partner.
}

// How a route carries on while one interpreter is off all the work that needs a rest partner.
pub data Rest {
  interpreter: Name,
  relief: Chain?,  // This is none if nobody can take over.
}

pub fn trace_route(
  booking: Booking,
  links: [Link],
  speaker: Participant,
  listener: Participant,
) -> Route {
  goal = Goal {
    sources: speaker.expresses,
    targets: listener.understands,
    max_links: booking.rules.max_relay,
  }

  chain = shortest_chain(links, goal)
  Route {
    speaker: speaker.name,
    listener: listener.name,
    is_required: booking.requires(speaker.name, listener.name),
    rests: if chain is some(found) { plan_rests(booking, links, goal, found) } else { [] },
    chain,
  }
}

// Someone who can't be relieved is in every chain, so it doesn't matter which one is given.
fn plan_rests(booking: Booking, links: [Link], goal: Goal, chain: [Link]) -> List<Rest> {
  tiring = chain.filter(link => booking.needs_partner(link.direction))
  tiring.map(link => plan_rest(booking, links, goal, link.interpreter))
}

fn plan_rest(booking: Booking, links: [Link], goal: Goal, interpreter: Name) -> Rest {
  remaining = links.filter(
    link => link.interpreter != interpreter or not booking.needs_partner(link.direction)
  )
  Rest { interpreter, relief: shortest_chain(remaining, goal) }
}

pub fn Route.is_unsupported(self) -> Bool { @is_required and @chain is none }

// Lists the interpreters who can't rest without cutting this route, if it's required.
pub fn Route.overloaded(self) -> List<Name> {
  @rests.filter(rest => @is_required and rest.relief is none).map(rest => rest.interpreter)
}

pub fn Route.fails_team(self) -> Bool { @is_unsupported() or not @overloaded().is_empty() }
