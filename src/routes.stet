// Traces how one participant's words reach another.
import ./bookings { Booking, Participant }
import ./chains { Chain, Goal, Link, shortest_chain }
import ./names { Name }

// One direction of a pair. The speaker may be signing, and the listener watching or touching.
pub data Route {
  speaker: Name,
  listener: Name,
  is_required: Bool,
  chain: Chain?,  // This is none if the team has no qualified chain.
}

pub fn trace_route(
  booking: Booking,
  links: [Link],
  speaker: Participant,
  listener: Participant,
) -> Route {
  goal = Goal {
    sources: speaker.expresses,
    targets: listener.understands,
    max_links: booking.rules.max_relay,
  }

  Route {
    speaker: speaker.name,
    listener: listener.name,
    is_required: booking.requires(speaker.name, listener.name),
    chain: shortest_chain(links, goal),
  }
}

pub fn Route.fails_team(self) -> Bool { @is_required and @chain is none }
