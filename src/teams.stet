// Says what it means for other teams from the roster to pass, for the claims to use. Nothing here
// calls the code that it's used to check.
part proofs/teams

import ./bookings { Booking, Participant }
import ./chains { Chain, Link, renamed, renamed_chain }
import ./fit { anyone_can_rest }
import ./goals { goal_for }
import ./languages { Direction }
import ./names { Name }
import ./promises {
  can_rest, can_work_at_once, gives_rest, has_every_plan, has_plan, has_plan_to_rest, is_allowed,
  is_offered, is_plan, is_qualified, is_served, is_supported, may_work, must_reach, spares,
  team_works,
}
import ./relevance {
  chain_needs_no_detour, has_no_detours, is_shortened, may_be_needed, plan_needs_no_detour,
  without_detours,
}

// The team would pass, with everything else in the booking unchanged.
pub spec fn works_with(booking: Booking, team: List<Name>) -> Bool {
  team_works(Booking { ..booking, team })
}

// The name is that of someone on the roster who may work.
pub spec fn is_eligible(booking: Booking, name: Name) -> Bool {
  any interpreter in booking.interpreters {
    interpreter.name == name and may_work(booking, interpreter)
  }
}

pub spec fn is_requested(booking: Booking, name: Name) -> Bool {
  any participant in booking.participants { participant.requests.has(name) }
}

// A request doesn't outweigh any reason why someone may not work.
pub spec fn must_come(booking: Booking, name: Name) -> Bool {
  is_requested(booking, name) and is_eligible(booking, name)
}

pub spec fn may_be_booked(booking: Booking, name: Name) -> Bool {
  is_eligible(booking, name) and not booking.team.has(name)
}

// The same, of whoever is at this position in the roster.
pub spec fn is_bookable(booking: Booking, at: Int) -> Bool {
  booking.interpreters.get(at) is some(interpreter)
    and not booking.team.has(interpreter.name)
    and may_work(booking, interpreter)
}

// They're in the roster's order, with nobody twice.
pub spec fn are_bookable(booking: Booking, positions: [Size]) -> Bool {
  (every at in positions { is_bookable(booking, at) }) and every i in 0..positions.size {
    every j in i + 1..positions.size { positions[i] < positions[j] }
  }
}

// No team from the roster has a use for any other direction.
pub spec fn has_all_useful(booking: Booking, useful: Set<Direction>) -> Bool {
  opaque  // The search only has to carry this along.

  every team: List<Name> {
    every link: Link {
      if may_be_needed(Booking { ..booking, team }, link) { useful.has(link.direction) }
    }
  }
}
