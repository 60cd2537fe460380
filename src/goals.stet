// Says what each route's chain has to do, in the terms that the search for a chain takes.
import ./bookings { Booking, Participant }
import ./chains { Goal }
import ./promises { must_reach }

// Claims use this, so that they don't rely on `route_goal` below.
pub spec fn goal_for(booking: Booking, speaker: Participant, listener: Participant) -> Goal {
  Goal {
    sources: speaker.expresses,
    targets: listener.understands,
    max_links: booking.rules.max_relay,
  }
}

pub fn route_goal(booking: Booking, speaker: Participant, listener: Participant) -> Goal {
  claim result == goal_for(booking, speaker, listener)

  Goal {
    sources: speaker.expresses,
    targets: listener.understands,
    max_links: booking.rules.max_relay,
  }
}

pub spec fn is_goal_of(booking: Booking, goal: Goal) -> Bool {
  any speaker in booking.participants {
    any listener in booking.participants {
      must_reach(booking, speaker, listener) and goal == goal_for(booking, speaker, listener)
    }
  }
}

pub spec fn are_goals_of(booking: Booking, goals: [Goal]) -> Bool {
  (every goal in goals { is_goal_of(booking, goal) }) and every speaker in booking.participants {
    every listener in booking.participants {
      if must_reach(booking, speaker, listener) { goals.has(goal_for(booking, speaker, listener)) }
    }
  }
}

// Lists each different goal of a required route once.
pub fn goals_in(booking: Booking) -> List<Goal> {
  claim are_goals_of(booking, result)

  var goals = Set<Goal>()
  for row, speaker in booking.participants {
    invariant every goal in goals { is_goal_of(booking, goal) }

    for column, listener in booking.participants {
      invariant every done in booking.participants[..row] {
        has_goals(booking, done, booking.participants, goals)
      }

      invariant has_goals(booking, speaker, booking.participants[..column], goals)

      if not booking.is_listening(speaker, listener) { continue }
      goals.add(route_goal(booking, speaker, listener))
    }
  }

  goals.keys()
}

spec fn has_goals(
  booking: Booking,
  speaker: Participant,
  listeners: [Participant],
  goals: Set<Goal>,
) -> Bool {
  every listener in listeners {
    if must_reach(booking, speaker, listener) { goals.has(goal_for(booking, speaker, listener)) }
  }
}
