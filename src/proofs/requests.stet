// Why requests make no difference to a team that works: it can use the very same chains and plans.
part of fit

pub spec fn differ_only_in_requests(booking: Booking, other: Booking) -> Bool {
  identical(other, Booking { ..booking, participants: other.participants })
    and other.participants.size == booking.participants.size
    and every at, participant in other.participants {
      participant == Participant { ..booking.participants[at], requests: participant.requests }
    }
}

proof fn pair_ignores_requests(booking: Booking, other: Booking, row: Size, column: Size) {
  require differ_only_in_requests(booking, other),
    row < booking.participants.size,
    column < booking.participants.size
  claim every chain: Chain {
    is_qualified(booking, booking.participants[row], booking.participants[column], chain)
      == is_qualified(other, other.participants[row], other.participants[column], chain)
  }

  claim if is_served(booking, booking.participants[row], booking.participants[column]) {
    is_served(other, other.participants[row], other.participants[column])
  }

  // Names and declines are all that a link has to do with the participants.
  prove every link: Link { is_allowed(booking, link) == is_allowed(other, link) }
}

proof fn speaker_ignores_requests(booking: Booking, other: Booking, row: Size) {
  require differ_only_in_requests(booking, other), row < booking.participants.size
  claim if has_plan(booking, booking.participants[row]) { has_plan(other, other.participants[row]) }
  claim every name: Name {
    if has_plan_to_rest(booking, booking.participants[row], name) {
      has_plan_to_rest(other, other.participants[row], name)
    }
  }

  prove every plan: List<Chain> {
    if is_plan(booking, booking.participants[row], plan) {
      is_plan(other, other.participants[row], plan) and every name: Name {
        gives_rest(booking, plan, name) == gives_rest(other, plan, name)
      }
    }
  }
}

proof fn work_ignores_requests(booking: Booking, other: Booking) {
  require differ_only_in_requests(booking, other), team_works(booking)
  claim team_works(other)

  if booking.take_turns {
    prove every row, speaker in other.participants {
      every column, listener in other.participants {
        if must_reach(other, speaker, listener) { is_served(other, speaker, listener) }
      }
    } by {
      pair_ignores_requests(booking, other, row, column)
    }
  } else {
    prove every row, speaker in other.participants {
      has_plan(other, speaker)
        and every member in other.team { has_plan_to_rest(other, speaker, member) }
    } by {
      speaker_ignores_requests(booking, other, row)
    }
  }
}
