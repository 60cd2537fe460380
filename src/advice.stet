// Says what it means for the description of one more person to be right, for the claims to use.
// Nothing here calls the code that it's used to check.
import ./bookings { Booking, Interpreter, Participant }
import ./names { Name }
import ./newcomers { Need, Newcomer }
import ./promises { is_ruled_out, needs_link, team_works }

// The second booking is the first with the applicant added to its team, and nothing else changed.
// They may already have been among its interpreters, and the lists may be in any order.
pub spec fn is_joined_by(booking: Booking, applicant: Interpreter, joined: Booking) -> Bool {
  identical(joined, Booking { ..booking, interpreters: joined.interpreters, team: joined.team })
    and not booking.team.has(applicant.name)
    and (every name: Name {
      joined.team.has(name) == (name == applicant.name or booking.team.has(name))
    })
    and every other: Interpreter {
      joined.interpreters.has(other)
        == if other.name == applicant.name {
          other == applicant
        } else {
          booking.interpreters.has(other)
        }
    }
}

pub spec fn meets(applicant: Interpreter, need: Need) -> Bool {
  any direction in need { applicant.directions.has(direction) }
}

pub spec fn fits_advice(booking: Booking, applicant: Interpreter, newcomer: Newcomer) -> Bool {
  not is_ruled_out(booking, applicant.name)
    and (every credential in newcomer.credentials { applicant.credentials.has(credential) })
    and every need in newcomer.needs { meets(applicant, need) }
}

pub spec fn is_enough(booking: Booking, newcomer: Newcomer) -> Bool {
  if newcomer.needs_partner {
    two_are_enough(booking, newcomer)
  } else {
    one_is_enough(booking, newcomer)
  }
}

// Booking anyone who fits the description makes the team work.
pub spec fn one_is_enough(booking: Booking, newcomer: Newcomer) -> Bool {
  every applicant: Interpreter {
    every joined: Booking {
      if is_joined_by(booking, applicant, joined) and fits_advice(booking, applicant, newcomer) {
        team_works(joined)
      }
    }
  }
}

// Booking any two who each fit the description makes the team work.
spec fn two_are_enough(booking: Booking, newcomer: Newcomer) -> Bool {
  every first: Interpreter {
    every with_one: Booking {
      if is_joined_by(booking, first, with_one) and fits_advice(booking, first, newcomer) {
        one_is_enough(with_one, newcomer)
      }
    }
  }
}

// Nobody else can make the team work alone. If the description is of two, nobody at all can.
pub spec fn nothing_less_will_do(booking: Booking, newcomer: Newcomer) -> Bool {
  every applicant: Interpreter {
    every joined: Booking {
      if is_joined_by(booking, applicant, joined) and team_works(joined) {
        not newcomer.needs_partner and fits_advice(booking, applicant, newcomer)
      }
    }
  }
}

// A need with no directions would be met by nobody.
pub spec fn can_be_met(newcomer: Newcomer) -> Bool {
  every need in newcomer.needs { need.size > 0 }
}

// Each pair can be judged by itself, so two people are described if one wouldn't do.
pub spec fn is_pairwise(booking: Booking) -> Bool {
  booking.take_turns or every speaker in booking.participants { needs_one_chain(booking, speaker) }
}

// Those who need a link are at most one person, or understand the same languages, none tactile.
pub spec fn needs_one_chain(booking: Booking, speaker: Participant) -> Bool {
  every i, first in booking.participants {
    every j, second in booking.participants {
      if i != j and needs_link(booking, speaker, first) and needs_link(booking, speaker, second) {
        every language in first.understands {
          second.understands.has(language) and language.modality is not :tactile
        }
      }
    }
  }
}
