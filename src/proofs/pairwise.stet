// Why serving each pair is enough, if one chain would do for all of a speaker's listeners.
part of pair_needs

proof fn joining_keeps_it_pairwise(booking: Booking, applicant: Interpreter, joined: Booking) {
  require is_pairwise(booking), is_joined_by(booking, applicant, joined)
  claim is_pairwise(joined)
}

// The plan gives the one chain to everyone who needs a link.
proof fn one_chain_is_a_plan(booking: Booking, speaker: Participant, chain: Chain) {
  require needs_one_chain(booking, speaker)
  require (every listener in booking.participants { not needs_link(booking, speaker, listener) })
    or any listener in booking.participants {
      needs_link(booking, speaker, listener) and is_qualified(booking, speaker, listener, chain)
    }

  claim has_plan(booking, speaker)
  claim every name: Name {
    if spares(booking, chain, name) { has_plan_to_rest(booking, speaker, name) }
  }

  empty: Chain = []
  plan = booking.participants.map(listener => if needs_link(booking, speaker, listener) {
    chain
  } else {
    empty
  })

  prove can_work_at_once(plan)
}

pub proof fn pairs_are_enough(booking: Booking) {
  require is_pairwise(booking), serves_every_pair(booking)
  claim team_works(booking)

  if not booking.take_turns {
    prove every speaker in booking.participants {
      has_plan(booking, speaker)
        and every member in booking.team { has_plan_to_rest(booking, speaker, member) }
    } by {
      if booking.participants.first_where(each => needs_link(booking, speaker, each))
          is some(listener) {
        prove is_served(booking, speaker, listener)
        prove every chain: Chain {
          if is_qualified(booking, speaker, listener, chain) {
            has_plan(booking, speaker) and every name: Name {
              if spares(booking, chain, name) { has_plan_to_rest(booking, speaker, name) }
            }
          }
        } by {
          one_chain_is_a_plan(booking, speaker, chain)
        }
      } else {
        one_chain_is_a_plan(booking, speaker, [])
      }
    }
  }
}
