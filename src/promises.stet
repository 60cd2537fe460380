// The spec's terms, defined straight from a booking, for the claims to use. Nothing here calls the
// code that it's used to check.
import ./bookings { Booking, Interpreter, Participant }
import ./chains { Chain, Link, is_walk, uses_nobody_twice }
import ./languages { Language }
import ./names { Name }
import ./soundness { are_alike }

pub spec fn is_declined(booking: Booking, interpreter: Name) -> Bool {
  any participant in booking.participants { participant.declines.has(interpreter) }
}

pub spec fn is_participant(booking: Booking, interpreter: Name) -> Bool {
  opaque  // Only src/staffing.stet's proofs need to know how names are compared.

  any participant in booking.participants { are_alike(participant.name, interpreter) }
}

// They may not work at this appointment, whatever their skills.
pub spec fn is_ruled_out(booking: Booking, interpreter: Name) -> Bool {
  is_participant(booking, interpreter) or is_declined(booking, interpreter)
}

pub spec fn has_credentials(booking: Booking, interpreter: Interpreter) -> Bool {
  needed = booking.rules.subjects.get(booking.subject) else return false
  every credential in needed { interpreter.credentials.has(credential) }
}

pub spec fn are_all_credentials(booking: Booking, credentials: [Name]) -> Bool {
  needed = booking.rules.subjects.get(booking.subject) else return false
  (every name in needed { credentials.has(name) })
    and every name in credentials { needed.has(name) }
}

// Every other term for who can be in a chain, be booked or be set aside is built on this one.
pub spec fn may_work(booking: Booking, interpreter: Interpreter) -> Bool {
  not is_ruled_out(booking, interpreter.name) and has_credentials(booking, interpreter)
}

// Someone on the roster who may work lists this very direction. No skill is inferred from another.
pub spec fn is_offered(booking: Booking, link: Link) -> Bool {
  any interpreter in booking.interpreters {
    interpreter.name == link.interpreter
      and interpreter.directions.has(link.direction)
      and may_work(booking, interpreter)
  }
}

pub spec fn is_allowed(booking: Booking, link: Link) -> Bool {
  booking.team.has(link.interpreter) and is_offered(booking, link)
}

pub spec fn are_all_allowed_links(booking: Booking, links: [Link]) -> Bool {
  every link: Link { links.has(link) == is_allowed(booking, link) }
}

pub spec fn is_qualified(
  booking: Booking,
  speaker: Participant,
  listener: Participant,
  chain: [Link],
) -> Bool {
  chain.size <= booking.rules.max_relay
    and uses_nobody_twice(chain)
    and (every link in chain { is_allowed(booking, link) })
    and any language in speaker.expresses { is_walk(chain, language, listener.understands) }
}

pub spec fn is_too_long_alone(booking: Booking, language: Language) -> Bool {
  match language.modality {
    :signed => booking.minutes > booking.rules.solo_minutes.signed
    :spoken => booking.minutes > booking.rules.solo_minutes.spoken
    :tactile => booking.minutes > booking.rules.solo_minutes.tactile
  }
}

pub spec fn is_tiring(booking: Booking, link: Link) -> Bool {
  is_too_long_alone(booking, link.direction.from) or is_too_long_alone(booking, link.direction.to)
}

pub spec fn spares(booking: Booking, chain: [Link], interpreter: Name) -> Bool {
  every link in chain {
    link.interpreter != interpreter or not is_tiring(booking, link)
  }
}

pub spec fn is_supported(booking: Booking, speaker: Participant, listener: Participant) -> Bool {
  any chain: Chain { is_qualified(booking, speaker, listener, chain) }
}

pub spec fn can_rest(
  booking: Booking,
  speaker: Participant,
  listener: Participant,
  interpreter: Name,
) -> Bool {
  any chain: Chain {
    is_qualified(booking, speaker, listener, chain) and spares(booking, chain, interpreter)
  }
}

pub spec fn is_served(booking: Booking, speaker: Participant, listener: Participant) -> Bool {
  is_supported(booking, speaker, listener)
    and every member in booking.team { can_rest(booking, speaker, listener, member) }
}

pub spec fn is_required_pair(booking: Booking, first: Name, second: Name) -> Bool {
  pairs = booking.required_pairs else return true
  any pair in pairs { pair == (first, second) or pair == (second, first) }
}

pub spec fn must_reach(booking: Booking, speaker: Participant, listener: Participant) -> Bool {
  speaker.name != listener.name and is_required_pair(booking, speaker.name, listener.name)
}

// No interpreter has two different directions, and a link into a tactile language reaches just one
// person. Each chain is for a different listener.
pub spec fn can_work_at_once(plan: [Chain]) -> Bool {
  every i in 0..plan.size {
    every p in 0..plan[i].size {
      every j in 0..plan.size {
        every q in 0..plan[j].size {
          if plan[i][p].interpreter == plan[j][q].interpreter {
            plan[i][p] == plan[j][q]
              and if plan[i][p].direction.to.modality is :tactile {
                if p + 1 < plan[i].size and q + 1 < plan[j].size {
                  plan[i][p + 1].interpreter == plan[j][q + 1].interpreter
                } else {
                  i == j and p == q
                }
              }
          }
        }
      }
    }
  }
}

// The same, of just the chains to two different listeners.
pub spec fn can_go_together(first: [Link], second: [Link]) -> Bool {
  every p in 0..first.size {
    every q in 0..second.size {
      if first[p].interpreter == second[q].interpreter {
        first[p] == second[q]
          and if first[p].direction.to.modality is :tactile {
            p + 1 < first.size
              and q + 1 < second.size
              and first[p + 1].interpreter == second[q + 1].interpreter
          }
      }
    }
  }
}

// The chain couldn't take this listener's place in the plan.
pub spec fn is_in_the_way(chain: [Link], plan: [Chain], listener: Int) -> Bool {
  any other in 0..plan.size {
    other != listener and not can_go_together(chain, plan[other])
  }
}

// The plan has a qualified chain to each required listener, in the order of the participants.
pub spec fn is_plan(booking: Booking, speaker: Participant, plan: [Chain]) -> Bool {
  plan.size == booking.participants.size
    and can_work_at_once(plan)
    and every at, listener in booking.participants {
      if must_reach(booking, speaker, listener) {
        is_qualified(booking, speaker, listener, plan[at])
      } else {
        plan[at].size == 0
      }
    }
}

pub spec fn gives_rest(booking: Booking, plan: [Chain], interpreter: Name) -> Bool {
  every chain in plan { spares(booking, chain, interpreter) }
}

pub spec fn has_plan(booking: Booking, speaker: Participant) -> Bool {
  any plan: List<Chain> { is_plan(booking, speaker, plan) }
}

pub spec fn has_plan_to_rest(booking: Booking, speaker: Participant, interpreter: Name) -> Bool {
  any plan: List<Chain> {
    is_plan(booking, speaker, plan) and gives_rest(booking, plan, interpreter)
  }
}

// The speaker has a chain to each required listener but no plan, or has a plan but none that rests
// this interpreter.
pub spec fn lacks_plan(booking: Booking, speaker: Participant, resting: Name?) -> Bool {
  if resting is some(name) {
    return has_plan(booking, speaker) and not has_plan_to_rest(booking, speaker, name)
  }

  not has_plan(booking, speaker) and reaches_everyone(booking, speaker)
}

pub spec fn reaches_everyone(booking: Booking, speaker: Participant) -> Bool {
  every listener in booking.participants {
    if must_reach(booking, speaker, listener) { is_supported(booking, speaker, listener) }
  }
}

pub spec fn needs_link(booking: Booking, speaker: Participant, listener: Participant) -> Bool {
  must_reach(booking, speaker, listener)
    and every language in speaker.expresses { not listener.understands.has(language) }
}

// Each pair comes up twice here, once in each direction.
pub spec fn serves_every_pair(booking: Booking) -> Bool {
  every speaker in booking.participants {
    every listener in booking.participants {
      if must_reach(booking, speaker, listener) { is_served(booking, speaker, listener) }
    }
  }
}

pub spec fn has_every_plan(booking: Booking) -> Bool {
  every speaker in booking.participants {
    has_plan(booking, speaker)
      and every member in booking.team { has_plan_to_rest(booking, speaker, member) }
  }
}

pub spec fn team_works(booking: Booking) -> Bool {
  // Plans only ever ask more of a team than taking turns does.
  claim if result { serves_every_pair(booking) }

  if booking.take_turns { serves_every_pair(booking) } else { has_every_plan(booking) }
}

// An overloaded interpreter's rest isn't listed again.
pub spec fn is_too_much(booking: Booking, speaker: Name, resting: Name?) -> Bool {
  not booking.take_turns
    and not (resting is some(name) and is_overloaded(booking, name))
    and any participant in booking.participants {
      participant.name == speaker and lacks_plan(booking, participant, resting)
    }
}

pub spec fn is_unsupported_pair(booking: Booking, pair: (Name, Name)) -> Bool {
  any speaker in booking.participants {
    any listener in booking.participants {
      pair == (speaker.name, listener.name)
        and must_reach(booking, speaker, listener)
        and not is_supported(booking, speaker, listener)
    }
  }
}

// Some required pair has qualified chains, but none of them lets this interpreter rest.
pub spec fn is_overloaded(booking: Booking, interpreter: Name) -> Bool {
  any speaker in booking.participants {
    any listener in booking.participants {
      must_reach(booking, speaker, listener)
        and is_supported(booking, speaker, listener)
        and not can_rest(booking, speaker, listener, interpreter)
    }
  }
}
