// Why the description of one more person asks for nothing that the team could do without, and for
// nothing that's impossible.
part of pair_needs

// Nobody who doesn't meet the need can make the team work.
pub spec fn is_necessary(booking: Booking, need: Need) -> Bool {
  opaque  // The loop over the failing pairs only has to carry this along.

  every applicant: Interpreter {
    every joined: Booking {
      if is_joined_by(booking, applicant, joined) and team_works(joined) { meets(applicant, need) }
    }
  }
}

spec fn is_worth_trying(links: [Link], goal: Goal, direction: Direction) -> Bool {
  is_candidate(links, goal.sources, goal.targets, direction)
    and is_within_reach(direction, links, goal)
}

spec fn are_all_trials(
  booking: Booking,
  links: [Link],
  goal: Goal,
  newcomer: Name,
  trials: [Trial],
) -> Bool {
  (every trial in trials { is_right_trial(booking, goal, newcomer, trial) })
    and every direction: Direction {
      if is_worth_trying(links, goal, direction)
          and connects(booking, goal, Link { interpreter: newcomer, direction }) {
        any trial in trials { trial.direction == direction }
      }
    }
}

// A chain that the team didn't have before takes just one of the applicant's directions, and that
// one is a candidate.
proof fn new_chain_takes_a_candidate(
  booking: Booking,
  links: [Link],
  applicant: Interpreter,
  joined: Booking,
  speaker: Participant,
  listener: Participant,
  chain: Chain,
) {
  require are_all_allowed_links(booking, links), is_joined_by(booking, applicant, joined)
  require is_qualified(joined, speaker, listener, chain)
  require not is_qualified(booking, speaker, listener, chain)

  spec goal = goal_for(booking, speaker, listener)
  claim may_work(booking, applicant)
  claim any direction in applicant.directions {
    is_worth_trying(links, goal, direction)
      and is_chain_with(booking, goal, Link { interpreter: applicant.name, direction }, chain)
  }

  links_after_joining(booking, applicant, joined)
  if chain.find_where(link => link.interpreter == applicant.name) is some(at) {
    extra = chain[at]
    prove applicant.directions.has(extra.direction)
    prove is_walk_around(chain, at, links, goal)
    prove at == 0 or chain[at - 1].direction.to == extra.direction.from
    prove at == chain.size - 1 or chain[at + 1].direction.from == extra.direction.to
  }
}

// Whoever mends a pair that fails may work, and has at least one of the candidates.
proof fn mender_has_a_candidate(
  booking: Booking,
  links: [Link],
  applicant: Interpreter,
  joined: Booking,
  speaker: Participant,
  listener: Participant,
) {
  require are_all_allowed_links(booking, links), is_joined_by(booking, applicant, joined)
  require is_served(joined, speaker, listener), not is_served(booking, speaker, listener)
  claim may_work(booking, applicant)
  claim any direction in applicant.directions {
    is_worth_trying(links, goal_for(booking, speaker, listener), direction)
  }

  prove every chain: Chain {
    every name: Name { spares(joined, chain, name) == spares(booking, chain, name) }
  }

  prove every chain: Chain {
    if is_qualified(joined, speaker, listener, chain)
        and not is_qualified(booking, speaker, listener, chain) {
      may_work(booking, applicant) and any direction in applicant.directions {
        is_worth_trying(links, goal_for(booking, speaker, listener), direction)
      }
    }
  } by {
    new_chain_takes_a_candidate(booking, links, applicant, joined, speaker, listener, chain)
  }
}

// The direction gives a chain, which spares whoever is resting.
spec fn helps(booking: Booking, goal: Goal, extra: Link, resting: Name?) -> Bool {
  connects(booking, goal, extra)
    and if resting is some(name) { relieves(booking, goal, extra, name) }
}

// For each chain that the joined team has, one of the applicant's candidates would do as well.
proof fn a_candidate_helps(
  booking: Booking,
  links: [Link],
  newcomer: Name,
  applicant: Interpreter,
  joined: Booking,
  speaker: Participant,
  listener: Participant,
  resting: Name?,
  chain: Chain,
) {
  require are_all_allowed_links(booking, links), is_joined_by(booking, applicant, joined)
  require not booking.team.has(newcomer), is_qualified(joined, speaker, listener, chain)

  spec goal = goal_for(booking, speaker, listener)

  require any direction in applicant.directions { is_worth_trying(links, goal, direction) }

  require if resting is some(name) {
    if name == newcomer {
      spares(booking, chain, applicant.name)
    } else {
      booking.team.has(name) and spares(booking, chain, name)
    }
  }

  claim any direction in applicant.directions {
    is_worth_trying(links, goal, direction)
      and helps(booking, goal, Link { interpreter: newcomer, direction }, resting)
  }

  // A chain that the team already had is still there whichever direction is tried.
  if not is_qualified(booking, speaker, listener, chain) {
    new_chain_takes_a_candidate(booking, links, applicant, joined, speaker, listener, chain)
    prove every direction in applicant.directions {
      if is_chain_with(booking, goal, Link { interpreter: applicant.name, direction }, chain) {
        helps(booking, goal, Link { interpreter: newcomer, direction }, resting)
      }
    } by {
      chain_survives_renaming(
        booking,
        goal,
        Link { interpreter: applicant.name, direction },
        newcomer,
        chain,
      )
    }
  }
}

// Whoever mends the team gives the pair a chain that spares the one who's resting. A trial found
// that chain, so its direction is in the need.
proof fn sparing_is_necessary(
  booking: Booking,
  links: [Link],
  newcomer: Name,
  pair: Pair,
  trials: [Trial],
  resting: Name?,
  need: Need,
) {
  spec goal = goal_for(booking, pair.0, pair.1)

  require are_all_allowed_links(booking, links), is_failing_pair(booking, pair)
  require not booking.team.has(newcomer), are_all_trials(booking, links, goal, newcomer, trials)
  require if resting is some(name) { name == newcomer or booking.team.has(name) }
  require is_sparing(resting, trials, need)

  claim is_necessary(booking, need)

  (speaker, listener) = pair

  prove every applicant: Interpreter {
    every joined: Booking {
      if is_joined_by(booking, applicant, joined) and team_works(joined) { meets(applicant, need) }
    }
  } by {
    mender_has_a_candidate(booking, links, applicant, joined, speaker, listener)
    spared = if resting is some(name) and name != newcomer { name } else { applicant.name }
    prove every chain: Chain {
      if is_qualified(joined, speaker, listener, chain) and spares(joined, chain, spared) {
        meets(applicant, need)
      }
    } by {
      a_candidate_helps(
        booking, links, newcomer, applicant, joined, speaker, listener, resting, chain,
      )
    }
  }
}

// Working straight from the speaker to the listener spares every member of the team.
proof fn sparing_is_possible(
  booking: Booking,
  links: [Link],
  newcomer: Name,
  pair: Pair,
  trials: [Trial],
  resting: Name?,
  need: Need,
) {
  spec goal = goal_for(booking, pair.0, pair.1)

  require is_failing_pair(booking, pair), are_all_trials(booking, links, goal, newcomer, trials)
  require resting != newcomer, is_sparing(resting, trials, need)

  claim need.size > 0

  from = pair.0.expresses[0]
  to = pair.1.understands[0]

  // People who shared a language wouldn't be failing.
  empty: Chain = []
  prove if from == to { is_qualified(booking, pair.0, pair.1, empty) }
  extra = Link { interpreter: newcomer, direction: Direction { from, to } }
  direct: Chain = [extra]
  prove is_chain_with(booking, goal, extra, direct)
  prove is_walk_around(direct, 0, links, goal)
}

proof fn trials_give_necessities(
  booking: Booking,
  links: [Link],
  newcomer: Name,
  pair: Pair,
  trials: [Trial],
  for_team: [Need],
  for_newcomer: Need,
) {
  require are_all_allowed_links(booking, links),
    is_failing_pair(booking, pair),
    not booking.team.has(newcomer)
  require are_all_trials(booking, links, goal_for(booking, pair.0, pair.1), newcomer, trials)
  require are_team_needs(booking.team, trials, for_team), is_sparing(newcomer, trials, for_newcomer)
  claim every need in for_team { need.size > 0 and is_necessary(booking, need) }
  claim is_necessary(booking, for_newcomer)

  sparing_is_necessary(booking, links, newcomer, pair, trials, newcomer, for_newcomer)
  prove every i, need in for_team { need.size > 0 and is_necessary(booking, need) } by {
    resting: Name? = if i == 0 { none } else { booking.team[i - 1] }
    sparing_is_necessary(booking, links, newcomer, pair, trials, resting, need)
    sparing_is_possible(booking, links, newcomer, pair, trials, resting, need)
  }
}

// Any one pair that fails shows that the credentials are needed too.
proof fn advice_is_needed(booking: Booking, links: [Link], pair: Pair, advice: Newcomer) {
  require are_all_allowed_links(booking, links), is_failing_pair(booking, pair)
  require are_all_credentials(booking, advice.credentials)
  require every need in advice.needs { is_necessary(booking, need) }
  require if advice.needs_partner { is_necessary(booking, []) }
  claim nothing_less_will_do(booking, advice)

  prove every applicant: Interpreter {
    every joined: Booking {
      if is_joined_by(booking, applicant, joined) and team_works(joined) {
        not advice.needs_partner and fits_advice(booking, applicant, advice)
      }
    }
  } by {
    mender_has_a_candidate(booking, links, applicant, joined, pair.0, pair.1)
  }
}
