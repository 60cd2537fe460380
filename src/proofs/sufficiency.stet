// Why the description of one more person is enough. The code tries one direction at a time, under a
// made-up name. These lemmas carry what it finds over to a real applicant with many directions.
part of pair_needs

// The chain would be qualified if the team could also work the extra link.
spec fn is_chain_with(booking: Booking, goal: Goal, extra: Link, chain: [Link]) -> Bool {
  (every link in chain { link == extra or is_allowed(booking, link) })
    and reaches(chain, goal)
    and uses_nobody_twice(chain)
    and chain.size <= goal.max_links
}

spec fn connects(booking: Booking, goal: Goal, extra: Link) -> Bool {
  any chain: Chain { is_chain_with(booking, goal, extra, chain) }
}

spec fn relieves(booking: Booking, goal: Goal, extra: Link, resting: Name) -> Bool {
  any chain: Chain {
    is_chain_with(booking, goal, extra, chain) and spares(booking, chain, resting)
  }
}

spec fn is_right_trial(booking: Booking, goal: Goal, newcomer: Name, trial: Trial) -> Bool {
  extra = Link { interpreter: newcomer, direction: trial.direction }
  connects(booking, goal, extra) and every name: Name {
    trial.overloaded.has(name) == not relieves(booking, goal, extra, name)
  }
}

proof fn chains_with_extra(
  booking: Booking,
  links: [Link],
  goal: Goal,
  extra: Link,
  extended: [Link],
) {
  require are_all_allowed_links(booking, links), extended == links + [extra]
  claim every chain: Chain {
    is_chain(chain, extended, goal) == is_chain_with(booking, goal, extra, chain)
  }
}

// Each of the need's directions gives a chain, which spares whoever is resting.
spec fn is_remedy(
  booking: Booking,
  goal: Goal,
  newcomer: Name,
  resting: Name?,
  need: Need,
) -> Bool {
  opaque  // The loop over the failing pairs only has to carry this along.

  every direction in need {
    extra = Link { interpreter: newcomer, direction }
    if resting is some(name) {
      relieves(booking, goal, extra, name)
    } else {
      connects(booking, goal, extra)
    }
  }
}

spec fn has_remedy(
  booking: Booking,
  goal: Goal,
  newcomer: Name,
  resting: Name?,
  needs: [Need],
) -> Bool {
  any need in needs { is_remedy(booking, goal, newcomer, resting, need) }
}

spec fn has_team_remedies(booking: Booking, goal: Goal, newcomer: Name, needs: [Need]) -> Bool {
  has_remedy(booking, goal, newcomer, none, needs)
    and every member in booking.team { has_remedy(booking, goal, newcomer, member, needs) }
}

spec fn is_failing(booking: Booking, speaker: Participant, listener: Participant) -> Bool {
  must_reach(booking, speaker, listener) and not is_served(booking, speaker, listener)
}

spec fn remedies_every_pair(booking: Booking, newcomer: Name, advice: Newcomer) -> Bool {
  every speaker in booking.participants {
    every listener in booking.participants {
      if is_failing(booking, speaker, listener) {
        goal = goal_for(booking, speaker, listener)
        has_team_remedies(booking, goal, newcomer, advice.needs)
          and (advice.needs_partner or has_remedy(booking, goal, newcomer, newcomer, advice.needs))
      }
    }
  }
}

type Pair = (Participant, Participant)

spec fn is_failing_pair(booking: Booking, pair: Pair) -> Bool {
  booking.participants.has(pair.0)
    and booking.participants.has(pair.1)
    and is_failing(booking, pair.0, pair.1)
}

// Each of these pairs fails, and every pair that fails has the same goal as one of them.
spec fn are_failing_pairs(booking: Booking, pairs: [Pair]) -> Bool {
  (every pair in pairs { is_failing_pair(booking, pair) })
    and every speaker in booking.participants {
      every listener in booking.participants {
        if is_failing(booking, speaker, listener) {
          any pair in pairs {
            goal_for(booking, pair.0, pair.1) == goal_for(booking, speaker, listener)
          }
        }
      }
    }
}

// The need has just the directions whose trials spare whoever is resting, if anyone is.
spec fn is_sparing(resting: Name?, trials: [Trial], need: Need) -> Bool {
  every direction: Direction {
    need.has(direction) == any trial in trials {
      trial.direction == direction and not (resting is some(name) and trial.overloaded.has(name))
    }
  }
}

spec fn are_team_needs(team: [Name], trials: [Trial], needs: [Need]) -> Bool {
  needs.size == 1 + team.size
    and is_sparing(none, trials, needs[0])
    and every i, member in team { is_sparing(member, trials, needs[1 + i]) }
}

proof fn sparing_is_remedy(
  booking: Booking,
  goal: Goal,
  newcomer: Name,
  trials: [Trial],
  resting: Name?,
  need: Need,
) {
  require every trial in trials { is_right_trial(booking, goal, newcomer, trial) }
  require is_sparing(resting, trials, need)
  claim is_remedy(booking, goal, newcomer, resting, need)
}

proof fn trials_give_remedies(
  booking: Booking,
  goal: Goal,
  newcomer: Name,
  trials: [Trial],
  for_team: [Need],
  for_newcomer: Need,
) {
  require every trial in trials { is_right_trial(booking, goal, newcomer, trial) }
  require are_team_needs(booking.team, trials, for_team), is_sparing(newcomer, trials, for_newcomer)
  claim has_team_remedies(booking, goal, newcomer, for_team)
  claim is_remedy(booking, goal, newcomer, newcomer, for_newcomer)

  prove every i, member in booking.team {
    is_remedy(booking, goal, newcomer, member, for_team[1 + i])
  } by {
    sparing_is_remedy(booking, goal, newcomer, trials, member, for_team[1 + i])
  }
}

proof fn narrowing(booking: Booking, goal: Goal, newcomer: Name, needs: [Need], narrower: [Need]) {
  require narrows(narrower, needs)
  claim every resting: Name? {
    if has_remedy(booking, goal, newcomer, resting, needs) {
      has_remedy(booking, goal, newcomer, resting, narrower)
    }
  }
}

// The needs that have been gathered so far cover these pairs.
spec fn are_remedied(
  booking: Booking,
  newcomer: Name,
  pairs: [Pair],
  team_needs: Set<Need>,
  solo_needs: Set<Need>,
) -> Bool {
  every pair in pairs {
    goal = goal_for(booking, pair.0, pair.1)
    has_team_remedies(booking, goal, newcomer, team_needs.keys())
      and has_remedy(booking, goal, newcomer, newcomer, solo_needs.keys())
  }
}

proof fn one_more_remedied(
  booking: Booking,
  newcomer: Name,
  pairs: [Pair],
  at: Size,
  team_before: Set<Need>,
  solo_before: Set<Need>,
  team_needs: Set<Need>,
  solo_needs: Set<Need>,
  for_team: [Need],
  for_newcomer: Need,
) {
  require at < pairs.size, are_remedied(booking, newcomer, pairs[..at], team_before, solo_before)

  spec goal = goal_for(booking, pairs[at].0, pairs[at].1)

  require has_team_remedies(booking, goal, newcomer, for_team),
    is_remedy(booking, goal, newcomer, newcomer, for_newcomer)
  require every need: Need {
    team_needs.has(need) == (team_before.has(need) or for_team.has(need))
  }

  require every need: Need {
    solo_needs.has(need) == (solo_before.has(need) or need == for_newcomer)
  }

  claim are_remedied(booking, newcomer, pairs[..at + 1], team_needs, solo_needs)

  prove every need in team_before.keys() { team_needs.keys().has(need) }
  prove every need in for_team { team_needs.keys().has(need) }
  prove every need in solo_before.keys() { solo_needs.keys().has(need) }
  prove solo_needs.keys().has(for_newcomer)
}

proof fn all_remedied(
  booking: Booking,
  newcomer: Name,
  pairs: [Pair],
  team_needs: Set<Need>,
  solo_needs: Set<Need>,
  advice: Newcomer,
) {
  require are_failing_pairs(booking, pairs),
    are_remedied(booking, newcomer, pairs, team_needs, solo_needs)
  require narrows(advice.needs, team_needs.keys())
  require advice.needs_partner or narrows(advice.needs, solo_needs.keys())
  claim remedies_every_pair(booking, newcomer, advice)

  prove every pair in pairs {
    goal = goal_for(booking, pair.0, pair.1)
    has_team_remedies(booking, goal, newcomer, advice.needs)
      and (advice.needs_partner or has_remedy(booking, goal, newcomer, newcomer, advice.needs))
  } by {
    narrowing(booking, goal_for(booking, pair.0, pair.1), newcomer, team_needs.keys(), advice.needs)
  }
}

// It doesn't matter what the newcomer is called.
proof fn chain_survives_renaming(
  booking: Booking,
  goal: Goal,
  extra: Link,
  name: Name,
  chain: Chain,
) {
  require not booking.team.has(extra.interpreter), not booking.team.has(name)
  require is_chain_with(booking, goal, extra, chain)

  spec link = Link { ..extra, interpreter: name }
  claim connects(booking, goal, link)
  claim every member in booking.team {
    if spares(booking, chain, member) { relieves(booking, goal, link, member) }
  }

  claim if spares(booking, chain, extra.interpreter) { relieves(booking, goal, link, name) }

  other = renamed_chain(chain, extra.interpreter, name)
  prove other.size == chain.size

  prove is_chain_with(booking, goal, link, other)

  prove spares(booking, chain, extra.interpreter) == spares(booking, other, name)
}

proof fn same_help(booking: Booking, goal: Goal, direction: Direction, from: Name, to: Name) {
  require not booking.team.has(from), not booking.team.has(to)

  spec extra = Link { interpreter: from, direction }
  spec link = Link { interpreter: to, direction }
  claim if connects(booking, goal, extra) { connects(booking, goal, link) }
  claim every member in booking.team {
    if relieves(booking, goal, extra, member) { relieves(booking, goal, link, member) }
  }

  claim if relieves(booking, goal, extra, from) { relieves(booking, goal, link, to) }

  prove every chain: Chain {
    if is_chain_with(booking, goal, extra, chain) {
      connects(booking, goal, link)
        and (every member in booking.team {
          if spares(booking, chain, member) { relieves(booking, goal, link, member) }
        })
        and if spares(booking, chain, from) { relieves(booking, goal, link, to) }
    }
  } by {
    chain_survives_renaming(booking, goal, extra, to, chain)
  }
}

pub proof fn links_after_joining(booking: Booking, applicant: Interpreter, joined: Booking) {
  require is_joined_by(booking, applicant, joined)
  claim every link: Link {
    is_allowed(joined, link)
      == if link.interpreter == applicant.name {
        may_work(booking, applicant) and applicant.directions.has(link.direction)
      } else {
        is_allowed(booking, link)
      }
  }
}

// Nobody loses a chain or a relief by a newcomer's joining.
proof fn nothing_is_lost(
  booking: Booking,
  applicant: Interpreter,
  joined: Booking,
  speaker: Participant,
  listener: Participant,
) {
  require is_joined_by(booking, applicant, joined), is_supported(booking, speaker, listener)
  claim is_supported(joined, speaker, listener), can_rest(joined, speaker, listener, applicant.name)
  claim every name: Name {
    if can_rest(booking, speaker, listener, name) { can_rest(joined, speaker, listener, name) }
  }

  links_after_joining(booking, applicant, joined)
  prove every chain: Chain {
    if is_qualified(booking, speaker, listener, chain) {
      is_qualified(joined, speaker, listener, chain) and spares(joined, chain, applicant.name)
    }
  }
}

// What one of the applicant's directions would do for a pair, booking them does.
proof fn helps_after_joining(
  booking: Booking,
  applicant: Interpreter,
  joined: Booking,
  speaker: Participant,
  listener: Participant,
  direction: Direction,
) {
  require is_joined_by(booking, applicant, joined), may_work(booking, applicant)
  require applicant.directions.has(direction)

  spec goal = goal_for(booking, speaker, listener)
  spec extra = Link { interpreter: applicant.name, direction }
  claim if connects(booking, goal, extra) { is_supported(joined, speaker, listener) }
  claim every name: Name {
    if relieves(booking, goal, extra, name) { can_rest(joined, speaker, listener, name) }
  }

  links_after_joining(booking, applicant, joined)
  prove every chain: Chain {
    if is_chain_with(booking, goal, extra, chain) { is_qualified(joined, speaker, listener, chain) }
  }
}

// Someone who meets every need has a direction for each of the pair's gaps.
proof fn remedies_work(
  booking: Booking,
  newcomer: Name,
  needs: [Need],
  applicant: Interpreter,
  joined: Booking,
  speaker: Participant,
  listener: Participant,
) {
  require is_joined_by(booking, applicant, joined), may_work(booking, applicant)
  require not booking.team.has(newcomer), every need in needs { meets(applicant, need) }

  spec goal = goal_for(booking, speaker, listener)

  require has_team_remedies(booking, goal, newcomer, needs)

  claim is_supported(joined, speaker, listener)
  claim every member in booking.team { can_rest(joined, speaker, listener, member) }
  claim if has_remedy(booking, goal, newcomer, newcomer, needs) {
    can_rest(joined, speaker, listener, applicant.name)
  }

  prove every direction in applicant.directions {
    extra = Link { interpreter: newcomer, direction }
    (if connects(booking, goal, extra) { is_supported(joined, speaker, listener) })
      and (every member in booking.team {
        if relieves(booking, goal, extra, member) { can_rest(joined, speaker, listener, member) }
      })
      and if relieves(booking, goal, extra, newcomer) {
        can_rest(joined, speaker, listener, applicant.name)
      }
  } by {
    same_help(booking, goal, direction, newcomer, applicant.name)
    helps_after_joining(booking, applicant, joined, speaker, listener, direction)
  }
}

proof fn one_mends(
  booking: Booking,
  newcomer: Name,
  advice: Newcomer,
  applicant: Interpreter,
  joined: Booking,
) {
  require not booking.team.has(newcomer), remedies_every_pair(booking, newcomer, advice)
  require are_all_credentials(booking, advice.credentials), not advice.needs_partner
  require is_joined_by(booking, applicant, joined), fits_advice(booking, applicant, advice)
  claim serves_every_pair(joined)

  prove every speaker in booking.participants {
    every listener in booking.participants {
      if must_reach(booking, speaker, listener) { is_served(joined, speaker, listener) }
    }
  } by {
    if is_served(booking, speaker, listener) {
      nothing_is_lost(booking, applicant, joined, speaker, listener)
    } else {
      remedies_work(booking, newcomer, advice.needs, applicant, joined, speaker, listener)
    }
  }
}

// The second newcomer's chain is the first one's relief.
proof fn second_relieves_first(
  booking: Booking,
  first: Interpreter,
  with_one: Booking,
  second: Interpreter,
  with_two: Booking,
  speaker: Participant,
  listener: Participant,
  direction: Direction,
) {
  require is_joined_by(booking, first, with_one), is_joined_by(with_one, second, with_two)
  require may_work(with_one, second), second.directions.has(direction)

  spec goal = goal_for(booking, speaker, listener)
  spec extra = Link { interpreter: second.name, direction }
  claim if connects(booking, goal, extra) { can_rest(with_two, speaker, listener, first.name) }

  links_after_joining(booking, first, with_one)
  links_after_joining(with_one, second, with_two)
  prove every chain: Chain {
    if is_chain_with(booking, goal, extra, chain) {
      is_qualified(with_two, speaker, listener, chain) and spares(with_two, chain, first.name)
    }
  }
}

proof fn two_serve(
  booking: Booking,
  newcomer: Name,
  needs: [Need],
  first: Interpreter,
  with_one: Booking,
  second: Interpreter,
  with_two: Booking,
  speaker: Participant,
  listener: Participant,
) {
  require is_joined_by(booking, first, with_one), is_joined_by(with_one, second, with_two)
  require may_work(booking, first), may_work(with_one, second), not booking.team.has(newcomer)
  require every need in needs { meets(first, need) and meets(second, need) }

  spec goal = goal_for(booking, speaker, listener)

  require has_team_remedies(booking, goal, newcomer, needs)

  claim is_served(with_two, speaker, listener)

  remedies_work(booking, newcomer, needs, first, with_one, speaker, listener)
  nothing_is_lost(with_one, second, with_two, speaker, listener)
  prove every direction in second.directions {
    if connects(booking, goal, Link { interpreter: newcomer, direction }) {
      can_rest(with_two, speaker, listener, first.name)
    }
  } by {
    same_help(booking, goal, direction, newcomer, second.name)
    second_relieves_first(booking, first, with_one, second, with_two, speaker, listener, direction)
  }

  prove can_rest(with_two, speaker, listener, first.name)
}

proof fn two_mend(
  booking: Booking,
  newcomer: Name,
  advice: Newcomer,
  first: Interpreter,
  with_one: Booking,
  second: Interpreter,
  with_two: Booking,
) {
  require not booking.team.has(newcomer), remedies_every_pair(booking, newcomer, advice)
  require are_all_credentials(booking, advice.credentials)
  require is_joined_by(booking, first, with_one), fits_advice(booking, first, advice)
  require is_joined_by(with_one, second, with_two), fits_advice(with_one, second, advice)
  claim serves_every_pair(with_two)

  prove every speaker in booking.participants {
    every listener in booking.participants {
      if must_reach(booking, speaker, listener) { is_served(with_two, speaker, listener) }
    }
  } by {
    if is_served(booking, speaker, listener) {
      nothing_is_lost(booking, first, with_one, speaker, listener)
      nothing_is_lost(with_one, second, with_two, speaker, listener)
    } else {
      two_serve(
        booking, newcomer, advice.needs, first, with_one, second, with_two, speaker, listener,
      )
    }
  }
}

proof fn advice_is_enough(booking: Booking, newcomer: Name, advice: Newcomer) {
  require not booking.team.has(newcomer), remedies_every_pair(booking, newcomer, advice)
  require are_all_credentials(booking, advice.credentials)
  require is_pairwise(booking)
  claim is_enough(booking, advice)

  prove every applicant: Interpreter {
    every joined: Booking {
      if not advice.needs_partner
          and is_joined_by(booking, applicant, joined)
          and fits_advice(booking, applicant, advice) {
        team_works(joined)
      }
    }
  } by {
    one_mends(booking, newcomer, advice, applicant, joined)
    pairs_are_enough(joined)
  }

  prove every first: Interpreter {
    every with_one: Booking {
      if is_joined_by(booking, first, with_one) and fits_advice(booking, first, advice) {
        one_is_enough(with_one, advice)
      }
    }
  } by {
    prove every second: Interpreter {
      every with_two: Booking {
        if is_joined_by(with_one, second, with_two) and fits_advice(with_one, second, advice) {
          team_works(with_two)
        }
      }
    } by {
      two_mend(booking, newcomer, advice, first, with_one, second, with_two)
      joining_keeps_it_pairwise(with_one, second, with_two)
    }
  }
}
