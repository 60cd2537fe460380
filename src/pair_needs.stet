// Works out what one more interpreter would need for each pair to be served, taken by itself.
//
// Nobody is in a chain twice, so each missing chain or relief takes just one of the newcomer's
// directions. Trying the directions one at a time therefore finds every way to fill each gap.
//
// To read the code without its proof, run `stet doc src/pair_needs.stet --code`.
part proofs/sufficiency, proofs/necessity, proofs/pairwise

import ./advice {
  can_be_met, fits_advice, is_enough, is_joined_by, is_pairwise, meets, needs_one_chain,
  nothing_less_will_do, one_is_enough,
}
import ./bookings { Booking, Interpreter, Languages, Participant }
import ./chains { Chain, Goal, Link, is_chain, reaches, renamed_chain, uses_nobody_twice }
import ./fit { are_all_routes }
import ./goals { goal_for, route_goal }
import ./languages { Direction }
import ./names { Name }
import ./newcomers {
  Need, Newcomer, candidates, is_candidate, narrows, unused_name, without_implied,
}
import ./promises {
  are_all_allowed_links, are_all_credentials, can_rest, can_work_at_once, has_plan,
  has_plan_to_rest, is_allowed, is_qualified, is_served, is_supported, may_work, must_reach,
  needs_link, serves_every_pair, spares, team_works,
}
import ./relevance { is_walk_around, is_within_reach, within_reach }
import ./routes { Route, trace_route }

// How a route would fare if the newcomer worked in just this direction, which gives it a chain.
data Trial { direction: Direction, overloaded: List<Name> }

// Returns none if no route fails the team.
pub fn newcomer_for_pairs(booking: Booking, links: [Link], traced: [Route]) -> Newcomer? {
  proved require are_all_allowed_links(booking, links), are_all_routes(booking, traced)
  claim if booking.rules.subjects.has(booking.subject) { succeeds }
  claim if succeeds { (result is none) == serves_every_pair(booking) }
  claim if succeeds and result is some(advice) and is_pairwise(booking) {
    is_enough(booking, advice)
  }

  claim if succeeds and result is some(advice) {
    nothing_less_will_do(booking, advice) and can_be_met(advice)
  }

  failing = failing_pairs(booking, traced)
  if failing.is_empty() { return none }

  newcomer = unused_name(booking.team)
  var team_needs = Set<Need>(), solo_needs = Set<Need>()
  for at, (speaker, listener) in failing {
    invariant are_remedied(booking, newcomer, failing[..at], team_needs, solo_needs)
    invariant every need in team_needs { need.size > 0 and is_necessary(booking, need) }
    invariant every need in solo_needs { is_necessary(booking, need) }

    trials = try_directions(booking, links, newcomer, speaker, listener)
    spec goal = goal_for(booking, speaker, listener)
    spec team_before = team_needs
    spec solo_before = solo_needs
    for_team = needs_of_team(booking.team, trials)
    for_newcomer = sparing(newcomer, trials)
    proof trials_give_necessities(
      booking,
      links,
      newcomer,
      failing[at],
      trials,
      for_team,
      for_newcomer,
    )
    team_needs.extend(for_team)
    solo_needs.add(for_newcomer)
    proof trials_give_remedies(booking, goal, newcomer, trials, for_team, for_newcomer)
    proof one_more_remedied(
      booking, newcomer, failing, at, team_before, solo_before, team_needs, solo_needs, for_team,
      for_newcomer,
    )
  }

  spec all_team_needs = team_needs
  needs_partner = solo_needs.any(need => need.is_empty())
  needs = if needs_partner { team_needs } else { team_needs.union(solo_needs) }
  advice = Newcomer {
    credentials: booking.credentials(),
    needs: without_implied(needs.keys()),
    needs_partner,
  }

  prove remedies_every_pair(booking, newcomer, advice) by {
    all_remedied(booking, newcomer, failing, all_team_needs, solo_needs, advice)
  }

  proof if is_pairwise(booking) { advice_is_enough(booking, newcomer, advice) }
  proof advice_is_needed(booking, links, failing[0], advice)
  advice
}

// Routes between the same languages fail in the same way, so this keeps one of each kind.
fn failing_pairs(booking: Booking, traced: [Route]) -> List<(Participant, Participant)> {
  proved require are_all_routes(booking, traced)
  claim are_failing_pairs(booking, result)

  people = Map.of(booking.participants, participant => (participant.name, participant))

  // Participants' names differ, so a route's names lead back to the people it was traced for.
  prove every person in booking.participants { people.get(person.name) == person }
  var pairs = Map<(Languages, Languages), (Participant, Participant)>()
  for at, route in traced {
    invariant every _, pair in pairs { is_failing_pair(booking, pair) }
    invariant every key, pair in pairs { key == (pair.0.expresses, pair.1.understands) }
    invariant every done in traced[..at] {
      if done.fails_team() {
        pairs.has((people[done.speaker].expresses, people[done.listener].understands))
      }
    }

    if not route.fails_team() { continue }
    speaker = people[route.speaker]
    listener = people[route.listener]
    pairs[(speaker.expresses, listener.understands)] = (speaker, listener)
  }

  prove every speaker in booking.participants {
    every listener in booking.participants {
      if is_failing(booking, speaker, listener) {
        pairs.has((speaker.expresses, listener.understands))
      }
    }
  }

  pairs.values()
}

fn try_directions(
  booking: Booking,
  links: [Link],
  newcomer: Name,
  speaker: Participant,
  listener: Participant,
) -> List<Trial> {
  proved require are_all_allowed_links(booking, links), must_reach(booking, speaker, listener)
  spec goal = goal_for(booking, speaker, listener)
  claim are_all_trials(booking, links, goal, newcomer, result)

  var trials = List<Trial>(), extended = copy links
  directions = within_reach(
    candidates(links, speaker.expresses, listener.understands),
    links,
    route_goal(booking, speaker, listener),
  )
  for at, direction in directions {
    // Each trial adds just its own link to the team's.
    invariant extended == links
    invariant every trial in trials { is_right_trial(booking, goal, newcomer, trial) }
    invariant every done in directions[..at] {
      if connects(booking, goal, Link { interpreter: newcomer, direction: done }) {
        any trial in trials { trial.direction == done }
      }
    }

    extended.push(Link { interpreter: newcomer, direction })
    proof chains_with_extra(
      booking,
      links,
      goal,
      Link { interpreter: newcomer, direction },
      extended,
    )
    route = trace_route(booking, extended, speaker, listener)
    if route.chain is not none {
      trials.push(Trial { direction, overloaded: route.overloaded() })
    }

    extended.truncate(links.size)
  }

  trials
}

// The route needs a chain, and a way to spare each member of the team.
fn needs_of_team(team: [Name], trials: [Trial]) -> List<Need> {
  claim are_team_needs(team, trials, result)

  [trials.map(trial => trial.direction)] + team.map(member => sparing(member, trials))
}

// Lists the directions that leave this interpreter with the rest that they need.
fn sparing(interpreter: Name, trials: [Trial]) -> Need {
  claim is_sparing(interpreter, trials, result)

  trials.filter(trial => not trial.overloaded.has(interpreter)).map(trial => trial.direction)
}
