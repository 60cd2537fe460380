// Why these quotas turn away no team that would pass: nobody is in a chain twice, so one of the two
// links at either end is someone else's.
part of route_quotas

spec fn is_taken_by(trial: Booking, way: Way, resting: Name, chain: [Link]) -> Bool {
  chain.size > 0
    and is_chain(chain, way.links, way.goal)
    and spares(trial, chain, resting)
    and every link in chain { trial.team.has(link.interpreter) }
}

// Any team that passes has a chain on the way, whoever is resting.
spec fn is_always_taken(booking: Booking, way: Way) -> Bool {
  every team: List<Name> {
    every resting: Name {
      if works_with(booking, team) {
        any chain: Chain {
          is_taken_by(Booking { ..booking, team }, way, resting, chain)
        }
      }
    }
  }
}

spec fn has_whole_way(links: [Link], way: Way) -> Bool {
  every link in links {
    if is_on_the_way(link.direction, links, way.goal) { way.links.has(link) }
  }
}

proof fn pair_takes_way(
  trial: Booking,
  links: [Link],
  way: Way,
  speaker: Participant,
  listener: Participant,
  resting: Name,
) {
  require is_served(trial, speaker, listener), way.goal == goal_for(trial, speaker, listener)
  require every source in way.goal.sources { not way.goal.targets.has(source) }
  require has_whole_way(links, way),
    every link: Link {
      if is_allowed(trial, link) { links.has(link) }
    }

  claim any chain: Chain { is_taken_by(trial, way, resting, chain) }

  prove can_rest(trial, speaker, listener, resting)
  prove every chain: Chain {
    if is_qualified(trial, speaker, listener, chain) and spares(trial, chain, resting) {
      any other: Chain { is_taken_by(trial, way, resting, other) }
    }
  } by {
    chain_needs_no_detour(trial, speaker, listener, chain)
    short: Chain = without_detours(chain, way.goal)
    prove is_chain(short, links, way.goal) and has_no_detour(short, way.goal)
    prove every link in short { is_on_the_way(link.direction, links, way.goal) }
    prove is_taken_by(trial, way, resting, short)
  }
}

proof fn way_is_taken(booking: Booking, links: [Link], way: Way) {
  require is_goal_of(booking, way.goal), has_whole_way(links, way)
  require every source in way.goal.sources { not way.goal.targets.has(source) }
  require every link: Link { links.has(link) == is_offered(booking, link) }
  claim is_always_taken(booking, way)

  prove every speaker in booking.participants {
    every listener in booking.participants {
      every team: List<Name> {
        every resting: Name {
          if must_reach(booking, speaker, listener)
              and way.goal == goal_for(booking, speaker, listener)
              and works_with(booking, team) {
            any chain: Chain {
              is_taken_by(Booking { ..booking, team }, way, resting, chain)
            }
          }
        }
      }
    }
  } by {
    trial = Booking { ..booking, team }
    pair_takes_way(trial, links, way, speaker, listener, resting)
  }
}

spec fn are_colleagues(found: [Link], way: Way, end: End, person: Name?, own: [Link]) -> Bool {
  every link: Link {
    found.has(link)
      == (way.links.has(link)
        and link.interpreter != person
        and (end.is_met_by(link.direction, way.goal) or any mine in own {
          end.other().language_of(mine.direction) == end.language_of(link.direction)
        }))
  }
}

// If the person is at this end of the chain, it's by one of their own links, and not all the way.
spec fn ends_with_own(chain: [Link], goal: Goal, end: End, person: Name?, own: [Link]) -> Bool {
  every link in chain {
    if link.interpreter == person and end.is_met_by(link.direction, goal) {
      own.has(link) and not end.other().is_met_by(link.direction, goal)
    }
  }
}

proof fn chain_has_colleague(
  way: Way,
  end: End,
  person: Name?,
  own: [Link],
  found: [Link],
  chain: [Link],
) {
  require chain.size > 0, is_chain(chain, way.links, way.goal)
  require are_colleagues(found, way, end, person, own),
    ends_with_own(chain, way.goal, end, person, own)
  claim any link in chain { found.has(link) }

  // It's the link at that end, or else the one next to it.
  outer = if end is :start { 0 } else { chain.size - 1 }
  inner = if end is :start { 1 } else { chain.size - 2 }
  prove found.has(chain[if chain[outer].interpreter == person { inner } else { outer }])
}

// Any team that passes has someone at work on one of the links while this person rests.
spec fn is_worked(booking: Booking, links: [Link], resting: Name) -> Bool {
  every team: List<Name> {
    if works_with(booking, team) {
      any link in links {
        team.has(link.interpreter) and (link.interpreter != resting or not is_tiring(booking, link))
      }
    }
  }
}

proof fn colleague_is_needed(
  booking: Booking,
  way: Way,
  end: End,
  person: Name?,
  own: [Link],
  found: [Link],
  resting: Name,
) {
  require is_always_taken(booking, way), are_colleagues(found, way, end, person, own)
  require every link in way.links {
    if link.interpreter == person and end.is_met_by(link.direction, way.goal) {
      not end.other().is_met_by(link.direction, way.goal)
        and (own.has(link) or resting == person and is_tiring(booking, link))
    }
  }

  claim is_worked(booking, found, resting)

  prove every team: List<Name> {
    every chain: Chain {
      if is_taken_by(Booking { ..booking, team }, way, resting, chain) {
        any link in chain { found.has(link) }
      }
    }
  } by {
    chain_has_colleague(way, end, person, own, found, chain)
  }
}

proof fn colleagues_are_counted(
  booking: Booking,
  resting: Name,
  usual: [Link],
  during_rest: [Link],
  able: Set<Name>,
  needs_spare: Bool,
) {
  require is_worked(booking, during_rest, resting),
    every name: Name { is_worked(booking, usual, name) }
  require every link in usual { able.has(link.interpreter) }
  require every link in during_rest { able.has(link.interpreter) }
  require if needs_spare {
    every link in usual {
      is_tiring(booking, link)
        or every other in during_rest { other.interpreter != link.interpreter }
    }
  }

  claim needs_at_least(booking, able, 1 + Int(needs_spare))

  prove every team: List<Name> {
    every staff: List<Name> {
      every relief in during_rest {
        if works_with(booking, team)
            and is_staff_of(team, able, staff)
            and team.has(relief.interpreter) {
          staff.size >= 1 + Int(needs_spare)
        }
      }
    }
  } by {
    // Someone works while the reliever rests in turn. If that work is tiring, it's someone else.
    prove is_worked(booking, usual, relief.interpreter)
  }
}
