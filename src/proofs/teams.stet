// Why a team that works still does with more people, or with someone who can do more in a member's
// place. The new team can use the old one's chains, less any detours, with that one name changed.
part of teams

// The two names may be the same, and then nobody is replaced.
spec fn takes_over(before: Booking, after: Booking, leaving: Name, coming: Name) -> Bool {
  identical(after, Booking { ..before, team: after.team })
    and (leaving == coming or not before.team.has(coming))
    and every link: Link {
      if is_allowed(before, link) and may_be_needed(before, link) {
        is_allowed(after, renamed(link, leaving, coming))
      }
    }
}

// Whose rest in the old team stands for this member's in the new one.
spec fn former(member: Name, leaving: Name, coming: Name) -> Name {
  if member == coming { leaving } else { member }
}

proof fn chain_carries_over(
  before: Booking,
  after: Booking,
  leaving: Name,
  coming: Name,
  speaker: Participant,
  listener: Participant,
  chain: Chain,
) {
  require takes_over(before, after, leaving, coming), is_qualified(before, speaker, listener, chain)
  require every link in chain { may_be_needed(before, link) }

  spec other = renamed_chain(chain, leaving, coming)
  claim is_qualified(after, speaker, listener, other)
  claim every member: Name {
    if spares(before, chain, former(member, leaving, coming)) { spares(after, other, member) }
  }

  prove every p in 0..chain.size {
    other[p] == renamed(chain[p], leaving, coming) and is_allowed(before, chain[p])
  }
}

proof fn pair_carries_over(
  before: Booking,
  after: Booking,
  leaving: Name,
  coming: Name,
  speaker: Participant,
  listener: Participant,
) {
  require takes_over(before, after, leaving, coming), is_served(before, speaker, listener)
  require before.participants.has(speaker), before.participants.has(listener)
  require must_reach(before, speaker, listener)
  claim is_served(after, speaker, listener)

  prove every chain: Chain {
    if is_qualified(before, speaker, listener, chain) {
      is_supported(after, speaker, listener) and every member: Name {
        if spares(before, chain, former(member, leaving, coming)) {
          can_rest(after, speaker, listener, member)
        }
      }
    }
  } by {
    chain_needs_no_detour(before, speaker, listener, chain)
    short: Chain = without_detours(chain, goal_for(before, speaker, listener))
    chain_carries_over(before, after, leaving, coming, speaker, listener, short)
  }

  prove every member in after.team { can_rest(after, speaker, listener, member) } by {
    prove can_rest(before, speaker, listener, former(member, leaving, coming))
  }
}

proof fn plan_carries_over(
  before: Booking,
  after: Booking,
  leaving: Name,
  coming: Name,
  speaker: Participant,
  plan: List<Chain>,
) {
  require takes_over(before, after, leaving, coming), is_plan(before, speaker, plan)
  require before.participants.has(speaker), has_no_detours(before, speaker, plan)
  claim has_plan(after, speaker)
  claim every member: Name {
    if gives_rest(before, plan, former(member, leaving, coming)) {
      has_plan_to_rest(after, speaker, member)
    }
  }

  other = plan.map(chain => renamed_chain(chain, leaving, coming))
  prove every i in 0..plan.size {
    other[i].size == plan[i].size and every p in 0..plan[i].size {
      other[i][p] == renamed(plan[i][p], leaving, coming)
        and before.team.has(plan[i][p].interpreter)
    }
  }

  prove can_work_at_once(other)

  prove every i, listener in before.participants {
    if must_reach(before, speaker, listener) { is_qualified(after, speaker, listener, other[i]) }
  } by {
    chain_carries_over(before, after, leaving, coming, speaker, listener, plan[i])
  }

  prove is_plan(after, speaker, other)
  prove every member: Name {
    if gives_rest(before, plan, former(member, leaving, coming)) {
      gives_rest(after, other, member)
    }
  }
}

proof fn speaker_carries_over(
  before: Booking,
  after: Booking,
  leaving: Name,
  coming: Name,
  speaker: Participant,
) {
  require takes_over(before, after, leaving, coming)
  require has_every_plan(before), before.participants.has(speaker)
  claim has_plan(after, speaker)
  claim every member in after.team { has_plan_to_rest(after, speaker, member) } by {
    anyone_can_rest(before, speaker, former(member, leaving, coming))
  }

  prove every plan: List<Chain> {
    if is_plan(before, speaker, plan) {
      any other: List<Chain> { is_shortened(before, speaker, plan, other) }
    }
  } by {
    plan_needs_no_detour(before, speaker, plan)
  }

  prove every plan: List<Chain> {
    if is_plan(before, speaker, plan) and has_no_detours(before, speaker, plan) {
      has_plan(after, speaker) and every member: Name {
        if gives_rest(before, plan, former(member, leaving, coming)) {
          has_plan_to_rest(after, speaker, member)
        }
      }
    }
  } by {
    plan_carries_over(before, after, leaving, coming, speaker, plan)
  }
}

proof fn work_carries_over(before: Booking, after: Booking, leaving: Name, coming: Name) {
  require takes_over(before, after, leaving, coming), team_works(before)
  claim team_works(after)

  if before.take_turns {
    prove every speaker in before.participants {
      every listener in before.participants {
        if must_reach(before, speaker, listener) { is_served(after, speaker, listener) }
      }
    } by {
      pair_carries_over(before, after, leaving, coming, speaker, listener)
    }
  } else {
    prove every speaker in before.participants {
      has_plan(after, speaker)
        and every member in after.team { has_plan_to_rest(after, speaker, member) }
    } by {
      speaker_carries_over(before, after, leaving, coming, speaker)
    }
  }
}

// It does no harm to add people, or to leave out those who may not work.
pub proof fn more_still_work(booking: Booking, team: List<Name>, larger: List<Name>) {
  require every name in team { larger.has(name) or not is_eligible(booking, name) }
  claim if works_with(booking, team) { works_with(booking, larger) }

  if works_with(booking, team) {
    anyone: Name = "anyone"
    work_carries_over(
      Booking { ..booking, team },
      Booking { ..booking, team: larger },
      anyone,
      anyone,
    )
  }
}

pub proof fn replacement_works(
  booking: Booking,
  useful: Set<Direction>,
  team: List<Name>,
  other: List<Name>,
  leaving: Name,
  coming: Name,
) {
  require works_with(booking, team), not team.has(coming), has_all_useful(booking, useful)
  require every name in team {
    other.has(if name == leaving { coming } else { name })
  }

  require every link: Link {
    if link.interpreter == leaving and is_offered(booking, link) and useful.has(link.direction) {
      is_offered(booking, Link { ..link, interpreter: coming })
    }
  }

  claim works_with(booking, other)

  prove every link: Link {
    if may_be_needed(Booking { ..booking, team }, link) { useful.has(link.direction) }
  }

  work_carries_over(
    Booking { ..booking, team },
    Booking { ..booking, team: other },
    leaving,
    coming,
  )
}
