// Why no quota turns away a team that would pass: its chains' last links meet the demand.
part of listener_quotas

spec fn is_apart(speech: Speech, others: [Size], listener: Size) -> Bool {
  speech.audience.get(listener) is some(some(targets)) and every other in others {
    other != listener and not could_share(speech, other, targets)
  }
}

// They all need a link at the same time, and no two could have the same last one.
spec fn are_apart(speech: Speech, group: [Size]) -> Bool {
  every i in 0..group.size { is_apart(speech, group[..i], group[i]) }
}

spec fn is_work_for(trial: Booking, demand: Demand, resting: Name, work: [Link]) -> Bool {
  work.size == demand.people
    and uses_nobody_twice(work)
    and spares(trial, work, resting)
    and every link in work { is_allowed(trial, link) and demand.is_served_by(link) }
}

spec fn is_staffed(trial: Booking, demand: Demand, resting: Name) -> Bool {
  any work: List<Link> { is_work_for(trial, demand, resting, work) }
}

// Any team that passes meets the demand, whoever is resting.
spec fn is_demanded(booking: Booking, demand: Demand) -> Bool {
  demand.people > 0 and every team: List<Name> {
    every resting: Name {
      if works_with(booking, team) { is_staffed(Booking { ..booking, team }, demand, resting) }
    }
  }
}

spec fn is_demand_of(speech: Speech, group: [Size], demand: Demand) -> Bool {
  demand.people == group.size and every listener in group {
    speech.audience.get(listener) is some(some(targets))
      and every target in targets { demand.languages.has(target) }
  }
}

proof fn plan_meets_demand(
  trial: Booking,
  speaker: Participant,
  speech: Speech,
  group: List<Size>,
  demand: Demand,
  resting: Name,
  plan: List<Chain>,
) {
  require is_speech_of(trial, speaker, speech),
    is_plan(trial, speaker, plan),
    gives_rest(trial, plan, resting)
  require are_apart(speech, group), is_demand_of(speech, group, demand)
  claim is_staffed(trial, demand, resting)

  prove every at in group {
    at < plan.size
      and plan[at].size > 0
      and is_allowed(trial, plan[at][plan[at].size - 1])
      and speech.audience[at] is some(targets)
      and targets.has(plan[at][plan[at].size - 1].direction.to)
  }

  work: List<Link> = group.map(at => plan[at][plan[at].size - 1])
  prove every i in 0..work.size {
    every j in i + 1..work.size { work[i].interpreter != work[j].interpreter }
  } by {
    prove is_apart(speech, group[..j], group[j]) and group[..j].has(group[i])
  }
}

proof fn speech_makes_demand(booking: Booking, speech: Speech, group: List<Size>, demand: Demand) {
  require any speaker in booking.participants { is_speech_of(booking, speaker, speech) }
  require not booking.take_turns,
    group.size > 0,
    are_apart(speech, group),
    is_demand_of(speech, group, demand)
  claim is_demanded(booking, demand)

  prove every speaker in booking.participants {
    every team: List<Name> {
      every resting: Name {
        if is_speech_of(booking, speaker, speech) and works_with(booking, team) {
          is_staffed(Booking { ..booking, team }, demand, resting)
        }
      }
    }
  } by {
    trial = Booking { ..booking, team }
    anyone_can_rest(trial, speaker, resting)
    prove every plan: List<Chain> {
      if is_plan(trial, speaker, plan) and gives_rest(trial, plan, resting) {
        is_staffed(trial, demand, resting)
      }
    } by {
      plan_meets_demand(trial, speaker, speech, group, demand, resting, plan)
    }
  }
}

// Someone who's resting from the only kind of work that would do is one more person.
proof fn staff_is_counted(trial: Booking, demand: Demand, needs_spare: Bool, staff: [Name]) {
  require demand.people > 0, every resting: Name { is_staffed(trial, demand, resting) }
  require every link: Link {
    if is_allowed(trial, link) and demand.is_served_by(link) {
      staff.has(link.interpreter) and (is_tiring(trial, link) or not needs_spare)
    }
  }

  claim staff.size >= demand.people + Int(needs_spare)

  anyone: Name = "anyone"
  prove every usual: List<Link> {
    if is_work_for(trial, demand, anyone, usual) { staff.size >= demand.people + Int(needs_spare) }
  } by {
    pigeonhole(usual, link => link.interpreter, staff)
    prove every relief: List<Link> {
      if needs_spare and is_work_for(trial, demand, usual[0].interpreter, relief) {
        staff.size > demand.people
      }
    } by {
      pigeonhole(relief + [usual[0]], link => link.interpreter, staff)
    }
  }
}

proof fn demand_needs_people(booking: Booking, demand: Demand, able: Set<Name>, needs_spare: Bool) {
  require is_demanded(booking, demand)
  require every link: Link {
    if is_offered(booking, link) and demand.is_served_by(link) {
      able.has(link.interpreter) and (is_tiring(booking, link) or not needs_spare)
    }
  }

  claim needs_at_least(booking, able, demand.people + Int(needs_spare))

  prove every team: List<Name> {
    every staff: List<Name> {
      if works_with(booking, team) and is_staff_of(team, able, staff) {
        staff.size >= demand.people + Int(needs_spare)
      }
    }
  } by {
    staff_is_counted(Booking { ..booking, team }, demand, needs_spare, staff)
  }
}
