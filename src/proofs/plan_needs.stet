// Why the needs of the plans are exact. The code tries one direction at a time, under a made-up
// name. These lemmas carry what it finds over to a real applicant with many directions.
part of plan_needs

spec fn completes(links: [Link], extra: Link, speech: Speech) -> Bool {
  is_solvable(links + [extra], speech)
}

spec fn is_completing(links: [Link], offered: [Link], speech: Speech, need: Need) -> Bool {
  every direction: Direction {
    need.has(direction) == any link in offered {
      link.direction == direction and completes(links, link, speech)
    }
  }
}

spec fn are_one_persons(links: [Link]) -> Bool {
  every first in links {
    every second in links { first.interpreter == second.interpreter }
  }
}

proof fn plan_uses_its_links(plan: Plan, links: [Link], others: [Link], speech: Speech) {
  require is_plan_for(plan, links, speech)
  claim uses_only(plan, links)
  claim if uses_only(plan, others) { is_plan_for(plan, others, speech) }
}

proof fn plan_takes_one(links: [Link], offered: [Link], speech: Speech, plan: Plan) {
  require not is_solvable(links, speech), are_one_persons(offered)
  require is_plan_for(plan, links + offered, speech)
  claim not uses_only(plan, links)
  claim every chain in plan {
    every link in chain {
      links.has(link) or offered.has(link) and completes(links, link, speech)
    }
  } by {
    plan_uses_its_links(plan, links + offered, links + [link], speech)
  }
}

proof fn none_completes(links: [Link], offered: [Link], speech: Speech) {
  require not is_solvable(links + offered, speech)
  claim every link in offered { not completes(links, link, speech) }

  prove every link in offered {
    every plan: Plan { not is_plan_for(plan, links + [link], speech) }
  } by {
    plan_uses_its_links(plan, links + [link], links + offered, speech)
  }
}

// It doesn't matter what the newcomer is called.
proof fn plan_survives_renaming(links: [Link], from: Link, to: Link, speech: Speech) {
  require from.direction == to.direction
  require every link in links {
    link.interpreter != from.interpreter and link.interpreter != to.interpreter
  }

  claim if completes(links, from, speech) { completes(links, to, speech) }

  prove every plan: Plan {
    if is_plan_for(plan, links + [from], speech) { completes(links, to, speech) }
  } by {
    other = plan.map(chain => renamed_chain(chain, from.interpreter, to.interpreter))
    plan_uses_its_links(plan, links + [from], links, speech)
    prove every i in 0..plan.size {
      other[i].size == plan[i].size and every p in 0..plan[i].size {
        other[i][p].direction == plan[i][p].direction
          and if plan[i][p] == from {
            other[i][p] == to
          } else {
            other[i][p] == plan[i][p] and links.has(plan[i][p])
          }
      }
    }

    prove can_work_at_once(other)
    prove every i in 0..plan.size { is_chain_for(other[i], links + [to], speech, i) } by {
      prove is_chain_for(plan[i], links + [from], speech, i)
      prove uses_nobody_twice(other[i])
    }
  }
}

// The direction takes the message from the speaker or a colleague, to a listener or a colleague.
spec fn could_help(links: [Link], speech: Speech, direction: Direction) -> Bool {
  (speech.sources.has(direction.from) or any link in links { link.direction.to == direction.from })
    and ((any link in links { link.direction.from == direction.to })
      or any wish in speech.audience { wish is some(targets) and targets.has(direction.to) })
}

proof fn what_completes_could_help(links: [Link], extra: Link, speech: Speech) {
  require not is_solvable(links, speech)
  claim if completes(links, extra, speech) { could_help(links, speech, extra.direction) }

  prove every plan: Plan {
    if is_plan_for(plan, links + [extra], speech) { could_help(links, speech, extra.direction) }
  } by {
    plan_uses_its_links(plan, links + [extra], links, speech)
    prove every i, chain in plan {
      every p, link in chain {
        links.has(link) or could_help(links, speech, extra.direction)
      }
    } by {
      prove link == extra or links.has(link)
    }
  }
}

// The made-up newcomer's rest stands for the applicant's.
spec fn real_name(resting: Name, newcomer: Name, applicant: Interpreter) -> Name {
  if resting == newcomer { applicant.name } else { resting }
}

// Booking anyone who meets the need, if there is one, gives the speech a plan for this rest.
spec fn mends(
  booking: Booking,
  speech: Speech,
  newcomer: Name,
  resting: Name,
  need: Need?,
) -> Bool {
  opaque  // The loop over the speeches only has to carry this along.

  every applicant: Interpreter {
    every joined: Booking {
      if is_joined_by(booking, applicant, joined)
          and may_work(booking, applicant)
          and meets_any(applicant, need) {
        lets_rest(joined, speech, real_name(resting, newcomer, applicant))
      }
    }
  }
}

spec fn meets_any(applicant: Interpreter, need: Need?) -> Bool {
  if need is some(directions) { meets(applicant, directions) }
}

spec fn lets_rest(booking: Booking, speech: Speech, name: Name) -> Bool {
  every speaker in booking.participants {
    if is_speech_of(booking, speaker, speech) { has_plan_to_rest(booking, speaker, name) }
  }
}

proof fn solvable_lets_rest(booking: Booking, links: [Link], speech: Speech, name: Name) {
  require is_solvable(links, speech)
  require every link in links {
    is_allowed(booking, link) and not (link.interpreter == name and is_tiring(booking, link))
  }

  claim lets_rest(booking, speech, name)

  prove every speaker in booking.participants {
    every plan: Plan {
      if is_speech_of(booking, speaker, speech) and is_plan_for(plan, links, speech) {
        is_plan(booking, speaker, plan) and gives_rest(booking, plan, name)
      }
    }
  } by {
    plan_uses_its_links(plan, links, links, speech)
  }
}

// These are the team's links while someone rests, who may be the made-up newcomer.
spec fn are_remaining(
  booking: Booking,
  links: [Link],
  newcomer: Name,
  resting: Name,
  remaining: [Link],
) -> Bool {
  are_all_allowed_links(booking, links)
    and are_left_by(booking, links, resting, remaining)
    and not booking.team.has(newcomer)
    and (resting == newcomer or booking.team.has(resting))
}

proof fn a_plan_survives_joining(
  booking: Booking,
  links: [Link],
  speech: Speech,
  newcomer: Name,
  resting: Name,
  remaining: [Link],
) {
  require are_remaining(booking, links, newcomer, resting, remaining),
    is_solvable(remaining, speech)
  claim mends(booking, speech, newcomer, resting, none)

  prove every applicant: Interpreter {
    every joined: Booking {
      if is_joined_by(booking, applicant, joined) {
        lets_rest(joined, speech, real_name(resting, newcomer, applicant))
      }
    }
  } by {
    links_after_joining(booking, applicant, joined)
    solvable_lets_rest(joined, remaining, speech, real_name(resting, newcomer, applicant))
  }
}

proof fn need_mends(
  booking: Booking,
  links: [Link],
  speech: Speech,
  newcomer: Name,
  resting: Name,
  remaining: [Link],
  offered: [Link],
  need: Need,
) {
  require are_remaining(booking, links, newcomer, resting, remaining)
  require every link in offered {
    link.interpreter == newcomer and not (resting == newcomer and is_tiring(booking, link))
  }

  require is_completing(remaining, offered, speech, need)
  claim mends(booking, speech, newcomer, resting, need)

  prove every applicant: Interpreter {
    every joined: Booking {
      every link in offered {
        if is_joined_by(booking, applicant, joined)
            and may_work(booking, applicant)
            and applicant.directions.has(link.direction)
            and completes(remaining, link, speech) {
          lets_rest(joined, speech, real_name(resting, newcomer, applicant))
        }
      }
    }
  } by {
    own = Link { ..link, interpreter: applicant.name }
    links_after_joining(booking, applicant, joined)
    plan_survives_renaming(remaining, link, own, speech)
    solvable_lets_rest(joined, remaining + [own], speech, real_name(resting, newcomer, applicant))
  }
}

// A plan that the team didn't have before takes just one of the applicant's directions.
proof fn new_plan_takes_one(
  booking: Booking,
  links: [Link],
  speech: Speech,
  newcomer: Name,
  resting: Name,
  remaining: [Link],
  applicant: Interpreter,
  joined: Booking,
  speaker: Participant,
  plan: Plan,
) {
  require are_remaining(booking, links, newcomer, resting, remaining),
    not is_solvable(remaining, speech)
  require is_joined_by(booking, applicant, joined), is_speech_of(joined, speaker, speech)
  require is_plan(joined, speaker, plan),
    gives_rest(joined, plan, real_name(resting, newcomer, applicant))

  spec helps = any direction in applicant.directions {
    own = Link { interpreter: applicant.name, direction }
    completes(remaining, own, speech) and not (resting == newcomer and is_tiring(booking, own))
  }

  claim helps

  links_after_joining(booking, applicant, joined)
  prove every chain in plan {
    every link in chain { is_allowed(joined, link) }
  }

  one_link_is_new(joined, remaining, speaker, speech, plan, applicant.name)
  prove every chain in plan {
    every link in chain {
      if link.interpreter == applicant.name and completes(remaining, link, speech) { helps }
    }
  } by {
    prove applicant.directions.has(link.direction)
  }
}

proof fn one_link_is_new(
  booking: Booking,
  links: [Link],
  speaker: Participant,
  speech: Speech,
  plan: Plan,
  name: Name,
) {
  require is_speech_of(booking, speaker, speech), is_plan(booking, speaker, plan)
  require not is_solvable(links, speech)
  require every chain in plan {
    every link in chain { link.interpreter == name or links.has(link) }
  }

  claim any chain in plan {
    any link in chain { link.interpreter == name and completes(links, link, speech) }
  }

  can_be_trimmed(plan, speech)
  prove every chain in plan {
    every link in chain {
      if link.interpreter == name { completes(links, link, speech) }
    }
  } by {
    plan_can_be_found(booking, links + [link], speaker, speech, plan)
  }
}

proof fn need_is_necessary(
  booking: Booking,
  links: [Link],
  speech: Speech,
  newcomer: Name,
  resting: Name,
  remaining: [Link],
  offered: [Link],
  need: Need,
) {
  require are_remaining(booking, links, newcomer, resting, remaining),
    not is_solvable(remaining, speech)
  require not booking.take_turns,
    is_given(booking, speech),
    is_completing(remaining, offered, speech, need)
  require every direction: Direction {
    link = Link { interpreter: newcomer, direction }
    if could_help(links, speech, direction)
        and not (resting == newcomer and is_tiring(booking, link)) {
      offered.has(link)
    }
  }

  claim is_necessary(booking, need)

  prove every applicant: Interpreter {
    every joined: Booking {
      if is_joined_by(booking, applicant, joined) and team_works(joined) { meets(applicant, need) }
    }
  } by {
    prove every direction in applicant.directions {
      own = Link { interpreter: applicant.name, direction }
      if completes(remaining, own, speech)
          and not (resting == newcomer and is_tiring(booking, own)) {
        need.has(direction)
      }
    } by {
      link = Link { interpreter: newcomer, direction }
      plan_survives_renaming(
        remaining,
        Link { interpreter: applicant.name, direction },
        link,
        speech,
      )
      what_completes_could_help(remaining, link, speech)
    }

    name = real_name(resting, newcomer, applicant)
    if booking.participants.first_where(each => is_speech_of(booking, each, speech))
        is some(speaker) {
      prove is_speech_of(joined, speaker, speech) and has_plan_to_rest(joined, speaker, name)
      prove every plan: Plan {
        if is_plan(joined, speaker, plan) and gives_rest(joined, plan, name) {
          meets(applicant, need)
        }
      } by {
        new_plan_takes_one(
          booking, links, speech, newcomer, resting, remaining, applicant, joined, speaker, plan,
        )
      }
    }
  }
}

spec fn is_covered(
  booking: Booking,
  speech: Speech,
  newcomer: Name,
  resting: Name,
  needs: [Need],
) -> Bool {
  mends(booking, speech, newcomer, resting, none)
    or any need in needs { mends(booking, speech, newcomer, resting, need) }
}

spec fn are_enough(booking: Booking, needs: [Need]) -> Bool {
  every applicant: Interpreter {
    every joined: Booking {
      if is_joined_by(booking, applicant, joined)
          and may_work(booking, applicant)
          and every need in needs { meets(applicant, need) } {
        has_every_plan(joined)
      }
    }
  }
}

proof fn covered_lets_rest(
  booking: Booking,
  speech: Speech,
  newcomer: Name,
  resting: Name,
  needs: [Need],
  applicant: Interpreter,
  joined: Booking,
) {
  require is_covered(booking, speech, newcomer, resting, needs)
  require is_joined_by(booking, applicant, joined), may_work(booking, applicant)
  require every need in needs { meets(applicant, need) }
  claim lets_rest(joined, speech, real_name(resting, newcomer, applicant))
}

// Someone who has no tiring link is rested by any plan.
proof fn untired_can_rest(
  booking: Booking,
  links: [Link],
  applicant: Interpreter,
  joined: Booking,
  speaker: Participant,
  member: Name,
) {
  require are_all_allowed_links(booking, links), is_joined_by(booking, applicant, joined)
  require member != applicant.name, spares(booking, links, member), has_plan(joined, speaker)
  claim has_plan_to_rest(joined, speaker, member)

  links_after_joining(booking, applicant, joined)
  prove every plan: Plan {
    if is_plan(joined, speaker, plan) { gives_rest(joined, plan, member) }
  }
}

proof fn covered_needs_are_enough(
  booking: Booking,
  links: [Link],
  speeches: [Speech],
  newcomer: Name,
  resting: [Name],
  needs: [Need],
) {
  require are_all_allowed_links(booking, links),
    not booking.team.has(newcomer),
    resting.has(newcomer)
  require every member in booking.team { resting.has(member) or spares(booking, links, member) }
  require every speaker in booking.participants {
    any speech in speeches { is_speech_of(booking, speaker, speech) }
  }

  require every speech in speeches {
    every name in resting { is_covered(booking, speech, newcomer, name, needs) }
  }

  claim are_enough(booking, needs)

  prove every applicant: Interpreter {
    every joined: Booking {
      if is_joined_by(booking, applicant, joined)
          and may_work(booking, applicant)
          and every need in needs { meets(applicant, need) } {
        has_every_plan(joined)
      }
    }
  } by {
    prove every speaker in booking.participants {
      every name in resting {
        has_plan_to_rest(joined, speaker, real_name(name, newcomer, applicant))
      }
    } by {
      if speeches.first_where(each => is_speech_of(booking, speaker, each)) is some(speech) {
        covered_lets_rest(booking, speech, newcomer, name, needs, applicant, joined)
      }
    }

    prove every speaker in booking.participants {
      has_plan_to_rest(joined, speaker, applicant.name) and has_plan(joined, speaker)
    }

    prove every speaker in booking.participants {
      every member in booking.team { has_plan_to_rest(joined, speaker, member) }
    } by {
      if not resting.has(member) {
        untired_can_rest(booking, links, applicant, joined, speaker, member)
      }
    }
  }
}

// Someone who may not work adds no link, and so no plan.
proof fn mender_may_work(booking: Booking, applicant: Interpreter, joined: Booking) {
  require is_joined_by(booking, applicant, joined),
    has_every_plan(joined),
    not has_every_plan(booking)
  claim may_work(booking, applicant)

  links_after_joining(booking, applicant, joined)
  if not may_work(booking, applicant) {
    prove every link: Link { is_allowed(joined, link) == is_allowed(booking, link) }
    prove every speaker in booking.participants {
      every plan: Plan {
        if is_plan(joined, speaker, plan) { is_plan(booking, speaker, plan) }
      }
    }

    prove every plan: Plan {
      every name: Name {
        if gives_rest(joined, plan, name) { gives_rest(booking, plan, name) }
      }
    }

    prove has_every_plan(booking)
  }
}

proof fn advice_is_exact(booking: Booking, needs: [Need], advice: Newcomer) {
  require not booking.take_turns, not team_works(booking), not advice.needs_partner
  require are_all_credentials(booking, advice.credentials)
  require are_enough(booking, needs), narrows(advice.needs, needs)
  require every need in advice.needs { is_necessary(booking, need) }
  claim one_is_enough(booking, advice), nothing_less_will_do(booking, advice)

  prove every applicant: Interpreter {
    if fits_advice(booking, applicant, advice) {
      may_work(booking, applicant) and every need in needs { meets(applicant, need) }
    }
  }

  prove every applicant: Interpreter {
    every joined: Booking {
      if is_joined_by(booking, applicant, joined) and team_works(joined) {
        fits_advice(booking, applicant, advice)
      }
    }
  } by {
    mender_may_work(booking, applicant, joined)
  }
}
