// Why a team that can do each of the tasks is just one that passes.
part of tryouts

spec fn are_tasks_of(booking: Booking, tasks: Tasks) -> Bool {
  match tasks {
    :in_turns(goals) => booking.take_turns and are_goals_of(booking, goals)
    :at_once(speeches) => not booking.take_turns and are_speeches_of(booking, speeches)
  }
}

spec fn can_meet(booking: Booking, links: [Link], goal: Goal) -> Bool {
  (any chain: Chain { is_chain(chain, links, goal) }) and every name: Name {
    any chain: Chain {
      is_chain(chain, links, goal) and spares(booking, chain, name)
    }
  }
}

spec fn can_carry(booking: Booking, links: [Link], speech: Speech) -> Bool {
  is_solvable(links, speech) and every name: Name { can_relieve(booking, links, speech, name) }
}

// The second booking has the team that's being tried, and these are its links.
spec fn is_trial(booking: Booking, trial: Booking, links: [Link]) -> Bool {
  identical(trial, Booking { ..booking, team: trial.team }) and are_all_allowed_links(trial, links)
}

proof fn goal_decides(
  booking: Booking,
  trial: Booking,
  links: [Link],
  speaker: Participant,
  listener: Participant,
) {
  require is_trial(booking, trial, links)

  spec goal = goal_for(booking, speaker, listener)
  claim can_meet(booking, links, goal) == is_served(trial, speaker, listener)

  prove every chain: Chain {
    is_chain(chain, links, goal) == is_qualified(trial, speaker, listener, chain)
  }

  prove every chain: Chain {
    every name: Name { spares(booking, chain, name) == spares(trial, chain, name) }
  }

  if is_served(trial, speaker, listener) {
    prove every name: Name { can_rest(trial, speaker, listener, name) }
  }
}

proof fn speech_decides(
  booking: Booking,
  trial: Booking,
  links: [Link],
  speaker: Participant,
  speech: Speech,
) {
  require is_trial(booking, trial, links), is_speech_of(booking, speaker, speech)
  claim can_carry(booking, links, speech)
    == (has_plan(trial, speaker) and every name: Name { has_plan_to_rest(trial, speaker, name) })

  plans_match(trial, links, speaker, speech)
  prove every plan: Plan {
    every name: Name {
      gives_rest(booking, plan, name) == gives_rest(trial, plan, name)
    }
  }
}

proof fn tasks_decide(booking: Booking, trial: Booking, links: [Link], tasks: Tasks) {
  require is_trial(booking, trial, links), are_tasks_of(booking, tasks)
  claim team_works(trial) == match tasks {
    :in_turns(goals) => every goal in goals { can_meet(booking, links, goal) }
    :at_once(speeches) => every speech in speeches { can_carry(booking, links, speech) }
  }

  match tasks {
    :in_turns(_) => {
      prove every speaker in booking.participants {
        every listener in booking.participants {
          can_meet(booking, links, goal_for(booking, speaker, listener))
              == is_served(trial, speaker, listener)
            and must_reach(booking, speaker, listener) == must_reach(trial, speaker, listener)
        }
      } by {
        goal_decides(booking, trial, links, speaker, listener)
      }
    }

    :at_once(speeches) => {
      prove every speaker in booking.participants {
        every speech in speeches {
          if is_speech_of(booking, speaker, speech) {
            can_carry(booking, links, speech)
              == (has_plan(trial, speaker)
                and every name: Name { has_plan_to_rest(trial, speaker, name) })
          }
        }
      } by {
        speech_decides(booking, trial, links, speaker, speech)
      }

      if has_every_plan(trial) {
        prove every speaker in booking.participants {
          every name: Name { has_plan_to_rest(trial, speaker, name) }
        } by {
          anyone_can_rest(trial, speaker, name)
        }
      }
    }
  }
}

spec fn has_all_on_the_way(useful: Set<Direction>, links: [Link], goals: [Goal]) -> Bool {
  every goal in goals {
    every direction: Direction {
      if is_on_the_way(direction, links, goal) { useful.has(direction) }
    }
  }
}

// A chain of any team is a chain of the whole roster.
proof fn others_are_no_use(booking: Booking, links: [Link], goals: [Goal], useful: Set<Direction>) {
  require every link: Link { links.has(link) == is_offered(booking, link) }
  require are_goals_of(booking, goals), has_all_on_the_way(useful, links, goals)
  claim has_all_useful(booking, useful)

  prove every team: List<Name> {
    every link: Link {
      if may_be_needed(Booking { ..booking, team }, link) { useful.has(link.direction) }
    }
  } by {
    prove every speaker in booking.participants {
      every listener in booking.participants {
        every chain: Chain {
          if is_qualified(Booking { ..booking, team }, speaker, listener, chain) {
            is_chain(chain, links, goal_for(booking, speaker, listener))
          }
        }
      }
    }
  }
}
