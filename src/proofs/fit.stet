// Lemmas that add up what each route says into what the whole report says.
part of fit

proof fn overloads_exactly(
  booking: Booking,
  speaker: Participant,
  listener: Participant,
  route: Route,
  name: Name,
) {
  require is_right(booking, speaker, listener, route)
  claim route.overloads(name)
    == (route.is_required
      and route.chain is not none
      and not can_rest(booking, speaker, listener, name))

  if route.chain is some(chain) { prove route.shows(chain) }
  prove every rest in route.rests {
    if rest.relief is some(relief) { route.shows(relief) }
  }
}

proof fn overloaded_exactly(booking: Booking, traced: [Route], name: Name) {
  require has_every_route(booking, traced)
  require every route in traced { is_right_for_its_pair(booking, route) }
  claim (any route in traced { route.overloads(name) }) == is_overloaded(booking, name)

  prove every speaker in booking.participants {
    every listener in booking.participants {
      every route in traced {
        if is_right(booking, speaker, listener, route) {
          route.overloads(name)
            == (is_required_pair(booking, speaker.name, listener.name)
              and is_supported(booking, speaker, listener)
              and not can_rest(booking, speaker, listener, name))
        }
      }
    }
  } by {
    overloads_exactly(booking, speaker, listener, route, name)
  }
}

proof fn one_more_traced(
  booking: Booking,
  row: Size,
  before: [Route],
  to_everyone: [Route],
  to_others: [Route],
) {
  require row < booking.participants.size
  require booking.participants.all_distinct(participant => participant.name)

  spec speaker = booking.participants[row]

  require are_traced(booking, booking.participants[..row], before)
  require are_routes_from(booking, speaker, to_everyone), to_others == to_everyone.without(row)
  require booking.take_turns or shows_plans(booking, speaker, to_everyone)

  claim are_traced(booking, booking.participants[..row + 1], before + to_others)

  after = before + to_others
  prove every at, route in to_others {
    is_right(booking, speaker, booking.participants[if at < row { at } else { at + 1 }], route)
  }

  prove every route in to_others {
    route.speaker == speaker.name and is_right_for_its_pair(booking, route)
  }

  prove every at, listener in booking.participants {
    at == row
      or is_right(
        booking,
        speaker,
        listener,
        after[before.size + if at < row { at } else { at - 1 }],
      )
  }

  if not booking.take_turns {
    plans_stay_shown(booking, speaker, to_everyone, after)
    prove every earlier in booking.participants[..row] { shows_plans(booking, earlier, after) } by {
      plans_stay_shown(booking, earlier, before, after)
    }
  }
}

proof fn plans_stay_shown(booking: Booking, speaker: Participant, before: [Route], after: [Route]) {
  require shows_plans(booking, speaker, before)
  require every route in after { route.speaker != speaker.name or before.has(route) }
  claim shows_plans(booking, speaker, after)
}

// Every plan rests someone who isn't on the team.
pub proof fn anyone_can_rest(booking: Booking, speaker: Participant, name: Name) {
  require has_every_plan(booking), booking.participants.has(speaker)
  claim has_plan_to_rest(booking, speaker, name)

  prove every plan: List<Chain> {
    if is_plan(booking, speaker, plan) { booking.team.has(name) or gives_rest(booking, plan, name) }
  }
}

proof fn verdict_is_exact(booking: Booking, traced: [Route], too_much: [TooMuch]) {
  require has_every_route(booking, traced)
  require every route in traced { is_right_for_its_pair(booking, route) }
  require every entry: TooMuch {
    too_much.has(entry) == is_too_much(booking, entry.speaker, entry.resting)
  }

  claim team_works(booking)
    == (too_much.size == 0 and every route in traced { not route.fails_team() })

  if too_much.size > 0 and team_works(booking) {
    if too_much[0].resting is some(name) {
      prove every speaker in booking.participants { has_plan_to_rest(booking, speaker, name) } by {
        anyone_can_rest(booking, speaker, name)
      }
    }
  }

  if too_much.size == 0 and serves_every_pair(booking) and not booking.take_turns {
    prove every speaker in booking.participants { has_plan(booking, speaker) } by {
      prove not too_much.has(TooMuch { speaker: speaker.name, resting: none })
    }

    prove every speaker in booking.participants {
      every member in booking.team { has_plan_to_rest(booking, speaker, member) }
    } by {
      prove not too_much.has(TooMuch { speaker: speaker.name, resting: member })
    }
  }
}

proof fn pair_has_no_clash(
  booking: Booking,
  traced: [Route],
  speaker: Participant,
  i: Int,
  j: Int,
  a: Route,
  b: Route,
) {
  require has_every_plan(booking),
    booking.participants.has(speaker),
    shows_plans(booking, speaker, traced)
  require 0 <= i < booking.participants.size, 0 <= j < booking.participants.size, i != j
  require traced.has(a), a.speaker == speaker.name, a.listener == booking.participants[i].name
  require traced.has(b), b.speaker == speaker.name, b.listener == booking.participants[j].name
  require must_reach(booking, speaker, booking.participants[i])
  require must_reach(booking, speaker, booking.participants[j])
  claim are_compatible(a, b)

  prove every resting: Name? {
    every first: Chain {
      every second: Chain {
        if a.shows_while(resting, first) and b.shows_while(resting, second) {
          can_go_together(first, second)
        }
      }
    }
  } by {
    if resting is some(name) { anyone_can_rest(booking, speaker, name) }
  }
}

proof fn plans_ask_one_thing(booking: Booking, traced: [Route]) {
  require are_traced(booking, booking.participants, traced)
  claim if has_every_plan(booking) and not booking.take_turns { can_be_followed(traced) }

  if has_every_plan(booking) and not booking.take_turns {
    prove every a in traced {
      every b in traced {
        if a.speaker == b.speaker and a.listener != b.listener and a.is_required and b.is_required {
          are_compatible(a, b)
        }
      }
    } by {
      people = booking.participants
      if people.first_where(each => each.name == a.speaker) is some(speaker)
          and people.find_where(each => each.name == a.listener) is some(i)
          and people.find_where(each => each.name == b.listener) is some(j) {
        pair_has_no_clash(booking, traced, speaker, i, j, a, b)
      }
    }
  }
}
