// Judges whether a team lets everyone understand everyone else.
part proofs/fit, proofs/requests

import ./advice {
  can_be_met, fits_advice, is_enough, is_joined_by, is_pairwise, nothing_less_will_do,
}
import ./bookings { Booking, Interpreter, Participant }
import ./chains { Chain, Link }
import ./names { Name }
import ./newcomers { Newcomer, newcomer_for }
import ./promises {
  are_all_allowed_links, can_go_together, can_rest, gives_rest, has_every_plan, has_plan,
  has_plan_to_rest, is_allowed, is_declined, is_overloaded, is_participant, is_plan, is_qualified,
  is_required_pair, is_served, is_supported, is_too_much, is_unsupported_pair, lacks_plan,
  must_reach, serves_every_pair, spares, team_works,
}
import ./routes { Route, is_right, trace_route }
import ./soundness { has_mistake, is_sound }
import ./speaking { KnownPlans, TooMuch, Turn, are_routes_from, plan_turn, shows_plans }
import ./staffing { SetAside, are_all_set_aside }

pub data Report {
  set_aside: List<SetAside>,
  routes: List<Route>,      // There's one from each participant to each other one, required or not.
  too_much: List<TooMuch>,  // This leaves out what an unsupported pair or an overload explains.
  newcomer: Newcomer?,      // This is none if the team passes.
}

// Fails with a Mistake if the booking has no clear meaning.
pub fn judge(booking: Booking) -> Report {
  // A sound booking is never refused. Any other is, for a mistake that it really has.
  claim succeeds == is_sound(booking)
  claim if fails mistake { has_mistake(booking, mistake) }

  // So a sound booking gets a verdict, if there's the memory and the stack for it.
  claim terminates
  claim never panics except ["deep recursion"]

  // A misspelled decline is never ignored.
  claim every participant in booking.participants {
    every declined in participant.declines {
      fails or any interpreter in booking.interpreters { interpreter.name == declined }
    }
  }

  // A team passes exactly when each speaker has a plan, and still has one while any one interpreter
  // rests. If people take turns, it's enough for each required pair to have a chain both ways.
  claim if succeeds { result.passes() == team_works(booking) }
  claim if succeeds and result.passes() { serves_every_pair(booking) }

  // The three lists that the agency acts on leave nothing out, and have nothing that's untrue.
  claim if succeeds {
    every pair: (Name, Name) {
      result.unsupported().has(pair) == is_unsupported_pair(booking, pair)
    }
  }

  claim if succeeds {
    every name: Name {
      result.overloaded().has(name) == is_overloaded(booking, name)
    }
  }

  claim if succeeds {
    every entry: TooMuch {
      result.too_much.has(entry) == is_too_much(booking, entry.speaker, entry.resting)
    }
  }

  // What's shown for each speaker is a plan, and so is what's shown for each rest, wherever there
  // is one. A change of place is only shown where the usual chain would be in the way.
  claim if succeeds and not booking.take_turns {
    every speaker in booking.participants { shows_plans(booking, speaker, result.routes) }
  }

  // A team that works is shown a chain for each required route, and a relief for each rest on it.
  claim if succeeds and team_works(booking) {
    every route in result.routes {
      if route.is_required { route.chain is not none and route.has_every_relief() }
    }
  }

  // Nobody on a team that passes is shown doing two things at once, even to cover a rest.
  claim if succeeds and result.passes() and not booking.take_turns {
    can_be_followed(result.routes)
  }

  // There's exactly one route from each participant to each other one.
  claim if succeeds { has_every_route(booking, result.routes) }
  claim if succeeds {
    result.routes.all_distinct(route => (route.speaker, route.listener))
  }

  // Each chain that's shown, even as a relief, is qualified for the two people that it's shown for.
  claim if succeeds {
    every route in result.routes { is_right_for_its_pair(booking, route) }
  }

  // A relief never leaves the interpreter whom it relieves on work that needs a rest partner.
  claim if succeeds {
    every route in result.routes {
      every rest in route.rests {
        if rest.relief is some(relief) { spares(booking, relief, rest.interpreter) }
      }
    }
  }

  // Nobody has to face an interpreter whom they've declined.
  claim if succeeds {
    every route in result.routes {
      every chain: Chain {
        if route.shows(chain) {
          every link in chain { not is_declined(booking, link.interpreter) }
        }
      }
    }
  }

  // Nobody who has come to take part is put to work.
  claim if succeeds {
    every route in result.routes {
      every chain: Chain {
        if route.shows(chain) {
          every link in chain { not is_participant(booking, link.interpreter) }
        }
      }
    }
  }

  // Just those members who may not work are set aside, with the reasons.
  claim if succeeds { are_all_set_aside(booking, :members, result.set_aside) }

  // A team that fails always gets advice. If that says one more person is enough, then booking
  // anyone who fits it makes the team pass. If it says two, then booking any two who fit it does.
  claim if succeeds { (result.newcomer is none) == result.passes() }
  claim if succeeds and result.newcomer is some(advice) { is_enough(booking, advice) }

  // The advice turns away nobody who would make the team pass.
  claim if succeeds and result.newcomer is some(advice) { nothing_less_will_do(booking, advice) }

  // Where each pair can be judged by itself, it's possible to fit the advice. Elsewhere it's never
  // for two, so it's impossible to fit just when no one person would do.
  claim if succeeds and result.newcomer is some(advice) {
    if is_pairwise(booking) { can_be_met(advice) } else { not advice.needs_partner }
  }

  booking.validate()
  links = staffing.usable_links(booking)
  (traced, missing) = trace_routes(booking, links)
  prove every name: Name {
    (any route in traced { route.overloads(name) }) == is_overloaded(booking, name)
  } by {
    overloaded_exactly(booking, traced, name)
  }

  overloaded = overloaded_on(traced)
  var report = Report {
    set_aside: staffing.set_aside(booking),
    routes: traced,
    too_much: missing.filter(entry => not (entry.resting is some(name) and overloaded.has(name))),
    newcomer: none,
  }

  proof verdict_is_exact(booking, report.routes, report.too_much)
  proof plans_ask_one_thing(booking, report.routes)
  if not report.passes() {
    report.newcomer = newcomer_for(booking, links, report.routes)
  }

  report
}

// This is the advice as the agency uses it: add someone new to both lists, and judge again.
pub proof fn judging_again(booking: Booking, applicant: Interpreter, joined: Booking) {
  require identical(joined, Booking {
    ..booking,
    interpreters: joined.interpreters,
    team: joined.team,
  })

  require joined.interpreters == booking.interpreters + [applicant]
  require joined.team == booking.team + [applicant.name]
  claim if judge(booking) returns report
      and report.newcomer is some(advice)
      and judge(joined) returns again {
    again.passes() == (not advice.needs_partner and fits_advice(booking, applicant, advice))
  }

  if is_sound(joined) { prove is_joined_by(booking, applicant, joined) }
}

// Requests never change whether a given team passes.
pub proof fn requests_change_no_verdict(booking: Booking, other: Booking) {
  require differ_only_in_requests(booking, other)
  claim if judge(booking) returns report and judge(other) returns again {
    report.passes() == again.passes()
  }

  // If the team works for either booking, it works for the other.
  if team_works(booking) { work_ignores_requests(booking, other) }
  if team_works(other) { work_ignores_requests(other, booking) }
}

// Take any two chains that someone who follows the report would use for one speaker and their
// required listeners, as usual or while anyone rests. They can be worked at once, whether each is a
// relief, a change or the usual chain.
pub spec fn can_be_followed(traced: [Route]) -> Bool {
  every a in traced {
    every b in traced {
      if a.speaker == b.speaker and a.listener != b.listener and a.is_required and b.is_required {
        are_compatible(a, b)
      }
    }
  }
}

spec fn are_compatible(a: Route, b: Route) -> Bool {
  every resting: Name? {
    every first: Chain {
      every second: Chain {
        if a.shows_while(resting, first) and b.shows_while(resting, second) {
          can_go_together(first, second)
        }
      }
    }
  }
}

pub spec fn is_right_for_its_pair(booking: Booking, route: Route) -> Bool {
  any speaker in booking.participants {
    any listener in booking.participants {
      speaker.name != listener.name and is_right(booking, speaker, listener, route)
    }
  }
}

// There's a right route for each pair, and its two names say who the people are.
pub spec fn are_all_routes(booking: Booking, traced: [Route]) -> Bool {
  booking.participants.all_distinct(participant => participant.name)
    and has_every_route(booking, traced)
    and every route in traced { is_right_for_its_pair(booking, route) }
}

pub spec fn has_every_route(booking: Booking, traced: [Route]) -> Bool {
  every speaker in booking.participants {
    every listener in booking.participants { has_route(booking, speaker, listener, traced) }
  }
}

spec fn has_route(
  booking: Booking,
  speaker: Participant,
  listener: Participant,
  traced: [Route],
) -> Bool {
  speaker.name == listener.name
    or any route in traced { is_right(booking, speaker, listener, route) }
}

// Gives every route, and every plan that's missing.
fn trace_routes(booking: Booking, links: [Link]) -> (List<Route>, List<TooMuch>) {
  proved require are_all_allowed_links(booking, links)
  proved require booking.participants.all_distinct(participant => participant.name)
  claim are_traced(booking, booking.participants, result.0)
  claim are_missing(booking, booking.participants, result.1)

  var traced = List<Route>(), missing = List<TooMuch>(), known = KnownPlans()
  for row, speaker in booking.participants {
    // Each speaker adds only their own routes, so what's shown for the earlier ones stays a plan.
    invariant are_traced(booking, booking.participants[..row], traced)
    invariant are_missing(booking, booking.participants[..row], missing)

    alone = booking.participants.map(listener => trace_route(booking, links, speaker, listener))
    Turn { routes, too_much } = if booking.take_turns {
      Turn { routes: alone, too_much: [] }
    } else {
      plan_turn(booking, links, speaker, alone, edit known)
    }

    missing += too_much

    // The route from the speaker to themselves only held their place in the turn.
    spec to_everyone = routes
    var to_others = routes
    to_others.remove(row)
    proof one_more_traced(booking, row, traced, to_everyone, to_others)
    traced.append(to_others)
  }

  (traced, missing)
}

// These are the routes from just these speakers.
spec fn are_traced(booking: Booking, speakers: [Participant], traced: [Route]) -> Bool {
  (every route in traced { is_right_for_its_pair(booking, route) })
    and (every route in traced {
      any speaker in speakers { speaker.name == route.speaker }
    })
    and traced.all_distinct(route => (route.speaker, route.listener))
    and every speaker in speakers {
      (every listener in booking.participants { has_route(booking, speaker, listener, traced) })
        and (booking.take_turns or shows_plans(booking, speaker, traced))
    }
}

spec fn are_missing(booking: Booking, speakers: [Participant], missing: [TooMuch]) -> Bool {
  every entry: TooMuch {
    missing.has(entry)
      == (not booking.take_turns and any speaker in speakers {
        speaker.name == entry.speaker and lacks_plan(booking, speaker, entry.resting)
      })
  }
}

pub fn Report.passes(self) -> Bool {
  // A team never fails without a reason in one of the three lists.
  claim result == (@unsupported().is_empty() and @overloaded().is_empty() and @too_much.is_empty())

  @too_much.is_empty() and not @routes.any(route => route.fails_team())
}

// Lists the speaker and the listener of each required route that has no chain.
pub fn Report.unsupported(self) -> List<(Name, Name)> {
  claim every pair: (Name, Name) {
    result.has(pair) == any route in @routes {
      route.is_unsupported() and pair == (route.speaker, route.listener)
    }
  }

  @routes.filter(route => route.is_unsupported()).map(route => (route.speaker, route.listener))
}

// Lists each interpreter who needs a rest partner and has none, on some required route. They're
// sorted, so that the order doesn't depend on which of two equal chains was found.
pub fn Report.overloaded(self) -> List<Name> {
  claim every name: Name {
    result.has(name) == any route in @routes { route.overloads(name) }
  }

  overloaded_on(@routes)
}

fn overloaded_on(traced: [Route]) -> List<Name> {
  claim every name: Name {
    result.has(name) == any route in traced { route.overloads(name) }
  }

  Set.of(traced.flat_map(route => route.overloaded())).keys().sorted()
}
