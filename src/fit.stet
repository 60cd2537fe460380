// Judges whether a team lets everyone understand everyone else.
part proofs/fit

import ./advice { can_be_met, fits_advice, is_enough, is_joined_by, nothing_less_will_do }
import ./bookings { Booking, Interpreter, Participant }
import ./chains { Chain, Link }
import ./names { Name }
import ./promises {
  are_all_allowed_links, can_rest, is_declined, is_overloaded, is_required_pair, is_supported,
  is_unsupported_pair, spares, team_works,
}
import ./recruiting { Newcomer }
import ./reinforcing
import ./routes { Route, is_right, trace_route }
import ./soundness { has_mistake, is_sound }
import ./speaking { KnownPlans, TooMuch, Turn, plan_turn }
import ./staffing { SetAside, are_all_set_aside }

pub data Report {
  set_aside: List<SetAside>,
  routes: List<Route>,      // There's one from each participant to each other one, required or not.
  too_much: List<TooMuch>,  // This leaves out what an unsupported pair or an overload explains.
  newcomer: Newcomer?,      // This is none if the team passes.
}

// Fails with a Mistake if the booking has no clear meaning.
pub fn judge(booking: Booking) -> Report {
  // A sound booking is never refused. Any other is, for a mistake that it really has.
  claim succeeds == is_sound(booking)
  claim if fails mistake { has_mistake(booking, mistake) }

  // So a sound booking gets a verdict, if there's the memory and the stack for it.
  claim terminates
  claim never panics except ["deep recursion"]

  // A misspelled decline is never ignored.
  claim every participant in booking.participants {
    every declined in participant.declines {
      fails or any interpreter in booking.interpreters { interpreter.name == declined }
    }
  }

  // A team passes exactly when every required pair has a qualified chain in both directions, and
  // still has one while any one interpreter rests.
  claim if succeeds { result.passes() == team_works(booking) }

  // The two lists that the agency acts on leave nothing out, and have nothing that's untrue.
  claim if succeeds {
    every pair: (Name, Name) {
      result.unsupported().has(pair) == is_unsupported_pair(booking, pair)
    }
  }

  claim if succeeds {
    every name: Name {
      result.overloaded().has(name) == is_overloaded(booking, name)
    }
  }

  // There's exactly one route from each participant to each other one.
  claim if succeeds { has_every_route(booking, result.routes) }
  claim if succeeds {
    result.routes.all_distinct(route => (route.speaker, route.listener))
  }

  // Each chain that's shown, even as a relief, is qualified for the two people that it's shown for.
  claim if succeeds {
    every route in result.routes { is_right_for_its_pair(booking, route) }
  }

  // A relief never leaves the interpreter whom it relieves on work that needs a rest partner.
  claim if succeeds {
    every route in result.routes {
      every rest in route.rests {
        if rest.relief is some(relief) { spares(booking, relief, rest.interpreter) }
      }
    }
  }

  // Nobody has to face an interpreter whom they've declined.
  claim if succeeds {
    every route in result.routes {
      every chain: Chain {
        if route.shows(chain) {
          every link in chain { not is_declined(booking, link.interpreter) }
        }
      }
    }
  }

  // Just those members who are declined or lack a credential are set aside, with the reasons.
  claim if succeeds { are_all_set_aside(booking, result.set_aside) }

  // A team that fails always gets advice. If that says one more person is enough, then booking
  // anyone who fits it makes the team pass. If it says two, then booking any two who fit it does.
  claim if succeeds { (result.newcomer is none) == result.passes() }
  claim if succeeds and result.newcomer is some(advice) { is_enough(booking, advice) }

  // The advice turns away nobody who would make the team pass, and it's possible to fit it.
  claim if succeeds and result.newcomer is some(advice) {
    nothing_less_will_do(booking, advice) and can_be_met(advice)
  }

  booking.validate()
  links = staffing.usable_links(booking)
  (traced, missing) = trace_routes(booking, links)
  prove every name: Name {
    (any route in traced { route.overloads(name) }) == is_overloaded(booking, name)
  } by {
    overloaded_exactly(booking, traced, name)
  }

  overloaded = overloaded_on(traced)
  var report = Report {
    set_aside: staffing.set_aside(booking),
    routes: traced,
    too_much: missing.filter(entry => not (entry.resting is some(name) and overloaded.has(name))),
    newcomer: none,
  }

  if not report.passes() {
    report.newcomer = reinforcing.newcomer_for(booking, links, report.routes)
  }

  report
}

// This is the advice as the agency uses it: add someone new to both lists, and judge again.
pub proof fn judging_again(booking: Booking, applicant: Interpreter, joined: Booking) {
  require identical(joined, Booking {
    ..booking,
    interpreters: joined.interpreters,
    team: joined.team,
  })

  require joined.interpreters == booking.interpreters + [applicant]
  require joined.team == booking.team + [applicant.name]
  claim if judge(booking) returns report
      and report.newcomer is some(advice)
      and judge(joined) returns again {
    again.passes() == (not advice.needs_partner and fits_advice(booking, applicant, advice))
  }

  if is_sound(joined) { prove is_joined_by(booking, applicant, joined) }
}

pub spec fn is_right_for_its_pair(booking: Booking, route: Route) -> Bool {
  any speaker in booking.participants {
    any listener in booking.participants {
      speaker.name != listener.name and is_right(booking, speaker, listener, route)
    }
  }
}

// There's a right route for each pair, and its two names say who the people are.
pub spec fn are_all_routes(booking: Booking, traced: [Route]) -> Bool {
  booking.participants.all_distinct(participant => participant.name)
    and has_every_route(booking, traced)
    and every route in traced { is_right_for_its_pair(booking, route) }
}

pub spec fn has_every_route(booking: Booking, traced: [Route]) -> Bool {
  every speaker in booking.participants {
    every listener in booking.participants { has_route(booking, speaker, listener, traced) }
  }
}

spec fn has_route(
  booking: Booking,
  speaker: Participant,
  listener: Participant,
  traced: [Route],
) -> Bool {
  speaker.name == listener.name
    or any route in traced { is_right(booking, speaker, listener, route) }
}

// Gives every route, and every plan that's missing.
fn trace_routes(booking: Booking, links: [Link]) -> (List<Route>, List<TooMuch>) {
  proved require are_all_allowed_links(booking, links)
  proved require booking.participants.all_distinct(participant => participant.name)
  claim every route in result.0 { is_right_for_its_pair(booking, route) }
  claim has_every_route(booking, result.0)
  claim result.0.all_distinct(route => (route.speaker, route.listener))

  var traced = List<Route>(), missing = List<TooMuch>(), known = KnownPlans()
  for speaker in booking.participants {
    alone = booking.participants.map(listener => trace_route(booking, links, speaker, listener))
    Turn { routes, too_much } = if booking.take_turns {
      Turn { routes: alone, too_much: [] }
    } else {
      plan_turn(booking, links, speaker, alone, edit known)
    }

    missing += too_much
    for route in take routes {
      if route.listener != speaker.name { traced.push(route) }
    }
  }

  (traced, missing)
}

pub fn Report.passes(self) -> Bool {
  // A team never fails without a reason in one of the three lists.
  claim result == (@unsupported().is_empty() and @overloaded().is_empty() and @too_much.is_empty())

  @too_much.is_empty() and not @routes.any(route => route.fails_team())
}

// Lists the speaker and the listener of each required route that has no chain.
pub fn Report.unsupported(self) -> List<(Name, Name)> {
  claim every pair: (Name, Name) {
    result.has(pair) == any route in @routes {
      route.is_unsupported() and pair == (route.speaker, route.listener)
    }
  }

  @routes.filter(route => route.is_unsupported()).map(route => (route.speaker, route.listener))
}

// Lists each interpreter who needs a rest partner and has none, on some required route. They're
// sorted, so that the order doesn't depend on which of two equal chains was found.
pub fn Report.overloaded(self) -> List<Name> {
  claim every name: Name {
    result.has(name) == any route in @routes { route.overloads(name) }
  }

  overloaded_on(@routes)
}

fn overloaded_on(traced: [Route]) -> List<Name> {
  claim every name: Name {
    result.has(name) == any route in traced { route.overloads(name) }
  }

  Set.of(traced.flat_map(route => route.overloaded())).keys().sorted()
}
