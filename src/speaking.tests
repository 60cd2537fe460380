import random
import ./bookings { Interpreter }
import ./draws
import ./fit { judge }
import ./languages { Direction }
import ./model
import ./routes { trace_route }
import ./samples {
  asl, both_ways, certified, english, family_visit, link, lsm, meeting, one_way, person, spanish,
  tactile_visit, trilingual,
}
import ./staffing
import ./wording { describe }

test "one interpreter can't work into two languages at once" {
  expect describe(judge(family_visit([trilingual("Tri")]))) == """
    The team does not pass.

    Too much at once:
      while Doc speaks

    One more person would need:
      the credential certified
      spoken English to signed ASL, or spoken English to spoken Spanish

    Chains:
      Doc to Pat: Tri (spoken English to signed ASL)
      Doc to Mum: Tri (spoken English to spoken Spanish)
      Pat to Doc: Tri (signed ASL to spoken English)
      Pat to Mum (not required): no qualified chain
      Mum to Doc: Tri (spoken Spanish to spoken English)
      Mum to Pat (not required): no qualified chain

    """
}

test "one interpreter can, if people take turns" {
  expect describe(judge(Booking { ..family_visit([trilingual("Tri")]), take_turns: true })) == """
    The team passes.

    Chains:
      Doc to Pat: Tri (spoken English to signed ASL)
      Doc to Mum: Tri (spoken English to spoken Spanish)
      Pat to Doc: Tri (signed ASL to spoken English)
      Pat to Mum (not required): no qualified chain
      Mum to Doc: Tri (spoken Spanish to spoken English)
      Mum to Pat (not required): no qualified chain

    """
}

test "the chains that are shown share out the work" {
  expect describe(judge(family_visit([trilingual("Tri"), one_way("Zed", english, asl)]))) == """
    The team passes.

    Chains:
      Doc to Pat: Zed (spoken English to signed ASL)
      Doc to Mum: Tri (spoken English to spoken Spanish)
      Pat to Doc: Tri (signed ASL to spoken English)
      Pat to Mum (not required): no qualified chain
      Mum to Doc: Tri (spoken Spanish to spoken English)
      Mum to Pat (not required): no qualified chain

    """
}

test "a listener and a relay may share a link" {
  people = [person("Doc", english), person("Pat", asl), person("Luz", lsm)]
  var booking = certified(people, [both_ways("Ana", english, asl), both_ways("Dee", asl, lsm)])
  booking.rules.max_relay = 2
  expect describe(judge(booking)) == """
    The team passes.

    Chains:
      Doc to Pat: Ana (spoken English to signed ASL)
      Doc to Luz: Ana (spoken English to signed ASL), then Dee (signed ASL to signed LSM)
      Pat to Doc: Ana (signed ASL to spoken English)
      Pat to Luz: Dee (signed ASL to signed LSM)
      Luz to Doc: Dee (signed LSM to signed ASL), then Ana (signed ASL to spoken English)
      Luz to Pat: Dee (signed LSM to signed ASL)

    """
}

test "each tactile listener needs an interpreter of their own" {
  expect describe(judge(tactile_visit())) == """
    The team does not pass.

    Too much at once:
      while Doc speaks

    One more person would need:
      the credential certified
      spoken English to tactile ASL

    Chains:
      Doc to Kim: Bo (spoken English to tactile ASL)
      Doc to Lou: Bo (spoken English to tactile ASL)
      Kim to Doc: Bo (tactile ASL to spoken English)
      Kim to Lou: understood directly
      Lou to Doc: Bo (tactile ASL to spoken English)
      Lou to Kim: understood directly

    """
}

test "a colleague who's busy can't cover a rest" {
  booking = family_visit([both_ways("Ana", english, asl), trilingual("Bo")])
  expect describe(judge(Booking { ..booking, minutes: 90 })) == """
    The team does not pass.

    Too much at once:
      while Doc speaks and Ana rests

    One more person would need:
      the credential certified
      spoken English to signed ASL, or spoken English to spoken Spanish

    Chains:
      Doc to Pat: Ana (spoken English to signed ASL)
        to relieve Ana: Bo (spoken English to signed ASL)
      Doc to Mum: Bo (spoken English to spoken Spanish)
      Pat to Doc: Ana (signed ASL to spoken English)
        to relieve Ana: Bo (signed ASL to spoken English)
      Pat to Mum (not required): no qualified chain
      Mum to Doc: Bo (spoken Spanish to spoken English)
      Mum to Pat (not required): no qualified chain

    """
}

test "the relief that's shown is someone who's free" {
  team = [both_ways("Ana", english, asl), trilingual("Bo"), one_way("Cy", english, asl)]
  expect describe(judge(Booking { ..family_visit(team), minutes: 90 })) == """
    The team passes.

    Chains:
      Doc to Pat: Ana (spoken English to signed ASL)
        to relieve Ana: Cy (spoken English to signed ASL)
      Doc to Mum: Bo (spoken English to spoken Spanish)
      Pat to Doc: Ana (signed ASL to spoken English)
        to relieve Ana: Bo (signed ASL to spoken English)
      Pat to Mum (not required): no qualified chain
      Mum to Doc: Bo (spoken Spanish to spoken English)
      Mum to Pat (not required): no qualified chain

    """
}

test "a colleague who leaves their own chain to cover a rest is replaced there" {
  team = [both_ways("Ana", english, asl), trilingual("Bo"), both_ways("Sol", english, spanish)]
  expect describe(judge(Booking { ..family_visit(team), minutes: 150 })) == """
    The team passes.

    Chains:
      Doc to Pat: Ana (spoken English to signed ASL)
        to relieve Ana: Bo (spoken English to signed ASL)
      Doc to Mum: Bo (spoken English to spoken Spanish)
        to relieve Bo: Sol (spoken English to spoken Spanish)
        while Ana rests: Sol (spoken English to spoken Spanish)
      Pat to Doc: Ana (signed ASL to spoken English)
        to relieve Ana: Bo (signed ASL to spoken English)
      Pat to Mum (not required): no qualified chain
      Mum to Doc: Bo (spoken Spanish to spoken English)
        to relieve Bo: Sol (spoken Spanish to spoken English)
      Mum to Pat (not required): no qualified chain

    """
}

test "someone who changes places for a rest may be on a chain that needs no relief" {
  people = [
    person("Doc", english),
    Participant { name: "Mum", expresses: [english], understands: [spanish] },
    Participant { name: "Pat", expresses: [english], understands: [asl] },
  ]
  var ana = one_way("Ana", english, asl)
  ana.directions += one_way("Ana", english, spanish).directions
  team = [
    ana,
    one_way("Bo", english, asl),
    one_way("Cy", english, spanish),
    one_way("Dee", spanish, asl),
  ]
  var booking = Booking { ..certified(people, team), minutes: 90 }
  booking.rules.max_relay = 2
  booking.required_pairs = [("Doc", "Mum"), ("Doc", "Pat")]
  expect describe(judge(booking)) == """
    The team passes.

    Chains:
      Doc to Mum: Ana (spoken English to spoken Spanish)
        while Bo rests: Cy (spoken English to spoken Spanish)
      Doc to Pat: Bo (spoken English to signed ASL)
        to relieve Bo: Ana (spoken English to signed ASL)
      Mum to Doc: understood directly
      Mum to Pat (not required): Ana (spoken English to signed ASL)
        to relieve Ana: Bo (spoken English to signed ASL)
      Pat to Doc: understood directly
      Pat to Mum (not required): Ana (spoken English to spoken Spanish)

    """
}

// Gives the first participant's routes as they're traced alone, and as they're fitted together.
fn first_turn(booking: Booking) -> (List<Route>, Turn) {
  links = staffing.usable_links(booking)
  speaker = booking.participants[0]
  alone = booking.participants.map(listener => trace_route(booking, links, speaker, listener))
  var known = KnownPlans()
  (alone, plan_turn(booking, links, speaker, alone, edit known))
}

fn required(routes: [Route]) -> List<Route> { routes[1..].filter(route => route.is_required) }

fn Route.relief_for(self, name: Name) -> Chain? {
  (try @rests.first_where(rest => rest.interpreter == name)).relief
}

// True if some plan among the choices has all of the chains that are given.
fn belong_to_a_plan(given: [Chain?], choices: [List<Chain>]) -> Bool {
  model.can_choose(
    List.filled_by(given.size, at => choices[at].filter(each => (given[at] else each) == each))
  )
}

test "the plans that a speaker lacks are the ones that the model lacks" {
  var rng = random.new(7), planless = 0, restless = 0
  for _ in 0..2000 {
    booking = draws.busy_booking(edit rng)
    resting = first_turn(booking).1.too_much.map(entry => entry.resting)
    expect resting == model.too_much_for(booking, booking.participants[0])

    if resting.has(none) { planless += 1 } else if not resting.is_empty() { restless += 1 }
  }

  expect planless > 50 and restless > 50
}

test "the chains form a plan if there is one, and change only if they must" {
  var rng = random.new(8), changed = 0
  for _ in 0..2000 {
    booking = draws.busy_booking(edit rng)
    (alone, turn) = first_turn(booking)
    choices = model.choices_of(booking, booking.participants[0])
    if not model.can_choose(choices) {
      expect turn.routes == alone
      continue
    }

    before = required(alone).map(route => route.chain)
    after = required(turn.routes).map(route => route.chain)
    expect not after.has(none) and belong_to_a_plan(after, choices)
    expect (after == before) == belong_to_a_plan(before, choices)
    for at, route in alone {
      if not route.is_required or route.chain == [] { expect turn.routes[at] == route }
    }

    if after != before { changed += 1 }
  }

  expect changed > 100
}

test "an interpreter's reliefs belong to one plan if there is one, and change only if they must" {
  var rng = random.new(9), changed = 0, unplanned = 0
  for _ in 0..2000 {
    booking = draws.busy_booking(edit rng)
    choices = model.choices_of(booking, booking.participants[0])
    if not model.can_choose(choices) { continue }

    (alone, turn) = first_turn(booking)
    routes = required(turn.routes)
    for name in booking.team {
      is_shown = routes.map(route => route.rests.any(rest => rest.interpreter == name))
      expect is_shown == routes.map(route => model.tires(booking, route.chain else [], name))

      resting = model.sparing(booking, choices, name)
      after = routes.map(route => route.relief_for(name))
      before: List<Chain?> = List.filled_by(routes.size, at => if is_shown[at] {
        required(alone)[at].relief_for(name)
      } else {
        none
      })

      are_kept = List.filled_by(routes.size, at => before[at] else after[at]) == after
      if model.can_choose(resting) {
        expect after.map(relief => relief is not none) == is_shown
        expect belong_to_a_plan(after, resting) and are_kept == belong_to_a_plan(before, resting)
        if not are_kept { changed += 1 }
      } else {
        expect are_kept
        for at, chains in resting {
          if is_shown[at] {
            expect after[at]?.size == chains.map(chain => chain.size).min()
          }
        }

        unplanned += 1
      }
    }
  }

  expect changed > 30 and unplanned > 100
}

fn Route.change_for(self, name: Name) -> Chain? {
  (try @changes.first_where(change => change.resting == name)).chain
}

// Gives the chains that the routes show for the time that someone rests.
fn shown_while(routes: [Route], name: Name) -> List<Chain?> {
  routes.map(route => route.relief_for(name) else route.change_for(name) else route.chain)
}

test "reliefs, changes and unchanged chains form one plan, and no change could be left out" {
  var rng = random.new(10), changed = 0, several = 0
  for _ in 0..3000 {
    booking = draws.busy_booking(edit rng)
    choices = model.choices_of(booking, booking.participants[0])
    (_, turn) = first_turn(booking)
    routes = required(turn.routes)
    for name in booking.team {
      resting = model.sparing(booking, choices, name)
      if not model.can_choose(resting) {
        expect routes.all(route => route.change_for(name) is none)
        continue
      }

      shown = shown_while(routes, name)
      expect not shown.has(none) and belong_to_a_plan(shown, resting)
      for at, route in routes {
        if route.change_for(name) is none { continue }

        // It has to change, whatever is done for the other listeners who change.
        var without: List<Chain?> = routes.map(each => if each.change_for(name) is none {
          each.relief_for(name) else each.chain
        } else {
          none
        })

        without[at] = route.chain
        expect route.relief_for(name) is none and not belong_to_a_plan(without, resting)
        changed += 1
      }
    }

    for route in turn.routes {
      names = route.changes.map(change => change.resting)
      expect names == Set.of(names).keys().sorted()
      expect route.is_required or names.is_empty()
      if names.size > 1 { several += 1 }
    }
  }

  expect changed > 200 and several > 10
}

test "plans that were found for other speakers change nothing" {
  var rng = random.new(13), reused = 0
  for _ in 0..1000 {
    booking = draws.busy_booking(edit rng)
    links = staffing.usable_links(booking)
    var known = KnownPlans()
    for speaker in booking.participants {
      if known.has(speech_of(booking, speaker)) { reused += 1 }
      alone = booking.participants.map(listener => trace_route(booking, links, speaker, listener))
      var fresh = KnownPlans()
      expect plan_turn(booking, links, speaker, alone, edit known)
        == plan_turn(booking, links, speaker, alone, edit fresh)
    }
  }

  expect reused > 100
}

test "a chain that gave way to another is the relief for that one, if it's the shortest" {
  ana = Interpreter {
    name: "Ana",
    directions: [Direction { from: english, to: asl }, Direction { from: english, to: spanish }],
  }

  booking = meeting(
    [person("Doc", english), person("Mum", spanish), person("Pat", asl)],
    [
      ana,
      one_way("Bo", english, asl),
      one_way("Cy", english, spanish),
      one_way("Dee", spanish, asl),
    ],
  )

  to_pat = first_turn(Booking { ..booking, minutes: 90 }).1.routes[2]
  expect to_pat.chain == [link("Bo", english, asl)]
  expect to_pat.relief_for("Bo") == [link("Ana", english, asl)]
}

test "someone who needs just one relief gets the shortest, if only one is that short and it fits" {
  var rng = random.new(27), checked = 0
  for _ in 0..3000 {
    booking = draws.busy_booking(edit rng)
    speaker = booking.participants[0]
    listeners = model.listeners_of(booking, speaker).map(listener => listener.name)
    routes = first_turn(booking).1.routes.filter(route => listeners.has(route.listener))
    for name in booking.team {
      rests = routes.map(route => route.rests.filter(rest => rest.interpreter == name))
      at = rests.find_where(each => each != []) else continue
      if rests.count(each => each != []) > 1 { continue }

      var choices = model.sparing(booking, model.choices_of(booking, speaker), name)
      least = choices[at].map(chain => chain.size).min()
      choices[at].retain(chain => chain.size == least)
      if choices[at].size != 1 or not model.can_choose(choices) { continue }
      expect rests[at][0].relief == choices[at][0]
      checked += 1
    }
  }

  expect checked > 300
}
