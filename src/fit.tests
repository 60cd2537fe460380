import random
import ./bookings { Interpreter }
import ./draws
import ./languages { Language }
import ./model
import ./samples {
  asl, both_ways, bsl, english, meeting, one_way, person, signer, spanish, tactile_asl, unstaffed,
  visit,
}
import ./wording { describe }

test "people who share a language need no team" { expect judge(visit(english, [])).passes() }

test "a pair needs a chain in both directions" {
  expect judge(visit(asl, [both_ways("Ana", asl, english)])).passes()

  report = judge(visit(asl, [one_way("Ana", english, asl)]))
  expect not report.passes() and report.unsupported() == [("Pat", "Doc")]
}

test "an ASL interpreter is no help with another signed language, or with tactile ASL" {
  report = judge(visit(each(bsl, tactile_asl), [both_ways("Ana", asl, english)]))
  expect report.unsupported() == [("Pat", "Doc"), ("Doc", "Pat")]
}

test "people who sign different languages need an interpreter" {
  expect not judge(meeting([person("Pat", asl), person("Kim", bsl)], [])).passes()
}

test "someone may express one language and understand another" {
  var booking = visit(asl, [both_ways("Ana", asl, english), one_way("Dee", asl, tactile_asl)])
  booking.participants[0].understands = [tactile_asl]
  expect judge(booking).routes.map(route => route.chain?.size) == [1, 2]

  booking.rules.max_relay = 1
  expect judge(booking).unsupported() == [("Doc", "Pat")]
}

test "a bilingual participant is reached in whichever language the team has" {
  mum = Participant { name: "Mum", expresses: [spanish, asl], understands: [spanish, asl] }
  booking = unstaffed([person("Pat", asl), person("Doc", english), mum], [signer("Ana")])
  expect describe(judge(Booking { ..booking, team: ["Ana"], minutes: 60 })) == """
    The team passes.

    Chains:
      Pat to Doc: Ana (signed ASL to spoken English)
      Pat to Mum: understood directly
      Doc to Pat: Ana (spoken English to signed ASL)
      Doc to Mum: Ana (spoken English to signed ASL)
      Mum to Pat: understood directly
      Mum to Doc: Ana (signed ASL to spoken English)

    """
}

test "a pair that isn't required is traced, but can't fail the team" {
  var booking = visit(asl, [both_ways("Ana", asl, english)])
  booking.participants.push(person("Mum", spanish))
  expect not judge(booking).passes()

  booking.required_pairs = [("Doc", "Pat")]
  report = judge(booking)
  expect report.passes() and report.unsupported().is_empty()
  expect report.routes.map(route => route.is_required) == [true, false, true, false, false, false]
}

test "a booking with a mistake gets no verdict" {
  expect judge(meeting([], [])) fails :too_few_participants
}

test "someone may work alone up to the limit, and not a minute more" {
  (language, limit) = each((asl, 60), (spanish, 120), (tactile_asl, 30))
  booking = visit(language, [both_ways("Ana", language, english)])
  expect judge(Booking { ..booking, minutes: limit }).passes()

  report = judge(Booking { ..booking, minutes: each(limit + 1, Int.max_value()) })
  expect not report.passes() and report.unsupported().is_empty()
  expect report.overloaded() == ["Ana"]
}

fn long_visit(language: Language, interpreters: [Interpreter]) -> Booking {
  Booking { ..visit(language, interpreters), minutes: 90 }
}

test "two interpreters relieve each other, unless one is declined" {
  var booking = long_visit(asl, [both_ways("Ana", asl, english), both_ways("Bo", asl, english)])
  expect judge(booking).passes()

  booking.participants[1].declines = ["Ana"]
  expect judge(booking).overloaded() == ["Bo"]
}

test "a rest partner has to cover each direction, in the same language" {
  partner = each(one_way("Bo", english, asl), both_ways("Bo", bsl, english))
  expect judge(long_visit(asl, [both_ways("Ana", asl, english), partner])).overloaded() == ["Ana"]
}

test "listing a direction twice doesn't make someone their own partner" {
  var ana = both_ways("Ana", asl, english)
  ana.directions += both_ways("Ana", asl, english).directions
  expect judge(long_visit(asl, [ana])).overloaded() == ["Ana"]
}

test "typing a name two ways doesn't make someone their own partner" {
  again = Name(each("Ana O’Neil", "Ana\u{a0}O'Neil", "Ana  O'Neil"))
  team = [both_ways("Ana O'Neil", asl, english), both_ways(again, asl, english)]
  expect judge(long_visit(asl, team)) fails :repeated_interpreter(_)
}

test "a relay can relieve someone" {
  team = [both_ways("Ana", bsl, english), both_ways("Bo", asl, english), both_ways("Dee", asl, bsl)]
  expect judge(long_visit(bsl, team)).passes()
}

test "the two halves of a relay can't rest by swapping places" {
  directions = both_ways("Ana", asl, english).directions + both_ways("Ana", asl, bsl).directions
  team = [Interpreter { name: "Ana", directions }, Interpreter { name: "Bo", directions }]
  expect judge(long_visit(bsl, team)).overloaded() == ["Ana", "Bo"]
}

test "a pair that isn't required overloads nobody" {
  var booking = long_visit(asl, [both_ways("Ana", asl, english)])
  booking.participants.push(person("Mum", english))
  booking.required_pairs = [("Doc", "Mum")]
  report = judge(booking)
  expect report.passes() and report.overloaded().is_empty()
}

fn expect_models_verdict(booking: Booking, report: Report) {
  expected = model.verdict(booking)
  expect report.passes() == model.passes(booking)
  expect report.unsupported() == expected.unsupported
  expect report.overloaded() == expected.overloaded.keys().sorted()
  expect report.too_much.map(entry => (entry.speaker, entry.resting)) == expected.too_much
}

test "the verdict and its reasons match the model's" {
  var rng = random.new(1), passed = 0, unsupported = 0, overloaded = 0
  for _ in 0..3000 {
    booking = draws.random_booking(edit rng)
    report = judge(booking)
    expect_models_verdict(booking, report)

    if report.passes() { passed += 1 }
    if not report.unsupported().is_empty() { unsupported += 1 }
    if not report.overloaded().is_empty() { overloaded += 1 }
  }

  expect passed > 300 and unsupported > 300 and overloaded > 300
}

test "the drawn bookings include crowded ones, with several required pairs and any strictest limit" {
  var rng = random.new(1)
  drawn = List.filled_by(3000, _ => draws.random_booking(edit rng))
  crowded = drawn.filter(
    booking => booking.participants.size > 3 and (booking.required_pairs?.size else 0) > 1
  )
  expect crowded.count(booking => model.passes(booking)) > 50
  expect crowded.count(booking => not model.passes(booking)) > 50

  limits = drawn.map(booking => booking.rules.solo_minutes)
  expect limits.any(each => each.signed < min(each.spoken, each.tactile))
  expect limits.any(each => each.spoken < min(each.signed, each.tactile))
  expect limits.any(each => each.tactile < min(each.signed, each.spoken))
}

test "on any drawn booking, the verdict and its reasons match the model's" (seed: u64) {
  var rng = random.new(seed)
  booking = Booking { ..draws.random_booking(edit rng), take_turns: each(false, true) }
  expect_models_verdict(booking, judge(booking))
}

test "on busy bookings, what's too much at once matches the model's list" {
  var rng = random.new(11), passed = 0, planless = 0, restless = 0
  for _ in 0..1500 {
    booking = draws.busy_booking(edit rng)
    report = judge(booking)
    expect_models_verdict(booking, report)

    if report.passes() { passed += 1 }
    if report.too_much.any(entry => entry.resting is none) { planless += 1 }
    if report.too_much.any(entry => entry.resting is not none) { restless += 1 }
  }

  expect passed > 100 and planless > 100 and restless > 100
}

test "taking turns changes no pair that isn't required, and neither of the first two lists" (
  seed: u64,
) {
  var rng = random.new(seed)
  booking = draws.busy_booking(edit rng)
  at_once = judge(booking)
  in_turns = judge(Booking { ..booking, take_turns: true })
  expect at_once.unsupported() == in_turns.unsupported()
  expect at_once.overloaded() == in_turns.overloaded() and in_turns.too_much == []
  for at, route in in_turns.routes {
    expect route.changes == []
    if not route.is_required { expect at_once.routes[at] == route }
  }
}

test "each chain is a shortest one if people take turns, and reliefs spare people" (seed: u64) {
  var rng = random.new(seed)
  booking = Booking { ..draws.random_booking(edit rng), take_turns: each(false, true) }
  people = Map.of(booking.participants, participant => (participant.name, participant))
  for route in judge(booking).routes {
    possible = model.all_chains(booking, people[route.speaker], people[route.listener])
    expect (route.chain is none) == possible.is_empty()
    if booking.take_turns {
      expect route.chain?.size == possible.map(chain => chain.size).min()
    }

    if route.chain is some(chain) { expect possible.has(chain) }
    for rest in route.rests {
      relief = rest.relief else continue
      expect possible.has(relief) and not model.tires(booking, relief, rest.interpreter)
    }
  }
}

test "with participants on the roster, the verdict and its reasons match the model's" {
  var rng = random.new(19), spoiled = 0
  for _ in 0..600 {
    plain = draws.busy_booking(edit rng)
    booking = draws.with_interpreters_present(edit rng, plain)
    report = judge(booking)
    expect_models_verdict(booking, report)
    if model.passes(plain) and not report.passes() { spoiled += 1 }
  }

  expect spoiled > 20
}
